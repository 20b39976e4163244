// A report as it's submitted: a JSON object with an id, the name of its form, and any other fields.
import codec
import json
import sha256

// Postgres can't index a key that's much longer.
const max_label_bytes = 2000

// The depth to which the JSON library reads a tree back.
const max_nesting = 100

// Flattening copies a value's id, form and names for it, and those copies may take this many times
// the report's own size. A value takes two bytes, so labels of 1,000 bytes in all are always fine.
const max_growth = 500

pub type Report {
  pub readonly id: Text,
  pub readonly form: Text,
  // The other fields, as JSON with sorted names. Text takes far less memory than a tree would while
  // the report is parked.
  body: Text,
}

pub data Invalid { reason: Text }

pub fn parse(line: [u8]) -> Report {
  var tree = json.parse_with(line, json.Options { max_depth: max_nesting }).tree() catch e {
    fail Invalid { reason: "{e}" }
  }

  // The parser reads such an escape as U+FFFD, so it couldn't be recovered.
  if json.has_lone_surrogate(line) { fail Invalid { reason: "it has half of a surrogate pair" } }
  if tree is not :object(_) { fail Invalid { reason: "a report has to be a JSON object" } }

  id = take_label(edit tree, "id")
  form = take_label(edit tree, "form")
  copied = label_bytes(tree, id.size + form.size)
  report = Report.new(id, form, tree)
  if copied > max_growth * report.size() {
    fail Invalid { reason: "its id, form or names are too long for so many values" }
  }

  report
}

// Adds up the size of the labels that lead to each list and each leaf. `above` is the size of those
// that lead to `tree`.
fn label_bytes(tree: json.Tree, above: Int) -> Int {
  match tree {
    // allow(deep-input): parse limits the nesting.
    :list(items) => above + items.sum(item => label_bytes(item, above))
    :object(members) if not members.names.is_empty() => {
      var total = 0
      for index, name in members.names {
        total += label_bytes(members.values[index], above + name.size)
      }

      total
    }
    else => above
  }
}

fn take_label(edit tree: json.Tree, name: Str) -> Text {
  if tree.remove(name) is some(:text(label))
      and 1 <= label.size <= max_label_bytes
      and not label.has(0) {
    return label
  }

  fail Invalid { reason: "{name} has to be a string of 1 to {max_label_bytes} bytes, with no NUL" }
}

pub fn Report.new(id: Str, form: Str, take fields: json.Tree) -> Report {
  fields.sort()
  Report { id, form, body: fields.json() }
}

// Returns every field but the id and the form.
pub fn Report.fields(self) -> json.Tree {
  claim @tree() == result

  json.Tree.read_json(@body) else panic("the body was written from a tree")
}

// The same, for a claim that mustn't panic.
pub spec fn Report.tree(self) -> json.Tree? { json.Tree.read_json(@body) }

pub fn Report.size(self) -> Int { @id.size + @form.size + @body.size }

// Returns the whole report as one line, which is the same however the report was laid out.
pub fn Report.json(self) -> Text {
  var whole = @fields()
  _ = whole.put("id", :text(@id))
  _ = whole.put("form", :text(@form))
  whole.sort()
  whole.json()
}

// Digests are stored, so a change to this or to `json` would make every stored report look altered.
pub fn Report.digest(self) -> Text { codec.hex(sha256.sha256(@json())) }

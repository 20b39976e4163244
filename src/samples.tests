// Helpers for writing reports in tests.
import json
import ./reports { Report }

// Returns an input line. `members` is the inside of a JSON object, such as `"qty":3`.
pub fn line(id: Str, form: Str, members: Str) -> Text {
  "\{\"id\":\"{id}\",\"form\":\"{form}\",{members}}"
}

pub fn report(id: Str, form: Str, members: Str) -> Report { reports.parse(line(id, form, members)) }

// Any JSON value, built from a few awkward names and literals so that they often meet.
pub type Sample = literal(Atom) | text(Text) | list(List<Sample>) | object(Members)
pub type Members = List<(Name, Sample)>

pub table Name | text: Str {
  a            | "a"
  b            | "b"
  capital      | "A"
  dotted       | "a.b"
  index        | "0"
  empty        | ""
  reserved     | "_row"
  nepali       | "औषधि"
  nul          | "a\u{0}"
}

pub table Atom  | source: Str {
  integer       | "12"
  quoted        | `"12"`
  decimal       | "12.50"
  huge          | "92233720368547758080"
  exponent      | "1e3"
  negative_zero | "-0"
  flag          | "true"
  null          | "null"
  quoted_null   | `"null"`
}

pub fn Sample.tree(self) -> json.Tree {
  match self {
    :literal(atom) => json.Tree.read_json(atom.source) else panic("the table holds JSON")
    :text(text) => :text(text)
    :list(items) => :list(items.map(item => item.tree()))
    :object(members) => {
      var object = json.from_members([])
      for (name, value) in members { _ = object.put(name.text, value.tree()) }
      object
    }
  }
}

pub fn generated(id: Str, members: Members) -> Report {
  Report.new(id, "stock", Sample.object(members).tree())
}

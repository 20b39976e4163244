// Finds the fields of a report, and counts them to tell the common ones from rare strays.
import json { Json }
import ./layouts { FieldPath, TableKey }
import ./reports { Report }
import ./trees { Leaf, leaves }

// Something that can earn a place in the database. A value earns a column, and a list earns a
// table.
pub type Field = value(TableKey, FieldPath) | list(TableKey)
pub Field is Json { is_saved = true }

// Adds the fields of a row of `table` to `found`, with those of the rows below it.
fn find_in_row(table: TableKey, value: json.Tree, edit found: Set<Field>) {
  for leaf in leaves(value) { find_in_leaf(table, leaf, edit found) }
}

pub fn find_in_leaf(table: TableKey, leaf: Leaf, edit found: Set<Field>) {
  match leaf.value {
    :bool(_) | :number(_) | :text(_) => found.add(:value(table, leaf.path))
    :list(items) if not items.is_empty() => {
      child = table.child(leaf.path)
      found.add(:list(child))

      // allow(deep-input): reports.parse limits the nesting.
      for item in items { find_in_row(child, item, edit found) }
    }
    // These don't say what type of column they'd need.
    :null | :list(_) | :object(_) => {}
  }
}

// How many different reports a field has to be in to be common.
pub type Threshold = Int where it >= 1

pub data Sighting { report_id: Text, field: Field }

// It keeps ids and not counts, so that a report which is sent again isn't counted twice.
pub type Census { threshold: Threshold, seen_in: Map<Field, Set<Text>> = Map() }

pub fn Census.new(threshold: Threshold, earlier: [Sighting] = []) -> Census {
  var census = Census { threshold }
  for sighting in earlier { census.record(sighting.field, sighting.report_id) }
  census
}

pub fn Census.count(edit self, report: Report) {
  var found = Set<Field>()
  find_in_row(TableKey { form: report.form }, report.fields(), edit found)
  for field in found { @record(field, report.id) }
}

fn Census.record(edit self, field: Field, report_id: Str) {
  if not @is_common(field) { @seen_in.get_or_insert(field, Set()).add(report_id) }
}

pub fn Census.is_common(self, field: Field) -> Bool {
  @seen_in.get(field) is some(ids) and ids.size >= @threshold
}

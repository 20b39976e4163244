// Flattens a report into parent and child rows, and puts it together again.
import json
import ./fields { Census, Field }
import ./layouts { FieldPath, Layout, Needs, TableKey }
import ./reports { Report }
import ./trees { Leaf, leaves, put }
import ./values { Value }

// The report itself, or one item of a list in it.
pub data Row {
  report_id: Text,
  table: TableKey,
  // Rows are numbered within their report, from 0. A row comes after its parent, and after the
  // earlier items of its list.
  number: Int,
  parent: Parent?,
  cells: Map<FieldPath, Value> = Map(),
  // What's left of the row's value without its cells and child rows, nested as it was submitted.
  overflow: json.Tree? = none,
}

pub data Parent { number: Int, position: Int }

// The tables that the database has confirmed.
pub type Tables = Map<TableKey, Layout>

// Whether the row's table exists, and has a wide enough column for each of its cells.
pub fn Row.fits(self, tables: Tables) -> Bool {
  tables.get(@table) is some(layout) and @fits_layout(layout)
}

pub fn Row.fits_layout(self, layout: Layout) -> Bool {
  claim result == every path, value in @cells {
    layout.columns.get(path) is some(column) and values.holds(column.kind, value.kind())
  }

  @cells.all((path, value) => layout.accepts(path, value.kind()))
}

// `strays` are the fields that are in an overflow column because they're still rare.
pub data Flat { report_id: Text, rows: List<Row> = [], strays: Set<Field> = Set() }

// A field becomes a cell, and a list becomes child rows, if it has a place in the database or is
// common enough to be given one. So the rows may not fit until their tables have been changed.
pub fn flatten(report: Report, tables: Tables, census: Census) -> Flat {
  var flat = Flat { report_id: report.id }
  flat.add_row(TableKey { form: report.form }, none, report.fields(), tables, census)
  flat
}

fn Flat.add_row(
  edit self,
  table: TableKey,
  parent: Parent?,
  whole: json.Tree,
  tables: Tables,
  census: Census,
) {
  number = @rows.size
  @rows.push(Row { report_id: @report_id, table, number, parent })
  layout = tables.get(table)
  for leaf in leaves(whole) {
    if Value.of(leaf.value) is some(value) and earns_column(table, leaf.path, layout, census) {
      @rows[number].cells[leaf.path] = value
    } else if leaf.value is :list(items)
        and not items.is_empty()
        and earns_table(table.child(leaf.path), tables, census) {
      for position, item in items {
        // allow(deep-input): reports.parse limits the nesting.
        @add_row(table.child(leaf.path), Parent { number, position }, item, tables, census)
      }
    } else {
      if not put(edit @rows[number].overflow, leaf.path, leaf.value) {
        panic("leaves don't overlap")
      }

      @add_strays(table, leaf, census)
    }
  }
}

fn earns_column(table: TableKey, path: FieldPath, layout: read Layout?, census: Census) -> Bool {
  if layout is some(existing) {
    if existing.columns.has(path) { return true }
    if not existing.has_room_for(path) { return false }
  }

  census.is_common(:value(table, path))
}

fn earns_table(table: TableKey, tables: Tables, census: Census) -> Bool {
  tables.has(table) or census.is_common(:list(table))
}

fn Flat.add_strays(edit self, table: TableKey, leaf: Leaf, census: Census) {
  var found = Set<Field>()
  fields.find_in_leaf(table, leaf, edit found)
  for field in found {
    if not census.is_common(field) { @strays.add(field) }
  }
}

// Returns the change that each table needs before these rows fit.
pub fn unmet_needs(rows: [Row], tables: Tables) -> Map<TableKey, Needs> {
  claim every row in rows { row.fits(tables) or result.has(row.table) }
  claim every table, _ in result {
    any row in rows { row.table == table and not row.fits(tables) }
  }

  var unmet = Map<TableKey, Needs>()
  for row in rows {
    if row.fits(tables) { continue }
    edit needs = unmet.get_or_insert(row.table, Needs.new())
    for path, value in row.cells { needs.add(path, value.kind()) }
  }

  unmet
}

// Returns the fields that these rows were flattened from, or none if they don't make up a report.
// They may be in any order.
pub fn rebuild(take rows: List<Row>) -> json.Tree? {
  rows.sort_by_int(row => row.number)
  if rows.is_empty() { return none }
  assemble(rows, try find_children(rows), 0)
}

// The numbers of the rows that hold the items of each of one row's lists, in order.
type Children = Map<FieldPath, List<Size>>

// Returns none unless each row but the first is the next item of a list in an earlier row.
fn find_children(rows: [Row]) -> List<Children>? {
  var children = List.filled(rows.size, Map<FieldPath, List<Size>>())
  for number, row in rows {
    if row.number != number { return none }
    if number == 0 and row.parent is none { continue }
    parent = try row.parent
    path = try row.table.lists.last()
    if not 0 <= parent.number < number or not row.table.is_child_of(rows[parent.number].table) {
      return none
    }

    edit siblings = children[parent.number].get_or_insert(path, [])
    if parent.position != siblings.size { return none }
    siblings.push(number)
  }

  children
}

// Returns the value that a row and those below it hold, or none if their parts overlap.
fn assemble(rows: [Row], children: [Children], number: Size) -> json.Tree? {
  var whole = copy rows[number].overflow
  for path, value in rows[number].cells {
    if not put(edit whole, path, try value.tree()) { return none }
  }

  for path, numbers in children[number] {
    var items = List<json.Tree>()

    // allow(deep-input): each level is in another table, and reports.parse limits their nesting.
    for child in numbers { items.push(try assemble(rows, children, child)) }
    if not put(edit whole, path, :list(items)) { return none }
  }

  whole
}

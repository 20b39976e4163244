// Flattens a report into parent and child rows, and puts it together again.
part row_rules

import json
import ./fields { Census, Field }
import ./layouts { FieldPath, Layout, Needs, TableKey }
import ./reports { Report }
import ./trees { Leaf, is_outlined_by, is_same, leaf_at, leaves, put }
import ./values { Value }

// The report itself, or one item of a list in it.
pub data Row {
  report_id: Text,
  table: TableKey,
  // Rows are numbered within their report, from 0. A row comes after its parent, and after the
  // earlier items of its list.
  number: Int,
  parent: Parent?,
  cells: Map<FieldPath, Value> = Map(),
  // What's left of the row's value without its cells and child rows, nested as it was submitted.
  overflow: json.Tree? = none,
  // The part of the report that the row was made from.
  source: ProofOnly<json.Tree> = proof_only(:null),
}

pub data Parent { number: Int, position: Int }

// The tables that the database has confirmed.
pub type Tables = Map<TableKey, Layout>

// Whether the row's table exists, and has a wide enough column for each of its cells.
pub fn Row.fits(self, tables: Tables) -> Bool {
  claim result == (tables.get(@table) is some(layout) and @has_columns_in(layout))

  tables.get(@table) is some(layout) and @fits_layout(layout)
}

spec fn Row.has_columns_in(self, layout: Layout) -> Bool {
  every path, value in @cells {
    layout.columns.get(path) is some(column) and values.holds(column.kind, value.kind())
  }
}

pub fn Row.fits_layout(self, layout: Layout) -> Bool {
  claim result == @has_columns_in(layout)

  @cells.all((path, value) => layout.accepts(path, value.kind()))
}

// A report is loaded in one transaction, and Postgres has room for only so many locks.
pub const max_tables_per_load = 1000

pub data Flat {
  report_id: Text,
  rows: List<Row> = [],
  // The fields that are in an overflow column because they're still rare.
  strays: Set<Field> = Set(),
  child_tables: Set<TableKey> = Set(),
}

// A field becomes a cell, and a list becomes child rows, if it has a place in the database or is
// common enough to be given one. So the rows may not fit until their tables have been changed.
pub fn flatten(report: Report, tables: Tables, census: Census) -> Flat {
  claim are_rows_of(result.rows, report.fields())
  claim result.rows[0].table == TableKey { form: report.form }
  claim every row in result.rows {
    row.report_id == report.id and has_rows_for(report, row.table)
  }

  var flat = Flat { report_id: report.id }
  flat.add_rows(TableKey { form: report.form }, none, report.fields(), tables, census)
  prove every number, row in flat.rows { has_rows_for(report, row.table) } by {
    table_is_reached(flat.rows, number, [])
  }

  flat
}

// Adds a row for `whole`, and then those for the items of its lists.
fn Flat.add_rows(
  edit self,
  table: TableKey,
  parent: Parent?,
  whole: json.Tree,
  tables: Tables,
  census: Census,
) {
  claim are_nested(@rows, old @rows.size) and have_all_items(@rows, old @rows.size)
  claim identical(@rows[..old @rows.size], old @rows)
  claim @rows.get(old @rows.size) is some(top)
    and top.table == table
    and top.parent == parent
    and top.source == whole
  claim @report_id == old @report_id
    and every number in old @rows.size..@rows.size { @rows[number].report_id == @report_id }

  number = @rows.size
  var row = Row { report_id: @report_id, table, number, parent, source: proof_only(whole) }
  lists = row.fill(whole, tables, census, edit @strays, edit @child_tables)
  @rows.push(row)
  for index, list in lists {
    invariant are_nested(@rows, number) and have_all_items(@rows, number + 1)
    invariant every later in number..@rows.size { @rows[later].report_id == old @report_id }
    invariant every done in lists[..index] {
      every position in 0..done.items.size { has_item(@rows, number, done.path, position) }
    }

    invariant every later in number + 1..@rows.size {
      every other in index..lists.size { not @rows[later].is_in_list(number, lists[other].path) }
    }

    for position, item in list.items {
      invariant every later in number + 1..@rows.size {
        every other in index + 1..lists.size {
          not @rows[later].is_in_list(number, lists[other].path)
        }
      }

      invariant every at in 0..position { has_item(@rows, number, list.path, at) }

      // No position in this list is taken twice.
      invariant every later in number + 1..@rows.size {
        if @rows[later].is_in_list(number, list.path) { @rows[later].position() < position }
      }

      spec before = @rows

      // allow(deep-input): reports.parse limits the nesting.
      @add_rows(table.child(list.path), Parent { number, position }, item, tables, census)
      proof item_is_added(before, @rows, number, list.path, position)
    }
  }
}

// A list whose items get rows of their own.
data ChildList { path: FieldPath, items: [json.Tree] }

// Gives an empty row its cells and its overflow, and returns the lists that are left.
fn Row.fill(
  edit self,
  whole: json.Tree,
  tables: Tables,
  census: Census,
  edit strays: Set<Field>,
  edit child_tables: Set<TableKey>,
) -> List<ChildList> {
  from whole
  proved require @source == whole and @cells.is_empty() and @overflow is none
  claim @matches_source()
  claim every list in result { list.items == @items_at(list.path) }
  claim every path: FieldPath {
    @items_at(path).is_empty() or any list in result { list.path == path }
  }

  claim every later in 0..result.size {
    every earlier in 0..later { result[earlier].path != result[later].path }
  }

  layout = tables.get(@table)
  var lists = List<ChildList>()
  found = leaves(whole)
  prove leaf_at(whole, found[0].path) is not none
  for at, leaf in found {
    invariant is_outlined_by(@overflow, whole)
    invariant every path: FieldPath {
      if @cells.has(path) or leaf_at(@overflow, path) is not none {
        any done in 0..at { found[done].path == path }
      }
    }

    invariant every list in lists {
      any done in 0..at { found[done].path == list.path }
    }

    invariant every path, value in @cells {
      leaf_at(@overflow, path) is none
        and leaf_at(whole, path) is some(tree)
        and value.stands_for(tree)
    }

    invariant every path: FieldPath {
      leaf_at(@overflow, path) is none or leaf_at(@overflow, path) == leaf_at(whole, path)
    }

    invariant every list in lists { list.items.size > 0 and list.items == @items_at(list.path) }
    invariant every done in 0..at {
      @cells.has(found[done].path)
        or leaf_at(@overflow, found[done].path) is not none
        or any list in lists { list.path == found[done].path }
    }

    invariant every later in 0..lists.size {
      every earlier in 0..later { lists[earlier].path != lists[later].path }
    }

    if Value.of(leaf.value) is some(value) and earns_column(@table, leaf.path, layout, census) {
      @cells[leaf.path] = value
    } else if leaf.value is :list(items)
        and not items.is_empty()
        and earns_table(@table.child(leaf.path), tables, census, child_tables) {
      child_tables.add(@table.child(leaf.path))
      lists.push(ChildList { path: leaf.path, items })
    } else {
      if not put(edit @overflow, leaf.path, leaf.value) { panic("leaves don't overlap") }
      add_strays(@table, leaf, census, edit strays)
    }
  }

  lists
}

fn earns_column(table: TableKey, path: FieldPath, layout: read Layout?, census: Census) -> Bool {
  if layout is some(existing) {
    if existing.columns.has(path) { return true }
    if not existing.has_room_for(path) { return false }
  }

  census.is_common(:value(table, path))
}

// `used` has the child tables that the report has rows for so far.
fn earns_table(table: TableKey, tables: Tables, census: Census, used: Set<TableKey>) -> Bool {
  has_room = used.has(table) or used.size < max_tables_per_load - 1
  has_room and (tables.has(table) or census.is_common(:list(table)))
}

fn add_strays(table: TableKey, leaf: Leaf, census: Census, edit strays: Set<Field>) {
  var found = Set<Field>()
  fields.find_in_leaf(table, leaf, edit found)
  for field in found {
    if not census.is_common(field) { strays.add(field) }
  }
}

// Returns the change that each table needs before these rows fit.
pub fn unmet_needs(rows: [Row], tables: Tables) -> Map<TableKey, Needs> {
  claim every row in rows { row.fits(tables) or result.has(row.table) }
  claim every table, _ in result {
    any row in rows { row.table == table and not row.fits(tables) }
  }

  var unmet = Map<TableKey, Needs>()
  for row in rows {
    if row.fits(tables) { continue }
    edit needs = unmet.get_or_insert(row.table, Needs.new())
    for path, value in row.cells { needs.add(path, value.kind()) }
  }

  unmet
}

// Returns the fields that these rows were flattened from, or none if they don't make up a report.
// They may be in any order.
pub fn rebuild(take rows: List<Row>) -> json.Tree? {
  claim every in_order: List<Row> {
    if is_permutation(old rows, in_order) and are_complete(in_order) {
      result is some(whole) and is_same(whole, in_order[0].source)
    }
  }

  spec unsorted = rows
  rows.sort_by_int(row => row.number)
  prove every in_order: List<Row> {
    if is_permutation(unsorted, in_order) and are_complete(in_order) { identical(rows, in_order) }
  }

  if rows.is_empty() { return none }
  assemble(rows, try find_children(rows), 0)
}

// The numbers of the rows that hold the items of each of one row's lists, in order.
type Children = Map<FieldPath, List<Size>>

// Returns none unless each row but the first is the next item of a list in an earlier row.
fn find_children(rows: [Row]) -> List<Children>? {
  claim if are_complete(rows) {
    result is some(children) and lists_all_children(children, rows)
  }

  var children = List.filled(rows.size, Map<FieldPath, List<Size>>())
  for number, row in rows {
    invariant every parent in 0..rows.size {
      every path, numbers in children[parent] {
        numbers.size > 0 and every position, child in numbers {
          parent < child < number
            and rows[child].is_in_list(parent, path)
            and rows[child].position() == position
        }
      }
    }

    invariant every done in 0..number {
      if rows[done].parent is some(place) {
        children.get(place.number) is some(lists)
          and rows[done].table.lists.last() is some(path)
          and lists.get(path) is some(numbers)
          and place.position < numbers.size
      }
    }

    if row.number != number { return none }
    if number == 0 and row.parent is none { continue }
    parent = try row.parent
    path = try row.table.lists.last()
    if not 0 <= parent.number < number or not row.table.is_child_of(rows[parent.number].table) {
      return none
    }

    prove if are_complete(rows) {
      count = if children[parent.number].get(path) is some(numbers) { numbers.size } else { 0 }
      count >= parent.position or has_item(rows, parent.number, path, count)
    }

    edit siblings = children[parent.number].get_or_insert(path, [])
    if parent.position != siblings.size { return none }
    siblings.push(number)
  }

  children
}

// Returns the value that a row and those below it hold, or none if their parts overlap.
fn assemble(rows: [Row], children: [Children], number: Size) -> json.Tree? {
  claim if are_complete(rows) and lists_all_children(children, rows) {
    result is some(whole) and is_same(whole, rows[number].source)
  }

  spec is_sound = are_complete(rows) and lists_all_children(children, rows)
  row = rows[number]
  lists = children[number]
  spec source: json.Tree = row.source
  prove if is_sound { row.matches_source() }
  var whole = copy row.overflow
  for path, value in row.cells {
    invariant if is_sound {
      is_outlined_by(whole, source) and every other: FieldPath {
        leaf_at(whole, other)
          == if row.cells.has(other) and not _rest.has(other) {
            leaf_at(source, other)
          } else {
            leaf_at(row.overflow, other)
          }
      }
    }

    if not put(edit whole, path, try value.tree()) { return none }
  }

  for path, numbers in lists {
    invariant if is_sound {
      is_outlined_by(whole, source) and every other: FieldPath {
        if _rest.has(other) {
          leaf_at(whole, other) is none
        } else if lists.has(other) {
          leaf_at(whole, other) is some(:list(items)) and are_same(items, row.items_at(other))
        } else {
          leaf_at(whole, other) == leaf_at(source, other)
        }
      }
    }

    var items = List<json.Tree>()
    for position, child in numbers {
      invariant items.size == position
      invariant if is_sound { are_same(items, row.items_at(path)[..position]) }

      // allow(deep-input): each level is in another table, and reports.parse limits their nesting.
      items.push(try assemble(rows, children, child))
    }

    if not put(edit whole, path, :list(items)) { return none }
  }

  whole
}

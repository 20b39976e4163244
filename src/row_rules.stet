// What it means for rows to hold a report, with the lemmas about that. None of it runs.
part of rows

// Rebuilding undoes flattening, whatever the tables are and whatever order the rows come back in.
pub proof fn report_is_rebuilt(report: Report, tables: Tables, census: Census, stored: List<Row>) {
  claim if report.fields() returns sent
      and flatten(report, tables, census) returns flat
      and is_permutation(stored, flat.rows)
      and rebuild(stored) returns rebuilt {
    rebuilt is some(whole) and is_same(whole, sent)
  }
}

// These rows hold every value in `whole`, each once and in its place, and nothing else.
pub spec fn are_rows_of(rows: [Row], whole: json.Tree) -> Bool {
  are_nested(rows, 0)
    and have_all_items(rows, 0)
    and rows[0].parent is none
    and rows[0].source == whole
}

// Each leaf of the row's source is in exactly one place: the cell with its path, the overflow, or
// for a list, child rows. The row has nothing else.
spec fn Row.matches_source(self) -> Bool {
  trees.has_a_leaf(@source) and is_outlined_by(@overflow, @source) and every path: FieldPath {
    if @cells.get(path) is some(value) {
      leaf_at(@overflow, path) is none
        and leaf_at(@source, path) is some(leaf)
        and value.stands_for(leaf)
    } else {
      leaf_at(@overflow, path) == leaf_at(@source, path) or @items_at(path).size > 0
    }
  }
}

// The items that the row leaves to child rows, from its list at this path.
spec fn Row.items_at(self, path: FieldPath) -> [json.Tree] {
  if leaf_at(@overflow, path) is none and leaf_at(@source, path) is some(:list(items)) {
    items
  } else {
    []
  }
}

spec fn Row.is_in_list(self, parent: Int, path: FieldPath) -> Bool {
  @parent is some(place) and place.number == parent and @table.lists.last() == path
}

spec fn Row.position(self) -> Int {
  if @parent is some(place) { place.position } else { 0 }
}

// The row is in the table for one of its parent's lists, and was made from the item at its position
// there.
spec fn Row.is_item_of(self, parent: Row) -> Bool {
  @table.is_child_of(parent.table)
    and @table.lists.last() is some(path)
    and parent.items_at(path).get(@position()) == @source
}

// The rows from `top` on are numbered in order, and each of the others is an item of an earlier
// one. The items of a list are in order too, with no position taken twice.
spec fn are_nested(rows: [Row], top: Int) -> Bool {
  0 <= top < rows.size
    and (every number in top..rows.size {
      rows[number].number == number and rows[number].matches_source()
    })
    and (every number in top + 1..rows.size {
      rows[number].parent is some(parent)
        and top <= parent.number < number
        and rows[number].is_item_of(rows[parent.number])
    })
    and every number in top + 1..rows.size {
      every earlier in top + 1..number { rows[earlier].may_precede(rows[number]) }
    }
}

spec fn Row.may_precede(self, later: Row) -> Bool {
  if @parent is some(ours)
      and later.parent is some(theirs)
      and ours.number == theirs.number
      and @table.lists.last() == later.table.lists.last() {
    ours.position < theirs.position
  } else {
    true
  }
}

spec fn has_item(rows: [Row], parent: Int, path: FieldPath, position: Int) -> Bool {
  any row in rows { row.is_in_list(parent, path) and row.position() == position }
}

// Each item that the rows from `first` on leave to a child row has one.
spec fn have_all_items(rows: [Row], first: Int) -> Bool {
  every number in max(first, 0)..rows.size {
    every path: FieldPath {
      every position in 0..rows[number].items_at(path).size {
        has_item(rows, number, path, position)
      }
    }
  }
}

// The rows stay nested when those of one more item are added at the end.
proof fn item_is_added(before: [Row], rows: [Row], top: Int, path: FieldPath, position: Int) {
  require are_nested(before, top) and have_all_items(before, top + 1)
  require are_nested(rows, before.size) and have_all_items(rows, before.size)
  require identical(rows[..before.size], before)
  require rows[before.size].is_in_list(top, path) and rows[before.size].position() == position
  require rows[before.size].is_item_of(before[top])
  require every number in top + 1..before.size {
    if before[number].is_in_list(top, path) { before[number].position() < position }
  }

  claim are_nested(rows, top)
  claim have_all_items(rows, top + 1)
  claim has_item(rows, top, path, position)
}

// These are all the rows of some report, in order.
spec fn are_complete(rows: [Row]) -> Bool { rows.size > 0 and are_rows_of(rows, rows[0].source) }

spec fn lists_all_children(children: [Children], rows: [Row]) -> Bool {
  children.size == rows.size and every parent in 0..rows.size {
    every path: FieldPath {
      items = rows[parent].items_at(path)
      if children[parent].get(path) is some(numbers) {
        numbers.size > 0 and numbers.size == items.size and every position, child in numbers {
          child < rows.size and rows[child].source == items[position]
        }
      } else {
        items.is_empty()
      }
    }
  }
}

spec fn are_same(ours: [json.Tree], theirs: [json.Tree]) -> Bool {
  ours.size == theirs.size and every index in 0..ours.size { is_same(ours[index], theirs[index]) }
}

// The table is one of the report's form, and if it's a child table, the report has an item for it.
pub spec fn has_rows_for(report: Report, table: TableKey) -> Bool {
  table.form == report.form and report.tree() is some(whole) and has_items(whole, table.lists)
}

// Whether `whole` has a list at the first of these paths, with an item that has one at the next,
// and so on.
spec fn has_items(whole: json.Tree, lists: [FieldPath]) -> Bool {
  decreases lists.size

  lists.is_empty()
    or (leaf_at(whole, lists[0]) is some(:list(items))
      and any item in items { has_items(item, lists[1..]) })
}

proof fn table_is_reached(rows: [Row], number: Int, below: [FieldPath]) {
  require are_complete(rows) and rows[0].table.lists.is_empty()
  require 0 <= number < rows.size and has_items(rows[number].source, below)
  decreases number
  claim rows[number].table.form == rows[0].table.form
  claim has_items(rows[0].source, rows[number].table.lists + below)

  if rows[number].parent is some(parent) and rows[number].table.lists.last() is some(path) {
    table_is_reached(rows, parent.number, [path] + below)
  }
}

// Which tables there are, which columns each has, and how those grow.
import json { Json }
import ./names
import ./values { Kind, holds, widest }

// The names that lead from a row's value down to one of its fields. They're never joined, so
// ["a.b"] and ["a", "b"] stay different. An item of a list that isn't an object has the empty path.
pub type FieldPath = List<Text>

// A form has a parent table, whose `lists` is empty, and a child table for each list in it. `lists`
// has the path of each list on the way down.
pub data TableKey { form: Text, lists: List<FieldPath> = [] }
pub TableKey is Json { is_saved = true }

pub fn TableKey.child(self, path: FieldPath) -> TableKey {
  TableKey { form: @form, lists: @lists + [path] }
}

pub fn TableKey.is_child_of(self, parent: TableKey) -> Bool {
  claim result
    == (@form == parent.form and @lists.last() is some(path) and @lists == parent.lists + [path])

  @form == parent.form and not @lists.is_empty() and @lists[..@lists.size - 1] == parent.lists
}

pub data Column { name: Text, kind: Kind }

// A Postgres row has to fit in 8,160 bytes, and a value may take 24 of them before it's moved out
// of line. With this many columns any row fits, and further fields go in the overflow column.
pub const max_columns = 300

// Every report table has these columns already. The first six are Postgres's, and the rest are the
// loader's own.
pub const reserved_names: List<Text> = [
  "tableoid", "xmin", "cmin", "xmax", "cmax", "ctid",
  "_report", "_row", "_parent", "_position", "_overflow",
]

// The fields that one change has to make room for, each with the kind that it needs.
pub type Needs { pub readonly kinds: Map<FieldPath, Kind> = Map() }

pub fn Needs.new() -> Needs { Needs {} }

pub fn Needs.add(edit self, path: FieldPath, kind: Kind) {
  @kinds[path] = widest(@kinds.get(path) else kind, kind)
}

// The columns of one table.
pub type Layout { pub readonly columns: Map<FieldPath, Column> = Map() }
  // Two different paths never have the same column.
  claim every path, column in @columns {
    every other_path, other in @columns { path == other_path or column.name != other.name }
  }
  // Nor can they come to share one in Postgres, or share one with the loader.
  claim every _, column in @columns {
    column.name.size <= 63 and not reserved_names.has(column.name)
  }
  // A column is never dropped, renamed or narrowed.
  claim every method { @extends(old self) }

pub spec fn Layout.extends(self, earlier: Layout) -> Bool {
  every path, was in earlier.columns {
    @columns.get(path) is some(now) and now.name == was.name and holds(now.kind, was.kind)
  }
}

pub fn Layout.can_replace(self, earlier: Layout) -> Bool {
  claim result == @extends(earlier)

  earlier.columns.all((path, was) => {
    @columns.get(path) is some(now) and now.name == was.name and holds(now.kind, was.kind)
  })
}

// Whatever a table accepted before a change, it accepts afterward.
pub proof fn what_fitted_still_fits(earlier: Layout, later: Layout, path: FieldPath, kind: Kind) {
  require later.extends(earlier) and earlier.accepts(path, kind)
  claim later.accepts(path, kind)
}

pub fn Layout.new() -> Layout { Layout {} }

pub fn Layout.accepts(self, path: FieldPath, kind: Kind) -> Bool {
  @columns.get(path) is some(column) and holds(column.kind, kind)
}

// Whether this path has a column, or can still be given one.
pub fn Layout.has_room_for(self, path: FieldPath) -> Bool {
  @columns.has(path) or @columns.size < max_columns
}

fn Layout.is_free(self, name: Str) -> Bool {
  not reserved_names.has(name) and @columns.all((_, column) => column.name != name)
}

// Returns false, and adds nothing, if the path already has a column, or the name can't be used.
pub fn Layout.add(edit self, path: FieldPath, column: Column) -> Bool {
  if @columns.has(path) or not @is_free(column.name) or not names.is_kept_whole(column.name) {
    return false
  }

  @columns[path] = column
  true
}

// Adds and widens columns to meet these needs, as far as the table has room.
pub fn Layout.grow(edit self, needs: Needs) {
  claim every path, kind in needs.kinds {
    @accepts(path, kind) or (not @columns.has(path) and @columns.size >= 300)
  }

  for path, kind in needs.kinds { @make_room(path, kind) }
}

fn Layout.make_room(edit self, path: FieldPath, kind: Kind) {
  if edit @columns.get(path) is some(column) {
    column.kind = widest(column.kind, kind)
  } else if @has_room_for(path) {
    @columns[path] = Column { name: @free_name(path), kind }
  }
}

fn Layout.free_name(self, path: FieldPath) -> Text {
  claim @is_free(result) and names.is_kept_whole(result)

  stem = names.stem(path)
  var attempt: u32 = 1
  loop {
    name = names.candidate(stem, attempt)
    if @is_free(name) { return name }
    attempt += 1
  }
}

fn needs_of(fields: [(FieldPath, Kind)]) -> Needs {
  var needs = Needs.new()
  for (path, kind) in fields { needs.add(path, kind) }
  needs
}

fn Layout.describe(self) -> Text {
  @columns.map((_, column) => "{column.name} {column.kind}").join(", ")
}

test "a column keeps its name as it widens, and a narrower value leaves it alone" {
  var layout = Layout.new()
  layout.grow(needs_of([(["dose"], :integer)]))
  expect layout.describe() == "dose integer" and not layout.accepts(["dose"], :decimal)
  layout.grow(needs_of([(["dose"], :decimal)]))
  layout.grow(needs_of([(["dose"], :integer)]))
  expect layout.describe() == "dose decimal"
  layout.grow(needs_of([(["dose"], :text)]))
  expect layout.describe() == "dose json"
}

test "needs for one field are merged" {
  expect needs_of([(["n"], :decimal), (["n"], :integer)]).kinds.values() == [:decimal]
}

test "paths that are spelled alike get different columns" {
  var layout = Layout.new()
  layout.grow(needs_of([
    (["a", "b"], :text),
    (["a.b"], :text),
    (["a_b_2"], :text),
    (["A B"], :text),
    (["xmin"], :text),
  ]))
  expect layout.describe() == "a_b text, a_b_2 text, a_b_2_2 text, a_b_3 text, xmin_2 text"
}

test "a catalog can't give a path two columns, or a column two paths" {
  var layout = Layout.new()
  expect layout.add(["a"], Column { name: "a", kind: :text })
  expect not layout.add(["a"], Column { name: "b", kind: :text })
  expect not layout.add(["b"], Column { name: "a", kind: :text })
}

test "a catalog can't give a field one of the loader's columns, or a name that Postgres would cut" {
  var layout = Layout.new()
  expect not layout.add(["a"], Column { name: each("_row", "xmin", "a".repeat(64)), kind: :text })
  expect layout.add(["a"], Column { name: "a".repeat(63), kind: :text })
}

test "a full table takes no more columns, but still widens" {
  var layout = Layout.new()
  layout.grow(needs_of(List.filled_by(301, n => (["f{n}"], :integer))))
  expect layout.columns.size == 300 and not layout.has_room_for(["f300"])
  layout.grow(needs_of([(["f0"], :text)]))
  expect layout.accepts(["f0"], :text)
}

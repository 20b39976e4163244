import ./samples { Members, report }

fn describe(row: Row) -> Text {
  var words: List<Text> = [row.table.lists.map(path => path.join(".")).join("/") + "#{row.number}"]
  if row.parent is some(parent) { words.push("in #{parent.number}[{parent.position}]") }
  for path, value in row.cells { words.push("{path.join(".")}={value.encode(:json)}") }
  if row.overflow is some(rest) { words.push("+{rest.json()}") }
  words.join(" ")
}

fn census_of(threshold: fields.Threshold, seen: [Report]) -> Census {
  var census = Census.new(threshold)
  for one in seen { census.count(one) }
  census
}

fn grow_to_fit(edit tables: Tables, rows: [Row]) {
  for table, needs in unmet_needs(rows, tables) {
    tables.get_or_insert(table, Layout.new()).grow(needs)
  }
}

test "nested objects become cells, and lists become child rows" {
  sent = report(
    "a",
    "stock",
    `"clinic":{"name":"Jumla"},"items":[{"lots":[7,8],"qty":2},{"qty":null}],"x":[]`,
  )
  expect flatten(sent, Map(), census_of(1, [sent])).rows.map(describe) == [
    `#0 clinic.name="Jumla" +{"x":[]}`,
    `items#1 in #0[0] qty=2`,
    `items/lots#2 in #1[0] =7`,
    `items/lots#3 in #1[1] =8`,
    `items#4 in #0[1] +{"qty":null}`,
  ]
}

test "rare fields and rare lists go in the overflow" {
  usual = report("a", "stock", `"fridge":{"temp":4}`)
  odd = report("b", "stock", `"fridge":{"note":"noisy","temp":5},"photos":["p1"]`)
  flat = flatten(odd, Map(), census_of(2, [usual, odd]))
  expect flat.rows.map(describe)
    == [`#0 fridge.temp=5 +{"fridge":{"note":"noisy"},"photos":["p1"]}`]

  stock = TableKey { form: "stock" }
  photos = stock.child(["photos"])
  expect flat.strays.keys()
    == [:value(stock, ["fridge", "note"]), :list(photos), :value(photos, [])]
}

test "a field that has a place uses it, even if this run hasn't seen it before" {
  sent = report("a", "stock", `"items":[{"qty":2}]`)
  var tables: Tables = Map()
  grow_to_fit(edit tables, flatten(sent, tables, census_of(1, [sent])).rows)
  expect flatten(sent, tables, Census.new(3)).rows.map(describe) == ["#0", "items#1 in #0[0] qty=2"]
}

test "fields that a full table has no room for go in the overflow" {
  sent = report("a", "stock", List.filled_by(301, n => "\"f{n.zero_pad(3)}\":{n}").join(","))
  census = census_of(1, [sent])
  var tables: Tables = Map()
  grow_to_fit(edit tables, flatten(sent, tables, census).rows)
  [row] = flatten(sent, tables, census).rows else panic("there are no lists")
  expect row.fits(tables) and row.overflow?.json() == `{"f300":300}`
}

test "a report has rows for at most 1,000 tables, and its other lists go in the overflow" {
  lists = List.filled_by(1200, n => "\"l{n}\":[{n}]")
  members = each(
    lists.join(","),
    "\"items\":[" + lists.map(list => "\{{list}}").join(",") + "]",
    List.filled_by(600, n => "\"l{n}\":[[1],[2]]").join(","),
  )
  sent = report("a", "stock", members)
  rows = flatten(sent, Map(), census_of(1, [sent])).rows
  expect Set.of(rows.map(row => copy row.table)).size == 1000
  expect Report.new(sent.id, sent.form, try rebuild(rows)) == sent
}

test "any report fits after one change to each table, and is rebuilt exactly" (
  samples_sent: List<Members>,
) {
  var tables: Tables = Map(), census = Census.new(each(1, 2))
  for index, members in samples_sent {
    sent = samples.generated("{index}", members)
    census.count(sent)
    flat = flatten(sent, tables, census)
    grow_to_fit(edit tables, flat.rows)
    expect flat.rows.all(row => row.fits(tables))

    rebuilt = rebuild(flat.rows.reversed()) else panic("the rows should make up a report")
    expect Report.new(sent.id, sent.form, rebuilt).json() == sent.json()
  }
}

test "rows whose parent is missing don't make up a report" {
  sent = report("a", "stock", `"items":[{"lots":[7]}],"n":1`)
  var rows = flatten(sent, Map(), census_of(1, [sent])).rows
  _ = rows.remove(each(0, 1))
  expect rebuild(rows) is none
}

test "a row has to be in a table below its parent's" {
  sent = report("a", "stock", `"items":[7]`)
  var rows = flatten(sent, Map(), census_of(1, [sent])).rows
  rows[1].table = TableKey { form: "stock", lists: [["other"], ["items"]] }
  expect rebuild(rows) is none
}

fn key_bytes(table: TableKey) -> Int {
  table.form.size + table.lists.sum(path => path.join("").size)
}

// How much of a flattened report is copies of its id, its form and its names.
fn copied_bytes(flat: Flat) -> Int {
  in_rows = flat.rows.sum(row => {
    row.report_id.size + key_bytes(row.table) + row.cells.keys().sum(path => path.join("").size)
  })

  in_rows + flat.strays.keys().sum(field => match field {
    :value(table, path) => key_bytes(table) + path.join("").size
    :list(table) => key_bytes(table)
  })
}

test "a report flattens to a size in proportion to its own, or else it has long names and is refused" {
  (size, count) = (each(990, 2000, 20_000), each(1, 3000))
  long = "x".repeat(size)
  (id, form, name) = each((long[..], "f", "n"), ("a", long[..], "n"), ("a", "f", long[..]))
  value = each(
    "[" + List.filled(count, "0").join(",") + "]",
    "[" + List.filled(count, "[0]").join(",") + "]",
    "\{" + List.filled_by(count, n => "\"{n}\":0").join(",") + "}",
    "[\{\"a\":\{" + List.filled_by(count, n => "\"{n}\":[0]").join(",") + "}}]",
  )
  line = samples.line(id, form, "\"{name}\":{value}")
  sent = reports.parse(line) catch _ {
    expect size > 1000
    return
  }

  expect copied_bytes(flatten(sent, Map(), census_of(each(1, 2), [sent]))) <= 500 * line.size
}

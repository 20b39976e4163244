import ./samples { report }

const stock = TableKey { form: "stock" }

test "a field is common once it's been in enough different reports of its form" {
  quantity = Field.value(stock.child(["items"]), ["qty"])
  var census = Census.new(2)
  for _ in 0..2 {
    census.count(report("a", "stock", `"items":[{"qty":1},{"qty":2}]`))
  }

  census.count(report("b", "other", `"items":[{"qty":1}]`))
  census.count(report("c", "stock", `"items":[{"qty":null}]`))
  expect census.is_common(:list(stock.child(["items"]))) and not census.is_common(quantity)

  census.count(report("d", "stock", `"items":[{"qty":"one"}]`))
  expect census.is_common(quantity)
}

test "sightings from an earlier run count" {
  note = Field.value(stock, ["note"])
  var census = Census.new(2, [Sighting { report_id: "a", field: note }])
  census.count(report("b", "stock", `"note":"x"`))
  expect census.is_common(note)
}

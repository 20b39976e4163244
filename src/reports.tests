import ./samples { Members, Sample }

test "a report keeps its values as they were written" {
  report = parse(`{ "id": "a", "form": "stock", "z": 1.50, "b": [1e3, "\u0967", null] }`)
  expect report.id == "a" and report.form == "stock"
  expect report.fields().json() == `{"b":[1e3,"१",null],"z":1.50}`
  expect report.json() == `{"b":[1e3,"१",null],"form":"stock","id":"a","z":1.50}`
}

// The proofs about rows begin at `fields`, and the round trips compare one Report with another. So
// nothing else would notice a value that's lost on the way in or out.
test "any report's fields are those on its line, and it prints as that line" (members: Members) {
  var sent = Sample.object(members).tree()
  var whole = copy sent
  _ = whole.put("id", :text("a"))
  _ = whole.put("form", :text("stock"))
  report = parse(whole.json())

  sent.sort()
  whole.sort()
  expect report.fields() == sent and report.json() == whole.json()
}

test "the digest depends on the values, and not on their layout" {
  digest = parse(`{"id":"a","form":"f","n":1}`).digest()
  expect digest == "9436215f1510e88aee69128b7a34835a88788223bf61782cb51011c91cdf6f81"
  expect parse(`{ "n": 1, "form": "\u0066", "id": "a" }`).digest() == digest
  expect parse(`{"id":"a","form":"f","n":1.0}`).digest() != digest
  expect parse(`{"id":"a","form":"g","n":1}`).digest() != digest
}

test "a report needs an id and a form" {
  line = each(
    `[]`,
    `{"id":"a"}`,
    `{"id":1,"form":"f"}`,
    `{"id":"","form":"f"}`,
    `{"id":"a","form":"\u0000"}`,
  )
  expect parse(line) fails Invalid { .. }
  expect parse(`{"form":"f","id":"` + "a".repeat(2001) + `"}`) fails Invalid { .. }
}

test "what couldn't be recovered exactly is refused" {
  rest = each(`"n":1,"n":2}`, `"n":"\ud83d"}`, `"\ud83d":1}`, `"n":1`)
  expect parse(`{"id":"a","form":"f",` + rest) fails Invalid { .. }
  expect parse(concat([`{"id":"a","form":"f","n":"`, [0xff], `"}`])) fails Invalid { .. }
}

fn nested(levels: Size) -> Text {
  `{"form":"f","id":"a","n":` + "[".repeat(levels - 1) + "1" + "]".repeat(levels - 1) + "}"
}

expect parse(nested(100)).json() == nested(100)
expect parse(nested(101)) fails Invalid { .. }

test "a small report that would flatten into a huge one is refused" {
  zeros = List.filled(20_000, "0").join(",")
  expect parse(samples.line("a", "f", "\"{"k".repeat(40_000)}\":[{zeros}]")) fails Invalid { .. }
}

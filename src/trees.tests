import ./samples { report }

test "objects are opened, but lists and empty objects aren't" {
  tree = report("a", "stock", `"a":{"b":1,"c":{}},"a.b":[{"d":2}]`).fields()
  expect leaves(tree).map(leaf => "{json.encode(leaf.path)}={leaf.value.json()}").join(" ")
    == `["a","b"]=1 ["a","c"]={} ["a.b"]=[{"d":2}]`
}

fn tree(source: Str) -> Tree { Tree.read_json(source) else panic("the test has valid JSON") }

test "a leaf is put beside the others, and never over one or inside one" {
  var whole: Tree? = tree(`{"a":{"b":1},"empty":{},"list":[1]}`)
  expect put(edit whole, ["a", "c", "d"], :null)
  expect whole?.json() == `{"a":{"b":1,"c":{"d":null}},"empty":{},"list":[1]}`

  taken: List<FieldPath> = [[], ["a"], ["a", "b"], ["a", "b", "c"], ["empty", "a"], ["list", "0"]]
  expect not put(edit whole, taken[each(0..6)], :null)
}

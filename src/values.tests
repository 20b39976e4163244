fn kind_of(source: Str) -> Kind? { Value.of(try json.Tree.read_json(source))?.kind() }

expect kind_of("true") == :boolean
expect kind_of(each("0", "-12", "9223372036854775807", "-9223372036854775808")) == :integer
expect kind_of(each("12.0", "0.00", "-0.5", "9223372036854775808")) == :decimal
expect kind_of(each(`""`, `"12"`, `"true"`, `"१२ बट्टा"`)) == :text
expect kind_of(each("null", "[1]", `{}`)) is none

test "a value that Postgres would alter needs a json column" {
  expect kind_of(each("1e3", "1E-2", "-0", "-0.00", `"a\u0000b"`)) == :json
  expect kind_of("0." + "1".repeat(16_384)) == :json
}

expect widest(:integer, :decimal) == :decimal
expect widest(:text, :text) == :text
expect widest(:integer, each(Kind.text, Kind.boolean, Kind.json)) == :json

test "a json column tells a number from its text" {
  expect Value.number("12").encode(:json) == "12"
  expect Value.text("12").encode(:json) == `"12"`
}

expect decode(each("null", "[1]", "NaN"), :json) is none

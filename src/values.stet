// The values that go in columns, the types of those columns, and how a type widens.
import json

pub type Kind = boolean | integer | decimal | text | json

// Whether a column of one kind can keep every value of another. A text column can't take a number,
// since 12 and "12" would then be stored alike.
pub table holds(column: Kind, value: Kind) -> Bool {
  :json    | _                    => true
  :boolean | :boolean             => true
  :integer | :integer             => true
  :decimal | :integer or :decimal => true
  :text    | :text                => true
  _        | _                    => false
}

// Returns the narrowest kind that holds both.
pub fn widest(a: Kind, b: Kind) -> Kind {
  claim holds(result, a) and holds(result, b)
  claim every other: Kind {
    if holds(other, a) and holds(other, b) { holds(other, result) }
  }

  if holds(a, b) { a } else if holds(b, a) { b } else { :json }
}

// A number is kept as it was written, so that it's never rounded.
pub type Digits = Text where it.get(0) is some('-' | '0'..='9')
pub type Value = bool(Bool) | number(Digits) | text(Text)

pub spec fn Value.stands_for(self, tree: json.Tree) -> Bool {
  match self {
    :bool(flag) => tree is :bool(other) and other == flag
    :number(digits) => tree is :number(number) and number.source == digits
    :text(text) => tree is :text(other) and other == text
  }
}

// Returns none for a null, a list or an object.
pub fn Value.of(tree: json.Tree) -> Value? {
  claim if result is some(value) { value.stands_for(tree) }

  match tree {
    :bool(flag) => :bool(flag)
    :number(number) => :number(Digits.of(number.source) else panic("JSON numbers begin that way"))
    :text(text) => :text(text)
    :null | :list(_) | :object(_) => none
  }
}

// Returns none for digits that aren't a JSON number, which only a damaged cell can have.
pub fn Value.tree(self) -> json.Tree? {
  claim every tree: json.Tree {
    if @stands_for(tree) { result == tree }
  }

  match self {
    :bool(flag) => :bool(flag)
    :number(digits) => :number(try json.Number.of(digits))
    :text(text) => :text(text)
  }
}

// Returns the narrowest kind of column that gives this value back as it was written.
pub fn Value.kind(self) -> Kind {
  match self {
    :bool(_) => :boolean
    :number(digits) if not fits_numeric(digits) => :json
    :number(digits) => if digits.to_int() is none { :decimal } else { :integer }
    :text(text) => if text.has(0) { :json } else { :text }  // Postgres's text can't have a NUL.
  }
}

const max_numeric_digits = 16_383  // This is how many Postgres keeps after the point.

// Postgres's numeric keeps trailing zeros, but it expands an exponent and drops a zero's sign.
fn fits_numeric(digits: Str) -> Bool {
  has_exponent = digits.has('e') or digits.has('E')
  is_negative_zero = digits.starts_with("-") and not digits.bytes.any(byte => byte is '1'..='9')
  digits.size <= max_numeric_digits and not has_exponent and not is_negative_zero
}

// Returns the text that's sent to a column of this kind, which is also what the column gives back.
pub fn Value.encode(self, column: Kind) -> Text {
  match self {
    :bool(flag) => if flag { "true" } else { "false" }
    :number(digits) => digits
    :text(text) => if column == :json { json.encode(text) } else { text }
  }
}

// Undoes `encode`. Returns none for a cell that no value is stored as.
pub fn decode(cell: Str, column: Kind) -> Value? {
  if column == :text { return :text(cell) }
  if cell == "true" or cell == "false" { return :bool(cell == "true") }
  if Digits.of(cell) is some(digits) { return :number(digits) }
  :text(try json.try_decode<Text>(cell))
}

// What a cell becomes when its column is widened. This describes Postgres's `to_json`, and its cast
// from bigint to numeric.
fn widened(cell: Text, from: Kind, to: Kind) -> Text {
  if from == :text and to == :json { json.encode(cell) } else { cell }
}

pub proof fn value_reads_back(value: Value, column: Kind) {
  require holds(column, value.kind())
  claim decode(value.encode(column), column) == value
}

pub proof fn value_survives_widening(value: Value, column: Kind, wider: Kind) {
  require holds(column, value.kind()) and holds(wider, column)
  claim holds(wider, value.kind())
  claim widened(value.encode(column), column, wider) == value.encode(wider)
}

// Readable SQL names for tables and columns. A name is only a label: the catalog records which
// field it stands for, so nothing is ever worked out from one.

// Postgres cuts a name at 63 bytes, so two longer ones could turn out to be the same.
pub fn is_kept_whole(name: Str) -> Bool { name.size <= 63 }

// This leaves room for an underscore and the ten digits that an attempt can have.
const max_stem_bytes = 52

// Joins words in lower case with underscores, keeping only ASCII letters, digits and Devanagari.
// The result never begins with an underscore, as the loader's own columns do.
pub fn stem(words: [Text]) -> Text {
  var spaced = ""
  for char in words.join(" ").lower_ascii().chars {
    spaced.push_char(if char is 'a'..='z' | '0'..='9' | '\u{900}'..='\u{97f}' { char } else { ' ' })
  }

  joined = spaced.words().list().join("_")
  if joined.is_empty() { "value" } else { joined.first_bytes(max_stem_bytes) }
}

// Returns the name to try at each attempt: stem, stem_2, stem_3 and so on.
pub fn candidate(stem: Str, attempt: u32) -> Text {
  claim if stem.size <= max_stem_bytes { is_kept_whole(result) }

  if attempt == 1 { stem } else { "{stem}_{attempt}" }
}

expect stem(["Fridge", "temp (°C)"]) == "fridge_temp_c"
expect stem(["औषधि", "मात्रा"]) == "औषधि_मात्रा"
expect stem([`_x"; drop table y`]) == "x_drop_table_y"
expect stem([]) == "value" and stem(["", "%"]) == "value"
expect stem(["क".repeat(30)]) == "क".repeat(17)

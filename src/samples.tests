// Helpers for writing reports in tests.
import ./reports { Report }

// Returns an input line. `members` is the inside of a JSON object, such as `"qty":3`.
pub fn line(id: Str, form: Str, members: Str) -> Text {
  "\{\"id\":\"{id}\",\"form\":\"{form}\",{members}}"
}

pub fn report(id: Str, form: Str, members: Str) -> Report { reports.parse(line(id, form, members)) }

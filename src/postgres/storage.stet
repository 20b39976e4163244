// Writes reports' rows to Postgres, and reads them back.
//
// A report's line in loader_reports is committed together with all its rows. So a report is stored
// whole or not at all, and one that's sent again is recognized.
import error
import json
import sql
import server/db
import ./catalog { StoredTable }
import ../fields { Field, Sighting }
import ../layouts { Layout, TableKey }
import ../reports { Report }
import ../rows { Parent, Row, max_tables_per_load, rebuild }
import ../schedule { Ready }
import ../values

// The library won't send a statement of over 256 MB. A row adds at most about 4 KB to its values,
// for its id and its nulls, but a stray's path may be of any size.
const rows_per_statement = 10_000
const stray_bytes_per_statement = 1 << 20

data LedgerEntry is sql.Row { id: Text, form: Text, digest: Text }
data StrayEntry is sql.Row { report_id: Text, field: Text }

// Loads a batch in one transaction, and returns the lines whose reports are now stored, whether by
// this call or an earlier one. A line is left out if a different report has its id.
pub fn load(batch: [Ready]) -> Set<Int> {
  claim never uses send_rows except [insert_reports]

  entries = batch.map(ready => ledger_entry(ready.submission.report))
  db.transaction(tx => {
    new_ids = claim_ids(edit tx, entries)
    digests = stored_digests(edit tx, entries.map(entry => copy entry.id))
    verdicts = judge(entries, new_ids, digests)

    var stored_lines = Set<Int>(), to_insert = List<read Ready>()
    for index, ready in batch {
      if verdicts[index] != :id_taken { stored_lines.add(ready.submission.line) }
      if verdicts[index] == :new { to_insert.push(ready) }
    }

    insert_reports(edit tx, to_insert)
    stored_lines
  })
}

type Verdict = new | repeat | id_taken

// `new_ids` are those that this transaction has added to the ledger, and `digests` is what the
// ledger now has.
fn judge(entries: [LedgerEntry], new_ids: Set<Text>, digests: Map<Text, Text>) -> List<Verdict> {
  claim result.size == entries.size
  claim every index, entry in entries {
    (result[index] == :id_taken) == (digests.get(entry.id) != entry.digest)
  }

  // No report is stored twice.
  claim every index, entry in entries {
    if result[index] == :new {
      new_ids.has(entry.id)
        and every earlier in 0..index { result[earlier] != :new or entries[earlier].id != entry.id }
    }
  }

  // A repeat was stored either by an earlier transaction, or from an earlier line.
  claim every index, entry in entries {
    if result[index] == :repeat and new_ids.has(entry.id) {
      any earlier in 0..index {
        result[earlier] == :new
          and entries[earlier].id == entry.id
          and entries[earlier].digest == entry.digest
      }
    }
  }

  var verdicts = List<Verdict>(), inserted = Set<Text>()
  for at, entry in entries {
    invariant verdicts.size == at
    invariant every id: Text {
      inserted.has(id)
        == any earlier in 0..at { verdicts[earlier] == :new and entries[earlier].id == id }
    }

    if digests.get(entry.id) != entry.digest {
      verdicts.push(:id_taken)
    } else if new_ids.has(entry.id) and not inserted.has(entry.id) {
      inserted.add(entry.id)
      verdicts.push(:new)
    } else {
      verdicts.push(:repeat)
    }
  }

  verdicts
}

fn ledger_entry(report: Report) -> LedgerEntry {
  LedgerEntry { id: report.id, form: report.form, digest: report.digest() }
}

// Returns the ids that no report had. If an id is there twice, the first gets it. Going in order of
// id keeps two workers from deadlocking.
fn claim_ids(edit tx: db.Tx, entries: [LedgerEntry]) -> Set<Text> {
  ids = entries.map(entry => copy entry.id)
  forms = entries.map(entry => copy entry.form)
  digests = entries.map(entry => copy entry.digest)
  claimed = tx.execute_all<Text>("""
    insert into loader_reports (id, form, digest)
    select id, form, digest
    from unnest({ids}::text[], {forms}::text[], {digests}::text[])
      with ordinality as sent (id, form, digest, place)
    order by id, place
    on conflict (id) do nothing returning id
    """)
  Set.of(claimed)
}

fn stored_digests(edit tx: db.Tx, ids: [Text]) -> Map<Text, Text> {
  stored = tx.all<LedgerEntry>("select * from loader_reports where id = any({ids})")
  Map.of(stored, entry => (copy entry.id, copy entry.digest))
}

fn insert_reports(edit tx: db.Tx, batch: [read Ready]) {
  // A row is sent only to its own table, which this transaction holds, and only if it fits there.
  claim before send_rows(_, table, rows) {
    last catalog.hold_table(_, key) returned held
      and identical(held, table)
      and every row in rows { row.table == key and row.fits_layout(table.layout) }
  }

  // It takes no more locks than Postgres has room for: 6,400 by default, at up to four a table.
  claim catalog.hold_table.calls.size <= 1000

  // No row is left out.
  claim if succeeds {
    every ready in batch {
      every row in ready.flat.rows { is_sent(row) }
    }
  }

  grouped = rows_by_table(batch)

  // The worker then splits the batch, and no one report has this many.
  error.check(grouped.size <= max_tables_per_load, "a batch has rows for too many tables")
  for key, rows in grouped {
    invariant every done, group in grouped {
      _rest.has(done) or every row in group { is_sent(row) }
    }

    table = catalog.hold_table(edit tx, key)
    error.check(
      rows.all(row => row.fits_layout(table.layout)),
      "a confirmed column has been removed or narrowed",
    )
    send_in_parts(edit tx, table, rows)
  }

  insert_strays(edit tx, batch)
}

fn send_in_parts(edit tx: db.Tx, table: StoredTable, rows: [read Row]) {
  claim before send_rows(_, to, part) {
    identical(to, table) and every row in part { has_row(rows, row) }
  }

  claim if succeeds {
    every row in rows { is_sent(row) }
  }

  var sent = 0
  while sent < rows.size {
    part = rows[sent..].first_items(rows_per_statement)
    send_rows(edit tx, table, part)
    sent += part.size
  }
}

spec fn is_sent(row: Row) -> Bool {
  any send_rows(_, _, rows) returned _ { has_row(rows, row) }
}

spec fn has_row(rows: [read Row], row: Row) -> Bool {
  any one in rows { identical(one, row) }
}

fn rows_by_table(batch: [read Ready]) -> Map<TableKey, List<read Row>> {
  claim every key, rows in result {
    every row in rows { row.table == key }
  }

  claim every ready in batch {
    every row in ready.flat.rows { result.get(row.table) is some(rows) and has_row(rows, row) }
  }

  var grouped = Map<TableKey, List<read Row>>()
  for ready in batch {
    for row in ready.flat.rows { grouped.get_or_insert(row.table, []).push(row) }
  }

  grouped
}

fn insert_strays(edit tx: db.Tx, batch: [read Ready]) {
  var ids = List<Text>(), strays = List<Text>(), bytes = 0
  for ready in batch {
    for field in ready.flat.strays {
      if bytes >= stray_bytes_per_statement {
        send_strays(edit tx, replace(edit ids, []), replace(edit strays, []))
        bytes = 0
      }

      stray = json.encode(field)
      bytes += ready.flat.report_id.size + stray.size
      ids.push(ready.flat.report_id)
      strays.push(stray)
    }
  }

  if not ids.is_empty() { send_strays(edit tx, ids, strays) }
}

fn send_strays(edit tx: db.Tx, ids: [Text], strays: [Text]) {
  _ = tx.execute_and_count("""
    insert into loader_strays (report_id, field)
    select * from unnest({ids}::text[], {strays}::text[])
    """)
}

// Sends one array for each column. Values are encoded for the table as it is now, since another
// worker may have widened it.
fn send_rows(edit tx: db.Tx, table: StoredTable, rows: [read Row]) {
  var names: List<Sql> = ["_report, _row, _parent, _position, _overflow"]
  var arrays: List<Sql> = [
    "{rows.map(row => copy row.report_id)}::text[]",
    "{rows.map(row => row.number)}::bigint[]",
    "{rows.map(row => row.parent?.number)}::bigint[]",
    "{rows.map(row => row.parent?.position)}::bigint[]",
    "{rows.map(row => row.overflow?.json())}::text[]::json[]",
  ]
  var unfilled = List<Sql>(), selected: List<Sql> = ["*"]
  for path, column in table.layout.columns {
    cells = rows.map(row => row.cells.get(path)?.encode(column.kind))
    if cells.all(cell => cell is none) {
      unfilled.push(sql.any_name(column.name))
      selected.push("null::{catalog.sql_type(column.kind)}")
    } else {
      names.push(sql.any_name(column.name))
      arrays.push("{cells}::text[]::{catalog.sql_type(column.kind)}[]")
    }
  }

  // If someone has changed a column's type or added a trigger, Postgres may alter or drop a row
  // without an error. So this compares what landed with what was sent.
  columns = Sql.join(names + unfilled, ", ")
  altered = tx.execute_one<Int>(db.unchecked("""
    with sent ({columns}) as (
      select {Sql.join(selected, ", ")} from unnest({Sql.join(arrays, ", ")})
    ), landed as (
      insert into {sql.any_name(table.name)} ({columns}) select * from sent
      returning row({columns})::text
    )
    select count(*) from (select row({columns})::text from sent except table landed) as altered
    """))
  error.check(altered == 0, "a table doesn't keep its rows as they're sent")
}

// Returns the reports that each stray field has been stored with, so that a restart keeps count.
pub fn stray_sightings() -> List<Sighting> {
  db.all<StrayEntry>("select report_id, field from loader_strays").map(entry => {
    field = json.try_decode<Field>(entry.field) else fail error.other("loader_strays is damaged")
    Sighting { report_id: entry.report_id, field }
  })
}

// The rows that are stored no longer make up the report that was submitted.
pub data Altered {}

// Rebuilds a report from its rows, or returns none if no report has that id.
pub fn recover(id: Str) -> Report? {
  entry = try db.one<LedgerEntry>("select * from loader_reports where id = {id}")

  // A form may have more tables than one transaction can lock. The rows were committed with the
  // entry and never change, so they needn't be read together.
  var found = List<Row>()
  for (key, name) in catalog.tables_of_form(entry.form) {
    if has_rows_of(name, id) {
      found.append(db.transaction(tx => select_rows(edit tx, key, id)))
    }
  }

  report = Report.new(entry.id, entry.form, rebuild(found) else fail Altered {})
  if report.digest() != entry.digest { fail Altered {} }
  report
}

// This is much cheaper than holding the table, which takes a commit.
fn has_rows_of(table: Str, id: Str) -> Bool {
  query: Sql = "select 1 from {sql.any_name(table)} where _report = {id} limit 1"
  db.one<Int>(db.unchecked(query)) is not none
}

fn select_rows(edit tx: db.Tx, key: TableKey, id: Str) -> List<Row> {
  table = catalog.hold_table(edit tx, key)
  var selected: List<Sql> = ["_row, _parent, _position, _overflow::text"]
  for _, column in table.layout.columns { selected.push("{sql.any_name(column.name)}::text") }

  query: Sql =
    "select {Sql.join(selected, ", ")} from {sql.any_name(table.name)} where _report = {id}"
  tx.raw_rows(db.unchecked(query)).map(stored => decode_row(stored, id, key, table.layout))
}

// Reads the columns in the order that `select_rows` lists them.
fn decode_row(stored: db.Row, report_id: Str, table: TableKey, layout: Layout) -> Row {
  var row = Row { report_id, table, number: stored.int(0) else fail Altered {}, parent: none }
  row.parent = match (stored.int(1), stored.int(2)) {
    (some(number), some(position)) => Parent { number, position }
    (none, none) => none
    else => fail Altered {}
  }

  if stored.text(3) is some(rest) {
    row.overflow = json.Tree.read_json(rest) else fail Altered {}
  }

  for index, entry in layout.columns.entry_list() {
    cell = stored.text(4 + index) else continue
    row.cells[entry.key] = values.decode(cell, entry.value.kind) else fail Altered {}
  }

  row
}

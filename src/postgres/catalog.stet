// Creates and changes the report tables, and records which field each table and column stands for.
// A table and its record always change in one transaction.
import error
import json
import sql
import server/db
import server/row
import ../layouts { Column, FieldPath, Layout, Needs, TableKey }
import ../names
import ../rows { Tables }
import ../values { Kind }

pub type Bookkeeping {}

pub Bookkeeping is db.Schema {
  steps = [
    db.step(
      "catalog",
      """
        create table loader_tables (name text primary key, source text not null);
        create index on loader_tables using hash (source);
        create table loader_columns (
          table_name text references loader_tables,
          name text,
          path text not null,
          kind text not null,
          primary key (table_name, name)
        )
        """,
    ),
    db.step(
      "reports",
      """
        create table loader_reports (id text primary key, form text not null, digest text not null);
        create table loader_strays (report_id text not null, field text not null)
        """,
    ),
  ]
}

pub data StoredTable { name: Text, layout: Layout }

data TableEntry is sql.Row { name: Text, source: Text }
data ColumnEntry is sql.Row { name: Text, path: Text, kind: Text }

pub fn confirmed_tables() -> Tables {
  db.snapshot(tx => {
    var tables: Tables = Map()
    for entry in table_entries(edit tx) { tables[entry.key()] = read_layout(edit tx, entry.name) }

    tables
  })
}

// Returns each table's key and name.
internal fn tables_of_form(form: Str) -> List<(TableKey, Text)> {
  entries = db.snapshot(tx => table_entries(edit tx))
  entries.map(entry => (entry.key(), copy entry.name)).filter(((key, _)) => key.form == form)
}

fn table_entries(edit tx: db.Tx) -> List<TableEntry> {
  tx.all<TableEntry>("select name, source from loader_tables order by name")
}

fn TableEntry.key(self) -> TableKey { json.try_decode<TableKey>(@source) else fail damaged(@name) }

// Returns the table as it is now, and keeps it from being changed until the transaction ends.
internal fn hold_table(edit tx: db.Tx, key: TableKey) -> StoredTable {
  name = tx.one<Text>("select name from loader_tables where source = {json.encode(key)} for share")
    else fail error.other("a table is missing from loader_tables")
  StoredTable { layout: read_layout(edit tx, name), name }
}

fn read_layout(edit tx: db.Tx, table: Str) -> Layout {
  var layout = Layout.new()
  for entry in tx.all<ColumnEntry>(
    "select name, path, kind from loader_columns where table_name = {table} order by name"
  ) {
    path = json.try_decode<FieldPath>(entry.path) else fail damaged(table)
    kind = Kind.from_name(entry.kind) else fail damaged(table)
    if not layout.add(path, Column { name: entry.name, kind }) { fail damaged(table) }
  }

  layout
}

fn damaged(table: Str) -> error.Error { error.other("the catalog's record of {table} is damaged") }

// Creates or changes a table to meet these needs, and returns its new layout. It starts from what
// the database has, and not from what this worker last saw. So it's safe to repeat after a lost
// reply, and it never undoes another worker's change.
pub fn change_table(key: TableKey, needs: Needs) -> Layout {
  db.transaction(tx => {
    name = lock_table(edit tx, key) else create_table(edit tx, key)
    before = read_layout(edit tx, name)
    var after = copy before
    after.grow(needs)
    alter_table(edit tx, name, before, after)
    after
  })
}

fn lock_table(edit tx: db.Tx, key: TableKey) -> Text? {
  tx.one<Text>("select name from loader_tables where source = {json.encode(key)} for update")
}

// Returns the table's name.
fn create_table(edit tx: db.Tx, key: TableKey) -> Text {
  // Tables are created one at a time, so that two can't pick the same name. Loads and changes don't
  // conflict with this lock.
  tx.execute("lock table loader_tables in share row exclusive mode")
  if lock_table(edit tx, key) is some(created_meanwhile) { return created_meanwhile }

  name = free_table_name(edit tx, key)
  tx.execute("insert into loader_tables (name, source) values ({name}, {json.encode(key)})")
  tx.execute(db.unchecked("""
    create table {sql.any_name(name)} (
      _report text,
      _row bigint,
      _parent bigint,
      _position bigint,
      _overflow json,
      primary key (_report, _row)
    )
    """))
  name
}

fn free_table_name(edit tx: db.Tx, key: TableKey) -> Text {
  claim if succeeds { result.size <= 63 }

  var words: List<Text> = ["report", key.form]
  for path in key.lists { words.extend(path) }

  var attempt: u32 = 1
  loop {
    name = names.candidate(names.stem(words), attempt)
    is_free = tx.one<Bool>("select to_regclass({name}) is null and to_regtype({name}) is null")
    if row.required(is_free) { return name }
    attempt += 1
  }
}

// Makes all the changes in one statement, so that Postgres rewrites the table at most once.
fn alter_table(edit tx: db.Tx, table: Str, before: Layout, after: Layout) {
  proved require after.extends(before)

  var clauses = List<Sql>()
  for path, column in after.columns {
    was = before.columns.get(path)?.kind
    if was == column.kind { continue }
    clauses.push(alter_clause(column, is_new: was is none))
    tx.execute("""
      insert into loader_columns (table_name, name, path, kind)
      values ({table}, {column.name}, {json.encode(path)}, {column.kind.name})
      on conflict (table_name, name) do update set kind = excluded.kind
      """)
  }

  if not clauses.is_empty() {
    tx.execute(db.unchecked("alter table {sql.any_name(table)} {Sql.join(clauses, ", ")}"))
  }
}

fn alter_clause(column: Column, is_new: Bool) -> Sql {
  name = sql.any_name(column.name)
  if is_new {
    "add column {name} {sql_type(column.kind)}"
  } else if column.kind == :json {
    "alter column {name} type json using to_json({name})"
  } else {
    "alter column {name} type {sql_type(column.kind)}"
  }
}

// It's json and not jsonb, which would rewrite numbers and refuse a NUL.
internal fn sql_type(kind: Kind) -> Sql {
  match kind {
    :boolean => "boolean"
    :integer => "bigint"
    :decimal => "numeric"
    :text => "text"
    :json => "json"
  }
}

import fake_net
import tasks
import server/test_db

with fake_net.Network = test_db.network(),
  Net = fake_net.FakeNet {},
  test_db.TestDb = test_db.new(Bookkeeping.steps)

const stock = TableKey { form: "stock" }

fn need(path: FieldPath, kind: Kind) -> Needs {
  var needs = Needs.new()
  needs.add(path, kind)
  needs
}

// The report tables' own columns, as Postgres sees them.
fn real_columns() -> List<Text> {
  db.all<Text>("""
    select table_name || '.' || column_name || ' ' || data_type from information_schema.columns
    where starts_with(table_name, 'report_') and not starts_with(column_name, '_')
    order by table_name, ordinal_position
    """)
}

test "a table is created, widened and read back, and repeating a change does nothing" {
  test_db.connect(db.all_read_committed(), connection => with db.Db = connection {
    _ = change_table(stock, need(["मात्रा"], :integer))
    expect real_columns() == ["report_stock.मात्रा bigint"]
    for kind in [Kind.decimal, :decimal, :integer] {
      _ = change_table(stock, need(["मात्रा"], kind))
    }

    expect real_columns() == ["report_stock.मात्रा numeric"]
    layout = change_table(stock, need(["मात्रा"], :text))
    expect real_columns() == ["report_stock.मात्रा json"]
    expect confirmed_tables() == Map.of_pairs([(stock, layout)])
  })
}

test "changes that run at the same time never share a name" {
  test_db.connect(db.all_read_committed(), connection => with db.Db = connection {
    _ = tasks.all(
      () => change_table(stock, need(["a", "b"], :text)),
      () => change_table(stock, need(["a.b"], :text)),
      () => change_table(TableKey { form: "Stock" }, need(["a.b"], :text)),
    )

    expect real_columns().size == 3 and confirmed_tables().size == 2
  })
}

test "a table doesn't take the name of something else in the database" {
  test_db.connect(db.all_read_committed(), connection => with db.Db = connection {
    _ = change_table(stock, Needs.new())
    _ = change_table(stock.child(["pkey"]), need([], :boolean))
    expect real_columns() == ["report_stock_pkey_2.value boolean"]
  })
}

test "a table doesn't take the name of a type" {
  test_db.connect(db.all_read_committed(), connection => with db.Db = connection {
    _ = db.execute(db.unchecked("create type report_stock as enum ()"))
    _ = change_table(stock, need(["n"], :integer))
    expect real_columns() == ["report_stock_2.n bigint"]
  })
}

test "the reserved names are just the columns that a new table has" {
  test_db.connect(db.all_read_committed(), connection => with db.Db = connection {
    _ = change_table(stock, Needs.new())
    real = db.all<Text>(
      "select attname::text from pg_attribute where attrelid = to_regclass('report_stock')"
    )
    expect real.sorted() == layouts.reserved_names.sorted()
  })
}

test "names that differ only past their 63rd byte get their own tables and columns" {
  test_db.connect(db.all_read_committed(), connection => with db.Db = connection {
    long = each("a", "क").repeat(70)
    for form in ["{long}1", "{long}2"] {
      for field in ["{long}1", "{long}2"] {
        _ = change_table(TableKey { form }, need([field], :text))
      }
    }

    recorded = db.all<Text>("select table_name || '.' || name || ' text' from loader_columns")
    expect recorded.size == 4 and recorded.sorted() == real_columns().sorted()
  })
}

import fake_net
import tasks
import server/test_db

with fake_net.Network = test_db.network(),
  Net = fake_net.FakeNet {},
  test_db.TestDb = test_db.new(Bookkeeping.steps)

const stock = TableKey { form: "stock" }

fn need(path: FieldPath, kind: Kind) -> Needs {
  var needs = Needs.new()
  needs.add(path, kind)
  needs
}

// The report tables' own columns, as Postgres sees them.
fn real_columns() -> List<Text> {
  db.all<Text>("""
    select table_name || '.' || column_name || ' ' || data_type from information_schema.columns
    where starts_with(table_name, 'report_') and not starts_with(column_name, '_')
    order by table_name, ordinal_position
    """)
}

test "a table is created, widened and read back, and repeating a change does nothing" {
  test_db.connect(db.all_read_committed(), connection => with db.Db = connection {
    _ = change_table(stock, need(["मात्रा"], :integer))
    expect real_columns() == ["report_stock.मात्रा bigint"]
    for kind in [Kind.decimal, :decimal, :integer] {
      _ = change_table(stock, need(["मात्रा"], kind))
    }

    expect real_columns() == ["report_stock.मात्रा numeric"]
    layout = change_table(stock, need(["मात्रा"], :text))
    expect real_columns() == ["report_stock.मात्रा json"]
    expect confirmed_tables() == Map.of_pairs([(stock, layout)])
  })
}

test "changes that run at the same time never share a name" {
  test_db.connect(db.all_read_committed(), connection => with db.Db = connection {
    _ = tasks.all(
      () => change_table(stock, need(["a", "b"], :text)),
      () => change_table(stock, need(["a.b"], :text)),
      () => change_table(TableKey { form: "Stock" }, need(["a.b"], :text)),
    )

    expect real_columns().size == 3 and confirmed_tables().size == 2
  })
}

test "a table doesn't take the name of something else in the database" {
  test_db.connect(db.all_read_committed(), connection => with db.Db = connection {
    _ = change_table(stock, Needs.new())
    _ = change_table(stock.child(["pkey"]), need([], :boolean))
    expect real_columns() == ["report_stock_pkey_2.value boolean"]
  })
}

import fake_net
import tasks
import server/test_db
import ./locks { hold_locks_of }
import ../fields { Census }
import ../rows { flatten, unmet_needs }
import ../samples { Atom, Members, report }
import ../schedule { Submission }

with fake_net.Network = test_db.network(),
  Net = fake_net.FakeNet {},
  test_db.TestDb = test_db.new(catalog.Bookkeeping.steps)

// Flattens the reports as lines 1, 2 and so on, and changes the tables to fit them.
fn prepare(sent: [Report], threshold: fields.Threshold = 1) -> List<Ready> {
  var census = Census.new(threshold), batch = List<Ready>()
  for index, one in sent {
    census.count(one)
    tables = catalog.confirmed_tables()
    flat = flatten(one, tables, census)
    for key, needs in unmet_needs(flat.rows, tables) { _ = catalog.change_table(key, needs) }
    batch.push(Ready { submission: Submission { line: index + 1, report: one }, flat })
  }

  batch
}

test "every kind of value survives its column being widened for every other" {
  test_db.connect(db.all_read_committed(), connection => with db.Db = connection {
    var firsts = List<Text>(), seconds = List<Text>()
    for first in Atom.all {
      for second in Atom.all {
        firsts.push("\"{first} then {second}\":{first.source}")
        seconds.push("\"{first} then {second}\":{second.source}")
      }
    }

    sent = [report("a", "stock", firsts.join(",")), report("b", "stock", seconds.join(","))]
    for one in sent {
      expect load(prepare([one])).has(1)
      expect recover(one.id) == one
    }

    expect recover("a") == sent[0]
  })
}

test "awkward text survives a change from text to json" {
  test_db.connect(db.all_read_committed(), connection => with db.Db = connection {
    sent = report(
      "a",
      "stock",
      `"notes":["", " ", "NULL", "{a,b}", "\"\\/\n\u0001\u007f\u2028", "औषधि 💊"]`,
    )
    _ = load(prepare([sent]))
    expect recover("a") == sent
    _ = prepare([report("b", "stock", `"notes":[1]`)])
    expect recover("a") == sent
  })
}

test "any reports are recovered exactly" (first: Members, second: Members) {
  test_db.connect(db.all_read_committed(), connection => with db.Db = connection {
    sent = [samples.generated("a", first), samples.generated("b", second)]
    threshold = each(1, 2)
    for one in sent { _ = load(prepare([one], threshold)) }
    for one in sent { expect recover(one.id) == one }
  })
}

test "rows that fill different columns keep their values when they're sent together" {
  test_db.connect(db.all_read_committed(), connection => with db.Db = connection {
    sent = [
      report("a", "stock", `"items":[{"lot":"x"},{"qty":2},{}],"n":1`),
      report("b", "stock", `"items":[3],"m":true`),
      report("c", "stock", `"m":null,"n":2.50`),
    ]
    expect load(prepare(sent)).size == 3
    for one in sent { expect recover(one.id) == one }
  })
}

test "a batch still loads if another worker has widened its columns since" {
  test_db.connect(db.all_read_committed(), connection => with db.Db = connection {
    sent = report("a", "stock", `"n":"12"`)
    batch = prepare([sent])
    _ = prepare([report("b", "stock", `"n":12`)])
    expect load(batch).has(1) and recover("a") == sent
  })
}

fn wait(time: Duration) { _ = tasks.sleep(time) }

test "a load or a recovery that meets another worker's change uses the widened columns" {
  test_db.connect(db.all_read_committed(), connection => with db.Db = connection {
    (stored, sent) = (report("a", "stock", `"n":"11"`), report("b", "stock", `"n":"12"`))
    _ = load(prepare([stored]))
    batch = prepare([sent])

    // The lock stops the change halfway, and the other two begin before it can go on.
    (_, _, lines, recovered) = tasks.all(
      () => hold_locks_of("lock table report_stock in access share mode"),
      () => {
        wait(500ms)
        prepare([report("c", "stock", `"n":13`)])
      },
      () => {
        wait(1s)
        load(batch)
      },
      () => {
        wait(1s)
        recover("a")
      },
    )
    expect lines.has(1) and recovered == stored and recover("b") == sent
  })
}

// Postgres has room for only so many locks, and a form may have any number of tables.
test "a recovery holds one table at a time" {
  test_db.connect(db.all_read_committed(), connection => with db.Db = connection {
    sent = report("a", "stock", `"items":[{"lots":[1]}],"n":1`)
    _ = load(prepare([sent]))
    names: List<Text> = ["report_stock", "report_stock_items", "report_stock_items_lots"]
    stuck_at = names[each(0..3)]
    (_, recovered, held) = tasks.all(
      () => hold_locks_of("lock table {sql.any_name(stuck_at)}"),
      () => {
        wait(500ms)
        recover("a")
      },
      () => {
        wait(1s)
        db.all<Text>("""
          select distinct relname::text from pg_locks join pg_class on oid = relation
          where relkind = 'r' and starts_with(relname, 'report_') and mode = 'AccessShareLock'
            and database = (select oid from pg_database where datname = current_database())
          """)
      },
    )
    expect recovered == sent and held == [stuck_at]
  })
}

// Two batches that each held an id while they waited for the other's would deadlock.
test "a batch that waits for an id holds none that sorts after it" {
  test_db.connect(db.all_read_committed(), connection => with db.Db = connection {
    (early, late) = (report("a", "stock", `"n":1`), report("z", "stock", `"n":2`))
    (both, only_late) = (prepare([late, early]), prepare([late]))
    began = Clock.monotonic()
    (_, lines, late_took) = tasks.all(
      () => hold_locks_of("insert into loader_reports values ('a', 'stock', 'another digest')"),
      () => {
        wait(500ms)
        load(both)
      },
      () => {
        wait(1s)
        _ = load(only_late)
        Clock.monotonic() - began
      },
    )
    expect late_took < 2s and lines.keys() == [1] and recover("z") == late
  })
}

test "nothing of a batch is stored if one of its cells has no column, or too narrow a one" {
  test_db.connect(db.all_read_committed(), connection => with db.Db = connection {
    fitting = prepare([report("a", "stock", `"n":1`)])
    unfit = report("b", "stock", each(`"n":2,"lot":"x"`, `"n":2.0`))
    var census = Census.new(1)
    census.count(unfit)
    flat = flatten(unfit, catalog.confirmed_tables(), census)
    batch = fitting + [Ready { submission: Submission { line: 2, report: unfit }, flat }]

    expect load(batch) fails error.Error { .. }
    expect recover("a") is none and recover("b") is none
  })
}

test "whatever someone has done to a table, a report is stored exactly or not at all" {
  test_db.connect(db.all_read_committed(), connection => with db.Db = connection {
    _ = load(prepare([report("a", "stock", `"amount":0.5,"any":1e3,"name":"x","spare":1`)]))
    _ = db.execute(db.unchecked("""
      create function meddle() returns trigger language plpgsql as $$ begin
        if tg_argv[0] = 'skip' then return null; end if;
        new.name = upper(new.name);
        return new;
      end $$
      """))
    edits: List<Sql> = [
      "alter table report_stock alter amount type numeric(10, 2)",
      "alter table report_stock alter amount type bigint",
      "alter table report_stock alter amount type real",
      `alter table report_stock alter "any" type jsonb`,
      "alter table report_stock alter _overflow type jsonb",
      "alter table report_stock alter name type varchar(2)",
      "alter table report_stock alter spare set default 0",
      "create trigger t before insert on report_stock for each row execute function meddle(skip)",
      "create trigger t before insert on report_stock for each row execute function meddle(shout)",
    ]
    _ = db.execute(db.unchecked(edits[each(0..9)]))

    sent = report("b", "stock", `"amount":1.23456789,"any":2e3,"name":"ab  ","rare":3e3`)
    is_stored = load(prepare([sent], 2)).has(1) catch error.Error(_) { false }
    expect recover("b") == if is_stored { some(sent) } else { none }
  })
}

test "a report is stored once, and a different one can't take its id" {
  test_db.connect(db.all_read_committed(), connection => with db.Db = connection {
    sent = report("a", "stock", `"n":1`)
    batch = prepare([sent, report("a", "stock", `"n":2`), sent], 2)
    for lines in tasks.map_index(3, _ => load(batch)) { expect lines.keys() == [1, 3] }
    expect recover("a") == sent and recover("b") is none
    expect stray_sightings()
      == [Sighting { report_id: "a", field: :value(TableKey { form: "stock" }, ["n"]) }]
  })
}

test "rows that someone has changed aren't passed off as the report" {
  test_db.connect(db.all_read_committed(), connection => with db.Db = connection {
    _ = load(prepare([report("a", "stock", `"items":[1,2]`)]))
    edits: List<Sql> = [
      "delete from report_stock_items where value = 2",
      "update report_stock_items set _position = 7",
      "update report_stock_items set _position = _position + 1",
      "update report_stock_items set _position = 1 - _position",
      "update report_stock_items set _position = null",
      "update report_stock_items set _parent = _row",
      "update report_stock_items set _parent = -1",
      "update report_stock_items set _row = _row + 10",
      "update report_stock set _position = 0",
    ]
    _ = db.execute(db.unchecked(edits[each(0..9)]))
    expect recover("a") fails Altered {}
  })
}

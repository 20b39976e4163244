// These tests run the real main on a simulated machine, beside a real Postgres.
import sql
import tasks
import server/scenarios {
  CommandResult, becomes_true, consistently, run_command, set_peer, start_command, wait, write_file,
}
import server/test_db
import ./postgres/locks { hold_locks_of }
import ./samples { line }

with scenarios

fn with_loader(scene: fn()) { with_settings([], scene) }

fn with_settings(settings: [Str], scene: fn()) {
  test_db.run(main, catalog.Bookkeeping.steps, autostart: false, settings, scene)
}

fn select(query: Sql) -> List<Text> {
  test_db.rows(query).map(row => row.map(cell => copy (cell else "-")).join(" "))
}

fn execute(statement: Sql) {
  with db.Db = test_db.of_scene() { _ = db.execute(db.unchecked(statement)) }
}

fn stored(number: Int, id: Str) -> Text {
  "\{\"line\":{number},\"id\":\"{id}\",\"status\":\"stored\"}\n"
}

test "reports become parent and child rows, with a stray field in the overflow" {
  with_loader(() => {
    input = [
      line("a", "stock", `"clinic":{"name":"Jumla"},"items":[{"qty":2},{"qty":3}]`),
      line("b", "stock", `"clinic":{"name":"Humla"},"items":[{"qty":0.50}]`),
      "",
      line("c", "stock", `"clinic":{"name":"मुगु","road":"closed"},"items":[{"qty":7}]`),
    ]
    expect run_command("load", input.join("\n")) == CommandResult {
      stdout: stored(1, "a") + stored(2, "b") + stored(4, "c"),
      stderr: "loader: 3 stored, 0 refused, 0 failed\n",
    }

    expect select("select _report, clinic_name, _overflow from report_stock order by 1")
      == ["a Jumla -", "b Humla -", `c मुगु {"clinic":{"road":"closed"}}`]
    expect select("select _report, _parent, _position, qty from report_stock_items order by 1, 3")
      == ["a 0 0 2", "a 0 1 3", "b 0 0 0.50", "c 0 0 7"]
  })
}

test "a stray field earns its column over several runs, and a repeat doesn't count" {
  with_loader(() => {
    for id in ["a", "a", "b", "c"] {
      expect run_command("load", line(id, "stock", `"n":1`)).stdout == stored(1, id)
    }

    expect select("select _report, n, _overflow from report_stock order by 1")
      == [`a - {"n":1}`, `b - {"n":1}`, "c 1 -"]
  })
}

test "a bad line or a reused id is refused, and the rest are loaded" {
  with_loader(() => {
    input = ["[]", line("a", "stock", `"n":1`), line("a", "stock", `"n":2`)]
    result = run_command("load", input.join("\n"))
    expect result.exit_code == 1
    expect result.stdout.lines() == [
      `{"line":1,"status":"refused","reason":"a report has to be a JSON object"}`,
      `{"line":2,"id":"a","status":"stored"}`,
      `{"line":3,"id":"a","status":"refused","reason":"a different report has this id"}`,
    ]
  })
}

test "reports wait out an outage, and aren't acknowledged during it" {
  with_loader(() => {
    loader = start_command("load --common 1")
    loader.type_text(line("a", "stock", `"n":1`) + "\n")
    expect becomes_true(20s, () => loader.stdout() == stored(1, "a"))

    set_peer("sql", :down)
    loader.type_text(line("b", "stock", each(`"n":2`, `"n":2.5`)) + "\n")
    loader.close_input()
    expect consistently(1m, () => loader.stdout() == stored(1, "a"))

    set_peer("sql", :ok)
    expect loader.wait_for_exit(2m) == 0
    expect loader.stdout() == stored(1, "a") + stored(2, "b")
  })
}

test "it exits with 2 if it can't start, or can't answer" {
  with_loader(() => {
    expect run_command("load missing")
      == CommandResult { exit_code: 2, stderr: "loader: \"missing\": no such file or folder\n" }
    expect run_command("load --common 0").exit_code == 2

    loader = start_command("load")
    loader.close_output()
    loader.type_text(line("a", "stock", `"n":1`) + "\n")
    expect loader.wait_for_exit(1m) == 2
  })
}

test "a load that a signal stops partway through a file doesn't exit with 0" {
  with_loader(() => {
    // Each report fills a batch, so one is being loaded and one is queued when the signal comes.
    photo = "x".repeat(1 << 20)
    lines = ["a", "b", "c"].map(id => line(id, "stock", "\"photo\":\"{photo}\""))
    _ = run_command("load", line("first", "stock", `"n":1`))
    write_file("reports", lines.join("\n"))
    loader = start_command("load reports --common 9")
    _ = tasks.all(
      () => with db.Db = test_db.of_scene() { hold_locks_of("lock table report_stock") },
      () => {
        wait(1s)
        loader.signal(:term)
      },
    )
    exit_code = loader.wait_for_exit(1m)
    expect loader.stdout() == stored(1, "a") + stored(2, "b")
    expect exit_code == 1
  })
}

test "recover gives back each value as it was sent, after its column has widened twice" {
  with_loader(() => {
    sent: List<Text> = [
      `{"form":"stock","id":"a","qty":12}`,
      `{"form":"stock","id":"b","qty":12.0}`,
      `{"form":"stock","id":"c","qty":"12"}`,
      `{"form":"stock","id":"d","qty":null}`,
      `{"form":"stock","id":"e"}`,
    ]
    for one in sent { expect run_command("load --common 1", one).exit_code == 0 }
    expect run_command("recover a b c d e") == CommandResult { stdout: sent.join("\n") + "\n" }
  })
}

test "recover says which reports are missing or altered" {
  with_loader(() => {
    _ = run_command("load --common 1", line("a", "stock", `"n":1`))
    execute("update report_stock set n = 2")
    result = run_command("recover a b")
    expect result.exit_code == 1 and result.stdout == ""
    expect result.stderr.lines() == [
      "loader: the rows of a have been changed since it was stored",
      "loader: no report has the id b",
    ]
  })
}

test "two workers at once agree on the tables, and store each report once" {
  with_loader(() => {
    shared_report = `{"form":"stock","id":"c","items":[1]}`
    own: List<Text> = [
      `{"a":{"b":1},"form":"stock","id":"a","n":"1"}`,
      `{"a_b":2,"form":"stock","id":"b","n":1}`,
    ]
    results = tasks.map(own, one => run_command("load --common 1", "{one}\n{shared_report}"))
    expect results.all(result => result.exit_code == 0)
    expect run_command("recover a b c").stdout == "{own[0]}\n{own[1]}\n{shared_report}\n"
  })
}

// This depends on the isolation level that main chooses, which the tests of storage don't use.
test "a batch that waits for another worker's change goes into the widened column" {
  with_loader(() => {
    _ = run_command("load --common 1", line("a", "stock", `"n":"11"`))
    (_, widening, waiting) = tasks.all(
      () => with db.Db = test_db.of_scene() {
        hold_locks_of("lock table report_stock in access share mode")
      },
      () => {
        wait(500ms)
        run_command("load", line("b", "stock", `"n":12`))
      },
      () => {
        wait(1s)
        run_command("load", line("c", "stock", `"n":"13"`))
      },
    )
    expect widening.stdout == stored(1, "b") and waiting.stdout == stored(1, "c")
    expect select("select n from report_stock order by _report") == [`"11"`, "12", `"13"`]
  })
}

test "changes that are stuck leave a connection for the batches, whatever the size of the pool" {
  with_settings(["SQL_POOL={each(4..=11)}"], () => {
    forms = List.filled_by(8, n => "f{n}")
    first = forms.map(form => line("{form} first", form, `"n":1`)) + [line("a", "other", `"n":1`)]
    expect run_command("load --common 1", first.join("\n")).exit_code == 0

    loader = start_command("load --batch-every 50ms --gather-for 50ms")
    _ = tasks.all(
      () => with db.Db = test_db.of_scene() {
        hold_locks_of("""
          lock table report_f0, report_f1, report_f2, report_f3, report_f4, report_f5, report_f6,
            report_f7 in access share mode
          """)
      },
      () => {
        wait(300ms)
        for form in forms {
          loader.type_text(line("{form} wider", form, `"n":1.5`) + "\n")
        }

        wait(700ms)
        loader.type_text(line("b", "other", `"n":2`) + "\n")
        wait(700ms)
        expect loader.stdout() == stored(9, "b")
      },
    )
    loader.close_input()
    expect loader.wait_for_exit(1m) == 0
  })
}

test "a load won't start with too few connections for a change and a batch" {
  with_settings(["SQL_POOL=3"], () => {
    result = run_command("load", line("a", "stock", `"n":1`))
    expect result.exit_code == 2 and result.stdout == "" and result.stderr.contains("SQL_POOL")
  })
}

test "whatever fails, an acknowledged report is there, and sending everything again is safe" {
  with_loader(() => {
    first = `{"form":"stock","id":"a","n":1}` + "\n"
    second = `{"form":"stock","id":"b","items":[1,2],"n":"one"}` + "\n"
    _ = run_command("load --common 1", first)
    printed = simulate(() => run_command("load --common 1", second).stdout)
    if printed.contains("stored") { expect run_command("recover b").stdout == second }

    expect run_command("load --common 1", first + second).exit_code == 0
    expect run_command("recover a b").stdout == first + second
  })
}

test "if a view blocks a change, only the reports that needed it fail" {
  with_loader(() => {
    _ = run_command("load --common 1", line("a", "stock", `"n":1`))
    execute("create view totals as select sum(n) from report_stock")
    input = line("b", "stock", `"n":1.5`) + "\n" + line("c", "stock", `"n":2`)
    result = run_command("load", input)
    expect result.exit_code == 1
    expect result.stdout.lines() == [
      `{"line":2,"id":"c","status":"stored"}`,
      `{"line":1,"id":"b","status":"failed","reason":"its table change failed: the database rejected it with SQLSTATE 0A000"}`,
    ]

    execute("drop view totals")
    expect run_command("load", input).exit_code == 0
    expect select("select n from report_stock order by _report") == ["1", "1.5", "2"]
  })
}

test "a worker won't go on with a table that has lost a column since it was confirmed" {
  with_loader(() => {
    loader = start_command("load --common 1")
    loader.type_text(line("a", "stock", `"n":1`) + "\n")
    expect becomes_true(20s, () => loader.stdout() == stored(1, "a"))

    execute("alter table report_stock drop column n")
    execute("delete from loader_columns")
    second = line("b", "stock", `"lot":"x"`)
    loader.type_text(second + "\n")
    loader.close_input()
    expect loader.wait_for_exit(1m) == 1
    expect loader.stdout().lines()[1..] == [
      `{"line":2,"id":"b","status":"failed","reason":"its table change failed: a confirmed column has been removed or narrowed"}`,
    ]

    expect run_command("load --common 1", second).stdout == stored(1, "b")
  })
}

test "a report isn't acknowledged if its table wouldn't keep it as it was sent" {
  with_loader(() => {
    _ = run_command("load --common 1", line("a", "stock", `"n":1.25`))
    execute("alter table report_stock alter n type numeric(10, 2)")
    result = run_command("load", line("b", "stock", `"n":1.255`))
    expect result.stdout.starts_with(`{"line":1,"id":"b","status":"failed"`)
  })
}

test "if Postgres rejects one row, none of its report lands, and the rest of the batch does" {
  with_loader(() => {
    _ = run_command("load --common 1", line("a", "stock", `"items":[1]`))
    execute("alter table report_stock_items add check (value >= 0)")
    input = line("b", "stock", `"items":[2,-3]`) + "\n" + line("c", "stock", `"items":[4]`)
    result = run_command("load", input)
    expect result.exit_code == 1
    expect result.stdout.lines() == [
      `{"line":1,"id":"b","status":"failed","reason":"the database rejected it with SQLSTATE 23514"}`,
      `{"line":2,"id":"c","status":"stored"}`,
    ]

    expect select("select id from loader_reports order by 1") == ["a", "c"]
    expect select("select _report from report_stock order by 1") == ["a", "c"]
    expect select("select _report, value from report_stock_items order by 1") == ["a 1", "c 4"]
  })
}

// These tests run the worker against a fake database whose changes take a minute. The fake fails
// the test if it's sent a row that doesn't fit, or one for a table that's changing.
import server/scenarios { HostProcess, becomes_true, run_command, start_command, wait }
import ./fields { Census }
import ./layouts { Layout, Needs, TableKey }
import ./rows { Tables }
import ./samples { line }

const change_time = 1m

shared port Fake = FakeDatabase { begin_change, end_change, check_rows, commit, history }

type FakeDatabase {
  tables: Tables = Map(),
  changing: Set<TableKey> = Set(),
  events: List<Text> = [],
}

fn FakeDatabase.begin_change(edit self, table: TableKey) {
  expect not @changing.has(table)
  @changing.add(table)
}

fn FakeDatabase.end_change(edit self, table: TableKey, needs: Needs) -> Layout {
  @changing.swap_remove(table)
  @events.push("change {table.form}")
  edit layout = @tables.get_or_insert(table, Layout.new())
  layout.grow(needs)
  layout
}

fn FakeDatabase.check_rows(self, batch: [Ready]) {
  for ready in batch {
    for row in ready.flat.rows { expect row.fits(@tables) and not @changing.has(row.table) }
  }
}

fn FakeDatabase.commit(edit self, batch: [Ready]) {
  @events.push("load " + batch.map(ready => ready.submission.report.id[..]).join(" "))
}

fn FakeDatabase.history(self) -> List<Text> { @events }

type SlowWarehouse {}

SlowWarehouse is Warehouse {
  fn change_table(self, table: TableKey, needs: Needs) -> Warehouse.change_table {
    Fake.begin_change(table)
    _ = tasks.sleep(change_time)
    :confirmed(Fake.end_change(table, needs))
  }

  fn load(self, batch: [Ready]) -> Warehouse.load {
    Fake.check_rows(batch)
    _ = tasks.sleep(200ms)
    Fake.check_rows(batch)
    if batch.any(ready => ready.submission.report.id == "poison") { return :rejected("no") }
    Fake.commit(batch)
    :landed(Set.of(batch.map(ready => ready.submission.line)))
  }
}

with scenarios, Fake = FakeDatabase {}

fn worker_main() -> u8 {
  var input = io.stdin()
  plan = Schedule.new(schedule.Limits { gather_for: 5s }, Map(), Census.new(1))
  with Warehouse = SlowWarehouse {}, answers.Sent = answers.Tally {} {
    _ = run(edit input, plan, 1s) catch e { return io.report(2, "{e}") }
  }

  0
}

fn with_worker(scene: fn(HostProcess)) {
  scenarios.run(worker_main, autostart: false, () => scene(start_command("")))
}

fn send(worker: HostProcess, id: Str, form: Str, members: Str) {
  worker.type_text(line(id, form, members) + "\n")
}

fn has_answer(worker: HostProcess, id: Str, status: Status) -> Bool {
  worker.stdout().contains("\"id\":\"{id}\",\"status\":\"{status}\"")
}

test "reports that fit keep loading while a slow change is gathered and made" {
  with_worker(worker => {
    for form in ["stock", "fridge"] {
      send(worker, "first", form, `"n":1`)
      wait(70s)
    }

    send(worker, "wider", "stock", `"n":1.5`)
    wait(2s)
    send(worker, "newer", "stock", `"lot":"x"`)
    send(worker, "fits", "stock", `"n":2`)
    wait(10s)  // The change has begun.
    send(worker, "held", "stock", `"n":3`)
    send(worker, "other", "fridge", `"n":4`)
    wait(2s)
    expect has_answer(worker, "fits", :stored) and has_answer(worker, "other", :stored)
    expect worker.stdout().lines().size == 4

    expect becomes_true(change_time, () => has_answer(worker, "held", :stored))
    expect Fake.history()[4..]
      == ["load fits", "load other", "change stock", "load wider newer held"]
  })
}

test "tables change at the same time, and a report waits for all of its own" {
  with_worker(worker => {
    simulate(only: [], () => {
      send(worker, "a", "stock", `"items":[{"lots":[1]}]`)
      worker.close_input()
      expect worker.wait_for_exit(change_time + 10s) == 0
    })

    expect Fake.history() == ["change stock", "change stock", "change stock", "load a"]
  })
}

test "a report that the database rejects doesn't take its batch with it" {
  with_worker(worker => {
    for id in ["a", "b", "poison", "c"] { send(worker, id, "stock", `"n":1`) }
    worker.close_input()
    expect worker.wait_for_exit(2m) == 0
    expect has_answer(worker, "poison", :failed) and worker.stdout().lines().size == 4
    expect Fake.history() == ["change stock", "load a b", "load c"]
  })
}

test "a signal ends the input, and parked reports are still loaded" {
  with_worker(worker => {
    send(worker, "a", "stock", `"n":1`)
    worker.type_text(`{"id":"unfinished"`)
    wait(2s)
    worker.signal(each(:term, :int))
    expect worker.wait_for_exit(2m) == 0
    expect has_answer(worker, "a", :stored) and worker.stdout().lines().size == 1
  })
}

test "a second signal stops the worker at once" {
  with_worker(worker => {
    send(worker, "a", "stock", `"n":1`)
    for _ in 0..2 {
      wait(2s)
      worker.signal(:term)
    }

    expect worker.wait_for_exit(1s) == 143 and worker.stdout() == ""
  })
}

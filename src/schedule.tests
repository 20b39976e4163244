import ./samples { Members }
import ./values

// Drives a schedule by hand, as the worker and the database would.
type Bench { schedule: Schedule, now: MonotonicTime, lines: Int = 0 }

fn Bench.new(limits: Limits = Limits { gather_for: 5s }, threshold: fields.Threshold = 1) -> Bench {
  Bench { schedule: Schedule.new(limits, Map(), Census.new(threshold)), now: Clock.monotonic() }
}

fn Bench.add(edit self, take report: Report) {
  @lines += 1
  @schedule.add(Submission { line: @lines, report })
}

fn Bench.submit(edit self, form: Str, members: Str) {
  @add(samples.report("{@lines}", form, members))
}

// Returns the lines that were loaded.
fn Bench.load(edit self) -> List<Int> {
  batch = @schedule.next_batch(@now)
  for ready in batch { @schedule.mark_answered(ready.submission.report) }
  batch.map(ready => ready.submission.line)
}

fn Bench.start_after(edit self, delay: Duration) -> Change? {
  @now += delay
  @schedule.start_change(@now)
}

fn Bench.confirm(edit self, change: Change) {
  var layout = copy (@schedule.tables.get(change.table) else Layout.new())
  layout.grow(change.needs)
  expect @schedule.confirm_change(change, layout)
}

// Lines 1 and 2 have made a table for each of two forms.
fn bench_with_tables() -> Bench {
  var bench = Bench.new()
  for form in ["stock", "fridge"] { bench.submit(form, `"n":1`) }
  expect bench.load().is_empty()
  while bench.start_after(5s) is some(change) { bench.confirm(change) }
  expect bench.load() == [2, 1]  // Each change puts its reports at the front of the queue.
  bench
}

test "a table gathers needs into one change, and meanwhile takes the reports that fit" {
  var bench = bench_with_tables()
  bench.submit("stock", `"n":1.5`)
  expect bench.load().is_empty() and bench.start_after(4s) is none
  bench.submit("stock", `"lot":"x"`)
  bench.submit("stock", `"n":2`)
  expect bench.load() == [5]

  bench.confirm(try bench.start_after(1s))
  expect bench.load() == [3, 4] and bench.start_after(1h) is none
}

test "a changing table takes nothing, and other tables carry on" {
  var bench = bench_with_tables()
  bench.submit("stock", `"n":1.5`)
  _ = bench.load()
  change = try bench.start_after(5s)
  bench.submit("stock", `"n":2`)
  bench.submit("fridge", `"n":2`)
  expect bench.load() == [5]

  bench.confirm(change)
  expect bench.load() == [3, 4]
}

test "a changing child table doesn't hold up a report that has no rows for it" {
  var bench = bench_with_tables()
  bench.submit("stock", `"items":[1]`)
  _ = bench.load()
  _ = try bench.start_after(5s)
  bench.submit("stock", `"n":2`)
  expect bench.load() == [4]
}

test "a layout that drops, renames or narrows a column isn't confirmed" {
  var bench = bench_with_tables()
  bench.submit("stock", `"lot":"x"`)
  _ = bench.load()
  change = try bench.start_after(5s)

  var layout = Layout.new()
  (path, name, kind) =
    each(("m", "n", values.Kind.integer), ("n", "m", :integer), ("n", "n", :text))
  _ = layout.add([path], layouts.Column { name, kind })
  expect not bench.schedule.confirm_change(change, layout)
}

test "when too much is parked, the input pauses and the change starts at once" {
  var bench = Bench.new(Limits { gather_for: 1h, unanswered_bytes: 10 })
  bench.submit("stock", `"n":1`)
  _ = bench.load()
  expect not bench.schedule.has_room() and bench.schedule.has_urgent_work()
  bench.confirm(try bench.start_after(0s))
  expect bench.load() == [1] and bench.schedule.has_room()
}

test "only so many tables change at once" {
  var bench = Bench.new()
  for form in 0..=max_changes { bench.submit("{form}", `"n":1`) }
  _ = bench.load()
  for _ in 0..max_changes { _ = try bench.start_after(5s) }
  expect bench.start_after(5s) is none
}

type Step = submit(Members) | load | start | confirm | reject

test "every report is answered exactly once, in whatever order things happen" (steps: List<Step>) {
  var bench = Bench.new(Limits { gather_for: 5s, batch_bytes: 60 }, each(1, 2))
  var answered = List<Int>(), running = Deque<Change>()
  for step in steps {
    match step {
      :submit(members) => bench.add(samples.generated("{bench.lines}", members))
      :load => answered.append(bench.load())
      :start => if bench.start_after(5s) is some(change) { running.push_back(change) }
      :confirm => if running.pop_front() is some(change) { bench.confirm(change) }
      :reject => if running.pop_back() is some(change) {
        bench.schedule.abandon_change(change)
        for parked in change.parked {
          bench.schedule.mark_answered(parked.report)
          answered.push(parked.line)
        }
      }
    }
  }

  bench.schedule.end_input()
  while running.pop_front() is some(change) { bench.confirm(change) }
  while bench.schedule.has_urgent_work() {
    answered.append(bench.load())
    if bench.start_after(0s) is some(change) { bench.confirm(change) }
  }

  expect bench.schedule.is_finished()
  expect answered.sorted() == List.filled_by(bench.lines, index => index + 1)
}

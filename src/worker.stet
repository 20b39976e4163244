// Runs the worker's tasks side by side: one reads reports, one loads batches, and several change
// tables. They share one Schedule, which makes the decisions.
import io
import queue
import sockets
import tasks
import ./answers { Answer, Status }
import ./reports
import ./schedule { Change, Ready, Schedule, Submission, max_changes }
import ./warehouse { Rejected, Warehouse }

shared port Work = Schedule {
  add,
  end_input,
  mark_answered,
  has_room,
  is_finished,
  has_urgent_work,
  next_batch,
  start_change,
  confirm_change,
  abandon_change,
}

// Wake this after each edit of the schedule that another task may be waiting for.
const work_changed = tasks.Notify.new()

shared port StartedChanges = queue.Queue<Change> { handle }

fn started_changes(take request: queue.Request<Change>) -> queue.Response<Change> {
  StartedChanges.handle(request)
}

// Returns once the input has ended and every report that was read has been answered. If the input
// can't be read, this fails only after that too.
pub fn run(edit input: io.Reader, take plan: Schedule, batch_every: Duration) {
  // A line is acknowledged only after the database has said that its report is stored.
  claim before answers.send(sent) {
    every answer in sent {
      if answer.status == :stored {
        any Warehouse.load(_) returned outcome {
          outcome is :landed(lines) and lines.has(answer.line)
        }
      }
    }
  }

  with Work = plan, StartedChanges = queue.Queue<Change>.new(max_changes) {
    (input_error, _, _) = tasks.all(
      () => receive(edit input),
      () => load_batches(batch_every),
      () => tasks.each_index(max_changes, _ => change_tables()),
    )
    if input_error is some(e) { fail e }
  }
}

// A signal ends only the input, and the other tasks finish their work. One that comes later ends
// the program, which is safe at any point.
fn receive(edit input: io.Reader) -> io.Error? {
  (input_error, signal) = sockets.until_signal([:int, :term], forever, () => {
    read_reports(edit input) catch e {
      return if e.reason is :canceled { none } else { some(e) }
    }

    none
  })

  if signal is not none {
    Log.line("loader: finishing the reports that have been read")
  }

  Work.end_input()
  work_changed.wake_all()
  input_error
}

fn read_reports(edit input: io.Reader) {
  var line = 0
  while wait_for_room() and input.read_line() is some(bytes) {
    line += 1
    if not bytes.trim().is_empty() { submit(line, bytes) }
  }
}

// Returns false if the task is canceled. Reading a file never waits, so this also gives the other
// tasks their turn.
fn wait_for_room() -> Bool {
  tasks.yield_now() and work_changed.wait_until(forever, () => Work.has_room())
}

fn submit(line: Int, bytes: [u8]) {
  report = reports.parse(bytes) catch e {
    refusal = Answer { line, id: none, status: :refused, reason: e.reason }
    return tasks.uncanceled(forever, () => answers.send([refusal]))
  }

  Work.add(Submission { line, report })
  work_changed.wake_all()
}

fn load_batches(batch_every: Duration) {
  while not Work.is_finished() {
    _ = work_changed.wait_until(batch_every, () => Work.has_urgent_work() or Work.is_finished())
    if tasks.is_canceled() { fail warehouse.Canceled {} }

    batch = Work.next_batch(Clock.monotonic())
    work_changed.wake_all()
    if not batch.is_empty() { load_batch(batch) }

    // Changes start only between batches, so that no batch is ever stuck behind one.
    while Work.start_change(Clock.monotonic()) is some(change) {
      if not queue.put(started_changes, change) { fail warehouse.Canceled {} }
    }
  }

  queue.close(started_changes)
}

fn load_batch(batch: [Ready]) {
  deliver(batch) catch Rejected(e) {
    if batch is [only] { return settle([only.submission], :failed, e.reason) }

    // Halving finds the reports that the database won't take, and lets the others through.
    // allow(deep-input): each level halves the batch.
    load_batch(batch[..batch.size / 2])
    load_batch(batch[batch.size / 2..])
  }
}

fn deliver(batch: [Ready]) {
  stored_lines = warehouse.load(batch)
  sent = batch.map(ready => copy ready.submission)
  settle(sent.filter(one => stored_lines.has(one.line)), :stored)
  settle(
    sent.filter(one => not stored_lines.has(one.line)),
    :refused,
    "a different report has this id",
  )
}

fn change_tables() {
  while queue.pop(started_changes) is :ok(change) {
    change_table(change)
    work_changed.wake_all()
  }
}

fn change_table(change: Change) {
  layout = warehouse.change_table(change.table, change.needs) catch Rejected(e) {
    return abandon(change, e.reason)
  }

  if not Work.confirm_change(change, layout) {
    abandon(change, "a confirmed column has been removed or narrowed")
  }
}

fn abandon(change: Change, reason: Str) {
  Work.abandon_change(change)
  settle(change.parked, :failed, "its table change failed: {reason}")
}

fn settle(submissions: [Submission], status: Status, reason: Text? = none) {
  answers.send(submissions.map(one => Answer { line: one.line, id: one.report.id, status, reason }))
  for one in submissions { Work.mark_answered(one.report) }
  work_changed.wake_all()
}

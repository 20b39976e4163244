// Runs the worker's tasks side by side: one reads reports, one loads batches, and several change
// tables. They share one Schedule, which makes the decisions.
import io
import queue
import sockets
import tasks
import ./answers { Answer, Status }
import ./reports
import ./schedule { Change, Ready, Schedule, Submission, max_changes }
import ./warehouse { Rejected, Warehouse }

shared port Work = Schedule {
  add,
  end_input,
  mark_answered,
  has_room,
  is_finished,
  has_urgent_work,
  next_batch,
  start_change,
  confirm_change,
  abandon_change,
}

// Wake this after each edit of the schedule that another task may be waiting for.
const work_changed = tasks.Notify.new()

shared port StartedChanges = queue.Queue<Change> { handle }

fn started_changes(take request: queue.Request<Change>) -> queue.Response<Change> {
  StartedChanges.handle(request)
}

// Returns once every report that was read has been answered. The result is false if a signal came
// before the end of the input. If the input can't be read, this fails only after that too.
pub fn run(edit input: io.Reader, take plan: Schedule, batch_every: Duration) -> Bool {
  // An id is acknowledged only after the database has said that the report with that id, on that
  // line, is stored.
  claim before answers.send(sent) {
    every answer in sent {
      if answer.status == :stored {
        any Warehouse.load(batch) returned outcome {
          outcome is :landed(lines)
            and lines.has(answer.line)
            and any ready in batch { is_about(answer, ready.submission) }
        }
      }
    }
  }

  claim never uses Stdout except [answers.send]

  // Only the task that loads batches closes tables, so it can keep the two apart.
  claim never uses Work.start_change except [load_batches]
  claim never uses Warehouse.load except [load_batches]

  with Work = plan, StartedChanges = queue.Queue<Change>.new(max_changes) {
    (ending, _, _) = tasks.all(
      () => receive(edit input),
      () => load_batches(batch_every),
      () => tasks.each_index(max_changes, _ => change_tables()),
    )
    if ending is :failed(e) { fail e }
    ending is :read_all
  }
}

spec fn is_about(answer: Answer, submission: Submission) -> Bool {
  answer.line == submission.line and answer.id == submission.report.id
}

spec fn is_answered(submission: Submission) -> Bool {
  any answers.send(sent) returned _ {
    any answer in sent { is_about(answer, submission) }
  }
}

spec fn is_part_of(part: [Ready], batch: [Ready]) -> Bool {
  every ready in part {
    any other in batch { identical(ready, other) }
  }
}

type Ending = read_all | stopped | failed(io.Error)

// A signal ends only the input, and the other tasks finish their work. One that comes later ends
// the program, which is safe at any point.
fn receive(edit input: io.Reader) -> Ending {
  (ending, signal) = sockets.until_signal([:int, :term], forever, () => {
    read_reports(edit input) catch e {
      if e.reason is :canceled { Ending.stopped } else { Ending.failed(e) }
    }
  })

  if signal is not none {
    Log.line("loader: finishing the reports that have been read")
  }

  Work.end_input()
  work_changed.wake_all()
  ending
}

fn read_reports(edit input: io.Reader) -> Ending {
  claim if succeeds and result is :read_all { last io.Reader.read_line returned none }

  var line = 0
  while wait_for_room() {
    bytes = input.read_line() else return :read_all
    line += 1
    if not bytes.trim().is_empty() { submit(line, bytes) }
  }

  :stopped
}

// Returns false if the task is canceled. Reading a file never waits, so this also gives the other
// tasks their turn.
fn wait_for_room() -> Bool {
  tasks.yield_now() and work_changed.wait_until(forever, () => Work.has_room())
}

fn submit(line: Int, bytes: [u8]) {
  report = reports.parse(bytes) catch e {
    refusal = Answer { line, id: none, status: :refused, reason: e.reason }
    return tasks.uncanceled(forever, () => answers.send([refusal]))
  }

  Work.add(Submission { line, report })
  work_changed.wake_all()
}

fn load_batches(batch_every: Duration) {
  // No change starts between the making of a batch and its load.
  claim before Warehouse.load(_) {
    after Work.start_change(_) returned _ { Work.next_batch called }
  }

  // Only what the schedule has just put in a batch is loaded, and all of that is answered.
  claim before Warehouse.load(batch) {
    last Work.next_batch(_) returned made and is_part_of(batch, made)
  }

  claim if succeeds {
    after Work.next_batch(_) returned batch {
      every ready in batch { is_answered(ready.submission) }
    }
  }

  claim if succeeds { last Work.is_finished returned true }

  while not Work.is_finished() {
    _ = work_changed.wait_until(batch_every, () => Work.has_urgent_work() or Work.is_finished())
    if tasks.is_canceled() { fail warehouse.Canceled {} }

    batch = Work.next_batch(Clock.monotonic())
    work_changed.wake_all()
    if not batch.is_empty() { load_batch(batch) }

    // Changes start only between batches, so that no batch is ever stuck behind one.
    while Work.start_change(Clock.monotonic()) is some(change) {
      if not queue.put(started_changes, change) { fail warehouse.Canceled {} }
    }
  }

  queue.close(started_changes)
}

fn load_batch(batch: [Ready]) {
  claim before Warehouse.load(part) { is_part_of(part, batch) }
  claim if succeeds {
    every ready in batch { is_answered(ready.submission) }
  }

  deliver(batch) catch Rejected(e) {
    if batch is [only] { return settle([only.submission], :failed, e.reason) }

    // Halving finds the reports that the database won't take, and lets the others through.
    // allow(deep-input): each level halves the batch.
    load_batch(batch[..batch.size / 2])
    load_batch(batch[batch.size / 2..])
  }
}

fn deliver(batch: [Ready]) {
  stored_lines = warehouse.load(batch)
  sent = batch.map(ready => copy ready.submission)
  settle(sent.filter(one => stored_lines.has(one.line)), :stored)
  settle(
    sent.filter(one => not stored_lines.has(one.line)),
    :refused,
    "a different report has this id",
  )
}

fn change_tables() {
  while queue.pop(started_changes) is :ok(change) {
    change_table(change)
    work_changed.wake_all()
  }
}

fn change_table(change: Change) {
  // The parked reports go back to the schedule, or else they're answered.
  claim if succeeds {
    (any Work.confirm_change(confirmed, _) returned true { confirmed.parked == change.parked })
      or every one in change.parked { is_answered(one) }
  }

  // The table opens again, and only with a layout that the database has confirmed for it.
  claim if succeeds {
    Work.confirm_change returned true or Work.abandon_change called
  }

  claim before Work.confirm_change(confirmed, layout) {
    Warehouse.change_table(table: confirmed.table) returned :confirmed(layout)
  }

  layout = warehouse.change_table(change.table, change.needs) catch Rejected(e) {
    return abandon(change, e.reason)
  }

  if not Work.confirm_change(change, layout) {
    abandon(change, "a confirmed column has been removed or narrowed")
  }
}

fn abandon(change: Change, reason: Str) {
  Work.abandon_change(change)
  settle(change.parked, :failed, "its table change failed: {reason}")
}

fn settle(submissions: [Submission], status: Status, reason: Text? = none) {
  answers.send(submissions.map(one => Answer { line: one.line, id: one.report.id, status, reason }))
  for one in submissions { Work.mark_answered(one.report) }
  work_changed.wake_all()
}

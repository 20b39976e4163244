// Decides which reports go in the next batch, which are parked, and when each table is changed.
//
// A table first gathers needs, and meanwhile still takes the rows that fit. Then it's changing, and
// takes nothing until the database has confirmed its new layout or rejected the change.
import ./fields { Census }
import ./layouts { Layout, Needs, TableKey }
import ./reports { Report }
import ./rows { Flat, Row, Tables, flatten, unmet_needs }

// How many tables may be changing at once. Each change takes a database connection.
pub const max_changes = 8

pub data Limits {
  // How long a table gathers needs before it's changed.
  gather_for: Duration,
  // A batch ends with the report that brings it to this size.
  batch_bytes: ByteLimit = 1 << 20,
  // The input is paused while this much is unanswered.
  unanswered_bytes: ByteLimit = 256 << 20,
}

pub type ByteLimit = Int where it > 0

// A report, and the line of the input that it was on.
pub data Submission { line: Int, report: Report }

// A report whose rows can be sent.
pub data Ready { submission: Submission, flat: Flat }

// One change to a table, with the reports that asked for it.
pub data Change { table: TableKey, due: MonotonicTime, needs: Needs, parked: List<Submission> = [] }

pub type Schedule {
  limits: Limits,
  tables: Tables,
  census: Census,
  queued: Deque<Submission> = Deque(),
  gathering: Map<TableKey, Change> = Map(),
  // The tables that are being changed, each with the reports that have come for it since.
  changing: Map<TableKey, List<Submission>> = Map(),
  queued_bytes: Int = 0,
  unanswered_bytes: Int = 0,
  has_input_ended: Bool = false,
}
  // No confirmed table is forgotten, and none of its columns is dropped, renamed or narrowed.
  claim every method {
    every table, was in old @tables { @tables.get(table) is some(now) and now.extends(was) }
  }

pub fn Schedule.new(limits: Limits, take tables: Tables, take census: Census) -> Schedule {
  Schedule { limits, tables, census }
}

pub fn Schedule.add(edit self, take submission: Submission) {
  @queued_bytes += submission.report.size()
  @unanswered_bytes += submission.report.size()
  @queued.push_back(submission)
}

pub fn Schedule.end_input(edit self) { @has_input_ended = true }

// Call this once for each report in a batch, or parked in an abandoned change.
pub fn Schedule.mark_answered(edit self, report: Report) { @unanswered_bytes -= report.size() }

pub fn Schedule.has_room(self) -> Bool { @can_more_arrive() and not @is_batch_full() }

pub fn Schedule.is_finished(self) -> Bool { @has_input_ended and @unanswered_bytes == 0 }

// Whether there's work that would gain nothing by waiting for the next timed batch.
pub fn Schedule.has_urgent_work(self) -> Bool {
  if @can_more_arrive() { @is_batch_full() } else { not @queued.is_empty() or @can_start_change() }
}

fn Schedule.is_batch_full(self) -> Bool { @queued_bytes >= @limits.batch_bytes }

fn Schedule.can_more_arrive(self) -> Bool {
  not @has_input_ended and @unanswered_bytes < @limits.unanswered_bytes
}

fn Schedule.can_start_change(self) -> Bool {
  not @gathering.is_empty() and @changing.size < max_changes
}

spec fn Schedule.can_send(self, rows: [Row]) -> Bool {
  every row in rows { row.fits(@tables) and not @changing.has(row.table) }
}

// Takes a batch's worth of reports from the queue, returns those that can be sent, and parks the
// rest.
pub fn Schedule.next_batch(edit self, now: MonotonicTime) -> List<Ready> {
  claim every ready in result { @can_send(ready.flat.rows) }
  claim identical(@tables, old @tables)
  claim every table: TableKey { @changing.has(table) == (old @changing).has(table) }

  // Counting them all first keeps a new field out of the overflow if it's common in this batch.
  submissions = @dequeue()
  for submission in submissions { @census.count(submission.report) }

  var batch = List<Ready>()
  for submission in take submissions {
    flat = flatten(submission.report, @tables, @census)
    if not @park_if_blocked(submission, flat.rows, now) { batch.push(Ready { submission, flat }) }
  }

  batch
}

fn Schedule.dequeue(edit self) -> List<Submission> {
  var taken = List<Submission>(), bytes = 0
  while bytes < @limits.batch_bytes and @queued.pop_front() is some(submission) {
    bytes += submission.report.size()
    taken.push(submission)
  }

  @queued_bytes -= bytes
  taken
}

// A report waits for one table at a time, and is flattened afresh when that table is ready.
fn Schedule.park_if_blocked(
  edit self,
  submission: Submission,
  rows: [Row],
  now: MonotonicTime,
) -> Bool {
  claim result == not (old self).can_send(rows)

  for row in rows {
    if edit @changing.get(row.table) is some(held) {
      held.push(submission)
      return true
    }
  }

  unmet = unmet_needs(rows, @tables)
  for index, entry in unmet.entry_list() {
    due = now + @limits.gather_for
    edit change =
      @gathering.get_or_insert(entry.key, Change { table: entry.key, due, needs: Needs.new() })
    for path, kind in entry.value.kinds { change.needs.add(path, kind) }
    if index == 0 { change.parked.push(submission) }
  }

  not unmet.is_empty()
}

// Returns a change that's due, and closes its table. Don't call this while a batch is on its way to
// the database, or that batch could have to wait for the change.
pub fn Schedule.start_change(edit self, now: MonotonicTime) -> Change? {
  claim if result is some(change) { @changing.has(change.table) }

  if not @can_start_change() { return none }
  (due, table) =
    try @gathering.map((key, change) => (change.due, copy key)).min_by(entry => entry.0)
  may_gather_more = @can_more_arrive() or not @queued.is_empty()
  if now < due and may_gather_more { return none }

  change = @gathering.swap_remove(table) else panic("the table was just found there")
  @changing[change.table] = []
  change
}

// Returns false, and does nothing, if the layout has lost something that the table had. That takes
// someone editing the catalog, or restoring an older database.
pub fn Schedule.confirm_change(edit self, change: Change, layout: Layout) -> Bool {
  claim result
    == if (old @tables).get(change.table) is some(was) { layout.extends(was) } else { true }
  claim if result {
    identical(@tables.get(change.table), some(layout))
  } else {
    identical(self, old self)
  }

  if @tables.get(change.table) is some(was) and not layout.can_replace(was) { return false }
  @tables[change.table] = layout
  @reopen(change.table)
  @requeue(change.parked)
  true
}

// Reopens the table as it was. The caller has to answer the reports that are parked in the change.
pub fn Schedule.abandon_change(edit self, change: Change) { @reopen(change.table) }

fn Schedule.reopen(edit self, table: TableKey) {
  @requeue(@changing.swap_remove(table) else panic("only a change that has started can end"))
}

// These have waited longest, so they go first.
fn Schedule.requeue(edit self, take submissions: List<Submission>) {
  while submissions.pop() is some(submission) {
    @queued_bytes += submission.report.size()
    @queued.push_front(submission)
  }
}

// Decides which reports go in the next batch, which are parked, and when each table is changed.
//
// A table first gathers needs, and meanwhile still takes the rows that fit. Then it's changing, and
// takes nothing until the database has confirmed its new layout or rejected the change.
import ./fields { Census }
import ./layouts { Layout, Needs, TableKey }
import ./reports { Report }
import ./rows { Flat, Row, Tables, flatten, has_rows_for, unmet_needs }

// The most tables that are ever changing at once.
pub const max_changes = 8

pub data Limits {
  // How long a table gathers needs before it's changed.
  gather_for: Duration,
  // How many tables may be changing at once. Each change takes a database connection.
  changes: ChangeLimit = max_changes,
  // A batch ends with the report that brings it to this size.
  batch_bytes: ByteLimit = 1 << 20,
  // The input is paused while this much is unanswered.
  unanswered_bytes: ByteLimit = 256 << 20,
}

pub type ChangeLimit = Int where 1 <= it <= max_changes
pub type ByteLimit = Int where it > 0

// A report, and the line of the input that it was on.
pub data Submission { line: Int, report: Report }

// A report whose rows can be sent.
pub data Ready { submission: Submission, flat: Flat }

// One change to a table, with the reports that asked for it.
pub data Change { table: TableKey, due: MonotonicTime, needs: Needs, parked: List<Submission> = [] }

pub type Schedule {
  limits: Limits,
  tables: Tables,
  census: Census,
  queued: Deque<Submission> = Deque(),
  gathering: Map<TableKey, Change> = Map(),
  // The tables that are being changed, each with the reports that have come for it since.
  changing: Map<TableKey, List<Submission>> = Map(),
  queued_bytes: Int = 0,
  unanswered_bytes: Int = 0,
  has_input_ended: Bool = false,
}
  // No confirmed table is forgotten, and none of its columns is dropped, renamed or narrowed.
  claim every method {
    every table, was in old @tables { @tables.get(table) is some(now) and now.extends(was) }
  }
  // A table doesn't gather needs while it's changing.
  claim every table, change in @gathering { change.table == table and not @changing.has(table) }
  // A report waits only for a table that it has rows for.
  claim every table, change in @gathering {
    every one in change.parked { has_rows_for(one.report, table) }
  }
  claim every table, held in @changing {
    every one in held { has_rows_for(one.report, table) }
  }
  // Only these methods can take a report in or give one out, and their claims say which.
  claim every pub method except [add, next_batch, start_change, confirm_change] {
    every one: Submission { @copies_of(one) == (old self).copies_of(one) }
  }

// How many times the schedule has this submission, whether queued or parked.
spec fn Schedule.copies_of(self, one: Submission) -> Int {
  @queued.items().count_of(one)
    + @gathering.values().sum(change => change.parked.count_of(one))
    + @changing.values().sum(held => held.count_of(one))
}

pub fn Schedule.new(limits: Limits, take tables: Tables, take census: Census) -> Schedule {
  Schedule { limits, tables, census }
}

pub fn Schedule.add(edit self, take submission: Submission) {
  claim @queued.items() == old @queued.items() + [old submission]
  claim every one: Submission {
    @copies_of(one) == (old self).copies_of(one) + [old submission].count_of(one)
  }

  @queued_bytes += submission.report.size()
  @unanswered_bytes += submission.report.size()
  @queued.push_back(submission)
}

pub fn Schedule.end_input(edit self) { @has_input_ended = true }

// Call this once for each report in a batch, or parked in an abandoned change.
pub fn Schedule.mark_answered(edit self, report: Report) { @unanswered_bytes -= report.size() }

pub fn Schedule.has_room(self) -> Bool { @can_more_arrive() and not @is_batch_full() }

pub fn Schedule.is_finished(self) -> Bool { @has_input_ended and @unanswered_bytes == 0 }

// Whether there's work that would gain nothing by waiting for the next timed batch.
pub fn Schedule.has_urgent_work(self) -> Bool {
  if @can_more_arrive() { @is_batch_full() } else { not @queued.is_empty() or @can_start_change() }
}

fn Schedule.is_batch_full(self) -> Bool { @queued_bytes >= @limits.batch_bytes }

fn Schedule.can_more_arrive(self) -> Bool {
  not @has_input_ended and @unanswered_bytes < @limits.unanswered_bytes
}

fn Schedule.can_start_change(self) -> Bool {
  not @gathering.is_empty() and @changing.size < @limits.changes
}

spec fn Schedule.can_send(self, rows: [Row]) -> Bool {
  every row in rows { row.fits(@tables) and not @changing.has(row.table) }
}

// Takes a batch's worth of reports from the queue, returns those that can be sent, and parks the
// rest.
pub fn Schedule.next_batch(edit self, now: MonotonicTime) -> List<Ready> {
  claim every ready in result { @can_send(ready.flat.rows) }
  claim every ready in result {
    identical(ready.flat, flatten(ready.submission.report, @tables, @census))
  }

  claim identical(@tables, old @tables)
  claim every table: TableKey { @changing.has(table) == (old @changing).has(table) }

  // Each report is either in the batch or still kept, and never both.
  claim every one: Submission {
    result.count(ready => ready.submission == one) + @copies_of(one) == (old self).copies_of(one)
  }

  // It takes reports from the front of the queue, and parks only those that can't be sent.
  claim (old @queued).is_empty() or @queued.size < old @queued.size
  claim @queued.size <= old @queued.size
  claim every one in (old @queued).items()[..old @queued.size - @queued.size] {
    (any ready in result { ready.submission == one })
      or not @can_send(flatten(one.report, @tables, @census).rows)
  }

  // Counting them all first keeps a new field out of the overflow if it's common in this batch.
  submissions = @dequeue()
  for submission in submissions { @census.count(submission.report) }

  var batch = List<Ready>()
  spec taken = submissions
  spec dequeued = self
  for at, submission in take submissions {
    invariant every one: Submission {
      batch.count(ready => ready.submission == one) + @copies_of(one)
        == dequeued.copies_of(one) + taken[..at].count_of(one)
    }

    invariant every one in taken[..at] {
      (any ready in batch { ready.submission == one })
        or not dequeued.can_send(flatten(one.report, dequeued.tables, dequeued.census).rows)
    }

    flat = flatten(submission.report, @tables, @census)
    if not @park_if_blocked(submission, flat.rows, now) { batch.push(Ready { submission, flat }) }
  }

  batch
}

fn Schedule.dequeue(edit self) -> List<Submission> {
  claim result + @queued.items() == old @queued.items()
  claim result.is_empty() == (old @queued).is_empty()

  var taken = List<Submission>(), bytes = 0
  while bytes < @limits.batch_bytes and @queued.pop_front() is some(submission) {
    bytes += submission.report.size()
    taken.push(submission)
  }

  @queued_bytes -= bytes
  taken
}

// A report waits for one table at a time, and is flattened afresh when that table is ready.
fn Schedule.park_if_blocked(
  edit self,
  submission: Submission,
  rows: [Row],
  now: MonotonicTime,
) -> Bool {
  proved require every row in rows { has_rows_for(submission.report, row.table) }
  claim result == not (old self).can_send(rows)
  claim every one: Submission {
    @copies_of(one) == (old self).copies_of(one) + if result and one == submission { 1 } else { 0 }
  }

  if rows.first_where(row => @changing.has(row.table)) is some(row) {
    @changing[row.table].push(submission)
    return true
  }

  unfit = rows.first_where(row => not row.fits(@tables)) else return false
  for table, needs in unmet_needs(rows, @tables) { @gather(table, needs, now) }
  @gathering[unfit.table].parked.push(submission)
  true
}

fn Schedule.gather(edit self, table: TableKey, needs: Needs, now: MonotonicTime) {
  proved require not @changing.has(table)
  claim @gathering.has(table)
  claim every one: Submission { @copies_of(one) == (old self).copies_of(one) }

  due = now + @limits.gather_for
  edit change = @gathering.get_or_insert(table, Change { table, due, needs: Needs.new() })
  for path, kind in needs.kinds { change.needs.add(path, kind) }
}

// Returns a change that's due, and closes its table. Don't call this while a batch is on its way to
// the database, or that batch could have to wait for the change.
pub fn Schedule.start_change(edit self, now: MonotonicTime) -> Change? {
  // A change starts whenever there's room for one, and one is due or nothing more can join it.
  claim (result is not none)
    == ((old @changing).size < @limits.changes and any _, change in old @gathering {
      change.due <= now or (not (old self).can_more_arrive() and (old @queued).is_empty())
    })

  // It's the one that's due first, and it takes its parked reports with it.
  claim if result is some(change) {
    identical((old @gathering).get(change.table), some(change))
      and (every _, other in old @gathering { change.due <= other.due })
      and (every table: TableKey {
        @changing.has(table) == (table == change.table or (old @changing).has(table))
      })
      and (every one: Submission {
        change.parked.count_of(one) + @copies_of(one) == (old self).copies_of(one)
      })
  } else {
    identical(self, old self)
  }

  if not @can_start_change() { return none }
  (due, table) =
    try @gathering.map((key, change) => (change.due, copy key)).min_by(entry => entry.0)
  may_gather_more = @can_more_arrive() or not @queued.is_empty()
  if now < due and may_gather_more { return none }

  change = @gathering.swap_remove(table) else panic("the table was just found there")
  @changing[change.table] = []
  change
}

// Returns false, and does nothing, if the layout has lost something that the table had. That takes
// someone editing the catalog, or restoring an older database.
pub fn Schedule.confirm_change(edit self, change: Change, layout: Layout) -> Bool {
  claim result
    == if (old @tables).get(change.table) is some(was) { layout.extends(was) } else { true }
  claim if result {
    identical(@tables.get(change.table), some(layout))
  } else {
    identical(self, old self)
  }

  // The table opens again, and the reports that waited for it go to the front of the queue.
  claim if result {
    @has_reopened(change.table, old self, change.parked) and every one: Submission {
      @copies_of(one) == (old self).copies_of(one) + change.parked.count_of(one)
    }
  }

  if @tables.get(change.table) is some(was) and not layout.can_replace(was) { return false }
  @tables[change.table] = layout
  @reopen(change.table)
  @requeue(change.parked)
  true
}

// Reopens the table as it was. The caller has to answer the reports that are parked in the change.
pub fn Schedule.abandon_change(edit self, change: Change) {
  claim @has_reopened(change.table, old self, [])

  @reopen(change.table)
}

spec fn Schedule.has_reopened(
  self,
  table: TableKey,
  earlier: Schedule,
  parked: [Submission],
) -> Bool {
  earlier.changing.get(table) is some(held)
    and @queued.items() == parked + held + earlier.queued.items()
    and every other: TableKey {
      @changing.has(other) == (other != table and earlier.changing.has(other))
    }
}

fn Schedule.reopen(edit self, table: TableKey) {
  @requeue(@changing.swap_remove(table) else panic("only a change that has started can end"))
}

// These have waited longest, so they go first.
fn Schedule.requeue(edit self, take submissions: List<Submission>) {
  claim @queued.items() == old submissions + old @queued.items()

  while submissions.pop() is some(submission) {
    @queued_bytes += submission.report.size()
    @queued.push_front(submission)
  }
}

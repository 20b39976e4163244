// What the worker asks of the database, and how it waits out an outage.
import backoff
import ./layouts { Layout, Needs, TableKey }
import ./schedule { Ready }

// Both operations are safe to repeat. After `:rejected` nothing was done, but after `:unavailable`
// it may have been.
pub port Warehouse {
  change_table(table: TableKey, needs: Needs) keeps within forever
    -> confirmed(Layout) | rejected(Text) | unavailable

  // Loads the whole batch or none of it, and returns the lines whose reports are stored. A line is
  // left out if a different report has its id.
  load(batch: [Ready]) keeps within forever -> landed(Set<Int>) | rejected(Text) | unavailable
}

pub data Rejected { reason: Text }
pub data Canceled {}

pub fn change_table(table: TableKey, needs: Needs) -> Layout {
  claim if succeeds {
    Warehouse.change_table(table: table) returned :confirmed(result)
  }

  var retries = endless_retries()
  loop {
    match Warehouse.change_table(table, needs) {
      :confirmed(layout) => return layout
      :rejected(reason) => fail Rejected { reason }
      :unavailable | :timed_out | :canceled | :malformed => if not retries.wait() {
        fail Canceled {}
      }
    }
  }
}

pub fn load(batch: [Ready]) -> Set<Int> {
  var retries = endless_retries()
  loop {
    match Warehouse.load(batch) {
      :landed(lines) => return lines
      :rejected(reason) => fail Rejected { reason }
      :unavailable | :timed_out | :canceled | :malformed => if not retries.wait() {
        fail Canceled {}
      }
    }
  }
}

fn endless_retries() -> backoff.Backoff {
  backoff.Backoff.new(max_attempts: Int.max_value(), first_delay: 500ms, max_delay: 30s)
}

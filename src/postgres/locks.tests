// A helper for tests that stop one transaction halfway, so that another can run into it.
import sql
import tasks
import server/db

// Runs a statement in a transaction that keeps its locks for two seconds.
pub fn hold_locks_of(statement: Sql) {
  db.transaction_no_retry(tx => {
    _ = tx.execute_and_count(db.unchecked(statement))
    _ = tasks.sleep(2s)
  })
}

// Opens the database, and provides the Warehouse port from it.
import error
import settings
import server/db
import ./catalog
import ./storage
import ../layouts { Needs, TableKey }
import ../schedule { ChangeLimit, Ready, max_changes }
import ../warehouse { Warehouse }

pub fn open() -> db.Database {
  // Transactions lock a table's catalog entry first, and then have to see its latest columns. A
  // serializable one would go on seeing those from before it waited.
  var database = db.open_from_settings(db.all_read_committed())
  database.set_transaction_timeout(forever)  // Rewriting a large table takes as long as it takes.
  database.idle_transaction_timeout = 1m     // Encoding a very large report takes some seconds.
  database.migrate<catalog.Bookkeeping>()
  database
}

// The library keeps two connections back from transactions, and the batches need one.
const other_connections = 3

// Returns how many tables can be changing without a batch having to wait for a connection.
pub fn change_limit() -> ChangeLimit {
  pool = settings.int("SQL_POOL", min: other_connections + 1) else return max_changes
  min(pool - other_connections, max_changes)
}

pub data Postgres {}

pub Postgres is Warehouse {
  fn change_table(self, table: TableKey, needs: Needs) -> Warehouse.change_table {
    layout = catalog.change_table(table, needs) catch e {
      return :rejected(rejection(e) else return :unavailable)
    }

    :confirmed(layout)
  }

  fn load(self, batch: [Ready]) -> Warehouse.load {
    lines = storage.load(batch) catch e { return :rejected(rejection(e) else return :unavailable) }
    :landed(lines)
  }
}

// Returns why the work was rejected. If it's worth trying again, this logs that and returns none.
fn rejection(e: error.Error) -> Text? {
  if e.retry_advice() is not :permanent {
    Log.line("loader: waiting for the database: {e}")
    return none
  }

  if e.code.is_empty() { "{e}" } else { "the database rejected it with SQLSTATE {e.code}" }
}

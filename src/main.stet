// The command line. DATABASE_URL names the Postgres database.
import cli
import io
import server/db
import ./answers { Sent, Tally }
import ./fields { Census, Threshold }
import ./postgres/catalog
import ./postgres/provider { Postgres }
import ./postgres/storage
import ./schedule { Limits, Schedule }
import ./warehouse { Warehouse }
import ./worker

// Loads changing field reports into the Postgres database at DATABASE_URL.
type Command =
  | load(Load)         // load reports, one JSON object to a line, and print an answer for each
  | recover(ids: Ids)  // print stored reports, rebuilt from their rows

data Load {
  file: cli.File?,             // read this in place of standard input
  batch_every: Interval = 1s,  // the time between batches
  gather_for: Interval = 5s,   // how long a table gathers changes before making them
  common: Threshold = 3,       // a field gets a column once it's been in N reports
}

type Ids = List<Text> where it.size > 0
type Interval = Duration where it > 0s

Command is cli.Cli

Load is cli.Cli {
  file as "FILE"
  batch_every as "--batch-every DURATION"
  gather_for as "--gather-for DURATION"
}

fn load(options: Load) -> u8 {
  // It reports success only if it has read its input to the end.
  claim if succeeds and result == 0 { last io.Reader.read_line returned none }

  var input = io.reader_or_stdin(options.file?.path())
  limits = Limits { gather_for: options.gather_for, changes: provider.change_limit() }
  with db.Db = provider.open(), Warehouse = Postgres {}, Sent = Tally {} {
    census = Census.new(options.common, storage.stray_sightings())
    plan = Schedule.new(limits, catalog.confirmed_tables(), census)
    has_read_all = worker.run(edit input, plan, options.batch_every)

    (refused, failed) = (Sent.count(:refused), Sent.count(:failed))
    Log.line("loader: {Sent.count(:stored)} stored, {refused} refused, {failed} failed")
    if has_read_all and refused + failed == 0 { 0 } else { 1 }
  }
}

fn recover(ids: [Text]) -> u8 {
  var exit_code: u8 = 0
  with db.Db = provider.open() {
    for id in ids {
      report = storage.recover(id) catch storage.Altered(_) {
        exit_code = io.report(1, "loader: the rows of {id} have been changed since it was stored")
        continue
      }

      match report {
        some(found) => io.write_stdout(found.json() + "\n")
        none => exit_code = io.report(1, "loader: no report has the id {id}")
      }
    }
  }

  exit_code
}

fn run(command: Command) -> u8 {
  match command {
    :load(options) => load(options)
    :recover(ids) => recover(ids)
  }
}

fn main() -> u8 {
  command = cli.read<Command>("loader") catch e { return cli.report(e) }
  run(command) catch e { io.report(2, "loader: {e}") }
}

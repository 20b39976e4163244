# Growing Table Loader

A worker that flattens changing field reports into Postgres tables. It adds and widens columns as the forms change, while the reports that already fit keep loading.

## Running it

Build it with `stet build`, and set `DATABASE_URL` to a Postgres database in UTF-8. Each line of the input is one report: a JSON object with an `id`, a `form` and any other fields.

```sh
tmp/main load <<'END'
{"id":"a","form":"stock","clinic":{"name":"Jumla"},"items":[{"name":"ORS","qty":40}]}
{"id":"b","form":"stock","clinic":{"name":"Humla"},"items":[{"name":"Iodine","qty":2.50}]}
{"id":"c","form":"stock","clinic":{"name":"मुगु"},"items":[{"name":"Zinc","qty":7}],"road":"closed"}
END
tmp/main recover b
```
```
{"line":1,"id":"a","status":"stored"}
{"line":2,"id":"b","status":"stored"}
{"line":3,"id":"c","status":"stored"}
loader: 3 stored, 0 refused, 0 failed
{"clinic":{"name":"Humla"},"form":"stock","id":"b","items":[{"name":"Iodine","qty":2.50}]}
```

`load` reads a file, or standard input for as long as that stays open. It answers each line, though not always in order:

| Status | Meaning |
|-|-|
| `stored` | The acknowledgment: all the report's rows are committed. |
| `refused` | The line isn't a valid report, or a different report has its id. |
| `failed` | The database rejected it, as when a view stops a column from widening. Put that right and send it again. |

Keep a report until it's answered. Sending one twice is safe, and so is killing the worker. The exit code is 0 if everything was stored or recovered, 1 if something wasn't or a signal cut the input short, and 2 if the program couldn't start, read or write.

| Option | Default | Sets |
|-|-|-|
| `--batch-every` | `1s` | The time between batches |
| `--gather-for` | `5s` | How long a table gathers changes before it makes them together |
| `--common` | `3` | How many different reports a field has to be in to get a column |

## The tables

The example makes `report_stock`, with a column `clinic_name`, and `report_stock_items`, with `name` and `qty`. Every row also has `_report` (the id) and `_row`. A child row has `_parent`, which is its parent's `_row`, and `_position` in its list. The stray `road` is in `_overflow`, which holds whatever has no column, as JSON.

A column is `boolean`, `bigint`, `numeric`, `text` or `json`. A `bigint` widens to `numeric`. Any other mix widens to `json`, so that `12` and `"12"` stay different. `loader_tables` and `loader_columns` say which field each name stands for.

## What's proved

The numbers are those of the rules in NOTES.md. The proofs are about calls that return, and none can see what an SQL statement does.

1. **Columns only widen.** When a table's layout grows, no column is dropped, renamed or narrowed, and whatever fitted still fits. Each field that was asked for then fits, unless the table is full. The schedule never replaces a confirmed layout with one that has less. That the real tables and the catalog follow their layouts is only tested.
2. **Values come back exactly.**
   - Flattening puts every value of a report in exactly one place: the cell for its path, the overflow, or child rows with the right table, `_parent` and `_position`. It adds nothing.
   - Rebuilding those rows, in any order, gives the same fields, apart from the order of an object's members.
   - A value that's encoded for a wide enough column decodes to the same value. That's still so after the column widens, given our description of how Postgres converts it.
   - The two ends are only tested: reading a line into a report and printing it, and moving rows into Postgres and out again. So is which type each value needs.
3. **No row goes early.** Every row in a batch fits its table's confirmed layout, and its table isn't changing. Only the batch just made is loaded, and this worker starts no change in between. A load sends each row only after it has asked to hold that row's table, and found that the row fits. That the hold keeps other workers' changes out is only tested.
4. **No column is shared.** No layout gives two field paths the same name, a name that's longer than the 63 bytes that Postgres keeps, or the name of one of the loader's or Postgres's own columns. A new table's name is short enough too. That the list of those columns is complete, and that tables get different names, is only tested.
5. **An acknowledgment is earned.** The worker answers `stored` only after a load has returned that line as stored, and with the id of the report that it loaded for that line. Given what the ledger says, a batch's reports are rightly judged to be new, repeats or clashes, with no id new twice. Inserting a list of reports leaves none of their rows out. That a load acts on those verdicts, all in one transaction, is only tested. `load` exits with 0 only if it has read its input to the end.
6. **Only the affected reports wait.**
   - A report is parked only if its rows can't be sent, and only for its form's own table or that of a list that it has.
   - The schedule never loses or repeats a report. It keeps each one until it hands it over in a batch or with a change, and those that waited for a table go to the front of the queue when it's confirmed.
   - Asked for a change, it gives one whenever one is due and fewer than its limit are running.
   - Unless the worker stops with an error, it answers each report in a batch. When it makes a change, it either gives that change's reports back to the schedule or answers them.
   - That all this happens in time is only tested, as is the handing of a change from one task to another.

## What's only tested

Besides what's named above:

- That each report is answered just once, and that the worker doesn't exit before that.
- All the SQL, on a real Postgres: that a report lands whole and once through kills, outages, rejections and a second worker, that a load or a recovery waits for another worker's change, and that ids are locked in an order that can't deadlock.
- That other tables keep loading during a slow change, whatever the size of the pool.
- That a report has rows for at most 1,000 tables, that a recovery holds one table at a time, and that statements and flattened reports stay within their sizes. `slow/limits.py` has the longest of these tests. Run it by hand, with `PROGRAM` and an empty `DATABASE_URL`.
- Which fields are strays, and which lines are refused.

## What's checked at run time

- Each load checks its rows against the catalog once more, and stores nothing if one doesn't fit.
- A load holds at most 1,000 tables, and a batch with more is split.
- Each insert compares the rows that landed with those that were sent, and the batch is rolled back if they differ.
- A layout that's read from the catalog is checked against rule 4, and one that a change returns against rule 1.
- `recover` checks each row's `_row`, `_parent` and `_position`, and then what it rebuilt against a digest of what was submitted.

## The code

`src/worker.stet` runs the tasks, and `src/schedule.stet` decides what they do next. `src/rows.stet` flattens and rebuilds reports with the help of `src/trees.stet`, and `src/row_rules.stet` says what that has to achieve. `src/layouts.stet` and `src/values.stet` have the rules for columns, and `src/postgres/` has all the SQL.

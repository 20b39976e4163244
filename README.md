# Growing Table Loader

A worker that flattens changing field reports into Postgres tables. It adds and widens columns as the forms change, while the reports that already fit keep loading.

## Running it

Build it with `stet build`, and set `DATABASE_URL` to a Postgres database in UTF-8. Each line of the input is one report: a JSON object with an `id`, a `form` and any other fields.

```sh
tmp/main load <<'END'
{"id":"a","form":"stock","clinic":{"name":"Jumla"},"items":[{"name":"ORS","qty":40}]}
{"id":"b","form":"stock","clinic":{"name":"Humla"},"items":[{"name":"Iodine","qty":2.50}]}
{"id":"c","form":"stock","clinic":{"name":"मुगु"},"items":[{"name":"Zinc","qty":7}],"road":"closed"}
END
tmp/main recover b
```
```
{"line":1,"id":"a","status":"stored"}
{"line":2,"id":"b","status":"stored"}
{"line":3,"id":"c","status":"stored"}
loader: 3 stored, 0 refused, 0 failed
{"clinic":{"name":"Humla"},"form":"stock","id":"b","items":[{"name":"Iodine","qty":2.50}]}
```

`load` reads a file, or standard input for as long as that stays open. It answers each line, though not always in order:

| Status | Meaning |
|-|-|
| `stored` | The acknowledgment: all the report's rows are committed. |
| `refused` | The line isn't a valid report, or a different report has its id. |
| `failed` | The database rejected it, as when a view stops a column from widening. Put that right and send it again. |

Keep a report until it's answered. Sending one twice is safe, and so is killing the worker. The exit code is 0 if everything was stored or recovered, 1 if something wasn't, and 2 if the program couldn't start, read or write.

| Option | Default | Sets |
|-|-|-|
| `--batch-every` | `1s` | The time between batches |
| `--gather-for` | `5s` | How long a table gathers changes before it makes them together |
| `--common` | `3` | How many different reports a field has to be in to get a column |

## The tables

The example makes `report_stock`, with a column `clinic_name`, and `report_stock_items`, with `name` and `qty`. Every row also has `_report` (the id) and `_row`. A child row has `_parent`, which is its parent's `_row`, and `_position` in its list. The stray `road` is in `_overflow`, which holds whatever has no column, as JSON.

A column is `boolean`, `bigint`, `numeric`, `text` or `json`. A `bigint` widens to `numeric`. Any other mix widens to `json`, so that `12` and `"12"` stay different. `loader_tables` and `loader_columns` say which field each name stands for.

## What's proved

- When a table's layout grows, no column is dropped, renamed or narrowed, and whatever fitted still fits. Each field that was asked for then fits, unless the table is full.
- No layout gives two field paths the same column.
- A value that's encoded for a wide enough column decodes to the same value. That's still so after the column widens, given our description of how Postgres converts it.
- Every row in a batch fits its table's confirmed layout, and its table isn't changing when the batch is made. The decision to park a report follows that same test, and nothing else. That a parked report comes back is only tested.
- The worker answers `stored` for a line only after a load has returned that line as stored.

## What's only tested

- That a whole report is rebuilt exactly from its rows, which type each value needs, and that each report is answered once.
- All the SQL, on a real Postgres: that tables match their layouts, and that a report lands whole and once, through kills, outages and a second worker.
- That no change starts while a batch is on its way, and that other tables keep loading during a slow one.

At run time, each load checks its rows against the catalog once more, and `recover` checks what it rebuilt against a digest of what was submitted.

## The code

`src/worker.stet` runs the tasks, and `src/schedule.stet` decides what they do next. `src/rows.stet` flattens and rebuilds reports, `src/layouts.stet` and `src/values.stet` have the rules for columns, and `src/postgres/` has all the SQL.

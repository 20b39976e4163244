# Notes

## Open questions
- The spec names no database and no way for reports to arrive. The worker loads into Postgres, reads one JSON report from each line of its input, and acknowledges on its output.
- The spec doesn't say how rare a stray field is. A field is a stray until it has been in three different reports, and `--common` changes that.
- Should a stray's earlier values move when it becomes common? They stay in the overflow, so a query on the new column alone misses them.
- Does "exactly" cover how the JSON was laid out? Here it covers every name, type, digit and character, and the order of lists. It doesn't cover spacing, the choice of escapes or the order of an object's members.
- How far does "parks only the affected reports" go? Rule 6 has three exceptions. While eight changes are running, a report that needs a ninth waits. While 256 MB is parked, the input waits. And a batch that meets another worker's change waits whole, with every batch behind it. The alternatives are more connections, parking on disk, and allowing only one worker.
- Should a rejected change fail all the reports that were gathered into it? It does, so while a view stops one column from widening, a report that only needs a new column can fail too. The alternative is to try each column alone, which may rewrite the table several times.
- Should changes give way to a report that has waited long? They don't, so a report with rows for two tables waits for as long as one or the other is always changing. The alternative delays those changes.
- Do any forms use data as names, such as a list for each medicine or a field for each date? Nothing limits a form's tables, and every stray is remembered for good. With 17,000 tables, recovering a report takes 9 s, and with a million strays, a worker needs 500 MB to start. The alternative is to cap both, and leave the rest in the overflow.
- Is it all right to refuse a report that has very long names above very many values? The limit is below. The alternative is to store such a report whole in the overflow.

## Rules that must always hold
1. A column only ever widens. It's never dropped, renamed or narrowed.
2. Every value that a clinic submitted can be recovered exactly from what was stored.
3. No row is sent before its columns are confirmed, or while its table is being changed.
4. Two different field paths never end up in the same column, and no field ends up in one of the loader's own.
5. A report is acknowledged only once all its rows have landed, and sending it again never stores it twice.
6. A table change holds up only the reports that have rows for that table, and a parked report is kept until it's answered.

## Other rules that a user would notice
- A list is a stray too until it's common, and only then gets a child table.
- `null`, `{}` and `[]` always go in the overflow, and don't make a field common. An SQL null just means that the column has no value for that row.
- A number with an exponent, a negative zero, a number of over 16,383 characters and a text with a NUL need a `json` column, since Postgres's other types would alter or reject them.
- A table has at most 300 field columns, so that any row fits in a Postgres page. Further fields go in the overflow.
- A report has rows for at most 1,000 tables, so that Postgres has room for its locks. Its further lists go in the overflow.
- A name keeps only ASCII letters, digits and Devanagari, and is cut to 52 bytes. If it's taken, it gets `_2`, `_3` and so on.
- A report is refused if it repeats a name in an object, has half of a surrogate pair, or nests more than 100 levels. Its id and form have to be strings of 1 to 2,000 bytes with no NUL.
- A report is also refused if writing its id, form and names beside each value would make it 500 times as large. That can't happen unless they come to over 1,000 bytes for some value.
- Blank lines are counted but not answered. A line that isn't a valid report is answered without an id.
- A report's rows are numbered from 0, with each after its parent, and so are the positions in a list. `recover` counts a report as changed if its `_row`, `_parent` or `_position` values no longer agree with that.
- Ids are shared by all forms. Of two different reports with one id, the first to land keeps it, which may be the later line if the earlier was parked. The other may already have caused a table change.
- A change starts only after a batch, so `--gather-for` is in effect rounded up to a whole number of `--batch-every`.
- A batch goes early once 1 MB of reports is queued. The input pauses while 256 MB is unanswered. While it's paused or after it ends, batches and changes don't wait for their timers.
- A report of over about 200 MB may be answered `failed`, since no statement can carry more than 256 MB.
- Up to eight tables change at once. If `SQL_POOL` is under 11, the limit is three less than that, and `load` won't start if it's under 4.
- While the database is down, read-only, or out of disk or memory, the worker keeps trying, and acknowledges nothing. It also keeps trying a batch or a change that runs past the database's `statement_timeout`.
- If the database rejects a change, every report that was parked for that change is answered `failed`.
- If someone removes or narrows a column in the catalog while a worker runs, a report is answered `failed` if it no longer fits, or if it waits for a change that doesn't bring that column back. Restarting the worker accepts the catalog as it is.
- If someone changes a real table so that it would alter or drop a report's rows as they're inserted, as a rounding type or a trigger can, that report is answered `failed`.
- SIGTERM or Ctrl-C ends the input, and the worker finishes the reports that it has taken. It then exits with 1, since there may have been more. Once the input has ended, a signal stops it at once.
- Several workers may share a database, but one's batch may then wait for another's table change. Each counts strays by itself, so one may still put a field in the overflow after another has given it a column.

# Notes

## Open questions
- The spec names no database and no way for reports to arrive. The worker loads into Postgres, reads one JSON report from each line of its input, and acknowledges on its output.
- The spec doesn't say how rare a stray field is. A field is a stray until it has been in three different reports, and `--common` changes that.
- Does "exactly" cover how the JSON was laid out? Here it covers every name, type, digit and character, and the order of lists. It doesn't cover spacing, the choice of escapes or the order of an object's members.

## Rules that must always hold
1. A column only ever widens. It's never dropped, renamed or narrowed.
2. Every value that a clinic submitted can be recovered exactly from what was stored.
3. No row is sent before its columns are confirmed, or while its table is being changed.
4. Two different field paths never end up in the same column.
5. A report is acknowledged only once all its rows have landed, and sending it again never stores it twice.
6. A table change holds up only the reports that have rows for that table.

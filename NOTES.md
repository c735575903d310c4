# Notes

## Open questions about the spec
None.

## Rules that must always hold
1. Work that has a rate matches exactly one row of the import table.
2. That row has the rate that the rules give, to the cent, with discounts and caps applied in their declared order.
3. No row covers a date or a category that has no rate.
4. All the work that has no rate is listed, once.
5. A row's calculation is true of all the work that the row covers.
6. A discount or a cap never raises a rate, takes it below zero, or gives a rate to work that had none.
7. A mistake in the input is refused, with its line, and nothing is written. It never widens or drops a rule.
8. A rule is warned of exactly when the list below says so. Deleting one that's wholly replaced, or starts after the period, changes no work's rate or calculation.
9. Every filled line below the header of an accepted file is one row of its own.
10. A run that exits with 2 has saved nothing.

## Other rules
- The work to price is every listed matter, at every listed seniority and office, on every day of the period.
- A row is for one client, and lists its matters, seniorities and offices by name. There's no wildcard, since one would also match an office or a matter that's added later and has no rate.
- A rate is rounded after each discount, to the nearest cent, with half a cent going up, so that each step can be checked by hand.
- A `set` starts the rate afresh, and a discount or a cap that comes before any `set` does nothing.
- Pieces are joined only if their calculations read the same, sources included.
- A rule's work is what it covers, within the period, that has a rate. A rule gets the first of these warnings that fits it, and no other:
  1. It starts after the period.
  2. It has some work, and all of that is covered by `set`s further down. The warning names the first that covers any.
  3. It names a client, and some of its work is covered by a `set` further down that names none. The warning names the first such `set`.
- Warnings go to standard error, in the order of the file, before anything about unpriced work, and never into a saved result. A refused run gives none. They change no result or exit code, except that one that can't be written gives 3, after both results are out. One can't be written if standard error was redirected to the file of `--out` or `--unpriced`.
- Names match whatever their case and the spaces around them, but accents count. The results spell them as the catalog does. A name can't contain `|`, and `*` is just a name.
- Two clients may each have a matter of the same name.
- A catalog is refused if it lists a name twice, has no client, seniority or office, or has a client with no matter.
- An unknown column is refused, and blank rows are skipped. Only one mistake is reported, which may not be the first in the file.
- A rate has at most two decimal places, and no sign, currency or thousands separator. A discount is from 0% to 100%, with at most four places, and needs its `%`.
- A rate of 0.00 is a rate, so free work gets a row.
- A calculation begins at the last `set`, and leaves out any discount or cap that didn't change the rate.
- Rows are joined by date, then office, seniority and matter, and never across clients. No two that are left could be joined, but another way of cutting might give fewer.
- Rows are in the catalog's order of client, matter, seniority and office, and then by date. `--flat` expands each row where it stands, and doesn't change the list of unpriced work.
- Cells are written as they are, even on standard error, for a program to import. So a spreadsheet may read a name such as `001` or `=A1` as a number or a formula.
- Each file is saved whole or not at all, the table first. After an exit with 3, the list of unpriced work may be an earlier run's. If all the work has a rate, that file is saved with just its header.
- An output can't be one of the inputs, or the other output, even by the shell's redirection, though the two streams may share a file, as after `2>&1`. With `> f 2> f` they overwrite each other, which the tool can't tell from that. The shell empties a file that follows `>` before the tool starts, so the refusal can't save what was in it.

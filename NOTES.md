# Notes

## Open questions about the spec
None.

## Rules that must always hold
1. Work that has a rate matches exactly one row of the import table.
2. That row has the rate that the rules give, to the cent, with the rules applied in their declared order. Its rate and calculation on a day are the same whatever period is asked for.
3. No row covers a date or a category that has no rate.
4. All the work that has no rate is listed, once.
5. A row's calculation is true of all the work that the row covers.
6. A discount, a cap or a freeze never raises a rate or takes it below zero. A freeze never leaves one above its limit, and a raise never lowers one. Only a `set` gives a rate to work that had none.
7. A mistake in the input is refused, with its line unless rule 12 forbids saying so, and nothing is written. It never widens or drops a rule.
8. A rule is warned of exactly when the list below says so. Deleting one that's wholly replaced, or starts after the period, changes no rate or calculation in the period.
9. Every filled line below the header of an accepted file is one row of its own.
10. A run that exits with 2 has saved nothing.
11. A step that's shown as rounded ends at a multiple of its `round_to`.
12. Given a good command line, the program never changes an input. If standard error is redirected to one, it exits with 2, and prints and saves nothing.

## Other rules
- The work to price is every listed matter, at every listed seniority and office, on every day of the period.
- A row is for one client, and lists its matters, seniorities and offices by name. There's no wildcard, since one would also match an office or a matter that's added later and has no rate.
- A rate is rounded once after each discount or raise, so that each step can be checked by hand. It goes from the exact figure to the nearest multiple of `round_to`, or the nearest cent if that's blank, with a half going up. The nearest multiple may be 0.00. A freeze's limit is always rounded to the cent.
- Where rounding would take a discount up or a raise down, the rate stays as it was, even though it isn't a multiple, and the step is left out.
- A `round_to` is written as a rate, and is above zero. Only a discount or a raise may have one. Its step says "to the nearest" whenever the cell is filled, even with 0.01.
- A raise whose rounded rate is past the largest is refused, for any of the catalog's work, on any day, whatever follows it. So deleting a rule that's warned of can get a file refused. A discount is never refused for that, since it leaves the rate as it was.
- A `set` starts the rate afresh, and any other action that comes before any `set` does nothing.
- Pieces are joined only if their calculations read the same, sources included.
- A rule's work is what it covers, within the period, that has a rate. A rule gets the first of these warnings that fits it, and no other:
  1. It starts after the period.
  2. It has some work, and all of that is covered by `set`s further down, and no freeze further down reads it. The warning names the first `set` that covers any. A freeze, whatever its days, reads a rule if, for some matter, seniority and office that both select, the rule covers the `as_of` day and no `set` between them does.
  3. It names a client, and some of its work is covered by a `set` further down that names none. The warning names the first such `set`.
  4. It's a set, a cap or a freeze that names a client, and some of its work is covered by a `raise` further down that names none. The warning names the first such raise, even one of 0% or one that comes after another `set`.
  5. It's a freeze, and some of its work has no base.
  6. It's a freeze, and for the matter, seniority and office of some of its work, a freeze further down covers its `as_of` day. The warning names the first such freeze, even one that changes no rate or ended before the period.
  7. It has a `round_to`, and takes the rate that the rules above give some of its work to 0.00, where a blank `round_to` wouldn't. What follows it doesn't count.
  8. It has a `round_to`, and leaves such a rate as it was, where a blank one wouldn't, even if that would pass the largest rate.
  9. It's a discount or a raise, a rule above it has the same action, amount, `round_to`, names, `from`, `to` and source, and some of its work is covered by no `set` between them. The warning names the nearest such rule. Cells are compared as they're read, but a blank equals only a blank, and not 0.01, 0000-01-01, 9999-12-31 or a list of every name.
- Warnings go to standard error, in the order of the file, before anything about unpriced work, and never into a saved result. A refused run gives none. They change no result or exit code, except that one that can't be written gives 3, after both results are out. One can't be written if standard error was redirected to the file of `--out` or `--unpriced`.
- Names match whatever their case and the spaces around them, but accents count. The results spell them as the catalog does. A name can't contain `|`, and `*` is just a name.
- Two clients may each have a matter of the same name.
- A catalog is refused if it lists a name twice, has no client, seniority or office, or has a client with no matter.
- An unknown column is refused, and blank rows are skipped. Only one mistake is reported, which may not be the first in the file.
- A rate has at most two decimal places, and no sign, currency or thousands separator. The largest is 92233720368547758.07. A percentage is from 0% to 100%, with at most four places, and needs its `%`.
- A freeze whose limit is past the largest rate does nothing. One as of 9999-12-31 is refused, since no day comes after it.
- A rate of 0.00 is a rate, so free work gets a row.
- A calculation begins at the last `set`, and leaves out any later rule that didn't change the rate.
- Rows are joined by date, then office, seniority and matter, and never across clients. No two that are left could be joined, but another way of cutting might give fewer.
- Rows are in the catalog's order of client, matter, seniority and office, and then by date. `--flat` expands each row where it stands, and doesn't change the list of unpriced work.
- Cells are written as they are, even on standard error, for a program to import. So a spreadsheet may read a name such as `001` or `=A1` as a number or a formula.
- Each file is saved whole or not at all, the table first. After an exit with 3, the list of unpriced work may be an earlier run's. If all the work has a rate, that file is saved with just its header.
- An output can't be one of the inputs, or the other output, even by the shell's redirection, though the two streams may share a file, as after `2>&1`. With `> f 2> f` they overwrite each other, which the tool can't tell from that. The shell empties a file that follows `>` before the tool starts, so the refusal can't save what was in it.

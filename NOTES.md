# Notes

## Rules that must always hold
1. Work that has a rate matches exactly one row of the import table. Work that has none is listed once, and no row covers a date or a category that has no rate.
2. A row's rate and calculation are those that the rules give all the work that it covers, to the cent, with the rules applied in their declared order. On any day, they're the same whatever period is asked for.
3. A discount, a cap or a freeze never raises a rate or takes it below zero. A freeze never leaves one above its limit, and a raise never lowers one. Only a `set` gives a rate to work that had none.
4. A step that's shown as rounded ends at a multiple of its `round_to`.
5. A rule is warned of exactly when README.md's table of warnings says so. Deleting one that's wholly replaced, or starts after the period, changes no rate or calculation in the period.
6. A mistake in the input is refused, with its line unless rule 8 forbids saying so, and no result is written. It never widens or drops a rule: every filled line below the header of an accepted file is one row of its own.
7. A run that exits with 2 has saved nothing.
8. Given a good command line, the program never changes an input. If standard error is redirected to one, it exits with 2, and prints and saves nothing.

## Other rules
These are the ones that neither SPEC.md nor README.md gives.

### The input
- Names match whatever their case and the spaces around them, but accents count. The results spell them as the catalog does. A name can't contain `|`, and `*` is just a name.
- A catalog is refused if it lists a name twice, has no client, seniority or office, or has a client with no matter. Two clients may each have a matter of the same name.
- An unknown column is refused, and blank rows are skipped. Only one mistake is reported, which may not be the first in the file.
- A rate has at most two decimal places, and no sign, currency or thousands separator. A percentage has at most four places, and needs its `%`.
- A freeze as of 9999-12-31 is refused, since no day comes after it.

### The largest rate
- A raise that takes any of the catalog's work past the largest rate is refused whatever follows it. A discount that would round past it, or a freeze whose limit is past it, leaves the rate as it was.
- Rounding is said to cancel a raise even where a blank `round_to` would take the rate past the largest.

### The results
- A row is for one client, and lists its matters, seniorities and offices by name. There's no wildcard, since one would also match an office or a matter that's added later and has no rate.
- A rate of 0.00 is a rate, so free work gets a row.
- A calculation begins at the last `set`, and leaves out any later rule that didn't change the rate. A step says "to the nearest" whenever its `round_to` is filled, even with 0.01.
- Rows are joined only if their calculations read the same, sources included. They're joined by date, then office, seniority and matter. Another way of cutting might give fewer.
- Rows are in the catalog's order of client, matter, seniority and office, and then by date. `--flat` expands each row where it stands, and doesn't change the list of unpriced work.
- Cells are written as they are, even on standard error, for a program to import. So a spreadsheet may read a name such as `001` or `=A1` as a number or a formula.
- Each file is saved whole or not at all, the table first. After an exit with 3, the list of unpriced work may be an earlier run's. If all the work has a rate, that file is saved with just its header.

### The warnings
- A firm-wide raise counts as following a client's rule even if it's of 0%, or comes after another `set`.
- A refused run gives no warning. If one can't be written, both results are still written before the run exits with 3.

# Notes

## Open questions about the spec
1. **What can a cell of the import table hold?** The spec doesn't name the billing system. A row is for one client, and lists its matters, seniorities and offices by name, with `|` between names, or has one name in each cell with `--flat`. There's no wildcard, since one would also match an office or a matter that's added later and has no rate.
2. **When is a rate rounded?** After each discount, to the nearest cent, with half a cent going up. So each step of a calculation can be checked by hand. Rounding once at the end could differ by a cent or so.
3. **Does a discount or a cap outlast a later `set`?** No. "Declared order" is taken literally: a `set` starts the rate afresh, and a discount or a cap that comes before any `set` does nothing. So standard rates have to come first in the file, and a cap that must always hold has to come last.
4. **Which pieces are compatible?** Those whose calculations read the same, sources included. Two pieces that reach one rate in different ways stay apart, so that a row's calculation is true of all that it covers.
5. **What is "work"?** Every listed matter, at every listed seniority and office, on every day of the period that's asked for.

## Rules that must always hold
1. Work that has a rate matches exactly one row of the import table.
2. That row has the rate that the rules give, to the cent, with discounts and caps applied in their declared order.
3. No row covers a date or a category that has no rate.
4. All the work that has no rate is listed, once.
5. A row's calculation is true of all the work that the row covers.
6. A discount or a cap never raises a rate, takes it below zero, or gives a rate to work that had none.
7. A mistake in the input is refused, with its line, and nothing is written. It never widens or drops a rule.

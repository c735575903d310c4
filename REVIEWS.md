# Reviews

## 2027-01-08, at 4327ae7: no bug found

### Tried, on the built program
- 6,000 drawn firms against a new model in exact fractions: all five actions, `round_to`, ties, chained freezes, rates near the largest, a leap day, odd names, shuffled columns, byte-order marks and `--flat`. Every rate, calculation, gap, warning and refusal agreed, and no two rows could be joined.
- The edges of `round_to` and of dates, stray quotes, a lone CR, a second header, a rule given twice, a source that reads like a calculation, and the table piped back in as rules.
- Inputs and outputs through links and pipes, full and closed streams, a kill during a save, two runs saving to one file, and the rules replaced during a run. Each saved file was whole or untouched.
- 2,000 clients and 22,000 matters, with twenty years of rounded raises (3 s) or of rate cards (6 s), and under 48 raises and 48 freezes (17 s, for a table of 1.7 GB).

### For the owner to decide
Each of these was seen. They follow the notes, or could fairly have been wanted, but could hurt a user.

1. **Rounding can cancel a term with no warning.** `set 124`, then `discount 1%` with a `round_to` of 5, bills 124.00. That's neither discounted nor round, and its calculation is just `set 124.00`. Likewise 151 plus 2.5% to the nearest 10 stays at 151.00. This is NOTES.md's open question. Should it be warned of?
2. **A mistyped `round_to` can make work free.** 400 less 10% to the nearest `1000`, meant as `10.00`, bills 0.00. With `500`, meant as `5.00`, it bills 400.00. Both exit with 0 and no warning.
3. **A row that's pasted twice counts twice.** `set,800` and two identical rows of `discount,10%` bill 648.00. Only the calculation shows it.
4. **A file that's cut short in a row's last cell is accepted.** If `cap,700` is cut to `cap,70`, the work bills 70.00, with an exit of 0. The only sign is the missing line ending, which a good file may lack too.
5. **One client with thousands of separately priced matters takes gigabytes.** With 8 seniorities by 12 offices of standard rates, ten raises and a cap on each matter, 5,000 matters take 1.4 GB, and 20,000 take 5.7 GB and 10 s, for 1,704 rows. Spread over 2,000 clients, those 20,000 take 47 MB. README.md doesn't mention memory.
6. **Turkish capitals are an exception to "names match whatever their case".** A rule for `IŞIK` is refused if the catalog has `Işık`. A catalog that lists both is accepted as two clients, and a discount for one misses the other. That's Unicode's default. `New York` with and without a no-break space are two names too.
7. **Redirection can spoil a file.** With `> f 2> f`, messages overwrite the start of the table, as NOTES.md says. With `2>> rules.csv`, the refusal is added to the rules file, and with `--unpriced` too, the run isn't refused and its warnings are added.

### What's called proved
In a scratch copy, all 126 claims were still proved with these three slips. The committed program has none of them.
- Emptying the `--out` file with `io.save` just before a clash of outputs is refused. So "a run that exits with 2 has saved nothing" is proved only of the call that saves the results now.
- Dropping the cents of every amount and `round_to`.
- Reading the `office` column as blank, which gives each rule to every office.

## 2027-01-08, at ee210de: no bug found
A second look at the same code, where the review above didn't go. What README.md calls proved wasn't checked again.

### Tried, on the built program
- 3,000 drawn firms, each compared with itself, in periods around 0001, 1970, 2027, February 2100 and 9999. No rate, calculation or gap changed when the period was split in two, the catalog was shuffled or given new names, or all the rules that were warned of as wholly replaced or late were deleted at once. The table's rows, given back as `set`s in any order, gave the same rates and no warning.
- The same firms without `round_to`, against the program as it was before that ticket (f942f76). The results, warnings and exit codes were the same.
- The command line: repeated, empty and misspelled options, bad dates, the longest period, odd file names, a terminal, and other time zones.
- UTF-16, semicolons, NULs, Unicode's line separators, a byte-order mark in mid-file, decomposed accents, and numbers that are oddly written or would wrap around. Each was read as written, or refused with its line.
- Saving to a folder, a missing folder, a hard link to an input and a private file, and a write that fails partway. No input was lost, the private file stayed private, and the failed write left the old table whole.
- 2,000 clients and 22,000 matters, with a raise for each seniority and office in each of twenty years (20 s, for 1.2 GB), 1,000 seniorities (22 s, for 1.1 GB), twelve monthly rate cards (15 s), 100 overlapping groups of clients (5 s), and gaps for every seniority and office (1 s). None took over 90 MB of memory.

### For the owner to decide
Each of these was seen. Those from 2 on exit with 0 and give no warning.

1. **The time grows with the square of the dated rules on the same work.** Take that large firm, with 96 standard rates and 6,000 dated caps, and give one office a `set` for each day, as a daily exchange rate would. One year takes 49 s, and two take 4 minutes for 1.9 million rows, where other rules give as many in 5 s. A `set` for each week of a year takes 3 s. It isn't counted as a bug, since agreed rates don't change daily, but it's one if any firm's do. Rules that have ended cost time too: ten years of old monthly rate cards take a run from 1.6 s to 24 s, for the same table. README.md names only freezes as slow.
2. **Freezes in the wrong order overbill.** Swap the two freezes in README.md's "no more than 3% a year", and Acme pays 824.00 and then 865.20, a rise of 5%, in place of 848.72. README.md does say "earliest first". Should it be warned of when a freeze further down changes the rate on an earlier one's `as_of`?
3. **A year that's mistyped into the past is silent,** though 2072 is warned of. Under `set 800`, a cap of 700 for 2017, meant as 2027, bills 800.00. With raises of 5% in 2026 and 2027, a freeze as of 2016-12-31, meant as 2026-12-31, bills 800.00 in place of 840.00.
4. **A client's cap can be lost in three ways that the warnings leave out.** Each begins with `set 800` and Acme's `cap 700`, and prices 2027.
   - Acme's own `set 900` from 2 January bills 900.00 on all days but one. From 1 January, it's warned of.
   - Even that warning goes if a long-ended freeze is below the `set`, such as Acme's for 2021, since it reads the cap.
   - A raise of 5% that lists every client by name isn't firm-wide, and bills 735.00.
5. **A freeze makes a short discount last.** With `set 800`, Acme's 50% off for December 2026, and below that a freeze of 3% as of 2026-12-31, all of 2027 bills 412.00. README.md's order avoids it.
6. **A thousands separator can pass in a row that's typed by hand.** Under `action,amount,source`, the row `set,1,250` bills 1.00, with 250 as its source.
7. **Names that look alike may be two, and names that differ may be one.** A catalog may list `Acme` with and without a zero-width space, and a discount for one misses the other. A rule for `Weiß` goes to the client `Weiss`, and a catalog that lists both is refused.

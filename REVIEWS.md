# Reviews

## 2027-01-08, at 4327ae7: no bug found

### Tried, on the built program
- 6,000 drawn firms against a new model in exact fractions: all five actions, `round_to`, ties, chained freezes, rates near the largest, a leap day, odd names, shuffled columns, byte-order marks and `--flat`. Every rate, calculation, gap, warning and refusal agreed, and no two rows could be joined.
- The edges of `round_to` and of dates, stray quotes, a lone CR, a second header, a rule given twice, a source that reads like a calculation, and the table piped back in as rules.
- Inputs and outputs through links and pipes, full and closed streams, a kill during a save, two runs saving to one file, and the rules replaced during a run. Each saved file was whole or untouched.
- 2,000 clients and 22,000 matters, with twenty years of rounded raises (3 s) or of rate cards (6 s), and under 48 raises and 48 freezes (17 s, for a table of 1.7 GB).

### For the owner to decide
Each of these was seen. They follow the notes, or could fairly have been wanted, but could hurt a user.

1. **Rounding can cancel a term with no warning.** `set 124`, then `discount 1%` with a `round_to` of 5, bills 124.00. That's neither discounted nor round, and its calculation is just `set 124.00`. Likewise 151 plus 2.5% to the nearest 10 stays at 151.00. This is NOTES.md's open question. Should it be warned of?
2. **A mistyped `round_to` can make work free.** 400 less 10% to the nearest `1000`, meant as `10.00`, bills 0.00. With `500`, meant as `5.00`, it bills 400.00. Both exit with 0 and no warning.
3. **A row that's pasted twice counts twice.** `set,800` and two identical rows of `discount,10%` bill 648.00. Only the calculation shows it.
4. **A file that's cut short in a row's last cell is accepted.** If `cap,700` is cut to `cap,70`, the work bills 70.00, with an exit of 0. The only sign is the missing line ending, which a good file may lack too.
5. **One client with thousands of separately priced matters takes gigabytes.** With 8 seniorities by 12 offices of standard rates, ten raises and a cap on each matter, 5,000 matters take 1.4 GB, and 20,000 take 5.7 GB and 10 s, for 1,704 rows. Spread over 2,000 clients, those 20,000 take 47 MB. README.md doesn't mention memory.
6. **Turkish capitals are an exception to "names match whatever their case".** A rule for `IŞIK` is refused if the catalog has `Işık`. A catalog that lists both is accepted as two clients, and a discount for one misses the other. That's Unicode's default. `New York` with and without a no-break space are two names too.
7. **Redirection can spoil a file.** With `> f 2> f`, messages overwrite the start of the table, as NOTES.md says. With `2>> rules.csv`, the refusal is added to the rules file, and with `--unpriced` too, the run isn't refused and its warnings are added.

### What's called proved
In a scratch copy, all 126 claims were still proved with these three slips. The committed program has none of them.
- Emptying the `--out` file with `io.save` just before a clash of outputs is refused. So "a run that exits with 2 has saved nothing" is proved only of the call that saves the results now.
- Dropping the cents of every amount and `round_to`.
- Reading the `office` column as blank, which gives each rule to every office.

# rate-rows

rate-rows is a command for a law firm's billing staff. Their agreements are full of exceptions by client, matter, seniority, office and date, but their billing system only accepts rows that never overlap. It turns the agreements into a table of such rows, each with its hourly rate and its calculation, and lists any work that's left without a rate.

It's proved that work which has a rate gets exactly one row, with the rate that the rules give it, to the cent. Reading the files as CSV, and spelling out and saving the results, are only tested. [The last section](#whats-proved-and-whats-tested) says just what's covered.

## Running it
Give it a catalog of the firm's names, a file of rules, and the period to price. These commands, run in this folder, build the program and price the example for 2027:

    stet build -o tmp/rate-rows
    tmp/rate-rows example/catalog.csv example/rules.csv --from 2027-01-01 --to 2027-12-31

That prints [the table](example/table.csv), and lists [the unpriced work](example/unpriced.csv) on standard error. It exits with 1, because nobody gave Paris associates a rate for January. The table begins:

    client,matter,seniority,office,from,to,rate,calculation
    Acme,Merger,Partner,London|Paris,2027-01-01,2027-06-30,720.00,set 800.00 (Standard); less 10% = 720.00 (Acme letter)

| Option | What it does |
|-|-|
| `--from DATE`, `--to DATE` | The first and last day to price. Both are required. |
| `--out FILE` | Saves the table, in place of printing it. |
| `--unpriced FILE` | Saves the work that has no rate, in place of listing it. |
| `--flat` | Puts just one name in each cell of the table, for a system that can't take `London\|Paris`. |

It exits with 0 if all the work has a rate, 1 if some has none (the table is still written), 2 for a mistake in the input, and 3 if a result or a warning couldn't be written. A run that exits with 2 has saved nothing.

## The input
Both files are CSV in UTF-8, with a header, and their columns may be in any order. A quoted cell may hold commas and doubled quotes, but **no cell may hold a line break** (LF or CR), since two stray quotes could then swallow the rows between them. Such a row is refused, at the line where it begins.

**[The catalog](example/catalog.csv)** lists the names, in the columns `kind`, `name` and `client`. The kind is `client`, `matter`, `seniority` or `office`, and only a matter fills in `client`. The work to price is every matter, at every seniority and office, on every day of the period.

    kind,name,client
    seniority,Partner,
    office,London,
    client,Acme,
    matter,Merger,Acme

**[The rules](example/rules.csv)** apply from top to bottom, so put the standard rates first.

    action,amount,client,matter,seniority,office,from,to,source
    set,800,,,Partner,,,,Standard
    discount,10%,Acme,,,,,,Acme letter
    cap,700,Acme,Merger,,,2027-07-01,,Merger addendum

| Column | What it holds |
|-|-|
| `action` | `set` replaces the rate, along with all that came before it. `discount` takes a percentage off and `raise` adds one, and both round to the cent, or to `round_to`, with a half going up. `cap` lowers a rate that's above it, and `freeze` caps it by an earlier day's rate. Only `set` does anything to work that has no rate yet. |
| `amount` | A rate such as `450` or `1250.50`, or for a discount, a raise or a freeze, a percentage from 0% to 100%, such as `12.5%`. |
| `client`, `matter`, `seniority`, `office` | Names from the catalog, with `\|` between them, or blank for all. A rule that names a matter has to name just one client. |
| `from`, `to` | The rule's first and last day, as YYYY-MM-DD, or blank for no limit. |
| `as_of` | The day that a freeze takes its base from. Every freeze needs one, and no other rule may have one. |
| `round_to` | An amount above zero, written as a rate, such as `5` or `0.25`, or blank for the cent. Only a discount or a raise may have one. |
| `source` | Any text, such as the agreement's name. It's shown in the calculation. |

Only the first two columns are required. [NOTES.md](NOTES.md) has the finer points.

## Round rates
With `round_to`, a discount or a raise gives the multiple of that amount that's nearest to the exact figure, which may be 0.00. It's rounded just once, and not to the cent first. Later rules, and a freeze's base, start from the rounded rate.

    action,amount,round_to,source
    set,785,,Standard
    raise,4.5%,5,Review

That reads:

    set 785.00 (Standard); plus 4.5% to the nearest 5.00 = 820.00 (Review)

**Rounding never makes a discount raise a rate, or a raise lower one.** 784.00 less 0.1% is nearest to 785.00, so the rate stays at 784.00, the calculation leaves that step out, and the rule is [warned of](#warnings). So a raise of 0% only rounds up, and a discount of 0% only rounds down.

## Raises and freezes
A freeze's **base** is the rate that the rules above it, earlier freezes included, give the same matter, seniority and office on its `as_of` day, even outside the period. It acts as a cap at the base plus its amount, rounded to the cent. Where there's no base, it does nothing. It covers only days after `as_of`, so a blank `from` means the next day, and a `from` or `to` that isn't after it is refused.

**Put the standard rates and all the firm's raises first, then a client's freezes, earliest first, and then its discount.** When next year's raise comes, add it above the clients' rules, or it goes on top of their frozen rates.

**"2026 rates, less 10%",** for 2027 and 2028:

    action,amount,client,from,to,as_of
    set,800,,,,
    raise,5%,,2027-01-01,,
    raise,5%,,2028-01-01,,
    freeze,0%,Acme,,2028-12-31,2026-12-31
    discount,10%,Acme,2027-01-01,2028-12-31,

Acme pays 720.00 in both years. Above the freeze, the discount would come off the raised rate, and give 756.00 in 2027. As it is, that year reads:

    set 800.00; plus 5% = 840.00; frozen at 800.00 as of 2026-12-31; less 10% = 720.00

**"No more than 3% a year",** for 2027 and 2028, takes a freeze for each year:

    action,amount,client,from,to,as_of
    set,800,,,,
    raise,5%,,2027-01-01,,
    raise,5%,,2028-01-01,,
    freeze,3%,Acme,,2027-12-31,2026-12-31
    freeze,3%,Acme,,2028-12-31,2027-12-31

Each needs its `to`, or the first would hold 2028 at 824.00 too. The two years read:

    set 800.00; plus 5% = 840.00; frozen at 800.00 as of 2026-12-31 plus 3% = 824.00
    set 800.00; plus 5% = 840.00; plus 5% = 882.00; frozen at 824.00 as of 2027-12-31 plus 3% = 848.72

A raise whose rounded rate is past 92233720368547758.07, the largest that `set` accepts, is refused, even on a day outside the period.

## Warnings
A rule that looks lost gets one line on standard error, in the order of the file and before anything about unpriced work. **Read these before you import the table,** since they change neither it nor the exit code.

    rate-rows: rules.csv:2: warning: wholly replaced, first by the set on line 3

A rule's work is what it covers, within the period, that has a rate. It gets the first of these that fits.

| Warning | What it means | What to do |
|-|-|-|
| `starts after the period` | Its first day is after `--to`. | Check the date, such as 2072 for 2027. If it really starts later, leave it. |
| `wholly replaced, first by the set on line N` | All its work is covered by `set`s further down, and no freeze reads it. N is the first that covers any. | If the term still holds, move it below all those `set`s. If not, delete it, which changes no rate in this period. |
| `partly replaced by the firm-wide set on line N` | It names a client, and some of its work is covered by a `set` further down whose client is blank. N is the first of those. | If the client's term should outlast the new standard rate, move that `set` above it. If not, narrow the rule's dates or names to the work that it's still for. |
| `followed by the firm-wide raise on line N` | It's a set, a cap or a freeze that names a client, and some of its work is covered by a `raise` further down whose client is blank. N is the first of those. | If the client's term should hold against the raise, move the raise above it. If the client's rate should rise too, leave it. |
| `no rate to freeze on DATE` | It's a freeze, and some of its work has no base, so that work isn't held. DATE is its `as_of`. | Check the date, and that a `set` above the freeze covers that day for all its work. |
| `belongs below the freeze on line N` | It's a freeze, and for the matter, seniority and office of some of its work, a freeze further down covers its `as_of` day, so its base leaves that freeze out. N is the first of those, even one that changes no rate or has ended. | Move it below line N, so that the freezes are in order of `as_of`, earliest first. |
| `rounding makes some work free` | It has a `round_to`, and takes the rate that the rules above give some of its work to 0.00, where a blank `round_to` wouldn't. What follows it doesn't count. | Check the `round_to`, such as `1000` for `10.00`, and make it smaller or blank. If the work should be free, say so with a `set` of 0. |
| `rounding cancels it for some work` | It has a `round_to`, and leaves such a rate as it was, where a blank `round_to` wouldn't. | If the term should count for that work, give it a smaller `round_to` or none, in a row of its own if need be. If the round rates matter more, leave it. |
| `repeats line N` | It's a discount or a raise, a rule above it has the same action, amount, `round_to`, names, `from`, `to` and source, and some of its work is covered by no `set` between them. N is the nearest such rule. | If it was pasted twice, delete it. If it's only for the work of a `set` between them, narrow it to that. If both terms were agreed, give each its own source. |

A freeze further down, whatever its days, reads a rule if, for some matter, seniority and office that both select, the rule covers the `as_of` day and no `set` between them does. So last year's rates aren't called wholly replaced while a freeze needs them.

A repeat's cells are compared as they're read, so `10%` is `10.0%`, and `A|B` is `b|a`. A blank equals only a blank, and not 0.01, 0000-01-01, 9999-12-31 or a list of every name. Sources have to match exactly, apart from the spaces around them.

Nothing else is warned of, such as a rule that ended before `--from`, a cap that the rate never reaches, or a client's discount that gives way on one of several matters to that client's own `set`.

## When files clash
**An output can't be one of the inputs, or the other output,** however they're spelled or linked, and even by the shell's redirection. Such a run exits with 2. The shell empties a file that follows `>` or `2>` before the tool starts, so the refusal can't save what was in it.

The two streams may share a file, as they do after `2>&1`. With `> f 2> f` they overwrite each other, which the tool can't tell from that.

Three clashes of `--out` and `--unpriced` can't be told while the file isn't there yet: names that the disk takes for one, such as `n.csv` and `N.csv` where it ignores case; a folder that's mounted in two places; and a link that's made during the run. Then the table is saved, the unpriced work isn't, and the run exits with 3.

**If standard error is redirected to the catalog or the rules, by any name, the run is refused silently,** since any message would spoil that file. So after `2>> rules.csv`, it exits with 2, and prints and saves nothing, even if an input has a mistake. Pipes and terminals don't count. A mistake in the command line itself is still reported there.

Warnings never go into the files of `--out` and `--unpriced`. If standard error was redirected to one of those, a run that has a warning exits with 3.

## Limits
- **A mistyped year, amount or `round_to` that's still valid may pass with no warning,** such as a cap for 2017 that was meant for 2027, or one of 70 for 700.
- **Names that look alike may differ by an invisible character,** such as a zero-width space. If the catalog lists both, a rule for one misses the other.
- **The time grows in step with the number of clients, matters, seniorities or offices,** even if each matter has its own `as_of`, or is under sixty freezes. A firm with 2,000 clients, 22,000 matters, 8 seniorities, 12 offices and 8,300 rules takes from one and a half to three seconds, depending on the machine, and gives 415,000 rows.
- **Many dated rules on the same work are slow, even those that have ended.** The time grows with their square. With 2,000 clients, a year of weekly `set`s for one office takes seconds, and a year of daily ones a minute or so. It also grows with the square of the freezes on the same work: 48 that each cover all of that large firm make it take about five times as long.
- **Memory goes by the size of the inputs, the unpriced work and the largest client's rows.** One client whose 10,000 matters each have their own cap, among twenty amounts, takes about 35 MB at 8 seniorities and 12 offices. Caps that each have their own source can't be joined, so they give far more rows, and can still take gigabytes.

## What's proved, and what's tested
The proofs begin once the two files have been split into cells, and stop before the results are spelled out as text. They're about runs that finish, so they don't rule out a crash.

**Proved of any files that are accepted** (src/catalog.stet, src/rule_file.stet):
- The catalog has each row's name under its kind, each matter under its client, and no other names.
- Each row of the rules becomes one rule, in its place, with its action and source, and just the names and days that it lists. None has an unknown name or action.
- Each rule has its row's amount and any `round_to`. Reading their digits is only tested.
- Every freeze has its row's `as_of`, and covers only later days. No other row has an `as_of`.
- A `round_to` is above zero, and only a discount or a raise has one.
- A rule for one client's matter never reaches another client.

**Proved of any run that writes its results,** for all of the catalog's work in the period, with or without `--flat` (src/main.stet, src/export.stet):
- Work that has a rate matches exactly one row.
- That row has the rate that the rules give, to the cent, with all five actions in their declared order. Its calculation has the steps that the rules give, each freeze's base included. Neither depends on the period.
- No row covers a date or a category that has no rate, or that wasn't asked for.
- Work that has no rate is on exactly one line of the unpriced list, and no other work is on any.
- It exits with 0 only if all the work is in the table.

**Proved of the arithmetic** (src/rates.stet, src/rules.stet, src/overflow.stet):
- A discount, a cap or a freeze never raises a rate or takes it below zero, and a raise never lowers one. None of them gives a rate to work that had none.
- Where it has a base, a freeze never leaves a rate above its limit, though a later `raise` or `set` can take it there.
- A calculation cites only rules that apply to the work, and begins with a `set`. A cap or a freeze that it shows takes the rate to that rule's limit.
- A discount or a raise that changes a rate takes it to the multiple of `round_to` that's nearest to the exact figure, with a half going up. With no `round_to`, that's the nearest cent.
- If a discount or a raise leaves a rate as it was, that rate is within half the `round_to` of the exact figure, but may not be a multiple of it.
- No result is written if a raise takes any of the catalog's rates past the largest. No other file is refused for that reason, and the line that's named is such a raise.

**Proved of the warnings that are found** (src/warnings.stet):
- Each rule gets just the warning that the list above gives it, with the right N, or none. They're in the order of the file. That two spellings of an amount are read alike, and so make a repeat, is only tested.
- Deleting a rule that's warned of as wholly replaced, or as starting after the period, changes no rate or calculation in the period. It may change other periods' rates, or let a raise pass the largest rate, so that the file is refused.

**A run that exits with 2 has saved nothing.** It's proved that the tool changes no file until both inputs have been accepted, and never exits with 2 once it has begun to write a result. That it leaves the files alone when it refuses an output, for being an input or the other output, is only tested. The shell's `>` empties its file even if the run is refused, so use `--out` to keep the last table.

**The rest is only tested:**
- Reading the command line, splitting the files into rows and cells, matching each cell to its column, and handing the rows to the proved code.
- That good files are accepted, that other mistakes such as stray quotes and line breaks are refused, that each filled line is one row, and that a refusal or a warning counts lines rightly. src/rule_file.tests and src/sheet.tests try these on drawn files.
- Spelling out each line's names, dates, rate and calculation as CSV, that the header is the only other line, and that `--flat` leaves one name in each cell. test/lookup.py checks the built program's rates, calculations and unpriced work against a separate model of the rules.
- Wording and printing the warnings. test/lookup.py checks each whole line against its model.
- Saving the files, and the other exit codes. test/places.py checks that a result doesn't replace an input or the other result, and that two spellings of one new file are refused.
- That no input is changed, and that a run whose standard error is an input is refused silently. test/places.py tries that through links, and with mistaken and missing files.
- The order of the rows, and that no two are left that could be joined.
- That the time grows in step with the names, which test/scale.py checks, and that the client with 10,000 caps takes under 200 MB, which test/memory.py checks.

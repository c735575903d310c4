// These tests run the real main on a simulated machine.
import server/scenarios {
  CommandResult, check_all_or_nothing, check_concurrent, read_file, run_command, start_command,
  write_file,
}

const example_catalog: Str = embed "../example/catalog.csv"
const example_rules: Str = embed "../example/rules.csv"
const example_table: Str = embed "../example/table.csv"
const example_gaps: Str = embed "../example/unpriced.csv"

const whole_year = "catalog.csv rules.csv --from 2027-01-01 --to 2027-12-31"

fn with_example(scene: fn()) {
  files = [("catalog.csv", example_catalog), ("rules.csv", example_rules)]
  scenarios.run(main, autostart: false, files: files.map(x => (x.0, x.1.bytes)), scene)
}

// The example's firm, with just Acme and London.
fn with_acme(rules: Str, scene: fn()) {
  with_example(() => {
    just_acme = example_catalog.cut_text("client,\"Birch").0
    write_file("catalog.csv", just_acme.replace("office,Paris,\n", ""))
    write_file("rules.csv", rules)
    scene()
  })
}

fn table_of(rows: Str) -> Text {
  "client,matter,seniority,office,from,to,rate,calculation\n{rows}\n"
}

fn refused(message: Str) -> CommandResult {
  CommandResult { exit_code: 2, stderr: "rate-rows: {message}\n" }
}

// A run that prices all the work, and gives one warning.
fn warned(line: Int, message: Str, rows: Str) -> CommandResult {
  stderr = "rate-rows: rules.csv:{line}: warning: {message}\n"
  CommandResult { stdout: table_of(rows), stderr }
}

test "prints the table, and lists the work that has no rate" with scenarios {
  with_example(() => {
    stderr = "rate-rows: this work has no rate:\n{example_gaps}"
    expect run_command(whole_year) == CommandResult { exit_code: 1, stdout: example_table, stderr }
  })
}

test "exits with 0 if all the work has a rate" with scenarios {
  with_example(() => {
    write_file("rules.csv", "action,amount\nset,500\n")
    expect run_command("catalog.csv rules.csv --from 2028-02-29 --to 2028-02-29").stdout == """
      client,matter,seniority,office,from,to,rate,calculation
      Acme,Merger|Patents,Partner|Associate,London|Paris,2028-02-29,2028-02-29,500.00,set 500.00
      "Birch, Inc.",Lease,Partner|Associate,London|Paris,2028-02-29,2028-02-29,500.00,set 500.00

      """
    result = run_command(whole_year)
    expect result.exit_code == 0 and result.stderr == ""
  })
}

test "--flat gives each combination of names its own row" with scenarios {
  with_example(() => {
    write_file("rules.csv", "action,amount,client,office\nset,5,Acme,Paris\n")
    expect run_command("{whole_year} --flat").stdout == """
      client,matter,seniority,office,from,to,rate,calculation
      Acme,Merger,Partner,Paris,2027-01-01,2027-12-31,5.00,set 5.00
      Acme,Merger,Associate,Paris,2027-01-01,2027-12-31,5.00,set 5.00
      Acme,Patents,Partner,Paris,2027-01-01,2027-12-31,5.00,set 5.00
      Acme,Patents,Associate,Paris,2027-01-01,2027-12-31,5.00,set 5.00

      """
  })
}

test "a mistake is reported with its file and line, and nothing is printed" with scenarios {
  with_example(() => {
    write_file("rules.csv", example_rules + "cap,1,Acne,,,,,,\n")
    expect run_command(whole_year) == refused(`rules.csv:7: unknown client "Acne"`)
    write_file("catalog.csv", "")
    expect run_command(whole_year) == refused("catalog.csv: the file is empty")
  })
}

test "stray quotes don't swallow a rule that's short of cells and misspelled" with scenarios {
  with_example(() => {
    write_file(
      "rules.csv",
      """
        action,amount,source
        set,800,Standard
        discount,10%,"
        capp,700"

        """,
    )
    result = run_command(whole_year)
    expect result.exit_code == 2 and result.stdout == ""
    expect result.stderr.starts_with("rate-rows: rules.csv:3: ")
    expect result.stderr.contains("line break")
  })
}

const not_utf8 = "this line isn't UTF-8: save the file as CSV UTF-8"

test "an accent that was saved as Windows-1252 is reported with its line" with scenarios {
  with_example(() => {
    write_file("catalog.csv", concat([example_catalog, "office,Z", [0xfc], "rich,\n"]))
    expect run_command(whole_year) == refused("catalog.csv:11: {not_utf8}")
  })
}

test "a bad command line is refused" with scenarios {
  with_example(() => {
    expect run_command("x {whole_year.trim_prefix("catalog.csv ")}")
      == refused("x: no such file or folder")
    backwards = run_command("catalog.csv rules.csv --from 2027-01-02 --to 2027-01-01")
    expect backwards.exit_code == 2 and backwards.stderr.contains("--to is before --from")
    expect run_command("catalog.csv rules.csv").exit_code == 2
    expect run_command("--help").stdout.contains("usage")
  })
}

const saving = "{whole_year} --out table.csv --unpriced gaps.csv"

test "saves both files, and empties the list once all the work has a rate" with scenarios {
  with_example(() => {
    expect run_command(saving)
      == CommandResult { exit_code: 1, stderr: "rate-rows: some work has no rate: see gaps.csv\n" }
    expect read_file("table.csv") == example_table and read_file("gaps.csv") == example_gaps

    write_file("rules.csv", "action,amount\nset,500\n")
    expect run_command(saving) == CommandResult {}
    expect read_file("gaps.csv") == "client,matter,seniority,office,from,to\n"
  })
}

test "the printed results are the saved ones, whatever the names have in them" with scenarios {
  with_example(() => {
    write_file(
      "catalog.csv",
      example_catalog + "client,\"C\u{7},D\",\nmatter,E\u{200f}F,\"C\u{7},D\"\n",
    )
    expect run_command(saving).exit_code == 1
    printed = run_command(whole_year)
    expect read_file("table.csv") == printed.stdout
    expect read_file("gaps.csv")
      == printed.stderr.trim_prefix("rate-rows: this work has no rate:\n")
  })
}

test "a mistake in the input leaves the earlier results alone" with scenarios {
  with_example(() => {
    _ = run_command(saving)
    write_file("rules.csv", "action,amount\nset,500\ncap,\n")
    expect run_command(saving).exit_code == 2
    expect read_file("table.csv") == example_table and read_file("gaps.csv") == example_gaps
  })
}

test "an input is never overwritten" with scenarios {
  option = each("--out", "--unpriced")
  input = each("catalog.csv", "rules.csv")
  with_example(() => {
    expect run_command("{whole_year} {option} ./{input}")
      == refused("{input} is an input, so it can't be an output")
    expect read_file("catalog.csv") == example_catalog and read_file("rules.csv") == example_rules
  })
}

test "the unpriced work never replaces the table" with scenarios {
  with_example(() => {
    same = refused("--out and --unpriced are the same file")
    expect run_command("{whole_year} --out t --unpriced t") == same and read_file("t") is none
    expect run_command("{whole_year} --out t --unpriced ./t") == same and read_file("t") is none
  })
}

test "exits with 3 if a file can't be written" with scenarios {
  option = each("--out", "--unpriced")
  with_example(() => {
    expect run_command("{whole_year} {option} nowhere/t").exit_code == 3
  })
}

const late_rule = "discount,10%,Acme,,,,2072-01-01,,\n"
const late_warning = "rate-rows: rules.csv:7: warning: starts after the period\n"

test "a warning comes before the unpriced work, and changes no result" with scenarios {
  options = each("", " --flat", " --out t", " --unpriced u", " --out t --unpriced u")
  with_example(() => {
    quiet = run_command(whole_year + options)
    saved = (read_file("t"), read_file("u"))
    write_file("rules.csv", example_rules + late_rule)
    expect run_command(whole_year + options)
      == CommandResult { ..quiet, stderr: late_warning + quiet.stderr }
    expect (read_file("t"), read_file("u")) == saved
  })
}

test "a warning names the file as it was given, and counts blank lines" with scenarios {
  with_example(() => {
    write_file(
      "rules.csv",
      "\naction,amount,from\r\nset,5,\r\n,,\n\ncap,4,2028-01-01\ncap,3,2027-12-31",
    )
    result = run_command(whole_year.replace("rules.csv", "./rules.csv"))
    expect result.exit_code == 0
    expect result.stderr == "rate-rows: ./rules.csv:6: warning: starts after the period\n"
  })
}

test "each warning is a line of its own, in the order of the file" with scenarios {
  with_example(() => {
    write_file(
      "rules.csv",
      """
        action,amount,client,from
        cap,700,Acme,
        set,800,,
        cap,600,Acme,2072-01-01
        discount,10%,Acme,
        set,840,,2027-04-01
        """,
    )
    result = run_command(whole_year)
    expect result.exit_code == 0
    expect result.stderr == """
      rate-rows: rules.csv:2: warning: wholly replaced, first by the set on line 3
      rate-rows: rules.csv:4: warning: starts after the period
      rate-rows: rules.csv:5: warning: partly replaced by the firm-wide set on line 6

      """
  })
}

test "a rule that's warned of still applies in its declared order" with scenarios {
  (rules, exit_code, rows) = each(
    (
      "action,amount,client,seniority\ncap,700,Acme,\n\nset,800,Acme,Partner\nset,400,,Associate\n",
      0,
      """
        Acme,Merger|Patents,Partner,London,2027-01-01,2027-12-31,800.00,set 800.00
        Acme,Merger|Patents,Associate,London,2027-01-01,2027-12-31,400.00,set 400.00
        """,
    ),
    (
      "action,amount,client,from\nset,800,,\ndiscount,10%,Acme,2072-01-01\n",
      0,
      "Acme,Merger|Patents,Partner|Associate,London,2027-01-01,2027-12-31,800.00,set 800.00",
    ),
    (
      """
        action,amount,client,matter,from,to
        set,800,,,,
        discount,10%,Acme,,,
        set,500,Acme,Patents,,2027-03-31
        set,840,,,2027-04-01,
        """,
      0,
      """
        Acme,Merger,Partner|Associate,London,2027-01-01,2027-03-31,720.00,set 800.00; less 10% = 720.00
        Acme,Merger|Patents,Partner|Associate,London,2027-04-01,2027-12-31,840.00,set 840.00
        Acme,Patents,Partner|Associate,London,2027-01-01,2027-03-31,500.00,set 500.00
        """,
    ),
    (
      "action,amount,seniority\ncap,700,\nset,800,Partner\n",
      1,
      "Acme,Merger|Patents,Partner,London,2027-01-01,2027-12-31,800.00,set 800.00",
    ),
  )

  with_acme(rules, () => {
    result = run_command(whole_year)
    expect result.exit_code == exit_code and result.stderr.count(": warning: ") == 1
    expect result.stdout == table_of(rows)
  })
}

test "a refused run gives no warning" with scenarios {
  with_example(() => {
    write_file("rules.csv", example_rules + late_rule)
    expect run_command("{whole_year} --out t --unpriced ./t")
      == refused("--out and --unpriced are the same file")
    write_file("rules.csv", example_rules + late_rule + "cap,1,Acne,,,,,,\n")
    expect run_command(whole_year) == refused(`rules.csv:8: unknown client "Acne"`)
  })
}

test "a matter can have last year's rates, less 10%" with scenarios {
  rules = """
    action,amount,client,matter,seniority,from,as_of,source
    set,800,,,Partner,,,Standard
    set,400.10,,,Associate,,,Standard
    raise,5%,,,,2027-01-01,,Review
    freeze,0%,Acme,Merger,,,2026-12-31,Addendum
    discount,10%,Acme,,,,,Letter
    """
  rows = """
    Acme,Merger,Partner,London,2027-01-01,2027-12-31,720.00,set 800.00 (Standard); plus 5% = 840.00 (Review); frozen at 800.00 as of 2026-12-31 (Addendum); less 10% = 720.00 (Letter)
    Acme,Merger,Associate,London,2027-01-01,2027-12-31,360.09,set 400.10 (Standard); plus 5% = 420.11 (Review); frozen at 400.10 as of 2026-12-31 (Addendum); less 10% = 360.09 (Letter)
    Acme,Patents,Partner,London,2027-01-01,2027-12-31,756.00,set 800.00 (Standard); plus 5% = 840.00 (Review); less 10% = 756.00 (Letter)
    Acme,Patents,Associate,London,2027-01-01,2027-12-31,378.10,set 400.10 (Standard); plus 5% = 420.11 (Review); less 10% = 378.10 (Letter)
    """
  with_acme(rules, () => {
    result = run_command(whole_year)
    expect result.exit_code == 0 and result.stdout == table_of(rows)
  })
}

test "each year's freeze builds on the one before" with scenarios {
  rules = """
    action,amount,client,from,to,as_of
    set,800,,,,
    raise,5%,,2027-01-01,,
    raise,5%,,2028-04-01,,
    freeze,3%,Acme,,2027-12-31,2026-12-31
    freeze,3.00%,Acme,,2028-12-31,2027-12-31
    """
  rows = """
    Acme,Merger|Patents,Partner|Associate,London,2027-07-01,2027-12-31,824.00,set 800.00; plus 5% = 840.00; frozen at 800.00 as of 2026-12-31 plus 3% = 824.00
    Acme,Merger|Patents,Partner|Associate,London,2028-01-01,2028-03-31,840.00,set 800.00; plus 5% = 840.00
    Acme,Merger|Patents,Partner|Associate,London,2028-04-01,2028-12-31,848.72,set 800.00; plus 5% = 840.00; plus 5% = 882.00; frozen at 824.00 as of 2027-12-31 plus 3% = 848.72
    Acme,Merger|Patents,Partner|Associate,London,2029-01-01,2029-01-31,882.00,set 800.00; plus 5% = 840.00; plus 5% = 882.00
    """
  with_acme(rules, () => {
    result = run_command("catalog.csv rules.csv --from 2027-07-01 --to 2029-01-31")
    expect result.exit_code == 0 and result.stdout == table_of(rows)
  })
}

test "freezes in the wrong order are warned of" with scenarios {
  rules = """
    action,amount,client,from,to,as_of
    set,800,,,,
    raise,5%,,2027-01-01,,
    raise,5%,,2028-01-01,,
    freeze,3%,Acme,,2028-12-31,2027-12-31
    freeze,3%,Acme,,2027-12-31,2026-12-31
    """
  rows = """
    Acme,Merger|Patents,Partner|Associate,London,2028-01-01,2028-12-31,865.20,set 800.00; plus 5% = 840.00; plus 5% = 882.00; frozen at 840.00 as of 2027-12-31 plus 3% = 865.20
    """
  with_acme(rules, () => {
    expect run_command("catalog.csv rules.csv --from 2028-01-01 --to 2028-12-31")
      == warned(5, "belongs below the freeze on line 6", rows)
  })
}

test "a freeze is out of order only with one that covers its names and its as_of" with scenarios {
  rules = """
    action,amount,client,matter,to,as_of
    set,800,,,,
    freeze,3%,Acme,Merger,,2027-12-31
    freeze,3%,Acme,Patents,2027-12-31,2026-12-31
    freeze,5%,Acme,Merger,,2027-12-31
    freeze,3%,Acme,Merger,2027-12-31,2027-12-30
    """
  rows = "Acme,Merger|Patents,Partner|Associate,London,2028-01-01,2028-12-31,800.00,set 800.00"
  stderr = """
    rate-rows: rules.csv:3: warning: belongs below the freeze on line 6
    rate-rows: rules.csv:5: warning: belongs below the freeze on line 6

    """
  with_acme(rules, () => {
    expect run_command("catalog.csv rules.csv --from 2028-01-01 --to 2028-12-31")
      == CommandResult { stdout: table_of(rows), stderr }
  })
}

test "a replaced rule still gives a freeze its base" with scenarios {
  rules = """
    action,amount,client,matter,seniority,from,to,as_of
    set,800,Acme,,,,,
    cap,700,Acme,Patents,Associate,,2026-06-30,
    set,900,,,,2027-01-01,,
    freeze,0%,Acme,,,2027-01-01,,2026-06-30
    discount,50%,Acme,,,,2026-12-31,
    """
  rows = """
    Acme,Merger,Partner,London,2027-01-01,2027-12-31,800.00,set 900.00; frozen at 800.00 as of 2026-06-30
    Acme,Merger,Associate,London,2027-01-01,2027-12-31,800.00,set 900.00; frozen at 800.00 as of 2026-06-30
    Acme,Patents,Partner,London,2027-01-01,2027-12-31,800.00,set 900.00; frozen at 800.00 as of 2026-06-30
    Acme,Patents,Associate,London,2027-01-01,2027-12-31,700.00,set 900.00; frozen at 700.00 as of 2026-06-30
    """
  with_acme(rules, () => {
    result = run_command("{whole_year} --flat")
    expect result.exit_code == 0 and result.stdout == table_of(rows)
    expect result.stderr
      == "rate-rows: rules.csv:2: warning: partly replaced by the firm-wide set on line 4\n"
  })
}

test "a freeze leaves work that has no base as it was" with scenarios {
  rules = """
    action,amount,seniority,from,to,as_of
    set,800,Partner,,2027-06-30,
    set,400,Associate,2027-02-01,,
    raise,10%,,2027-01-01,,
    freeze,0%,,,,2026-12-31
    """
  rows = """
    Acme,Merger|Patents,Partner,London,2027-01-01,2027-06-30,800.00,set 800.00; plus 10% = 880.00; frozen at 800.00 as of 2026-12-31
    Acme,Merger|Patents,Associate,London,2027-02-01,2027-12-31,440.00,set 400.00; plus 10% = 440.00
    """
  with_acme(rules, () => {
    result = run_command(whole_year)
    expect result.exit_code == 1 and result.stdout == table_of(rows)
    expect result.stderr.starts_with(
      "rate-rows: rules.csv:5: warning: no rate to freeze on 2026-12-31\n"
    )
  })
}

test "a firm-wide raise goes on top of a client's cap" with scenarios {
  rules = """
    action,amount,client,from
    set,800,,
    cap,700,Acme,
    raise,2.50%,,2027-04-01
    """
  rows = """
    Acme,Merger|Patents,Partner|Associate,London,2027-01-01,2027-03-31,700.00,set 800.00; capped at 700.00
    Acme,Merger|Patents,Partner|Associate,London,2027-04-01,2027-12-31,717.50,set 800.00; capped at 700.00; plus 2.5% = 717.50
    """
  with_acme(rules, () => {
    result = run_command(whole_year)
    expect result.exit_code == 0 and result.stdout == table_of(rows)
    expect result.stderr
      == "rate-rows: rules.csv:3: warning: followed by the firm-wide raise on line 4\n"
  })
}

test "a raise past the largest rate is refused before any client is written" with scenarios {
  options = each("", " --flat", " --out t --unpriced u")
  with_example(() => {
    write_file(
      "rules.csv",
      """
        action,amount,client,seniority
        set,800,,
        raise,5%,,
        set,92233720368547758.07,"Birch, Inc.",Associate
        raise,1%,,
        """,
    )
    expect run_command(whole_year + options)
      == refused("rules.csv:5: this raise takes a rate past the largest, 92233720368547758.07")
    expect read_file("t") is none and read_file("u") is none
  })
}

test "a raise past the largest rate is refused if only a freeze reads it" with scenarios {
  rules = """
    action,amount,from,to,as_of
    set,92233720368547758.07,,,
    raise,1%,,2026-12-31,
    set,800,2027-01-01,,
    freeze,0%,,,2026-12-31
    """
  with_acme(rules, () => {
    expect run_command(whole_year)
      == refused("rules.csv:3: this raise takes a rate past the largest, 92233720368547758.07")
  })
}

test "four years of monthly freezes leave one step" with scenarios {
  var rules = "action,amount,from,as_of\nset,800,,\nraise,5%,2027-01-01,\n"
  for year in 2023..=2026 {
    for month in 1..=12 { rules.add("freeze,0%,,{year}-{month.zero_pad(2)}-01\n") }
  }

  rows = """
    Acme,Merger|Patents,Partner|Associate,London,2027-01-01,2027-12-31,800.00,set 800.00; plus 5% = 840.00; frozen at 800.00 as of 2023-01-01
    """
  with_acme(rules, () => {
    expect run_command(whole_year) == CommandResult { stdout: table_of(rows) }
  })
}

test "a raise and a discount each round to their own multiple" with scenarios {
  rules = """
    action,amount,matter,client,seniority,round_to,source
    set,785,,,Partner,,Standard
    set,410,,,Associate,,Standard
    raise,4.5%,,,,5,Review
    discount,12.5%,Merger,Acme,,1,Letter
    """
  rows = """
    Acme,Merger,Partner,London,2027-01-01,2027-12-31,718.00,set 785.00 (Standard); plus 4.5% to the nearest 5.00 = 820.00 (Review); less 12.5% to the nearest 1.00 = 718.00 (Letter)
    Acme,Merger,Associate,London,2027-01-01,2027-12-31,376.00,set 410.00 (Standard); plus 4.5% to the nearest 5.00 = 430.00 (Review); less 12.5% to the nearest 1.00 = 376.00 (Letter)
    Acme,Patents,Partner,London,2027-01-01,2027-12-31,820.00,set 785.00 (Standard); plus 4.5% to the nearest 5.00 = 820.00 (Review)
    Acme,Patents,Associate,London,2027-01-01,2027-12-31,430.00,set 410.00 (Standard); plus 4.5% to the nearest 5.00 = 430.00 (Review)
    """
  with_acme(rules, () => {
    expect run_command(whole_year) == CommandResult { stdout: table_of(rows) }
  })
}

test "a step says what it's rounded to whenever the cell is filled" with scenarios {
  rules = """
    action,amount,client,matter,seniority,round_to
    set,450.55,,,,
    discount,10%,Acme,Merger,Partner,1
    discount,10%,Acme,Merger,Associate,0.25
    discount,10%,Acme,Patents,Partner,0.01
    discount,10%,Acme,Patents,Associate,
    """
  rows = """
    Acme,Merger,Partner,London,2027-01-01,2027-12-31,405.00,set 450.55; less 10% to the nearest 1.00 = 405.00
    Acme,Merger,Associate,London,2027-01-01,2027-12-31,405.50,set 450.55; less 10% to the nearest 0.25 = 405.50
    Acme,Patents,Partner,London,2027-01-01,2027-12-31,405.50,set 450.55; less 10% to the nearest 0.01 = 405.50
    Acme,Patents,Associate,London,2027-01-01,2027-12-31,405.50,set 450.55; less 10% = 405.50
    """
  with_acme(rules, () => {
    expect run_command(whole_year) == CommandResult { stdout: table_of(rows) }
  })
}

test "a freeze's base is the rounded rate" with scenarios {
  rules = """
    action,amount,client,matter,from,as_of,round_to
    set,785,,,,,
    raise,4.5%,,,2027-01-01,,5
    raise,4.5%,,,2028-01-01,,5
    freeze,3%,Acme,Merger,,2027-12-31,
    """
  rows = """
    Acme,Merger,Partner|Associate,London,2028-01-01,2028-12-31,844.60,set 785.00; plus 4.5% to the nearest 5.00 = 820.00; plus 4.5% to the nearest 5.00 = 855.00; frozen at 820.00 as of 2027-12-31 plus 3% = 844.60
    Acme,Patents,Partner|Associate,London,2028-01-01,2028-12-31,855.00,set 785.00; plus 4.5% to the nearest 5.00 = 820.00; plus 4.5% to the nearest 5.00 = 855.00
    """
  with_acme(rules, () => {
    expect run_command("catalog.csv rules.csv --from 2028-01-01 --to 2028-12-31")
      == CommandResult { stdout: table_of(rows) }
  })
}

test "a raise that rounds back to the rate cuts no row" with scenarios {
  rules = """
    action,amount,seniority,from,round_to
    set,1000,Partner,,
    set,400,Associate,,
    raise,0.25%,,2027-07-01,5.00
    """
  rows = """
    Acme,Merger|Patents,Partner,London,2027-01-01,2027-06-30,1000.00,set 1000.00
    Acme,Merger|Patents,Partner,London,2027-07-01,2027-12-31,1005.00,set 1000.00; plus 0.25% to the nearest 5.00 = 1005.00
    Acme,Merger|Patents,Associate,London,2027-01-01,2027-12-31,400.00,set 400.00
    """
  with_acme(rules, () => {
    expect run_command(whole_year) == warned(4, "rounding cancels it for some work", rows)
  })
}

test "rounding that makes work free is warned of" with scenarios {
  rules = """
    action,amount,seniority,round_to
    set,1000,Partner,
    set,400,Associate,
    discount,10%,,1000
    """
  rows = """
    Acme,Merger|Patents,Partner,London,2027-01-01,2027-12-31,1000.00,set 1000.00
    Acme,Merger|Patents,Associate,London,2027-01-01,2027-12-31,0.00,set 400.00; less 10% to the nearest 1000.00 = 0.00
    """
  with_acme(rules, () => {
    expect run_command(whole_year) == warned(4, "rounding makes some work free", rows)
  })
}

test "rounding that cancels a discount is warned of" with scenarios {
  rules = """
    action,amount,seniority,round_to
    set,800,Partner,
    set,124,Associate,
    discount,1%,,5
    """
  rows = """
    Acme,Merger|Patents,Partner,London,2027-01-01,2027-12-31,790.00,set 800.00; less 1% to the nearest 5.00 = 790.00
    Acme,Merger|Patents,Associate,London,2027-01-01,2027-12-31,124.00,set 124.00
    """
  with_acme(rules, () => {
    expect run_command(whole_year) == warned(4, "rounding cancels it for some work", rows)
  })
}

test "rounding that cancels a raise is warned of, whatever follows it" with scenarios {
  rows = """
    Acme,Merger|Patents,Partner|Associate,London,2027-01-01,2027-12-31,140.00,set 150.00; capped at 140.00
    """
  with_acme("action,amount,round_to\nset,150,\nraise,3%,10\ncap,140,\n", () => {
    expect run_command(whole_year) == warned(3, "rounding cancels it for some work", rows)
  })
}

test "a rounded discount gives no rate to work that has none" with scenarios {
  rules = """
    action,amount,seniority,round_to
    set,785,Partner,
    discount,15%,,10
    """
  rows = """
    Acme,Merger,Partner,London,2027-01-01,2027-12-31,670.00,set 785.00; less 15% to the nearest 10.00 = 670.00
    Acme,Patents,Partner,London,2027-01-01,2027-12-31,670.00,set 785.00; less 15% to the nearest 10.00 = 670.00
    """
  with_acme(rules, () => {
    result = run_command("{whole_year} --flat")
    expect result.exit_code == 1 and result.stdout == table_of(rows)
    expect result.stderr.contains("Acme,Merger|Patents,Associate,London,2027-01-01,2027-12-31")
  })
}

test "a mistake in rounding is refused, with its line" with scenarios {
  (rows, message) = each(
    ("set,785,\nraise,4.5%,5\ncap,802,5", "4: only a discount or a raise has a round_to"),
    (
      "set,785,\ndiscount,10%,0.00",
      `3: "0.00" isn't an amount above zero to round to, such as 5 or 0.25`,
    ),
    (
      "set,46116860184273879.03,\nraise,100%,5",
      "3: this raise takes a rate past the largest, 92233720368547758.07",
    ),
  )

  with_acme("action,amount,round_to\n{rows}\n", () => {
    expect run_command(whole_year) == refused("rules.csv:{message}")
  })
}

test "a discount that's pasted twice is warned of, however it's spelled" with scenarios {
  rules = """
    action,amount,client,seniority,source
    set,800,,,Standard
    discount,10%,Acme,Partner|Associate,Letter
    discount,10%,Acme,Partner|Associate,Volume
    discount,10.0%,ACME,associate|partner,Letter
    """
  rows = """
    Acme,Merger|Patents,Partner|Associate,London,2027-01-01,2027-12-31,583.20,set 800.00 (Standard); less 10% = 720.00 (Letter); less 10% = 648.00 (Volume); less 10% = 583.20 (Letter)
    """
  with_acme(rules, () => {
    expect run_command(whole_year) == warned(5, "repeats line 3", rows)
  })
}

test "a raise that counts twice for only some of its work is warned of" with scenarios {
  rows = """
    Acme,Merger|Patents,Partner,London,2027-01-01,2027-12-31,882.00,set 800.00; plus 5% = 840.00; plus 5% = 882.00
    Acme,Merger|Patents,Associate,London,2027-01-01,2027-12-31,420.00,set 400.00; plus 5% = 420.00
    """
  with_acme("action,amount,seniority\nset,800,\nraise,5%,\nset,400,Associate\nraise,5%,\n", () => {
    expect run_command(whole_year) == warned(5, "repeats line 3", rows)
  })
}

test "whatever fails, the table is the old one or the new one" with scenarios {
  with_example(() => {
    write_file("table.csv", "old")
    write_file("rules.csv", "action,amount\nset,500\n")
    check_all_or_nothing("{whole_year} --out table.csv")
  })
}

test "two runs that save one table act as if one ran after the other" with scenarios {
  with_example(
    () => check_concurrent(
      "catalog.csv rules.csv --from 2027-02-01 --to 2027-12-31 --out table.csv",
      "catalog.csv rules.csv --from 2028-01-01 --to 2028-12-31 --out table.csv",
    )
  )
}

test "a reader that goes away ends the tool with 141" with scenarios {
  with_example(() => {
    process = start_command(whole_year)
    process.close_output()
    expect process.wait_for_exit(1m) == 141
  })
}

test "a damaged file is compiled or refused, and never crashes the tool" (
  is_catalog: Bool,
  position: u16,
  new_byte: u8?,
) with scenarios {
  var damaged = copy (if is_catalog { example_catalog } else { example_rules }).bytes
  at = Int(position) % damaged.size
  if new_byte is some(byte) { damaged[at] = byte } else { damaged.truncate(at) }
  with_example(() => {
    write_file(if is_catalog { "catalog.csv" } else { "rules.csv" }, damaged)
    result = run_command(whole_year)
    expect result.exit_code <= 2
    expect result.stdout.is_empty() == (result.exit_code == 2)
    expect result.exit_code != 2 or names_its_line(result.stderr)
  })
}

// Only something that's missing from a file has no line.
fn names_its_line(refusal: Str) -> Bool {
  (_, some(rest)) = refusal.cut_text(".csv:") else return false
  rest.cut(':').0.to_int() is not none
    or rest == " the file is empty\n"
    or rest.contains(" is listed")
}

// Runs that give warnings: how they're printed, and the tables that come with them. warnings.tests
// tries which rule gets which.
import server/scenarios { CommandResult, read_file, run_command, write_file }
import ./main {
  example_rules, refused, table_of, whole_year, with_acme, with_example, with_two_offices,
}

const late_rule = "discount,10%,Acme,,,,2072-01-01,,\n"
const late_warning = "rate-rows: rules.csv:7: warning: starts after the period\n"

// A run that prices all the work, and gives one warning.
fn warned(line: Int, message: Str, rows: Str) -> CommandResult {
  stderr = "rate-rows: rules.csv:{line}: warning: {message}\n"
  CommandResult { stdout: table_of(rows), stderr }
}

test "a warning comes before the unpriced work, and changes no result" with scenarios {
  options = each("", " --flat", " --out t", " --unpriced u", " --out t --unpriced u")
  with_example(() => {
    quiet = run_command(whole_year + options)
    saved = (read_file("t"), read_file("u"))
    write_file("rules.csv", example_rules + late_rule)
    expect run_command(whole_year + options)
      == CommandResult { ..quiet, stderr: late_warning + quiet.stderr }
    expect (read_file("t"), read_file("u")) == saved
  })
}

test "a warning names the file as it was given, and counts blank lines" with scenarios {
  with_example(() => {
    write_file(
      "rules.csv",
      "\naction,amount,from\r\nset,5,\r\n,,\n\ncap,4,2028-01-01\ncap,3,2027-12-31",
    )
    result = run_command(whole_year.replace("rules.csv", "./rules.csv"))
    expect result.exit_code == 0
    expect result.stderr == "rate-rows: ./rules.csv:6: warning: starts after the period\n"
  })
}

test "each warning is a line of its own, in the order of the file" with scenarios {
  with_example(() => {
    write_file(
      "rules.csv",
      """
        action,amount,client,from
        cap,700,Acme,
        set,800,,
        cap,600,Acme,2072-01-01
        discount,10%,Acme,
        set,840,,2027-04-01
        """,
    )
    result = run_command(whole_year)
    expect result.exit_code == 0
    expect result.stderr == """
      rate-rows: rules.csv:2: warning: wholly replaced, first by the set on line 3
      rate-rows: rules.csv:4: warning: starts after the period
      rate-rows: rules.csv:5: warning: partly replaced by the firm-wide set on line 6

      """
  })
}

test "a refused run gives no warning" with scenarios {
  with_example(() => {
    write_file("rules.csv", example_rules + late_rule)
    expect run_command("{whole_year} --out t --unpriced ./t")
      == refused("--out and --unpriced are the same file")
    write_file("rules.csv", example_rules + late_rule + "cap,1,Acne,,,,,,\n")
    expect run_command(whole_year) == refused(`rules.csv:8: unknown client "Acne"`)
  })
}

test "a rule that's warned of still applies in its declared order" with scenarios {
  (rules, exit_code, rows) = each(
    (
      "action,amount,client,seniority\ncap,700,Acme,\n\nset,800,Acme,Partner\nset,400,,Associate\n",
      0,
      """
        Acme,Merger|Patents,Partner,London,2027-01-01,2027-12-31,800.00,set 800.00
        Acme,Merger|Patents,Associate,London,2027-01-01,2027-12-31,400.00,set 400.00
        """,
    ),
    (
      "action,amount,client,from\nset,800,,\ndiscount,10%,Acme,2072-01-01\n",
      0,
      "Acme,Merger|Patents,Partner|Associate,London,2027-01-01,2027-12-31,800.00,set 800.00",
    ),
    (
      """
        action,amount,client,matter,from,to
        set,800,,,,
        discount,10%,Acme,,,
        set,500,Acme,Patents,,2027-03-31
        set,840,,,2027-04-01,
        """,
      0,
      """
        Acme,Merger,Partner|Associate,London,2027-01-01,2027-03-31,720.00,set 800.00; less 10% = 720.00
        Acme,Merger|Patents,Partner|Associate,London,2027-04-01,2027-12-31,840.00,set 840.00
        Acme,Patents,Partner|Associate,London,2027-01-01,2027-03-31,500.00,set 500.00
        """,
    ),
    (
      "action,amount,seniority\ncap,700,\nset,800,Partner\n",
      1,
      "Acme,Merger|Patents,Partner,London,2027-01-01,2027-12-31,800.00,set 800.00",
    ),
  )

  with_acme(rules, () => {
    result = run_command(whole_year)
    expect result.exit_code == exit_code and result.stderr.count(": warning: ") == 1
    expect result.stdout == table_of(rows)
  })
}

test "freezes in the wrong order are warned of" with scenarios {
  rules = """
    action,amount,client,from,to,as_of
    set,800,,,,
    raise,5%,,2027-01-01,,
    raise,5%,,2028-01-01,,
    freeze,3%,Acme,,2028-12-31,2027-12-31
    freeze,3%,Acme,,2027-12-31,2026-12-31
    """
  rows = """
    Acme,Merger|Patents,Partner|Associate,London,2028-01-01,2028-12-31,865.20,set 800.00; plus 5% = 840.00; plus 5% = 882.00; frozen at 840.00 as of 2027-12-31 plus 3% = 865.20
    """
  with_acme(rules, () => {
    expect run_command("catalog.csv rules.csv --from 2028-01-01 --to 2028-12-31")
      == warned(5, "belongs below the freeze on line 6", rows)
  })
}

test "a freeze is out of order only with one that covers its names and its as_of" with scenarios {
  rules = """
    action,amount,client,matter,to,as_of
    set,800,,,,
    freeze,3%,Acme,Merger,,2027-12-31
    freeze,3%,Acme,Patents,2027-12-31,2026-12-31
    freeze,5%,Acme,Merger,,2027-12-31
    freeze,3%,Acme,Merger,2027-12-31,2027-12-30
    """
  rows = "Acme,Merger|Patents,Partner|Associate,London,2028-01-01,2028-12-31,800.00,set 800.00"
  stderr = """
    rate-rows: rules.csv:3: warning: belongs below the freeze on line 6
    rate-rows: rules.csv:5: warning: belongs below the freeze on line 6

    """
  with_acme(rules, () => {
    expect run_command("catalog.csv rules.csv --from 2028-01-01 --to 2028-12-31")
      == CommandResult { stdout: table_of(rows), stderr }
  })
}

test "rounding that makes work free is warned of" with scenarios {
  rules = """
    action,amount,seniority,round_to
    set,1000,Partner,
    set,400,Associate,
    discount,10%,,1000
    """
  rows = """
    Acme,Merger|Patents,Partner,London,2027-01-01,2027-12-31,1000.00,set 1000.00
    Acme,Merger|Patents,Associate,London,2027-01-01,2027-12-31,0.00,set 400.00; less 10% to the nearest 1000.00 = 0.00
    """
  with_acme(rules, () => {
    expect run_command(whole_year) == warned(4, "rounding makes some work free", rows)
  })
}

test "rounding that cancels a discount is warned of" with scenarios {
  rules = """
    action,amount,seniority,round_to
    set,800,Partner,
    set,124,Associate,
    discount,1%,,5
    """
  rows = """
    Acme,Merger|Patents,Partner,London,2027-01-01,2027-12-31,790.00,set 800.00; less 1% to the nearest 5.00 = 790.00
    Acme,Merger|Patents,Associate,London,2027-01-01,2027-12-31,124.00,set 124.00
    """
  with_acme(rules, () => {
    expect run_command(whole_year) == warned(4, "rounding cancels it for some work", rows)
  })
}

test "rounding that cancels a raise is warned of, whatever follows it" with scenarios {
  rows = """
    Acme,Merger|Patents,Partner|Associate,London,2027-01-01,2027-12-31,140.00,set 150.00; capped at 140.00
    """
  with_acme("action,amount,round_to\nset,150,\nraise,3%,10\ncap,140,\n", () => {
    expect run_command(whole_year) == warned(3, "rounding cancels it for some work", rows)
  })
}

test "rounding that cancels a discount only while the rate is frozen is warned of" with scenarios {
  rules = """
    action,amount,from,to,as_of,round_to
    set,124,,,,
    set,800,2026-07-01,,,
    freeze,0%,,2027-01-31,2026-06-30,
    discount,1%,,,,5
    """
  rows = """
    Acme,Merger|Patents,Partner|Associate,London|Paris,2027-01-01,2027-01-31,124.00,set 800.00; frozen at 124.00 as of 2026-06-30
    Acme,Merger|Patents,Partner|Associate,London|Paris,2027-02-01,2027-12-31,790.00,set 800.00; less 1% to the nearest 5.00 = 790.00
    """
  with_two_offices(rules, () => {
    expect run_command(whole_year) == warned(5, "rounding cancels it for some work", rows)
  })
}

test "a raise that rounds back to the rate cuts no row" with scenarios {
  rules = """
    action,amount,seniority,from,round_to
    set,1000,Partner,,
    set,400,Associate,,
    raise,0.25%,,2027-07-01,5.00
    """
  rows = """
    Acme,Merger|Patents,Partner,London,2027-01-01,2027-06-30,1000.00,set 1000.00
    Acme,Merger|Patents,Partner,London,2027-07-01,2027-12-31,1005.00,set 1000.00; plus 0.25% to the nearest 5.00 = 1005.00
    Acme,Merger|Patents,Associate,London,2027-01-01,2027-12-31,400.00,set 400.00
    """
  with_acme(rules, () => {
    expect run_command(whole_year) == warned(4, "rounding cancels it for some work", rows)
  })
}

test "a discount that's pasted twice is warned of, however it's spelled" with scenarios {
  rules = """
    action,amount,client,seniority,source
    set,800,,,Standard
    discount,10%,Acme,Partner|Associate,Letter
    discount,10%,Acme,Partner|Associate,Volume
    discount,10.0%,ACME,associate|partner,Letter
    """
  rows = """
    Acme,Merger|Patents,Partner|Associate,London,2027-01-01,2027-12-31,583.20,set 800.00 (Standard); less 10% = 720.00 (Letter); less 10% = 648.00 (Volume); less 10% = 583.20 (Letter)
    """
  with_acme(rules, () => {
    expect run_command(whole_year) == warned(5, "repeats line 3", rows)
  })
}

test "a raise that counts twice for only some of its work is warned of" with scenarios {
  rows = """
    Acme,Merger|Patents,Partner,London,2027-01-01,2027-12-31,882.00,set 800.00; plus 5% = 840.00; plus 5% = 882.00
    Acme,Merger|Patents,Associate,London,2027-01-01,2027-12-31,420.00,set 400.00; plus 5% = 420.00
    """
  with_acme("action,amount,seniority\nset,800,\nraise,5%,\nset,400,Associate\nraise,5%,\n", () => {
    expect run_command(whole_year) == warned(5, "repeats line 3", rows)
  })
}

test "a blank date repeats only a blank one" with scenarios {
  rules = """
    action,amount,to
    set,800,
    discount,10%,
    discount,10%,9999-12-31
    discount,10%,
    """
  rows = """
    Acme,Merger|Patents,Partner|Associate,London|Paris,2027-01-01,2027-12-31,583.20,set 800.00; less 10% = 720.00; less 10% = 648.00; less 10% = 583.20
    """
  with_two_offices(rules, () => {
    expect run_command(whole_year) == warned(5, "repeats line 3", rows)
  })
}

// These tests run the real main on a simulated machine, and try what it prints and what it refuses.
// main_pricing.tests, main_saving.tests and main_warnings.tests share the helpers.
import server/scenarios { CommandResult, read_file, run_command, start_command, write_file }

pub const example_catalog: Str = embed "../example/catalog.csv"
pub const example_rules: Str = embed "../example/rules.csv"
pub const example_table: Str = embed "../example/table.csv"
pub const example_gaps: Str = embed "../example/unpriced.csv"

pub const whole_year = "catalog.csv rules.csv --from 2027-01-01 --to 2027-12-31"

fn with_files(names: Str, rules: Str, scene: fn()) {
  files = [("catalog.csv", names), ("rules.csv", rules)]
  scenarios.run(main, autostart: false, files: files.map(x => (x.0, x.1.bytes)), scene)
}

pub fn with_example(scene: fn()) { with_files(example_catalog, example_rules, scene) }

// The example's firm, with just Acme.
pub fn with_two_offices(rules: Str, scene: fn()) { with_files(acme_catalog(), rules, scene) }

// The example's firm, with just Acme and London.
pub fn with_acme(rules: Str, scene: fn()) {
  with_files(acme_catalog().replace("office,Paris,\n", ""), rules, scene)
}

fn acme_catalog() -> Text { example_catalog.cut_text("client,\"Birch").0 }

pub fn table_of(rows: Str) -> Text {
  "client,matter,seniority,office,from,to,rate,calculation\n{rows}\n"
}

pub fn refused(message: Str) -> CommandResult {
  CommandResult { exit_code: 2, stderr: "rate-rows: {message}\n" }
}

// A run that leaves one line of work without a rate.
fn partly_priced(rows: Str, gap: Str) -> CommandResult {
  stderr = "rate-rows: this work has no rate:\nclient,matter,seniority,office,from,to\n{gap}\n"
  CommandResult { exit_code: 1, stdout: table_of(rows), stderr }
}

test "prints the table, and lists the work that has no rate" with scenarios {
  with_example(() => {
    stderr = "rate-rows: this work has no rate:\n{example_gaps}"
    expect run_command(whole_year) == CommandResult { exit_code: 1, stdout: example_table, stderr }
  })
}

test "exits with 0 if all the work has a rate" with scenarios {
  with_example(() => {
    write_file("rules.csv", "action,amount\nset,500\n")
    expect run_command("catalog.csv rules.csv --from 2028-02-29 --to 2028-02-29").stdout == """
      client,matter,seniority,office,from,to,rate,calculation
      Acme,Merger|Patents,Partner|Associate,London|Paris,2028-02-29,2028-02-29,500.00,set 500.00
      "Birch, Inc.",Lease,Partner|Associate,London|Paris,2028-02-29,2028-02-29,500.00,set 500.00

      """
    result = run_command(whole_year)
    expect result.exit_code == 0 and result.stderr == ""
  })
}

test "joining never covers a category that has no rate" with scenarios {
  rules = """
    action,amount,seniority,office
    set,500,Partner,
    set,500,Associate,London
    """
  rows = """
    Acme,Merger|Patents,Partner,London|Paris,2027-01-01,2027-12-31,500.00,set 500.00
    Acme,Merger|Patents,Associate,London,2027-01-01,2027-12-31,500.00,set 500.00
    """
  gap = "Acme,Merger|Patents,Associate,Paris,2027-01-01,2027-12-31"
  with_two_offices(rules, () => { expect run_command(whole_year) == partly_priced(rows, gap) })
}

test "joining never covers a leap day that has no rate" with scenarios {
  rules = """
    action,amount,from,to
    set,500,,2028-02-28
    set,500,2028-03-01,2028-03-15
    set,500.00,2028-03-16,
    """
  rows = """
    Acme,Merger|Patents,Partner|Associate,London|Paris,2028-02-01,2028-02-28,500.00,set 500.00
    Acme,Merger|Patents,Partner|Associate,London|Paris,2028-03-01,2028-03-31,500.00,set 500.00
    """
  gap = "Acme,Merger|Patents,Partner|Associate,London|Paris,2028-02-29,2028-02-29"
  with_two_offices(rules, () => {
    expect run_command("catalog.csv rules.csv --from 2028-02-01 --to 2028-03-31")
      == partly_priced(rows, gap)
  })
}

test "a rule finds its own client's matter, however the names are typed" with scenarios {
  rules = """
    action,amount,client,matter,source
    set,800,,,
    cap,700," birch, inc. ",MERGER,"Letter, \"\"B\"\""
    """
  rows = """
    Acme,Merger|Patents,Partner|Associate,London|Paris,2027-01-01,2027-12-31,800.00,set 800.00
    "Birch, Inc.",Merger,Partner|Associate,London|Paris,2027-01-01,2027-12-31,700.00,"set 800.00; capped at 700.00 (Letter, ""B"")"
    """
  with_files(example_catalog.replace("Lease", "Merger"), rules, () => {
    expect run_command(whole_year) == CommandResult { stdout: table_of(rows) }
  })
}

test "--flat gives each combination of names its own row" with scenarios {
  with_example(() => {
    write_file("rules.csv", "action,amount,client,office\nset,5,Acme,Paris\n")
    expect run_command("{whole_year} --flat").stdout == """
      client,matter,seniority,office,from,to,rate,calculation
      Acme,Merger,Partner,Paris,2027-01-01,2027-12-31,5.00,set 5.00
      Acme,Merger,Associate,Paris,2027-01-01,2027-12-31,5.00,set 5.00
      Acme,Patents,Partner,Paris,2027-01-01,2027-12-31,5.00,set 5.00
      Acme,Patents,Associate,Paris,2027-01-01,2027-12-31,5.00,set 5.00

      """
  })
}

test "a reader that goes away ends the tool with 141" with scenarios {
  with_example(() => {
    process = start_command(whole_year)
    process.close_output()
    expect process.wait_for_exit(1m) == 141
  })
}

test "a bad command line is refused" with scenarios {
  with_example(() => {
    expect run_command("x {whole_year.trim_prefix("catalog.csv ")}")
      == refused("x: no such file or folder")
    backwards = run_command("catalog.csv rules.csv --from 2027-01-02 --to 2027-01-01")
    expect backwards.exit_code == 2 and backwards.stderr.contains("--to is before --from")
    expect run_command("catalog.csv rules.csv").exit_code == 2
    expect run_command("--help").stdout.contains("usage")
  })
}

test "a mistake is reported with its file and line, and nothing is printed" with scenarios {
  with_example(() => {
    write_file("rules.csv", example_rules + "cap,1,Acne,,,,,,\n")
    expect run_command(whole_year) == refused(`rules.csv:7: unknown client "Acne"`)
    write_file("catalog.csv", "")
    expect run_command(whole_year) == refused("catalog.csv: the file is empty")
  })
}

test "a line break in a cell is refused, at the line where its row begins" with scenarios {
  with_example(() => {
    write_file(
      "rules.csv",
      """
        action,amount,source
        set,800,Standard
        discount,10%,"
        capp,700"

        """,
    )
    result = run_command(whole_year)
    expect result.exit_code == 2 and result.stdout == ""
    expect result.stderr.starts_with("rate-rows: rules.csv:3: ")
    expect result.stderr.contains("line break")
  })
}

const not_utf8 = "this line isn't UTF-8: save the file as CSV UTF-8"

test "an accent that was saved as Windows-1252 is reported with its line" with scenarios {
  with_example(() => {
    write_file("catalog.csv", concat([example_catalog, "office,Z", [0xfc], "rich,\n"]))
    expect run_command(whole_year) == refused("catalog.csv:11: {not_utf8}")
  })
}

test "a mistake in rounding is refused, with its line" with scenarios {
  (rows, message) = each(
    ("set,785,\nraise,4.5%,5\ncap,802,5", "4: only a discount or a raise has a round_to"),
    (
      "set,785,\ndiscount,10%,0.00",
      `3: "0.00" isn't an amount above zero to round to, such as 5 or 0.25`,
    ),
    (
      "set,46116860184273879.03,\nraise,100%,5",
      "3: this raise takes a rate past the largest, 92233720368547758.07",
    ),
  )

  with_acme("action,amount,round_to\n{rows}\n", () => {
    expect run_command(whole_year) == refused("rules.csv:{message}")
  })
}

test "a raise past the largest rate is refused before any client is written" with scenarios {
  options = each("", " --flat", " --out t --unpriced u")
  with_example(() => {
    write_file(
      "rules.csv",
      """
        action,amount,client,seniority
        set,800,,
        raise,5%,,
        set,92233720368547758.07,"Birch, Inc.",Associate
        raise,1%,,
        """,
    )
    expect run_command(whole_year + options)
      == refused("rules.csv:5: this raise takes a rate past the largest, 92233720368547758.07")
    expect read_file("t") is none and read_file("u") is none
  })
}

test "a raise past the largest rate is refused if only a freeze reads it" with scenarios {
  rules = """
    action,amount,from,to,as_of
    set,92233720368547758.07,,,
    raise,1%,,2026-12-31,
    set,800,2027-01-01,,
    freeze,0%,,,2026-12-31
    """
  with_acme(rules, () => {
    expect run_command(whole_year)
      == refused("rules.csv:3: this raise takes a rate past the largest, 92233720368547758.07")
  })
}

test "a damaged file is compiled or refused, and never crashes the tool" (
  is_catalog: Bool,
  position: u16,
  new_byte: u8?,
) with scenarios {
  var damaged = copy (if is_catalog { example_catalog } else { example_rules }).bytes
  at = Int(position) % damaged.size
  if new_byte is some(byte) { damaged[at] = byte } else { damaged.truncate(at) }
  with_example(() => {
    write_file(if is_catalog { "catalog.csv" } else { "rules.csv" }, damaged)
    result = run_command(whole_year)
    expect result.exit_code <= 2
    expect result.stdout.is_empty() == (result.exit_code == 2)
    expect result.exit_code != 2 or names_its_line(result.stderr)
  })
}

// Only something that's missing from a file has no line.
fn names_its_line(refusal: Str) -> Bool {
  (_, some(rest)) = refusal.cut_text(".csv:") else return false
  rest.cut(':').0.to_int() is not none
    or rest == " the file is empty\n"
    or rest.contains(" is listed")
}

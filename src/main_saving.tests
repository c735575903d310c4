// Runs that save their results, with --out and --unpriced.
import server/scenarios {
  CommandResult, check_all_or_nothing, check_concurrent, read_file, run_command, write_file,
}
import ./main {
  example_catalog, example_gaps, example_rules, example_table, refused, whole_year, with_example,
}

const saving = "{whole_year} --out table.csv --unpriced gaps.csv"

test "saves both files, and empties the list once all the work has a rate" with scenarios {
  with_example(() => {
    expect run_command(saving)
      == CommandResult { exit_code: 1, stderr: "rate-rows: some work has no rate: see gaps.csv\n" }
    expect read_file("table.csv") == example_table and read_file("gaps.csv") == example_gaps

    write_file("rules.csv", "action,amount\nset,500\n")
    expect run_command(saving) == CommandResult {}
    expect read_file("gaps.csv") == "client,matter,seniority,office,from,to\n"
  })
}

test "the printed results are the saved ones, whatever the names have in them" with scenarios {
  with_example(() => {
    write_file(
      "catalog.csv",
      example_catalog + "client,\"C\u{7},D\",\nmatter,E\u{200f}F,\"C\u{7},D\"\n",
    )
    expect run_command(saving).exit_code == 1
    printed = run_command(whole_year)
    expect read_file("table.csv") == printed.stdout
    expect read_file("gaps.csv")
      == printed.stderr.trim_prefix("rate-rows: this work has no rate:\n")
  })
}

test "a mistake in the input leaves the earlier results alone" with scenarios {
  with_example(() => {
    _ = run_command(saving)
    write_file("rules.csv", "action,amount\nset,500\ncap,\n")
    expect run_command(saving).exit_code == 2
    expect read_file("table.csv") == example_table and read_file("gaps.csv") == example_gaps
  })
}

test "an input is never overwritten" with scenarios {
  option = each("--out", "--unpriced")
  input = each("catalog.csv", "rules.csv")
  with_example(() => {
    expect run_command("{whole_year} {option} ./{input}")
      == refused("{input} is an input, so it can't be an output")
    expect read_file("catalog.csv") == example_catalog and read_file("rules.csv") == example_rules
  })
}

test "the unpriced work never replaces the table" with scenarios {
  with_example(() => {
    same = refused("--out and --unpriced are the same file")
    expect run_command("{whole_year} --out t --unpriced t") == same and read_file("t") is none
    expect run_command("{whole_year} --out t --unpriced ./t") == same and read_file("t") is none
  })
}

test "exits with 3 if a file can't be written" with scenarios {
  option = each("--out", "--unpriced")
  with_example(() => {
    expect run_command("{whole_year} {option} nowhere/t").exit_code == 3
  })
}

test "whatever fails, the table is the old one or the new one" with scenarios {
  with_example(() => {
    write_file("table.csv", "old")
    write_file("rules.csv", "action,amount\nset,500\n")
    check_all_or_nothing("{whole_year} --out table.csv")
  })
}

test "two runs that save one table act as if one ran after the other" with scenarios {
  with_example(
    () => check_concurrent(
      "catalog.csv rules.csv --from 2027-02-01 --to 2027-12-31 --out table.csv",
      "catalog.csv rules.csv --from 2028-01-01 --to 2028-12-31 --out table.csv",
    )
  )
}

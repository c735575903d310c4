// rate-rows CATALOG RULES --from DATE --to DATE
//
// Reads the files and writes the results. It's the only module that does either.
import cli
import io
import system
import time
import ./catalog { Catalog }
import ./compiler
import ./export
import ./rule_file
import ./rules { SharedRule }
import ./sheet { Mistake }
import ./work { Block, Span }

// Turns ordered billing rules into rows that never overlap, and lists any work left without a rate.
// Exits with 0 if all the work has a rate, 1 if some has none, 2 for a mistake in the input, and 3
// if the results couldn't be written.
data Options {
  catalog: cli.File,  // a CSV of the clients, matters, seniorities and offices
  rules: cli.File,    // a CSV of the rules, in the order that they apply
  from: time.Date,    // the first day to price, as YYYY-MM-DD
  to: time.Date,      // the last day to price
} where from <= to, "--to is before --from"

Options is cli.Cli {
  catalog as "CATALOG", rules as "RULES", from as "--from DATE", to as "--to DATE"
}

// The ways that a run can fail. Each one holds the message for the user.
type Failure = bad_input(Text) | write_failed(Text)

fn read_file<T: Owned>(file: cli.File, parse: fn(Str) -> T fails Mistake) -> T {
  text = io.read_text(file.path()) catch e { fail Failure.bad_input("{e.unquoted()}") }
  parse(text) catch mistake {
    place = if mistake.line is some(line) { "{file.text()}:{line}" } else { "{file.text()}" }
    fail Failure.bad_input("{place}: {mistake.message}")
  }
}

// Writes one client at a time, so that the table is never all in memory. Returns the gaps.
fn write_table(options: Options, firm: Catalog, agreed: [SharedRule]) -> List<Block> {
  period = Span { first: options.from.day_number(), last: options.to.day_number() }
  var gaps = List<Block>()
  io.with_stdout(add => {
    add(export.table_header)
    for client in 0..firm.clients.spellings.size {
      compiled = compiler.compile(agreed, firm.work_of(client, period))
      for row in compiled.rows { add(export.row_text(firm, row)) }
      gaps.extend(compiled.gaps)
    }
  }) catch e {
    fail Failure.write_failed("can't write the table: {e.unquoted()}")
  }

  gaps
}

fn report_gaps(firm: Catalog, gaps: [Block]) {
  if gaps.is_empty() { return }
  io.print_error("rate-rows: this work has no rate:")
  io.print_error(export.gaps_header.trim_end())
  for gap in gaps { io.print_error(export.gap_text(firm, gap).trim_end()) }
}

// Returns true if all the work has a rate.
fn run(options: Options) -> Bool {
  firm = read_file(options.catalog, text => catalog.read(text))
  agreed = read_file(options.rules, text => rule_file.read(text, firm))
  gaps = write_table(options, firm, agreed)
  report_gaps(firm, gaps)
  gaps.is_empty()
}

fn report_error(exit_code: u8, message: Str) -> u8 {
  io.report(exit_code, "rate-rows: {system.unquoted_line(message)}")
}

fn main() -> u8 {
  options = cli.read<Options>("rate-rows") catch e { return cli.report(e) }
  is_all_priced = run(options) catch failure {
    return match failure {
      :bad_input(message) => report_error(2, message)
      :write_failed(message) => report_error(3, message)
    }
  }

  if is_all_priced { 0 } else { 1 }
}

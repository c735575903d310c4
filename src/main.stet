// rate-rows CATALOG RULES --from DATE --to DATE [--out FILE] [--unpriced FILE] [--flat]
//
// Reads the files and writes the results. It's the only module that does either.
part clashes

import cli
import file_details
import io
import system
import time
import ./catalog { Catalog }
import ./export
import ./overflow
import ./rates { largest_rate }
import ./rule_file
import ./rules { SharedRule, cents_for, in_line_order }
import ./sheet { Mistake }
import ./warnings { Warning }
import ./work { Block, Span, Work }

// Turns ordered billing rules into rows that never overlap, and lists any work left without a rate.
// Exits with 0 if all the work has a rate, 1 if some has none, 2 for a mistake in the input, and 3
// if the results couldn't be written.
data Options {
  catalog: cli.File,  // a CSV of the clients, matters, seniorities and offices
  rules: cli.File,    // a CSV of the rules, in the order that they apply
  from: time.Date,    // the first day to price, as YYYY-MM-DD
  to: time.Date,      // the last day to price
  out: cli.File?,     // save the table here, in place of printing it
  // save the work that has no rate here, in place of listing it on standard error
  unpriced: cli.File?,
  flat: Bool,  // put just one name in each cell of the table, which takes more rows
} where from <= to, "--to is before --from"

Options is cli.Cli {
  catalog as "CATALOG", rules as "RULES", from as "--from DATE", to as "--to DATE"
}

fn Options.period(self) -> Span { Span { first: @from.day_number(), last: @to.day_number() } }

// No result is written until both files have been accepted, and the results are for those files.
claim before write_results(_, _, firm, agreed) {
  (any catalog.read(_) returned listed { identical(listed, firm) })
    and any rule_file.read(_, names) returned rules {
      identical(names, firm) and identical(rules[..], agreed)
    }
}

// Nor is one written if a raise takes a rate past the largest.
claim before write_results(_, _, firm, agreed) {
  any overflow.check(names, rules) returned _ {
    identical(names, firm) and identical(rules, agreed)
  }
}

claim never uses files except [files.read, write_results]
claim never uses io.save_or_print except [write_results]

// The ways that a run can fail. Each one holds the message for the user.
type Failure = bad_input(Text) | write_failed(Text)

fn read_input<T: Owned>(file: cli.File, parse: fn(Str) -> T fails Mistake) -> T {
  bytes = io.read(file.path()) catch e { fail Failure.bad_input("{e.unquoted()}") }
  parse(sheet.decode(bytes)) catch mistake {
    place = if mistake.line is some(line) { "{file.text()}:{line}" } else { "{file.text()}" }
    fail Failure.bad_input("{place}: {mistake.message}")
  }
}

// Returns the gaps.
fn write_table(options: Options, firm: Catalog, agreed: [SharedRule]) -> List<Block> {
  var gaps = List<Block>()
  io.save_or_print(options.out?.path(), add => {
    gaps = export.write_table(firm, agreed, options.period(), options.flat, line => add(line))
  }) catch e {
    fail Failure.write_failed("can't write the table: {e.unquoted()}")
  }

  gaps
}

fn print_warnings(stderr: ErrorStream, rules_file: cli.File, found: [Warning]) {
  name = system.unquoted_line(rules_file.text())
  for warning in found {
    line = "rate-rows: {name}:{warning.line}: warning: {warning.reason.message()}\n"
    if stderr is :saved_over or Stderr.write(line) is :failed(_) {
      fail Failure.write_failed("can't write the warnings")
    }
  }
}

fn write_gaps(options: Options, firm: Catalog, gaps: [Block]) {
  file = options.unpriced else return print_gaps(firm, gaps)
  refuse_replacing_table(options, file)
  save_gaps(file, firm, gaps)
}

// The file is saved even if there are no gaps, so that an earlier run's list isn't left behind.
fn save_gaps(file: cli.File, firm: Catalog, gaps: [Block]) {
  io.save_or_print(file.path(), add => {
    export.write_gaps(firm, gaps, line => add(line))
  }) catch e {
    fail Failure.write_failed("can't write the unpriced work: {e.unquoted()}")
  }

  if not gaps.is_empty() {
    io.print_error("rate-rows: some work has no rate: see {file.text()}")
  }
}

fn print_gaps(firm: Catalog, gaps: [Block]) {
  claim succeeds or fails Failure.write_failed(_)

  if gaps.is_empty() { return }
  io.print_error("rate-rows: this work has no rate:")

  // `print_error` would escape some names, and wouldn't say if a line was lost.
  export.write_gaps(firm, gaps, line => {
    if Stderr.write(line) is :failed(_) {
      fail Failure.write_failed("can't list the unpriced work")
    }
  })
}

// Returns true if all the work has a rate.
fn run(options: Options, stderr_file: Path?) -> Bool {
  firm = read_input(options.catalog, text => catalog.read(text))
  agreed = read_input(options.rules, text => rule_file.read(text, firm))
  overflow.check(firm, agreed) catch raise {
    place = "{options.rules.text()}:{raise.line}"
    fail Failure.bad_input("{place}: this raise takes a rate past the largest, {largest_rate}")
  }

  write_results(options, stderr_file, firm, agreed)
}

spec fn is_asked_for(options: Options, firm: Catalog, work: Work) -> Bool {
  firm.has_work(work, Span { first: options.from.day_number(), last: options.to.day_number() })
}

// Returns true if all the work has a rate.
fn write_results(
  options: Options,
  stderr_file: Path?,
  firm: Catalog,
  agreed: [SharedRule],
) -> Bool {
  proved require in_line_order(agreed)

  // Work that has a rate is on one line of the table, and the rest is listed once.
  claim if succeeds {
    every work: Work {
      export.rows_written(work)
        == Int(is_asked_for(options, firm, work) and cents_for(agreed, work) is not none)
    }
  }

  claim if succeeds {
    every work: Work {
      export.gaps_written(work)
        == Int(is_asked_for(options, firm, work) and cents_for(agreed, work) is none)
    }
  }

  // The lines get their names from this catalog, and their rates from these rules.
  claim before export.write_table(names, rules, _, _, _) {
    identical(names, firm) and identical(rules, agreed)
  }

  // Whatever the rules mean, a run that reports success has left no work out of the table.
  claim if succeeds and result {
    every work: Work {
      export.rows_written(work) == Int(is_asked_for(options, firm, work))
    }
  }

  // Nothing is refused once a result has begun to be written.
  claim if fails Failure.bad_input(_) { io.save_or_print never called }

  stderr = check_outputs(options, stderr_file)
  gaps = write_table(options, firm, agreed)
  found = warnings.find(firm, agreed, options.period())
  print_warnings(stderr, options.rules, found) catch lost {
    write_gaps(options, firm, gaps)  // A lost warning doesn't cost either result.
    fail lost
  }

  write_gaps(options, firm, gaps)
  gaps.is_empty()
}

fn report_error(exit_code: u8, message: Str) -> u8 {
  io.report(exit_code, "rate-rows: {system.unquoted_line(message)}")
}

fn main() -> u8 {
  claim write_results.calls.size <= 1

  // Apart from --help, it only exits with 0 once all the work is in the table.
  claim result != 0 or run never called or write_results returned true

  // A run that's refused has saved nothing.
  claim result != 2 or io.save_or_print never called

  // A run only begins once standard error has been found not to be an input.
  claim before run(_, _) { is_stderr_an_input returned false }
  claim if is_stderr_an_input returned true { result == 2 and io.report never called }

  options = cli.read<Options>("rate-rows") catch e { return cli.report(e) }
  stderr_file = redirection("/dev/stderr")
  if is_stderr_an_input(options, stderr_file) { return 2 }  // Even a refusal would spoil that file.

  is_all_priced = run(options, stderr_file) catch failure {
    return match failure {
      :bad_input(message) => report_error(2, message)
      :write_failed(message) => report_error(3, message)
    }
  }

  if is_all_priced { 0 } else { 1 }
}

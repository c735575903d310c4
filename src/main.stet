// rate-rows CATALOG RULES --from DATE --to DATE [--out FILE] [--unpriced FILE] [--flat]
//
// Reads the files and writes the results. It's the only module that does either.
import cli
import file_details
import io
import system
import time
import ./catalog { Catalog }
import ./export
import ./overflow
import ./rates { largest_rate }
import ./rule_file
import ./rules { SharedRule, cents_for, in_line_order }
import ./sheet { Mistake }
import ./warnings { Warning }
import ./work { Block, Span, Work }

// Turns ordered billing rules into rows that never overlap, and lists any work left without a rate.
// Exits with 0 if all the work has a rate, 1 if some has none, 2 for a mistake in the input, and 3
// if the results couldn't be written.
data Options {
  catalog: cli.File,  // a CSV of the clients, matters, seniorities and offices
  rules: cli.File,    // a CSV of the rules, in the order that they apply
  from: time.Date,    // the first day to price, as YYYY-MM-DD
  to: time.Date,      // the last day to price
  out: cli.File?,     // save the table here, in place of printing it
  // save the work that has no rate here, in place of listing it on standard error
  unpriced: cli.File?,
  flat: Bool,  // put just one name in each cell of the table, which takes more rows
} where from <= to, "--to is before --from"

Options is cli.Cli {
  catalog as "CATALOG", rules as "RULES", from as "--from DATE", to as "--to DATE"
}

fn Options.period(self) -> Span { Span { first: @from.day_number(), last: @to.day_number() } }

// No result is written until both files have been accepted, and the results are for those files.
claim before write_results(_, firm, agreed) {
  (any catalog.read(_) returned listed { identical(listed, firm) })
    and any rule_file.read(_, names) returned rules {
      identical(names, firm) and identical(rules[..], agreed)
    }
}

// Nor is one written if a raise takes a rate past the largest.
claim before write_results(_, firm, agreed) {
  any overflow.check(names, rules) returned _ {
    identical(names, firm) and identical(rules, agreed)
  }
}

claim never uses files except [files.read, write_results]
claim never uses io.save_or_print except [write_results]

// The ways that a run can fail. Each one holds the message for the user.
type Failure = bad_input(Text) | write_failed(Text)

fn read_input<T: Owned>(file: cli.File, parse: fn(Str) -> T fails Mistake) -> T {
  bytes = io.read(file.path()) catch e { fail Failure.bad_input("{e.unquoted()}") }
  parse(sheet.decode(bytes)) catch mistake {
    place = if mistake.line is some(line) { "{file.text()}:{line}" } else { "{file.text()}" }
    fail Failure.bad_input("{place}: {mistake.message}")
  }
}

// The file that a result goes to: the one that its option names, or else its stream's.
fn destination(option: cli.File?, stream: Path) -> Path? {
  if option is some(file) { file.path() } else { redirection(stream) }
}

// Any file that the shell sent this stream to. Nothing can be replaced in a pipe or a terminal, so
// they don't count.
fn redirection(stream: Path) -> Path? {
  stat = io.stat(stream) catch _ { return none }  // A stream that can't be examined may still work.
  if stat?.kind == :file { stream } else { none }
}

fn is_same_file(output: Path?, other: Path) -> Bool {
  path = output else return false
  io.is_same_file(path, other) catch e { fail Failure.write_failed("{e.unquoted()}") }
}

// Unlike `is_same_file`, this can tell before the file is there.
fn lead_to_same_place(first: Path, second: Path) -> Bool {
  {
    (a, b) = (file_details.resolve_link(first), file_details.resolve_link(second))
    io.is_within(a, b) and io.is_within(b, a)
  } catch _ {
    false  // A path that can't be followed is reported when it's saved to.
  }
}

// An input that can't be examined is passed over, since the other may still be the one.
fn is_stderr_an_input(options: Options) -> Bool {
  errors = redirection("/dev/stderr") else return false
  [options.catalog, options.rules].any(input => {
    io.is_same_file(input.path(), errors) catch _ { false }
  })
}

fn refuse_overwriting(options: Options) {
  table_file = destination(options.out, "/dev/stdout")
  gaps_file = destination(options.unpriced, "/dev/stderr")
  is_shared = gaps_file is some(path) and is_same_file(table_file, path)
  match (options.out, options.unpriced) {
    (some(out), some(unpriced))
      if is_shared
        or out.text() == unpriced.text()
        or lead_to_same_place(out.path(), unpriced.path()) =>
          fail Failure.bad_input("--out and --unpriced are the same file")
    (some(_), none) if is_shared =>
      fail Failure.bad_input("--out and standard error are the same file")
    (none, some(_)) if is_shared =>
      fail Failure.bad_input("--unpriced and standard output are the same file")
    else => {}  // The two streams may share a file, as they do after 2>&1.
  }

  for input in [options.catalog, options.rules] {
    if is_same_file(table_file, input.path()) or is_same_file(gaps_file, input.path()) {
      fail Failure.bad_input("{input.text()} is an input, so it can't be an output")
    }
  }
}

// Returns the gaps.
fn write_table(options: Options, firm: Catalog, agreed: [SharedRule]) -> List<Block> {
  var gaps = List<Block>()
  io.save_or_print(options.out?.path(), add => {
    gaps = export.write_table(firm, agreed, options.period(), options.flat, line => add(line))
  }) catch e {
    fail Failure.write_failed("can't write the table: {e.unquoted()}")
  }

  gaps
}

// Warnings that were sent to a saved result's file would be replaced with it, or end up inside it.
fn is_stderr_saved_over(options: Options) -> Bool {
  errors = redirection("/dev/stderr") else return false
  is_same_file(options.out?.path(), errors) or is_same_file(options.unpriced?.path(), errors)
}

// Returns false if any of them couldn't be written.
fn print_warnings(rules_file: cli.File, found: [Warning]) -> Bool {
  name = system.unquoted_line(rules_file.text())
  for warning in found {
    line = "rate-rows: {name}:{warning.line}: warning: {warning.reason.message()}\n"
    if Stderr.write(line) is :failed(_) { return false }
  }

  true
}

// The file is saved even if there are no gaps, so that an earlier run's list isn't left behind.
fn save_gaps(file: cli.File, firm: Catalog, gaps: [Block]) {
  io.save_or_print(file.path(), add => {
    export.write_gaps(firm, gaps, line => add(line))
  }) catch e {
    fail Failure.write_failed("can't write the unpriced work: {e.unquoted()}")
  }

  if not gaps.is_empty() {
    io.print_error("rate-rows: some work has no rate: see {file.text()}")
  }
}

fn print_gaps(firm: Catalog, gaps: [Block]) {
  claim succeeds or fails Failure.write_failed(_)

  if gaps.is_empty() { return }
  io.print_error("rate-rows: this work has no rate:")

  // `print_error` would escape some names, and wouldn't say if a line was lost.
  export.write_gaps(firm, gaps, line => {
    if Stderr.write(line) is :failed(_) {
      fail Failure.write_failed("can't list the unpriced work")
    }
  })
}

// Returns true if all the work has a rate.
fn run(options: Options) -> Bool {
  firm = read_input(options.catalog, text => catalog.read(text))
  agreed = read_input(options.rules, text => rule_file.read(text, firm))
  overflow.check(firm, agreed) catch raise {
    place = "{options.rules.text()}:{raise.line}"
    fail Failure.bad_input("{place}: this raise takes a rate past the largest, {largest_rate}")
  }

  write_results(options, firm, agreed)
}

spec fn is_asked_for(options: Options, firm: Catalog, work: Work) -> Bool {
  firm.has_work(work, Span { first: options.from.day_number(), last: options.to.day_number() })
}

// Returns true if all the work has a rate.
fn write_results(options: Options, firm: Catalog, agreed: [SharedRule]) -> Bool {
  proved require in_line_order(agreed)

  // Work that has a rate is on one line of the table, and the rest is listed once.
  claim if succeeds {
    every work: Work {
      export.rows_written(work)
        == Int(is_asked_for(options, firm, work) and cents_for(agreed, work) is not none)
    }
  }

  claim if succeeds {
    every work: Work {
      export.gaps_written(work)
        == Int(is_asked_for(options, firm, work) and cents_for(agreed, work) is none)
    }
  }

  // The lines get their names from this catalog, and their rates from these rules.
  claim before export.write_table(names, rules, _, _, _) {
    identical(names, firm) and identical(rules, agreed)
  }

  // Whatever the rules mean, a run that reports success has left no work out of the table.
  claim if succeeds and result {
    every work: Work {
      export.rows_written(work) == Int(is_asked_for(options, firm, work))
    }
  }

  refuse_overwriting(options)
  can_warn = not is_stderr_saved_over(options)  // This can't be told once the file is replaced.
  gaps = write_table(options, firm, agreed)
  found = warnings.find(firm, agreed, options.period())
  is_all_told = if can_warn { print_warnings(options.rules, found) } else { found.is_empty() }
  if options.unpriced is some(file) {
    // On a disk that ignores case, two new names only turn out to be one file once it's there.
    if is_same_file(options.out?.path(), file.path()) {
      fail Failure.write_failed("can't write the unpriced work: it would replace the table")
    }

    save_gaps(file, firm, gaps)
  } else {
    print_gaps(firm, gaps)
  }

  // This comes last, so that a lost warning doesn't cost either result.
  if not is_all_told { fail Failure.write_failed("can't write the warnings") }
  gaps.is_empty()
}

fn report_error(exit_code: u8, message: Str) -> u8 {
  io.report(exit_code, "rate-rows: {system.unquoted_line(message)}")
}

fn main() -> u8 {
  claim write_results.calls.size <= 1

  // Apart from --help, it only exits with 0 once all the work is in the table.
  claim result != 0 or run never called or write_results returned true

  // A run that's refused has saved nothing.
  claim result != 2 or io.save_or_print never called

  // A run only begins once standard error has been found not to be an input.
  claim before run(_) { is_stderr_an_input returned false }
  claim if is_stderr_an_input returned true { result == 2 and io.report never called }

  options = cli.read<Options>("rate-rows") catch e { return cli.report(e) }
  if is_stderr_an_input(options) { return 2 }  // Even a refusal would be added to that file.

  is_all_priced = run(options) catch failure {
    return match failure {
      :bad_input(message) => report_error(2, message)
      :write_failed(message) => report_error(3, message)
    }
  }

  if is_all_priced { 0 } else { 1 }
}

// Checks whether two of a run's files are one and the same. The checks run in this order:
//
//   When                  The clash                             The exit code
//   before reading        standard error is an input            2, with no message
//   before writing        both results go to one file           2
//                         a result goes to an input             2
//                         standard error is a saved result      3 at the end, if there's a warning
//   after the table       both results turn out to be one file  3
//
// A result goes to the file that its option names, or else to any that its stream was sent to. From
// the second check on, two files that can't be compared give 3.
part of main

// Any file that the shell sent this stream to. Nothing can be replaced in a pipe or a terminal, so
// they don't count.
fn redirection(stream: Path) -> Path? {
  stat = io.stat(stream) catch _ { return none }  // A stream that can't be examined may still work.
  if stat?.kind == :file { stream } else { none }
}

// Before reading. An input that can't be examined is passed over, since the other may be the one.
fn is_stderr_an_input(options: Options, stderr_file: Path?) -> Bool {
  errors = stderr_file else return false
  [options.catalog, options.rules].any(input => {
    io.is_same_file(input.path(), errors) catch _ { false }
  })
}

// Warnings that were sent to a saved result's file would be replaced with it, or end up inside it.
type ErrorStream = usable | saved_over

// Before writing, since a file that has been replaced is no longer the one that a stream goes to.
fn check_outputs(options: Options, stderr_file: Path?) -> ErrorStream {
  (out, unpriced) = (options.out?.path(), options.unpriced?.path())
  table_file = out else redirection("/dev/stdout")
  gaps_file = unpriced else stderr_file
  refuse_sharing(options, table_file, gaps_file)
  for input in [options.catalog, options.rules] {
    if is_same_file(table_file, input.path()) or is_same_file(gaps_file, input.path()) {
      fail Failure.bad_input("{input.text()} is an input, so it can't be an output")
    }
  }

  errors = stderr_file else return :usable
  if is_same_file(out, errors) or is_same_file(unpriced, errors) { :saved_over } else { :usable }
}

fn refuse_sharing(options: Options, table_file: Path?, gaps_file: Path?) {
  is_shared = gaps_file is some(path) and is_same_file(table_file, path)
  match (options.out, options.unpriced) {
    (some(out), some(unpriced))
      if is_shared
        or out.text() == unpriced.text()
        or lead_to_same_place(out.path(), unpriced.path()) =>
          fail Failure.bad_input("--out and --unpriced are the same file")
    (some(_), none) if is_shared =>
      fail Failure.bad_input("--out and standard error are the same file")
    (none, some(_)) if is_shared =>
      fail Failure.bad_input("--unpriced and standard output are the same file")
    else => {}  // The two streams may share a file, as they do after 2>&1.
  }
}

// After the table. On a disk that ignores case, two new names only turn out to be one file once
// it's there.
fn refuse_replacing_table(options: Options, unpriced: cli.File) {
  if is_same_file(options.out?.path(), unpriced.path()) {
    fail Failure.write_failed("can't write the unpriced work: it would replace the table")
  }
}

fn is_same_file(output: Path?, other: Path) -> Bool {
  path = output else return false
  io.is_same_file(path, other) catch e { fail Failure.write_failed("{e.unquoted()}") }
}

// Unlike `is_same_file`, this can tell before the file is there.
fn lead_to_same_place(first: Path, second: Path) -> Bool {
  {
    (a, b) = (file_details.resolve_link(first), file_details.resolve_link(second))
    io.is_within(a, b) and io.is_within(b, a)
  } catch _ {
    false  // A path that can't be followed is reported when it's saved to.
  }
}

#!/bin/sh
# Tests the output and exit codes of the built program, $PROGRAM. It runs in an empty folder.
set -eu
example=$(dirname "$0")/../example

# Runs a command, saves what it prints in the files out and err, and checks its exit code.
expect_exit() {
  expected_code=$1
  shift
  code=0
  "$@" > out 2> err || code=$?
  if [ "$code" != "$expected_code" ]; then
    echo "$*: expected exit code $expected_code, but got $code: $(cat err)"
    exit 1
  fi
}

expect_text() {
  grep -qF -- "$2" "$1" || { echo "expected '$2' in $1, but got: $(cat "$1")"; exit 1; }
}

cp "$example/catalog.csv" "$example/rules.csv" .
year='--from 2027-01-01 --to 2027-12-31'

expect_exit 1 "$PROGRAM" catalog.csv rules.csv $year
diff "$example/table.csv" out
tail -n +2 err | diff "$example/unpriced.csv" -

expect_exit 1 "$PROGRAM" catalog.csv rules.csv $year --out table.csv --unpriced unpriced.csv
diff "$example/table.csv" table.csv
diff "$example/unpriced.csv" unpriced.csv

# A result that's lost on either stream isn't reported as written.
if [ -c /dev/full ]; then
  expect_exit 3 sh -c '"$@" > /dev/full' sh "$PROGRAM" catalog.csv rules.csv $year
  expect_exit 3 sh -c '"$@" 2> /dev/full' sh "$PROGRAM" catalog.csv rules.csv $year
fi

# Nor is a warning that's lost, though both results are still saved.
{ cat rules.csv; echo 'cap,1,,,,,2072-01-01,,'; } > late.csv
if [ -c /dev/full ]; then
  expect_exit 3 sh -c '"$@" 2> /dev/full' sh "$PROGRAM" catalog.csv late.csv $year --out t --unpriced u
  diff "$example/table.csv" t
  diff "$example/unpriced.csv" u
fi

ln -s rules.csv link
expect_exit 2 "$PROGRAM" catalog.csv rules.csv $year --out link
diff "$example/rules.csv" rules.csv

# Saving one result doesn't replace the file that the other was redirected to.
expect_exit 2 "$PROGRAM" catalog.csv rules.csv $year --unpriced out
expect_exit 2 "$PROGRAM" catalog.csv rules.csv $year --out err

# Neither a warning nor a refusal is added to an input.
cp late.csv kept.csv
for option in '--unpriced u.csv' ''; do
  expect_exit 2 sh -c '"$@" 2>> late.csv' sh "$PROGRAM" catalog.csv late.csv $year $option
  diff kept.csv late.csv
  test ! -s out
  test ! -e u.csv
done

expect_exit 2 "$PROGRAM" catalog.csv missing $year
expect_text err 'no such file or folder'

expect_exit 0 "$PROGRAM" --help
expect_text out usage

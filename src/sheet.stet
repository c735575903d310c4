// Reads a CSV file that people keep in a spreadsheet.
import csv
import unicode

// What's wrong with an input file, in words for the person who has to mend it.
pub data Mistake { line: Size?, message: Text }

pub type Record { pub readonly line: Size, cells: Map<Text, Text> }

// The cell without the spaces around it. A column that the file leaves out is blank.
pub fn Record.cell(self, column: Str) -> Str { @cells.get(column) else "" }

pub fn Record.mistake(self, take message: Text) -> Mistake { Mistake { line: @line, message } }

pub fn decode(bytes: [u8]) -> Str {
  if bytes.utf8() is some(text) { return text }
  at = bytes.find_invalid_utf8() else panic("text that isn't UTF-8 has an invalid byte")
  line = bytes[..at].count(byte => byte == '\n') + 1
  fail Mistake { line, message: "this line isn't UTF-8: save the file as CSV UTF-8" }
}

// Returns the rows below the header, apart from blank ones.
//
// Any other column is refused, since a misspelled "office" would give its rules to every office.
pub fn read(text: Str, required: [Str], optional: [Str]) -> List<Record> {
  // Each row has a line of its own.
  claim if succeeds {
    every j in 0..result.size {
      every i in 0..j { result[i].line < result[j].line }
    }
  }

  rows = filled_rows(text)
  [header, ..] = rows else fail Mistake { line: none, message: "the file is empty" }
  columns = header.cells.map(name => unicode.trim(name).lower_ascii())
  if header_fault(columns, required, optional) is some(message) {
    fail Mistake { line: header.line, message }
  }

  rows[1..].map(row => row.record(columns))
}

// The cells are as they were written, with any spaces around them.
type Row { line: Size, cells: List<Text> }

const no_line_breaks = "a cell can't hold a line break"

// Each line is a row of its own. If a cell could go on to the next line, two stray quotes, such as
// ditto marks, would make one cell of all the rows between them.
fn filled_rows(text: Str) -> List<Row> {
  var reader = csv.line_reader(','), rows = List<Row>()
  reader.max_row_bytes = text.size + 1  // No line is too long, even with an LF added.
  for at, written in text.lines() {
    invariant every j in 0..rows.size {
      rows[j].line <= at and every i in 0..j { rows[i].line < rows[j].line }
    }

    line = at + 1
    if written.has('\r') {
      fail Mistake { line, message: "a CR isn't followed by an LF: {no_line_breaks}" }
    }

    match reader.add_line(written) {
      :row => if reader.row.any(cell => not unicode.trim(cell).is_empty()) {
        rows.push(Row { line, cells: reader.row })
      }
      :need_input => if reader.is_mid_row() {
        fail Mistake { line, message: "a quote isn't closed on this line: {no_line_breaks}" }
      }
      :invalid(kind) => fail Mistake { line, message: "{kind.message()}" }
    }
  }

  rows
}

fn header_fault(columns: [Text], required: [Str], optional: [Str]) -> Text? {
  known = required + optional
  for at, column in columns {
    if column.is_empty() { continue }  // Spreadsheets often save a few unused columns.
    if not known.has(column) {
      return "unknown column \"{column}\": the columns are {known.join(", ")}"
    }

    if columns[..at].has(column) { return "the column \"{column}\" appears twice" }
  }

  missing = try required.first_where(name => not columns.any(column => column == name))
  "the column \"{missing}\" is missing"
}

fn Row.record(self, columns: [Text]) -> Record {
  if @cells.size != columns.size {
    message =
      "this row has {@cells.size.with_noun("cell", "cells")}, but the header has {columns.size}"
    fail Mistake { line: @line, message }
  }

  var cells = Map<Text, Text>()
  for at, written in @cells {
    cell = unicode.trim(written)
    if columns[at].is_empty() and not cell.is_empty() {
      fail Mistake { line: @line, message: "\"{cell}\" is in a column that has no heading" }
    }

    cells[columns[at]] = cell
  }

  Record { line: @line, cells }
}

// Reads a CSV file that people keep in a spreadsheet.
import csv
import unicode

// What's wrong with an input file, in words for the person who has to mend it.
pub data Mistake { line: Size?, message: Text }

pub type Record { pub readonly line: Size, cells: Map<Text, Text> }

// The cell without the spaces around it. A column that the file leaves out is blank.
pub fn Record.cell(self, column: Str) -> Str { @cells.get(column) else "" }

pub fn Record.mistake(self, take message: Text) -> Mistake { Mistake { line: @line, message } }

pub fn decode(bytes: [u8]) -> Str {
  if bytes.utf8() is some(text) { return text }
  at = bytes.find_invalid_utf8() else panic("text that isn't UTF-8 has an invalid byte")
  line = bytes[..at].count(byte => byte == '\n') + 1
  fail Mistake { line, message: "this line isn't UTF-8: save the file as CSV UTF-8" }
}

// Returns the rows below the header, apart from blank ones. The keywords are those that say what a
// row is, such as "cap".
//
// Any other column is refused, since a misspelled "office" would give its rules to every office.
pub fn read(text: Str, required: [Str], optional: [Str], keywords: [Str] = []) -> List<Record> {
  rows = filled_rows(text) catch e { fail Mistake { line: e.line, message: "{e.kind.message()}" } }
  [header, ..] = rows else fail Mistake { line: none, message: "the file is empty" }
  columns = header.cells.map(name => unicode.trim(name).lower_ascii())
  if header_fault(columns, required, optional) is some(message) {
    fail Mistake { line: header.line, message }
  }

  rows[1..].map(row => row.record(columns, keywords))
}

// The cells are as they were written, with any spaces and line breaks around them.
type Row { line: Size, cells: List<Text> }

fn filled_rows(text: Str) -> List<Row> {
  var reader = csv.reader(text, ','), rows = List<Row>()
  while reader.next() {
    if reader.row.any(cell => not unicode.trim(cell).is_empty()) {
      rows.push(Row { line: reader.line, cells: reader.row })
    }
  }

  rows
}

fn header_fault(columns: [Text], required: [Str], optional: [Str]) -> Text? {
  known = required + optional
  for at, column in columns {
    if column.is_empty() { continue }  // Spreadsheets often save a few unused columns.
    if not known.has(column) {
      return "unknown column \"{column}\": the columns are {known.join(", ")}"
    }

    if columns[..at].has(column) { return "the column \"{column}\" appears twice" }
  }

  missing = try required.first_where(name => not columns.any(column => column == name))
  "the column \"{missing}\" is missing"
}

fn Row.record(self, columns: [Text], keywords: [Str]) -> Record {
  if @cells.size != columns.size {
    message =
      "this row has {@cells.size.with_noun("cell", "cells")}, but the header has {columns.size}"
    fail Mistake { line: @line, message }
  }

  if @hides_row(keywords) {
    message = "a cell seems to have another row inside it: remove a stray \", or its line break"
    fail Mistake { line: @line, message }
  }

  var cells = Map<Text, Text>()
  for at, written in @cells {
    cell = unicode.trim(written)
    if columns[at].is_empty() and not cell.is_empty() {
      fail Mistake { line: @line, message: "\"{cell}\" is in a column that has no heading" }
    }

    cells[columns[at]] = cell
  }

  Record { line: @line, cells }
}

const line_breaks = ascii_set("\r\n")

// Two stray quotes, such as ditto marks, make one cell of all the rows between them, which a column
// of free text would accept. A whole row gives itself away by its commas, whatever it says, and one
// that's short of cells by its keyword.
fn Row.hides_row(self, keywords: [Str]) -> Bool {
  unquoted = @cells.join(",")
  whole_rows = unquoted.split_in(line_breaks).count(line => line.split(',').count() >= @cells.size)
  whole_rows > 1 or @cells.any(cell => {
    lines = cell.split_in(line_breaks)
    lines.size > 1 and lines.any(line => lists_keyword(line, keywords))
  })
}

fn lists_keyword(line: Str, keywords: [Str]) -> Bool {
  line.has(',') and line.split(',').any(cell => keywords.has(unicode.trim(cell).lower_ascii()))
}

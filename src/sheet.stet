// Reads a CSV file that people keep in a spreadsheet.
import csv
import unicode

// What's wrong with an input file, in words for the person who has to mend it.
pub data Mistake { line: Size?, message: Text }

pub type Record {
  pub readonly line: Size,
  has_line_break: Bool,  // Inside quotes, even at a cell's edge.
  cells: Map<Text, Text>,
}

// The cell without the spaces around it. A column that the file leaves out is blank.
pub fn Record.cell(self, column: Str) -> Str { @cells.get(column) else "" }

pub fn Record.mistake(self, take message: Text) -> Mistake { Mistake { line: @line, message } }

// Two stray quotes, such as ditto marks, make one cell of all the rows between them, which a column
// of free text would accept. A row gives itself away by having one of these words as a cell.
pub fn Record.hides_row(self, column: Str, words: [Str]) -> Bool {
  @has_line_break and @cell(column).lines().any(line => looks_like_row(line, words))
}

fn looks_like_row(line: Str, words: [Str]) -> Bool {
  line.has(',') and line.split(',').any(cell => words.has(unicode.trim(cell).lower_ascii()))
}

// Returns the rows below the header, apart from blank ones.
//
// Any other column is refused, since a misspelled "office" would give its rules to every office.
pub fn read(text: Str, required: [Str], optional: [Str]) -> List<Record> {
  rows = filled_rows(text) catch e { fail Mistake { line: e.line, message: "{e.kind.message()}" } }
  [header, ..] = rows else fail Mistake { line: none, message: "the file is empty" }
  columns = header.cells.map(name => name.lower_ascii())
  if header_fault(columns, required, optional) is some(message) {
    fail Mistake { line: header.line, message }
  }

  rows[1..].map(row => row.record(columns))
}

type Row { line: Size, has_line_break: Bool, cells: List<Text> }

fn filled_rows(text: Str) -> List<Row> {
  var reader = csv.reader(text, ','), rows = List<Row>()
  while reader.next() {
    cells = reader.row.map(cell => Text(unicode.trim(cell)))
    if cells.any(cell => not cell.is_empty()) {
      has_line_break = reader.row.any(cell => cell.has('\n'))
      rows.push(Row { line: reader.line, has_line_break, cells })
    }
  }

  rows
}

fn header_fault(columns: [Text], required: [Str], optional: [Str]) -> Text? {
  known = required + optional
  for at, column in columns {
    if column.is_empty() { continue }  // Spreadsheets often save a few unused columns.
    if not known.has(column) {
      return "unknown column \"{column}\": the columns are {known.join(", ")}"
    }

    if columns[..at].has(column) { return "the column \"{column}\" appears twice" }
  }

  missing = try required.first_where(name => not columns.any(column => column == name))
  "the column \"{missing}\" is missing"
}

fn Row.record(self, columns: [Text]) -> Record {
  if @cells.size != columns.size {
    message =
      "this row has {@cells.size.with_noun("cell", "cells")}, but the header has {columns.size}"
    fail Mistake { line: @line, message }
  }

  var cells = Map<Text, Text>()
  for at, cell in @cells {
    if columns[at].is_empty() and not cell.is_empty() {
      fail Mistake { line: @line, message: "\"{cell}\" is in a column that has no heading" }
    }

    cells[columns[at]] = cell
  }

  Record { line: @line, has_line_break: @has_line_break, cells }
}

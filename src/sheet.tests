import random

fn cells(text: Str) -> List<Text> {
  read(text, ["a"], ["b"]).map(record => "{record.line}: {record.cell("a")}/{record.cell("b")}")
}

test "reads what a spreadsheet saves" {
  expect cells("\u{feff}B, A ,\r\n\"x,y\", 1\u{a0},\r\n,,\r\n\r\n\"a \"\"b\"\"\",2,\r\n,3,")
    == ["2: 1/x,y", `5: 2/a "b"`, "6: 3/"]
}

test "an optional column may be left out" { expect cells("a\n1\n") == ["2: 1/"] }

test "a line may be longer than the CSV reader's usual limit" {
  long = "x".repeat(2 << 20)
  expect cells("a\n{long}") == ["2: {long}/"]
}

fn refusal(text: Str) -> Text {
  _ = cells(text) catch e { return "{e.line else 0}: {e.message}" }
  "accepted"
}

test "a header's mistakes are refused" {
  expect refusal("\n") == "0: the file is empty"
  expect refusal("a,c") == `1: unknown column "c": the columns are a, b`
  expect refusal("a,A") == `1: the column "a" appears twice`
  expect refusal("\nb") == `2: the column "a" is missing`
}

test "a row's mistakes are refused" {
  expect refusal("a,b\n1") == "2: this row has 1 cell, but the header has 2"
  expect refusal("a,b\n1,2,3") == "2: this row has 3 cells, but the header has 2"
  expect refusal("a,\n1,2") == `2: "2" is in a column that has no heading`
  expect refusal("a\n1\n\"2").starts_with("3: ")
}

const drawn_columns: [Str] = ["a", "b", "c", "d", "e"]
const drawn_cells: [Str] = ["x", "x y", " 10% ", "", ""]

test "two stray quotes never make one row of several, whatever the rows say" (seed: u32) {
  var rng = random.new(seed), rows = List<List<Text>>()
  columns = drawn_columns[..2 + rng.below(4)]
  for _ in 0..2 + rng.below(4) {
    var row = List<Text>()
    for _ in columns { row.push(drawn_cells[rng.below(drawn_cells.size)]) }
    row[rng.below(row.size)] = "filled"
    rows.push(row)
  }

  first = rng.below(rows.size - 1)
  last = first + 1 + rng.below(rows.size - 1 - first)
  opening = rng.below(columns.size)
  closing = if rng.below(2) == 0 { opening } else { rng.below(columns.size) }
  rows[first][opening].insert(0, "\"")
  rows[last][closing].add("\"")

  var text = columns.join(",") + "\n"
  for at, row in rows {
    text.add(row.join(","))
    text.add(if first <= at < last { ["\n", "\r\n", "\r", "\n\n"][rng.below(4)] } else { "\n" })
  }

  expect refused_line(text, columns) == first + 2
}

const scraps: [Str] = ["x", "x", "\"x", "x\"", "\"", "\"x\"", "\"\"", " ", ""]

test "each filled line below the header of an accepted file is one row" (seed: u32) {
  var rng = random.new(seed)
  for _ in 0..20 {
    width = 1 + rng.below(2)
    var text = drawn_columns[..width].join(",") + "\n"
    for _ in 0..1 + rng.below(4) {
      for at in 0..1 + rng.below(width) {
        if at > 0 { text.add(",") }
        text.add(scraps[rng.below(scraps.size)])
      }

      text.add(["\n", "\n", "\r\n", "\r"][rng.below(4)])
    }

    records = read(text, ["a"], ["b"]) catch _ { continue }
    plain = text.replace("\r\n", "\n").replace("\r", "\n")
    var filled = List<Size>()
    for at, line in plain.lines() {
      if line.has('x') { filled.push(at + 1) }
    }

    expect records.map(record => record.line) == filled
  }
}

test "a line break in any cell is refused, at the line where its row begins" {
  var rows: List<List<Text>> = [["a", "b", ""], ["12", "", ""], ["", " ", ""], ["3", "4", ""]]
  row = each(0..4)
  edit cell = rows[row][each(0..3)]
  cell.insert(each(0..=cell.size), each("\n", "\r", "\r\n"))
  cell = "\"{cell}\""
  message = refusal(rows.map(each => each.join(",")).join(each("\n", "\r\n")))
  expect message.starts_with("{row + 1}: ") and message.contains("line break")
}

test "a line break is refused in the same way, whatever follows it" {
  message =
    refusal("a,b\n1,{each("2\r3", "2\r", "\"\n2,3\n", "\"\n2,\"3\"", "\"\n\",3", "\"\r\"x")}")
  expect message.starts_with("2: ") and message.contains("line break")
}

fn refused_line(text: Str, columns: [Str]) -> Size? {
  _ = read(text, columns, []) catch e { return e.line }
  none
}

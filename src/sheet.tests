fn cells(text: Str) -> List<Text> {
  read(text, ["a"], ["b"]).map(record => "{record.line}: {record.cell("a")}/{record.cell("b")}")
}

test "reads what a spreadsheet saves" {
  expect cells("\u{feff}B, A ,\r\n\"x,y\", 1\u{a0},\r\n,,\r\n\r\n\"two\nlines\",2,\r\n,3,")
    == ["2: 1/x,y", "5: 2/two\nlines", "7: 3/"]
}

test "an optional column may be left out" { expect cells("a\n1\n") == ["2: 1/"] }

fn refusal(text: Str) -> Text {
  _ = cells(text) catch e { return "{e.line else 0}: {e.message}" }
  "accepted"
}

test "a header's mistakes are refused" {
  expect refusal("\n") == "0: the file is empty"
  expect refusal("a,c") == `1: unknown column "c": the columns are a, b`
  expect refusal("a,A") == `1: the column "a" appears twice`
  expect refusal("\nb") == `2: the column "a" is missing`
}

test "a row's mistakes are refused" {
  expect refusal("a,b\n1") == "2: this row has 1 cell, but the header has 2"
  expect refusal("a,b\n1,2,3") == "2: this row has 3 cells, but the header has 2"
  expect refusal("a,\n1,2") == `2: "2" is in a column that has no heading`
  expect refusal("a\n1\n\"2").starts_with("3: ")
}

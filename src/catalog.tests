const small =
  "kind,name,client\nclient,Acme,\nmatter,001,Acme\nseniority,Partner,\noffice,Zürich,\n"

test "each client has its own matters, wherever they're listed" {
  catalog = read(small + "matter,002,birch\nMatter,001,Birch\nclient,Birch,\n")
  expect catalog.clients.spellings == ["Acme", "Birch"]
  expect catalog.matters.map(names => names.spellings) == [["001"], ["002", "001"]]

  days = Span { first: 1, last: 2 }
  expect catalog.work_of(1, days)
    == Block { client: 1, matters: [0, 1], seniorities: [0], offices: [0], days }
}

test "a name is found in any case, but its accents count" {
  offices = read(small).offices
  expect offices.find("ZU\u{308}RICH") == 0
  expect offices.find("Zurich") is none
}

fn refusal(text: Str) -> Text {
  _ = read(text) catch e { return "{e.line else 0}: {e.message}" }
  "accepted"
}

test "a row's mistakes are refused" {
  expect refusal(small + "team,Tax,")
    == `6: the kind "team" isn't client, matter, seniority or office`
  expect refusal(small + "office,,") == "6: the name is blank"
  expect refusal(small + "office,A|B,") == `6: a name can't contain "|"`
  expect refusal(small + "client,ACME,") == `6: "ACME" is listed twice`
  expect refusal(small + "matter,001,Acme") == `6: "001" is listed twice`
  expect refusal(small + "matter,002,") == "6: a matter needs its client"
  expect refusal(small + "matter,002,Acne") == `6: unknown client "Acne"`
  expect refusal(small + "office,Paris,Acme") == "6: only a matter has a client"
}

test "an empty list is refused" {
  expect refusal("kind,name,client") == "0: no client is listed"
  expect refusal(small.replace("seniority,", "office,")) == "0: no seniority is listed"
  expect refusal(small.replace("office,", "seniority,")) == "0: no office is listed"
  expect refusal(small + "client,Birch,") == `0: no matter is listed for the client "Birch"`
}

test "a quoted name may hold a comma" {
  expect read(small + "office,\"Office, Paris\",").offices.spellings == ["Zürich", "Office, Paris"]
}

const unclosed_quote = "a quote isn't closed on this line: a cell can't hold a line break"

test "a name can't hold a line break" {
  name = each(
    "London\n",
    "Paris\nOffice",
    "Paris\nhead office, 2nd floor",
    "Paris, France\nhead office",
    "Paris, France\nhead office, 2nd floor",
    "Paris,\nclient,Rome",
    "Paris,\nSeniority,Rome",
    "Paris,\n office,Rome",
    "Paris,\nofice,Rome",
  )

  expect refusal(small + "office,\"{name}\",") == "6: {unclosed_quote}"
  expect refusal(small + "matter,\",Birch\nmatter,\",Acme\n") == "6: {unclosed_quote}"
  expect refusal("name,client,kind\n\"Paris,,office\nRome\",,office") == "2: {unclosed_quote}"
  expect refusal(small + "office,\"Paris,\roffice,Rome\",")
    == "6: a CR isn't followed by an LF: a cell can't hold a line break"
}

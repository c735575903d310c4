import random

const firm = """
  kind,name,client
  client,Acme,
  client,Birch,
  matter,Merger,Acme
  matter,Lease,Birch
  matter,Merger,Birch
  seniority,Partner,
  seniority,Associate,
  office,London,
  office,Paris,
  """

const header = "action,amount,client,matter,seniority,office,from,to,source\n"

fn rule(row: Str, top: Str = header) -> Rule { read(top + row, catalog.read(firm))[0].value }

fn refusal(row: Str, top: Str = header) -> Text {
  _ = rule(row, top) catch e { return "{e.line else 0}: {e.message}" }
  "accepted"
}

test "a blank cell selects everything" {
  days = Span { first: earliest_day, last: latest_day }
  expect rule("set,450.5,,,,,,,") == Rule {
    line: 2,
    term: Term { action: :set(450.50) },
    days,
    is_from_blank: true,
    is_to_blank: true,
  }

  expect rule("cap,0,,,,,0000-01-01,9999-12-31,")
    == Rule { line: 2, term: Term { action: :cap(0) }, days }
}

test "each cell narrows its own category" {
  expect rule("Discount,12.5 %,birch,Merger,Partner,Paris | London,1970-01-02,1970-01-31,Letter")
    == Rule {
      line: 2,
      term: Term { action: :discount(12.5, none), source: "Letter" },
      clients: :only(Set.of([1])),
      matters: :only(Set.of([1])),
      seniorities: :only(Set.of([0])),
      offices: :only(Set.of([0, 1])),
      days: Span { first: 1, last: 30 },
    }
}

test "a rate that could be misread is refused" {
  amount = each("", "-1", "+1", "1e3", "1.500", "1,500", "$5", "5%", ".5", "92233720368547758.08")
  expect refusal("{each("set", "cap")},\"{amount}\",,,,,,,")
    == "2: \"{amount}\" isn't a rate such as 450 or 1250.50"
}

test "a percentage that could be misread is refused" {
  amount = each("", "%", "10", "0.1", "-1%", "100.0001%", "1.00001%", "10%%")
  (action, noun) = each(("discount", "a discount"), ("raise", "a raise"), ("freeze", "an increase"))
  expect refusal("{action},{amount},,,,,,,")
    == "2: \"{amount}\" isn't {noun} from 0% to 100%, such as 12.5%"
}

test "any amount reads back as it's printed" (rate: Rate, percent: Adjustment) {
  expect parse_rate("{rate}") == rate
  expect parse_percent("{percent}%") == percent
}

test "unknown names are refused" {
  expect refusal("rise,1,,,,,,,")
    == `2: the action "rise" isn't set, discount, cap, raise or freeze`
  expect refusal("set,1,Acne,,,,,,") == `2: unknown client "Acne"`
  expect refusal("set,1,Acme,Lease,,,,,") == `2: unknown matter "Lease"`
  expect refusal("set,1,,,*,,,,") == `2: unknown seniority "*"`
  expect refusal("set,1,,,,London|,,,") == `2: unknown office ""`
}

test "a matter needs one client" {
  expect refusal("set,1,{each("", "Acme|Birch")},Merger,,,,,")
    == "2: a rule that names a matter has to name just one client"
}

test "bad dates are refused" {
  expect refusal("set,1,,,,,2027-02-29,,") == `2: "2027-02-29" isn't a date such as 2027-03-31`
  expect refusal("set,1,,,,,,3/4/2027,") == `2: "3/4/2027" isn't a date such as 2027-03-31`
  expect refusal("set,1,,,,,2027-03-02,2027-03-01,") == "2: the rule ends before it begins"
}

const freeze_header = "action,amount,from,to,as_of\n"

test "a freeze begins the day after its as_of, unless it names a later one" {
  (from, first) = each(("", 10), ("1970-01-11", 10), ("1970-01-12", 11))
  expect rule("Freeze,3%,{from},1970-01-12,1970-01-10", freeze_header) == Rule {
    line: 2,
    term: Term { action: :freeze(3, 9) },
    days: Span { first, last: 11 },
    is_from_blank: from == "",
  }
}

test "a freeze needs an as_of, and no other action has one" {
  expect refusal("freeze,0%,,,,,,,") == "2: a freeze needs an as_of date"
  expect refusal("freeze,0%,,,", freeze_header) == "2: a freeze needs an as_of date"
  expect refusal("freeze,0%,,,2026", freeze_header) == `2: "2026" isn't a date such as 2027-03-31`
  expect refusal("{each("set,1", "cap,1", "discount,1%", "raise,1%")},,,2026-12-31", freeze_header)
    == "2: only a freeze has an as_of date"
}

test "a freeze whose days aren't after its as_of is refused" {
  days = each(
    "2027-03-01,,2027-03-01",
    "2027-02-01,2027-04-01,2027-03-01",
    ",2027-03-01,2027-03-01",
    "2027-04-01,2027-02-01,2027-03-01",
    ",,9999-12-31",
  )

  expect refusal("freeze,0%,2027-01-01,,2026-12-31\nfreeze,0%,{days}", freeze_header)
    == "3: a freeze can only cover days after its as_of date"
}

const rounding_header = "action,amount,as_of,round_to\n"

test "a discount or a raise may have a round_to" {
  expect rule("discount,10%,, 0.25 ", rounding_header).term.action == :discount(10, 0.25)
  expect rule("raise,10%,,{each("5", "5.0", "05.00")}", rounding_header).term.action
    == :raise(10, 5)
  expect rule("raise,10%,,0.01", rounding_header).term.action == :raise(10, 0.01)
  expect rule("raise,10%,, ", rounding_header).term.action == :raise(10, none)
}

test "a round_to that's zero, or isn't written as a rate, is refused" {
  cell = each(
    "0",
    "0.00",
    "-5",
    "+5",
    "0.001",
    "1.500",
    "1,000",
    "$5",
    "5%",
    ".5",
    "92233720368547758.08",
  )
  expect refusal("{each("discount", "raise")},1%,,\"{cell}\"", rounding_header)
    == "2: \"{cell}\" isn't an amount above zero to round to, such as 5 or 0.25"
}

test "no other action has a round_to" {
  expect refusal(
    "{each("set,1,", "cap,1,", "freeze,1%,2026-12-31")},{each("5", "0", "x")}",
    rounding_header,
  ) == "2: only a discount or a raise has a round_to"
}

test "a quoted source is read as it's written, commas included" {
  source = each("Discount, 10%", "Letter, 3 May, 2027, cap, page 2", "Cap")
  expect rule("cap,1,,,,,,,\"{source}\"").term.source == source
}

test "a source can't hold a line break" {
  (term, source) = each(
    ("cap,1", "Letter, 3 May, 2027\nthe cap, page 2"),
    ("discount,10%", "\ncap,700,,,,,,,"),
    ("discount,10%", "\ncapp,700,,,,,,,"),
    ("discount,10%", "\n,700,,,,,,,"),
    ("discount,10%", "\ncap,700,"),
    ("discount,10%", "\rcap,700,,,,,,,"),
    ("discount,10%", "\rcap,700,"),
  )

  fault = if source.has('\r') {
    "a CR isn't followed by an LF"
  } else {
    "a quote isn't closed on this line"
  }

  expect refusal("{term},,,,,,,\"{source}\"") == "2: {fault}: a cell can't hold a line break"
}

// The tests below draw rules, type each one out as a person might, and read the file back.

// A rule, and the cells that say it, in the order of `columns`.
data Draft { rule: Rule, cells: List<Text> }

const columns: List<Text> = [
  "action", "amount", "client", "matter", "seniority", "office", "from", "to", "round_to", "source",
]

const actions: List<(Action, Text, Text, Text)> = [
  (:set(450), "set", "450", ""),
  (:set(0.05), "set", "0.05", ""),
  (:cap(450), "cap", "450.0", ""),
  (:discount(12.5, none), "discount", "12.5%", ""),
  (:discount(100, none), "discount", "100 %", ""),
  (:raise(2.5, none), "raise", "2.50%", ""),
  (:discount(12.5, 0.25), "discount", "12.5%", "0.25"),
  (:raise(2.5, 5), "raise", "2.5%", "5"),
]

const dates: List<(Day, Text)> = [(-1, "1969-12-31"), (0, "1970-01-01"), (21_243, "2028-02-29")]
const sources: List<Text> = ["", "", "Letter", "Birch, \"§ 2\" | 3", "page 1\tpage 2"]
const matters_by_client: List<List<Text>> = [["Merger"], ["Lease", "Merger"]]

fn typed(word: Str, edit rng: random.Rng) -> Text {
  match rng.below(4) {
    0 => word.upper_ascii()
    1 => " {word}\u{a0}"
    else => word
  }
}

// Up to three of these names, which may list one twice.
fn some_names(names: [Text], edit rng: random.Rng) -> (Selection, Text) {
  var ids = Set<Id>(), words = List<Text>()
  for _ in 0..rng.below(4) {
    id = rng.below(names.size)
    ids.add(id)
    words.push(typed(names[id], edit rng))
  }

  (if ids.is_empty() { :all } else { :only(ids) }, words.join("|"))
}

fn some_draft(edit rng: random.Rng) -> Draft {
  (action, word, amount, round_to) = actions[rng.below(actions.size)]
  (clients, client) = some_names(["Acme", "Birch"], edit rng)
  (matters, matter) = if clients is :only(ids) and ids.keys() is [id] {
    some_names(matters_by_client[id], edit rng)
  } else {
    (Selection.all, Text(""))
  }

  (seniorities, seniority) = some_names(["Partner", "Associate"], edit rng)
  (offices, office) = some_names(["London", "Paris"], edit rng)
  ends = [rng.below(dates.size), rng.below(dates.size)].sorted()
  (first, from) = if rng.below(2) == 0 { dates[ends[0]] } else { (Day(-719_528), Text("")) }
  (last, to) = if rng.below(2) == 0 { dates[ends[1]] } else { (Day(2_932_896), Text("")) }
  source = sources[rng.below(sources.size)]
  Draft {
    rule: Rule {
      line: 0,  // `file_of` chooses it.
      term: Term { action, source },
      clients,
      matters,
      seniorities,
      offices,
      days: Span { first, last },
      is_from_blank: from == "",
      is_to_blank: to == "",
    },
    cells: [
      typed(word, edit rng),
      amount,
      client,
      matter,
      seniority,
      office,
      from,
      to,
      round_to,
      source,
    ],
  }
}

// Some rows repeat the one before, since two equal discounts aren't the same as one.
fn some_drafts(edit rng: random.Rng) -> List<Draft> {
  var drafts: List<Draft> = [some_draft(edit rng)]
  for at in 0..rng.below(8) {
    drafts.push(if rng.below(4) == 0 { drafts[at] } else { some_draft(edit rng) })
  }

  drafts
}

fn quoted(cell: Str) -> Text {
  if cell.bytes.any(byte => byte is ',' | '"') { "\"{cell.replace("\"", "\"\"")}\"" } else { cell }
}

// Returns the file, and each draft's line. The columns are shuffled, an unused one may be left out,
// and there may be blank rows.
fn file_of(drafts: [Draft], edit rng: random.Rng) -> (Text, List<Int>) {
  var order = List<Size>(), lines = List<Int>()
  for at in 0..columns.size {
    if at < 2 or drafts.any(draft => draft.cells[at] != "") or rng.below(2) == 0 { order.push(at) }
  }

  rng.shuffle(edit order)
  ending = ["\n", "\r\n"][rng.below(2)]
  var text = order.map(at => columns[at]).join(",") + ending
  for draft in drafts {
    if rng.below(4) == 0 { text.add(" ,".repeat(rng.below(columns.size)) + ending) }
    lines.push(text.count("\n") + 1)
    text.add(order.map(at => quoted(draft.cells[at])).join(",") + ending)
  }

  (if rng.below(2) == 0 { text } else { text.trim_suffix(ending) }, lines)
}

test "each row becomes one rule, in its place, with just what it lists" (seed: u32) {
  var rng = random.new(seed)
  drafts = some_drafts(edit rng)
  (text, lines) = file_of(drafts, edit rng)
  expect read(text, catalog.read(firm)).map(each => each.value)
    == List.filled_by(drafts.size, at => Rule { ..drafts[at].rule, line: lines[at] })
}

// For each column but the source, cells that are mistakes whatever the rest of the row says.
const slips: List<List<Text>> = [
  ["", "sett", "set|cap", "#set"],
  ["", "4 50", "5%%", "-5", "450|500"],
  ["Acm", "Acme|", "|", "Acme|Birc", "Acme,Birch", "*", "\u{200b}", "London"],
  ["Merge", "|Merger", "Merger|Tax", "-"],
  ["Partners", "Partner||Associate", "all", "Paris"],
  ["Lyon", "Lyon|Paris", "London Paris", "Partner"],
  ["2027", "2027-02-29", "1970-1-1", "?"],
  ["2028-02-30", "2028-02-29 17:00", "never"],
  ["0", "5%", "0.005", "5|10"],
]

test "a slip in any cell is refused, with its line" (seed: u32) {
  var rng = random.new(seed)
  drafts = some_drafts(edit rng)
  for column, cells in slips {
    var spoiled = copy drafts
    row = rng.below(drafts.size)
    spoiled[row].cells[column] = cells[rng.below(cells.size)]
    (text, lines) = file_of(spoiled, edit rng)
    expect refused_line(text) == lines[row]
  }
}

test "two stray quotes never drop a rule" (seed: u32) {
  var rng = random.new(seed)
  var drafts = some_drafts(edit rng) + some_drafts(edit rng)
  for edit draft in drafts { draft.cells[columns.size - 1] = "" }
  column = rng.below(columns.size)
  first = rng.below(drafts.size - 1)
  last = first + 1 + rng.below(drafts.size - 1 - first)
  for at in [column, columns.size - 1] {
    var spoiled = copy drafts
    spoiled[first].cells[at] = "<quote>{drafts[first].cells[at]}"
    spoiled[last].cells[at] = "{drafts[last].cells[at]}<quote>"
    (text, lines) = file_of(spoiled, edit rng)
    expect refused_line(text.replace("<quote>", "\"")) == lines[first]
  }
}

fn refused_line(text: Str) -> Size? {
  _ = read(text, catalog.read(firm)) catch e { return e.line }
  none
}

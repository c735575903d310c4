// Reads the rules, and looks their names up in the catalog.
import time
import unicode
import ./catalog { Catalog, Names, separator }
import ./rates { Action, Discount, Money, Percentage, Rate, Term }
import ./rules { Rule, Selection, SharedRule }
import ./sheet { Record }
import ./work { Day, Id, Span, earliest_day, latest_day }

const optional_columns: [Str] = ["client", "matter", "seniority", "office", "from", "to", "source"]

pub fn read(text: Str, catalog: Catalog) -> List<SharedRule> {
  sheet.read(text, ["action", "amount"], optional_columns)
    .map(record => Frozen.of(read_rule(record, catalog)))
}

fn read_rule(record: Record, catalog: Catalog) -> Rule {
  term = Term { action: read_action(record), source: read_source(record) }
  clients = read_selection(record, "client", catalog.clients)
  Rule {
    term,
    clients,
    matters: read_matters(record, clients, catalog),
    seniorities: read_selection(record, "seniority", catalog.seniorities),
    offices: read_selection(record, "office", catalog.offices),
    days: read_days(record),
  }
}

fn read_action(record: Record) -> Action {
  word = record.cell("action")
  match word.lower_ascii() {
    "set" => :set(read_rate(record))
    "discount" => :discount(read_discount(record))
    "cap" => :cap(read_rate(record))
    else => fail record.mistake("the action \"{word}\" isn't set, discount or cap")
  }
}

// Two stray quotes, such as ditto marks, make one cell of all the rows between them. Any other
// column would refuse that cell, but a source can be any text.
fn read_source(record: Record) -> Str {
  source = record.cell("source")
  if record.has_line_break and source.lines().any(line => looks_like_rule(line)) {
    fail record.mistake("the source has another rule inside it: look for a stray \"")
  }

  source
}

fn looks_like_rule(line: Str) -> Bool {
  line.has(',')
    and line.split(',').any(cell => unicode.trim(cell).lower_ascii() is "set" | "discount" | "cap")
}

fn read_rate(record: Record) -> Rate {
  amount = record.cell("amount")
  parse_rate(amount) else fail record.mistake("\"{amount}\" isn't a rate such as 450 or 1250.50")
}

fn read_discount(record: Record) -> Discount {
  amount = record.cell("amount")
  parse_discount(amount)
    else fail record.mistake("\"{amount}\" isn't a discount from 0% to 100%, such as 12.5%")
}

fn parse_rate(text: Str) -> Rate? {
  if not is_plain_number(text, Money.places) { return none }
  Rate.of(try Money.read(text))
}

// The sign is required, since a bare 0.1 could mean 10%, 0.1% or ten cents.
fn parse_discount(text: Str) -> Discount? {
  number = (try text.strip_suffix("%")).trim()
  if not is_plain_number(number, Percentage.places) { return none }
  Discount.of(try Percentage.read(number))
}

// Even zeros count as places, since 1.500 means fifteen hundred in many countries.
fn is_plain_number(text: Str, max_places: Int) -> Bool {
  (whole, fraction) = text.cut('.')
  is_digits(whole)
    and (fraction is not some(places) or (is_digits(places) and places.size <= max_places))
}

fn is_digits(text: Str) -> Bool {
  not text.is_empty() and text.bytes.all(byte => byte.is_digit())
}

fn read_selection(record: Record, column: Str, names: Names) -> Selection {
  cell = record.cell(column)
  if cell.is_empty() { return :all }

  var ids = Set<Id>()
  for part in cell.split_text(separator) {
    name = unicode.trim(part)
    ids.add(names.find(name) else fail record.mistake("unknown {column} \"{name}\""))
  }

  :only(ids)
}

// Two clients may use one name for their matters, so a matter means nothing without its client.
fn read_matters(record: Record, clients: Selection, catalog: Catalog) -> Selection {
  if record.cell("matter").is_empty() { return :all }
  if clients is :only(ids) and ids.keys() is [client] {
    return read_selection(record, "matter", catalog.matters[client])
  }

  fail record.mistake("a rule that names a matter has to name just one client")
}

fn read_days(record: Record) -> Span {
  first = read_day(record, "from") else earliest_day
  last = read_day(record, "to") else latest_day
  if first > last { fail record.mistake("the rule ends before it begins") }
  Span { first, last }
}

// Returns none for a blank cell.
fn read_day(record: Record, column: Str) -> Day? {
  cell = record.cell(column)
  if cell.is_empty() { return none }
  date =
    time.Date.parse(cell) else fail record.mistake("\"{cell}\" isn't a date such as 2027-03-31")
  date.day_number()
}

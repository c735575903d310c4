// Reads the rules, and looks their names up in the catalog.
import time
import unicode
import ./catalog { Catalog, Names, separator }
import ./rates { Action, Adjustment, Increment, Money, Percentage, Rate, Term }
import ./rules { Rule, Selection, SharedRule, in_line_order }
import ./sheet { Record }
import ./work { Day, Id, Span, earliest_day, latest_day }

const optional_columns: [Str] = [
  "client", "matter", "seniority", "office", "from", "to", "as_of", "round_to", "source",
]

pub fn read(text: Str, catalog: Catalog) -> List<SharedRule> {
  claim if succeeds { in_line_order(result) }

  of_records(sheet.read(text, ["action", "amount"], optional_columns), catalog)
}

// A blank cell selects everything, and any other selects just the names that it lists, all of
// which are known.
spec fn cell_lists(cell: Str, names: Names, selection: Selection) -> Bool {
  :only(ids) = selection else return cell.size == 0
  cell.size > 0 and are_ids_of(ids, cell.split_text("|"), names)
}

spec fn are_ids_of(ids: Set<Id>, parts: [Str], names: Names) -> Bool {
  (every part in parts { names.find(unicode.trim(part)) is some(id) and ids.has(id) })
    and every id in ids {
      any part in parts { names.find(unicode.trim(part)) == id }
    }
}

spec fn row_lists_names(record: Record, catalog: Catalog, rule: Rule) -> Bool {
  cell_lists(record.cell("client"), catalog.clients, rule.clients)
    and row_lists_matters(record, catalog, rule.clients, rule.matters)
    and cell_lists(record.cell("seniority"), catalog.seniorities, rule.seniorities)
    and cell_lists(record.cell("office"), catalog.offices, rule.offices)
}

// Any matters that the row names are those of its one client.
spec fn row_lists_matters(
  record: Record,
  catalog: Catalog,
  clients: Selection,
  matters: Selection,
) -> Bool {
  if matters is :all { return record.cell("matter").size == 0 }
  clients is :only(ids)
    and ids.keys() is [client]
    and client < catalog.matters.size
    and cell_lists(record.cell("matter"), catalog.matters[client], matters)
}

spec fn cell_gives_day(cell: Str, day: Day, if_blank: Int) -> Bool {
  if cell.size == 0 { day == if_blank } else { time.Date.parse(cell)?.day_number() == day }
}

spec fn row_gives_days(record: Record, rule: Rule) -> Bool {
  soonest = if rule.term.action is :freeze(_, as_of) { as_of + 1 } else { earliest_day }
  cell_gives_day(record.cell("from"), rule.days.first, soonest)
    and cell_gives_day(record.cell("to"), rule.days.last, latest_day)
    and rule.is_from_blank == (record.cell("from").size == 0)
    and rule.is_to_blank == (record.cell("to").size == 0)
}

// So a blank date leaves no day out.
claim every day: Day { earliest_day <= day <= latest_day }

spec fn cell_gives_increment(cell: Str, round_to: Increment?) -> Bool {
  increment = round_to else return cell.size == 0
  cell.size > 0 and parse_rate(cell)?.units == increment.units
}

spec fn row_gives_term(record: Record, term: Term) -> Bool {
  word = record.cell("action").lower_ascii()
  amount = record.cell("amount")
  as_of = record.cell("as_of")
  rounding = record.cell("round_to")
  term.source == record.cell("source")
    and (as_of.size == 0 or word == "freeze")
    and (rounding.size == 0 or word == "discount" or word == "raise")
    and match term.action {
      :set(rate) => word == "set" and parse_rate(amount) == rate
      :discount(percent, round_to) => word == "discount"
        and parse_percent(amount) == percent
        and cell_gives_increment(rounding, round_to)
      :cap(limit) => word == "cap" and parse_rate(amount) == limit
      :raise(percent, round_to) => word == "raise"
        and parse_percent(amount) == percent
        and cell_gives_increment(rounding, round_to)
      :freeze(allowed, day) => word == "freeze"
        and parse_percent(amount) == allowed
        and time.Date.parse(as_of)?.day_number() == day
    }
}

fn of_records(records: [Record], catalog: Catalog) -> List<SharedRule> {
  // Each row becomes one rule, in its place, with just the term, names and days that it lists.
  claim if succeeds {
    result.size == records.size and every at, rule in result {
      rule.line == records[at].line
        and row_gives_term(records[at], rule.term)
        and row_lists_names(records[at], catalog, rule.value)
        and row_gives_days(records[at], rule.value)
    }
  }

  // A rate that was agreed for one client's matter never reaches another client.
  claim if succeeds {
    every rule in result {
      every a: Id, b: Id {
        if rule.matters is :only(_) and rule.clients.has(a) and rule.clients.has(b) { a == b }
      }
    }
  }

  records.map(record => Frozen.of(read_rule(record, catalog)))
}

fn read_rule(record: Record, catalog: Catalog) -> Rule {
  claim if succeeds {
    result.line == record.line and row_gives_term(record, result.term)
  }

  claim if succeeds { row_lists_names(record, catalog, result) }
  claim if succeeds { row_gives_days(record, result) }

  term = Term { action: read_action(record), source: record.cell("source") }
  clients = read_selection(record, "client", catalog.clients)
  Rule {
    line: record.line,
    term,
    clients,
    matters: read_matters(record, clients, catalog),
    seniorities: read_selection(record, "seniority", catalog.seniorities),
    offices: read_selection(record, "office", catalog.offices),
    days: read_days(record, term.action),
    is_from_blank: record.cell("from").is_empty(),
    is_to_blank: record.cell("to").is_empty(),
  }
}

fn read_action(record: Record) -> Action {
  word = record.cell("action")
  action: Action = match word.lower_ascii() {
    "set" => :set(read_rate(record))
    "discount" => :discount(read_percent(record, "a discount"), read_round_to(record))
    "cap" => :cap(read_rate(record))
    "raise" => :raise(read_percent(record, "a raise"), read_round_to(record))
    "freeze" => :freeze(read_percent(record, "an increase"), read_as_of(record))
    else => fail record.mistake("the action \"{word}\" isn't set, discount, cap, raise or freeze")
  }

  if action is not :freeze(_, _) and not record.cell("as_of").is_empty() {
    fail record.mistake("only a freeze has an as_of date")
  }

  if action is not :discount(_, _) | :raise(_, _) and not record.cell("round_to").is_empty() {
    fail record.mistake("only a discount or a raise has a round_to")
  }

  action
}

// Returns none for a blank cell.
fn read_round_to(record: Record) -> Increment? {
  cell = record.cell("round_to")
  if cell.is_empty() { return none }
  if parse_rate(cell) is some(amount) and amount > 0 { return amount }
  fail record.mistake("\"{cell}\" isn't an amount above zero to round to, such as 5 or 0.25")
}

fn read_as_of(record: Record) -> Day {
  read_day(record, "as_of") else fail record.mistake("a freeze needs an as_of date")
}

fn read_rate(record: Record) -> Rate {
  amount = record.cell("amount")
  parse_rate(amount) else fail record.mistake("\"{amount}\" isn't a rate such as 450 or 1250.50")
}

fn read_percent(record: Record, noun: Str) -> Adjustment {
  amount = record.cell("amount")
  parse_percent(amount)
    else fail record.mistake("\"{amount}\" isn't {noun} from 0% to 100%, such as 12.5%")
}

fn parse_rate(text: Str) -> Rate? {
  if not is_plain_number(text, Money.places) { return none }
  Rate.of(try Money.read(text))
}

// The sign is required, since a bare 0.1 could mean 10%, 0.1% or ten cents.
fn parse_percent(text: Str) -> Adjustment? {
  number = (try text.strip_suffix("%")).trim()
  if not is_plain_number(number, Percentage.places) { return none }
  Adjustment.of(try Percentage.read(number))
}

// Even zeros count as places, since 1.500 means fifteen hundred in many countries.
fn is_plain_number(text: Str, max_places: Int) -> Bool {
  (whole, fraction) = text.cut('.')
  is_digits(whole)
    and (fraction is not some(places) or (is_digits(places) and places.size <= max_places))
}

fn is_digits(text: Str) -> Bool {
  not text.is_empty() and text.bytes.all(byte => byte.is_digit())
}

fn read_selection(record: Record, column: Str, names: Names) -> Selection {
  claim if succeeds { cell_lists(record.cell(column), names, result) }

  cell = record.cell(column)
  if cell.is_empty() { return :all }

  var ids = Set<Id>()
  parts = cell.split_text(separator)
  for at, part in parts {
    invariant are_ids_of(ids, parts[..at], names)

    name = unicode.trim(part)
    ids.add(names.find(name) else fail record.mistake("unknown {column} \"{name}\""))
  }

  :only(ids)
}

// Two clients may use one name for their matters, so a matter means nothing without its client.
fn read_matters(record: Record, clients: Selection, catalog: Catalog) -> Selection {
  if record.cell("matter").is_empty() { return :all }
  if clients is :only(ids) and ids.keys() is [client] {
    return read_selection(record, "matter", catalog.matters[client])
  }

  fail record.mistake("a rule that names a matter has to name just one client")
}

fn read_days(record: Record, action: Action) -> Span {
  soonest: Int = if action is :freeze(_, as_of) { as_of + 1 } else { earliest_day }
  first: Int = read_day(record, "from") else soonest
  last = read_day(record, "to") else latest_day
  if min(first, last) < soonest {
    fail record.mistake("a freeze can only cover days after its as_of date")
  }

  if first > last { fail record.mistake("the rule ends before it begins") }
  Span { first, last }
}

// Returns none for a blank cell.
fn read_day(record: Record, column: Str) -> Day? {
  cell = record.cell(column)
  if cell.is_empty() { return none }
  date =
    time.Date.parse(cell) else fail record.mistake("\"{cell}\" isn't a date such as 2027-03-31")
  date.day_number()
}

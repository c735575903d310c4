// The firm's clients, matters, seniorities and offices.
import unicode
import ./sheet { Mistake, Record }
import ./work { Block, Id, Span, Work }

// What stands between the names in a cell.
pub const separator = "|"

// Names in the order they were listed. Case doesn't tell two names apart.
pub type Names { pub readonly spellings: List<Text> = [], ids: Map<Text, Id> = Map() }
  // The index has just these names, so no two of them read the same.
  claim every id, name in @spellings { @ids.get(unicode.name_key(name)) == id }
  claim every key, id in @ids {
    id < @spellings.size and unicode.name_key(@spellings[id]) == key
  }

  // A name can't be taken for a blank cell, or for two names.
  claim every name in @spellings { name.size > 0 and not name.has('|') }

pub fn Names.find(self, name: Str) -> Id? {
  claim every id: Id { (result == id) == @is_named(id, name) }

  @ids.get(unicode.name_key(name))
}

pub spec fn Names.is_named(self, id: Id, name: Str) -> Bool {
  id < @spellings.size and unicode.name_key(@spellings[id]) == unicode.name_key(name)
}

fn Names.all(self) -> List<Id> {
  claim every id: Id { result.has(id) == (id < @spellings.size) }
  claim every id: Id { result.count_of(id) <= 1 }

  List.filled_by(@spellings.size, id => id)
}

// Adds the name that this row of the catalog lists.
fn Names.add(edit self, record: Record) {
  claim if succeeds { @spellings == old @spellings + [record.cell("name")] }

  name = record.cell("name")
  if name.is_empty() { fail record.mistake("the name is blank") }
  if name.contains(separator) { fail record.mistake("a name can't contain \"{separator}\"") }
  if @find(name) is not none { fail record.mistake("\"{name}\" is listed twice") }

  @ids[unicode.name_key(name)] = @spellings.size
  @spellings.push(name)
}

pub type Catalog {
  pub readonly clients: Names = Names {},
  pub readonly matters: List<Names> = [],  // By client.
  pub readonly seniorities: Names = Names {},
  pub readonly offices: Names = Names {},
}
  claim @matters.size == @clients.spellings.size

// The work to price is every listed matter, at every listed seniority and office, on these days.
pub spec fn Catalog.has_work(self, work: Work, days: Span) -> Bool {
  work.client < @clients.spellings.size
    and work.matter < @matters[work.client].spellings.size
    and work.seniority < @seniorities.spellings.size
    and work.office < @offices.spellings.size
    and days.first <= work.day <= days.last
}

// All of a client's work on these days.
pub fn Catalog.work_of(self, client: Id, days: Span) -> Block {
  claim every work: Work {
    result.covers(work) == (work.client == client and @has_work(work, days))
  }

  claim every work: Work { not result.lists_twice(work) }

  Block {
    client,
    matters: @matters[client].all(),
    seniorities: @seniorities.all(),
    offices: @offices.all(),
    days,
  }
}

type Kind = client | matter | seniority | office

pub fn read(text: Str) -> Catalog { of_records(sheet.read(text, ["kind", "name", "client"], [])) }

spec fn rows_of_kind(records: [Record], kind: Str) -> [Record] {
  records.filter(record => record.cell("kind").lower_ascii() == kind)
}

spec fn rows_of_client(records: [Record], clients: Names, client: Id) -> [Record] {
  records.filter(record => clients.is_named(client, record.cell("client")))
}

spec fn Names.are_those_in(self, records: [Record]) -> Bool {
  @spellings == records.map(record => record.cell("name"))
}

fn of_records(records: [Record]) -> Catalog {
  // Each row's name is listed under its kind, in its place, and no other name is.
  claim if succeeds {
    result.clients.are_those_in(rows_of_kind(records, "client"))
      and result.seniorities.are_those_in(rows_of_kind(records, "seniority"))
      and result.offices.are_those_in(rows_of_kind(records, "office"))
  }

  claim if succeeds {
    every client, names in result.matters {
      names.are_those_in(rows_of_client(rows_of_kind(records, "matter"), result.clients, client))
    }
  }

  // No row is passed over for its kind, or for its client.
  claim if succeeds {
    every record in records {
      record.cell("kind").lower_ascii() is "client" | "matter" | "seniority" | "office"
    }
  }

  claim if succeeds {
    every record in rows_of_kind(records, "matter") {
      result.clients.find(record.cell("client")) is not none
    }
  }

  var catalog = Catalog {}, matters = List<Record>()
  for at, record in records {
    invariant catalog.clients.are_those_in(rows_of_kind(records[..at], "client"))
    invariant catalog.seniorities.are_those_in(rows_of_kind(records[..at], "seniority"))
    invariant catalog.offices.are_those_in(rows_of_kind(records[..at], "office"))
    invariant identical(matters[..], rows_of_kind(records[..at], "matter"))
    invariant every names in catalog.matters { names.spellings.size == 0 }

    match kind_of(record) {
      :client => {
        catalog.clients.add(record)
        catalog.matters.push(Names {})
      }
      :matter => matters.push(record)  // Its client may be listed further down.
      :seniority => catalog.seniorities.add(record)
      :office => catalog.offices.add(record)
    }
  }

  for at, record in matters {
    invariant every client, names in catalog.matters {
      names.are_those_in(rows_of_client(matters[..at], catalog.clients, client))
    }

    name = record.cell("client")
    client = catalog.clients.find(name) else fail record.mistake("unknown client \"{name}\"")
    catalog.matters[client].add(record)
  }

  if catalog.omission() is some(message) { fail Mistake { line: none, message } }
  catalog
}

fn kind_of(record: Record) -> Kind {
  word = record.cell("kind")
  kind = Kind.from_name(word.lower_ascii())
    else fail record.mistake("the kind \"{word}\" isn't client, matter, seniority or office")
  has_client = not record.cell("client").is_empty()
  if kind == :matter and not has_client { fail record.mistake("a matter needs its client") }
  if kind != :matter and has_client { fail record.mistake("only a matter has a client") }
  kind
}

// With an empty list, work would get no rows and yet wouldn't be reported as having no rate.
fn Catalog.omission(self) -> Text? {
  if @clients.spellings.is_empty() { return "no client is listed" }
  if @seniorities.spellings.is_empty() { return "no seniority is listed" }
  if @offices.spellings.is_empty() { return "no office is listed" }
  client = try @matters.find_where(matters => matters.spellings.is_empty())
  "no matter is listed for the client \"{@clients.spellings[client]}\""
}

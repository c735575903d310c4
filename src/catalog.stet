// The firm's clients, matters, seniorities and offices.
import unicode
import ./sheet { Mistake, Record }
import ./work { Block, Id, Span }

// What stands between the names in a cell.
pub const separator = "|"

// Names in the order they were listed. Case doesn't tell two names apart.
pub type Names { pub readonly spellings: List<Text> = [], ids: Map<Text, Id> = Map() }

pub fn Names.find(self, name: Str) -> Id? { @ids.get(unicode.name_key(name)) }

fn Names.all(self) -> List<Id> { List.filled_by(@spellings.size, id => id) }

// Adds the name that this row of the catalog lists.
fn Names.add(edit self, record: Record) {
  name = record.cell("name")
  if name.is_empty() { fail record.mistake("the name is blank") }
  if name.contains(separator) { fail record.mistake("a name can't contain \"{separator}\"") }
  if @find(name) is not none { fail record.mistake("\"{name}\" is listed twice") }

  @ids[unicode.name_key(name)] = @spellings.size
  @spellings.push(name)
}

pub type Catalog {
  pub readonly clients: Names = Names {},
  pub readonly matters: List<Names> = [],  // By client.
  pub readonly seniorities: Names = Names {},
  pub readonly offices: Names = Names {},
}

// All of a client's work on these days.
pub fn Catalog.work_of(self, client: Id, days: Span) -> Block {
  Block {
    client,
    matters: @matters[client].all(),
    seniorities: @seniorities.all(),
    offices: @offices.all(),
    days,
  }
}

type Kind = client | matter | seniority | office

pub fn read(text: Str) -> Catalog {
  var catalog = Catalog {}, matters = List<Record>()
  for record in sheet.read(text, ["kind", "name", "client"], []) {
    match kind_of(record) {
      :client => {
        catalog.clients.add(record)
        catalog.matters.push(Names {})
      }
      :matter => matters.push(record)  // Its client may be listed further down.
      :seniority => catalog.seniorities.add(record)
      :office => catalog.offices.add(record)
    }
  }

  for record in matters {
    name = record.cell("client")
    client = catalog.clients.find(name) else fail record.mistake("unknown client \"{name}\"")
    catalog.matters[client].add(record)
  }

  if catalog.omission() is some(message) { fail Mistake { line: none, message } }
  catalog
}

fn kind_of(record: Record) -> Kind {
  word = record.cell("kind")
  kind = Kind.from_name(word.lower_ascii())
    else fail record.mistake("the kind \"{word}\" isn't client, matter, seniority or office")
  has_client = not record.cell("client").is_empty()
  if kind == :matter and not has_client { fail record.mistake("a matter needs its client") }
  if kind != :matter and has_client { fail record.mistake("only a matter has a client") }
  kind
}

// With an empty list, work would get no rows and yet wouldn't be reported as having no rate.
fn Catalog.omission(self) -> Text? {
  if @clients.spellings.is_empty() { return "no client is listed" }
  if @seniorities.spellings.is_empty() { return "no seniority is listed" }
  if @offices.spellings.is_empty() { return "no office is listed" }
  client = try @matters.find_where(matters => matters.spellings.is_empty())
  "no matter is listed for the client \"{@clients.spellings[client]}\""
}

// The work that needs a rate, and blocks of it.
import time

// A name's position in the catalog. Each client numbers its own matters.
pub type Id = Size
pub type Day = time.DayNumber

pub const earliest_day: Day = -719_528  // 0000-01-01
pub const latest_day: Day = 2_932_896   // 9999-12-31

pub fn date_text(day: Day) -> Text { time.Date.from_day_number(day).text() }

// A range of days, which includes both ends.
pub data Span { first: Day, last: Day } where first <= last

pub const all_days = Span { first: earliest_day, last: latest_day }

pub fn Span.has(self, day: Day) -> Bool { @first <= day <= @last }

// The days that are in both, or none if there aren't any.
pub fn Span.overlap(self, other: Span) -> Span? {
  (first, last) = (max(@first, other.first), min(@last, other.last))
  if first <= last { Span { first, last } } else { none }
}

// The categories of which a row can list several names.
pub type Axis = matter | seniority | office

// One combination that the billing system may look up.
pub data Work { client: Id, matter: Id, seniority: Id, office: Id, day: Day }

// The same matter, seniority and office on another day.
pub spec fn Work.on(self, day: Day) -> Work { Work { ..self, day } }

pub fn Work.id(self, axis: Axis) -> Id {
  match axis {
    :matter => @matter
    :seniority => @seniority
    :office => @office
  }
}

// Every combination of these matters, seniorities, offices and days, for one client.
pub data Block {
  client: Id,
  matters: List<Id>,
  seniorities: List<Id>,
  offices: List<Id>,
  days: Span,
}

pub spec fn Block.covers(self, work: Work) -> Bool {
  @client == work.client
    and @matters.has(work.matter)
    and @seniorities.has(work.seniority)
    and @offices.has(work.office)
    and @days.first <= work.day <= @days.last
}

// Some work that the block covers, if it covers any.
pub spec fn Block.first_work(self) -> Work {
  Work {
    client: @client,
    matter: @matters.first() else 0,
    seniority: @seniorities.first() else 0,
    office: @offices.first() else 0,
    day: @days.first,
  }
}

// The block covers this work and lists one of its names twice, which --flat would write as two
// lines that overlap.
pub spec fn Block.lists_twice(self, work: Work) -> Bool {
  @covers(work)
    and (@matters.count_of(work.matter) > 1
      or @seniorities.count_of(work.seniority) > 1
      or @offices.count_of(work.office) > 1)
}

pub fn Block.ids(self, axis: Axis) -> edit List<Id> {
  match axis {
    :matter => @matters
    :seniority => @seniorities
    :office => @offices
  }
}

pub fn Block.with_ids(self, axis: Axis, take ids: List<Id>) -> Block {
  match axis {
    :matter => Block { ..self, matters: ids }
    :seniority => Block { ..self, seniorities: ids }
    :office => Block { ..self, offices: ids }
  }
}

// Orders one client's blocks as the catalog lists their names, and then by date.
pub fn Block.comes_before(self, other: Block) -> Bool {
  (@matters[..], @seniorities[..], @offices[..], @days.first)
    < (other.matters[..], other.seniorities[..], other.offices[..], other.days.first)
}

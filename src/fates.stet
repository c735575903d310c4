// Finds out what the `set`s further down do to each rule's work.
//
// The work is cut as it is for the table, until the same rules apply to all of a part. The table's
// own rows can't tell, since a calculation leaves out the rules that were replaced.
import ./catalog { Catalog }
import ./compiler { groups_treated_alike }
import ./rule_index { RuleIndex }
import ./rules { SharedRule }
import ./timeline { last_steady_day }
import ./work { Axis, Block, Span }

// What becomes of the work that a rule covers, within the period, that has a rate.
pub data Fate {
  is_kept: Bool = false,              // Some of it is covered by no later `set`.
  first_set: Size? = none,            // The line of the first later `set` that covers any of it.
  first_firm_wide_set: Size? = none,  // The same, of those that name no client.
}

// The fate of two lots of work together.
fn Fate.combined(self, other: Fate) -> Fate {
  Fate {
    is_kept: @is_kept or other.is_kept,
    first_set: earlier(@first_set, other.first_set),
    first_firm_wide_set: earlier(@first_firm_wide_set, other.first_firm_wide_set),
  }
}

fn earlier(a: Size?, b: Size?) -> Size? {
  if a is some(first) and b is some(second) { min(first, second) } else { a else b }
}

pub type Fates { by_line: Map<Size, Fate> = Map() }

pub fn Fates.of_line(self, line: Size) -> Fate { @by_line.get(line) else Fate {} }

pub fn Fates.new(catalog: Catalog, rules: [SharedRule], period: Span) -> Fates {
  var fates = Fates {}
  by_client = RuleIndex(rules, :client)
  for client in 0..catalog.clients.spellings.size {
    block = catalog.work_of(client, period)
    fates.add_block(by_client.selecting(client), block, [:matter, :seniority, :office])
  }

  fates
}

// Cuts the block on each of these axes, and then by date.
fn Fates.add_block(edit self, rules: [SharedRule], block: Block, axes: [Axis]) {
  [axis, ..] = axes else return @add_days(rules, block.days)
  index = RuleIndex(rules, :axis(axis))
  for group in groups_treated_alike(index, block.ids(axis)) {
    @add_block(index.selecting(group[0]), block, axes[1..])
  }
}

fn Fates.add_days(edit self, rules: [SharedRule], days: Span) {
  var first: Int = days.first
  while first <= days.last {
    @add_work(rules.filter(rule => rule.days.has(first)))
    first = last_steady_day(rules, Span { first, last: days.last }) + 1
  }
}

// Adds some work to which just these rules apply.
fn Fates.add_work(edit self, rules: [SharedRule]) {
  if not rules.any(rule => rule.is_set()) { return }  // It has no rate.

  var fate = Fate { is_kept: true }
  for rule in reverse rules {
    @by_line[rule.line] = @of_line(rule.line).combined(fate)
    if rule.is_set() {
      fate.is_kept = false
      fate.first_set = rule.line
      if rule.clients is :all { fate.first_firm_wide_set = rule.line }
    }
  }
}

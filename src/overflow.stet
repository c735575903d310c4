// Finds any raise that takes a rate past the largest, so that it's refused before a row is written.
//
// Every day counts, so that the period never decides whether a file is accepted.
import ./bases { find_bases, rate_on }
import ./catalog { Catalog }
import ./compiler { groups_treated_alike }
import ./rates { Rate, raised }
import ./rule_index { RuleIndex }
import ./rules { SharedRule }
import ./timeline { last_steady_day }
import ./work { Axis, Block, Span, all_days }

pub fn check(catalog: Catalog, rules: [SharedRule]) {
  by_client = RuleIndex(rules, :client)
  for client in 0..catalog.clients.spellings.size {
    block = catalog.work_of(client, all_days)
    check_block(by_client.selecting(client), block, [:matter, :seniority, :office])
  }
}

// Cuts the block on each of these axes, and then by date, but no further than it has to.
fn check_block(rules: [SharedRule], block: Block, axes: [Axis]) {
  if has_room(rules) { return }

  [axis, ..] = axes else return check_days(rules, block.days)
  index = RuleIndex(rules, :axis(axis))
  for group in groups_treated_alike(index, block.ids(axis)) {
    check_block(index.selecting(group[0]), block.with_ids(axis, group), axes[1..])
  }
}

// Each `set` could take all the raises below it, as it can for any ordinary rates.
fn has_room(rules: [SharedRule]) -> Bool {
  var highest: Rate = 0
  for rule in rules {
    match rule.term.action {
      :set(rate) => highest = max(highest, rate)
      :raise(percent) => highest = raised(highest, percent) else return false
      :discount(_) | :cap(_) | :freeze(_, _) => {}
    }
  }

  true
}

fn check_days(rules: [SharedRule], days: Span) {
  bases = find_bases(rules)
  var first: Int = days.first
  while first <= days.last {
    _ = rate_on(rules, bases, first)
    first = last_steady_day(rules, Span { first, last: days.last }) + 1
  }
}

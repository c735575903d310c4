// Finds any raise that takes a rate past the largest, so that it's refused before a row is written.
//
// Every day counts, so that the period never decides whether a file is accepted.
import ./bases { Overflow, find_bases, overflows, rate_on }
import ./catalog { Catalog }
import ./cutting { Cut, narrowed, selects_except }
import ./rates { Rate, raised }
import ./rule_index { RuleIndex }
import ./rules { SharedRule, all_select, cents_for }
import ./timeline { last_steady_day }
import ./work { Axis, Block, Span, Work, all_days }

pub fn check(catalog: Catalog, rules: [SharedRule]) {
  // It refuses just the rules that have such a raise, and gives that raise's line.
  claim if succeeds {
    every work: Work, line: Size {
      not (catalog.has_work(work, all_days) and overflows(rules, line, work))
    }
  }

  claim if fails Overflow { line } {
    any work: Work {
      catalog.has_work(work, all_days) and overflows(rules, line, work)
    }
  }

  by_client = RuleIndex(rules, :client)
  for client in 0..catalog.clients.spellings.size {
    invariant every work: Work, line: Size {
      not (work.client < client
        and catalog.has_work(work, all_days)
        and overflows(rules, line, work))
    }

    block = catalog.work_of(client, all_days)
    check_block(narrowed(by_client, client), block, [:matter, :seniority, :office])
  }
}

// Cuts the block on each of these axes, and then by date, but no further than it has to.
fn check_block(rules: [SharedRule], block: Block, axes: [Axis]) {
  proved require block.days == all_days
  proved require every axis: Axis { axes.has(axis) or block.ids(axis).size > 0 }
  proved require every work: Work {
    if block.covers(work) {
      every rule in rules { selects_except(rule.value, axes, work) }
    }
  }

  claim if succeeds {
    every work: Work, line: Size { not (block.covers(work) and overflows(rules, line, work)) }
  }

  claim if fails Overflow { line } {
    any work: Work { block.covers(work) and overflows(rules, line, work) }
  }

  if has_room(rules) { return }

  [axis, ..] = axes else return check_days(rules, block)
  cut = Cut(rules, block, axis)
  for at in 0..cut.part_count() {
    invariant every work: Work, line: Size {
      not (cut.times_covered(at, work) > 0 and overflows(rules, line, work))
    }

    part = cut.part(at)
    check_block(part.rules, part.block, axes[1..])
  }
}

// Each `set` could take all the raises below it, as it can for any ordinary rates.
fn has_room(rules: [SharedRule]) -> Bool {
  claim every work: Work, line: Size { not (result and overflows(rules, line, work)) }

  var highest: Rate = 0
  for at, rule in rules {
    invariant every work: Work {
      cents_for(rules[..at], work) is not some(cents) or cents <= highest.units
    }

    match rule.term.action {
      :set(rate) => highest = max(highest, rate)
      :raise(percent, round_to) => highest = raised(highest, percent, round_to) else return false
      :discount(_, _) | :cap(_) | :freeze(_, _) => {}
    }
  }

  true
}

fn check_days(rules: [SharedRule], block: Block) {
  proved require block.days == all_days
  proved require block.matters.size > 0 and block.seniorities.size > 0 and block.offices.size > 0
  proved require every work: Work {
    if block.covers(work) { all_select(rules, work) }
  }

  claim if succeeds {
    every work: Work, line: Size { not (block.covers(work) and overflows(rules, line, work)) }
  }

  claim if fails Overflow { line } {
    any work: Work { block.covers(work) and overflows(rules, line, work) }
  }

  prove block.covers(block.first_work())
  bases = find_bases(rules)
  var first: Int = block.days.first
  while first <= block.days.last {
    invariant every work: Work, line: Size {
      not (block.covers(work) and work.day < first and overflows(rules, line, work))
    }

    prove block.covers(block.first_work().on(first))
    _ = rate_on(rules, bases, first)
    first = last_steady_day(rules, Span { first, last: block.days.last }) + 1
  }
}

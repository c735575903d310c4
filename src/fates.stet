// Finds out what becomes of each rule's work, by its base, its rounding and the rules further down.
//
// The work is cut as it is for the table, until the same rules apply to all of a part. The table's
// own rows can't tell, since a calculation leaves out the rules that were replaced.
import ./bases { are_bases, find_bases, unchecked_overflow }
import ./catalog { Catalog }
import ./cutting { Cut, narrowed, selects_except }
import ./facts {
  BaseFact, Fact, alike_work_shows_the_same, is_read, shows, stand_ins_show_the_same,
}
import ./rates { Rate }
import ./rule_index { RuleIndex }
import ./rules { SharedRule, all_select, cents_above, cents_for, in_line_order, is_set_by_any }
import ./timeline { last_steady_day }
import ./work { Axis, Block, Day, Span, Work, latest_day }

// How far down the file some of a rule's work gets before a `set` covers it.
pub type Survival = until(set_line: Size) | to_the_end

pub fn Survival.goes_past(self, line: Size) -> Bool {
  self is not :until(set_line) or line < set_line
}

fn longer(a: Survival, b: Survival) -> Survival {
  if a is :until(line) and b.goes_past(line) { b } else { a }
}

// What becomes of the work that a rule covers, within the period, that has a rate. Each group of
// fields is found by one pass.
pub data Fate {
  is_read: Bool = false,  // A later freeze reads the rule, on a day that may be outside the period.

  lacks_base: Bool = false,  // The rule is a freeze, and some of its work has no base.
  // The line of the first later freeze that covers this one's `as_of`, for the names of any of it.
  first_missed_freeze: Size? = none,

  survival: Survival = :until(0),  // The furthest that any of its work gets, or 0 if it has none.
  first_set: Size? = none,  // The line of the first later `set` that covers any of it.
  first_firm_wide_set: Size? = none,  // The same, of those that name no client.
  first_firm_wide_raise: Size? = none,  // The same, of the raises that name no client.

  is_rounded_to_free: Bool = false,  // Only its `round_to` makes it give some of its work 0.00.
  is_canceled_by_rounding: Bool = false,  // Only that makes it leave some of it as it was.
}

pub spec fn Fate.has(self, fact: Fact) -> Bool {
  match fact {
    :read_by_freeze => @is_read
    :base(:lacking) => @lacks_base
    :base(:missed_freeze_by_line(last)) => @first_missed_freeze is some(line) and line <= last
    :below(:survives_past(last)) => @survival.goes_past(last)
    :below(:set_by_line(last)) => @first_set is some(line) and line <= last
    :below(:firm_wide_set_by_line(last)) => @first_firm_wide_set is some(line) and line <= last
    :below(:firm_wide_raise_by_line(last)) => @first_firm_wide_raise is some(line) and line <= last
    :rounding(:frees) => @is_rounded_to_free
    :rounding(:cancels) => @is_canceled_by_rounding
  }
}

// The fate of two lots of work together.
fn Fate.combined(self, other: Fate) -> Fate {
  Fate {
    is_read: @is_read or other.is_read,
    lacks_base: @lacks_base or other.lacks_base,
    first_missed_freeze: earlier(@first_missed_freeze, other.first_missed_freeze),
    survival: longer(@survival, other.survival),
    first_set: earlier(@first_set, other.first_set),
    first_firm_wide_set: earlier(@first_firm_wide_set, other.first_firm_wide_set),
    first_firm_wide_raise: earlier(@first_firm_wide_raise, other.first_firm_wide_raise),
    is_rounded_to_free: @is_rounded_to_free or other.is_rounded_to_free,
    is_canceled_by_rounding: @is_canceled_by_rounding or other.is_canceled_by_rounding,
  }
}

fn earlier(a: Size?, b: Size?) -> Size? {
  if a is some(first) and b is some(second) { min(first, second) } else { a else b }
}

pub type Fates { by_line: Map<Size, Fate> = Map() }

pub fn Fates.of_line(self, line: Size) -> Fate { @by_line.get(line) else Fate {} }

fn Fates.add(edit self, line: Size, fate: Fate) {
  edit known = @by_line.get_or_insert(line, Fate {})
  known = known.combined(fate)
}

pub fn Fates.new(catalog: Catalog, rules: [SharedRule], period: Span) -> Fates {
  proved require in_line_order(rules)
  claim every line: Size, fact: Fact {
    result.of_line(line).has(fact) == any work: Work {
      catalog.has_work(work, period) and shows(rules, work, line, fact)
    }
  }

  var fates = Fates {}
  by_client = RuleIndex(rules, :client)
  for client in 0..catalog.clients.spellings.size {
    invariant every line: Size, fact: Fact {
      fates.of_line(line).has(fact) == any work: Work {
        work.client < client and catalog.has_work(work, period) and shows(rules, work, line, fact)
      }
    }

    block = catalog.work_of(client, period)
    for_client = narrowed(by_client, client)
    proof stand_ins_show_the_same(for_client, rules, block)
    fates.add_block(for_client, block, [:matter, :seniority, :office])
  }

  fates
}

// Cuts the block on each of these axes, and then by date.
fn Fates.add_block(edit self, rules: [SharedRule], block: Block, axes: [Axis]) {
  proved require in_line_order(rules)
  proved require every axis: Axis { axes.has(axis) or block.ids(axis).size > 0 }
  proved require every work: Work {
    if block.covers(work) {
      every rule in rules { selects_except(rule.value, axes, work) }
    }
  }

  claim every line: Size, fact: Fact {
    @of_line(line).has(fact)
      == ((old self).of_line(line).has(fact)
        or any work: Work { block.covers(work) and shows(rules, work, line, fact) })
  }

  [axis, ..] = axes else return @add_selected(rules, block)
  cut = Cut(rules, block, axis)
  for at in 0..cut.part_count() {
    invariant every line: Size, fact: Fact {
      @of_line(line).has(fact)
        == ((old self).of_line(line).has(fact) or any work: Work {
          cut.times_covered(at, work) > 0 and shows(rules, work, line, fact)
        })
    }

    part = cut.part(at)
    proof stand_ins_show_the_same(part.rules, rules, part.block)
    @add_block(part.rules, part.block, axes[1..])
  }
}

// The block has some work, and every rule selects all its names.
spec fn is_wholly_selected(block: Block, rules: [SharedRule]) -> Bool {
  block.covers(block.first_work()) and every work: Work {
    if block.covers(work) { all_select(rules, work) }
  }
}

// Runs the four passes. The first two look at `as_of` days, so they needn't cut the block's own.
fn Fates.add_selected(edit self, rules: [SharedRule], block: Block) {
  proved require in_line_order(rules) and is_wholly_selected(block, rules)
  claim every line: Size, fact: Fact {
    @of_line(line).has(fact)
      == ((old self).of_line(line).has(fact)
        or any work: Work { block.covers(work) and shows(rules, work, line, fact) })
  }

  spec names = block.first_work()
  prove every work: Work, line: Size {
    if block.covers(work) { is_read(rules, names, line) == is_read(rules, work, line) }
  }

  @add_reads(rules, proof_only(names))
  @add_bases(rules, block)

  to_price = down_to_last_rounding(rules)
  bases = find_bases(to_price) catch _ { unchecked_overflow() }
  var first: Int = block.days.first
  while first <= block.days.last {
    invariant every line: Size, fact: Fact {
      @of_line(line).has(fact)
        == ((old self).of_line(line).has(fact) or any work: Work {
          block.covers(work)
            and (work.day < first or fact is :read_by_freeze | :base(_))
            and shows(rules, work, line, fact)
        })
    }

    last = last_steady_day(rules, Span { first, last: block.days.last })
    spec sample = names.on(first)
    prove block.covers(sample)
    prove every work: Work, line: Size, fact: Fact {
      if block.covers(work) and first <= work.day <= last {
        shows(rules, sample, line, fact) == shows(rules, work, line, fact)
      }
    } by {
      alike_work_shows_the_same(rules, sample, work, line, fact)
    }

    @add_rules_below(rules, first, proof_only(sample))
    @add_rounding(to_price, bases, first, proof_only(sample))
    first = last + 1
  }
}

// Finds the rules that a freeze reads, for a matter, seniority and office that they all select.
fn Fates.add_reads(edit self, rules: [SharedRule], work: ProofOnly<Work>) {
  proved require in_line_order(rules) and all_select(rules, work)
  claim every line: Size, fact: Fact {
    @of_line(line).has(fact)
      == ((old self).of_line(line).has(fact)
        or (fact is :read_by_freeze and is_read(rules, work, line)))
  }

  var days_read = List<Day>()
  for at, rule in reverse rules {
    invariant every day: Day {
      days_read.has(day) == any below in at..rules.size {
        rules[below].as_of() == day and every between in at..below {
          not (rules[between].is_set() and rules[between].days.has(day))
        }
      }
    }

    invariant every line: Size, fact: Fact {
      @of_line(line).has(fact)
        == ((old self).of_line(line).has(fact)
          or (at < rules.size
            and rules[at].line <= line
            and fact is :read_by_freeze
            and is_read(rules, work, line)))
    }

    prove is_read(rules, work, rule.line) == any day in days_read { rule.days.has(day) }
    if days_read.any(day => rule.days.has(day)) { @add(rule.line, Fate { is_read: true }) }
    if rule.is_set() { days_read.retain(day => not rule.days.has(day)) }
    if rule.as_of() is some(day) { days_read.push(day) }
  }
}

// Finds the freezes whose base is lacking, or misses a freeze further down.
fn Fates.add_bases(edit self, rules: [SharedRule], block: Block) {
  proved require in_line_order(rules) and is_wholly_selected(block, rules)
  claim every line: Size, fact: Fact {
    @of_line(line).has(fact)
      == ((old self).of_line(line).has(fact)
        or (fact is :base(_)
          and any work: Work { block.covers(work) and shows(rules, work, line, fact) }))
  }

  var first_frozen_day = latest_day
  for at, rule in reverse rules {
    invariant every below in at..rules.size {
      rules[below].as_of() is none or first_frozen_day <= rules[below].days.first
    }

    invariant every line: Size, fact: Fact {
      @of_line(line).has(fact)
        == ((old self).of_line(line).has(fact)
          or (at < rules.size
            and rules[at].line <= line
            and fact is :base(_)
            and any work: Work { block.covers(work) and shows(rules, work, line, fact) }))
    }

    as_of = rule.as_of() else continue
    first_frozen_day = min(first_frozen_day, rule.days.first)
    days = rule.days.overlap(block.days) else continue
    lacks_base = not has_rate_on(rules[..at], as_of)

    // Freezes that come earliest first need no search.
    missed = if as_of < first_frozen_day { none } else { first_freeze_on(rules[at + 1..], as_of) }
    fate = Fate { lacks_base, first_missed_freeze: missed }
    prove every work: Work, fact: BaseFact {
      if block.covers(work) { fate.has(:base(fact)) == fact.holds(rules, work, rule.value) }
    }

    if (lacks_base or missed is not none) and has_rate_during(rules, days, proof_only(block)) {
      @add(rule.line, fate)
    }
  }
}

// The line of the first freeze that covers this day.
fn first_freeze_on(rules: [SharedRule], day: Day) -> Size? {
  rules.first_where(rule => rule.as_of() is not none and rule.days.has(day))?.line
}

// Some of the block's work on these of its days has a rate.
fn has_rate_during(rules: [SharedRule], days: Span, block: ProofOnly<Block>) -> Bool {
  proved require is_wholly_selected(block, rules)
  proved require block.days.has(days.first) and block.days.has(days.last)
  claim result == any work: Work {
    block.covers(work) and days.has(work.day) and is_set_by_any(rules, work)
  }

  for rule in rules {
    if rule.is_set() and rule.days.overlap(days) is some(priced) {
      prove block.covers(block.first_work().on(priced.first))
      return true
    }
  }

  false
}

// Finds the `set`s and the firm-wide raises below each rule that cover its work on this day.
fn Fates.add_rules_below(edit self, rules: [SharedRule], day: Day, work: ProofOnly<Work>) {
  proved require in_line_order(rules) and all_select(rules, work) and work.day == day
  claim every line: Size, fact: Fact {
    @of_line(line).has(fact)
      == ((old self).of_line(line).has(fact)
        or (fact is :below(_) and shows(rules, work, line, fact)))
  }

  if not has_rate_on(rules, day) { return }

  var fate = Fate { survival: :to_the_end }
  for at, rule in reverse rules {
    invariant every fact: Fact {
      at == 0
        or fate.has(fact)
          == (fact is :below(below) and below.holds(rules, work, rules[at - 1].line))
    }

    invariant every line: Size, fact: Fact {
      @of_line(line).has(fact)
        == ((old self).of_line(line).has(fact)
          or (at < rules.size
            and rules[at].line <= line
            and fact is :below(_)
            and shows(rules, work, line, fact)))
    }

    if not rule.days.has(day) { continue }
    @add(rule.line, fate)
    if rule.is_firm_wide_raise() { fate.first_firm_wide_raise = rule.line }
    if rule.is_set() {
      fate.survival = :until(rule.line)
      fate.first_set = rule.line
      if rule.clients is :all { fate.first_firm_wide_set = rule.line }
    }
  }
}

// Rounding is judged on the rate above it, so the rules below the last `round_to` needn't be
// priced.
fn down_to_last_rounding(rules: [SharedRule]) -> [SharedRule] {
  proved require in_line_order(rules)
  claim result.size <= rules.size and identical(result, rules[..result.size])
  claim every work: Work, line: Size, fact: Fact {
    if fact is :rounding(_) {
      shows(result, work, line, fact) == shows(rules, work, line, fact)
    }
  }

  last = rules.find_last_where(rule => rule.term.action.has_round_to()) else return []
  top = rules[..last + 1]
  prove every at in 0..top.size {
    every work: Work {
      cents_above(top, rules[at].line, work) == cents_above(rules, rules[at].line, work)
    }
  } by {
    lines_above_come_first(rules, at)
    lines_above_come_first(top, at)
  }

  top
}

// Finds the rules whose rounding makes their work free on this day, or cancels them.
fn Fates.add_rounding(
  edit self,
  rules: [SharedRule],
  bases: [Rate?],
  day: Day,
  work: ProofOnly<Work>,
) {
  proved require in_line_order(rules) and all_select(rules, work) and work.day == day
  proved require are_bases(bases, rules, work)
  claim every line: Size, fact: Fact {
    @of_line(line).has(fact)
      == ((old self).of_line(line).has(fact)
        or (fact is :rounding(_) and shows(rules, work, line, fact)))
  }

  var rate: Rate? = none
  for at, rule in rules {
    invariant rate?.units == cents_for(rules[..at], work)
    invariant every line: Size, fact: Fact {
      @of_line(line).has(fact)
        == ((old self).of_line(line).has(fact)
          or (at > 0
            and line <= rules[at - 1].line
            and fact is :rounding(_)
            and shows(rules, work, line, fact)))
    }

    proof lines_above_come_first(rules, at)
    prove rate?.units == cents_above(rules, rule.line, work)
    if not rule.days.has(day) { continue }
    before = rate
    rate = rule.term.action.apply(before, bases[at]) catch _ { unchecked_overflow() }
    if rule.term.action.has_round_to()
        and before is some(was)
        and rate is some(now)
        and (now == 0 or now == was)
        and rule.term.action.is_due_to_rounding(was, now) {
      @add(rule.line, Fate { is_rounded_to_free: now == 0, is_canceled_by_rounding: now == was })
    }
  }
}

fn has_rate_on(rules: [SharedRule], day: Day) -> Bool {
  rules.any(rule => rule.is_set() and rule.days.has(day))
}

proof fn lines_above_come_first(rules: [SharedRule], at: Size) {
  require in_line_order(rules) and at < rules.size
  claim identical(rules.filter(rule => rule.line < rules[at].line), rules[..at])
}

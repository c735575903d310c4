// Finds out what becomes of each rule's work, by its own rounding and by the rules further down.
//
// The work is cut as it is for the table, until the same rules apply to all of a part. The table's
// own rows can't tell, since a calculation leaves out the rules that were replaced.
import ./bases {
  are_bases, are_first_missed, find_bases, first_missed_freezes, misses_freeze, unchecked_overflow,
}
import ./catalog { Catalog }
import ./cutting { Cut, is_drawn_from, narrowed, selects_except, stand_in_for }
import ./rates { Rate }
import ./rule_index { RuleIndex }
import ./rules { SharedRule, all_select, cents_above, cents_for, in_line_order, is_set_by_any }
import ./timeline { last_steady_day }
import ./work { Axis, Block, Day, Id, Span, Work }

// How far down the file some of a rule's work gets before a `set` covers it.
pub type Survival = until(set_line: Size) | to_the_end

pub fn Survival.goes_past(self, line: Size) -> Bool {
  self is not :until(set_line) or line < set_line
}

fn longer(a: Survival, b: Survival) -> Survival {
  if a is :until(line) and b.goes_past(line) { b } else { a }
}

// What becomes of the work that a rule covers, within the period, that has a rate.
pub data Fate {
  survival: Survival = :until(0),       // The furthest that any of it gets. It's 0 if there's none.
  first_set: Size? = none,              // The line of the first later `set` that covers any of it.
  first_firm_wide_set: Size? = none,    // The same, of those that name no client.
  first_firm_wide_raise: Size? = none,  // The same, of the raises that name no client.
  lacks_base: Bool = false,             // The rule is a freeze, and some of it has no base.
  // The line of the first later freeze that covers this one's `as_of`, for the names of any of it.
  first_missed_freeze: Size? = none,
  is_rounded_to_free: Bool = false,  // Only the rule's `round_to` makes it give some of it 0.00.
  is_canceled_by_rounding: Bool = false,  // Only that makes it leave some of it as it was.
  is_read: Bool = false,  // A later freeze reads the rule, on a day that may be outside the period.
}

// The fate of two lots of work together.
fn Fate.combined(self, other: Fate) -> Fate {
  Fate {
    survival: longer(@survival, other.survival),
    first_set: earlier(@first_set, other.first_set),
    first_firm_wide_set: earlier(@first_firm_wide_set, other.first_firm_wide_set),
    first_firm_wide_raise: earlier(@first_firm_wide_raise, other.first_firm_wide_raise),
    lacks_base: @lacks_base or other.lacks_base,
    first_missed_freeze: earlier(@first_missed_freeze, other.first_missed_freeze),
    is_rounded_to_free: @is_rounded_to_free or other.is_rounded_to_free,
    is_canceled_by_rounding: @is_canceled_by_rounding or other.is_canceled_by_rounding,
    is_read: @is_read or other.is_read,
  }
}

fn earlier(a: Size?, b: Size?) -> Size? {
  if a is some(first) and b is some(second) { min(first, second) } else { a else b }
}

pub type Fates { by_line: Map<Size, Fate> = Map() }

pub fn Fates.of_line(self, line: Size) -> Fate { @by_line.get(line) else Fate {} }

fn Fates.add(edit self, line: Size, fate: Fate) {
  edit known = @by_line.get_or_insert(line, Fate {})
  known = known.combined(fate)
}

// The claims take a fate apart into facts, each of which one piece of work is enough to show.
pub type Fact =
  | survives_past(Size)
  | set_by_line(Size)
  | firm_wide_set_by_line(Size)
  | firm_wide_raise_by_line(Size)
  | no_base
  | missed_freeze_by_line(Size)
  | rounded_to_free
  | canceled_by_rounding
  | read_by_freeze

pub spec fn Fate.has(self, fact: Fact) -> Bool {
  match fact {
    :survives_past(last) => @survival.goes_past(last)
    :set_by_line(last) => @first_set is some(line) and line <= last
    :firm_wide_set_by_line(last) => @first_firm_wide_set is some(line) and line <= last
    :firm_wide_raise_by_line(last) => @first_firm_wide_raise is some(line) and line <= last
    :no_base => @lacks_base
    :missed_freeze_by_line(last) => @first_missed_freeze is some(line) and line <= last
    :rounded_to_free => @is_rounded_to_free
    :canceled_by_rounding => @is_canceled_by_rounding
    :read_by_freeze => @is_read
  }
}

// This work shows the fact about the rule on this line.
pub spec fn shows(rules: [SharedRule], work: Work, line: Size, fact: Fact) -> Bool {
  match fact {
    :read_by_freeze => is_read(rules, work, line)
    :no_base => is_set_by_any(rules, work) and any rule in rules {
      rule.line == line
        and rule.applies_to(work)
        and rule.term.action is :freeze(_, as_of)
        and every set in rules {
          not (set.line < line and set.term.action is :set(_) and set.applies_to(work.on(as_of)))
        }
    }
    :missed_freeze_by_line(last) => is_set_by_any(rules, work) and any rule in rules {
      rule.line == line and rule.applies_to(work) and misses_freeze(rules, work, rule.value, last)
    }
    :rounded_to_free => any rule in rules {
      rule.line == line
        and rule.applies_to(work)
        and rule.term.action.rounding_frees(cents_above(rules, line, work))
    }
    :canceled_by_rounding => any rule in rules {
      rule.line == line
        and rule.applies_to(work)
        and rule.term.action.rounding_cancels(cents_above(rules, line, work))
    }
    else => is_set_by_any(rules, work)
      and (any rule in rules { rule.line == line and rule.applies_to(work) })
      and follows(rules, work, line, fact)
  }
}

spec fn is_read(rules: [SharedRule], work: Work, line: Size) -> Bool {
  any rule in rules {
    rule.line == line and any freeze in rules { freeze.reads(rule.value, rules, work) }
  }
}

// The fact says what the rules below this line do to the work.
spec fn follows(rules: [SharedRule], work: Work, line: Size, fact: Fact) -> Bool {
  match fact {
    :survives_past(last) => every set in rules { set.line > last or not set.replaces(line, work) }
    :set_by_line(last) => any set in rules { set.replaces(line, work) and set.line <= last }
    :firm_wide_set_by_line(last) => any set in rules {
      set.replaces(line, work) and set.line <= last and set.clients is :all
    }
    :firm_wide_raise_by_line(last) => any raise in rules {
      raise.raises_after(line, work) and raise.line <= last
    }
    else => false
  }
}

pub fn Fates.new(catalog: Catalog, rules: [SharedRule], period: Span) -> Fates {
  proved require in_line_order(rules)
  claim every line: Size, fact: Fact {
    result.of_line(line).has(fact) == any work: Work {
      catalog.has_work(work, period) and shows(rules, work, line, fact)
    }
  }

  var fates = Fates {}
  by_client = RuleIndex(rules, :client)
  for client in 0..catalog.clients.spellings.size {
    invariant every line: Size, fact: Fact {
      fates.of_line(line).has(fact) == any work: Work {
        work.client < client and catalog.has_work(work, period) and shows(rules, work, line, fact)
      }
    }

    block = catalog.work_of(client, period)
    for_client = narrowed(by_client, client)
    proof stand_ins_show_the_same(for_client, rules, block)
    fates.add_block(for_client, block, [:matter, :seniority, :office])
  }

  fates
}

// Cuts the block on each of these axes, and then by date.
fn Fates.add_block(edit self, rules: [SharedRule], block: Block, axes: [Axis]) {
  proved require in_line_order(rules)
  proved require every axis: Axis { axes.has(axis) or block.ids(axis).size > 0 }
  proved require every work: Work {
    if block.covers(work) {
      every rule in rules { selects_except(rule.value, axes, work) }
    }
  }

  claim every line: Size, fact: Fact {
    @of_line(line).has(fact)
      == ((old self).of_line(line).has(fact)
        or any work: Work { block.covers(work) and shows(rules, work, line, fact) })
  }

  [axis, ..] = axes else return @add_days(rules, block)
  cut = Cut(rules, block, axis)
  for at in 0..cut.part_count() {
    invariant every line: Size, fact: Fact {
      @of_line(line).has(fact)
        == ((old self).of_line(line).has(fact) or any work: Work {
          cut.times_covered(at, work) > 0 and shows(rules, work, line, fact)
        })
    }

    part = cut.part(at)
    proof stand_ins_show_the_same(part.rules, rules, part.block)
    @add_block(part.rules, part.block, axes[1..])
  }
}

proof fn stand_ins_show_the_same(few: [SharedRule], rules: [SharedRule], block: Block) {
  require is_drawn_from(few, rules)
  require every work: Work {
    if block.covers(work) { stand_in_for(few, rules, work) }
  }

  claim every work: Work, line: Size, fact: Fact {
    if block.covers(work) {
      shows(few, work, line, fact) == shows(rules, work, line, fact)
    }
  }
}

fn Fates.add_days(edit self, rules: [SharedRule], block: Block) {
  proved require in_line_order(rules)
  proved require block.matters.size > 0 and block.seniorities.size > 0 and block.offices.size > 0
  proved require every work: Work {
    if block.covers(work) {
      every rule in rules { rule.selects_names(work) }
    }
  }

  claim every line: Size, fact: Fact {
    @of_line(line).has(fact)
      == ((old self).of_line(line).has(fact)
        or any work: Work { block.covers(work) and shows(rules, work, line, fact) })
  }

  spec names = block.first_work()
  prove block.covers(names)
  prove every work: Work, line: Size {
    if block.covers(work) { is_read(rules, names, line) == is_read(rules, work, line) }
  }

  @add_reads(rules, proof_only(names))
  missed = first_missed_freezes(rules)

  // Rates are only needed as far down as the last `round_to`.
  rounded = if rules.find_last_where(rule => rule.term.action.has_round_to()) is some(at) {
    at + 1
  } else {
    0
  }

  bases = find_bases(rules[..rounded]) catch _ { unchecked_overflow() }
  var first: Int = block.days.first
  while first <= block.days.last {
    invariant every line: Size, fact: Fact {
      @of_line(line).has(fact)
        == ((old self).of_line(line).has(fact) or any work: Work {
          block.covers(work)
            and (work.day < first or fact is :read_by_freeze)
            and shows(rules, work, line, fact)
        })
    }

    last = last_steady_day(rules, Span { first, last: block.days.last })
    spec sample = names.on(first)
    prove block.covers(sample)
    prove every work: Work, line: Size {
      if block.covers(work) and first <= work.day <= last {
        cents_above(rules, line, sample) == cents_above(rules, line, work)
      }
    } by {
      alike_work_has_one_rate(rules.filter(rule => rule.line < line), sample, work)
    }

    prove every work: Work, line: Size, fact: Fact {
      if block.covers(work) and first <= work.day <= last {
        shows(rules, sample, line, fact) == shows(rules, work, line, fact)
      }
    }

    @add_work(rules, missed, first, proof_only(sample))
    @add_rounding(rules, bases, first, proof_only(sample))
    first = last + 1
  }
}

// Finds the rules that a freeze reads, for a matter, seniority and office that they all select.
fn Fates.add_reads(edit self, rules: [SharedRule], work: ProofOnly<Work>) {
  proved require in_line_order(rules) and all_select(rules, work)
  claim every line: Size, fact: Fact {
    @of_line(line).has(fact)
      == ((old self).of_line(line).has(fact)
        or (fact is :read_by_freeze and is_read(rules, work, line)))
  }

  var days_read = List<Day>()
  for at, rule in reverse rules {
    invariant every day: Day {
      days_read.has(day) == any below in at..rules.size {
        rules[below].as_of() == day and every between in at..below {
          not (rules[between].is_set() and rules[between].days.has(day))
        }
      }
    }

    invariant every line: Size, fact: Fact {
      @of_line(line).has(fact)
        == ((old self).of_line(line).has(fact)
          or (at < rules.size
            and rules[at].line <= line
            and fact is :read_by_freeze
            and is_read(rules, work, line)))
    }

    prove is_read(rules, work, rule.line) == any day in days_read { rule.days.has(day) }
    if days_read.any(day => rule.days.has(day)) { @add(rule.line, Fate { is_read: true }) }
    if rule.is_set() { days_read.retain(day => not rule.days.has(day)) }
    if rule.as_of() is some(day) { days_read.push(day) }
  }
}

// Adds some work on this day, whose names all these rules select.
fn Fates.add_work(
  edit self,
  rules: [SharedRule],
  missed: [Size?],
  day: Day,
  work: ProofOnly<Work>,
) {
  proved require in_line_order(rules) and all_select(rules, work) and work.day == day
  proved require are_first_missed(missed, rules, work)
  claim every line: Size, fact: Fact {
    @of_line(line).has(fact)
      == ((old self).of_line(line).has(fact)
        or (fact is not :read_by_freeze | :rounded_to_free | :canceled_by_rounding
          and shows(rules, work, line, fact)))
  }

  if not has_rate_on(rules, day) { return }

  var fate = Fate { survival: :to_the_end }
  for at, rule in reverse rules {
    invariant every fact: Fact {
      at == 0 or fate.has(fact) == follows(rules, work, rules[at - 1].line, fact)
    }

    invariant every line: Size, fact: Fact {
      @of_line(line).has(fact)
        == ((old self).of_line(line).has(fact)
          or (at < rules.size
            and rules[at].line <= line
            and fact is not :read_by_freeze | :rounded_to_free | :canceled_by_rounding
            and shows(rules, work, line, fact)))
    }

    if not rule.days.has(day) { continue }
    lacks_base = rule.as_of() is some(as_of) and not has_rate_on(rules[..at], as_of)
    @add(rule.line, Fate { ..fate, lacks_base, first_missed_freeze: missed[at] })
    if rule.is_firm_wide_raise() { fate.first_firm_wide_raise = rule.line }
    if rule.is_set() {
      fate.survival = :until(rule.line)
      fate.first_set = rule.line
      if rule.clients is :all { fate.first_firm_wide_set = rule.line }
    }
  }
}

// Adds what rounding does to some work on this day. The bases go as far as the last `round_to`.
fn Fates.add_rounding(
  edit self,
  rules: [SharedRule],
  bases: [Rate?],
  day: Day,
  work: ProofOnly<Work>,
) {
  proved require in_line_order(rules) and all_select(rules, work) and work.day == day
  proved require bases.size <= rules.size and are_bases(bases, rules[..bases.size], work)
  proved require every at in bases.size..rules.size { not rules[at].term.action.has_round_to() }
  claim every line: Size, fact: Fact {
    @of_line(line).has(fact)
      == ((old self).of_line(line).has(fact)
        or (fact is :rounded_to_free | :canceled_by_rounding and shows(rules, work, line, fact)))
  }

  var rate: Rate? = none
  for at, base in bases {
    invariant rate?.units == cents_for(rules[..at], work)
    invariant every line: Size, fact: Fact {
      @of_line(line).has(fact)
        == ((old self).of_line(line).has(fact)
          or (at > 0
            and line <= rules[at - 1].line
            and fact is :rounded_to_free | :canceled_by_rounding
            and shows(rules, work, line, fact)))
    }

    rule = rules[at]
    proof lines_above_come_first(rules, at)
    prove rate?.units == cents_above(rules, rule.line, work)
    if not rule.days.has(day) { continue }
    before = rate
    rate = rule.term.action.apply(before, base) catch _ { unchecked_overflow() }
    if rule.term.action.has_round_to()
        and before is some(was)
        and rate is some(now)
        and (now == 0 or now == was)
        and rule.term.action.is_due_to_rounding(was, now) {
      @add(rule.line, Fate { is_rounded_to_free: now == 0, is_canceled_by_rounding: now == was })
    }
  }
}

fn has_rate_on(rules: [SharedRule], day: Day) -> Bool {
  rules.any(rule => rule.is_set() and rule.days.has(day))
}

proof fn lines_above_come_first(rules: [SharedRule], at: Size) {
  require in_line_order(rules) and at < rules.size
  claim identical(rules.filter(rule => rule.line < rules[at].line), rules[..at])
}

// Two pieces of work have one rate, if no rule tells them apart.
proof fn alike_work_has_one_rate(rules: [SharedRule], a: Work, b: Work) {
  require all_select(rules, a) and all_select(rules, b)
  require every rule in rules { rule.days.has(a.day) == rule.days.has(b.day) }
  claim cents_for(rules, a) == cents_for(rules, b)

  if rules.last() is some(last) {
    above = rules[..rules.size - 1]
    alike_work_has_one_rate(above, a, b)
    if last.term.action is :freeze(_, as_of) {
      alike_work_has_one_rate(above, a.on(as_of), b.on(as_of))
    }
  }
}

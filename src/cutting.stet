// Cuts work into parts whose names the rules treat alike, and finds the rules for each part.
//
// compiler.stet, fates.stet and overflow.stet each do that on one axis after another. Each has its
// own short recursion, since a proof can't follow a closure that a walk passes down to itself. Nor
// can they share one list of the smallest parts: a large client has a million, which the compiler
// has to join as it goes, and which the check for overflow can usually skip.
import ./bases { overflows }
import ./rule_index { RuleIndex }
import ./rules { Rule, SharedRule, cents_above, cents_for, in_line_order, steps_for }
import ./work { Axis, Block, Id, Work }

// Some of a block's work, and the rules that select its names on the axis that was cut.
pub data Part { block: Block, rules: List<SharedRule> }

// A block that's cut on one axis. A part is only made when it's asked for, which saves memory.
pub type Cut {
  pub readonly block: read Block,
  pub readonly axis: Axis,
  pub readonly index: RuleIndex,
  groups: List<List<Id>>,
}
  claim @index.category == :axis(@axis)
  claim every work: Work {
    @times_covered(@groups.size, work) == Int(@block.covers(work))
  }
  claim every group in @groups {
    every id: Id { group.count_of(id) <= @block.ids(@axis).count_of(id) }
  }

  claim every group in @groups { is_treated_alike(@index, group) }

pub fn Cut.new(rules: [SharedRule], block: Block, axis: Axis) -> Cut {
  claim identical(result.index.rules[..], rules)
  claim identical(result.block, block) and result.axis == axis

  index = RuleIndex(rules, :axis(axis))
  groups = groups_treated_alike(index, block.ids(axis))
  prove every work: Work {
    groups.count(group => group.has(work.id(axis))) == Int(block.ids(axis).has(work.id(axis)))
  }

  Cut { block, axis, index, groups }
}

pub fn Cut.part_count(self) -> Size { @groups.size }

// How many of the parts before this position cover the work.
pub spec fn Cut.times_covered(self, end: Size, work: Work) -> Int {
  if @block.covers(work) { @groups[..end].count(group => group.has(work.id(@axis))) } else { 0 }
}

pub fn Cut.part(self, at: Size) -> Part {
  proved require at < @part_count()
  claim every work: Work {
    @times_covered(at + 1, work) == @times_covered(at, work) + Int(result.block.covers(work))
  }

  claim result.block.ids(@axis).size > 0
    and identical(result.block, @block.with_ids(@axis, result.block.ids(@axis)))
  claim every work: Work {
    @block.lists_twice(work) or not result.block.lists_twice(work)
  }

  claim is_drawn_from(result.rules, @index.rules)
  claim every work: Work {
    if result.block.covers(work) {
      @block.covers(work)
        and stand_in_for(result.rules, @index.rules, work)
        and every rule in result.rules { rule.selection(:axis(@axis)).has(work.id(@axis)) }
    }
  }

  group = @groups[at]
  block = @block.with_ids(@axis, group)
  prove every work: Work {
    block.covers(work) == (@block.covers(work) and group.has(work.id(@axis)))
  }

  Part { block, rules: narrowed(@index, group[0]) }
}

// Each rule selects all of the group, or none of it.
spec fn is_treated_alike(index: RuleIndex, group: [Id]) -> Bool {
  group.size > 0 and every id in group {
    every rule in index.rules {
      rule.selection(index.category).has(id) == rule.selection(index.category).has(group[0])
    }
  }
}

fn groups_treated_alike(index: RuleIndex, ids: [Id]) -> List<List<Id>> {
  claim every id: Id { result.count(group => group.has(id)) == Int(ids.has(id)) }
  claim every group in result {
    every id: Id { group.count_of(id) <= ids.count_of(id) }
  }

  claim every group in result { is_treated_alike(index, group) }

  ids.group_by(id => copy index.naming(id)).values()
}

// The rules that select this name. The rest make no difference to its work.
pub fn narrowed(index: RuleIndex, id: Id) -> List<SharedRule> {
  claim is_drawn_from(result, index.rules)
  claim every rule in result { rule.selection(index.category).has(id) }
  claim every work: Work {
    if every rule in index.rules {
      rule.selection(index.category).has(id) or not rule.selects_names(work)
    } {
      stand_in_for(result, index.rules, work)
    }
  } by {
    narrowing_keeps_all(index.rules, rule => rule.selection(index.category).has(id), work)
  }

  index.selecting(id)
}

// The rule selects this work's client, and its names on every axis but these.
pub spec fn selects_except(rule: Rule, axes: [Axis], work: Work) -> Bool {
  rule.clients.has(work.client)
    and (axes.has(:matter) or rule.matters.has(work.matter))
    and (axes.has(:seniority) or rule.seniorities.has(work.seniority))
    and (axes.has(:office) or rule.offices.has(work.office))
}

// These few are among the rules, and are in order if those are.
pub spec fn is_drawn_from(few: [SharedRule], rules: [SharedRule]) -> Bool {
  (in_line_order(few) or not in_line_order(rules)) and every kept in few {
    any rule in rules { identical(kept, rule) }
  }
}

// These few tell a walk as much about this work as all the rules do.
pub spec fn stand_in_for(few: [SharedRule], rules: [SharedRule], work: Work) -> Bool {
  steps_for(few, work) == steps_for(rules, work)
    and (every line: Size { overflows(few, line, work) == overflows(rules, line, work) })
    and (every line: Size {
      cents_above(few, line, work) == cents_above(rules, line, work)
    })
    and every rule in rules {
      not rule.selects_names(work) or any kept in few { identical(kept, rule) }
    }
}

proof fn narrowing_keeps_all(rules: [SharedRule], keep: fn(SharedRule) -> Bool, work: Work) {
  claim if every rule in rules { keep(rule) or not rule.selects_names(work) } {
    stand_in_for(rules.filter(keep), rules, work)
  }

  if every rule in rules { keep(rule) or not rule.selects_names(work) } {
    narrowing_keeps_steps(rules, keep, work)
    prove every line: Size {
      overflows(rules.filter(keep), line, work) == overflows(rules, line, work)
        and cents_above(rules.filter(keep), line, work) == cents_above(rules, line, work)
    } by {
      narrowing_keeps_cents_above(rules, keep, line, work)
    }
  }
}

// Leaving out rules that don't select some work's names doesn't change its calculation.
proof fn narrowing_keeps_steps(rules: [SharedRule], keep: fn(SharedRule) -> Bool, work: Work) {
  claim if every rule in rules { keep(rule) or not rule.selects_names(work) } {
    steps_for(rules.filter(keep), work) == steps_for(rules, work)
      and cents_for(rules.filter(keep), work) == cents_for(rules, work)
  }

  if rules.last() is some(last) {
    above = rules[..rules.size - 1]
    narrowing_keeps_steps(above, keep, work)
    if last.term.action is :freeze(_, as_of) { narrowing_keeps_steps(above, keep, work.on(as_of)) }
  }
}

proof fn narrowing_keeps_cents_above(
  rules: [SharedRule],
  keep: fn(SharedRule) -> Bool,
  line: Size,
  work: Work,
) {
  claim if every rule in rules { keep(rule) or not rule.selects_names(work) } {
    cents_above(rules.filter(keep), line, work) == cents_above(rules, line, work)
  }

  filters_commute(rules, keep, rule => rule.line < line)
  narrowing_keeps_steps(rules.filter(rule => rule.line < line), keep, work)
}

proof fn filters_commute(
  rules: [SharedRule],
  a: fn(SharedRule) -> Bool,
  b: fn(SharedRule) -> Bool,
) {
  claim identical(rules.filter(a).filter(b), rules.filter(b).filter(a))

  if rules.size > 0 { filters_commute(rules[..rules.size - 1], a, b) }
}

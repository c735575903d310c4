// Finds the rules that select a name, without going through those that name only others. A large
// firm has rules for each of thousands of clients or matters, and each has to skip the rest.
import ./rules { Category, SharedRule }
import ./work { Id }

// Both lists hold positions in `rules`.
pub type RuleIndex {
  pub readonly rules: List<SharedRule> = [],
  pub readonly category: Category,
  for_all: List<Size> = [],
  by_name: Map<Id, List<Size>> = Map(),
}
  claim every at: Size {
    @for_all.count_of(at) == Int(at < @rules.size and @rules[at].selection(@category) is :all)
  }

  claim every id: Id, at: Size {
    times_filed(@by_name, id, at)
      == Int(at < @rules.size and @rules[at].selection(@category) is :only(ids) and ids.has(id))
  }

pub fn RuleIndex.new(rules: [SharedRule], category: Category) -> RuleIndex {
  claim identical(result.rules[..], rules) and result.category == category

  var index = RuleIndex { category }
  for rule in rules { index.add(rule) }
  index
}

fn RuleIndex.add(edit self, rule: SharedRule) {
  claim identical(@rules, old @rules + [rule]) and @category == old @category

  at = @rules.size
  match rule.selection(@category) {
    :all => @for_all.push(at)
    :only(ids) => file_under(edit @by_name, ids, at)
  }

  @rules.push(rule)
}

fn file_under(edit by_name: Map<Id, List<Size>>, ids: Set<Id>, at: Size) {
  claim every id: Id, position: Size {
    times_filed(by_name, id, position)
      == times_filed(old by_name, id, position) + Int(position == at and ids.has(id))
  }

  for named in ids {
    invariant every id: Id, position: Size {
      times_filed(by_name, id, position)
        == times_filed(old by_name, id, position)
          + Int(position == at and ids.has(id) and not _rest.has(id))
    }

    by_name.get_or_insert(named, []).push(at)
  }
}

spec fn times_filed(by_name: Map<Id, List<Size>>, id: Id, at: Size) -> Int {
  if by_name.get(id) is some(positions) { positions.count_of(at) } else { 0 }
}

// The positions of the rules that list this name, which leaves out those that are for all names.
pub fn RuleIndex.naming(self, id: Id) -> [Size] { @by_name.get(id) else [] }

// The rules that select this name, in their declared order.
pub fn RuleIndex.selecting(self, id: Id) -> List<SharedRule> {
  claim identical(result[..], @rules.filter(rule => rule.selection(@category).has(id)))

  positions = (@for_all + @naming(id)).sorted()
  prove every at: Size {
    positions.count_of(at) == Int(at < @rules.size and @rules[at].selection(@category).has(id))
  }

  proof picking_is_filtering(@rules, positions, rule => rule.selection(@category).has(id))
  positions.map(at => @rules[at])
}

// Picking the rules to keep by their positions, in order, is the same as filtering them.
proof fn picking_is_filtering(
  rules: [SharedRule],
  positions: [Size],
  keep: fn(SharedRule) -> Bool,
) {
  require every i in 0..positions.size {
    every j in i..positions.size { positions[i] <= positions[j] }
  }

  require every at: Size {
    positions.count_of(at) == Int(at < rules.size and keep(rules[at]))
  }

  claim positions.size == rules.filter(keep).size
  claim every i, at in positions {
    at < rules.size and identical(rules[at], rules.filter(keep)[i])
  }

  if rules.size > 0 {
    last = rules.size - 1
    if keep(rules[last]) {
      picking_is_filtering(rules[..last], positions[..positions.size - 1], keep)
    } else {
      picking_is_filtering(rules[..last], positions, keep)
    }
  }
}

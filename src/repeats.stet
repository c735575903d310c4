// Finds the discounts and raises that repeat the cells of a rule above them, without comparing
// every two rules. Whether one is warned of depends on the `set`s between, which warnings.stet
// looks at.
import ./rates { Term }
import ./rules { Rule, Selection, SharedRule, in_line_order }
import ./work { Id, Span }

// A rule's cells as they're read, in a form that can be a key, as a Set can't.
data Cells {
  term: Term,
  clients: List<Id>?,
  matters: List<Id>?,
  seniorities: List<Id>?,
  offices: List<Id>?,
  days: Span,
  is_from_blank: Bool,
  is_to_blank: Bool,
}

spec fn Cells.are_those_of(self, rule: Rule) -> Bool {
  @term == rule.term
    and lists(@clients, rule.clients)
    and lists(@matters, rule.matters)
    and lists(@seniorities, rule.seniorities)
    and lists(@offices, rule.offices)
    and @days == rule.days
    and (@is_from_blank, @is_to_blank) == (rule.is_from_blank, rule.is_to_blank)
}

fn cells_of(rule: Rule) -> Cells {
  claim result.are_those_of(rule)

  Cells {
    term: rule.term,
    clients: sorted_ids(rule.clients),
    matters: sorted_ids(rule.matters),
    seniorities: sorted_ids(rule.seniorities),
    offices: sorted_ids(rule.offices),
    days: rule.days,
    is_from_blank: rule.is_from_blank,
    is_to_blank: rule.is_to_blank,
  }
}

spec fn lists(sorted: List<Id>?, selection: Selection) -> Bool {
  :only(ids) = selection else return sorted is none
  sorted is some(list)
    and list.strictly_sorted((a, b) => a < b)
    and every id: Id { list.has(id) == ids.has(id) }
}

fn sorted_ids(selection: Selection) -> List<Id>? {
  claim lists(result, selection)

  if selection is :only(ids) { ids.keys().sorted() } else { none }
}

// A selection has just one such list, which no other selection has.
proof fn lists_tell_selections(a: List<Id>?, of_a: Selection, b: List<Id>?, of_b: Selection) {
  about lists(a, of_a), lists(b, of_b)
  claim if lists(a, of_a) and lists(b, of_b) { (a == b) == (of_a == of_b) }

  if a is some(first) and b is some(second) and lists(a, of_a) and lists(b, of_b) and of_a == of_b {
    same_members_sorted(first, second, (x, y) => x < y)
  }
}

// This is the line of the nearest rule whose cells the rule repeats, or none if there isn't one.
pub spec fn is_nearest_with_same_cells(line: Size?, rules: [SharedRule], rule: Rule) -> Bool {
  (line is none or any earlier in rules {
    earlier.line == line and rule.repeats_cells_of(earlier.value)
  })
    and every earlier in rules {
      if rule.repeats_cells_of(earlier.value) { line is some(nearest) and earlier.line <= nearest }
    }
}

// Returns a line for each rule, which is none unless it repeats another's cells.
pub fn nearest_with_same_cells(rules: [SharedRule]) -> List<Size?> {
  proved require in_line_order(rules)
  claim result.size == rules.size
  claim every at, rule in rules { is_nearest_with_same_cells(result[at], rules, rule.value) }

  var lines = List<Size?>(), last_places = Map<Cells, Size>()
  for at, rule in rules {
    invariant every done in 0..at {
      is_nearest_with_same_cells(lines[done], rules, rules[done].value)
    }

    invariant every cells, place in last_places {
      place < at and cells.are_those_of(rules[place].value)
    }

    invariant every done in 0..at {
      every cells: Cells {
        if cells.are_those_of(rules[done].value)
            and cells.term.action is :discount(_, _) | :raise(_, _) {
          last_places.get(cells) is some(place) and done <= place
        }
      }
    }

    if rule.term.action is not :discount(_, _) | :raise(_, _) {
      lines.push(none)
      continue
    }

    cells = cells_of(rule.value)
    prove every done in 0..at {
      rule.repeats_cells_of(rules[done].value) == cells.are_those_of(rules[done].value)
    }

    place = last_places.put(cells, at)
    prove every done in 0..at {
      if rule.repeats_cells_of(rules[done].value) { place is some(nearest) and done <= nearest }
    }

    line = place.map(nearest => rules[nearest].line)
    prove is_nearest_with_same_cells(line, rules, rule.value)
    lines.push(line)
  }

  lines
}

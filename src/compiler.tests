// Compares the compiler with a model that prices one combination at a time, in a small firm.
import random
import ./rates { Action, Term }
import ./rules { Rule, Selection }
import ./work { Id, Span, Work }

const firm = Block {
  client: 0,
  matters: [0, 1, 2],
  seniorities: [0, 1, 2],
  offices: [0, 1, 2],
  days: Span { first: 1, last: 6 },
}

// There are few amounts, so that pieces often can be joined.
fn some_action(first: Int, edit rng: random.Rng) -> Action {
  actions: List<Action> = [
    :set(100),
    :set(100),
    :set(333.33),
    :set(0),
    :discount(10, none),
    :discount(12.5, none),
    :cap(90),
    :cap(300),
    :raise(5, none),
    :discount(1, 25),
    :raise(4.5, 5),
    :raise(0, 40),
    :freeze(0, first - 1),
    :freeze(3, first - 1 - rng.below(3)),
  ]

  actions[rng.below(actions.size)]
}

fn some_selection(edit rng: random.Rng) -> Selection {
  if rng.below(2) == 0 { :all } else { :only(Set.of([rng.below(3), rng.below(3)])) }
}

fn some_rules(seed: u32) -> List<SharedRule> {
  var rng = random.new(seed), rules = List<SharedRule>()
  for line in 0..rng.below(14) {
    first = if rng.below(2) == 0 { 0 } else { rng.below(8) }
    rules.push(Frozen.of(Rule {
      line,
      term: Term {
        action: some_action(first, edit rng),
        source: if rng.below(4) == 0 { "a" } else { "" },
      },
      clients: some_selection(edit rng),
      matters: some_selection(edit rng),
      seniorities: some_selection(edit rng),
      offices: some_selection(edit rng),
      days: Span { first, last: first + rng.below(10) },
    }))
  }

  rules
}

fn admits(selection: Selection, id: Id) -> Bool { selection is not :only(ids) or ids.has(id) }

// The multiple of so many cents that's nearest to a figure in millionths of a cent.
fn nearest(exact: Int, cents: Int) -> Int {
  below = exact / 1_000_000 / cents * cents
  above = below + cents
  if exact - below * 1_000_000 < above * 1_000_000 - exact { below } else { above }
}

// Each term that took effect on this work, with the cents that it left.
fn model(rules: [SharedRule], work: Work) -> List<(Term, Int)> {
  var steps = List<(Term, Int)>()
  for at, rule in rules {
    applies = admits(rule.clients, work.client)
      and admits(rule.matters, work.matter)
      and admits(rule.seniorities, work.seniority)
      and admits(rule.offices, work.office)
      and rule.days.first <= work.day <= rule.days.last
    if not applies { continue }

    if rule.term.action is :set(rate) { steps = [(rule.term, rate.units)] }
    (_, cents) = steps.last() else continue
    after = match rule.term.action {
      :set(_) => cents
      :discount(percent, round_to) =>
        min(cents, nearest(cents * (1_000_000 - percent.units), round_to?.units else 1))
      :cap(limit) => min(cents, limit.units)
      :raise(percent, round_to) =>
        max(cents, nearest(cents * (1_000_000 + percent.units), round_to?.units else 1))
      :freeze(allowed, day) => {
        (_, base) = model(rules[..at], Work { ..work, day }).last() else continue
        min(cents, (2 * base * (1_000_000 + allowed.units) / 1_000_000 + 1) / 2)
      }
    }

    if after != cents { steps.push((rule.term, after)) }
  }

  steps
}

fn all_work(block: Block) -> List<Work> {
  var all = List<Work>()
  for matter in block.matters {
    for seniority in block.seniorities {
      for office in block.offices {
        for day in block.days.first..=block.days.last {
          all.push(Work { client: block.client, matter, seniority, office, day })
        }
      }
    }
  }

  all
}

fn compiled(rules: [SharedRule]) -> Compiled { compile(RuleIndex(rules, :client), firm) }

// The rows and the gaps together.
fn Compiled.pieces(self) -> List<Piece> {
  @rows.map(row => Piece { block: row.block, calculation: row.calculation })
    + @gaps.map(block => Piece { block, calculation: [] })
}

test "each combination is in one piece, which has the model's calculation" (seed: u32) {
  rules = some_rules(seed)
  var unseen = Set.of(all_work(firm))
  for piece in compiled(rules).pieces() {
    covered = all_work(piece.block)
    expect not covered.is_empty()
    for work in covered {
      expect unseen.has(work)
      _ = unseen.swap_remove(work)
      expect piece.calculation.map(step => (step.term, step.rate.units)) == model(rules, work)
    }
  }

  expect unseen.is_empty()
}

fn could_be_joined(a: Piece, b: Piece) -> Bool {
  differing = Axis.all.count(axis => Set.of(a.block.ids(axis)) != Set.of(b.block.ids(axis)))
  a.calculation == b.calculation
    and ((differing == 1 and a.block.days == b.block.days)
      or (differing == 0 and a.block.days.last + 1 == b.block.days.first))
}

test "no two pieces are left that could be one" (seed: u32) {
  pieces = compiled(some_rules(seed)).pieces()
  for a in pieces { expect not pieces.any(b => could_be_joined(a, b)) }
}

test "with no rules, the whole block is one gap" {
  expect compiled([]) == Compiled { gaps: [firm] }
}

test "a row's rate is the one that its calculation ends with" (seed: u32) {
  expect compiled(some_rules(seed)).rows.all(row => row.calculation.last()?.rate == row.rate)
}

// Searches that are small enough to compare with trying every subset never give the other listers
// a turn. So here the turns are handed out by the test.
import ./meaning { Kind }
import /tests/model { by_trying_every_subset, mask_of, members_of, monotone_tables }
import /tests/problems { Member, avoiding_triples }

fn Ranker.give_turn_to(edit self, lister: Size) {
  @turns = Turns.new(List.filled_by(@listers.size, at => if at == lister { 0.0 } else { 1.0 }))
  @turns.pass()
}

// A ranker, and what its caller knows of it. Each set has a bit for each member.
data Run { ranker: Ranker, answers: List<Bool>, owed: List<Int> }

fn Run.new(kind: Kind, costs: [Int], ceiling: Int?, take answers: List<Bool>) -> Run {
  all = by_trying_every_subset(costs.size, subset => answers[subset])
  ranker = Ranker.new(Goal { kind, costs: costs.map(cost => Cost(cost)), ceiling, fixed: [] })
  var run = Run { ranker, answers, owed: if kind == :clash { all.clashes } else { all.repairs } }
  run.owed = run.owed.filter(set => ceiling is not some(most) or run.cost_of(set) <= most)
  run
}

fn Run.cost_of(self, set: Int) -> Int {
  members_of(set, @ranker.goal.costs.size).sum(i => Int(@ranker.goal.costs[i]))
}

fn Run.is_finished(self) -> Bool { @ranker.need() == :nothing }

// Whatever is shown has to be the cheapest that's owed, and in the end nothing can be owed.
fn Run.step(edit self, lister: Size) {
  if @is_finished() { return }
  @ranker.give_turn_to(lister % @ranker.listers.size)
  var step = Step.move
  if @ranker.need() == :check { step = :answer(@answers[mask_of(@ranker.question())]) }
  if @ranker.step(step) is some(positions) {
    set = mask_of(positions)
    expect @owed.has(set) and @owed.all(other => @cost_of(set) <= @cost_of(other))
    @owed.retain(other => other != set)
  }

  if @is_finished() { expect @owed == [] }
}

fn Run.fix(edit self, mark: Size) {
  if @ranker.goal.kind == :clash or @is_finished() { return }
  @ranker.restart(Set.of(@ranker.goal.fixed + [mark]).keys().sorted())
  @owed.retain(set => (set >> mark) & 1 == 0)
}

test "any lister can take over from any other after any step, for every monotone check on four" {
  set_time_limit(120s)
  kind = each(Kind.all)
  costs: List<Int> = each([1, 1, 1, 1], [0, 0, 0, 0], [2, 0, 1, 1])
  ceiling: Int? = each(none, 1)
  for answers in monotone_tables(4) {
    start = Run.new(kind, costs, ceiling, answers)
    for first in 0..start.ranker.listers.size {
      var run = copy start
      while not run.is_finished() {
        for second in 0..start.ranker.listers.size {
          if second == first { continue }
          var other = copy run
          while not other.is_finished() { other.step(second) }
        }

        run.step(first)
      }
    }
  }
}

type OneOfNine = Int where 0 <= it < 9
type Few = Int where 0 <= it <= 2
type Turn = Int where 0 <= it < 4
type Steps = Int where 0 <= it <= 60
type Action = steps(Turn, Steps) | fix(OneOfNine)

test "they can take any turns, with more fixed along the way" (
  triples: List<(OneOfNine, OneOfNine, OneOfNine)>,
  kind: Kind,
  costs: [Few; 9],
  ceiling: Steps?,
  actions: List<Action>,
) {
  answers = avoiding_triples(triples.map(((a, b, c)) => (Member(a), Member(b), Member(c))), 9)
  var run = Run.new(kind, costs.map(cost => Int(cost)), ceiling, answers)
  for action in actions {
    match action {
      :steps(lister, count) => for _ in 0..count { run.step(lister) }
      :fix(mark) => run.fix(mark)
    }
  }

  while not run.is_finished() {
    for lister in 0..4 { run.step(lister) }
  }
}

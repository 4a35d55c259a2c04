// Searches that are small enough to compare with trying every subset never give the other listers
// a turn. So here the turns are handed out by the test.
import ./meaning { Kind }
import /tests/ledger { Ledger, Request }
import /tests/model { mask_of, monotone_tables }
import /tests/problems { Member, avoiding_triples }

fn Ranker.give_turn_to(edit self, lister: Size) {
  @turns = Turns.new(List.filled_by(@listers.size, at => if at == lister { 0.0 } else { 1.0 }))
  @turns.pass()
}

// A ranker whose listers take over from each other, and the problem that they're given.
data Relay { ranker: Ranker, ledger: Ledger, answers: List<Bool>, explanations: List<Int> }

fn Relay.new(kind: Kind, costs: [Int], ceiling: Int?, take answers: List<Bool>) -> Relay {
  request = Request { kind, costs: copy costs, ceiling }
  ranker = Ranker.new(Goal { kind, costs: costs.map(cost => Cost(cost)), ceiling, fixed: [] })
  Relay { ranker, explanations: request.explanations(answers), ledger: Ledger { request }, answers }
}

fn Relay.is_finished(self) -> Bool { @ranker.need() == :nothing }

fn Relay.step(edit self, lister: Size) {
  if @is_finished() { return }
  @ranker.give_turn_to(lister % @ranker.listers.size)
  var step = Step.move
  if @ranker.need() == :check { step = :answer(@answers[mask_of(@ranker.question())]) }
  latest = @ranker.step(step).map(positions => mask_of(positions))
  if latest is some(set) { @ledger.record(set) }
  @ledger.audit(@explanations, latest, @is_finished())
}

fn Relay.fix(edit self, mark: Size) {
  if @ranker.goal.kind == :clash or @is_finished() { return }
  @ranker.restart(Set.of(@ranker.goal.fixed + [mark]).keys().sorted())
  @ledger.fix(1 << mark)
}

test "any lister can take over from any other after any step, for every monotone check on four" {
  set_time_limit(120s)
  kind = each(Kind.all)
  costs: List<Int> = each([1, 1, 1, 1], [0, 0, 0, 0], [2, 0, 1, 1])
  ceiling: Int? = each(none, 1)
  for answers in monotone_tables(4) {
    start = Relay.new(kind, costs, ceiling, answers)
    for first in 0..start.ranker.listers.size {
      var relay = copy start
      while not relay.is_finished() {
        for second in 0..start.ranker.listers.size {
          if second == first { continue }
          var other = copy relay
          while not other.is_finished() { other.step(second) }
        }

        relay.step(first)
      }
    }
  }
}

type OneOfNine = Int where 0 <= it < 9
type Few = Int where 0 <= it <= 2
type Turn = Int where 0 <= it < 4
type Steps = Int where 0 <= it <= 60
type Action = steps(Turn, Steps) | fix(OneOfNine)

test "they can take any turns, with more fixed along the way" (
  triples: List<(OneOfNine, OneOfNine, OneOfNine)>,
  kind: Kind,
  costs: [Few; 9],
  ceiling: Steps?,
  actions: List<Action>,
) {
  answers = avoiding_triples(triples.map(((a, b, c)) => (Member(a), Member(b), Member(c))), 9)
  var relay = Relay.new(kind, costs.map(cost => Int(cost)), ceiling, answers)
  for action in actions {
    match action {
      :steps(lister, count) => for _ in 0..count { relay.step(lister) }
      :fix(mark) => relay.fix(mark)
    }
  }

  while not relay.is_finished() {
    for lister in 0..4 { relay.step(lister) }
  }
}

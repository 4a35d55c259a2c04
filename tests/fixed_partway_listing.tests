// Fixes requirements at every point of a search, and compares what follows with trying every subset
// and with a search that's set up by hand.
import conflicts { RankedSearch }
import ./either { Unavailable }
import ./ledger { Ledger, Request }
import ./model { by_trying_every_subset, mask_of, members_of, monotone_tables, numbers_below }
import ./problems { Member, avoiding, avoiding_triples }

// A search for repairs, and what its caller knows of it. Each set has a bit for each member.
data Run {
  search: RankedSearch<Int>,
  ledger: Ledger,
  asked: List<Int> = [],
  is_finished: Bool = false,
}

fn Run.new(take costs: List<Int>, ceiling: Int? = none, fixed: Int = 0) -> Run {
  request = Request { kind: :repair, costs, ceiling, fixed }
  Run { search: request.start(), ledger: Ledger { request } }
}

fn Run.fix(edit self, marks: Int) {
  @search.fix(members_of(marks, @ledger.request.costs.size).reversed())
  @ledger.fix(marks)
}

// Whatever the check says, nothing fixed is left out of it, and the ledger's rules hold.
fn Run.step<E>(edit self, is_consistent: fn(Int) -> Bool fails E) -> Int? fails E {
  request = @ledger.request
  progress = @search.next_within(1, subset => {
    expect subset == members_of(mask_of(subset) | request.fixed, request.costs.size)
    @asked.push(mask_of(subset))
    is_consistent(mask_of(subset))
  })

  expect progress is :finished or not @is_finished
  @is_finished = progress is :finished
  :found(found) = progress else return none
  set = mask_of(found.members)
  expect found.cost == request.cost_of(set)
  @ledger.record(set)
  set
}

// The repairs are those of the original problem, with nothing fixed.
fn Run.step_rightly(edit self, answers: [Bool], repairs: [Int]) {
  latest = @step(subset => answers[subset])
  @ledger.audit(repairs, latest, @is_finished)
}

fn Run.finish_rightly(edit self, answers: [Bool], repairs: [Int]) {
  while not @is_finished { @step_rightly(answers, repairs) }
}

fn repairs_of(size: Size, answers: [Bool]) -> List<Int> {
  by_trying_every_subset(size, subset => answers[subset]).repairs
}

test "every monotone check on four, with any marks after any step, gets the right repairs" {
  costs: List<Int> = each([1, 1, 1, 1], [0, 0, 0, 0], [2, 0, 1, 1])
  ceiling: Int? = each(none, 2)
  for answers in monotone_tables(4) {
    repairs = repairs_of(4, answers)
    var run = Run.new(costs, ceiling)
    while not run.is_finished {
      for marks in 1..16 {
        var other = copy run
        other.fix(marks)
        other.finish_rightly(answers, repairs)
      }

      run.step_rightly(answers, repairs)
    }
  }
}

// No clash has requirement 8, and the free ones make many repairs tie. So the search that starts
// again has to tell the ties that were shown from those that are still owed.
test "so does a mark that rules out nothing, partway through repairs that tie" {
  clashes: List<List<Int>> = [[4, 7], [1, 3], [2, 3, 4], [1, 2], [0, 3, 6]]
  answers = avoiding(clashes.map(clash => mask_of(clash)), 9)
  repairs = repairs_of(9, answers)
  var run = Run.new([0, 1, 0, 0, 0, 0, 1, 1, 0])
  while not run.is_finished {
    var other = copy run
    other.fix(1 << 8)
    other.finish_rightly(answers, repairs)
    run.step_rightly(answers, repairs)
  }
}

type Steps = Int where 0 <= it <= 60
type Price = Int where 0 <= it <= 2
type Action = steps(Steps) | next | failure | fix(Member) | fix_two(Member, Member)

// So few prices make ties common, and a tie is where a repair could be repeated or lost.
data Draw { prices: [Price; 10], ceiling: Steps?, fixed: Member?, actions: List<Action> }

fn Draw.start(self) -> Run {
  Run.new(@prices.map(price => Int(price)), @ceiling, @fixed.map(i => 1 << i) else 0)
}

fn Run.act(edit self, action: Action, answers: [Bool], repairs: [Int]) {
  match action {
    :steps(count) => for _ in 0..count { @step_rightly(answers, repairs) }
    :next => {
      count = @ledger.shown.size
      while @ledger.shown.size == count and not @is_finished { @step_rightly(answers, repairs) }
    }
    :failure => _ = @search.next(_ => fail Unavailable {}) catch Unavailable(_) { none }
    :fix(i) => @fix(1 << i)
    :fix_two(i, j) => @fix((1 << i) | (1 << j))
  }
}

test "so do small clashes that overlap, with marks again and again" (
  triples: List<(Member, Member, Member)>,
  draw: Draw,
) {
  answers = avoiding_triples(triples)
  repairs = repairs_of(10, answers)
  var run = draw.start()
  for action in draw.actions { run.act(action, answers, repairs) }

  run.finish_rightly(answers, repairs)
}

test "so do 210 repairs that tie, with a mark after every few" (gap: Steps, first: Member) {
  answers = numbers_below(1024).map(subset => members_of(subset, 10).size <= 6)
  repairs = repairs_of(10, answers)
  var run = Run.new(List.filled(10, 1))
  for turn in 0..4 {
    for _ in 0..gap { run.act(:next, answers, repairs) }

    run.fix(1 << ((first + 3 * turn) % 10))
  }

  run.finish_rightly(answers, repairs)
}

// The subsets that a search goes on to check, and the repairs that it goes on to show.
fn what_follows(take run: Run, answers: [Bool]) -> (List<Int>, List<Int>) {
  shown_before = run.ledger.shown.size
  run.asked = []
  while not run.is_finished { _ = run.step(subset => answers[subset]) }

  (run.asked, copy run.ledger.shown[shown_before..])
}

test "a new mark costs just the checks of a search by hand, and any other changes nothing" (
  triples: List<(Member, Member, Member)>,
  draw: Draw,
  mark: Member,
) {
  answers = avoiding_triples(triples)
  repairs = repairs_of(10, answers)
  var run = draw.start()
  for action in draw.actions.first_items(5) { run.act(action, answers, repairs) }

  request = run.ledger.request
  var other = copy run
  other.fix(0)
  other.fix(request.fixed)
  expect other.search.fix([mark, 10]) fails :no_such_position(10)
  expect what_follows(other, answers) == what_follows(run, answers)

  if (request.fixed >> mark) & 1 == 1 or run.search.next_within(0, _ => true) is :finished {
    return
  }

  run.fix(1 << mark)
  by_hand = Run.new(request.costs, request.ceiling, request.fixed | (1 << mark))
  (asked, shown) = what_follows(by_hand, answers)
  expect what_follows(run, answers) == (asked, shown.filter(set => not run.ledger.shown.has(set)))
}

test "a check that contradicts itself still gets no repeats, and nothing fixed or too costly" (
  replies: [Bool; 32],
  draw: Draw,
  marks: [(Steps, Member); 4],
) {
  var run = draw.start(), asked = 0
  for (steps, mark) in marks {
    for _ in 0..4 * steps {
      _ = run.step(_ => {
        asked += 1
        replies[asked % 32]
      })
    }

    run.fix(1 << mark)
  }
}

// What a caller has asked of a ranked search, and what they're still owed. Each set has a bit for
// each member.
import conflicts { Kind, RankedSearch }
import ./model { by_trying_every_subset, members_of, numbers_below }

pub data Request { kind: Kind, costs: List<Int>, ceiling: Int? = none, fixed: Int = 0 }

pub fn Request.start(self) -> RankedSearch<Int> {
  marks = members_of(@fixed, @costs.size)
  RankedSearch.new(numbers_below(@costs.size), @kind, @costs, @ceiling, marks)
}

pub fn Request.cost_of(self, set: Int) -> Int { members_of(set, @costs.size).sum(i => @costs[i]) }

// Whether a set has nothing fixed, and is within the ceiling.
pub fn Request.admits(self, set: Int) -> Bool {
  set & @fixed == 0 and (@ceiling is not some(most) or @cost_of(set) <= most)
}

// Those of the right kind that trying every subset finds, whatever they cost.
pub fn Request.explanations(self, answers: [Bool]) -> List<Int> {
  all = by_trying_every_subset(@costs.size, subset => answers[subset], @fixed)
  if @kind == :clash { all.clashes } else { all.repairs }
}

pub data Ledger { request: Request, shown: List<Int> = [] }

pub fn Ledger.fix(edit self, marks: Int) { @request.fixed = @request.fixed | marks }

// Whatever the check says, nothing is shown twice, and nothing that's fixed or too costly.
pub fn Ledger.record(edit self, set: Int) {
  expect @request.admits(set) and not @shown.has(set)
  @shown.push(set)
}

// What a step shows has to be the cheapest of the problem's explanations that's owed, and in the
// end none can be owed.
pub fn Ledger.audit(self, explanations: [Int], latest: Int?, is_finished: Bool) {
  if latest is some(set) {
    expect explanations.has(set)
    expect @owed(explanations).all(other => @request.cost_of(set) <= @request.cost_of(other))
  }

  if is_finished { expect @owed(explanations) == [] }
}

fn Ledger.owed(self, explanations: [Int]) -> List<Int> {
  explanations.filter(set => @request.admits(set) and not @shown.has(set))
}

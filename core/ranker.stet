// The ranked search, on the requirements' positions. Like the explorer, it never calls the check,
// and changes nothing until it's given the answer to its question.
//
// The explanations of one kind are the minimal hitting sets of those of the other. So the frontier
// proposes the cheapest one for the opposite explanations that are known. If that explains, nothing
// cheaper can. Otherwise the rest are shrunk to a new opposite one, which the frontier learns.

import ./branch { Weight }
import ./explorer { Need }
import ./frontier { Frontier }
import ./meaning { Kind }
import ./questions { all_but, confirm_below, subset_to_check }
import ./shrink { Shrink }

pub type Cost = Int where 0 <= it <= 1_000_000_000

pub type Ranker {
  pub readonly kind: Kind,
  pub readonly costs: List<Cost>,
  // These are left out of whatever is shrunk, so the frontier never learns of them.
  pub readonly fixed: List<Size>,
  frontier: Frontier,
  shrink: Shrink?,
}

pub fn Ranker.new(
  kind: Kind,
  take costs: List<Cost>,
  ceiling: i128?,
  take fixed: List<Size>,
) -> Ranker {
  scale = i128(costs.size) + 1
  frontier = Frontier.new(costs.map(cost => weight_of(cost, scale)), limit_of(ceiling, scale))
  Ranker { kind, costs, fixed, frontier, shrink: none }
}

// If choosing a requirement were free, nothing would keep the frontier from getting lost among huge
// proposals. So one that costs 0 weighs a little, though all of them weigh less than a cost of 1.
fn weight_of(cost: Cost, scale: i128) -> Weight {
  if cost == 0 { 1 } else { cost * scale }
}

// The most that a set within the ceiling can weigh. No set weighs too much for an i128.
fn limit_of(ceiling: i128?, scale: i128) -> i128 {
  if ceiling is some(most) and most < i128.max_value() / scale {
    most * scale + (scale - 1)
  } else {
    i128.max_value()
  }
}

// Whether to call `question` and `answer` next, or `work`, or nothing since the search is over.
pub fn Ranker.need(self) -> Need {
  match @frontier.state {
    :proposing => :check
    :moving => :work
    :finished => :nothing
  }
}

pub fn Ranker.work(edit self) {
  require @need() == :work

  @frontier.advance()
}

// The positions of the subset to check, in ascending order.
pub fn Ranker.question(self) -> List<Size> {
  require @need() == :check

  if @shrink is some(shrink) {
    subset_to_check(@kind.other(), shrink.trial(), @fixed, @costs.size)
  } else {
    subset_to_check(@kind, copy @frontier.proposal(), @fixed, @costs.size)
  }
}

// Takes the answer to `question()`, and returns the positions of the explanation that it completes,
// if any, in ascending order.
pub fn Ranker.answer(edit self, is_consistent: Bool) -> List<Size>? {
  require @need() == :check

  // A consistent subset shows a repair, and any other shows a clash.
  shows_own_kind = is_consistent == (@kind == :repair)
  if edit @shrink is some(shrink) {
    shrink.answer(not shows_own_kind)
  } else if shows_own_kind {
    positions = @frontier.accept()
    confirm_below(positions, @costs.size)
    return positions
  } else {
    @shrink = Shrink.new(@best_first(all_but(@frontier.proposal(), @fixed, @costs.size)))
  }

  if @shrink is some(shrink) and shrink.is_minimal() {
    missed = copy shrink.members
    @shrink = none
    @frontier.reject(missed)
  }

  none
}

// Shrinking keeps the earliest members that it can. A new set raises the bounds most if its members
// are heavy, and are in few of the known sets. In their own order, each new set would be much like
// the last, and some searches would need a hundred times as many.
fn Ranker.best_first(self, take positions: List<Size>) -> List<Size> {
  var uses = List.filled(@costs.size, 1.0)
  for set in @frontier.family {
    for position in set { uses[position] += 1.0 }
  }

  positions.sort_by(position => uses[position] / F64(@frontier.weights[position]))
  positions
}

pub fn Ranker.cost_of(self, positions: [Size]) -> i128 {
  var total: i128 = 0
  for position in positions { total += @costs[position] }
  total
}

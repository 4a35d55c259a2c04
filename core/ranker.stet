// The ranked search, on the requirements' positions. Like the explorer, it never calls the check,
// and changes nothing until it's given the answer to its question.
//
// The explanations of one kind are the minimal hitting sets of those of the other. So the frontier
// proposes the cheapest one for the opposite explanations that are known. If that explains, nothing
// cheaper can. Otherwise the rest are shrunk to a new opposite one, which the frontier learns.

part lemmas/ranker

import ./branch { Weight, weigh, weight_at }
import ./explorer { Need }
import ./frontier { Frontier, none_is_left, what_is_proposed }
import ./history { History }
import ./meaning {
  Check, Kind, fixing_filters_repairs, is_within, kinds_are_dual, nothing_is_smaller,
  opposite_kinds_meet, price,
}
import ./questions { all_but, confirm_below, subset_to_check }
import ./sets { have_same_members, is_ascending, is_below, is_distinct, is_subset, meets, minus }
import ./shrink { Shrink }
import ./walk { is_new }

pub type Cost = Int where 0 <= it <= 1_000_000_000

// What a cost of 1 weighs, which is one more than the number of requirements.
type Scale = i128 where 1 <= it <= (1 << 48) + 1

pub type Ranker {
  pub readonly kind: Kind,
  pub readonly costs: List<Cost>,
  // These are left out of whatever is shrunk, so the frontier never learns of them.
  pub readonly fixed: List<Size>,
  frontier: Frontier,
  shrink: Shrink?,
  history: History,
  // Only the claims keep these.
  pub readonly ceiling: ProofOnly<i128?>,
  shown: ProofOnly<List<List<Size>>>,
}
  claim are_scaled(@frontier.weights, @costs)
  claim every set: List<Size> {
    if is_distinct(set) and is_below(set, @costs.size) {
      (weigh(set, @frontier.weights) <= @frontier.limit) == is_within(price(set, @costs), @ceiling)
    }
  }
  claim is_ascending(@fixed) and is_below(@fixed, @costs.size)
  claim every set in @frontier.family { not meets(set, @fixed) }
  claim every set in @frontier.accepted {
    is_ascending(set) and is_below(set, @costs.size) and set.size <= Size.max_items()
  }
  claim is_within(@history.highest_cost, @ceiling)
  claim every set in @shown {
    is_ascending(set) and is_below(set, @costs.size) and price(set, @costs) <= @history.highest_cost
  }
  // Nothing that has been shown can be shown again.
  claim every set in @shown { not @history.lets_through(set, price(set, @costs)) }
  claim if @shrink is some(shrink) {
    @frontier.state == :proposing
      and not shrink.is_minimal()
      and is_below(shrink.members, @costs.size)
      and not meets(shrink.members, @fixed)
      and not meets(@frontier.proposed(), shrink.members)
  }

// The explanations that `answer` has returned.
pub spec fn Ranker.listed(self) -> [List<Size>] { @shown }

// Whether all that it has concluded is true of this check.
pub spec fn Ranker.agrees_with(self, check: Check) -> Bool {
  check.size == @costs.size
    and have_same_members(check.fixed, @fixed)
    and (every set in @frontier.family { check.explains(@kind.other(), set) })
    and (every set in @frontier.accepted { check.explains_minimally(@kind, set) })
    and (every set in @shown { meets(set, @fixed) or check.explains_minimally(@kind, set) })
    and (every set: List<Size> {
      if is_owed(check, @kind, @shown, set) { is_ahead(set, @costs, @frontier.accepted, @history) }
    })
    and if @shrink is some(shrink) { shrink.agrees_with(check, @kind.other()) } else { true }
}

// Whether a set is a minimal explanation that hasn't been shown.
pub spec fn is_owed(check: Check, kind: Kind, shown: [List<Size>], set: List<Size>) -> Bool {
  set.size <= Size.max_items()
    and is_ascending(set)
    and is_below(set, check.size)
    and check.explains_minimally(kind, set)
    and not shown.has(set)
}

// Whether the search has yet to come to a set, and will show it when it does.
spec fn is_ahead(set: List<Size>, costs: [Cost], accepted: [List<Size>], history: History) -> Bool {
  not accepted.has(set) and history.lets_through(set, price(set, costs))
}

// This falls with every step, so the search can only take so many.
pub spec fn Ranker.work_left(self) -> (Int, Int, Int, Int) {
  left = @frontier.work_left()
  match @shrink {
    some(shrink) => (left.0, 2 * left.1, shrink.work_left().0, shrink.work_left().1)
    none => (left.0, 2 * left.1 + 1, 0, 0)
  }
}

spec fn are_scaled(weights: [Weight], costs: [Cost]) -> Bool {
  weights.size == costs.size and every at, cost in costs {
    weights[at] == if cost == 0 { 1 } else { cost * (costs.size + 1) }
  }
}

pub fn Ranker.new(
  kind: Kind,
  take costs: List<Cost>,
  ceiling: i128?,
  take fixed: List<Size>,
) -> Ranker {
  proved require is_ascending(fixed) and is_below(fixed, costs.size) and is_within(0, ceiling)
  claim result.kind == kind and result.costs == old costs and result.ceiling == ceiling
  claim result.fixed == old fixed and result.listed().size == 0
  claim every check: Check {
    if check.size == old costs.size and have_same_members(check.fixed, old fixed) {
      result.agrees_with(check)
    }
  }

  scale = Scale(costs.size + 1)
  weights = costs.map(cost => weight_of(cost, scale))
  limit = limit_of(ceiling, scale)
  prove every set: List<Size> {
    if is_distinct(set) and is_below(set, costs.size) {
      (weigh(set, weights) <= limit) == is_within(price(set, costs), ceiling)
    }
  } by {
    weight_follows_cost(set, weights, costs)
    limit_follows_ceiling(weigh(set, weights), price(set, costs), scale, ceiling)
  }

  Ranker {
    kind,
    costs,
    fixed,
    frontier: Frontier.new(weights, limit),
    shrink: none,
    history: History.new(),
    ceiling: proof_only(ceiling),
    shown: proof_only([]),
  }
}

// If choosing a requirement were free, nothing would keep the frontier from getting lost among huge
// proposals. So one that costs 0 weighs a little, though all of them weigh less than a cost of 1.
fn weight_of(cost: Cost, scale: Scale) -> Weight {
  if cost == 0 { 1 } else { cost * scale }
}

// The most that a set within the ceiling can weigh. No set weighs too much for an i128.
fn limit_of(ceiling: i128?, scale: Scale) -> i128 {
  proved require is_within(0, ceiling)
  claim result >= 0

  if ceiling is some(most) and most < i128.max_value() / scale {
    most * scale + (scale - 1)
  } else {
    i128.max_value()
  }
}

// Whether to call `question` and `answer` next, or `work`, or nothing since the search is over.
pub fn Ranker.need(self) -> Need {
  match @frontier.state {
    :proposing => :check
    :moving => :work
    :finished => :nothing
  }
}

pub fn Ranker.work(edit self) {
  require @need() == :work
  claim @work_left() < (old self).work_left() and @listed() == (old self).listed()
  claim every check: Check {
    if (old self).agrees_with(check) { @agrees_with(check) }
  }

  @frontier.advance()
}

// The positions of the subset to check, in ascending order.
pub fn Ranker.question(self) -> List<Size> {
  require @need() == :check
  claim is_ascending(result) and is_subset(@fixed, result)
  claim result.all(position => position < @costs.size)
  claim every check: Check {
    if @agrees_with(check) { @is_right(check.allows(result), check) }
  }

  positions = if @shrink is some(shrink) {
    subset_to_check(@kind.other(), shrink.trial(), @fixed, @costs.size)
  } else {
    subset_to_check(@kind, copy @frontier.proposal(), @fixed, @costs.size)
  }

  confirm_below(positions, @costs.size)
  positions
}

// Whether this is what the check says to the question.
pub spec fn Ranker.is_right(self, is_consistent: Bool, check: Check) -> Bool {
  (is_consistent == (@kind == :repair)) == match @shrink {
    some(shrink) => not check.explains(@kind.other(), shrink.trial())
    none => check.explains(@kind, @frontier.proposed())
  }
}

// Takes the answer to `question()`, and returns the positions of the explanation that it completes,
// if any, in ascending order.
pub fn Ranker.answer(edit self, is_consistent: Bool) -> List<Size>? {
  require @need() == :check
  claim @work_left() < (old self).work_left()
  claim if result is some(positions) { positions.all(position => position < @costs.size) }
  claim match result {
    some(positions) => @listed() == (old self).listed() + [positions]
      and not (old self).listed().has(positions)
      and not meets(positions, @fixed)
      and is_within(price(positions, @costs), @ceiling)
    none => @listed() == (old self).listed()
  }

  claim every check: Check {
    if (old self).agrees_with(check) and (old self).is_right(is_consistent, check) {
      @agrees_with(check)
    }
  }

  proof what_is_proposed(@frontier)

  // A consistent subset shows a repair, and any other shows a clash.
  shows_own_kind = is_consistent == (@kind == :repair)
  if edit @shrink is some(shrink) {
    shrink.answer(not shows_own_kind)
  } else if shows_own_kind {
    positions = @frontier.accept()
    prove not meets(positions, @fixed)
    prove every check: Check {
      if (old self).agrees_with(check) and check.explains(@kind, (old @frontier).proposed()) {
        check.explains_minimally(@kind, positions)
      }
    } by {
      proposal_is_minimal(check, @kind, old @frontier, positions)
    }

    confirm_below(positions, @costs.size)
    cost = @cost_of(positions)
    if not @history.add(positions, cost) { return none }
    @shown = proof_only(@shown + [positions])
    prove every check: Check, set: List<Size> {
      if (old self).agrees_with(check)
          and check.explains_minimally(@kind, positions)
          and is_owed(check, @kind, @shown, set) {
        is_ahead(set, @costs, @frontier.accepted, @history)
      }
    } by {
      prove is_ahead(set, @costs, (old @frontier).accepted, old @history)
      the_frontier_owes_it(@frontier, @costs, check, @kind, set)
    }

    return positions
  } else {
    rest = @best_first(all_but(@frontier.proposal(), @fixed, @costs.size))
    prove every check: Check {
      if @agrees_with(check) {
        check.explains(@kind, @frontier.proposed()) != check.explains(@kind.other(), rest)
      }
    } by {
      kinds_are_dual(check, @kind, @frontier.proposed(), rest)
    }

    @shrink = Shrink.new(rest)
  }

  if @shrink is some(shrink) and shrink.is_minimal() {
    missed = copy shrink.members
    @shrink = none
    @frontier.reject(missed)
  }

  none
}

// Starts a search for repairs again with more fixed, and passes over those that it has shown.
//
// The known clashes would still be clashes, but some would no longer be minimal. Those weaken the
// bounds so much that carrying on with them can take exponentially longer than this does.
pub fn Ranker.restart(edit self, take fixed: List<Size>) {
  proved require @kind == :repair and is_subset(@fixed, fixed)
  proved require is_ascending(fixed) and is_below(fixed, @costs.size)
  claim @fixed == old fixed and @listed() == (old self).listed()
  claim every check: Check, stricter: Check {
    if (old self).agrees_with(check) and stricter.extends(check) and stricter.fixed == @fixed {
      @agrees_with(stricter)
    }
  }

  @frontier = Frontier.new(@frontier.weights, @frontier.limit)
  @shrink = none
  @fixed = fixed

  prove every check: Check, stricter: Check, set: List<Size> {
    if (old self).agrees_with(check) and stricter.extends(check) and stricter.fixed == @fixed {
      if @shown.has(set) {
        meets(set, @fixed) or stricter.explains_minimally(:repair, set)
      } else if is_owed(stricter, :repair, @shown, set) {
        is_ahead(set, @costs, @frontier.accepted, @history)
      } else {
        true
      }
    }
  } by {
    fixing_filters_repairs(check, stricter, set)
  }
}

// Shrinking keeps the earliest members that it can. A new set raises the bounds most if its members
// are heavy, and are in few of the known sets. In their own order, each new set would be much like
// the last, and some searches would need a hundred times as many.
fn Ranker.best_first(self, positions: [Size]) -> List<Size> {
  proved require is_distinct(positions) and is_below(positions, @costs.size)
  claim is_distinct(result) and have_same_members(result, positions)

  // Sets of one tend to come in numbers, and all of them have to be learned, in whatever order.
  if @frontier.family.last() is some(latest) and latest.size == 1 { return copy positions }

  var uses = List.filled(@costs.size, 1.0)
  for set in @frontier.family {
    for position in set { uses[position] += 1.0 }
  }

  // The bits of positive floats are in the same order as their values. If the sort worked out the
  // keys, the proofs would have to assume that it only asks for those of these positions.
  var scored = positions.map(at => ((uses[at] / F64(@frontier.weights[at])).bits(), at))
  spec unsorted = scored
  scored.sort_by(pair => pair.0)
  proof permutation_distinct(scored, unsorted, pair => pair.1)
  scored.map(pair => pair.1)
}

pub fn Ranker.cost_of(self, positions: [Size]) -> i128 {
  require positions.all(position => position < @costs.size)
  claim result == price(positions, @costs)

  var total: i128 = 0
  for position in positions { total += @costs[position] }

  total
}

// Finds the explanations of one kind, cheapest first, by climbing through the costs. Like the
// explorer, it never calls the check, and changes nothing until it's given the answer to its
// question.
//
// The explanations of one kind are the minimal hitting sets of those of the other. So the frontier
// proposes the cheapest one for the opposite explanations that are known. If that explains, nothing
// cheaper can. Otherwise the rest are shrunk to a new opposite one, which the frontier learns.

part lemmas/climber

import ./frontier { Frontier, none_is_left, what_is_proposed }
import ./goal { Cost, Goal }
import ./hitting_sets { Weight, is_new, weigh, weight_at }
import ./meaning {
  Check, Kind, is_within, kinds_are_dual, nothing_is_smaller, opposite_kinds_meet, price,
}
import ./questions { all_but, subset_to_check }
import ./sets { have_same_members, is_ascending, is_below, is_distinct, is_subset, meets, minus }
import ./shrink { Shrink }
import ./steps { Need, Step }

// What a cost of 1 weighs, which is one more than the number of requirements.
type Scale = i128 where 1 <= it <= (1 << 48) + 1

// How to choose among explanations that cost the same, when some requirements cost nothing.
pub type Ties =
  // Those with the fewest free members come first. That keeps the frontier from getting lost among
  // huge proposals, but it may take exponentially long to show that there's none with fewer.
  | smallest_first
  // The frontier goes depth first, as the walk does, and takes whichever it comes to.
  | depth_first

pub type Climber {
  pub readonly goal: Goal,
  frontier: Frontier,
  // The fixed positions are left out of whatever is shrunk, so the frontier never learns of them.
  shrink: Shrink?,
  // The total size of the frontier's sets.
  stored: F64 = 0.0,
}
  claim @goal.is_valid()
  claim are_scaled(@frontier.weights, @goal.costs)
  claim every set: List<Size> {
    if is_distinct(set) and is_below(set, @goal.costs.size) {
      (weigh(set, @frontier.weights) <= @frontier.limit)
        == is_within(price(set, @goal.costs), @goal.ceiling)
    }
  }
  claim every set in @frontier.family { not meets(set, @goal.fixed) }
  claim every set in @frontier.accepted {
    is_ascending(set) and is_below(set, @goal.costs.size) and set.size <= Size.max_items()
  }
  claim if @shrink is some(shrink) {
    @frontier.state == :proposing
      and not shrink.is_minimal()
      and is_below(shrink.members, @goal.costs.size)
      and not meets(shrink.members, @goal.fixed)
      and not meets(@frontier.proposed(), shrink.members)
  }

// The explanations that `step` has returned.
pub spec fn Climber.found(self) -> [List<Size>] { @frontier.accepted }

// Whether all that it has concluded is true of this check.
pub spec fn Climber.agrees_with(self, check: Check) -> Bool {
  @goal.matches(check)
    and (every set in @frontier.family { check.explains(@goal.kind.other(), set) })
    and (every set in @frontier.accepted { check.explains_minimally(@goal.kind, set) })
    and if @shrink is some(shrink) { shrink.agrees_with(check, @goal.kind.other()) } else { true }
}

// This falls with every step, so the search can only take so many.
pub spec fn Climber.work_left(self) -> (Int, Int, Int, Int) {
  left = @frontier.work_left()
  match @shrink {
    some(shrink) => (left.0, 2 * left.1, shrink.work_left().0, shrink.work_left().1)
    none => (left.0, 2 * left.1 + 1, 0, 0)
  }
}

spec fn are_scaled(weights: [Weight], costs: [Cost]) -> Bool {
  weights.size == costs.size and every at, cost in costs {
    if cost == 0 { weights[at] <= 1 } else { weights[at] == cost * (costs.size + 1) }
  }
}

pub fn Climber.new(take goal: Goal, ties: Ties) -> Climber {
  proved require goal.is_valid()
  claim result.goal == old goal and result.found().size == 0
  claim every check: Check {
    if result.goal.matches(check) { result.agrees_with(check) }
  }

  scale = Scale(goal.costs.size + 1)
  weights = goal.costs.map(cost => weight_of(cost, scale, ties))
  limit = limit_of(goal.ceiling, scale)
  prove every set: List<Size> {
    if is_distinct(set) and is_below(set, goal.costs.size) {
      (weigh(set, weights) <= limit) == is_within(price(set, goal.costs), goal.ceiling)
    }
  } by {
    weight_follows_cost(set, weights, goal.costs)
    limit_follows_ceiling(weigh(set, weights), price(set, goal.costs), scale, goal.ceiling)
  }

  Climber { goal, frontier: Frontier.new(weights, limit), shrink: none }
}

// A requirement that costs 0 may weigh a little, though all of them weigh less than a cost of 1.
fn weight_of(cost: Cost, scale: Scale, ties: Ties) -> Weight {
  if cost == 0 and ties == :smallest_first { 1 } else { cost * scale }
}

// The most that a set within the ceiling can weigh. No set weighs too much for an i128.
fn limit_of(ceiling: i128?, scale: Scale) -> i128 {
  proved require is_within(0, ceiling)
  claim result >= 0

  if ceiling is some(most) and most < i128.max_value() / scale {
    most * scale + (scale - 1)
  } else {
    i128.max_value()
  }
}

// Whether the next step is a check or a move, or there's none since the search is over.
pub fn Climber.need(self) -> Need {
  match @frontier.state {
    :proposing => :check
    :moving => :move
    :finished => :nothing
  }
}

// About how many positions its next move would look at.
pub fn Climber.effort(self) -> F64 {
  F64(@goal.costs.size) + if @frontier.unreviewed > 0 { 0.0 } else { @stored }
}

// The positions of the subset to check, in ascending order.
pub fn Climber.question(self) -> List<Size> {
  require @need() == :check
  claim is_ascending(result)
    and is_subset(@goal.fixed, result)
    and is_below(result, @goal.costs.size)
  claim every check: Check {
    if @agrees_with(check) { @is_right(check.allows(result), check) }
  }

  if @shrink is some(shrink) {
    subset_to_check(@goal.kind.other(), shrink.trial(), @goal.fixed, @goal.costs.size)
  } else {
    subset_to_check(@goal.kind, copy @frontier.proposal(), @goal.fixed, @goal.costs.size)
  }
}

// Whether this is what the check says to the question.
pub spec fn Climber.is_right(self, is_consistent: Bool, check: Check) -> Bool {
  (is_consistent == (@goal.kind == :repair)) == match @shrink {
    some(shrink) => not check.explains(@goal.kind.other(), shrink.trial())
    none => check.explains(@goal.kind, @frontier.proposed())
  }
}

// Returns the positions of the explanation that this step finds, if any, in ascending order.
pub fn Climber.step(edit self, step: Step) -> List<Size>? {
  require @need() == step.need()
  claim @work_left() < (old self).work_left()
  claim match result {
    some(positions) => @found() == (old self).found() + [positions] and @goal.admits(positions)
    none => @found() == (old self).found()
  }

  claim every check: Check {
    if (old self).agrees_with(check)
        and (step is not :answer(given) or (old self).is_right(given, check)) {
      @agrees_with(check)
    }
  }

  match step {
    :answer(is_consistent) => return @answer(is_consistent)
    :move => @frontier.advance()
  }

  none
}

// Takes the answer to `question()`, and returns the positions of the explanation that it completes,
// if any, in ascending order.
fn Climber.answer(edit self, is_consistent: Bool) -> List<Size>? {
  require @need() == :check
  claim @work_left() < (old self).work_left()
  claim match result {
    some(positions) => @found() == (old self).found() + [positions] and @goal.admits(positions)
    none => @found() == (old self).found()
  }

  claim every check: Check {
    if (old self).agrees_with(check) and (old self).is_right(is_consistent, check) {
      @agrees_with(check)
    }
  }

  proof what_is_proposed(@frontier)

  // A consistent subset shows a repair, and any other shows a clash.
  shows_own_kind = is_consistent == (@goal.kind == :repair)
  if edit @shrink is some(shrink) {
    shrink.answer(not shows_own_kind)
  } else if shows_own_kind {
    positions = @frontier.accept()
    prove not meets(positions, @goal.fixed)
    prove every check: Check {
      if (old self).agrees_with(check) and check.explains(@goal.kind, (old @frontier).proposed()) {
        check.explains_minimally(@goal.kind, positions)
      }
    } by {
      proposal_is_minimal(check, @goal.kind, old @frontier, positions)
    }

    return positions
  } else {
    rest = @in_shrinking_order(all_but(@frontier.proposal(), @goal.fixed, @goal.costs.size))
    prove every check: Check {
      if @agrees_with(check) {
        check.explains(@goal.kind, @frontier.proposed()) != check.explains(@goal.kind.other(), rest)
      }
    } by {
      kinds_are_dual(check, @goal.kind, @frontier.proposed(), rest)
    }

    @shrink = Shrink.new(rest)
  }

  if @shrink is some(shrink) and shrink.is_minimal() {
    missed = copy shrink.members
    @shrink = none
    @stored += F64(missed.size)
    @frontier.reject(missed)
  }

  none
}

// Shrinking keeps the earliest members that it can. A new set raises the bounds most if its members
// are heavy, and are in few of the known sets. In their own order, each new set would be much like
// the last, and some searches would need a hundred times as many. Those that weigh nothing go last,
// and stay in their own order.
fn Climber.in_shrinking_order(self, positions: [Size]) -> List<Size> {
  proved require is_distinct(positions) and is_below(positions, @goal.costs.size)
  claim is_distinct(result) and have_same_members(result, positions)

  // Sets of one tend to come in numbers, and all of them have to be learned, in whatever order.
  if @frontier.family.last() is some(latest) and latest.size == 1 { return copy positions }

  var uses = List.filled(@goal.costs.size, 1.0)
  for set in @frontier.family {
    for position in set { uses[position] += 1.0 }
  }

  // The bits of positive floats are in the same order as their values. If the sort worked out the
  // keys, the proofs would have to assume that it only asks for those of these positions.
  var scored = positions.map(at => ((uses[at] / F64(@frontier.weights[at])).bits(), at))
  spec unsorted = scored
  scored.sort_by(pair => pair.0)
  proof permutation_distinct(scored, unsorted, pair => pair.1)
  scored.map(pair => pair.1)
}

// The ranked search, on the requirements' positions. No one way of listing is quick for every
// problem, so several take turns. An explanation is shown when the first of them finds it, and the
// search is over as soon as any of them is.

part lemmas/ranker

import ./climber { Climber }
import ./goal { Cost, Goal, total_cost }
import ./history { History }
import ./lister { Lister, what_is_found }
import ./meaning { Check, fixing_filters_repairs, is_within, price }
import ./moves { moves_made }
import ./questions { confirm_below }
import ./sets { is_ascending, is_below, is_subset, meets }
import ./sorter { Sorter }
import ./steps { Need, Step }
import ./turns { Turns }

// The listers that take turns. Each waits until the first has spent so much effort without a find.
// That's a few milliseconds for the second climber, and a few tenths of a second for the sorters,
// which may make far more checks.
table Approach             | wait: F64 {
  climb_smallest_first     | 0.0
  sort_favoring_own_kind   | 50_000_000.0
  sort_favoring_other_kind | 50_000_000.0
  climb_depth_first        | 1_000_000.0
}

// The two climbers only differ in how they treat requirements that cost nothing.
fn Approach.suits(self, goal: Goal) -> Bool { self != :climb_depth_first or goal.costs.has(0) }

fn Approach.lister(self, goal: Goal) -> Lister {
  proved require goal.is_valid()

  match self {
    :climb_smallest_first => :climber(Climber.new(goal, :smallest_first))
    :sort_favoring_own_kind => :sorter(Sorter.new(goal, favor: goal.kind))
    :sort_favoring_other_kind => :sorter(Sorter.new(goal, favor: goal.kind.other()))
    :climb_depth_first => :climber(Climber.new(goal, :depth_first))
  }
}

pub type Ranker {
  pub readonly goal: Goal,
  listers: List<Lister>,
  turns: Turns,
  history: History,
  // Only the claims keep this.
  shown: ProofOnly<List<List<Size>>>,
}
  claim @turns.debts.size == @listers.size
  claim @goal.is_valid() and every lister in @listers { lister.goal() == @goal }
  claim @history.highest_cost >= 0 and is_within(@history.highest_cost, @goal.ceiling)
  claim every set in @shown { is_below(set, @goal.costs.size) }
  // Nothing that has been shown or passed over can be shown again.
  claim are_behind(@shown, @history, @goal.costs)
  claim every lister in @listers { are_behind(lister.found(), @history, @goal.costs) }

// The explanations that it has returned.
pub spec fn Ranker.listed(self) -> [List<Size>] { @shown }

// Whether all that it has concluded is true of this check.
pub spec fn Ranker.agrees_with(self, check: Check) -> Bool {
  opaque
  @goal.matches(check)
    and (every lister in @listers { lister.agrees_with(check) })
    and (every set in @shown {
      meets(set, @goal.fixed) or check.explains_minimally(@goal.kind, set)
    })
    and every set: List<Size> {
      if @goal.wants(check, set) and not @shown.has(set) {
        @history.lets_through(set, price(set, @goal.costs))
      }
    }
}

spec fn are_behind(sets: [List<Size>], history: History, costs: [Cost]) -> Bool {
  every set in sets { is_behind(set, history, costs) }
}

spec fn is_behind(set: List<Size>, history: History, costs: [Cost]) -> Bool {
  set.size <= Size.max_items()
    and is_ascending(set)
    and not history.lets_through(set, price(set, costs))
}

// This falls with every step, so the search can only take so many.
pub spec fn Ranker.work_left(self) -> (Int, Int, Int, Int) {
  opaque

  claim result.0 >= 0 and result.1 >= 0 and result.2 >= 0 and result.3 >= 0

  (
    @listers.sum(lister => lister.work_left().0),
    @listers.sum(lister => lister.work_left().1),
    @listers.sum(lister => lister.work_left().2),
    @listers.sum(lister => lister.work_left().3),
  )
}

pub fn Ranker.new(take goal: Goal) -> Ranker {
  proved require goal.is_valid()
  claim result.goal == old goal and result.listed().size == 0
  claim every check: Check {
    if result.goal.matches(check) { result.agrees_with(check) }
  }

  (listers, turns) = start(goal)
  Ranker { goal, listers, turns, history: History.new(), shown: proof_only([]) }
}

fn start(goal: Goal) -> (List<Lister>, Turns) {
  proved require goal.is_valid()
  claim result.1.debts.size == result.0.size
  claim every lister in result.0 { lister.goal() == goal and lister.found().size == 0 }
  claim every check: Check {
    if goal.matches(check) {
      every lister in result.0 { lister.agrees_with(check) }
    }
  }

  approaches = Approach.all.filter(approach => approach.suits(goal))
  listers = approaches.map(approach => approach.lister(goal))
  (listers, Turns.new(approaches.map(approach => approach.wait)))
}

// Whether the next step is a check or a move, or there's none since the search is over.
pub fn Ranker.need(self) -> Need { @listers[@turns.current].need() }

// The positions of the subset to check, in ascending order.
pub fn Ranker.question(self) -> List<Size> {
  require @need() == :check
  claim is_ascending(result) and is_subset(@goal.fixed, result)
  claim result.all(position => position < @goal.costs.size)
  claim every check: Check {
    if @agrees_with(check) {
      is_subset(check.fixed, result) and @is_right(check.allows(result), check)
    }
  }

  positions = @listers[@turns.current].question()
  confirm_below(positions, @goal.costs.size)
  positions
}

// Whether this is what the check says to the question.
pub spec fn Ranker.is_right(self, is_consistent: Bool, check: Check) -> Bool {
  opaque
  @listers[@turns.current].is_right(is_consistent, check)
}

// Gives the step to the lister whose turn it is. Returns the positions of the explanation to show,
// if any, in ascending order.
pub fn Ranker.step(edit self, step: Step) -> List<Size>? {
  require @need() == step.need()
  claim moves_made() == Int(step is :move)
  claim @goal == old @goal and @work_left() < (old self).work_left()
  claim if result is some(positions) { positions.all(position => position < @goal.costs.size) }
  claim match result {
    some(positions) => @listed() == (old self).listed() + [positions]
      and not (old self).listed().has(positions)
      and @goal.admits(positions)
    none => @listed() == (old self).listed()
  }

  claim every check: Check {
    if (old self).agrees_with(check)
        and (step is not :answer(given) or (old self).is_right(given, check)) {
      @agrees_with(check)
    }
  }

  turn = @turns.current
  match step {
    :answer(_) => @turns.charge_check(@goal.costs.size)
    :move => @turns.charge_move(@listers[turn].effort())
  }

  found = @listers[turn].step(step)
  if found is not none { @turns.reward_a_find() }
  if @listers[turn].need() != :nothing { @turns.pass() }

  positions = try found
  prove every check: Check {
    if @listers[turn].agrees_with(check) {
      @listers[turn].goal().starts_with(check, @listers[turn].found())
    }
  } by {
    what_is_found(@listers[turn], check)
  }

  confirm_below(positions, @goal.costs.size)
  is_unshown = @history.add(positions, total_cost(positions, @goal.costs))
  prove every set: List<Size> {
    if is_behind(set, old @history, @goal.costs) { is_behind(set, @history, @goal.costs) }
  }

  prove is_behind(positions, @history, @goal.costs)
  if not is_unshown { return none }
  @shown = proof_only(@shown + [positions])
  positions
}

// Starts a search for repairs again with more fixed, and passes over those that it has shown.
//
// The known clashes would still be clashes, but some would no longer be minimal. Those weaken the
// bounds so much that carrying on with them can take exponentially longer than this does.
pub fn Ranker.restart(edit self, take fixed: List<Size>) {
  proved require @goal.kind == :repair and is_subset(@goal.fixed, fixed)
  proved require is_ascending(fixed) and is_below(fixed, @goal.costs.size)
  claim @goal == Goal { ..old @goal, fixed: old fixed } and @listed() == (old self).listed()
  claim every check: Check, stricter: Check {
    if (old self).agrees_with(check) and stricter.extends(check) and stricter.fixed == @goal.fixed {
      @agrees_with(stricter)
    }
  }

  @goal.fixed = fixed
  (listers, turns) = start(@goal)
  @listers = listers
  @turns = turns

  prove every check: Check, stricter: Check, set: List<Size> {
    if (old self).agrees_with(check) and stricter.extends(check) and stricter.fixed == @goal.fixed {
      if @shown.has(set) {
        meets(set, @goal.fixed) or stricter.explains_minimally(:repair, set)
      } else {
        not @goal.wants(stricter, set) or @history.lets_through(set, price(set, @goal.costs))
      }
    }
  } by {
    fixing_filters_repairs(check, stricter, set)
  }
}

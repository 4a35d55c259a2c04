// The ranked search, on the requirements' positions. No one way of listing is quick for every
// problem, so several take turns. An explanation is shown when the first of them finds it, and the
// search is over as soon as any of them is.

part lemmas/ranker

import ./climber { Climber }
import ./explorer { Need }
import ./goal { Cost, Goal, total_cost }
import ./history { History }
import ./lister { Lister, moves_made, what_is_found }
import ./meaning { Check, Kind, fixing_filters_repairs, is_within, price }
import ./questions { confirm_below }
import ./sets { have_same_members, is_ascending, is_below, is_subset, meets }
import ./sorter { Sorter }
import ./turns { Turns }

// How much effort the first climber can spend without a find before the others get a turn. That's a
// few milliseconds for the second climber, and a few tenths of a second for the sorters, which may
// make far more checks.
const second_climbers_wait = 1_000_000.0
const sorters_wait = 50_000_000.0

pub type Ranker {
  pub readonly kind: Kind,
  pub readonly costs: List<Cost>,
  pub readonly ceiling: i128?,
  pub readonly fixed: List<Size>,
  listers: List<Lister>,
  turns: Turns,
  history: History,
  // Only the claims keep this.
  shown: ProofOnly<List<List<Size>>>,
}
  claim @turns.debts.size == @listers.size
  claim every lister in @listers {
    lister.goal() == Goal { kind: @kind, costs: @costs, ceiling: @ceiling, fixed: @fixed }
  }
  claim is_ascending(@fixed) and is_below(@fixed, @costs.size)
  claim @history.highest_cost >= 0 and is_within(@history.highest_cost, @ceiling)
  claim every set in @shown { is_below(set, @costs.size) }
  // Nothing that has been shown or passed over can be shown again.
  claim are_behind(@shown, @history, @costs)
  claim every lister in @listers { are_behind(lister.found(), @history, @costs) }

// The explanations that it has returned.
pub spec fn Ranker.listed(self) -> [List<Size>] { @shown }

spec fn Ranker.goal(self) -> Goal {
  Goal { kind: @kind, costs: @costs, ceiling: @ceiling, fixed: @fixed }
}

// Whether all that it has concluded is true of this check.
pub spec fn Ranker.agrees_with(self, check: Check) -> Bool {
  opaque
  @goal().matches(check)
    and (every lister in @listers { lister.agrees_with(check) })
    and (every set in @shown { meets(set, @fixed) or check.explains_minimally(@kind, set) })
    and every set: List<Size> {
      if @goal().wants(check, set) and not @shown.has(set) {
        @history.lets_through(set, price(set, @costs))
      }
    }
}

spec fn are_behind(sets: [List<Size>], history: History, costs: [Cost]) -> Bool {
  every set in sets { is_behind(set, history, costs) }
}

spec fn is_behind(set: List<Size>, history: History, costs: [Cost]) -> Bool {
  set.size <= Size.max_items()
    and is_ascending(set)
    and not history.lets_through(set, price(set, costs))
}

// This falls with every step, so the search can only take so many.
pub spec fn Ranker.work_left(self) -> (Int, Int, Int, Int) {
  opaque

  claim result.0 >= 0 and result.1 >= 0 and result.2 >= 0 and result.3 >= 0

  (
    @listers.sum(lister => lister.work_left().0),
    @listers.sum(lister => lister.work_left().1),
    @listers.sum(lister => lister.work_left().2),
    @listers.sum(lister => lister.work_left().3),
  )
}

pub fn Ranker.new(
  kind: Kind,
  take costs: List<Cost>,
  ceiling: i128?,
  take fixed: List<Size>,
) -> Ranker {
  proved require is_ascending(fixed) and is_below(fixed, costs.size) and is_within(0, ceiling)
  claim result.kind == kind and result.costs == old costs and result.ceiling == ceiling
  claim result.fixed == old fixed and result.listed().size == 0
  claim every check: Check {
    if check.size == old costs.size and have_same_members(check.fixed, old fixed) {
      result.agrees_with(check)
    }
  }

  (listers, turns) = start(Goal { kind, costs, ceiling, fixed })
  Ranker {
    kind,
    costs,
    ceiling,
    fixed,
    listers,
    turns,
    history: History.new(),
    shown: proof_only([]),
  }
}

fn start(goal: Goal) -> (List<Lister>, Turns) {
  proved require goal.is_valid()
  claim result.1.debts.size == result.0.size
  claim every lister in result.0 { lister.goal() == goal and lister.found().size == 0 }
  claim every check: Check {
    if goal.matches(check) {
      every lister in result.0 { lister.agrees_with(check) }
    }
  }

  var listers: List<Lister> = [
    :climber(Climber.new(goal, :smallest_first)),
    :sorter(Sorter.new(goal, favor: goal.kind)),
    :sorter(Sorter.new(goal, favor: goal.kind.other())),
  ]
  if not goal.costs.has(0) { return (listers, Turns.new([sorters_wait, sorters_wait])) }
  listers.push(:climber(Climber.new(goal, :depth_first)))
  (listers, Turns.new([sorters_wait, sorters_wait, second_climbers_wait]))
}

// Whether the next step is a check or a move, or there's none since the search is over.
pub fn Ranker.need(self) -> Need { @listers[@turns.current].need() }

// The positions of the subset to check, in ascending order.
pub fn Ranker.question(self) -> List<Size> {
  require @need() == :check
  claim is_ascending(result) and is_subset(@fixed, result)
  claim result.all(position => position < @costs.size)
  claim every check: Check {
    if @agrees_with(check) {
      is_subset(check.fixed, result) and @is_right(check.allows(result), check)
    }
  }

  positions = @listers[@turns.current].question()
  confirm_below(positions, @costs.size)
  positions
}

// Whether this is what the check says to the question.
pub spec fn Ranker.is_right(self, is_consistent: Bool, check: Check) -> Bool {
  opaque
  @listers[@turns.current].is_right(is_consistent, check)
}

// Takes the answer to `question()`, or makes a move if there's no question. Returns the positions
// of the explanation to show, if any, in ascending order.
pub fn Ranker.step(edit self, answer: Bool?) -> List<Size>? {
  require @need() == if answer is none { :work } else { :check }
  claim moves_made() == Int(answer is none)
  claim @kind == old @kind and @costs == old @costs
  claim @ceiling == old @ceiling and @fixed == old @fixed
  claim @work_left() < (old self).work_left()
  claim if result is some(positions) { positions.all(position => position < @costs.size) }
  claim match result {
    some(positions) => @listed() == (old self).listed() + [positions]
      and not (old self).listed().has(positions)
      and not meets(positions, @fixed)
      and is_within(price(positions, @costs), @ceiling)
    none => @listed() == (old self).listed()
  }

  claim every check: Check {
    if (old self).agrees_with(check)
        and (answer is not some(given) or (old self).is_right(given, check)) {
      @agrees_with(check)
    }
  }

  turn = @turns.current
  if answer is none {
    @turns.charge_move(@listers[turn].effort())
  } else {
    @turns.charge_check(@costs.size)
  }

  found = @listers[turn].step(answer)
  if found is not none { @turns.reward_a_find() }
  if @listers[turn].need() != :nothing { @turns.pass() }

  positions = try found
  prove every check: Check {
    if @listers[turn].agrees_with(check) {
      @listers[turn].goal().starts_with(check, @listers[turn].found())
    }
  } by {
    what_is_found(@listers[turn], check)
  }

  confirm_below(positions, @costs.size)
  is_unshown = @history.add(positions, total_cost(positions, @costs))
  prove every set: List<Size> {
    if is_behind(set, old @history, @costs) { is_behind(set, @history, @costs) }
  }

  prove is_behind(positions, @history, @costs)
  if not is_unshown { return none }
  @shown = proof_only(@shown + [positions])
  positions
}

// Starts a search for repairs again with more fixed, and passes over those that it has shown.
//
// The known clashes would still be clashes, but some would no longer be minimal. Those weaken the
// bounds so much that carrying on with them can take exponentially longer than this does.
pub fn Ranker.restart(edit self, take fixed: List<Size>) {
  proved require @kind == :repair and is_subset(@fixed, fixed)
  proved require is_ascending(fixed) and is_below(fixed, @costs.size)
  claim @fixed == old fixed and @listed() == (old self).listed()
  claim every check: Check, stricter: Check {
    if (old self).agrees_with(check) and stricter.extends(check) and stricter.fixed == @fixed {
      @agrees_with(stricter)
    }
  }

  (listers, turns) = start(Goal { kind: @kind, costs: @costs, ceiling: @ceiling, fixed })
  @listers = listers
  @turns = turns
  @fixed = fixed

  prove every check: Check, stricter: Check, set: List<Size> {
    if (old self).agrees_with(check) and stricter.extends(check) and stricter.fixed == @fixed {
      if @shown.has(set) {
        meets(set, @fixed) or stricter.explains_minimally(:repair, set)
      } else {
        not @goal().wants(stricter, set) or @history.lets_through(set, price(set, @costs))
      }
    }
  } by {
    fixing_filters_repairs(check, stricter, set)
  }
}

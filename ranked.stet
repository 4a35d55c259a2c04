// The search that lists one kind of explanation, cheapest first.

part of conflicts

pub data RankedExplanation<T> {
  kind: Kind,
  // The requirements that clash, or that the repair drops, in their original order.
  members: List<T>,
  // Where each member is in the list that the search was given.
  positions: List<Size>,
  // The sum of the members' costs. It's an i128 so that it's exact however many there are.
  cost: i128,
}

pub type RankedProgress<T> = found(RankedExplanation<T>) | paused | finished

// A ranked search that's under way. It's an ordinary value, so you can keep it or copy it.
pub type RankedSearch<T: Copy> {
  pub readonly requirements: List<T>,
  internal readonly ranker: Ranker,
} where ranker.goal.costs.size == requirements.size

// Starts a search for one kind of explanation. Nothing is checked until you ask for one.
//
// `costs` has a number from 0 to 1,000,000,000 for each requirement, and without it each costs 1.
// With a `ceiling`, only the explanations that cost that much or less are listed. The requirements
// at the `fixed` positions have to stay, so the check always gets them, and no explanation has
// them.
pub fn RankedSearch.new(
  take requirements: List<T>,
  kind: Kind,
  costs: [Int]? = none,
  ceiling: i128? = none,
  fixed: [Int] = [],
) -> RankedSearch<T> fails Refusal {
  spec size_given = old requirements.size
  claim succeeds
    == (are_costs(costs, size_given) and is_within(0, ceiling) and is_below(fixed, size_given))
  claim if succeeds {
    identical(result.requirements, old requirements)
      and result.ranker.goal.kind == kind
      and stands_for(result.ranker.goal.costs, costs)
      and result.ranker.goal.ceiling == ceiling
      and have_same_members(result.ranker.goal.fixed, fixed)
      and result.ranker.listed().size == 0
      and every check: Check {
        if check.size == size_given and have_same_members(check.fixed, fixed) {
          result.ranker.agrees_with(check)
        }
      }
  }

  if ceiling is some(most) and most < 0 { fail :negative_ceiling(most) }
  size = requirements.size
  goal = Goal {
    kind,
    costs: checked_costs(costs, size),
    ceiling,
    fixed: checked_positions(fixed, size),
  }

  RankedSearch { requirements, ranker: Ranker.new(goal) }
}

// Returns the cheapest explanation that this search hasn't returned before, or none if there are no
// more within the ceiling. It treats the check as `Search.next` does.
pub fn RankedSearch.next<T: Copy, E>(
  edit self,
  is_consistent: fn([T]) -> Bool fails E,
) -> RankedExplanation<T>? fails E {
  claim @follows(old self, is_consistent)
  claim if succeeds { @has_listed(old self, result) } else { @has_listed(old self, none) }
  claim if succeeds and result is none { @is_finished() }
  claim if succeeds and result is not none { @is_further_than(old self) }

  // A search that has finished stays finished, and calls the check no more.
  claim if (old self).is_finished() {
    succeeds and result is none and identical(self, old self) and steps_taken() == 0
  } except [is_consistent]

  while not @is_finished() {
    spec left = @ranker.work_left()

    decreases (left.0, left.1, left.2, left.3)
    invariant @follows(old self, is_consistent) and @has_listed(old self, none)
    invariant @ranker.work_left() <= (old @ranker).work_left()
    invariant if (old self).is_finished() { identical(self, old self) and steps_taken() == 0 }

    if @step(is_consistent) is some(found) { return found }
  }

  none
}

// Like `next`, but it pauses if it hasn't found an explanation after `max_steps` steps, as
// `Search.next_within` does.
pub fn RankedSearch.next_within<T: Copy, E>(
  edit self,
  max_steps: Size,
  is_consistent: fn([T]) -> Bool fails E,
) -> RankedProgress<T> fails E {
  claim @follows(old self, is_consistent)
  claim if succeeds and result is :found(found) {
    @has_listed(old self, found)
  } else {
    @has_listed(old self, none)
  }

  claim if succeeds and result is :finished { @is_finished() }

  // It keeps to the budget, and only pauses once that's spent.
  claim steps_taken() <= max_steps except [is_consistent]
  claim if succeeds and result is :paused {
    steps_taken() == max_steps and not @is_finished()
  } except [is_consistent]

  claim if succeeds and max_steps > 0 and result is not :finished { @is_further_than(old self) }

  // It does nothing if the search has finished, or if there's no budget.
  claim if (old self).is_finished() or max_steps == 0 {
    succeeds and result is not :found(_) and identical(self, old self) and steps_taken() == 0
  } except [is_consistent]

  for done in 0..max_steps {
    invariant @follows(old self, is_consistent) and @has_listed(old self, none)
    invariant steps_taken() == done and (done == 0 or not (old self).is_finished())
    invariant if done == 0 { identical(self, old self) } else { @is_further_than(old self) }

    if @is_finished() { break }
    if @step(is_consistent) is some(found) { return :found(found) }
  }

  if @is_finished() { :finished } else { :paused }
}

// Fixes the requirements at these positions too, so that no later repair drops them. The search
// then goes on, cheapest first, with the repairs that keep them and that it hasn't returned yet.
//
// It fails, and changes nothing, if the search is for clashes or a position has no requirement.
pub fn RankedSearch.fix(edit self, positions: [Int]) fails Refusal {
  claim succeeds == (@ranker.goal.kind == :repair and is_below(positions, @requirements.size))
  claim identical(@requirements, old @requirements) and @has_listed(old self, none)
  claim @ranker.goal == Goal { ..old @ranker.goal, fixed: @ranker.goal.fixed }
  claim if fails or is_subset(positions, old @ranker.goal.fixed) or (old self).is_finished() {
    identical(self, old self)
  } else {
    have_same_members(@ranker.goal.fixed, old @ranker.goal.fixed + positions)
  }

  claim every check: Check, stricter: Check {
    if @ranker.goal.fixed != old @ranker.goal.fixed
        and (old @ranker).agrees_with(check)
        and stricter.extends(check)
        and stricter.fixed == @ranker.goal.fixed {
      @ranker.agrees_with(stricter)
    }
  }

  if @ranker.goal.kind == :clash { fail :search_is_for_clashes }
  marks = @ranker.goal.fixed.map(position => Int(position)) + positions
  fixed = checked_positions(marks, @requirements.size)
  prove if is_subset(positions, @ranker.goal.fixed) { fixed == @ranker.goal.fixed } by {
    same_members_sorted(fixed, @ranker.goal.fixed, (a, b) => a < b)
  }

  if fixed != @ranker.goal.fixed and not @is_finished() { @ranker.restart(fixed) }
}

internal fn RankedSearch.is_finished(self) -> Bool { @ranker.need() == :nothing }

fn RankedSearch.step<T: Copy, E>(
  edit self,
  is_consistent: fn([T]) -> Bool fails E,
) -> RankedExplanation<T>? fails E {
  require not @is_finished()
  claim @follows(old self, is_consistent)
  claim if succeeds { @has_listed(old self, result) } else { identical(self, old self) }
  claim if succeeds { @is_further_than(old self) }
  claim steps_taken() == 1 except [is_consistent]

  // Nothing changes until the check has answered, so its failure can't spoil the search.
  var step = Step.move
  if @ranker.need() == :check {
    subset = @ranker.question()
    given = ask(members_at(@requirements, subset), is_consistent)
    step = :answer(given)

    // Each importer proves this function again for each of its checks, and this step makes it
    // quick.
    prove every check: Check {
      if @ranker.agrees_with(check) and behaves_as(is_consistent, @requirements, check) {
        given == check.allows(subset) and @ranker.is_right(given, check)
      }
    }
  }

  positions = try @ranker.step(step)
  RankedExplanation {
    kind: @ranker.goal.kind,
    members: members_at(@requirements, positions),
    cost: total_cost(positions, @ranker.goal.costs),
    positions,
  }
}

fn checked_costs(costs: [Int]?, size: Size) -> List<Cost> fails Refusal {
  claim succeeds == are_costs(costs, size)
  claim if succeeds { result.size == size and stands_for(result, costs) }

  given = costs else return List.filled(size, Cost(1))
  if given.size != size { fail :wrong_number_of_costs(given.size) }
  var checked = List<Cost>()
  for position, cost in given {
    checked.push(Cost.of(cost) else fail :cost_out_of_range_at(position))
  }

  checked
}

// The claims above are written in terms of these definitions, which are never compiled.

spec fn are_costs(costs: [Int]?, size: Int) -> Bool {
  costs is not some(given)
    or (given.size == size and every cost in given { 0 <= cost <= 1_000_000_000 })
}

// Whether these are the costs that were given, or are all 1 if none were.
spec fn stands_for(used: [Int], costs: [Int]?) -> Bool {
  if costs is some(given) {
    used == given
  } else {
    every cost in used { cost == 1 }
  }
}

// Whether the search is nearer its end than it was. That can't happen forever.
spec fn RankedSearch.is_further_than(self, before: RankedSearch<T>) -> Bool {
  @ranker.work_left() < before.ranker.work_left()
}

// Whether it's looking for the same thing as before, and has concluded nothing false since.
spec fn RankedSearch.follows<T: Copy, E>(
  self,
  before: RankedSearch<T>,
  is_consistent: fn([T]) -> Bool fails E,
) -> Bool {
  identical(@requirements, before.requirements)
    and @ranker.goal == before.ranker.goal
    and every check: Check {
      if before.ranker.agrees_with(check) and behaves_as(is_consistent, @requirements, check) {
        @ranker.agrees_with(check)
      }
    }
}

// Whether the search has listed just this since `before`, and had never listed it.
spec fn RankedSearch.has_listed(
  self,
  before: RankedSearch<T>,
  news: RankedExplanation<T>?,
) -> Bool {
  found = news else return @ranker.listed() == before.ranker.listed()
  @ranker.listed() == before.ranker.listed() + [found.positions]
    and not before.ranker.listed().has(found.positions)
    and found.kind == @ranker.goal.kind
    and is_below(found.positions, @requirements.size)
    and not meets(found.positions, @ranker.goal.fixed)
    and identical(found.members, found.positions.map(position => @requirements[position]))
    and found.cost == price(found.positions, @ranker.goal.costs)
    and is_within(found.cost, @ranker.goal.ceiling)
}

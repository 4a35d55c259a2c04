// The search that lists one kind of explanation, cheapest first.

part of conflicts

pub data RankedExplanation<T> {
  kind: Kind,
  // The requirements that clash, or that the repair drops, in their original order.
  members: List<T>,
  // Where each member is in the list that the search was given.
  positions: List<Size>,
  // The sum of the members' costs. It's an i128 so that it's exact however many there are.
  cost: i128,
}

pub type RankedProgress<T> = found(RankedExplanation<T>) | paused | finished

// A ranked search that's under way. It's an ordinary value, so you can keep it or copy it.
pub type RankedSearch<T: Copy> {
  pub readonly requirements: List<T>,
  internal readonly ranker: Ranker,
} where ranker.costs.size == requirements.size

// Starts a search for one kind of explanation. Nothing is checked until you ask for one.
//
// `costs` has a number from 0 to 1,000,000,000 for each requirement, and without it each costs 1.
// With a `ceiling`, only the explanations that cost that much or less are listed. The requirements
// at the `fixed` positions have to stay, so the check always gets them, and no explanation has
// them.
pub fn RankedSearch.new(
  take requirements: List<T>,
  kind: Kind,
  costs: [Int]? = none,
  ceiling: i128? = none,
  fixed: [Int] = [],
) -> RankedSearch<T> fails Refusal {
  if ceiling is some(most) and most < 0 { fail :negative_ceiling(most) }
  size = requirements.size
  ranker = Ranker.new(kind, checked_costs(costs, size), ceiling, checked_positions(fixed, size))
  RankedSearch { requirements, ranker }
}

// Returns the cheapest explanation that this search hasn't returned before, or none if there are no
// more within the ceiling. It treats the check as `Search.next` does.
pub fn RankedSearch.next<T: Copy, E>(
  edit self,
  is_consistent: fn([T]) -> Bool fails E,
) -> RankedExplanation<T>? fails E {
  while not @is_finished() {
    if @step(is_consistent) is some(found) { return found }
  }

  none
}

// Like `next`, but it pauses if it hasn't found an explanation after `max_steps` steps, as
// `Search.next_within` does.
pub fn RankedSearch.next_within<T: Copy, E>(
  edit self,
  max_steps: Size,
  is_consistent: fn([T]) -> Bool fails E,
) -> RankedProgress<T> fails E {
  for _ in 0..max_steps {
    if @is_finished() { break }
    if @step(is_consistent) is some(found) { return :found(found) }
  }

  if @is_finished() { :finished } else { :paused }
}

internal fn RankedSearch.is_finished(self) -> Bool { @ranker.need() == :nothing }

fn RankedSearch.step<T: Copy, E>(
  edit self,
  is_consistent: fn([T]) -> Bool fails E,
) -> RankedExplanation<T>? fails E {
  require not @is_finished()

  if @ranker.need() == :work {
    @ranker.work()
    return none
  }

  // Nothing changes until the check has answered, so its failure can't spoil the search.
  answer = ask(members_at(@requirements, @ranker.question()), is_consistent)
  positions = try @ranker.answer(answer)
  RankedExplanation {
    kind: @ranker.kind,
    members: members_at(@requirements, positions),
    cost: @ranker.cost_of(positions),
    positions,
  }
}

fn checked_costs(costs: [Int]?, size: Size) -> List<Cost> fails Refusal {
  given = costs else return List.filled(size, Cost(1))
  if given.size != size { fail :wrong_number_of_costs(given.size) }
  var checked = List<Cost>()
  for position, cost in given {
    checked.push(Cost.of(cost) else fail :cost_out_of_range_at(position))
  }

  checked
}

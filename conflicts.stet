// Explains why a set of requirements can't all hold. It lists each minimal clash, which is a subset
// that can't hold together, and each minimal repair, which is what to drop so that the rest can.
//
// The requirements can be of any type. You supply a check that says whether a subset of them is
// consistent. It has to be monotone: removing a requirement never spoils a consistent subset.

pub module

must not panic

part ranked

import ./core/explorer { Explorer }
import ./core/goal { Cost, Goal, total_cost }
import ./core/meaning { Check, is_within, price }
import ./core/moves { moves_made }
import ./core/ranker { Ranker }
import ./core/sets { have_same_members, is_ascending, is_below, is_subset, meets }
import ./core/steps { Step }

// Either `:clash` or `:repair`.
pub type Kind = meaning.Kind

pub data Explanation<T> {
  kind: Kind,
  // The requirements that clash, or that the repair drops, in their original order.
  members: List<T>,
  // Where each member is in the list that the search was given.
  positions: List<Size>,
}

pub type Progress<T> = found(Explanation<T>) | paused | finished

// Why a search wasn't started, or wouldn't fix more requirements.
pub type Refusal =
  // This was marked as fixed, and no requirement is there.
  | no_such_position(Int)
  // So many costs were given, and there isn't one for each requirement.
  | wrong_number_of_costs(Size)
  // The cost at this position is below 0 or above 1,000,000,000.
  | cost_out_of_range_at(Size)
  | negative_ceiling(i128)
  // Only a search for repairs can have more fixed once it has started.
  | search_is_for_clashes

// A search that's under way. It's an ordinary value, so you can keep it for later, or copy it.
pub type Search<T: Copy> {
  pub readonly requirements: List<T>,
  internal readonly explorer: Explorer,
} where explorer.size == requirements.size

// Starts a search. Nothing is checked until you ask for an explanation.
//
// `favor` is the kind that you most want to see early. It changes the order and the cost, and not
// what's listed in the end. The search stores each explanation of that kind, and none of the other.
pub fn Search.new(take requirements: List<T>, favor: Kind = :clash) -> Search<T> {
  claim identical(result.requirements, old requirements) and result.explorer.favor == favor
  claim result.explorer.fixed.is_empty()
  claim every kind: Kind { result.listed(kind).size == 0 }
  claim every check: Check {
    if check.size == old requirements.size and check.fixed.is_empty() { result.agrees_with(check) }
  }

  size = requirements.size
  Search { requirements, explorer: Explorer.new(size, favor) }
}

// Like `new`, but the requirements at the `fixed` positions have to stay. The check always gets
// them, and no explanation has them. It fails if there's no requirement at one of those positions.
pub fn Search.with_fixed(
  take requirements: List<T>,
  fixed: [Int],
  favor: Kind = :clash,
) -> Search<T> fails Refusal {
  claim succeeds == is_below(fixed, old requirements.size)
  claim if succeeds {
    identical(result.requirements, old requirements)
      and result.explorer.favor == favor
      and have_same_members(result.explorer.fixed, fixed)
      and (every kind: Kind { result.listed(kind).size == 0 })
      and every check: Check {
        if check.size == old requirements.size and have_same_members(check.fixed, fixed) {
          result.agrees_with(check)
        }
      }
  }

  size = requirements.size
  Search { requirements, explorer: Explorer.new(size, favor, checked_positions(fixed, size)) }
}

// Returns an explanation that this search hasn't returned before, or none if there are no more.
//
// The check gets a subset in its original order, and has to give the same answers in every call on
// one search. If it fails, this passes the failure on, and the next call asks that question again.
pub fn Search.next<T: Copy, E>(edit self, is_consistent: fn([T]) -> Bool fails E) -> Explanation<T>?
    fails E {
  claim @follows(old self, is_consistent)
  claim if succeeds { @has_listed(old self, result) } else { @has_listed(old self, none) }
  claim if succeeds and result is none { @is_finished() }
  claim if succeeds and result is not none { @is_further_than(old self) }

  claim if succeeds and result is some(found) {
    ask.calls.size <= @explorer.check_limit(found.kind, found.positions.size)
  } except [is_consistent]

  // A search that has finished stays finished, and calls the check no more.
  claim if (old self).is_finished() {
    succeeds and result is none and identical(self, old self) and steps_taken() == 0
  } except [is_consistent]

  while not @is_finished() {
    spec left = @explorer.work_left()

    decreases (left.0, left.1, left.2, left.3)
    invariant @follows(old self, is_consistent) and @has_listed(old self, none)
    invariant @explorer.work_left() <= (old @explorer).work_left()
    invariant ask.calls.size <= @explorer.answers_allowed()
    invariant if (old self).is_finished() { identical(self, old self) and steps_taken() == 0 }

    if @step(is_consistent) is some(found) { return found }
  }

  none
}

// Like `next`, but it pauses if it hasn't found an explanation after `max_steps` steps. A step is
// one call of the check, or one move through what the search remembers. A pause loses no work, so
// any budget above 0 gets to the end if you keep calling.
pub fn Search.next_within<T: Copy, E>(
  edit self,
  max_steps: Size,
  is_consistent: fn([T]) -> Bool fails E,
) -> Progress<T> fails E {
  claim @follows(old self, is_consistent)
  claim if succeeds and result is :found(found) {
    @has_listed(old self, found)
  } else {
    @has_listed(old self, none)
  }

  claim if succeeds and result is :finished { @is_finished() }

  // It keeps to the budget, and only pauses once that's spent.
  claim steps_taken() <= max_steps except [is_consistent]
  claim if succeeds and result is :paused {
    steps_taken() == max_steps and not @is_finished()
  } except [is_consistent]

  claim if succeeds and max_steps > 0 and result is not :finished { @is_further_than(old self) }

  // It does nothing if the search has finished, or if there's no budget.
  claim if (old self).is_finished() or max_steps == 0 {
    succeeds and result is not :found(_) and identical(self, old self) and steps_taken() == 0
  } except [is_consistent]

  for done in 0..max_steps {
    invariant @follows(old self, is_consistent) and @has_listed(old self, none)
    invariant steps_taken() == done and (done == 0 or not (old self).is_finished())
    invariant if done == 0 { identical(self, old self) } else { @is_further_than(old self) }

    if @is_finished() { break }
    if @step(is_consistent) is some(found) { return :found(found) }
  }

  if @is_finished() { :finished } else { :paused }
}

internal fn Search.is_finished(self) -> Bool { @explorer.need() == :nothing }

fn Search.step<T: Copy, E>(edit self, is_consistent: fn([T]) -> Bool fails E) -> Explanation<T>?
    fails E {
  require not @is_finished()
  claim @follows(old self, is_consistent)
  claim if succeeds { @has_listed(old self, result) } else { identical(self, old self) }
  claim if succeeds { @is_further_than(old self) }
  claim steps_taken() == 1 except [is_consistent]
  claim if succeeds {
    (old @explorer).answers_allowed() + ask.calls.size <= match result {
      some(found) => @explorer.check_limit(found.kind, found.positions.size)
      none => @explorer.answers_allowed()
    }
  } except [is_consistent]

  if @explorer.need() == :move {
    @explorer.move()
    return none
  }

  // Nothing changes until the check has answered, so its failure can't spoil the search.
  answer = ask(members_at(@requirements, @explorer.question()), is_consistent)
  found = try @explorer.answer(answer)
  Explanation {
    kind: found.kind,
    members: members_at(@requirements, found.positions),
    positions: found.positions,
  }
}

// Every call of the check has to go through here, so that the claims can count it.
fn ask<T: Copy, E>(subset: [T], is_consistent: fn([T]) -> Bool fails E) -> Bool fails E {
  is_consistent(subset)
}

fn members_at<T: Copy>(requirements: [T], positions: [Size]) -> List<T> {
  require positions.all(position => position < requirements.size)

  positions.map(position => requirements[position])
}

// The marked positions in ascending order, each once.
fn checked_positions(marks: [Int], size: Size) -> List<Size> fails Refusal {
  claim succeeds == is_below(marks, size)
  claim if succeeds { is_ascending(result) and have_same_members(result, marks) }

  var is_marked = List.filled(size, false)
  for at, mark in marks {
    invariant every x, flag in is_marked { flag == marks[..at].has(x) }

    if not (0 <= mark < size) { fail :no_such_position(mark) }
    is_marked[mark] = true
  }

  var positions = List<Size>()
  for position in 0..size {
    invariant every x in 0..position { positions.has(x) == is_marked[x] }

    if is_marked[position] { positions.push(position) }
  }

  positions
}

// The claims above are written in terms of these definitions, which are never compiled.

// How many checks and moves this call has made so far.
spec fn steps_taken() -> Int { ask.calls.size + moves_made() }

// Whether the search is nearer its end than it was. That can't happen forever.
spec fn Search.is_further_than(self, before: Search<T>) -> Bool {
  @explorer.work_left() < before.explorer.work_left()
}

// The positions of each explanation of one kind that the search has returned.
internal spec fn Search.listed(self, kind: Kind) -> [List<Size>] { @explorer.listed(kind) }

// Whether all that the search has concluded is true of this check.
internal spec fn Search.agrees_with(self, check: Check) -> Bool { @explorer.agrees_with(check) }

// Whether the search has the same requirements, favor and fixed positions as before, and has
// concluded nothing false since.
spec fn Search.follows<T: Copy, E>(
  self,
  before: Search<T>,
  is_consistent: fn([T]) -> Bool fails E,
) -> Bool {
  identical(@requirements, before.requirements)
    and @explorer.favor == before.explorer.favor
    and @explorer.fixed == before.explorer.fixed
    and every check: Check {
      if before.agrees_with(check) and behaves_as(is_consistent, @requirements, check) {
        @agrees_with(check)
      }
    }
}

// Whether each answer that the caller's function gives is the one that this monotone check gives.
spec fn behaves_as<T: Copy, E>(
  is_consistent: fn([T]) -> Bool fails E,
  requirements: [T],
  check: Check,
) -> Bool {
  every positions: List<Size> {
    if is_ascending(positions)
        and is_below(positions, requirements.size)
        and is_subset(check.fixed, positions)
        and is_consistent(positions.map(position => requirements[position])) returns answer {
      answer == check.allows(positions)
    }
  }
}

// Whether the search has listed just this since `before`, and had never listed it.
spec fn Search.has_listed(self, before: Search<T>, news: Explanation<T>?) -> Bool {
  every kind: Kind {
    if news is some(found) and found.kind == kind {
      @listed(kind) == before.listed(kind) + [found.positions]
        and not before.listed(kind).has(found.positions)
        and is_below(found.positions, @requirements.size)
        and not meets(found.positions, @explorer.fixed)
        and identical(found.members, found.positions.map(position => @requirements[position]))
    } else {
      @listed(kind) == before.listed(kind)
    }
  }
}

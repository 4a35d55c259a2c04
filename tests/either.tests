// Lets a test be written once for both searches.
import conflicts { Explanation, Kind, RankedExplanation, RankedSearch, Search }

pub type Either<T: Copy> = unranked(Search<T>) | ranked(RankedSearch<T>)

// An explanation from either search. Only a ranked one has a cost.
pub data Found<T> { kind: Kind, members: List<T>, positions: List<Size>, cost: i128? }

pub type Outcome<T> = found(Found<T>) | paused | finished

// What a test's check fails with.
pub data Unavailable {}

fn without_cost<T>(take found: Explanation<T>) -> Found<T> {
  Explanation { kind, members, positions } = take found
  Found { kind, members, positions, cost: none }
}

fn with_cost<T>(take found: RankedExplanation<T>) -> Found<T> {
  RankedExplanation { kind, members, positions, cost } = take found
  Found { kind, members, positions, cost }
}

pub fn Either.next<T: Copy, E>(edit self, check: fn([T]) -> Bool fails E) -> Found<T>? fails E {
  match edit self {
    :unranked(search) => without_cost(try search.next(check))
    :ranked(search) => with_cost(try search.next(check))
  }
}

pub fn Either.next_within<T: Copy, E>(
  edit self,
  max_steps: Size,
  check: fn([T]) -> Bool fails E,
) -> Outcome<T> fails E {
  match edit self {
    :unranked(search) => match search.next_within(max_steps, check) {
      :found(found) => :found(without_cost(found))
      :paused => :paused
      :finished => :finished
    }
    :ranked(search) => match search.next_within(max_steps, check) {
      :found(found) => :found(with_cost(found))
      :paused => :paused
      :finished => :finished
    }
  }
}

// Calls `next_within` if there's a budget, and otherwise `next`.
pub fn Either.make_call<T: Copy, E>(
  edit self,
  budget: Size?,
  check: fn([T]) -> Bool fails E,
) -> Outcome<T> fails E {
  if budget is some(steps) { return @next_within(steps, check) }
  if @next(check) is some(found) { :found(found) } else { :finished }
}

// All that's shown before the search finishes. It has to come in the same order with a budget of
// one step and a check that fails on every third call.
pub fn listed_twice<T: Copy + Equal>(
  take search: Either<T>,
  is_consistent: fn([T]) -> Bool,
) -> List<Found<T>> {
  var troubled = copy search, calls = 0, listed = List<Found<T>>()
  loop {
    outcome = troubled.next_within(1, subset => {
      calls += 1
      if calls % 3 == 0 { fail Unavailable {} }
      is_consistent(subset)
    }) catch Unavailable(_) {
      continue
    }

    match outcome {
      :found(found) => {
        expect search.next(is_consistent) == found
        listed.push(found)
      }
      :paused => {}
      :finished => break
    }
  }

  expect search.next(is_consistent) is none
  listed
}

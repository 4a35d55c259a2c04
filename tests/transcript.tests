// Compares a run of either search with one that's never interrupted.
import ./either { Either, Found, Outcome }

// All that a caller can see of a run.
pub data Transcript<T: Copy + Owned> { asked: List<List<T>> = [], found: List<Found<T>> = [] }

// Makes one call, and records the subsets that the check answers and what's found.
pub fn Transcript.call<T: Copy + Owned, E>(
  edit self,
  edit search: Either<T>,
  budget: Size?,
  check: fn([T]) -> Bool fails E,
) -> Outcome<T> fails E {
  outcome = search.make_call(budget, subset => {
    is_consistent = check(subset)
    @asked.push(copy subset)
    is_consistent
  })

  if outcome is :found(found) { @found.push(found) }
  outcome
}

// The whole transcript, once the search has been run to its end.
pub fn finished<T: Copy + Owned>(
  take search: Either<T>,
  take transcript: Transcript<T>,
  check: fn([T]) -> Bool,
) -> Transcript<T> {
  while transcript.call(edit search, none, check) is :found(_) {}

  // A search that has finished stays finished.
  expect search.next(_ => panic("there's nothing left to check")) is none
  expect search.next_within(9, _ => panic("there's nothing left to check")) is :finished
  expect search.next_within(0, _ => panic("there's nothing left to check")) is :finished
  transcript
}

pub type Few = Int where 0 <= it <= 6

// A call whose check fails after a few answers may have a budget too.
pub type Call = budget(Few) | fail_after(Few, Few?) | finish_a_copy

data Unanswered<T> { subset: List<T> }

pub fn expect_calls_to_change_nothing<T: Copy + Owned + Equal>(
  start: fn() -> Either<T>,
  calls: [Call],
  check: fn([T]) -> Bool,
) {
  expected = finished(start(), Transcript {}, check)
  var search = start(), transcript = Transcript<T> {}
  for call in calls {
    before = transcript.asked.size
    match call {
      :budget(steps) => {
        if transcript.call(edit search, steps, check) is :finished { expect transcript == expected }
        expect transcript.asked.size - before <= steps
      }
      :fail_after(checks, budget) => {
        var answered = 0
        _ = transcript.call(edit search, budget, subset => {
          if answered == checks { fail Unanswered { subset: copy subset } }
          answered += 1
          check(subset)
        }) catch failure {
          // The question that failed is the one that's asked next.
          expect failure.subset == expected.asked[before + checks]
          continue
        }
      }
      :finish_a_copy => expect finished(search, transcript, check) == expected
    }
  }

  expect finished(search, transcript, check) == expected
}

// Each call with a budget has to do what calls of one step do, up to the first that doesn't pause.
pub fn expect_single_steps_to_match<T: Copy + Owned + Equal>(
  start: fn() -> Either<T>,
  budgets: [Size],
  check: fn([T]) -> Bool,
) {
  var search = start(), transcript = Transcript<T> {}
  var slow_search = start(), slow_transcript = Transcript<T> {}
  for budget in budgets {
    var slow = slow_search.next_within(0, _ => panic("it was checked")), made = 0
    while slow is :paused and made < budget {
      slow = slow_transcript.call(edit slow_search, 1, check)
      made += 1
    }

    expect transcript.call(edit search, budget, check) == slow
    expect transcript == slow_transcript
  }
}

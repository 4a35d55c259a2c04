// Pauses, failures and copies of an unranked search.
import conflicts { Kind, Search }
import ./either { Either, Unavailable }
import ./transcript {
  Call, Transcript, expect_calls_to_change_nothing, expect_single_steps_to_match, finished,
}

data TimedOut { check_number: Int }

type Costs = List<u8> where it.size <= 8

fn fits(costs: [u8]) -> Bool { costs.sum(cost => Int(cost)) <= 300 }

fn start(costs: List<u8>, favor: Kind) -> Either<u8> { :unranked(Search.new(costs, favor)) }

fn uninterrupted(costs: List<u8>, favor: Kind) -> Transcript<u8> {
  finished(start(costs, favor), Transcript {}, fits)
}

test "pauses, failures and copies change no question or answer" (
  costs: Costs,
  favor: Kind,
  calls: List<Call>,
) {
  expect_calls_to_change_nothing(() => start(costs, favor), calls, fits)
}

test "any budget above 0 gets to the end" {
  costs: List<u8> = [120, 90, 200, 150, 60, 250]
  favor = each(Kind.all)
  budget: Size = each(1, 2, 7, 101, Size.max_items())
  var search = start(costs, favor), transcript = Transcript<u8> {}
  while transcript.call(edit search, budget, fits) is not :finished {}

  expect transcript == uninterrupted(costs, favor)
  expect search.next_within(0, fits) is :finished
}

test "a budget does just what that many single steps would" (
  costs: Costs,
  favor: Kind,
  budgets: List<Size>,
) {
  expect_single_steps_to_match(() => start(costs, favor), budgets, fits)
}

test "so does a large budget, where one explanation takes hundreds of steps" {
  // Only all of them together are too much.
  costs = List.filled(301, u8(1))
  budget: Size = each(2, 100, 101, 256, 1000, Size.max_items())
  favor = each(Kind.all)
  expect_single_steps_to_match(() => start(costs, favor), List.filled(8, budget), fits)
}

test "a budget of 0 checks nothing" {
  var search = Search<u8>.new([200, 200])
  expect search.next_within(0, _ => panic("it was checked")) is :paused
}

fn unavailable(_costs: [u8]) -> Bool { fail Unavailable {} }

test "the check's own failure reaches the caller" {
  var search = Search<u8>.new([200, 200])
  expect search.next(unavailable) fails Unavailable {}
  expect search.next_within(5, unavailable) fails Unavailable {}
  expect search.next(fits)?.positions == [0, 1]
}

// The check would answer if it were asked again, so a call that carried on wouldn't fail.
test "a failure at any point ends the call at once, and reaches the caller unchanged" {
  costs: List<u8> = [120, 200, 150, 60]
  favor = each(Kind.all)
  budget: Size? = each(none, 1, 2, 5, 100)
  for failing in 1..=uninterrupted(costs, favor).asked.size {
    var search = start(costs, favor), checks = 0
    loop {
      progress = search.make_call(budget, subset => {
        checks += 1
        if checks == failing { fail TimedOut { check_number: checks } }
        fits(subset)
      }) catch TimedOut(failure) {
        expect failure.check_number == failing and checks == failing
        break
      }

      expect checks < failing and progress is not :finished
    }
  }
}

test "a search that has finished says so to any call, and checks nothing" (
  costs: Costs,
  favor: Kind,
  budgets: List<Size?>,
) {
  var search = Search.new(costs, favor)
  while search.next(fits) is not none {}

  for budget in budgets {
    match budget {
      some(steps) => expect search.next_within(steps, unavailable) is :finished
      none => expect search.next(unavailable) is none
    }
  }
}

test "after a failure, either call asks about the same subset again" (costs: Costs, favor: Kind) {
  var search = start(costs, favor), transcript = Transcript<u8> {}
  var refused = List<List<u8>>(), answered = 0
  budget: Size? = each(none, 1, 3)
  loop {
    // Each question fails the first time that it's asked.
    progress = transcript.call(edit search, budget, subset => {
      if refused.size == answered {
        refused.push(copy subset)
        fail Unavailable {}
      }

      answered += 1
      fits(subset)
    }) catch Unavailable(_) {
      continue
    }

    if progress is :finished { break }
  }

  expect transcript == uninterrupted(costs, favor) and refused == transcript.asked
}

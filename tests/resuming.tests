import conflicts { Explanation, Kind, Progress, Search }

// All that a caller can see of a run.
data Transcript { asked: List<List<u8>> = [], found: List<Explanation<u8>> = [] }
data Unavailable {}
data TimedOut { check_number: Int }

fn fits(costs: [u8]) -> Bool { costs.sum(cost => Int(cost)) <= 300 }

fn Transcript.ask(edit self, costs: [u8]) -> Bool {
  @asked.push(copy costs)
  fits(costs)
}

fn finish(edit search: Search<u8>, edit transcript: Transcript) {
  while search.next(subset => transcript.ask(subset)) is some(found) {
    transcript.found.push(found)
  }
}

fn uninterrupted(costs: List<u8>, favor: Kind) -> Transcript {
  var search = Search.new(costs, favor), transcript = Transcript {}
  finish(edit search, edit transcript)
  transcript
}

type Costs = List<u8> where it.size <= 8
type Few = Int where 0 <= it <= 6
type Call = budget(Few) | fail_after(Few) | finish_a_copy

test "pauses, failures and copies change no question or answer" (
  costs: Costs,
  favor: Kind,
  calls: List<Call>,
) {
  expected = uninterrupted(costs, favor)
  var search = Search.new(costs, favor), transcript = Transcript {}
  for call in calls {
    before = transcript.asked.size
    match call {
      :budget(steps) => {
        match search.next_within(steps, subset => transcript.ask(subset)) {
          :found(found) => transcript.found.push(found)
          :finished => expect transcript == expected
          :paused => {}
        }

        expect transcript.asked.size - before <= steps
      }
      :fail_after(checks) => {
        outcome = search.next(subset => {
          if transcript.asked.size - before == checks { fail Unavailable {} }
          transcript.ask(subset)
        }) catch Unavailable(_) {
          continue
        }

        if outcome is some(found) { transcript.found.push(found) }
      }
      :finish_a_copy => {
        var fork = copy search, fork_transcript = copy transcript
        finish(edit fork, edit fork_transcript)
        expect fork_transcript == expected
      }
    }
  }

  finish(edit search, edit transcript)
  expect transcript == expected
}

test "any budget above 0 gets to the end" {
  costs: List<u8> = [120, 90, 200, 150, 60, 250]
  favor = each(Kind.all)
  budget: Size = each(1, 2, 7, 101, Size.max_items())
  var search = Search.new(costs, favor), transcript = Transcript {}
  loop {
    match search.next_within(budget, subset => transcript.ask(subset)) {
      :found(found) => transcript.found.push(found)
      :paused => {}
      :finished => break
    }
  }

  expect transcript == uninterrupted(costs, favor)
  expect search.next_within(0, fits) is :finished
}

// Makes calls of one step each, until one doesn't pause or there have been `count` of them.
fn single_steps(edit search: Search<u8>, count: Size, edit transcript: Transcript) -> Progress<u8> {
  var progress = search.next_within(0, fits), made = 0
  while progress is :paused and made < count {
    progress = search.next_within(1, subset => transcript.ask(subset))
    made += 1
  }

  progress
}

fn expect_single_steps_to_match(costs: List<u8>, favor: Kind, budgets: [Size]) {
  var search = Search.new(costs, favor), transcript = Transcript {}
  var slow_search = Search.new(costs, favor), slow_transcript = Transcript {}
  for budget in budgets {
    progress = search.next_within(budget, subset => transcript.ask(subset))
    expect progress == single_steps(edit slow_search, budget, edit slow_transcript)
    expect transcript == slow_transcript
  }
}

test "a budget does just what that many single steps would" (
  costs: Costs,
  favor: Kind,
  budgets: List<Size>,
) {
  expect_single_steps_to_match(costs, favor, budgets)
}

test "so does a large budget, where one explanation takes hundreds of steps" {
  // Only all of them together are too much.
  costs = List.filled(301, u8(1))
  budget: Size = each(2, 100, 101, 256, 1000, Size.max_items())
  expect_single_steps_to_match(costs, each(Kind.all), List.filled(8, budget))
}

test "a budget of 0 checks nothing" {
  var search = Search<u8>.new([200, 200])
  expect search.next_within(0, _ => panic("it was checked")) is :paused
}

fn unavailable(_costs: [u8]) -> Bool { fail Unavailable {} }

test "the check's own failure reaches the caller" {
  var search = Search<u8>.new([200, 200])
  expect search.next(unavailable) fails Unavailable {}
  expect search.next_within(5, unavailable) fails Unavailable {}
  expect search.next(fits)?.positions == [0, 1]
}

// The check would answer if it were asked again, so a call that carried on wouldn't fail.
test "a failure at any point ends the call at once, and reaches the caller unchanged" {
  costs: List<u8> = [120, 200, 150, 60]
  favor = each(Kind.all)
  budget: Size? = each(none, 1, 2, 5, 100)
  for failing in 1..=uninterrupted(costs, favor).asked.size {
    var search = Search.new(costs, favor), checks = 0
    loop {
      progress = make_call(edit search, budget, subset => {
        checks += 1
        if checks == failing { fail TimedOut { check_number: checks } }
        fits(subset)
      }) catch TimedOut(failure) {
        expect failure.check_number == failing and checks == failing
        break
      }

      expect checks < failing and progress is not :finished
    }
  }
}

test "a search that has finished says so to any call, and checks nothing" (
  costs: Costs,
  favor: Kind,
  budgets: List<Size?>,
) {
  var search = Search.new(costs, favor), transcript = Transcript {}
  finish(edit search, edit transcript)
  for budget in budgets {
    match budget {
      some(steps) => expect search.next_within(steps, unavailable) is :finished
      none => expect search.next(unavailable) is none
    }
  }
}

test "after a failure, either call asks about the same subset again" (costs: Costs, favor: Kind) {
  var search = Search.new(costs, favor), transcript = Transcript {}
  var refused = List<List<u8>>(), is_finished = false
  budget: Size? = each(none, 1, 3)
  while not is_finished {
    // Each question fails the first time that it's asked.
    progress = make_call(edit search, budget, subset => {
      if refused.size == transcript.asked.size {
        refused.push(copy subset)
        fail Unavailable {}
      }

      transcript.ask(subset)
    }) catch Unavailable(_) {
      continue
    }

    if progress is :found(found) { transcript.found.push(found) }
    is_finished = progress is :finished
  }

  expect transcript == uninterrupted(costs, favor) and refused == transcript.asked
}

fn make_call<E>(
  edit search: Search<u8>,
  budget: Size?,
  check: fn([u8]) -> Bool fails E,
) -> Progress<u8> fails E {
  if budget is some(steps) { return search.next_within(steps, check) }
  if search.next(check) is some(found) { :found(found) } else { :finished }
}

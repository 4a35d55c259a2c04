// Pauses, fails and copies searches while their listers take turns.
import conflicts { RankedExplanation, RankedSearch }
import random
import ./pins { want_one_version }
import ./runner { confirm, max_steps, numbers_below, run }
import ./slots { have_own_slots }

data Unavailable {}

// Lists up to `count` explanations twice. The second time has small budgets and a check that often
// fails, and keeps going over to a copy. It has to make the same checks and show the same things.
fn interrupt(
  name: Str,
  take search: RankedSearch<Int>,
  count: Size,
  is_consistent: fn([Int]) -> Bool,
) {
  var asked = List<List<Int>>()
  expected = run(name, search, count, max_steps(1_000_000), subset => {
    asked.push(copy subset)
    is_consistent(subset)
  })

  var rng = random.new(1), listed = List<RankedExplanation<Int>>(), answered = 0
  while listed.size < count {
    if rng.below(1000) == 0 {
      kept = copy search
      _ = search.next_within(100, is_consistent)
      search = kept
    }

    progress = search.next_within(rng.below(10), subset => {
      confirm(name, asked.get(answered) is some(next) and next == subset)
      if rng.below(3) == 0 { fail Unavailable {} }
      answered += 1
      is_consistent(subset)
    }) catch Unavailable(_) {
      :paused
    }

    match progress {
      :found(found) => listed.push(found)
      :paused => {}
      :finished => break
    }
  }

  confirm(name, listed == expected and answered == asked.size)
}

// The searches in tests/ are too small for any lister but the first to get a turn. A sorter ends
// the first of these, and the second climber finds the free repairs.
pub fn run_all() {
  interrupt("interrupted pins", RankedSearch.new(numbers_below(60), :repair), 9, want_one_version)
  bookings = numbers_below(198)
  costs = bookings.map(booking => if booking % 10 == 0 { 5 } else { 0 })
  search = RankedSearch.new(bookings, :repair, costs, ceiling: 0)
  interrupt("interrupted free repairs", search, 50, subset => have_own_slots(subset, 3))
}

// A caller's check can be dear. So the quick searches in the README may make at most twice the
// checks that the first climber would by itself.
import conflicts { RankedSearch }
import ./runner { numbers_below }
import ./slots { have_own_slots }
import ./timetable { fit_three_rooms }

pub data TooManyChecks { job: Text }

fn limit_checks(
  name: Str,
  take search: RankedSearch<Int>,
  count: Size,
  max_checks: Size,
  is_consistent: fn([Int]) -> Bool,
) {
  var checks_left = max_checks
  for _ in 0..count {
    _ = search.next(subset => {
      if checks_left == 0 { fail TooManyChecks { job: name } }
      checks_left -= 1
      is_consistent(subset)
    })
  }

  Console.print("{name}: {max_checks - checks_left} checks")
}

pub fn run_all() {
  bookings = numbers_below(100)
  costs = bookings.map(booking => 1 + booking % 7)
  limit_checks("repairs", RankedSearch.new(bookings, :repair, costs), 4, 2 * 985, fit_three_rooms)
  twenty = [7, 8, 28, 29, 35, 37, 43, 49, 50, 56, 58, 59, 64, 65, 70, 71, 77, 86, 92, 98]
  stricter = RankedSearch.new(bookings, :repair, costs, fixed: twenty)
  limit_checks("twenty fixed", stricter, 4, 2 * 480, fit_three_rooms)
  collisions = RankedSearch.new(bookings, :clash, ceiling: 4)
  limit_checks("collisions", collisions, 70, 2 * 8733, fit_three_rooms)
  pairs = RankedSearch.new(numbers_below(198), :clash, ceiling: 2)
  limit_checks("66 slots", pairs, 199, 2 * 47_035, subset => have_own_slots(subset, 3))
  crowded = RankedSearch.new(numbers_below(45), :repair)
  limit_checks("15 slots", crowded, 1, 2 * 505, subset => have_own_slots(subset, 3))
}

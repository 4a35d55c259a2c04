// A timetable of 100 bookings over five days, each of which lasts from one to three hours.
import conflicts { Kind, RankedSearch }
import ./runner { Limits, carry_on, confirm, costs_of, max_steps, numbers_below, run }

fn start_of(booking: Int) -> Int { 24 * (booking % 5) + 8 + 7 * (booking % 11) % 11 }

fn fit_the_rooms(bookings: [Int], rooms: u8) -> Bool {
  var under_way = [u8(0); 120]
  for booking in bookings {
    for later in 0..=booking % 3 {
      edit count = under_way.get(start_of(booking) + later) else return false
      if count >= rooms { return false }
      count += 1
    }
  }

  true
}

pub fn fit_three_rooms(bookings: [Int]) -> Bool { fit_the_rooms(bookings, 3) }

fn cheapest_first() {
  bookings = numbers_below(100)
  costs = bookings.map(booking => 1 + booking % 7)
  repairs =
    run("repairs", RankedSearch.new(bookings, :repair, costs), 4, max_steps(5000), fit_three_rooms)
  confirm(
    "repairs",
    costs_of(repairs) == [38, 39, 39, 40]
      and repairs[0].members
        == [7, 8, 28, 29, 35, 37, 43, 49, 50, 56, 58, 59, 64, 65, 70, 71, 77, 86, 92, 98],
  )

  search = RankedSearch.new(bookings, :clash, ceiling: 4)
  clashes = run("collisions", search, 100, max_steps(80_000), fit_three_rooms)
  confirm("collisions", costs_of(clashes) == List.filled(69, 4))
  confirm(
    "collisions",
    clashes.all(found => found.members.size == 4 and not fit_three_rooms(found.members)),
  )

  // Every choice ties, and there are billions of them.
  for cost in [0, 1] {
    for kind in Kind.all {
      name = "a {kind.name} where each costs {cost}"
      tied = RankedSearch.new(bookings, kind, List.filled(100, cost))
      size = if kind == :clash { 4 } else { 16 }
      confirm(
        name,
        costs_of(run(name, tied, 4, max_steps(20_000), fit_three_rooms))
          == List.filled(4, size * cost),
      )
    }
  }
}

fn two_rooms_for_free() {
  bookings = numbers_below(100)
  all_free = RankedSearch.new(bookings, :repair, List.filled(100, 0))
  moves =
    run("two rooms for free", all_free, 4, max_steps(120_000), subset => fit_the_rooms(subset, 2))
  confirm("two rooms for free", costs_of(moves) == [0, 0, 0, 0])
  for found in moves {
    kept = bookings.filter(booking => not found.members.has(booking))
    confirm("two rooms for free", fit_the_rooms(kept, 2))
    confirm(
      "two rooms for free",
      not found.members.any(moved => fit_the_rooms([moved] + kept[..], 2)),
    )
  }
}

fn fixing_bookings() {
  bookings = numbers_below(100)
  var search = RankedSearch.new(bookings, :repair, bookings.map(booking => 1 + booking % 7))
  first = carry_on("before fixing", edit search, 1, max_steps(2500), fit_three_rooms)
  confirm("before fixing", costs_of(first) == [38])

  var all_at_once = copy search
  all_at_once.fix(first[0].positions)
  repairs = run("fixing twenty", all_at_once, 4, max_steps(4000), fit_three_rooms)
  confirm(
    "fixing twenty",
    costs_of(repairs) == [93, 94, 94, 94]
      and repairs[0].members
        == [1, 3, 10, 15, 16, 21, 31, 32, 34, 38, 52, 53, 61, 62, 67, 68, 73, 74, 80, 89, 95],
  )

  search.fix([28])
  second = carry_on("fixing 28", edit search, 1, max_steps(3000), fit_three_rooms)
  confirm("fixing 28", costs_of(second) == [42] and not second[0].members.has(28))
  search.fix([49])
  later = run("fixing 49", search, 4, max_steps(5000), fit_three_rooms)
  confirm("fixing 49", costs_of(later) == [46, 47, 47, 47])
  confirm("fixing 49", later.all(found => not found.members.any(i => i == 28 or i == 49)))
}

// The gate runs a development build, which is two or three times slower than a user's.
fn fixing_after_a_long_listing() {
  bookings = numbers_below(100)
  var search = RankedSearch.new(bookings, :repair, bookings.map(booking => 1 + booking % 7))
  limits = Limits { steps: 3_000_000, time: 30s }
  seen = carry_on("a long listing", edit search, 100_000, limits, fit_three_rooms)
  confirm("a long listing", costs_of(seen)[92_513..] == [50] + List.filled(7486, 51))

  search.fix([0])
  later = carry_on("fixing after it", edit search, 1, limits, fit_three_rooms)
  confirm("fixing after it", costs_of(later) == [51] and not later[0].members.has(0))
  confirm("fixing after it", not seen.has(later[0]))
}

pub fn run_all() {
  cheapest_first()
  two_rooms_for_free()
  fixing_bookings()
  fixing_after_a_long_listing()
}

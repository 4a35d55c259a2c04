// Slots that each have a few bookings and room for one, so that countless repairs tie.
import conflicts { RankedSearch }
import ./runner { carry_on, confirm, costs_of, max_steps, numbers_below, run }

pub type SlotSize = Int where it > 0

pub fn have_own_slots(bookings: [Int], per_slot: SlotSize) -> Bool {
  Set.of(bookings.map(booking => booking / per_slot)).size == bookings.size
}

fn pairs_and_ties() {
  search = RankedSearch.new(numbers_below(198), :clash, ceiling: 2)
  pairs = run("66 slots", search, 999, max_steps(180_000), bookings => have_own_slots(bookings, 3))
  confirm("66 slots", costs_of(pairs) == List.filled(198, 2))
  confirm("66 slots", pairs.all(found => found.members is [a, b] and a / 3 == b / 3))

  tied = RankedSearch.new(numbers_below(200), :repair)
  repairs = run("2^100 ties", tied, 10, max_steps(20_000), bookings => have_own_slots(bookings, 2))
  confirm("2^100 ties", costs_of(repairs) == List.filled(10, 100))
}

fn free_repairs() {
  bookings = numbers_below(198)
  costs = bookings.map(booking => if booking % 10 == 0 { 5 } else { 0 })
  search = RankedSearch.new(bookings, :repair, costs, ceiling: 0)
  repairs = run("free repairs", search, 4, max_steps(200_000), subset => have_own_slots(subset, 3))
  confirm("free repairs", costs_of(repairs) == [0, 0, 0, 0])
  for found in repairs {
    confirm("free repairs", found.members.map(i => i / 3) == numbers_below(132).map(i => i / 2))
    confirm("free repairs", not found.members.any(booking => booking % 10 == 0))
  }
}

// Each mark keeps all the repairs that have been shown, and they tie with all that are to come.
fn fixing_among_ties() {
  var search = RankedSearch.new(numbers_below(200), :repair), shown = Set<List<Int>>()
  for round in 0..5 {
    name = "2^100 ties, with {round} fixed"
    repairs =
      carry_on(name, edit search, 1000, max_steps(90_000), bookings => have_own_slots(bookings, 2))
    confirm(name, costs_of(repairs) == List.filled(1000, 100))
    confirm(name, repairs.all(found => shown.add(found.members)))
    kept = numbers_below(200).filter(booking => not shown.any(repair => repair.has(booking)))
    search.fix([kept[round]])
  }
}

pub fn run_all() {
  pairs_and_ties()
  free_repairs()
  fixing_among_ties()
}

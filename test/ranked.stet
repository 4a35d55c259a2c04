// Runs large ranked searches, and compares what they list with the known answers. Each is limited
// to about three times the steps that it needs, so a search that loses its way fails on any
// machine.
import conflicts { Kind, RankedExplanation, RankedSearch }
import random
import ./jobs/rows { a_long_list }
import ./jobs/runner { Limits, carry_on, confirm, costs_of, max_steps, numbers_below, run }

data TooManyChecks { search: Text }
data Unavailable {}

fn start_of(booking: Int) -> Int { 24 * (booking % 5) + 8 + 7 * (booking % 11) % 11 }

fn fit_the_rooms(bookings: [Int], rooms: u8) -> Bool {
  var under_way = [u8(0); 120]
  for booking in bookings {
    for later in 0..=booking % 3 {
      edit count = under_way.get(start_of(booking) + later) else return false
      if count >= rooms { return false }
      count += 1
    }
  }

  true
}

fn fit_three_rooms(bookings: [Int]) -> Bool { fit_the_rooms(bookings, 3) }

fn timetable() {
  bookings = numbers_below(100)
  costs = bookings.map(booking => 1 + booking % 7)
  repairs =
    run("repairs", RankedSearch.new(bookings, :repair, costs), 4, max_steps(5000), fit_three_rooms)
  confirm(
    "repairs",
    costs_of(repairs) == [38, 39, 39, 40]
      and repairs[0].members
        == [7, 8, 28, 29, 35, 37, 43, 49, 50, 56, 58, 59, 64, 65, 70, 71, 77, 86, 92, 98],
  )

  search = RankedSearch.new(bookings, :clash, ceiling: 4)
  clashes = run("collisions", search, 100, max_steps(80_000), fit_three_rooms)
  confirm("collisions", costs_of(clashes) == List.filled(69, 4))
  confirm(
    "collisions",
    clashes.all(found => found.members.size == 4 and not fit_three_rooms(found.members)),
  )

  // Every choice ties, and there are billions of them.
  for cost in [0, 1] {
    for kind in Kind.all {
      name = "a {kind.name} where each costs {cost}"
      tied = RankedSearch.new(bookings, kind, List.filled(100, cost))
      size = if kind == :clash { 4 } else { 16 }
      confirm(
        name,
        costs_of(run(name, tied, 4, max_steps(20_000), fit_three_rooms))
          == List.filled(4, size * cost),
      )
    }
  }
}

fn fixing_bookings() {
  bookings = numbers_below(100)
  var search = RankedSearch.new(bookings, :repair, bookings.map(booking => 1 + booking % 7))
  first = carry_on("before fixing", edit search, 1, max_steps(2500), fit_three_rooms)
  confirm("before fixing", costs_of(first) == [38])

  var all_at_once = copy search
  all_at_once.fix(first[0].positions)
  repairs = run("fixing twenty", all_at_once, 4, max_steps(4000), fit_three_rooms)
  confirm(
    "fixing twenty",
    costs_of(repairs) == [93, 94, 94, 94]
      and repairs[0].members
        == [1, 3, 10, 15, 16, 21, 31, 32, 34, 38, 52, 53, 61, 62, 67, 68, 73, 74, 80, 89, 95],
  )

  search.fix([28])
  second = carry_on("fixing 28", edit search, 1, max_steps(3000), fit_three_rooms)
  confirm("fixing 28", costs_of(second) == [42] and not second[0].members.has(28))
  search.fix([49])
  later = run("fixing 49", search, 4, max_steps(5000), fit_three_rooms)
  confirm("fixing 49", costs_of(later) == [46, 47, 47, 47])
  confirm("fixing 49", later.all(found => not found.members.any(i => i == 28 or i == 49)))
}

// The gate runs a development build, which is two or three times slower than a user's.
fn fixing_after_a_long_listing() {
  bookings = numbers_below(100)
  var search = RankedSearch.new(bookings, :repair, bookings.map(booking => 1 + booking % 7))
  limits = Limits { steps: 3_000_000, time: 30s }
  seen = carry_on("a long listing", edit search, 100_000, limits, fit_three_rooms)
  confirm("a long listing", costs_of(seen)[92_513..] == [50] + List.filled(7486, 51))

  search.fix([0])
  later = carry_on("fixing after it", edit search, 1, limits, fit_three_rooms)
  confirm("fixing after it", costs_of(later) == [51] and not later[0].members.has(0))
  confirm("fixing after it", not seen.has(later[0]))
}

// The first three of each group of four clash. With the last requirement, 120, so do the first two
// and the last two.
fn suit_their_groups(requirements: [Int]) -> Bool {
  for first in 0..120 by 4 {
    has_first_two = requirements.has(first) and requirements.has(first + 1)
    has_last_two = requirements.has(first + 2) and requirements.has(first + 3)
    if has_first_two and requirements.has(first + 2) { return false }
    if requirements.has(120) and (has_first_two or has_last_two) { return false }
  }

  true
}

// A search that carried on with the clashes of three would be lost among the groups.
fn fixing_what_shrinks_the_clashes() {
  var search = RankedSearch.new(numbers_below(121), :repair)
  first = carry_on("30 groups", edit search, 1, max_steps(4000), suit_their_groups)
  confirm("30 groups", costs_of(first) == [31])
  search.fix([120])
  confirm(
    "30 groups",
    costs_of(run("30 stricter groups", search, 1, max_steps(8000), suit_their_groups)) == [60],
  )
}

type SlotSize = Int where it > 0

fn have_own_slots(bookings: [Int], per_slot: SlotSize) -> Bool {
  Set.of(bookings.map(booking => booking / per_slot)).size == bookings.size
}

fn slots() {
  search = RankedSearch.new(numbers_below(198), :clash, ceiling: 2)
  pairs = run("66 slots", search, 999, max_steps(180_000), bookings => have_own_slots(bookings, 3))
  confirm("66 slots", costs_of(pairs) == List.filled(198, 2))
  confirm("66 slots", pairs.all(found => found.members is [a, b] and a / 3 == b / 3))

  tied = RankedSearch.new(numbers_below(200), :repair)
  repairs = run("2^100 ties", tied, 10, max_steps(20_000), bookings => have_own_slots(bookings, 2))
  confirm("2^100 ties", costs_of(repairs) == List.filled(10, 100))
}

// Each mark keeps all the repairs that have been shown, and they tie with all that are to come.
fn fixing_among_ties() {
  var search = RankedSearch.new(numbers_below(200), :repair), shown = Set<List<Int>>()
  for round in 0..5 {
    name = "2^100 ties, with {round} fixed"
    repairs =
      carry_on(name, edit search, 1000, max_steps(90_000), bookings => have_own_slots(bookings, 2))
    confirm(name, costs_of(repairs) == List.filled(1000, 100))
    confirm(name, repairs.all(found => shown.add(found.members)))
    kept = numbers_below(200).filter(booking => not shown.any(repair => repair.has(booking)))
    search.fix([kept[round]])
  }
}

fn leaves_one_out(subset: [Int]) -> Bool {
  not (subset.has(7) and subset.has(600_000) and subset.has(900_000))
}

fn a_million() {
  size = 1_000_000
  costs = List.filled_by(size, i => 1_000_000_000 - i)
  for kind in Kind.all {
    name = "each {kind.name} in a million"
    search = RankedSearch.new(numbers_below(size), kind, costs, fixed: numbers_below(500_000))
    listed = run(name, search, 9, max_steps(150), leaves_one_out)
    expected: List<Int> = if kind == :clash { [1_998_500_000] } else { [999_100_000, 999_400_000] }
    confirm(name, costs_of(listed) == expected)
  }
}

fn fixing_a_million() {
  size = 1_000_000
  var search = RankedSearch.new(numbers_below(size), :repair)
  first = carry_on("a million", edit search, 1, max_steps(150), leaves_one_out)
  confirm("a million", first.size == 1)
  spared = if first[0].members == [7] { 600_000 } else { 7 }
  search.fix(numbers_below(size).filter(i => i != spared and not first[0].members.has(i)))
  later = run("fixing all but two of a million", search, 9, max_steps(150), leaves_one_out)
  confirm("fixing all but two of a million", later is [found] and found.members == [spared])
}

fn want_one_version(pins: [Int]) -> Bool { pins.all(pin => pin < 30) or pins.all(pin => pin >= 30) }

fn lack_some_of_each(pins: [Int]) -> Bool {
  pins.count(pin => pin < 30) < 30 and pins.count(pin => pin >= 30) < 30
}

fn two_versions() {
  pins = numbers_below(60)
  repairs =
    run("two repairs", RankedSearch.new(pins, :repair), 9, max_steps(700_000), want_one_version)
  clashes =
    run("two clashes", RankedSearch.new(pins, :clash), 9, max_steps(700_000), lack_some_of_each)
  for listed in [repairs, clashes] {
    sets = listed.map(found => found.members).sorted()
    confirm("two versions", sets == [copy pins[..30], copy pins[30..]])
    confirm("two versions", costs_of(listed) == [30, 30])
  }
}

// Pins 0 to 9 want version 1, pins 10 to 24 want version 2, and the rest want version 3.
fn version_of(pin: Int) -> Int {
  if pin < 10 { 1 } else if pin < 25 { 2 } else { 3 }
}

// The count of checks notices a change in how the listers take turns. If that was meant, record it
// again.
fn three_versions() {
  pins = numbers_below(45)
  var checks = 0
  repairs = run(
    "three versions",
    RankedSearch.new(pins, :repair),
    9,
    max_steps(400_000),
    subset => {
      checks += 1
      subset.all(pin => version_of(pin) == version_of(subset[0]))
    },
  )

  expected = [3, 2, 1].map(kept => pins.filter(pin => version_of(pin) != kept))
  confirm("three versions", repairs.map(found => found.members) == expected)
  confirm("three versions", costs_of(repairs) == [25, 30, 35] and checks == 5557)
}

// Each link has a bit for each of its two nodes.
fn keep_the_corners_apart(links: [Int]) -> Bool {
  var reached = 1
  for _ in 0..26 {
    for link in links {
      if link & reached != 0 { reached = reached | link }
    }
  }

  reached & (1 << 25) == 0
}

// There are two rows of 13 nodes. Each node in turn is linked to the one below, and then to the one
// on its right.
fn network_links() -> List<Int> {
  var links = List<Int>()
  for node in 0..26 {
    if node < 13 { links.push((1 << node) | (1 << (node + 13))) }
    if node % 13 < 12 { links.push((1 << node) | (1 << (node + 1))) }
  }

  links
}

// So many of each cost in turn, from the lowest up.
fn rising_costs(lowest: Int, counts: [Size]) -> List<Int> {
  var costs = List<Int>()
  for at, count in counts { costs.grow_by(count, lowest + at) }

  costs
}

// How many of the network's repairs cost 2, how many cost 3, and so on up to 13.
const repair_counts: List<Size> = [14, 24, 22, 20, 18, 16, 14, 12, 10, 8, 6, 5]

fn a_network() {
  links = network_links()
  repairs = run(
    "a network",
    RankedSearch.new(links, :repair),
    999,
    max_steps(2_000_000),
    keep_the_corners_apart,
  )
  confirm("a network", costs_of(repairs) == rising_costs(2, repair_counts))

  search = RankedSearch.new(links, :clash)
  paths = run("paths in a network", search, 9999, max_steps(3_500_000), keep_the_corners_apart)
  confirm("paths in a network", paths.size == 4096 and costs_of(paths).is_sorted())
}

fn a_network_with_a_ceiling() {
  name = "a network with a ceiling"
  search = RankedSearch.new(network_links(), :repair, ceiling: 11)
  repairs = run(name, search, 999, max_steps(2_000_000), keep_the_corners_apart)
  confirm(name, repairs.size == 158 and costs_of(repairs) == rising_costs(2, repair_counts[..10]))
}

fn fixing_a_link() {
  var search = RankedSearch.new(network_links(), :repair)
  first =
    carry_on("before fixing a link", edit search, 150, max_steps(2_000_000), keep_the_corners_apart)
  confirm("before fixing a link", costs_of(first) == rising_costs(2, repair_counts[..9]))

  search.fix([0])
  later = run("fixing a link", search, 999, max_steps(2_000_000), keep_the_corners_apart)
  confirm("fixing a link", costs_of(later) == rising_costs(11, [7, 5, 3]))
  confirm("fixing a link", not later.any(found => found.positions.has(0)))
}

fn free_repairs() {
  bookings = numbers_below(198)
  costs = bookings.map(booking => if booking % 10 == 0 { 5 } else { 0 })
  search = RankedSearch.new(bookings, :repair, costs, ceiling: 0)
  repairs = run("free repairs", search, 4, max_steps(200_000), subset => have_own_slots(subset, 3))
  confirm("free repairs", costs_of(repairs) == [0, 0, 0, 0])
  for found in repairs {
    confirm("free repairs", found.members.map(i => i / 3) == numbers_below(132).map(i => i / 2))
    confirm("free repairs", not found.members.any(booking => booking % 10 == 0))
  }

  timetable = numbers_below(100)
  all_free = RankedSearch.new(timetable, :repair, List.filled(100, 0))
  moves =
    run("two rooms for free", all_free, 4, max_steps(120_000), subset => fit_the_rooms(subset, 2))
  confirm("two rooms for free", costs_of(moves) == [0, 0, 0, 0])
  for found in moves {
    kept = timetable.filter(booking => not found.members.has(booking))
    confirm("two rooms for free", fit_the_rooms(kept, 2))
    confirm(
      "two rooms for free",
      not found.members.any(moved => fit_the_rooms([moved] + kept[..], 2)),
    )
  }
}

fn limit_checks(
  name: Str,
  take search: RankedSearch<Int>,
  count: Size,
  max_checks: Size,
  is_consistent: fn([Int]) -> Bool,
) {
  var checks_left = max_checks
  for _ in 0..count {
    _ = search.next(subset => {
      if checks_left == 0 { fail TooManyChecks { search: name } }
      checks_left -= 1
      is_consistent(subset)
    })
  }

  Console.print("{name}: {max_checks - checks_left} checks")
}

// A caller's check can be dear. So the quick searches in the README may make at most twice the
// checks that the climber did by itself.
fn few_checks() {
  bookings = numbers_below(100)
  costs = bookings.map(booking => 1 + booking % 7)
  limit_checks("repairs", RankedSearch.new(bookings, :repair, costs), 4, 2 * 985, fit_three_rooms)
  twenty = [7, 8, 28, 29, 35, 37, 43, 49, 50, 56, 58, 59, 64, 65, 70, 71, 77, 86, 92, 98]
  stricter = RankedSearch.new(bookings, :repair, costs, fixed: twenty)
  limit_checks("twenty fixed", stricter, 4, 2 * 480, fit_three_rooms)
  collisions = RankedSearch.new(bookings, :clash, ceiling: 4)
  limit_checks("collisions", collisions, 70, 2 * 8733, fit_three_rooms)
  pairs = RankedSearch.new(numbers_below(198), :clash, ceiling: 2)
  limit_checks("66 slots", pairs, 199, 2 * 47_035, subset => have_own_slots(subset, 3))
  crowded = RankedSearch.new(numbers_below(45), :repair)
  limit_checks("15 slots", crowded, 1, 2 * 505, subset => have_own_slots(subset, 3))
}

// Lists up to `count` explanations twice. The second time has small budgets and a check that often
// fails, and keeps going over to a copy. It has to make the same checks and show the same things.
fn interrupt(
  name: Str,
  take search: RankedSearch<Int>,
  count: Size,
  is_consistent: fn([Int]) -> Bool,
) {
  var asked = List<List<Int>>()
  expected = run(name, search, count, max_steps(1_000_000), subset => {
    asked.push(copy subset)
    is_consistent(subset)
  })

  var rng = random.new(1), listed = List<RankedExplanation<Int>>(), answered = 0
  while listed.size < count {
    if rng.below(1000) == 0 {
      kept = copy search
      _ = search.next_within(100, is_consistent)
      search = kept
    }

    progress = search.next_within(rng.below(10), subset => {
      confirm(name, asked.get(answered) is some(next) and next == subset)
      if rng.below(3) == 0 { fail Unavailable {} }
      answered += 1
      is_consistent(subset)
    }) catch Unavailable(_) {
      :paused
    }

    match progress {
      :found(found) => listed.push(found)
      :paused => {}
      :finished => break
    }
  }

  confirm(name, listed == expected and answered == asked.size)
}

// The searches in tests/ are too small for any lister but the first to get a turn. A sorter ends
// the first of these, and the second climber finds the free repairs.
fn interruptions() {
  interrupt("interrupted pins", RankedSearch.new(numbers_below(60), :repair), 9, want_one_version)
  bookings = numbers_below(198)
  costs = bookings.map(booking => if booking % 10 == 0 { 5 } else { 0 })
  search = RankedSearch.new(bookings, :repair, costs, ceiling: 0)
  interrupt("interrupted free repairs", search, 50, subset => have_own_slots(subset, 3))
}

fn main() {
  timetable()
  slots()
  a_million()
  fixing_bookings()
  fixing_what_shrinks_the_clashes()
  fixing_among_ties()
  fixing_a_million()
  fixing_after_a_long_listing()
  few_checks()
  free_repairs()
  two_versions()
  three_versions()
  a_network()
  a_network_with_a_ceiling()
  fixing_a_link()
  interruptions()
  a_long_list(50_000, 1997, 10s)
}

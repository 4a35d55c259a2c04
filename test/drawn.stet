// Draws jobs at random that a caller could also do some plainer way, and expects a ranked search to
// keep up with that.
import conflicts { Kind, RankedSearch, Search }
import random { Rng }
import ./jobs/rows { find_the_only_repair }
import ./jobs/runner { Limits, TooSlow, confirm, numbers_below, run }

const twenty_seconds = Limits { time: 20s, budget: 100, time_per_call: 20s }

// There's nothing to rank, so costs mustn't add much to the time that the checks take.
fn long_lists(edit rng: Rng) {
  for highest_cost in [1, 3, 50, 1_000_000_000] {
    rows = numbers_below(20_000 + rng.below(20_000))
    job = "{rows.size} rows that cost up to {highest_cost}"
    is_bad = rows.map(_ => rng.below(200) == 0)
    costs = rows.map(_ => 1 + rng.below(highest_cost))
    _ = find_the_only_repair(job, costs, row => is_bad[row], slowdown: 5)
  }
}

// Each booking is the number of its slot, and they're in order.
fn has_no_slot_twice(bookings: [Int]) -> Bool {
  for at in 1..bookings.size {
    if bookings[at - 1] == bookings[at] { return false }
  }

  true
}

// After a `fix`, the next repair mustn't take much longer than it would if the caller started again
// and passed over those that they had seen.
fn fixing_late(edit rng: Rng) {
  for highest_cost in [2, 7, 20] {
    bookings = numbers_below(12).flat_map(slot => List.filled(2 + rng.below(3), slot))
    costs = bookings.map(_ => 1 + rng.below(highest_cost))
    count = 10_000 + rng.below(10_000)
    job = "fixing after {count} repairs, with costs up to {highest_cost}"
    var search = RankedSearch.new(bookings, :repair, costs), seen = Set<List<Size>>()
    while seen.size < count and search.next(has_no_slot_twice) is some(found) {
      seen.add(found.positions)
    }

    // Few of the repairs drop the dearest booking, so most of them still stand.
    mark = costs.find_max_by(cost => cost) else panic("there are no bookings")
    search.fix([mark])
    var again = RankedSearch.new(bookings, :repair, costs, fixed: [mark])
    var fixed_time = 0s, again_time = 0s
    loop {
      start = Clock.monotonic()
      progress = search.next_within(1, has_no_slot_twice)
      middle = Clock.monotonic()
      other = again.next_within(1, has_no_slot_twice)
      is_new = other is :found(found) and seen.add(found.positions)
      fixed_time += middle - start
      again_time += Clock.monotonic() - middle
      confirm(job, progress == if is_new { other } else { :paused })
      if is_new { break }
    }

    Console.print("{job}: {fixed_time}, and {again_time} by hand")
    if fixed_time > again_time * 3 { fail TooSlow { job } }
  }
}

// If an unranked search lists everything at once, the caller could just sort that.
fn list_both_ways(
  job: Str,
  kind: Kind,
  costs: [Int],
  fixed: [Int],
  is_consistent: fn([Int]) -> Bool,
) {
  var unranked = Search.with_fixed(numbers_below(costs.size), fixed, favor: kind)
  var expected = List<(i128, List<Size>)>()
  while unranked.next(is_consistent) is some(found) {
    cost = found.positions.sum(position => i128(costs[position]))
    if found.kind == kind { expected.push((cost, found.positions)) }
  }

  search = RankedSearch.new(numbers_below(costs.size), kind, costs, fixed: fixed)
  listed = run(job, search, expected.size + 1, twenty_seconds, is_consistent)
  confirm(job, listed.map(found => found.cost).is_sorted())
  confirm(job, listed.map(found => (found.cost, found.positions)).sorted() == expected.sorted())
}

// There are just a few explanations of the kind that's asked for, but they're large, and overlap
// little. So there are thousands of the other kind.
fn few_but_large(edit rng: Rng) {
  for kind in Kind.all {
    for (count, lowest_cost, highest_cost) in [(2, 1, 1), (3, 0, 9), (3, 1, 1_000_000_000)] {
      size = 60 + rng.below(15)
      costs = numbers_below(size).map(_ => lowest_cost + rng.below(highest_cost - lowest_cost + 1))
      var sets = List.filled(count, List<Int>())
      for member in 1..size {
        for _ in 0..1 + Int(rng.below(10) == 0) { _ = sets[rng.below(count)].push_unique(member) }
      }

      job = "{count} of kind {kind.name} among {size}, with costs up to {highest_cost}"
      list_both_ways(job, kind, costs, [0], subset => match kind {
        :clash => not sets.any(clash => clash.all(member => subset.has(member)))
        :repair => sets.any(repair => not repair.any(member => subset.has(member)))
      })
    }
  }
}

// Whether some slot has lost two of its bookings. The clashes of this check are the repairs of
// `has_no_slot_twice`.
fn is_a_slot_short(subset: [Int], bookings: [Int]) -> Bool {
  bookings.any(slot => bookings.count(b => b == slot) - subset.count(b => b == slot) >= 2)
}

// Most bookings cost nothing, so countless explanations tie, even where none is free. By hand, the
// caller would just leave the dearest booking of each slot out of it.
fn mostly_free(edit rng: Rng) {
  for kind in Kind.all {
    for percent_dear in [0, 5, 25] {
      slots = numbers_below(40 + rng.below(10))
        .map(_ => List.filled(3 + rng.below(2), 0))
        .map(slot => slot.map(_ => if rng.below(100) < percent_dear {
          1 + rng.below(9)
        } else {
          0
        }))

      bookings = numbers_below(slots.size).flat_map(slot => List.filled(slots[slot].size, slot))
      search = RankedSearch.new(bookings, kind, slots.flat_map(costs => copy costs))
      job = "each {kind.name} of {bookings.size} bookings, with {percent_dear}% dear"
      listed = run(job, search, 20, twenty_seconds, subset => match kind {
        :clash => is_a_slot_short(subset, bookings)
        :repair => has_no_slot_twice(subset)
      })

      cheapest = slots.sum(costs => costs.sum() - (costs.max() else 0))
      members = numbers_below(slots.size).flat_map(slot => List.filled(slots[slot].size - 1, slot))
      confirm(job, Set.of(listed.map(found => found.positions)).size == 20)
      confirm(job, listed.all(found => found.cost == cheapest and found.members == members))
    }
  }
}

fn main() {
  var rng = random.new(1)
  long_lists(edit rng)
  fixing_late(edit rng)
  few_but_large(edit rng)
  mostly_free(edit rng)
}

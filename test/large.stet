// Runs large searches to their end, in both favors, and compares the counts with the known ones.
// Each is run by `next`, which is timed, and again by `next_within`.
import conflicts { Kind, Search }

data WrongCount {}

fn run(name: Str, size: Size, clashes: Int, repairs: Int, is_consistent: fn([Int]) -> Bool) {
  for favor in Kind.all {
    start = Clock.monotonic()
    var search = Search.new(List.filled_by(size, i => i), favor), counts = [0, 0]
    while search.next(is_consistent) is some(found) { counts[Int(found.kind)] += 1 }
    took = Clock.monotonic() - start
    Console.print("{name}, favor {favor.name}: {counts[0]} clashes, {counts[1]} repairs, {took}")
    if counts != [clashes, repairs] { fail WrongCount {} }
    if counts_within(500, size, favor, is_consistent) != counts { fail WrongCount {} }
  }
}

fn counts_within(steps: Size, size: Size, favor: Kind, check: fn([Int]) -> Bool) -> [Int; 2] {
  var search = Search.new(List.filled_by(size, i => i), favor), counts = [0, 0]
  loop {
    match search.next_within(steps, check) {
      :found(found) => counts[Int(found.kind)] += 1
      :paused => {}
      :finished => return counts
    }
  }
}

// The requirements come in pairs: 0 and 1, 2 and 3, and so on.
fn has_a_pair(subset: [Int]) -> Bool {
  for i in 1..subset.size {
    if subset[i - 1] / 2 == subset[i] / 2 { return true }
  }

  false
}

fn main() {
  run(
    "one pair in a million",
    1_000_000,
    1,
    2,
    subset => not (subset.has(7) and subset.has(900_001)),
  )
  run("one clash of 1,000", 1000, 1, 1000, subset => subset.size < 1000)
  run("1,000 that each fail", 1000, 1000, 1, subset => subset.is_empty())
  run("any two of 150", 150, 11_175, 150, subset => subset.size < 2)
  run("15 separate pairs", 30, 15, 32_768, subset => not has_a_pair(subset))
  run("any 10 of 18", 18, 43_758, 48_620, subset => subset.size < 10)
}

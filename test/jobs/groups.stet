// Thirty groups of requirements, whose clashes get smaller when one more requirement is fixed.
import conflicts { RankedSearch }
import ./runner { carry_on, confirm, costs_of, max_steps, numbers_below, run }

// The first three of each group of four clash. With the last requirement, 120, so do the first two
// and the last two.
fn suit_their_groups(requirements: [Int]) -> Bool {
  for first in 0..120 by 4 {
    has_first_two = requirements.has(first) and requirements.has(first + 1)
    has_last_two = requirements.has(first + 2) and requirements.has(first + 3)
    if has_first_two and requirements.has(first + 2) { return false }
    if requirements.has(120) and (has_first_two or has_last_two) { return false }
  }

  true
}

// A search that carried on with the clashes of three would be lost among the groups.
pub fn run_all() {
  var search = RankedSearch.new(numbers_below(121), :repair)
  first = carry_on("30 groups", edit search, 1, max_steps(4000), suit_their_groups)
  confirm("30 groups", costs_of(first) == [31])
  search.fix([120])
  confirm(
    "30 groups",
    costs_of(run("30 stricter groups", search, 1, max_steps(8000), suit_their_groups)) == [60],
  )
}

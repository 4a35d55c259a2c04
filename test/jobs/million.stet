// A million requirements, of which three clash.
import conflicts { Kind, RankedSearch }
import ./runner { carry_on, confirm, costs_of, max_steps, numbers_below, run }

fn leaves_one_out(subset: [Int]) -> Bool {
  not (subset.has(7) and subset.has(600_000) and subset.has(900_000))
}

fn a_million() {
  size = 1_000_000
  costs = List.filled_by(size, i => 1_000_000_000 - i)
  for kind in Kind.all {
    name = "each {kind.name} in a million"
    search = RankedSearch.new(numbers_below(size), kind, costs, fixed: numbers_below(500_000))
    listed = run(name, search, 9, max_steps(150), leaves_one_out)
    expected: List<Int> = if kind == :clash { [1_998_500_000] } else { [999_100_000, 999_400_000] }
    confirm(name, costs_of(listed) == expected)
  }
}

fn fixing_a_million() {
  size = 1_000_000
  var search = RankedSearch.new(numbers_below(size), :repair)
  first = carry_on("a million", edit search, 1, max_steps(150), leaves_one_out)
  confirm("a million", first.size == 1)
  spared = if first[0].members == [7] { 600_000 } else { 7 }
  search.fix(numbers_below(size).filter(i => i != spared and not first[0].members.has(i)))
  later = run("fixing all but two of a million", search, 9, max_steps(150), leaves_one_out)
  confirm("fixing all but two of a million", later is [found] and found.members == [spared])
}

pub fn run_all() {
  a_million()
  fixing_a_million()
}

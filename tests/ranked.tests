// Small ranked searches, and what they refuse.
import conflicts { Kind, RankedSearch }
import ./either { listed_twice }
import ./problems { suits_a_vegan }

fn listed(
  kind: Kind,
  costs: [Int]? = none,
  ceiling: i128? = none,
  fixed: [Int] = [],
) -> List<Text> {
  search = RankedSearch.new(["ham", "olives", "vegan", "cheese"], kind, costs, ceiling, fixed)
  listed_twice(:ranked(search), suits_a_vegan).map(found => {
    expect found.kind == kind
    "{found.members.join("+")} {found.positions} at {found.cost else panic("there's no cost")}"
  })
}

test "the cheapest come first" {
  expect listed(:repair, [2, 1, 5, 1]) == ["ham+cheese [0, 3] at 3", "vegan [2] at 5"]
  expect listed(:clash, [2, 1, 5, 1]) == ["vegan+cheese [2, 3] at 6", "ham+vegan [0, 2] at 7"]
}

test "with no costs, the smallest come first" {
  expect listed(:repair) == ["vegan [2] at 1", "ham+cheese [0, 3] at 2"]
}

test "a ceiling leaves out what costs more" {
  expect listed(:repair, [2, 1, 5, 1], 3) == ["ham+cheese [0, 3] at 3"]
  expect listed(:repair, [2, 1, 5, 1], 2) == []
  expect listed(:repair, [0, 0, 1, 0], 0) == ["ham+cheese [0, 3] at 0"]
}

test "a huge ceiling leaves out nothing" {
  most = i128.max_value()
  ceiling = each(i128(Int.max_value()), most / 5 - 1, most / 5, most / 5 + 1, most)
  expect listed(:repair, [2, 1, 5, 1], ceiling) == listed(:repair, [2, 1, 5, 1])
}

test "a member that costs 0 still has to be needed" {
  expect listed(:repair, [0, 0, 1, 0]) == ["ham+cheese [0, 3] at 0", "vegan [2] at 1"]
}

test "what's fixed is never blamed, dropped or charged for" {
  expect listed(:clash, fixed: [2]).sorted() == ["cheese [3] at 1", "ham [0] at 1"]
  expect listed(:repair, fixed: [2]) == ["ham+cheese [0, 3] at 2"]
  expect listed(each(Kind.all), [2, 1, 5, 1], fixed: [0]) == ["vegan [2] at 5"]
}

test "fixed requirements that can't hold give one empty clash and no repair" {
  expect listed(:clash, fixed: [0, 2]) == [" [] at 0"]
  expect listed(:repair, fixed: [0, 2]) == []
}

test "the sum of large costs is exact" {
  var search = RankedSearch.new([1, 2, 3, 4, 5], :repair, List.filled(5, 1_000_000_000))
  found = search.next(subset => subset.is_empty()) else panic("there's no repair")
  expect found.members == [1, 2, 3, 4, 5] and found.cost == 5_000_000_000
  expect search.next(subset => subset.is_empty()) is none
}

test "a cost that's out of range is refused, even that of a fixed requirement" {
  cost = each(-1, 1_000_000_001, Int.min_value(), Int.max_value())
  expect listed(:repair, [1, cost, 1, 1]) fails :cost_out_of_range_at(1)
  expect listed(:repair, [1, 1, 1, cost], fixed: [3]) fails :cost_out_of_range_at(3)
}

test "so are too few costs or too many" {
  count: Size = each(0, 3, 5)
  expect listed(:repair, List.filled(count, 1)) fails :wrong_number_of_costs(count)
}

expect listed(:repair, ceiling: -1) fails :negative_ceiling(-1)
expect listed(:repair, fixed: [4]) fails :no_such_position(4)
expect listed(:repair, fixed: [-1]) fails :no_such_position(-1)

test "of several things that are wrong, it refuses the ceiling, then the costs, then the marks" {
  three: List<Int> = [0, 1, 2]
  expect RankedSearch.new(three, :repair, [-1, -2], -1, [7, 5]) fails :negative_ceiling(-1)
  expect RankedSearch.new(three, :repair, [-1, -2], 0, [7, 5]) fails :wrong_number_of_costs(2)
  expect RankedSearch.new(three, :repair, [1, -1, -2], 0, [7, 5]) fails :cost_out_of_range_at(1)
  expect RankedSearch.new(three, :repair, [1, 1, 1], 0, [7, 5]) fails :no_such_position(7)

  var search = RankedSearch.new(three, :clash)
  expect search.fix([7]) fails :search_is_for_clashes
}

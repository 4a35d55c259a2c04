// Small searches for repairs in which more is fixed partway through.
import conflicts { Kind, RankedSearch }
import ./problems { suits_a_vegan }

const ham = 0
const olives = 1
const vegan = 2
const cheese = 3

fn meal(
  kind: Kind = :repair,
  costs: [Int]? = [2, 1, 5, 1],
  ceiling: i128? = none,
  fixed: [Int] = [],
) -> RankedSearch<Text> {
  RankedSearch<Text>.new(["ham", "olives", "vegan", "cheese"], kind, costs, ceiling, fixed)
}

fn next(edit search: RankedSearch<Text>) -> Text? {
  found = try search.next(suits_a_vegan)
  "{found.members.join("+")} {found.positions} at {found.cost}"
}

fn rest(take search: RankedSearch<Text>) -> List<Text> {
  var lines = List<Text>()
  while next(edit search) is some(line) { lines.push(line) }

  lines
}

test "the search goes on with the repairs that keep what's fixed" {
  var search = meal()
  expect next(edit search) == "ham+cheese [0, 3] at 3"
  search.fix([cheese])
  expect rest(search) == ["vegan [2] at 5"]
}

test "the ceiling stays" {
  var search = meal(ceiling: 4)
  expect next(edit search) == "ham+cheese [0, 3] at 3"
  search.fix([cheese])
  expect rest(search) == []
}

test "a requirement can be fixed twice" {
  var search = meal(costs: none)
  expect next(edit search) == "vegan [2] at 1"
  search.fix([vegan])
  search.fix([vegan])
  expect rest(search) == ["ham+cheese [0, 3] at 2"]
}

test "fixing doesn't affect a copy" {
  original = meal()
  var other = copy original
  other.fix([vegan])
  expect rest(other) == ["ham+cheese [0, 3] at 3"]
  expect rest(original) == ["ham+cheese [0, 3] at 3", "vegan [2] at 5"]
}

test "it adds to what was fixed from the start" {
  var search = meal(fixed: [ham])
  search.fix([vegan])
  expect rest(search) == []
}

test "one bad position has the whole request refused" {
  var search = meal()
  bad = each(4, -1, Int.min_value(), Int.max_value())
  expect search.fix([ham, bad]) fails :no_such_position(bad)
  expect rest(search) == ["ham+cheese [0, 3] at 3", "vegan [2] at 5"]
}

test "a search for clashes refuses every request" {
  var search = meal(:clash)
  expect search.fix([vegan]) fails :search_is_for_clashes
  expect search.fix([]) fails :search_is_for_clashes
  expect rest(search) == ["vegan+cheese [2, 3] at 6", "ham+vegan [0, 2] at 7"]
}

test "a repair that keeps what's fixed isn't shown again, even if it ties with the next" {
  var search = meal(costs: [2, 1, each(3, 5), 1])
  first = next(edit search) else panic("there's no repair")
  expected = rest(search)
  search.fix([olives])
  expect rest(search) == expected and expected.size == 1 and expected[0] != first
}

test "a search that has finished stays finished, and still refuses a bad position" {
  var search = meal()
  while next(edit search) is not none {}

  search.fix([olives])
  expect search.fix([4]) fails :no_such_position(4)
  expect search.next_within(0, _ => panic("it was checked")) is :finished
  expect search.next(_ => panic("it was checked")) is none
}

test "equal requirements each have their own cost, and are fixed one at a time" {
  order: List<Text> = ["ham", "vegan", "ham"]
  expect rest(RankedSearch.new(order, :clash, [4, 9, 1]))
    == ["vegan+ham [1, 2] at 10", "ham+vegan [0, 1] at 13"]

  var search = RankedSearch.new(order, :repair, [4, 9, 1])
  expect rest(search) == ["ham+ham [0, 2] at 5", "vegan [1] at 9"]
  search.fix([2])
  expect next(edit search) == "vegan [1] at 9"
  expect next(edit search) is none
  expect search.requirements == ["ham", "vegan", "ham"]
}

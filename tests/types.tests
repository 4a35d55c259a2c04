import conflicts { Explanation, Kind, Progress, RankedExplanation, RankedSearch, Search }

test "the lines of a text can be the requirements" {
  order: Text = "ham\nolives\nvegan"
  var search = Search.new(order.lines())
  found = search.next(lines => not (lines.has("ham") and lines.has("vegan")))
  expect found?.members == ["ham", "vegan"]
}

// This only compiles while no call or type of the package asks more of T than Copy, and while the
// explanations can outlive their search.
fn list_all<T: Copy>(
  take requirements: List<T>,
  favor: Kind,
  is_consistent: fn([T]) -> Bool,
) -> List<Explanation<T>> {
  var search = Search.new(requirements, favor), explanations = List<Explanation<T>>()
  while search.next(is_consistent) is some(found) {
    explanations.push(found)
    progress: Progress<T> = search.next_within(3, is_consistent)
    if progress is :found(another) { explanations.push(another) }
  }

  explanations
}

fn expect_the_same_as_for_numbers<T: Copy>(requirements: [T], favor: Kind, cost_of: fn(T) -> Int) {
  expected = list_all(requirements.map(cost_of), favor, costs => costs.sum() <= 300)
  listed = list_all(copy requirements, favor, subset => subset.sum(cost_of) <= 300)
  expect expected == listed.map(found => Explanation {
    kind: found.kind,
    members: found.members.map(cost_of),
    positions: found.positions,
  })
}

type Costs = List<u8> where it.size <= 8
data Pin { name: Str }
unique type Ticket { cost: Int }

test "any type gets the explanations that numbers do" (costs: Costs, favor: Kind) {
  names = costs.map(cost => "x".repeat(cost))
  expect_the_same_as_for_numbers(names, favor, name => name.size)

  var pins = List<Pin>(), slices = List<[u8]>()
  for name in names {
    pins.push(Pin { name })
    slices.push(name.bytes)
  }

  expect_the_same_as_for_numbers(pins, favor, pin => pin.name.size)
  expect_the_same_as_for_numbers(slices, favor, slice => slice.size)

  // A value that can't be copied can still be lent.
  tickets = costs.map(cost => Ticket { cost })
  var lent = List<read Ticket>()
  for ticket in tickets { lent.push(ticket) }
  expect_the_same_as_for_numbers(lent, favor, ticket => ticket.cost)
}

// Like `list_all`, this only compiles while nothing asks more of T than Copy.
fn cheapest_repair<T: Copy>(
  take requirements: List<T>,
  is_consistent: fn([T]) -> Bool,
) -> RankedExplanation<T>? {
  var search = RankedSearch.new(requirements, :repair, fixed: [0])
  search.next(is_consistent)
}

test "borrowed requirements can be fixed and ranked" {
  order: Text = "ham\nvegan"
  expect cheapest_repair(order.lines(), lines => lines.size < 2)?.members == ["vegan"]

  var search = Search.with_fixed(order.lines(), [1])
  expect search.next(lines => lines.size < 2)?.members == ["ham"]

  tickets = [Ticket { cost: 200 }, Ticket { cost: 50 }, Ticket { cost: 150 }]
  var lent = List<read Ticket>()
  for ticket in tickets { lent.push(ticket) }
  expect cheapest_repair(lent, subset => subset.sum(ticket => ticket.cost) <= 300)?.positions == [2]
}

// This too only compiles while nothing asks more of T than Copy.
fn repair_after_a_veto<T: Copy>(
  take requirements: List<T>,
  is_consistent: fn([T]) -> Bool,
) -> RankedExplanation<T>? {
  var search = RankedSearch.new(requirements, :repair, [1, 2])
  search.fix((try search.next(is_consistent)).positions)
  search.next(is_consistent)
}

test "borrowed requirements can be fixed partway through" {
  order: Text = "ham\nvegan"
  expect repair_after_a_veto(order.lines(), lines => lines.size < 2)?.members == ["vegan"]
}

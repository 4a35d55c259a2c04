import ./masks { Mask, elements, minimal_hitting_sets }

// Runs to the end. A proposal that misses some sets of the family is rejected with the first.
fn hitting_sets(weights: List<Weight>, limit: i128, family: [List<Size>]) -> List<List<Size>> {
  var frontier = Frontier.new(weights, limit), accepted = List<List<Size>>()
  loop {
    match frontier.state {
      :moving => frontier.advance()
      :finished => return accepted
      :proposing => {
        proposal = frontier.proposal()
        if family.first_where(set => not set.any(e => proposal.has(e))) is some(missed) {
          frontier.reject(missed)
        } else {
          accepted.push(frontier.accept())
        }
      }
    }
  }
}

expect hitting_sets([1, 1], 0, []) == [[]]
expect hitting_sets([1, 1], 9, [[]]) == []
expect hitting_sets([1, 3, 1], 9, [[0, 1], [1, 2]]) == [[0, 2], [1]]
expect hitting_sets([1, 3, 1], 2, [[0, 1], [1, 2]]) == [[0, 2]]

test "a parked branch comes back when a later set needs it" {
  // Choosing 1 makes 0 needless, until the last set is learned.
  family: List<List<Size>> = [[0, 1], [1, 2], [3, 4], [0, 4]]
  expect hitting_sets([1, 5, 20, 40, 10], 99, family) == [[1, 4], [0, 2, 4], [0, 1, 3], [0, 2, 3]]
}

fn weight_of(set: [Size], weights: [u8]) -> Int { set.sum(element => Int(weights[element])) }

test "it accepts each minimal hitting set within the limit once, lightest first" (
  family: List<Mask>,
  weights: [u8; 7],
  limit: u16,
) {
  expected = minimal_hitting_sets(family).filter(set => weight_of(set, weights) <= limit)
  accepted = hitting_sets(weights.map(w => Weight(w)), limit, family.map(set => elements(set)))
  expect accepted.sorted() == expected.sorted()
  expect accepted.map(set => weight_of(set, weights)).is_sorted()
}

// Runs to the end. A proposal that misses some sets of the family is rejected with the first.
fn hitting_sets(weights: List<Weight>, limit: i128, family: [List<Size>]) -> List<List<Size>> {
  var frontier = Frontier.new(weights, limit), accepted = List<List<Size>>()
  loop {
    match frontier.state {
      :moving => frontier.advance()
      :finished => return accepted
      :proposing => {
        proposal = frontier.proposal()
        if family.first_where(set => not set.any(e => proposal.has(e))) is some(missed) {
          frontier.reject(missed)
        } else {
          accepted.push(frontier.accept())
        }
      }
    }
  }
}

expect hitting_sets([1, 1], 0, []) == [[]]
expect hitting_sets([1, 1], 9, [[]]) == []
expect hitting_sets([1, 3, 1], 9, [[0, 1], [1, 2]]) == [[0, 2], [1]]
expect hitting_sets([1, 3, 1], 2, [[0, 1], [1, 2]]) == [[0, 2]]

test "a parked branch comes back when a later set needs it" {
  // Choosing 1 makes 0 needless, until the last set is learned.
  family: List<List<Size>> = [[0, 1], [1, 2], [3, 4], [0, 4]]
  expect hitting_sets([1, 5, 20, 40, 10], 99, family) == [[1, 4], [0, 2, 4], [0, 1, 3], [0, 2, 3]]
}

// A set of the numbers below 7, with a bit for each.
type Mask = Int where 0 <= it < 128

fn elements(mask: Int) -> List<Size> {
  List.filled_by(7, i => Size(i)).filter(i => (mask >> i) & 1 == 1)
}

fn weight_of(set: [Size], weights: [u8]) -> Int { set.sum(element => Int(weights[element])) }

test "it accepts each minimal hitting set within the limit once, lightest first" (
  family: List<Mask>,
  weights: [u8; 7],
  limit: u16,
) {
  hitting = List.filled_by(128, mask => mask).filter(mask => family.all(set => set & mask != 0))
  minimal =
    hitting.filter(mask => not hitting.any(other => other != mask and other & mask == other))
  expected = minimal.map(elements).filter(set => weight_of(set, weights) <= limit)
  accepted = hitting_sets(weights.map(w => Weight(w)), limit, family.map(set => elements(set)))
  expect accepted.sorted() == expected.sorted()
  expect accepted.map(set => weight_of(set, weights)).is_sorted()
}

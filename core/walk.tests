import ./masks { Mask, elements, minimal_hitting_sets }

// Walks to the end. A proposal that misses some sets of the family is rejected with the first.
fn hitting_sets(size: Size, family: [List<Size>]) -> List<List<Size>> {
  var walk = Walk.new(size), accepted = List<List<Size>>()
  loop {
    match walk.state {
      :moving => walk.advance()
      :finished => return accepted.sorted()
      :proposing => {
        proposal = walk.proposal()
        if family.first_where(set => not set.any(e => proposal.has(e))) is some(missed) {
          walk.reject(missed)
        } else {
          accepted.push(walk.accept())
        }
      }
    }
  }
}

expect hitting_sets(3, []) == [[]]
expect hitting_sets(3, [[]]) == []
expect hitting_sets(3, [[0, 1], [1, 2]]) == [[0, 2], [1]]
expect hitting_sets(3, [[0, 1], [1, 2], [0, 2]]) == [[0, 1], [0, 2], [1, 2]]

test "it accepts each minimal hitting set once, and nothing else" (family: List<Mask>) {
  expect hitting_sets(7, family.map(set => elements(set))) == minimal_hitting_sets(family).sorted()
}

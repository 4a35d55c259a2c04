// Walks to the end. A proposal that misses some sets of the family is rejected with the first.
fn hitting_sets(size: Size, family: [List<Size>]) -> List<List<Size>> {
  var walk = Walk.new(size), accepted = List<List<Size>>()
  loop {
    match walk.state {
      :moving => walk.advance()
      :finished => return accepted.sorted()
      :proposing => {
        proposal = walk.proposal()
        if family.first_where(set => not set.any(e => proposal.has(e))) is some(missed) {
          walk.reject(missed)
        } else {
          accepted.push(walk.accept())
        }
      }
    }
  }
}

expect hitting_sets(3, []) == [[]]
expect hitting_sets(3, [[]]) == []
expect hitting_sets(3, [[0, 1], [1, 2]]) == [[0, 2], [1]]
expect hitting_sets(3, [[0, 1], [1, 2], [0, 2]]) == [[0, 1], [0, 2], [1, 2]]

// A set of the numbers below 7, with a bit for each.
type Mask = Int where 0 <= it < 128

fn elements(mask: Int) -> List<Size> {
  List.filled_by(7, i => Size(i)).filter(i => (mask >> i) & 1 == 1)
}

test "it accepts each minimal hitting set once, and nothing else" (family: List<Mask>) {
  hitting = List.filled_by(128, mask => mask).filter(mask => family.all(set => set & mask != 0))
  minimal =
    hitting.filter(mask => not hitting.any(other => other != mask and other & mask == other))
  expect hitting_sets(7, family.map(set => elements(set))) == minimal.map(elements).sorted()
}

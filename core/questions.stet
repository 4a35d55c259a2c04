// Turns a search's question, "does this set explain?", into the subset that the check gets.

import ./meaning { Kind }
import ./sets { is_ascending, is_below }

// The positions to check, in ascending order, to learn whether a set is a clash or a repair. The
// set has none of the fixed positions, and the result has them all.
pub fn subset_to_check(kind: Kind, take set: List<Size>, fixed: [Size], size: Size) -> List<Size> {
  positions = match kind {
    :clash => {
      set.extend(fixed)
      if not set.is_sorted() { set.sort() }
      set
    }
    :repair => all_but(set, size)
  }

  confirm_below(positions, size)
  positions
}

// The claims show that this test never fails. It's here because `Search` is generic, so its indexes
// can only be proved for every type of requirement by a fact that's as plain as this one.
pub inline fn confirm_below(positions: [Size], size: Size) {
  if not positions.all(position => position < size) { never }
}

// The other positions below `size`, in ascending order.
pub fn all_but(positions: [Size], size: Size) -> List<Size> {
  proved require is_below(positions, size)
  claim is_ascending(result) and result.size <= size
  claim every x in result { x < size and not positions.has(x) }
  claim every x in 0..size { positions.has(x) or result.has(x) }

  var is_left_out = List.filled(size, false)
  for position in positions {
    invariant every x, flag in is_left_out {
      if flag { positions.has(x) }
    }

    is_left_out[position] = true
  }

  var others = List<Size>()
  for position in 0..size {
    if not is_left_out[position] { others.push(position) }
  }

  others
}

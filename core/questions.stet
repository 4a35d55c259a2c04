// Turns a search's question, "does this set explain?", into the subset that the check gets.

import ./meaning { Check, Kind, kinds_are_dual, subsets_are_allowed }
import ./sets { have_same_members, is_ascending, is_below, is_distinct, is_subset, meets }

// The positions to check, in ascending order, to learn whether a set is a clash or a repair. The
// set has none of the fixed positions, and the result has them all.
pub fn subset_to_check(kind: Kind, take set: List<Size>, fixed: [Size], size: Size) -> List<Size> {
  proved require is_distinct(set) and is_below(set, size)
  proved require is_distinct(fixed) and is_below(fixed, size) and not meets(set, fixed)
  claim is_ascending(result) and is_below(result, size) and is_subset(fixed, result)
  claim every check: Check {
    if check.size == size and have_same_members(check.fixed, fixed) {
      check.allows(result) == (check.explains(kind, old set) == (kind == :repair))
    }
  }

  positions = match kind {
    :clash => {
      set.extend(fixed)
      in_order(set, size)
    }
    :repair => all_but(set, [], size)
  }

  prove every x in fixed { positions.has(x) }
  prove every check: Check {
    if check.size == size and have_same_members(check.fixed, fixed) {
      check.allows(positions) == (check.explains(kind, old set) == (kind == :repair))
    }
  } by {
    if kind == :repair { kinds_are_dual(check, :repair, old set, positions) }
  }

  positions
}

// Puts positions in ascending order. If there are many, this is much faster than sorting them.
fn in_order(take positions: List<Size>, size: Size) -> List<Size> {
  proved require is_distinct(positions) and is_below(positions, size)
  claim is_ascending(result) and have_same_members(result, old positions)

  if positions.is_sorted() { return positions }
  if positions.size < size / 32 { return positions.sorted() }
  var is_member = List.filled(size, false)
  mark(edit is_member, positions)
  positions.grow_to(size, 0)

  // Each position is written, and then kept or not, since an `if` here is hard to predict.
  var count: Size = 0
  for position, is_kept in is_member {
    invariant is_ascending(positions[..count])
    invariant every x in positions[..count] { x < position and is_member[x] }
    invariant every x in 0..position { not is_member[x] or positions[..count].has(x) }

    positions[count] = position
    count += Int(is_kept)
  }

  positions.truncate(count)
  positions
}

// The claims show that this test never fails. It's here because the searches are generic, so their
// indexes can only be proved for every type of requirement by a fact that's as plain as this one.
pub fn confirm_below(positions: [Size], size: Size) {
  proved require is_below(positions, size)
  claim positions.all(position => position < size)

  if not positions.all(position => position < size) { never }
}

// The positions below `size` that are in neither list, in ascending order.
pub fn all_but(positions: [Size], more: [Size], size: Size) -> List<Size> {
  proved require is_below(positions, size) and is_below(more, size)
  claim is_ascending(result) and result.size <= size
  claim every x in result { x < size and not positions.has(x) and not more.has(x) }
  claim every x in 0..size { positions.has(x) or more.has(x) or result.has(x) }

  var is_left_out = List.filled(size, false)
  mark(edit is_left_out, positions)
  mark(edit is_left_out, more)

  var others = List<Size>()
  for position in 0..size {
    if not is_left_out[position] { others.push(position) }
  }

  others
}

fn mark(edit flags: List<Bool>, positions: [Size]) {
  proved require is_below(positions, flags.size)
  claim flags.size == old flags.size
  claim every x, flag in flags { flag == ((old flags)[x] or positions.has(x)) }

  for position in positions { flags[position] = true }
}

// Small sets for the core's tests, as numbers with a bit for each element. It uses nothing of the
// package's.

// A set of the numbers below 7.
pub type Mask = Int where 0 <= it < 128

pub fn elements(mask: Int) -> List<Size> {
  List.filled_by(8, i => Size(i)).filter(i => (mask >> i) & 1 == 1)
}

// It finds them by trying every set.
pub fn minimal_hitting_sets(family: [Mask]) -> List<List<Size>> {
  hitting = List.filled_by(128, mask => mask).filter(mask => family.all(set => set & mask != 0))
  hitting
    .filter(mask => not hitting.any(other => other != mask and other & mask == other))
    .map(elements)
}

// What the walk and the frontier have in common. Each lists the minimal hitting sets of a family of
// sets that's only learned along the way. A hitting set has an element of every set in the family.

import ./sets { is_below, is_distinct, is_subset, meets }

pub type State =
  // Its caller has to accept the proposal, or reject it with a set that it misses.
  | proposing
  // Its caller has to advance it.
  | moving
  | finished

// The frontier lists the lightest first.
pub type Weight = i128 where 0 <= it <= 1 << 78

pub spec fn is_family(family: [List<Size>], size: Int) -> Bool {
  every set in family { is_distinct(set) and is_below(set, size) }
}

pub spec fn hits_all(set: [Int], family: [List<Size>]) -> Bool {
  every other in family { meets(set, other) }
}

// Whether a set is a hitting set that has none of the accepted ones inside it.
pub spec fn is_new(set: [Int], family: [List<Size>], accepted: [List<Size>]) -> Bool {
  hits_all(set, family) and every other in accepted { not is_subset(other, set) }
}

pub spec fn weigh(set: [Int], weights: [Weight]) -> Int {
  claim result >= 0

  set.sum(element => weight_at(element, weights))
}

pub spec fn weight_at(element: Int, weights: [Weight]) -> Int { weights.get(element) else 0 }

// What clashes and repairs are. The claims are written in terms of `Check`, which the search never
// uses.

import ./sets { complement, is_ascending, is_below, is_subset, meets, minus }

pub type Kind = clash | repair

pub fn Kind.other(self) -> Kind {
  if self == :clash { :repair } else { :clash }
}

// A monotone check on the positions below `size`. It allows a subset unless that has all of some
// forbidden set. Every monotone check is one of these, since it can forbid each set that it
// refuses.
pub data Check { size: Size, forbidden: List<List<Size>>, fixed: List<Size> = [] }

// Whether a subset can hold together with the fixed positions.
pub spec fn Check.allows(self, subset: [Int]) -> Bool {
  opaque
  every set in @forbidden { not is_subset(set, subset + @fixed) }
}

// Whether a set is a clash or a repair, though it may not be a minimal one.
pub spec fn Check.explains(self, kind: Kind, set: [Int]) -> Bool {
  opaque
  match kind {
    :clash => not @allows(set)
    :repair => @allows(complement(set, @size))
  }
}

// Whether it's one that has no needless member.
pub spec fn Check.explains_minimally(self, kind: Kind, set: [Int]) -> Bool {
  @explains(kind, set) and every member in set { not @explains(kind, minus(set, member)) }
}

// Whether it's the other check with the same positions fixed, and perhaps more.
pub spec fn Check.extends(self, other: Check) -> Bool {
  @size == other.size
    and @forbidden == other.forbidden
    and is_subset(other.fixed, @fixed)
    and is_below(@fixed, @size)
}

// What a set of positions costs.
pub spec fn price(set: [Int], costs: [Int]) -> Int {
  set.sum(position => costs.get(position) else 0)
}

pub spec fn is_within(cost: Int, ceiling: i128?) -> Bool {
  ceiling is not some(most) or cost <= most
}

pub proof fn subsets_are_allowed(check: Check, small: [Int], large: [Int]) {
  require every x in small { large.has(x) or check.fixed.has(x) }
  claim if check.allows(large) { check.allows(small) }
}

pub proof fn supersets_explain(check: Check, kind: Kind, small: [Int], large: [Int]) {
  about check.explains(kind, small), check.explains(kind, large)
  claim if is_subset(small, large) and check.explains(kind, small) { check.explains(kind, large) }

  if is_subset(small, large) {
    subsets_are_allowed(check, complement(large, check.size), complement(small, check.size))
  }
}

// A set is one kind of explanation just when the rest aren't the other kind.
pub proof fn kinds_are_dual(check: Check, kind: Kind, set: [Int], rest: [Int]) {
  require is_below(set, check.size) and is_below(rest, check.size)
  require every x in 0..check.size { check.fixed.has(x) or set.has(x) != rest.has(x) }
  claim check.explains(kind, set) != check.explains(kind.other(), rest)
  claim check.explains(:repair, set) == check.allows(rest)

  subsets_are_allowed(check, rest, complement(set, check.size))
  subsets_are_allowed(check, complement(set, check.size), rest)
  subsets_are_allowed(check, set, complement(rest, check.size))
}

pub proof fn opposite_kinds_meet(check: Check, kind: Kind, set: [Int], opposite: [Int]) {
  require is_below(set, check.size) and is_below(opposite, check.size)
  claim if check.explains(kind, set) and check.explains(kind.other(), opposite) {
    meets(opposite, set)
  }

  // Otherwise the clash would be among what the repair leaves.
  if not meets(opposite, set) {
    match kind {
      :clash => subsets_are_allowed(check, set, complement(opposite, check.size))
      :repair => subsets_are_allowed(check, opposite, complement(set, check.size))
    }
  }
}

// Fixing more rules out the minimal repairs that drop any of it, and makes no new ones.
pub proof fn fixing_filters_repairs(check: Check, stricter: Check, set: [Size]) {
  require stricter.extends(check)
  claim stricter.explains_minimally(:repair, set)
    == (check.explains_minimally(:repair, set) and not meets(set, stricter.fixed))

  if meets(set, stricter.fixed) {
    // A member that's fixed is needless.
    prove every member in set {
      if stricter.fixed.has(member) and stricter.explains(:repair, set) {
        stricter.explains(:repair, minus(set, member))
      }
    } by {
      subsets_are_allowed(
        stricter,
        complement(minus(set, member), check.size),
        complement(set, check.size),
      )
    }
  } else {
    // The two checks agree on the set, and on each set that's one member smaller.
    fixing_spares_repairs(check, stricter, set)
    prove every member in set {
      stricter.explains(:repair, minus(set, member)) == check.explains(:repair, minus(set, member))
    } by {
      fixing_spares_repairs(check, stricter, minus(set, member))
    }
  }
}

proof fn fixing_spares_repairs(check: Check, stricter: Check, set: [Int]) {
  require stricter.extends(check) and not meets(set, stricter.fixed)
  claim stricter.explains(:repair, set) == check.explains(:repair, set)

  rest = complement(set, check.size)
  prove is_subset(stricter.fixed, rest)
}

// A minimal explanation has no other of its kind inside it.
pub proof fn nothing_is_smaller(check: Check, kind: Kind, small: [Int], large: [Int]) {
  require is_ascending(large) and check.explains_minimally(kind, large)
  claim if is_ascending(small) and is_subset(small, large) and check.explains(kind, small) {
    small == large
  }

  if is_ascending(small) and is_subset(small, large) and check.explains(kind, small) {
    same_members_sorted(small, large, (a, b) => a < b)
  }
}

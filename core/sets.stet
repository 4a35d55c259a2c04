// Words for claims about sets of positions, which are kept as lists. None of this is compiled.

pub spec fn is_subset(a: [Int], b: [Int]) -> Bool {
  every x in a { b.has(x) }
}

pub spec fn have_same_members(a: [Int], b: [Int]) -> Bool { is_subset(a, b) and is_subset(b, a) }

// Whether two sets share a member.
pub spec fn meets(a: [Int], b: [Int]) -> Bool {
  any x in a { b.has(x) }
}

pub spec fn is_distinct(elements: [Int]) -> Bool {
  every j in 0..elements.size {
    every i in 0..j { elements[i] != elements[j] }
  }
}

pub spec fn is_ascending(set: [Int]) -> Bool {
  every j in 0..set.size {
    every i in 0..j { set[i] < set[j] }
  }
}

pub spec fn is_below(set: [Int], size: Int) -> Bool {
  every x in set { 0 <= x < size }
}

pub spec fn minus(set: [Int], member: Int) -> [Int] {
  claim every x in result { set.has(x) and x != member }
  claim every x in set { x == member or result.has(x) }
  claim result.size <= set.size

  set.filter(x => x != member)
}

// The numbers below `size` that aren't in the set.
pub spec fn complement(set: [Int], size: Int) -> [Int] {
  claim every x in result { 0 <= x < size and not set.has(x) }
  claim every x in 0..size { set.has(x) or result.has(x) }
  claim result.size <= max(size, 0)

  range_list(0, size).filter(x => not set.has(x))
}

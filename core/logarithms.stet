// Words for claims about how many checks are made. None of this is compiled.

// log2 of a number, rounded up.
pub spec fn log2_up(number: Int) -> Int {
  decreases max(number, 0)
  claim result >= 0

  if number <= 1 { 0 } else { 1 + log2_up((number + 1) / 2) }
}

// log2 of a number, rounded down.
pub spec fn log2_down(number: Int) -> Int {
  decreases max(number, 0)
  claim result >= 0

  if number <= 1 { 0 } else { 1 + log2_down(number / 2) }
}

pub proof fn logarithms_never_fall(small: Int, large: Int) {
  decreases max(large, 0)
  claim if small <= large {
    log2_up(small) <= log2_up(large) and log2_down(small) <= log2_down(large)
  }

  if 1 < small <= large {
    logarithms_never_fall((small + 1) / 2, (large + 1) / 2)
    logarithms_never_fall(small / 2, large / 2)
  }
}

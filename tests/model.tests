// The spec, done by trying every subset. It uses nothing of the package's. A subset is a number
// with a bit for each requirement.

pub data Listing { clashes: List<Int>, repairs: List<Int> }

pub fn numbers_below(size: Size) -> List<Int> { List.filled_by(size, i => i) }

pub fn mask_of(members: [Int]) -> Int { members.sum(member => 1 << member) }

pub fn members_of(mask: Int, size: Size) -> List<Int> {
  numbers_below(size).filter(i => (mask >> i) & 1 == 1)
}

pub fn by_trying_every_subset(
  size: Size,
  is_consistent: fn(Int) -> Bool,
  fixed: Int = 0,
) -> Listing {
  everything = (1 << size) - 1
  var listing = Listing { clashes: [], repairs: [] }
  for subset in 0..=everything {
    if subset & fixed != 0 { continue }
    bits = numbers_below(size).map(i => 1 << i).filter(bit => subset & bit != 0)
    together = subset + fixed
    if not is_consistent(together) and bits.all(bit => is_consistent(together - bit)) {
      listing.clashes.push(subset)
    }

    rest = everything - subset
    if is_consistent(rest) and bits.all(bit => not is_consistent(rest + bit)) {
      listing.repairs.push(subset)
    }
  }

  listing
}

// Every monotone check on so many requirements, as a table with an answer for each subset.
pub fn monotone_tables(size: Size) -> List<List<Bool>> {
  if size == 0 { return [[false], [true]] }
  smaller = monotone_tables(size - 1)
  var tables = List<List<Bool>>()
  for without_last in smaller {
    for with_last in smaller {
      is_monotone = numbers_below(with_last.size).all(s => without_last[s] or not with_last[s])
      if is_monotone { tables.push(without_last + with_last) }
    }
  }

  tables
}

// These are the Dedekind numbers.
expect numbers_below(6).map(size => monotone_tables(size).size) == [2, 3, 6, 20, 168, 7581]

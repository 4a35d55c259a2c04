// Tells which explanations a ranked search has shown, since it may come to one again. They're shown
// cheapest first, so it only has to store those that tie with the latest.

import ./packing { pack, packed, packing_loses_nothing }
import ./sets { is_ascending }

// A listing can have millions of ties, so they're packed.
pub type History { pub readonly highest_cost: i128 = 0, ties: Set<List<u8>> = Set() }

// Whether an explanation is still to be shown.
pub spec fn History.lets_through(self, set: List<Size>, cost: Int) -> Bool {
  cost > @highest_cost or (cost == @highest_cost and not @has_tie(set))
}

pub spec fn History.has_tie(self, set: List<Size>) -> Bool {
  any tie in @ties { tie == packed(set) }
}

pub fn History.new() -> History {
  claim result.highest_cost == 0 and every set: List<Size> { not result.has_tie(set) }

  History {}
}

// Notes that an explanation is being shown, or returns false if it has been already.
pub fn History.add(edit self, set: List<Size>, cost: i128) -> Bool {
  proved require is_ascending(set)
  claim result == (old self).lets_through(set, cost)
  claim @highest_cost == max(old @highest_cost, cost)
  claim every other: List<Size> {
    if is_ascending(other) {
      @has_tie(other)
        == ((cost == @highest_cost and other == set)
          or (@highest_cost == old @highest_cost and (old self).has_tie(other)))
    }
  }

  prove every other: List<Size> {
    if is_ascending(other) and packed(other) == packed(set) { other == set }
  } by {
    // The same bytes unpack to this set,
    packing_loses_nothing(set)

    // and to the other.
    packing_loses_nothing(other)
  }

  if cost > @highest_cost {
    @highest_cost = cost
    @ties = Set()
  }

  cost == @highest_cost and @ties.put(pack(set))
}

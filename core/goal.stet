// What a ranked search is looking for, and what it means to list that cheapest first.

import ./meaning { Check, Kind, is_within, price }
import ./sets { have_same_members, is_ascending, is_below, meets }

pub type Cost = Int where 0 <= it <= 1_000_000_000

pub data Goal { kind: Kind, costs: List<Cost>, ceiling: i128?, fixed: List<Size> }

pub fn total_cost(positions: [Size], costs: [Cost]) -> i128 {
  require positions.all(position => position < costs.size)
  claim result == price(positions, costs)

  var total: i128 = 0
  for position in positions { total += costs[position] }

  total
}

pub spec fn Goal.is_valid(self) -> Bool {
  is_ascending(@fixed) and is_below(@fixed, @costs.size) and is_within(0, @ceiling)
}

// Whether the check is on as many requirements, with the same ones fixed.
pub spec fn Goal.matches(self, check: Check) -> Bool {
  check.size == @costs.size and have_same_members(check.fixed, @fixed)
}

// What has to be true of anything that's shown, whatever the check says.
pub spec fn Goal.admits(self, set: [Size]) -> Bool {
  is_ascending(set)
    and is_below(set, @costs.size)
    and not meets(set, @fixed)
    and is_within(price(set, @costs), @ceiling)
}

// Whether a set is a minimal explanation of the right kind, and is within the ceiling.
pub spec fn Goal.wants(self, check: Check, set: [Size]) -> Bool {
  set.size <= Size.max_items()
    and is_ascending(set)
    and is_below(set, @costs.size)
    and is_within(price(set, @costs), @ceiling)
    and check.explains_minimally(@kind, set)
}

// Whether all these sets are minimal explanations, and none that's wanted is cheaper than one of
// them and left out.
pub spec fn Goal.starts_with(self, check: Check, sets: [List<Size>]) -> Bool {
  (every set in sets { check.explains_minimally(@kind, set) }) and every other: List<Size> {
    if @wants(check, other) and not sets.has(other) {
      every set in sets { price(set, @costs) <= price(other, @costs) }
    }
  }
}

pub spec fn Goal.is_met_by(self, check: Check, sets: [List<Size>]) -> Bool {
  every set: List<Size> {
    if @wants(check, set) { sets.has(set) }
  }
}

// Tells which explanations have been shown, after a ranked search has started again. It doesn't
// store them, so it costs a search that never starts again no memory.
//
// They come cheapest first, so only those that tie with the latest are in doubt. One of those is
// still unshown if every earlier start had a branch left for it.

import ./branch { Branch, is_in_any }

pub type History {
  pub readonly has_restarted: Bool = false,
  pub readonly highest_cost: i128 = 0,
  // The branches that were left at each restart since that cost was reached. The latest restart
  // is first, since it knows of the most that have been shown.
  pub readonly leftovers: List<List<Branch>> = [],
}
  claim @has_restarted or @leftovers.is_empty()

// What `is_unshown` returns.
pub spec fn History.lets_through(self, set: [Int], cost: Int) -> Bool {
  not @has_restarted
    or cost > @highest_cost
    or (cost == @highest_cost and every branches in @leftovers { is_in_any(set, branches) })
}

pub fn History.new() -> History { History {} }

// Whether an explanation that the current start has just come to is still to be shown.
pub fn History.is_unshown(self, set: [Size], cost: i128) -> Bool {
  claim result == @lets_through(set, cost)

  if not @has_restarted or cost > @highest_cost { return true }
  if cost < @highest_cost { return false }
  members = Set.of(set)
  @leftovers.all(branches => branches.any(branch => branch.includes(members)))
}

pub fn History.note_shown(edit self, cost: i128) {
  claim @highest_cost == max(old @highest_cost, cost)

  if cost > @highest_cost {
    @highest_cost = cost
    @leftovers.clear()
  }
}

// Takes the branches that the search gives up as it starts again.
pub fn History.note_restart(edit self, take branches: List<Branch>) {
  claim @has_restarted and @highest_cost == old @highest_cost
  claim every set: List<Size> {
    (every each in @leftovers { is_in_any(set, each) })
      == (is_in_any(set, old branches) and every each in old @leftovers { is_in_any(set, each) })
  }

  @has_restarted = true
  @leftovers.insert(0, branches)
}

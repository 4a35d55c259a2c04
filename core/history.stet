// Tells which explanations have been shown, after a ranked search has started again. It doesn't
// store them, so it costs a search that never starts again no memory.
//
// They come cheapest first, so only those that tie with the latest are in doubt. One of those is
// still unshown if every earlier start had a branch left for it.

import ./branch { Branch }

pub type History {
  pub readonly has_restarted: Bool = false,
  pub readonly highest_cost: i128 = 0,
  // The branches that were left at each restart since that cost was reached. The latest restart
  // is first, since it knows of the most that have been shown.
  pub readonly leftovers: List<List<Branch>> = [],
}

pub fn History.new() -> History { History {} }

// Whether an explanation that the current start has just come to is still to be shown.
pub fn History.is_unshown(self, set: [Size], cost: i128) -> Bool {
  if not @has_restarted or cost > @highest_cost { return true }
  if cost < @highest_cost { return false }
  members = Set.of(set)
  @leftovers.all(branches => branches.any(branch => branch.includes(members)))
}

pub fn History.note_shown(edit self, cost: i128) {
  if cost > @highest_cost {
    @highest_cost = cost
    @leftovers.clear()
  }
}

// Takes the branches that the search gives up as it starts again.
pub fn History.note_restart(edit self, take branches: List<Branch>) {
  @has_restarted = true
  @leftovers.insert(0, branches)
}

// Why learning a set spoils no bound, and why parking a branch loses nothing.

part of frontier

proof fn bounds_stay_true(
  branch: Branch,
  family: [List<Size>],
  new: List<Size>,
  weights: [Weight],
) {
  claim if branch.is_bounded(branch.bound, family, weights) {
    branch.is_bounded(branch.bound, family + [new], weights)
  }
}

// If a new hitting set is in a parked branch, it's still one without the needless element, and no
// heavier. So some part of it is in a branch of the queue.
proof fn no_new_set_is_lighter(frontier: Frontier, set: List<Size>, lowest: Int) {
  decreases set.size
  require set.size <= Size.max_items() and frontier.unreviewed == 0
  require lowest <= frontier.limit + 1
  require every branch in frontier.queue.branches() { lowest <= branch.bound }
  claim if is_new(set, frontier.family, frontier.accepted) {
    lowest <= weigh(set, frontier.weights)
  }

  if is_new(set, frontier.family, frontier.accepted) {
    if frontier.parked.first_where(each => each.branch.has(set)) is some(each) {
      smaller = minus(set, each.needless)
      less_is_lighter(set, each.needless, frontier.weights)
      prove every known in frontier.family { meets(smaller, known) } by {
        prove not each.branch.hits_only_by(each.needless, known)
      }

      // Nothing accepted is inside it either, so it's new too.
      prove is_new(smaller, frontier.family, frontier.accepted)
      no_new_set_is_lighter(frontier, smaller, lowest)
    }
  }
}

proof fn less_is_lighter(set: [Int], lost: Int, weights: [Weight]) {
  claim weigh(minus(set, lost), weights) <= weigh(set, weights)
  claim if set.has(lost) { minus(set, lost).size < set.size }
}

// Once the search is over, no new hitting set is within the limit.
pub proof fn none_is_left(frontier: Frontier, set: List<Size>) {
  require set.size <= Size.max_items() and frontier.state == :finished
  claim if is_new(set, frontier.family, frontier.accepted) {
    weigh(set, frontier.weights) > frontier.limit
  }

  no_new_set_is_lighter(frontier, set, frontier.limit + 1)
}

// A proposal hits each set of the family, and each of its elements is all that hits one of them.
pub proof fn what_is_proposed(frontier: Frontier) {
  require frontier.state == :proposing
  claim is_distinct(frontier.proposed()) and is_below(frontier.proposed(), frontier.weights.size)
  claim every element in frontier.proposed() {
    any set in frontier.family {
      set.has(element) and not meets(minus(frontier.proposed(), element), set)
    }
  }
}

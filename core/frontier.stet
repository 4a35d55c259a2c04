// Lists the minimal hitting sets of a family of sets that's only learned along the way, as the walk
// does, but lightest first, and only up to a limit.
//
// It's a best-first search. The branches that are left share out the sets that are still to be
// considered, and each move looks at the one with the lowest bound. A new set only makes hitting
// sets heavier, so the bounds stay true, and each is brought up to date when its turn comes.
//
// A branch with a needless element has no minimal hitting set. Unlike the walk, this can't drop it,
// since a set that's learned later may need that element. So it's parked until one does.

part lemmas/frontier

import ./branch { Branch }
import ./hitting_sets { State, Weight, hits_all, is_family, is_new, weigh, weight_at }
import ./queue { Queue }
import ./sets { have_same_members, is_ascending, is_below, is_distinct, is_subset, meets, minus }

pub type Frontier {
  pub readonly weights: List<Weight>,
  pub readonly limit: i128,
  pub readonly state: State = :moving,
  pub readonly family: List<List<Size>> = [],
  // The first of these is the one that's proposed.
  queue: Queue,
  parked: List<Parked> = [],
  // So many parked branches, from the first on, haven't been compared with the newest set.
  pub readonly unreviewed: Size = 0,
  // Only the claims keep this.
  pub readonly accepted: ProofOnly<List<List<Size>>>,
}
  claim @limit >= 0 and is_family(@family, @weights.size)
  claim every branch in @queue.branches() { is_sound(branch, @family, @weights, @limit) }
  claim every each in @parked {
    is_sound(each.branch, @family, @weights, @limit) and each.branch.chosen.has(each.needless)
  }
  claim @unreviewed <= @parked.size
  claim if @unreviewed > 0 { @state == :moving and @family.size > 0 }
  // No set needs a parked branch's needless element, unless that's still to be noticed.
  claim every at, each in @parked {
    every id, set in @family {
      not each.branch.hits_only_by(each.needless, set)
        or (at < @unreviewed and id == @family.size - 1)
    }
  }
  claim if @state == :proposing {
    @queue.branches().size > 0 and @queue.branches()[0].is_complete(@family, @weights)
  }
  claim if @state == :finished { @queue.branches().size == 0 }
  // It never comes back to what it accepted.
  claim every set: List<Size> { owners(set, @queue, @parked) + Int(@accepted.has(set)) <= 1 }
  // It leaves no new hitting set behind, within the limit.
  claim every set: List<Size> {
    if is_new(set, @family, @accepted) and weigh(set, @weights) <= @limit {
      owners(set, @queue, @parked) > 0
    }
  }
  // It accepts the lightest first.
  claim every set: List<Size> {
    if is_new(set, @family, @accepted) {
      every earlier in @accepted { weigh(earlier, @weights) <= weigh(set, @weights) }
    }
  }

data Parked { branch: Branch, needless: Size }

// What `proposal` returns, if there is one.
pub spec fn Frontier.proposed(self) -> [Size] {
  if @queue.branches().size > 0 { @queue.branches()[0].chosen } else { [] }
}

// This falls with every move, and with every proposal that's accepted or rejected.
pub spec fn Frontier.work_left(self) -> (Int, Int) {
  claim result.0 >= 0 and result.1 >= 0

  (
    @queue.work_left(@weights.size, @limit) + parked_work(@parked, @weights.size, @limit),
    2 * @unreviewed + @queue.branches().size + Int(@state == :moving),
  )
}

// Starts a search whose elements are the indexes of `weights`.
pub fn Frontier.new(take weights: List<Weight>, limit: i128) -> Frontier {
  proved require limit >= 0
  claim result.weights == old weights and result.limit == limit and result.state == :moving
  claim result.family.is_empty() and result.accepted.size == 0

  var queue = Queue.new()
  queue.push(Branch {})
  Frontier { weights, limit, queue, accepted: proof_only([]) }
}

// The proposed hitting set, in no particular order.
pub fn Frontier.proposal(self) -> [Size] {
  require @state == :proposing
  claim result == @proposed()

  (@queue.first() else never).chosen
}

// Returns the proposal in ascending order.
pub fn Frontier.accept(edit self) -> List<Size> {
  require @state == :proposing
  claim is_ascending(result) and have_same_members(result, (old self).proposed())
  claim is_below(result, @weights.size) and weigh(result, @weights) <= @limit
  claim @accepted == old @accepted + [result] and not (old @accepted).has(result)
  claim @family == old @family and @work_left() < (old self).work_left()

  spec branch = @queue.branches()[0]
  proposal = @queue.take_first().chosen.sorted()
  proof permutation_sum(proposal, branch.chosen, element => weight_at(element, @weights))
  prove branch.has(proposal)
  prove every set: List<Size> {
    if is_new(set, @family, @accepted) { weigh(proposal, @weights) <= weigh(set, @weights) }
  } by {
    no_new_set_is_lighter(old self, set, branch.bound)
  }

  prove every set: List<Size> {
    if branch.has(set) { is_subset(proposal, set) }
  }

  @accepted = proof_only(@accepted + [proposal])
  @state = :moving
  proposal
}

// Adds a set to the family. It has to be one that the proposal misses.
pub fn Frontier.reject(edit self, take missed: List<Size>) {
  require @state == :proposing
  proved require is_distinct(missed) and is_below(missed, @weights.size)
  proved require not meets(@proposed(), missed)
  claim @family == old @family + [old missed] and @accepted == old @accepted
  claim @work_left() < (old self).work_left()

  prove every set: List<Size> {
    hits_all(set, @family + [missed]) == (hits_all(set, @family) and meets(set, missed))
  }

  prove every each in @parked {
    every set in @family { not each.branch.hits_only_by(each.needless, set) }
  }

  branch = @queue.take_first()
  if branch.lightest_open(missed, @weights) is some(element) { split(edit @queue, branch, element) }
  prove every each in @queue.branches() {
    is_sound(each, @family + [missed], @weights, @limit)
  } by {
    bounds_stay_true(each, @family, missed, @weights)
  }

  @family.push(missed)
  @unreviewed = @parked.size
  @state = :moving
}

// Looks at one branch, which may or may not lead to a proposal.
pub fn Frontier.advance(edit self) {
  require @state == :moving
  claim @family == old @family and @accepted == old @accepted
  claim @work_left() < (old self).work_left()

  // However many more branches it would take to reach a proposal, they're left to later moves.
  claim Branch.assess.calls.size + Branch.is_sole_hit.calls.size <= 1

  if @unreviewed > 0 { @review() } else { @assess_first() }
}

// Puts a parked branch back in the queue if the newest set needs its needless element.
fn Frontier.review(edit self) {
  require @unreviewed > 0
  claim @work_left() < (old self).work_left()

  @unreviewed -= 1
  parked = @parked[@unreviewed]
  if parked.branch.is_sole_hit(parked.needless, @family[@family.size - 1]) {
    @queue.push(@parked.swap_remove(@unreviewed).branch)
  }
}

fn Frontier.assess_first(edit self) {
  require @state == :moving and @unreviewed == 0
  claim @work_left() < (old self).work_left()

  first = @queue.first() else {
    @state = :finished
    return
  }

  match first.assess(@family, @weights, @limit) {
    :hopeless => _ = @queue.take_first()
    :heavier(bound) => {
      var branch = @queue.take_first()
      branch.bound = bound
      @queue.push(branch)
    }
    :needless(element) => @parked.push(Parked { branch: @queue.take_first(), needless: element })
    :undecided(element) => {
      branch = @queue.take_first()
      split(edit @queue, branch, element)
    }
    :complete => @state = :proposing
  }
}

fn split(edit queue: Queue, branch: Branch, element: Size) {
  proved require branch.is_open(element)

  (chosen, barred) = branch.halves(element)
  queue.push(chosen)
  queue.push(barred)
}

spec fn is_sound(branch: Branch, family: [List<Size>], weights: [Weight], limit: Int) -> Bool {
  branch.fits(weights.size)
    and 0 <= branch.bound <= limit
    and branch.is_bounded(branch.bound, family, weights)
}

// How many branches have this set.
spec fn owners(set: [Int], queue: Queue, parked: [Parked]) -> Int {
  queue.owners(set) + parked.count(each => each.branch.has(set))
}

spec fn parked_work(parked: [Parked], size: Int, limit: Int) -> Int {
  parked.sum(each => each.branch.work_left(size, limit))
}

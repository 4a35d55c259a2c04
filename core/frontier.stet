// Lists the minimal hitting sets of a family of sets that's only learned along the way, as the walk
// does, but lightest first, and only up to a limit.
//
// It's a best-first search. The branches that are left share out the sets that are still to be
// considered, and each move looks at the one with the lowest bound. A new set only makes hitting
// sets heavier, so the bounds stay true, and each is brought up to date when its turn comes.
//
// A branch with a needless element has no minimal hitting set. Unlike the walk, this can't drop it,
// since a set that's learned later may need that element. So it's parked until one does.

import ./branch { Branch, Weight }
import ./walk { State }

pub type Frontier {
  pub readonly weights: List<Weight>,
  pub readonly limit: i128,
  pub readonly state: State = :moving,
  pub readonly family: List<List<Size>> = [],
  // The first of these is the one that's proposed.
  queue: Heap<Branch> = Heap(),
  parked: List<Parked> = [],
  // So many parked branches, from the first on, haven't been compared with the newest set.
  unreviewed: Size = 0,
}

data Parked { branch: Branch, needless: Size }

// Starts a search whose elements are the indexes of `weights`.
pub fn Frontier.new(take weights: List<Weight>, limit: i128) -> Frontier {
  var queue = Heap<Branch>()
  queue.push(Branch {}, comes_before)
  Frontier { weights, limit, queue }
}

// The proposed hitting set, in no particular order.
pub fn Frontier.proposal(self) -> [Size] {
  require @state == :proposing

  (@queue.peek() else never).chosen
}

// Returns the proposal in ascending order.
pub fn Frontier.accept(edit self) -> List<Size> {
  require @state == :proposing

  @state = :moving
  take_first(edit @queue).chosen.sorted()
}

// Adds a set to the family. It has to be one that the proposal misses.
pub fn Frontier.reject(edit self, take missed: List<Size>) {
  require @state == :proposing

  branch = take_first(edit @queue)
  if branch.lightest_open(missed, @weights) is some(element) { split(edit @queue, branch, element) }
  @family.push(missed)
  @unreviewed = @parked.size
  @state = :moving
}

// Looks at one branch, which may or may not lead to a proposal.
pub fn Frontier.advance(edit self) {
  require @state == :moving

  if @unreviewed > 0 { @review() } else { @assess_first() }
}

// Puts a parked branch back in the queue if the newest set needs its needless element.
fn Frontier.review(edit self) {
  @unreviewed -= 1
  parked = @parked[@unreviewed]
  if parked.branch.is_sole_hit(parked.needless, @family[@family.size - 1]) {
    @queue.push(@parked.swap_remove(@unreviewed).branch, comes_before)
  }
}

fn Frontier.assess_first(edit self) {
  first = @queue.peek() else {
    @state = :finished
    return
  }

  match first.assess(@family, @weights, @limit) {
    :hopeless => _ = take_first(edit @queue)
    :heavier(bound) => {
      var branch = take_first(edit @queue)
      branch.bound = bound
      @queue.push(branch, comes_before)
    }
    :needless(element) =>
      @parked.push(Parked { branch: take_first(edit @queue), needless: element })
    :undecided(element) => {
      branch = take_first(edit @queue)
      split(edit @queue, branch, element)
    }
    :complete => @state = :proposing
  }
}

fn take_first(edit queue: Heap<Branch>) -> Branch { queue.pop(comes_before) else never }

// Adds the two halves of a branch: the sets that have the element, and those that don't.
fn split(edit queue: Heap<Branch>, branch: Branch, element: Size) {
  queue.push(Branch { ..branch, chosen: branch.chosen + [element] }, comes_before)
  queue.push(Branch { ..branch, barred: branch.barred + [element] }, comes_before)
}

// There can be exponentially many branches with one bound, so the nearest to a proposal goes first.
fn comes_before(a: Branch, b: Branch) -> Bool {
  (a.bound, b.chosen.size, b.barred.size) < (b.bound, a.chosen.size, a.barred.size)
}

// The branches that wait to be looked at, with the lowest bound first.

import ./branch { Branch }

pub type Queue { heap: Heap<Branch> }
  claim is_heap(@heap.items(), comes_before)

// The first of these is the one that's taken next.
pub spec fn Queue.branches(self) -> [Branch] { @heap.items() }

// How many of the branches have this set.
pub spec fn Queue.owners(self, set: [Int]) -> Int { @branches().count(branch => branch.has(set)) }

pub spec fn Queue.work_left(self, size: Int, limit: Int) -> Int {
  @branches().sum(branch => branch.work_left(size, limit))
}

// Whether it has just what another queue has, and one more branch.
pub spec fn Queue.adds(self, other: Queue, branch: Branch) -> Bool {
  @branches().size == other.branches().size + 1
    and (every each in @branches() { each == branch or other.branches().has(each) })
    and (every each in other.branches() { @branches().has(each) })
    and @branches().has(branch)
    and (every set: List<Size> { @owners(set) == other.owners(set) + Int(branch.has(set)) })
    and every size: Size, limit: i128 {
      @work_left(size, limit) == other.work_left(size, limit) + branch.work_left(size, limit)
    }
}

pub fn Queue.new() -> Queue {
  claim result.branches().size == 0

  Queue { heap: Heap() }
}

pub fn Queue.first(self) -> read Branch? { @heap.peek() }

pub fn Queue.push(edit self, take branch: Branch) {
  claim @adds(old self, old branch)

  @heap.push(branch, comes_before)
}

pub fn Queue.take_first(edit self) -> Branch {
  proved require @heap.size > 0
  claim result == (old self).branches()[0] and (old self).adds(self, result)
  claim every other in (old self).branches() { result.bound <= other.bound }

  @heap.pop(comes_before) else never
}

// There can be exponentially many branches with one bound, so the nearest to a proposal goes first.
fn comes_before(a: Branch, b: Branch) -> Bool {
  (a.bound, b.chosen.size, b.barred.size) < (b.bound, a.chosen.size, a.barred.size)
}

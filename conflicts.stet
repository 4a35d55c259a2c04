// Explains why a set of requirements can't all hold. It lists each minimal clash, which is a subset
// that can't hold together, and each minimal repair, which is a subset to drop so that the rest
// can.
//
// The requirements can be of any type. You supply a check that says whether a subset of them is
// consistent. It has to be monotone: removing a requirement never spoils a consistent subset.

pub module

import ./core/explorer { Explorer }
import ./core/meaning

// Either `:clash` or `:repair`.
pub type Kind = meaning.Kind

pub data Explanation<T: Owned> {
  kind: Kind,
  // The requirements that clash, or that the repair drops, in their original order.
  members: List<T>,
  // Where each member is in the list that the search was given.
  positions: List<Size>,
}

pub type Progress<T: Owned> = found(Explanation<T>) | paused | finished

// A search that's under way. It's a plain value, so you can keep it for later, or copy it.
pub type Search<T: Owned + Copy> { pub readonly requirements: List<T>, explorer: Explorer }

// Starts a search. Nothing is checked until you ask for an explanation.
//
// `favor` is the kind that you most want to see early. It changes the order and the cost, and not
// what's listed in the end. The search remembers each explanation of that kind, and none of the
// other.
pub fn Search.new(take requirements: List<T>, favor: Kind = :clash) -> Search<T> {
  size = requirements.size
  Search { requirements, explorer: Explorer.new(size, favor) }
}

// Returns an explanation that this search hasn't returned before, or none if there are no more.
//
// The check gets a subset in its original order, and has to give the same answers in every call on
// one search. If it fails, this passes the failure on, and the next call asks that question again.
pub fn Search.next<T: Owned + Copy, E>(
  edit self,
  is_consistent: fn([T]) -> Bool fails E,
) -> Explanation<T>? fails E {
  while not @is_finished() {
    if @step(is_consistent) is some(found) { return found }
  }

  none
}

// Like `next`, but it pauses if it hasn't found an explanation after `max_steps` steps. A step is
// one call of the check, or one move through what the search remembers. A pause loses no work, so
// any budget above 0 gets to the end if you keep calling.
pub fn Search.next_within<T: Owned + Copy, E>(
  edit self,
  max_steps: Size,
  is_consistent: fn([T]) -> Bool fails E,
) -> Progress<T> fails E {
  for _ in 0..max_steps {
    if @is_finished() { break }
    if @step(is_consistent) is some(found) { return :found(found) }
  }

  if @is_finished() { :finished } else { :paused }
}

fn Search.is_finished(self) -> Bool { @explorer.need() == :nothing }

fn Search.step<T: Owned + Copy, E>(
  edit self,
  is_consistent: fn([T]) -> Bool fails E,
) -> Explanation<T>? fails E {
  if @explorer.need() == :work {
    @explorer.work()
    return none
  }

  // Nothing changes until the check has answered, so its failure can't spoil the search.
  answer = is_consistent(@members_at(@explorer.question()))
  found = try @explorer.answer(answer)
  Explanation {
    kind: found.kind,
    members: @members_at(found.positions),
    positions: found.positions,
  }
}

fn Search.members_at(self, positions: [Size]) -> List<T> {
  positions.map(position => @requirements[position])
}

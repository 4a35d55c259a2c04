// Explains why a set of requirements can't all hold. It lists each minimal clash, which is a subset
// that can't hold together, and each minimal repair, which is a subset to drop so that the rest
// can.
//
// The requirements can be of any type. You supply a check that says whether a subset of them is
// consistent. It has to be monotone: removing a requirement never spoils a consistent subset.

pub module

import ./core/explorer { Explorer }

// Either `:clash` or `:repair`.
pub type Kind = explorer.Kind

pub data Explanation<T: Owned> {
  kind: Kind,
  // The requirements that clash, or that the repair drops, in their original order.
  members: List<T>,
  // Where each member is in the list that the search was given.
  positions: List<Size>,
}

// A search that's under way. It's a plain value, so you can keep it for later, or copy it.
pub type Search<T: Owned + Copy> { pub readonly requirements: List<T>, explorer: Explorer }

// Starts a search. Nothing is checked until you ask for an explanation.
//
// `favor` is the kind that you most want to see early. It changes the order and the cost, and not
// what's listed in the end. The search remembers each explanation of that kind, and none of the
// other.
pub fn Search.new(take requirements: List<T>, favor: Kind = :clash) -> Search<T> {
  size = requirements.size
  Search { requirements, explorer: Explorer.new(size, favor) }
}

// Returns an explanation that this search hasn't returned before, or none if there are no more.
//
// The check gets a subset in its original order, and has to give the same answers in every call on
// one search. If it fails, this passes the failure on, and the next call asks that question again.
pub fn Search.next<T: Owned + Copy, E>(
  edit self,
  is_consistent: fn([T]) -> Bool fails E,
) -> Explanation<T>? fails E {
  loop {
    match @explorer.need() {
      :nothing => return none
      :work => @explorer.work()
      :check => {
        answer = is_consistent(@members_at(@explorer.question()))
        if @explorer.answer(answer) is some(found) {
          members = @members_at(found.positions)
          return Explanation { kind: found.kind, members, positions: found.positions }
        }
      }
    }
  }
}

fn Search.members_at(self, positions: [Size]) -> List<T> {
  positions.map(position => @requirements[position])
}

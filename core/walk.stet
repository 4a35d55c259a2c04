// Lists the minimal hitting sets of a family of sets that's only learned along the way. A hitting
// set has an element of every set in the family.
//
// The walk proposes a minimal hitting set of the sets that it knows. Its caller either accepts
// that, or rejects it with a set that it misses. A new set never makes the walk start again, and it
// doesn't store what was accepted.
//
// It's a depth-first search, after Murakami and Uno's MMCS. To branch on a set, it bars all of that
// set's elements, and then lifts the bars one at a time, choosing each element as its bar is
// lifted. So a subset always comes before its supersets. That order is why a branch with a needless
// element can be skipped for good, even though a set that's learned later might have needed it.

import ./cover { Cover }
import ./sets { meets }

pub type State = proposing | moving | finished

pub type Walk {
  pub readonly state: State,
  cover: Cover,
  // The elements that this branch may not choose. Each one stands for a branch that's still to
  // come.
  barred: List<Size>,
  is_barred: List<Bool>,
  // For each chosen element, how many were barred when it was chosen.
  bars_below: List<Size>,
}

// Starts a walk whose elements are the numbers below `size`. It first proposes the empty set.
pub fn Walk.new(size: Size) -> Walk {
  Walk {
    state: :proposing,
    cover: Cover.new(),
    barred: [],
    is_barred: List.filled(size, false),
    bars_below: [],
  }
}

// The proposed hitting set, in no particular order.
pub fn Walk.proposal(self) -> [Size] { @cover.chosen }

pub fn Walk.accept(edit self) {
  require @state == :proposing

  @state = :moving
}

// Adds a set to the family. It has to be one that the proposal misses.
pub fn Walk.reject(edit self, take missed: List<Size>) {
  require @state == :proposing
  proved require not meets(@proposal(), missed)

  bar_all(edit @barred, edit @is_barred, missed)
  @cover.add(missed)
  @state = :moving
}

// Moves to the next branch, which may or may not end in a proposal.
pub fn Walk.advance(edit self) {
  require @state == :moving

  element = @barred.pop() else {
    @state = :finished
    return
  }

  @is_barred[element] = false
  while @bars_below.last() is some(bars) and bars > @barred.size {
    _ = @bars_below.pop()
    @cover.pop()
  }

  if not @cover.can_push(element) { return }
  @cover.push(element)
  @bars_below.push(@barred.size)

  // Any unhit set would do. The one with the fewest choices left keeps the tree narrow.
  if @cover.unhit.min_by(id => @cover.sets[id].count(e => not @is_barred[e])) is some(id) {
    bar_all(edit @barred, edit @is_barred, @cover.sets[id])
  } else {
    @state = :proposing
  }
}

fn bar_all(edit barred: List<Size>, edit is_barred: List<Bool>, set: [Size]) {
  for element in set {
    if not is_barred[element] {
      is_barred[element] = true
      barred.push(element)
    }
  }
}

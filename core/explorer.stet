// The whole search, on the requirements' positions. It never calls the check. It says which subset
// it wants checked, and changes nothing until it's given the answer.
//
// The minimal repairs are the minimal hitting sets of the minimal clashes. So the walk proposes a
// repair for the clashes that are known. If what that leaves is consistent, the repair is a real
// one. Otherwise, what it leaves is shrunk to a new clash, which the walk learns.
//
// The minimal clashes are also the minimal hitting sets of the minimal repairs. So to favor
// repairs, the same search runs with the two kinds swapped. It shrinks a set to drop, and proposes
// clashes.

import ./meaning { Kind }
import ./sets { is_ascending, is_below, meets }
import ./shrink { Shrink }
import ./walk { Walk }

// The positions are in ascending order.
pub data Finding { kind: Kind, positions: List<Size> }

pub type Need = check | work | nothing

// It shrinks explanations of the favored kind, and the walk proposes those of the other.
pub type Explorer { size: Size, favor: Kind, walk: Walk, shrink: Shrink? }
  claim @walk.size() == @size
  claim if @shrink is some(shrink) { is_below(shrink.members, @size) }
  claim if @shrink is some(shrink) {
    @walk.state == :proposing
      and not shrink.is_minimal()
      and not meets(@walk.proposal(), shrink.members)
  }

pub fn Explorer.new(size: Size, favor: Kind) -> Explorer {
  Explorer { size, favor, walk: Walk.new(size), shrink: none }
}

// Whether to call `question` and `answer` next, or `work`, or nothing since the search is over.
pub fn Explorer.need(self) -> Need {
  match @walk.state {
    :proposing => :check
    :moving => :work
    :finished => :nothing
  }
}

pub fn Explorer.work(edit self) {
  require @need() == :work

  @walk.advance()
}

// The positions of the subset to check, in ascending order.
pub fn Explorer.question(self) -> List<Size> {
  subject = if @shrink is some(shrink) { shrink.trial() } else { all_but(@walk.proposal(), @size) }
  match @favor {
    :clash => subject
    :repair => all_but(subject, @size)
  }
}

// Takes the answer to `question()`, and returns the explanation that it completes, if any.
pub fn Explorer.answer(edit self, is_consistent: Bool) -> Finding? {
  require @need() == :check

  // Whether the question's subject is an explanation of the favored kind, though maybe not minimal.
  explains = is_consistent == (@favor == :repair)
  if edit @shrink is some(shrink) {
    shrink.answer(explains)
  } else if not explains {
    return Finding { kind: @favor.other(), positions: @walk.accept() }
  } else {
    @shrink = Shrink.new(all_but(@walk.proposal(), @size))
  }

  if @shrink is some(shrink) and shrink.is_minimal() {
    positions = copy shrink.members
    @shrink = none
    @walk.reject(positions)
    return Finding { kind: @favor, positions }
  }

  none
}

// The other positions below `size`, in ascending order.
fn all_but(positions: [Size], size: Size) -> List<Size> {
  claim is_ascending(result)
  claim every x in result { x < size and not positions.has(x) }
  claim every x in 0..size { positions.has(x) or result.has(x) }

  var is_left_out = List.filled(size, false)
  for position in positions {
    invariant every x, flag in is_left_out {
      if flag { positions.has(x) }
    }

    is_left_out[position] = true
  }

  var others = List<Size>()
  for position in 0..size {
    invariant every x in 0..position { is_left_out[x] or others.has(x) }

    if not is_left_out[position] { others.push(position) }
  }

  others
}

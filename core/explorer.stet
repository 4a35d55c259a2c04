// The unranked search, which lists both kinds of explanation. A `Search` has one, and so does each
// sorter. It works on the requirements' positions, and never calls the check. It says which subset
// it wants checked, and changes nothing until it's given the answer.
//
// The minimal repairs are the minimal hitting sets of the minimal clashes. So the walk proposes a
// repair for the clashes that are known. If what that leaves is consistent, the repair is a real
// one. Otherwise, what it leaves is shrunk to a new clash, which the walk learns.
//
// The minimal clashes are also the minimal hitting sets of the minimal repairs. So to favor
// repairs, the same search runs with the two kinds swapped. It shrinks a set to drop, and proposes
// clashes.

part lemmas/explorer

import ./hitting_sets { hits_all, is_new }
import ./logarithms { log2_up }
import ./meaning {
  Check, Kind, kinds_are_dual, nothing_is_smaller, opposite_kinds_meet, supersets_explain,
}
import ./questions { all_but, confirm_below, subset_to_check }
import ./sets {
  complement, have_same_members, is_ascending, is_below, is_distinct, is_subset, meets, minus,
}
import ./shrink { Shrink }
import ./steps { Need }
import ./walk { Walk, less_would_miss, proposal_is_learned }

// The positions are in ascending order.
pub data Finding { kind: Kind, positions: List<Size> }

// It shrinks explanations of the favored kind, and the walk proposes those of the other.
pub type Explorer {
  pub readonly size: Size,
  pub readonly favor: Kind,
  // These are left out of whatever is shrunk, so the walk never learns of them.
  pub readonly fixed: List<Size>,
  walk: Walk,
  shrink: Shrink?,
}
  claim @walk.size() == @size
  claim is_distinct(@fixed) and is_below(@fixed, @size)
  claim every set in @walk.family() { not meets(set, @fixed) }
  claim if @shrink is some(shrink) { not meets(shrink.members, @fixed) }
  claim every set in @walk.family() { is_ascending(set) and is_below(set, @size) }
  claim every set in @walk.accepted { is_ascending(set) and is_below(set, @size) }
  claim every set in @walk.accepted { set.size <= Size.max_items() }
  claim if @shrink is some(shrink) {
    is_ascending(shrink.members) and is_below(shrink.members, @size)
  }
  claim if @shrink is some(shrink) {
    shrink.members.size <= @size and shrink.answers_allowed(@size) >= 0
  }
  claim if @shrink is some(shrink) {
    @walk.state == :proposing
      and not shrink.is_minimal()
      and not meets(@walk.proposal(), shrink.members)
  }

// The explanations of one kind that `answer` has returned.
pub spec fn Explorer.listed(self, kind: Kind) -> [List<Size>] {
  claim every set in result { set.size <= Size.max_items() }

  if kind == @favor { @walk.family() } else { @walk.accepted }
}

// Whether all that it has concluded is true of this check.
pub spec fn Explorer.agrees_with(self, check: Check) -> Bool {
  check.size == @size
    and have_same_members(check.fixed, @fixed)
    and (every set in @walk.family() { check.explains_minimally(@favor, set) })
    and (every set in @walk.accepted { check.explains_minimally(@favor.other(), set) })
    and if @shrink is some(shrink) { shrink.agrees_with(check, @favor) } else { true }
}

// This falls with every step, so the search can only take so many.
pub spec fn Explorer.work_left(self) -> (Int, Int, Int, Int) {
  match @shrink {
    some(shrink) => (@walk.ahead(), 0, shrink.work_left().0, shrink.work_left().1)
    none => (@walk.ahead(), if @walk.state == :moving { 2 } else { 1 }, 0, 0)
  }
}

// No more answers than this have been given since the last explanation.
pub spec fn Explorer.answers_allowed(self) -> Int {
  claim result >= 0

  if @shrink is some(shrink) { 1 + shrink.answers_allowed(@size) } else { 0 }
}

// The most checks that an explanation of this kind, with so many members, may take.
pub spec fn Explorer.check_limit(self, kind: Kind, count: Int) -> Int {
  if kind == @favor { count * (log2_up(@size) + 2) + 4 } else { 1 }
}

pub fn Explorer.new(size: Size, favor: Kind, take fixed: List<Size> = []) -> Explorer {
  proved require is_distinct(fixed) and is_below(fixed, size)
  claim result.favor == favor and result.fixed == old fixed
  claim every kind: Kind { result.listed(kind).size == 0 }
  claim every check: Check {
    if check.size == size and have_same_members(check.fixed, old fixed) {
      result.agrees_with(check)
    }
  }

  Explorer { size, favor, fixed, walk: Walk.new(size), shrink: none }
}

// Whether to call `question` and `answer` next, or `move`, or nothing since the search is over.
pub fn Explorer.need(self) -> Need {
  match @walk.state {
    :proposing => :check
    :moving => :move
    :finished => :nothing
  }
}

pub fn Explorer.move(edit self) {
  require @need() == :move
  claim @answers_allowed() == (old self).answers_allowed()
  claim @work_left() < (old self).work_left()
  claim every kind: Kind { @listed(kind) == (old self).listed(kind) }
  claim every check: Check {
    if (old self).agrees_with(check) { @agrees_with(check) }
  }

  @walk.advance()
}

// The positions of the subset to check, in ascending order.
pub fn Explorer.question(self) -> List<Size> {
  claim is_ascending(result) and is_subset(@fixed, result)
  claim result.all(position => position < @size)
  claim every check: Check {
    if check.size == @size and have_same_members(check.fixed, @fixed) {
      @is_right(check.allows(result), check)
    }
  }

  proof the_subject_is_asked_about(self, @subject())
  positions = subset_to_check(@favor, @subject(), @fixed, @size)
  confirm_below(positions, @size)
  positions
}

// Whether this is what the check says to the question.
pub spec fn Explorer.is_right(self, is_consistent: Bool, check: Check) -> Bool {
  (is_consistent == (@favor == :repair)) == match @shrink {
    some(shrink) => check.explains(@favor, shrink.trial())
    none => not check.explains(@favor.other(), @walk.proposal())
  }
}

// The set that may be an explanation of the favored kind.
fn Explorer.subject(self) -> List<Size> {
  claim is_ascending(result) and is_below(result, @size) and result.size <= @size
  claim not meets(result, @fixed)
  claim if @shrink is none {
    every x in 0..@size { @fixed.has(x) or result.has(x) != @walk.proposal().has(x) }
  }

  if @shrink is some(shrink) { shrink.trial() } else { all_but(@walk.proposal(), @fixed, @size) }
}

// Takes the answer to `question()`, and returns the explanation that it completes, if any.
pub fn Explorer.answer(edit self, is_consistent: Bool) -> Finding? {
  require @need() == :check
  claim if result is some(found) { found.positions.all(position => position < @size) }
  claim if result is some(found) { not meets(found.positions, @fixed) }
  claim @work_left() < (old self).work_left()
  claim (old self).answers_allowed() < match result {
    some(found) => @check_limit(found.kind, found.positions.size)
    none => @answers_allowed()
  }

  claim every kind: Kind {
    if result is some(found) and found.kind == kind {
      @listed(kind) == (old self).listed(kind) + [found.positions]
        and not (old self).listed(kind).has(found.positions)
    } else {
      @listed(kind) == (old self).listed(kind)
    }
  }

  claim every check: Check {
    if (old self).agrees_with(check) and (old self).is_right(is_consistent, check) {
      @agrees_with(check)
    }
  }

  proof the_subject_is_asked_about(self, @subject())

  // Whether the question's subject is an explanation of the favored kind, though maybe not minimal.
  explains = is_consistent == (@favor == :repair)
  if edit @shrink is some(shrink) {
    shrink.answer(explains)
  } else if not explains {
    positions = @walk.accept()
    prove not meets(positions, @fixed) by { proposal_is_learned(old @walk) }
    prove every check: Check {
      if (old self).agrees_with(check) and not check.explains(@favor, (old self).subject()) {
        check.explains_minimally(@favor.other(), positions)
      }
    } by {
      proposal_is_minimal(check, @favor, old @walk, (old self).subject(), positions)
    }

    confirm_below(positions, @size)
    return Finding { kind: @favor.other(), positions }
  } else {
    @shrink = Shrink.new(@subject())
  }

  if @shrink is some(shrink) and shrink.is_minimal() {
    positions = copy shrink.members
    @shrink = none
    @walk.reject(positions)
    confirm_below(positions, @size)
    return Finding { kind: @favor, positions }
  }

  none
}

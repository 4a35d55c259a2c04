// Shrinks a set that explains something to a minimal one, by asking one question at a time. A set
// may explain by being a clash or by being a repair. Either way, its supersets explain too.
//
// It works from the last member to the first. It removes a run of members at a time, and when
// what's left no longer explains, it bisects that run to find a member that has to stay. The runs
// adapt to the gaps between such members, so a few of them in a large set each take about one
// question for each halving of the set, and a set that's nearly minimal takes about one for each
// member.

import ./meaning { Check, Kind, supersets_explain }
import ./sets { is_ascending, is_subset, minus }

pub type Shrink {
  // These always explain.
  pub readonly members: List<Size>,
  // The members from this index on have to stay.
  unsettled: Size,
  // Removing this many from the end of the unsettled members is known to be too many. It's
  // 0 if no such run is known.
  suspects: Size,
  // How many to try removing when there are no suspects.
  stride: Size,
}
  claim @suspects <= @unsettled <= @members.size and @suspects != 1 and @stride >= 1
  claim is_ascending(@members)

// What the comments on the fields say is true of this check.
pub spec fn Shrink.agrees_with(self, check: Check, kind: Kind) -> Bool {
  check.explains(kind, @members)
    and (every i in @unsettled..@members.size {
      not check.explains(kind, minus(@members, @members[i]))
    })
    and (@suspects == 0 or not check.explains(kind, without_run(@members, @unsettled, @suspects)))
}

// This falls with every answer.
pub spec fn Shrink.work_left(self) -> (Int, Int) {
  (@unsettled, if @suspects > 0 { @suspects } else { @unsettled + 1 })
}

spec fn without_run(members: [Int], end: Int, count: Int) -> [Int] {
  require 0 <= count <= end <= members.size

  members[..end - count] + members[end..]
}

pub fn Shrink.new(take members: List<Size>) -> Shrink {
  proved require is_ascending(members)
  claim result.members == old members
  claim every check: Check, kind: Kind {
    if check.explains(kind, old members) { result.agrees_with(check, kind) }
  }

  size = members.size
  Shrink { members, unsettled: size, suspects: 0, stride: max(size / 2, 1) }
}

pub fn Shrink.is_minimal(self) -> Bool {
  claim every check: Check, kind: Kind {
    if result and @agrees_with(check, kind) { check.explains_minimally(kind, @members) }
  }

  @unsettled == 0
}

// The subset to ask about next.
pub fn Shrink.trial(self) -> List<Size> { @members[..@unsettled - @run()] + @members[@unsettled..] }

// Takes the answer to whether `trial()` explains.
pub fn Shrink.answer(edit self, explains: Bool) {
  require not @is_minimal()
  claim is_subset(@members, old @members) and @work_left() < (old self).work_left()
  claim every check: Check, kind: Kind {
    if (old self).agrees_with(check, kind)
        and explains == check.explains(kind, (old self).trial()) {
      @agrees_with(check, kind)
    }
  }

  run = @run()
  if explains {
    @members.remove_range(@unsettled - run, @unsettled)
    @unsettled -= run
    if @suspects > 0 { @suspects -= run } else { @stride = 2 * run }
  } else {
    @suspects = run
  }

  if @suspects == 1 {
    @unsettled -= 1
    @suspects = 0
    @stride = max(@stride / 2, 1)
  }
}

// How many members the trial leaves out.
fn Shrink.run(self) -> Size {
  if @suspects > 0 { @suspects / 2 } else { min(@stride, @unsettled) }
}

// Shrinks a set that explains something to a minimal one, by asking one question at a time. A set
// may explain by being a clash or by being a repair. Either way, its supersets explain too.
//
// It works from the last member to the first. It removes a run of members at a time, and when
// what's left no longer explains, it bisects that run to find a member that has to stay. The runs
// adapt to the gaps between such members, so a few of them in a large set each take about one
// question for each halving of the set, and a set that's nearly minimal takes about one for each
// member.

import ./logarithms { log2_down, log2_up, logarithms_never_fall }
import ./meaning { Check, Kind, supersets_explain }
import ./sets { is_ascending, is_distinct, is_subset, minus }

pub type Shrink {
  // These always explain.
  pub readonly members: List<Size>,
  // The members from this index on have to stay.
  unsettled: Size,
  // Removing this many from the end of the unsettled members is known to be too many. It's
  // 0 if no such run is known.
  suspects: Size,
  // How many to try removing when there are no suspects.
  stride: Size,
}
  claim @suspects <= @unsettled <= @members.size and @suspects != 1 and @stride >= 1
  claim is_distinct(@members)

// What the comments on the fields say is true of this check.
pub spec fn Shrink.agrees_with(self, check: Check, kind: Kind) -> Bool {
  check.explains(kind, @members)
    and (every i in @unsettled..@members.size {
      not check.explains(kind, minus(@members, @members[i]))
    })
    and (@suspects == 0 or not check.explains(kind, without_run(@members, @unsettled, @suspects)))
}

// This falls with every answer.
pub spec fn Shrink.work_left(self) -> (Int, Int) {
  (@unsettled, if @suspects > 0 { @suspects } else { @unsettled + 1 })
}

// No more answers than this have been given, if it started with `size` members at most. Each member
// that has to stay pays for the run that it spoiled, for bisecting that, and for doubling the
// stride again. The first three runs are free.
pub spec fn Shrink.answers_allowed(self, size: Int) -> Int {
  (@members.size - @unsettled) * (log2_up(size) + 2)
    + (if @suspects > 0 { 1 + log2_up(size) - log2_up(@suspects) } else { 0 })
    + 3
    - runs_to_remove(@unsettled, @stride)
}

// At most how many runs would remove so many members, if none of them had to stay.
spec fn runs_to_remove(count: Int, stride: Int) -> Int {
  if count <= 0 { 0 } else { max(log2_down(count) - log2_down(stride) + 2, 1) }
}

spec fn without_run(members: [Int], end: Int, count: Int) -> [Int] {
  require 0 <= count <= end <= members.size

  members[..end - count] + members[end..]
}

pub fn Shrink.new(take members: List<Size>) -> Shrink {
  proved require is_distinct(members)
  claim result.members == old members
  claim every size: Size { result.answers_allowed(size) >= 0 }
  claim every check: Check, kind: Kind {
    if check.explains(kind, old members) { result.agrees_with(check, kind) }
  }

  size = members.size
  Shrink { members, unsettled: size, suspects: 0, stride: max(size / 2, 1) }
}

pub fn Shrink.is_minimal(self) -> Bool {
  claim every check: Check, kind: Kind {
    if result and @agrees_with(check, kind) { check.explains_minimally(kind, @members) }
  }

  @unsettled == 0
}

// The subset to ask about next.
pub fn Shrink.trial(self) -> List<Size> { @members[..@unsettled - @run()] + @members[@unsettled..] }

// Takes the answer to whether `trial()` explains.
pub fn Shrink.answer(edit self, explains: Bool) {
  require not @is_minimal()
  claim is_subset(@members, old @members) and @work_left() < (old self).work_left()
  claim @members.size <= old @members.size
  claim if is_ascending(old @members) { is_ascending(@members) }
  claim every size: Size {
    if old @members.size <= size { @answers_allowed(size) > (old self).answers_allowed(size) }
  }

  claim every check: Check, kind: Kind {
    if (old self).agrees_with(check, kind)
        and explains == check.explains(kind, (old self).trial()) {
      @agrees_with(check, kind)
    }
  }

  run = @run()
  if explains {
    @members.remove_range(@unsettled - run, @unsettled)
    @unsettled -= run
    if @suspects > 0 { @suspects -= run } else { @stride = 2 * run }
  } else {
    @suspects = run
  }

  if @suspects == 1 {
    @unsettled -= 1
    @suspects = 0
    @stride = max(@stride / 2, 1)
  }

  prove every size: Size {
    if old @members.size <= size { @answers_allowed(size) > (old self).answers_allowed(size) }
  } by {
    logarithms_never_fall(@unsettled, old @unsettled)
    logarithms_never_fall(@suspects, (old @suspects + 1) / 2)
    logarithms_never_fall(run, size)
    logarithms_never_fall(run, old @unsettled)
  }
}

// How many members the trial leaves out.
fn Shrink.run(self) -> Size {
  if @suspects > 0 { @suspects / 2 } else { min(@stride, @unsettled) }
}

// Shrinks a set that explains something to a minimal one, by asking one question at a time. A set
// may explain by being a clash or by being a repair. Either way, its supersets explain too.
//
// It works from the last member to the first. It removes a run of members at a time, and when
// what's left no longer explains, it bisects that run to find a member that has to stay. The runs
// adapt to the gaps between such members, so a few of them in a large set each take about one
// question for each halving of the set, and a set that's nearly minimal takes about one for each
// member.

pub type Shrink {
  // These always explain.
  pub readonly members: List<Size>,
  // The members from this index on have to stay.
  unsettled: Size,
  // Removing this many from the end of the unsettled members is known to be too many. It's
  // 0 if no such run is known.
  suspects: Size,
  // How many to try removing when there are no suspects.
  stride: Size,
}

pub fn Shrink.new(take members: List<Size>) -> Shrink {
  size = members.size
  Shrink { members, unsettled: size, suspects: 0, stride: max(size / 2, 1) }
}

pub fn Shrink.is_minimal(self) -> Bool { @unsettled == 0 }

// The subset to ask about next.
pub fn Shrink.trial(self) -> List<Size> { @members[..@unsettled - @run()] + @members[@unsettled..] }

// Takes the answer to whether `trial()` explains.
pub fn Shrink.answer(edit self, explains: Bool) {
  require not @is_minimal()

  run = @run()
  if explains {
    @members.remove_range(@unsettled - run, @unsettled)
    @unsettled -= run
    if @suspects > 0 { @suspects -= run } else { @stride = 2 * run }
  } else {
    @suspects = run
  }

  if @suspects == 1 {
    @unsettled -= 1
    @suspects = 0
    @stride = max(@stride / 2, 1)
  }
}

// How many members the trial leaves out.
fn Shrink.run(self) -> Size {
  if @suspects > 0 { @suspects / 2 } else { min(@stride, @unsettled) }
}

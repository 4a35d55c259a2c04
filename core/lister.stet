// One way of listing the explanations, cheapest first. Each would find them all by itself.

import ./climber { Climber, what_is_climbed }
import ./goal { Goal }
import ./meaning { Check }
import ./moves { moves_made }
import ./sets { is_ascending, is_below, is_subset }
import ./sorter { Sorter, what_is_sorted }
import ./steps { Need, Step }

pub type Lister = climber(Climber) | sorter(Sorter)

// Whether the next step is a check or a move, or there's none since the search is over.
pub fn Lister.need(self) -> Need {
  match self {
    :climber(climber) => climber.need()
    :sorter(sorter) => sorter.need()
  }
}

// About how many positions its next move would look at.
pub fn Lister.effort(self) -> F64 {
  match self {
    :climber(climber) => climber.effort()
    :sorter(sorter) => sorter.effort()
  }
}

// The positions of the subset to check, in ascending order.
pub fn Lister.question(self) -> List<Size> {
  require @need() == :check
  claim is_ascending(result) and is_subset(@goal().fixed, result)
  claim is_below(result, @goal().costs.size)
  claim every check: Check {
    if @agrees_with(check) { @is_right(check.allows(result), check) }
  }

  match self {
    :climber(climber) => climber.question()
    :sorter(sorter) => sorter.question()
  }
}

// Returns the positions of the explanation that this step finds, if any, in ascending order.
pub fn Lister.step(edit self, step: Step) -> List<Size>? {
  require @need() == step.need()
  claim moves_made() == Int(step is :move)
  claim @goal() == (old self).goal() and @work_left() < (old self).work_left()
  claim match result {
    some(positions) => @found() == (old self).found() + [positions] and @goal().admits(positions)
    none => @found() == (old self).found()
  }

  claim every check: Check {
    if (old self).agrees_with(check)
        and (step is not :answer(given) or (old self).is_right(given, check)) {
      @agrees_with(check)
    }
  }

  match edit self {
    :climber(climber) => climber.step(step)
    :sorter(sorter) => sorter.step(step)
  }
}

// What it has found is the cheapest, and once it's over, that's all.
pub proof fn what_is_found(lister: Lister, check: Check) {
  require lister.agrees_with(check)
  claim lister.goal().starts_with(check, lister.found())
  claim if lister.need() == :nothing { lister.goal().is_met_by(check, lister.found()) }

  match lister {
    :climber(climber) => what_is_climbed(climber, check)
    :sorter(sorter) => what_is_sorted(sorter, check)
  }
}

pub spec fn Lister.goal(self) -> Goal {
  match self {
    :climber(climber) => climber.goal
    :sorter(sorter) => sorter.goal
  }
}

pub spec fn Lister.found(self) -> [List<Size>] {
  match self {
    :climber(climber) => climber.found()
    :sorter(sorter) => sorter.found()
  }
}

pub spec fn Lister.agrees_with(self, check: Check) -> Bool {
  opaque
  match self {
    :climber(climber) => climber.agrees_with(check)
    :sorter(sorter) => sorter.agrees_with(check)
  }
}

pub spec fn Lister.is_right(self, is_consistent: Bool, check: Check) -> Bool {
  opaque
  match self {
    :climber(climber) => climber.is_right(is_consistent, check)
    :sorter(sorter) => sorter.is_right(is_consistent, check)
  }
}

pub spec fn Lister.work_left(self) -> (Int, Int, Int, Int) {
  opaque

  claim result.0 >= 0 and result.1 >= 0 and result.2 >= 0 and result.3 >= 0

  match self {
    :climber(climber) => climber.work_left()
    :sorter(sorter) => sorter.work_left()
  }
}

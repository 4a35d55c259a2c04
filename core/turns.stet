// Shares a ranked search's steps among its ways of listing. Each is charged for its steps, and the
// one that owes least goes next. The answers are right whichever goes, so this only decides how
// soon they come.
//
// Effort is measured in the positions that a step looks at, and not by a clock, so that the same
// input always gives the same order. A position takes a few nanoseconds.

// The first lister is the main one. A caller's check can be dear, so the others pay this for each.
const price_of_a_check = 10_000.0

// A lister that keeps finding explanations with less effort than this keeps the turn.
const reward = 50_000.0

pub type Turns { pub readonly debts: List<F64>, pub readonly current: Size }
  claim @current < @debts.size

// Each lister starts with its wait as a debt, and the main one goes first.
pub fn Turns.new(waits: [F64]) -> Turns {
  require not waits.is_empty()
  claim result.debts.size == waits.size

  Turns { debts: copy waits, current: 0 }
}

pub fn Turns.charge_move(edit self, effort: F64) { @debts[@current] += effort }

// The main lister's checks are free, since the others can't help with those.
pub fn Turns.charge_check(edit self, requirement_count: Size) {
  if @current > 0 {
    @debts[@current] += price_of_a_check + F64(requirement_count)
  }
}

pub fn Turns.reward_a_find(edit self) { @debts[@current] = max(@debts[@current] - reward, 0.0) }

pub fn Turns.pass(edit self) {
  for at, debt in @debts {
    if debt < @debts[@current] { @current = at }
  }
}

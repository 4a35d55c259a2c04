// Runs a large ranked search within limits, for the scripts in test/ and slow/.
import conflicts { RankedExplanation, RankedSearch }

pub data WrongAnswer { job: Text }
pub data TooSlow { job: Text }

pub data Limits {
  steps: Size? = none,
  time: Duration = 10s,
  // Each call of `next_within` has this budget, and may take this long.
  budget: Size = 1,
  time_per_call: Duration = 1s,
}

pub fn max_steps(steps: Size) -> Limits { Limits { steps } }

// Lists `count` explanations, or all that there are if that's fewer. None may be repeated.
pub fn run(
  job: Str,
  take search: RankedSearch<Int>,
  count: Size,
  limits: Limits,
  is_consistent: fn([Int]) -> Bool,
) -> List<RankedExplanation<Int>> {
  carry_on(job, edit search, count, limits, is_consistent)
}

// The same, for a search that's used again.
pub fn carry_on(
  job: Str,
  edit search: RankedSearch<Int>,
  count: Size,
  limits: Limits,
  is_consistent: fn([Int]) -> Bool,
) -> List<RankedExplanation<Int>> {
  start = Clock.monotonic()
  var listed = List<RankedExplanation<Int>>(), steps = 0
  while listed.size < count {
    called = Clock.monotonic()
    match search.next_within(limits.budget, is_consistent) {
      :found(found) => listed.push(found)
      :paused => {}
      :finished => break
    }

    steps += limits.budget
    if limits.steps is some(most) and steps > most { fail TooSlow { job } }
    now = Clock.monotonic()
    if now - start > limits.time or now - called > limits.time_per_call { fail TooSlow { job } }
  }

  took = Clock.monotonic() - start
  Console.print("{job}: {listed.size} listed, {steps} steps, {took}")
  confirm(job, Set.of(listed.map(found => found.positions)).size == listed.size)
  listed
}

pub fn confirm(job: Str, is_right: Bool) {
  if not is_right { fail WrongAnswer { job } }
}

pub fn costs_of(listed: [RankedExplanation<Int>]) -> List<Int> {
  listed.map(found => Int(found.cost))
}

pub fn numbers_below(size: Size) -> List<Int> { List.filled_by(size, i => i) }

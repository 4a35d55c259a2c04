// Finds the explanations of one kind, cheapest first, by running an unranked search to its end and
// sorting them. Those that cost nothing needn't wait for that.
//
// To know that nothing is left, a search has to come to every explanation of both kinds. Here each
// one of the kind that isn't favored takes just one check, and there are no branches to keep. So
// this is far quicker than the climber if the favored kind are few.

import ./explorer { Explorer, nothing_is_missed, what_is_listed }
import ./goal { Goal, total_cost }
import ./meaning { Check, Kind, is_within, price }
import ./sets { is_ascending, is_below, is_subset }
import ./steps { Need, Step }

pub type Sorter {
  pub readonly goal: Goal,
  explorer: Explorer,
  waiting: Heap<Entry>,
  // The total size of the explorer's sets.
  stored: F64 = 0.0,
  // Only the claims keep this.
  taken: ProofOnly<List<List<Size>>>,
} where explorer.size == goal.costs.size
  claim @goal.is_valid() and is_heap(@waiting.items(), is_cheaper)
  claim @explorer.fixed == @goal.fixed
  claim every entry in @waiting.items() {
    @explorer.listed(@goal.kind).has(entry.positions)
      and @goal.admits(entry.positions)
      and entry.cost == price(entry.positions, @goal.costs)
  }
  claim every set in @taken { @explorer.listed(@goal.kind).has(set) }
  // It loses nothing within the ceiling.
  claim every set in @explorer.listed(@goal.kind) {
    not is_within(price(set, @goal.costs), @goal.ceiling)
      or @taken.has(set)
      or any entry in @waiting.items() { entry.positions == set }
  }
  // Nothing is taken while something cheaper could still come.
  claim every set in @taken {
    price(set, @goal.costs) == 0
      or (@explorer.need() == :nothing
        and every entry in @waiting.items() { price(set, @goal.costs) <= entry.cost })
  }

data Entry { cost: i128, positions: List<Size> }

fn is_cheaper(a: Entry, b: Entry) -> Bool { a.cost < b.cost }

// The explanations that `step` has returned.
pub spec fn Sorter.found(self) -> [List<Size>] { @taken }

// Whether all that it has concluded is true of this check.
pub spec fn Sorter.agrees_with(self, check: Check) -> Bool { @explorer.agrees_with(check) }

// This falls with every step, so the search can only take so many.
pub spec fn Sorter.work_left(self) -> (Int, Int, Int, Int) {
  left = @explorer.work_left()
  (left.0, left.1, left.2, 2 * left.3 + @waiting.size)
}

pub fn Sorter.new(take goal: Goal, favor: Kind) -> Sorter {
  proved require goal.is_valid()
  claim result.goal == old goal and result.found().size == 0
  claim every check: Check {
    if result.goal.matches(check) { result.agrees_with(check) }
  }

  explorer = Explorer.new(goal.costs.size, favor, goal.fixed)
  Sorter { goal, explorer, waiting: Heap(), taken: proof_only([]) }
}

// Whether the next step is a check or a move, or there's none since the search is over.
pub fn Sorter.need(self) -> Need {
  if @has_the_cheapest() { :move } else { @explorer.need() }
}

fn Sorter.has_the_cheapest(self) -> Bool {
  @waiting.peek() is some(first) and (first.cost == 0 or @explorer.need() == :nothing)
}

// About how many positions its next move would look at. The walk passes over most of its sets.
pub fn Sorter.effort(self) -> F64 {
  if @has_the_cheapest() { 0.0 } else { F64(@goal.costs.size) + @stored / 4.0 }
}

// The positions of the subset to check, in ascending order.
pub fn Sorter.question(self) -> List<Size> {
  claim is_ascending(result)
    and is_subset(@goal.fixed, result)
    and is_below(result, @goal.costs.size)
  claim every check: Check {
    if @agrees_with(check) { @is_right(check.allows(result), check) }
  }

  @explorer.question()
}

// Whether this is what the check says to the question.
pub spec fn Sorter.is_right(self, is_consistent: Bool, check: Check) -> Bool {
  @explorer.is_right(is_consistent, check)
}

// Returns the positions of the explanation that this step finds, if any, in ascending order.
pub fn Sorter.step(edit self, step: Step) -> List<Size>? {
  require @need() == step.need()
  claim @work_left() < (old self).work_left()
  claim match result {
    some(positions) => @found() == (old self).found() + [positions] and @goal.admits(positions)
    none => @found() == (old self).found()
  }

  claim every check: Check {
    if (old self).agrees_with(check)
        and (step is not :answer(given) or (old self).is_right(given, check)) {
      @agrees_with(check)
    }
  }

  match step {
    :answer(is_consistent) => @answer(is_consistent)
    :move if @has_the_cheapest() => return @take_cheapest()
    :move => @explorer.move()
  }

  none
}

// This is public so that the claims can count it as a move.
pub fn Sorter.take_cheapest(edit self) -> List<Size> {
  // This can't be a `proved require`. An importer's proofs would then have to assume that the
  // claims here return, and `must not panic` accepts no assumptions. Only slow/importer.sh would
  // notice.
  require @has_the_cheapest()

  entry = @waiting.pop(is_cheaper) else never
  @taken = proof_only(@taken + [entry.positions])
  entry.positions
}

// Takes the answer to `question()`.
fn Sorter.answer(edit self, is_consistent: Bool) {
  require @need() == :check
  claim @work_left() < (old self).work_left() and @found() == (old self).found()
  claim every check: Check {
    if (old self).agrees_with(check) and (old self).is_right(is_consistent, check) {
      @agrees_with(check)
    }
  }

  found = @explorer.answer(is_consistent) else return
  if found.kind == @explorer.favor { @stored += F64(found.positions.size) }
  if found.kind != @goal.kind { return }
  cost = total_cost(found.positions, @goal.costs)
  if @goal.ceiling is some(most) and cost > most { return }
  @waiting.push(Entry { cost, positions: found.positions }, is_cheaper)
}

// What it has found is the cheapest, and once it's over, that's all.
pub proof fn what_is_sorted(sorter: Sorter, check: Check) {
  require sorter.agrees_with(check)
  claim sorter.goal.starts_with(check, sorter.found())
  claim if sorter.need() == :nothing { sorter.goal.is_met_by(check, sorter.found()) }

  goal = sorter.goal
  what_is_listed(sorter.explorer, check, goal.kind)
  prove every set: List<Size> {
    if goal.wants(check, set) and sorter.explorer.need() == :nothing {
      sorter.explorer.listed(goal.kind).has(set)
    }
  } by {
    nothing_is_missed(sorter.explorer, check, goal.kind, set)
  }
}

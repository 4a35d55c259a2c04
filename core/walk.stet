// Lists the minimal hitting sets of a family of sets that's only learned along the way. A hitting
// set has an element of every set in the family.
//
// The walk proposes a minimal hitting set of the sets that it knows. Its caller either accepts
// that, or rejects it with a set that it misses. A new set never makes the walk start again, and it
// doesn't store what was accepted.
//
// It's a depth-first search, after Murakami and Uno's MMCS. To branch on a set, it bars all of that
// set's elements, and then lifts the bars one at a time, choosing each element as its bar is
// lifted. So a subset always comes before its supersets. That order is why a branch with a needless
// element can be skipped for good, even though a set that's learned later might have needed it.

part lemmas/walk

import ./cover { Cover, are_all_needed, is_needed }
import ./hitting_sets { State, hits_all, is_new }
import ./sets { is_ascending, is_below, is_distinct, is_subset, meets, minus }

pub type Walk {
  pub readonly state: State,
  cover: Cover,
  // The elements that this branch may not choose. Each one stands for a branch that's still to
  // come.
  barred: List<Size>,
  is_barred: List<Bool>,
  // For each chosen element, how many were barred when it was chosen.
  bars_below: List<Size>,
  // Only the claims keep this.
  pub readonly accepted: ProofOnly<List<List<Size>>>,
}
  claim mirrors(@is_barred, @barred) and not meets(@cover.chosen, @barred)
  claim is_below(@cover.chosen, @is_barred.size)
  claim every set in @cover.sets { is_below(set, @is_barred.size) }
  claim @bars_below.size == @cover.chosen.size and never_falls(@bars_below, @barred.size)
  claim if @state == :proposing { @cover.unhit.is_empty() }
  claim if @state == :finished { @barred.is_empty() }
  // The walk never comes back to what it accepted.
  claim every set in @accepted {
    is_behind(set, @cover.chosen, @bars_below, @barred)
      or (@state != :proposing and not meets(@barred, set))
  }
  // It leaves no new hitting set behind.
  claim every set: List<Size> {
    if is_new(set, @cover.sets, @accepted) {
      not is_behind(set, @cover.chosen, @bars_below, @barred)
        and (@state == :proposing or meets(@barred, set))
    }
  }

pub spec fn Walk.size(self) -> Int { @is_barred.size }

// How many subsets belong to the branches that are still to come, or to the proposal's own.
pub spec fn Walk.ahead(self) -> Int {
  subsets_ahead(@bars_below, @barred.size, @size())
    + if @state == :proposing { subsets_of(@size() - @barred.size - @bars_below.size) } else { 0 }
}

pub spec fn Walk.family(self) -> [List<Size>] { @cover.sets }

// Starts a walk whose elements are the numbers below `size`. It first proposes the empty set.
pub fn Walk.new(size: Size) -> Walk {
  claim result.size() == size and result.state == :proposing
  claim result.family().size == 0 and result.accepted.size == 0

  Walk {
    state: :proposing,
    cover: Cover.new(),
    barred: [],
    is_barred: List.filled(size, false),
    bars_below: [],
    accepted: proof_only([]),
  }
}

// The proposed hitting set, in no particular order.
pub fn Walk.proposal(self) -> [Size] { @cover.chosen }

// Returns the proposal in ascending order.
pub fn Walk.accept(edit self) -> List<Size> {
  require @state == :proposing
  claim is_ascending(result)
  claim is_subset(result, (old self).proposal()) and is_subset((old self).proposal(), result)
  claim @accepted == old @accepted + [result] and not (old @accepted).has(result)
  claim @family() == (old self).family() and @size() == (old self).size()
  claim @ahead() < (old self).ahead()

  proposal = @cover.chosen.sorted()
  @accepted = proof_only(@accepted + [proposal])
  @state = :moving
  proposal
}

// Adds a set to the family. It has to be one that the proposal misses.
pub fn Walk.reject(edit self, take missed: List<Size>) {
  require @state == :proposing

  // This names the field, since a call of `proposal` would leave an importer's proofs assuming that
  // it returns, and `must not panic` accepts no assumptions.
  proved require not meets(@cover.chosen, missed) and is_below(missed, @size())
  claim @family() == (old self).family() + [old missed] and not (old self).family().has(old missed)
  claim @accepted == old @accepted and @size() == (old self).size()
  claim @ahead() < (old self).ahead()

  bar_all(edit @barred, edit @is_barred, missed)
  proof there_is_room(@cover.chosen, @barred, @size())
  proof bars_split_a_branch(@bars_below, old @barred.size, @barred.size, @size())
  @cover.add(missed)
  @state = :moving
}

// Moves to the next branch, which may or may not end in a proposal.
pub fn Walk.advance(edit self) {
  require @state == :moving
  claim @family() == (old self).family() and @accepted == old @accepted
  claim @size() == (old self).size()
  claim @ahead() <= (old self).ahead()
  claim if @state == :moving { @ahead() < (old self).ahead() }

  // A move tries one branch at most, however many more would have to be skipped.
  claim Cover.can_push.calls.size <= 1

  element = @barred.pop() else {
    @state = :finished
    return
  }

  @is_barred[element] = false
  while @bars_below.last() is some(bars) and bars > @barred.size {
    invariant @cover.sets == old @cover.sets and @bars_below.size == @cover.chosen.size
    invariant @cover.chosen.is_prefix_of(old @cover.chosen)
    invariant @bars_below.is_prefix_of(old @bars_below)
    invariant every level in @bars_below.size..old @bars_below.size {
      (old @bars_below)[level] > @barred.size
    }

    invariant subsets_ahead(@bars_below, @barred.size + 1, @size()) == (old self).ahead()

    _ = @bars_below.pop()
    @cover.pop()
  }

  spec chosen = @cover.chosen + [element]
  spec bars_below = @bars_below + [@barred.size]
  prove every set in @accepted { is_behind(set, chosen, bars_below, @barred) }
  prove every set: List<Size> {
    if is_new(set, @cover.sets, @accepted) { not is_behind(set, chosen, bars_below, @barred) }
  }

  prove is_distinct(chosen)
  if not @cover.can_push(element) {
    prove every set: List<Size> {
      if is_new(set, @cover.sets, @accepted) { meets(@barred, set) }
    } by {
      skipping_loses_nothing(set, @cover.sets, @accepted, chosen, bars_below, @barred)
    }

    return
  }

  @cover.push(element)
  @bars_below.push(@barred.size)

  // Any unhit set would do. The one with the fewest choices left keeps the tree narrow.
  if @cover.unhit.min_by(id => @cover.sets[id].count(e => not @is_barred[e])) is some(id) {
    bar_all(edit @barred, edit @is_barred, @cover.sets[id])
    prove every set: List<Size> {
      if hits_all(set, @cover.sets) { meets(@barred, set) }
    } by {
      prove meets(set, @cover.sets[id])
    }
  } else {
    @state = :proposing
  }

  proof there_is_room(@cover.chosen, @barred, @size())
  proof a_choice_leaves_less(
    bars_below[..bars_below.size - 1],
    old @barred.size - 1,
    @barred.size,
    @size(),
  )
}

fn bar_all(edit barred: List<Size>, edit is_barred: List<Bool>, set: [Size]) {
  proved require mirrors(is_barred, barred) and is_below(set, is_barred.size)
  claim mirrors(is_barred, barred) and is_barred.size == old is_barred.size
  claim (old barred).is_prefix_of(barred) and is_subset(set, barred)
  claim every element in barred { (old barred).has(element) or set.has(element) }

  for element in set {
    if not is_barred[element] {
      is_barred[element] = true
      barred.push(element)
    }
  }
}

// Whether a set belongs to an earlier branch than the current one.
spec fn is_behind(set: [Int], chosen: [Int], bars_below: [Int], barred: [Int]) -> Bool {
  any level in 0..min(chosen.size, bars_below.size) {
    not set.has(chosen[level])
      and every i in 0..min(bars_below[level], barred.size) { not set.has(barred[i]) }
  }
}

// Whether the flags mark just the listed elements, and none is listed twice.
spec fn mirrors(flags: [Bool], elements: [Int]) -> Bool {
  (every element in elements { 0 <= element < flags.size and flags[element] })
    and (every element in 0..flags.size {
      if flags[element] { elements.has(element) }
    })
    and is_distinct(elements)
}

spec fn never_falls(counts: [Int], limit: Int) -> Bool {
  every j in 0..counts.size {
    counts[j] <= limit and every i in 0..j { counts[i] <= counts[j] }
  }
}

// A bar's branch has a subset for each way to settle the elements that weren't yet barred or
// chosen.
spec fn subsets_ahead(bars_below: [Size], bars: Int, size: Int) -> Int {
  decreases bars_below.size + max(bars, 0)
  claim result >= 0

  if bars <= 0 { return 0 }
  if bars_below.size > 0 and bars_below[bars_below.size - 1] >= bars {
    return subsets_ahead(bars_below[..bars_below.size - 1], bars, size)
  }

  subsets_of(size - bars - bars_below.size) + subsets_ahead(bars_below, bars - 1, size)
}

spec fn subsets_of(count: Int) -> Int {
  claim result >= 1

  if count <= 0 { 1 } else { 2 * subsets_of(count - 1) }
}

// Why the walk ends, and why the branches that it skips have nothing new.

part of walk

// The branches inside a branch, which start after its `start` bars, don't fill it.
proof fn a_choice_leaves_less(bars_below: [Size], start: Size, bars: Int, size: Int) {
  decreases bars - start
  require start <= bars and bars + bars_below.size < size
  claim subsets_ahead(bars_below + [start], bars, size)
      + subsets_of(size - bars - bars_below.size - 1)
    == subsets_ahead(bars_below, start, size) + subsets_of(size - start - bars_below.size - 1)

  if bars > start { a_choice_leaves_less(bars_below, start, bars - 1, size) }
}

// New bars hand some of the current branch's subsets to branches that are still to come.
proof fn bars_split_a_branch(bars_below: [Size], start: Size, bars: Int, size: Int) {
  decreases bars - start
  require start <= bars and bars + bars_below.size <= size and never_falls(bars_below, start)
  claim subsets_ahead(bars_below, bars, size) + subsets_of(size - bars - bars_below.size)
    == subsets_ahead(bars_below, start, size) + subsets_of(size - start - bars_below.size)

  if bars > start { bars_split_a_branch(bars_below, start, bars - 1, size) }
}

proof fn there_is_room(chosen: [Size], barred: [Size], size: Int) {
  require is_distinct(chosen) and is_distinct(barred) and not meets(chosen, barred)
  require is_below(chosen, size) and is_below(barred, size) and size >= 0
  claim chosen.size + barred.size <= size

  pigeonhole_in_range(chosen + barred, element => element, 0, size)
}

// If a chosen element is needless, a new hitting set in this branch would still be one without it.
// But then it would belong to an earlier branch, and those have none left.
proof fn skipping_loses_nothing(
  set: List<Size>,
  family: [List<Size>],
  accepted: [List<Size>],
  chosen: [Size],
  bars_below: [Size],
  barred: [Size],
) {
  require set.size <= Size.max_items()
  require chosen.size == bars_below.size and is_distinct(chosen)
  require not are_all_needed(family, chosen)
  require every other: List<Size> {
    if is_new(other, family, accepted) { not is_behind(other, chosen, bars_below, barred) }
  }

  claim if is_new(set, family, accepted) { meets(barred, set) }

  if is_new(set, family, accepted) and not meets(barred, set) {
    prove every level in 0..chosen.size { is_needed(family, chosen, level) } by {
      smaller = minus(set, chosen[level])

      // Without this element, the set belongs to an earlier branch.
      prove is_behind(smaller, chosen, bars_below, barred)

      // Those have no new hitting sets left.
      prove not is_new(smaller, family, accepted)

      // So it misses some set of the family, which only this element hits.
      prove not hits_all(smaller, family)
    }
  }
}

// A proposal stops being a hitting set if it loses an element.
pub proof fn less_would_miss(walk: Walk, smaller: [Int], lost: Size) {
  require walk.proposal().has(lost)
    and not smaller.has(lost)
    and is_subset(smaller, walk.proposal())
  claim not hits_all(smaller, walk.family())
}

// Each element of a proposal comes from a set of the family.
pub proof fn proposal_is_learned(walk: Walk) {
  claim every element in walk.proposal() {
    any set in walk.family() { set.has(element) }
  }
}

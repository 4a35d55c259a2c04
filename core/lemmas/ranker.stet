// What a ranked search has shown, and what it hasn't.

part of ranker

// Each listed explanation is a minimal one, unless it has a position that has been fixed since.
pub proof fn what_is_ranked(ranker: Ranker, check: Check) {
  require ranker.agrees_with(check)
  claim every set in ranker.listed() {
    is_ascending(set)
      and is_below(set, check.size)
      and (meets(set, ranker.goal.fixed) or check.explains_minimally(ranker.goal.kind, set))
  }
}

// A minimal explanation that isn't listed costs no less than those that are. Once the search is
// over, it's above the ceiling.
pub proof fn nothing_is_skipped(ranker: Ranker, check: Check, set: List<Size>) {
  require ranker.agrees_with(check) and set.size <= Size.max_items()

  spec is_missing = is_ascending(set)
    and is_below(set, check.size)
    and check.explains_minimally(ranker.goal.kind, set)
    and not ranker.listed().has(set)
  claim if is_missing {
    every earlier in ranker.listed() {
      price(earlier, ranker.goal.costs) <= price(set, ranker.goal.costs)
    }
  }

  claim if is_missing and ranker.need() == :nothing {
    not is_within(price(set, ranker.goal.costs), ranker.goal.ceiling)
  }

  what_is_found(ranker.listers[ranker.turns.current], check)
}

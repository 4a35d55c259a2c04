// Why the hitting sets of one kind of explanation are just the explanations of the other kind.

part of explorer

// Each element of a proposal is all that hits some known explanation, so none of them is needless.
proof fn proposal_is_minimal(check: Check, kind: Kind, walk: Walk, rest: [Size], proposal: [Size]) {
  require walk.state == :proposing
  require is_subset(proposal, walk.proposal()) and is_subset(walk.proposal(), proposal)
  require is_below(rest, walk.size())
  require every x in 0..walk.size() { check.fixed.has(x) or rest.has(x) != walk.proposal().has(x) }
  claim if check.size == walk.size()
      and not check.explains(kind, rest)
      and (every set in walk.family() { check.explains(kind, set) }) {
    check.explains_minimally(kind.other(), proposal)
  }

  if check.size == walk.size() and (every set in walk.family() { check.explains(kind, set) }) {
    kinds_are_dual(check, kind, rest, proposal)
    prove every member in proposal {
      not check.explains(kind.other(), minus(proposal, member))
    } by {
      less_would_miss(walk, minus(proposal, member), member)
      if walk.family().first_where(set => not meets(minus(proposal, member), set)) is some(set) {
        opposite_kinds_meet(check, kind, set, minus(proposal, member))
      }
    }
  }
}

pub proof fn what_is_listed(explorer: Explorer, check: Check, kind: Kind) {
  require explorer.agrees_with(check)
  claim every set in explorer.listed(kind) {
    is_ascending(set) and is_below(set, check.size) and check.explains_minimally(kind, set)
  }
}

// Once the search is over, every minimal explanation has been listed.
pub proof fn nothing_is_missed(explorer: Explorer, check: Check, kind: Kind, set: List<Size>) {
  require explorer.agrees_with(check) and explorer.need() == :nothing
  require set.size <= Size.max_items() and check.size <= Size.max_items()
  claim if is_ascending(set) and is_below(set, check.size) and check.explains_minimally(kind, set) {
    explorer.listed(kind).has(set)
  }

  if is_ascending(set) and is_below(set, check.size) and check.explains_minimally(kind, set) {
    one_is_inside(explorer, check, kind, set)
    prove every known in explorer.listed(kind) {
      if is_subset(known, set) { known == set }
    } by {
      nothing_is_smaller(check, kind, known, set)
    }
  }
}

proof fn one_is_inside(explorer: Explorer, check: Check, kind: Kind, set: List<Size>) {
  require explorer.agrees_with(check) and explorer.need() == :nothing
  require set.size <= Size.max_items() and check.size <= Size.max_items()
  require is_below(set, check.size) and check.explains(kind, set)
  claim any known in explorer.listed(kind) { is_subset(known, set) }

  walk = explorer.walk
  if kind == explorer.favor {
    // The rest would be a new hitting set, unless it misses a known set, which is then in this one.
    rest = complement(set, check.size)
    kinds_are_dual(check, kind, set, rest)
    prove not hits_all(rest, walk.family())
  } else {
    prove every known in walk.family() { meets(set, known) } by {
      opposite_kinds_meet(check, explorer.favor, known, set)
    }

    // The walk has left no new hitting set, so this one has an accepted one inside it.
    prove not is_new(set, walk.family(), walk.accepted)
  }
}

// Unless something is being shrunk, the subject explains just when the proposal doesn't.
proof fn the_subject_is_asked_about(explorer: Explorer, subject: [Size]) {
  require is_below(subject, explorer.size)
  require explorer.shrink is not none or every x in 0..explorer.size {
    explorer.fixed.has(x) or subject.has(x) != explorer.walk.proposal().has(x)
  }

  claim every check: Check {
    if explorer.shrink is none
        and check.size == explorer.size
        and have_same_members(check.fixed, explorer.fixed) {
      check.explains(explorer.favor, subject)
        != check.explains(explorer.favor.other(), explorer.walk.proposal())
    }
  } by {
    kinds_are_dual(check, explorer.favor, subject, explorer.walk.proposal())
  }
}

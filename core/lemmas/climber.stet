// Why the lightest hitting sets are the cheapest explanations.

part of climber

// The members that cost 0 weigh less in all than a cost of 1 does.
proof fn weight_follows_cost(set: [Int], weights: [Weight], costs: [Cost]) {
  require are_scaled(weights, costs) and is_distinct(set) and is_below(set, costs.size)

  spec scaled = price(set, costs) * (costs.size + 1)
  claim scaled <= weigh(set, weights) <= scaled + costs.size
  claim weigh(set, weights) <= costs.size * (1 << 78)

  pigeonhole_in_range(set, position => position, 0, costs.size)
  sum_bounds(set, position => weight_at(position, weights), 0, 1 << 78)
  each_adds_its_cost(set, weights, costs)
}

proof fn each_adds_its_cost(set: [Int], weights: [Weight], costs: [Cost]) {
  decreases set.size
  require are_scaled(weights, costs) and is_below(set, costs.size)

  spec scaled = price(set, costs) * (costs.size + 1)
  claim scaled <= weigh(set, weights) <= scaled + set.size

  if set.size > 0 { each_adds_its_cost(set[..set.size - 1], weights, costs) }
}

proof fn limit_follows_ceiling(weight: Int, cost: Int, scale: Scale, ceiling: i128?) {
  require cost * scale <= weight < (cost + 1) * scale and 0 <= weight <= 1 << 126
  require is_within(0, ceiling)
  claim (weight <= limit_of(ceiling, scale)) == is_within(cost, ceiling)
}

// Each element of a proposal is all that hits some opposite explanation, so none is needless.
proof fn proposal_is_minimal(check: Check, kind: Kind, frontier: Frontier, proposal: [Size]) {
  require frontier.state == :proposing and have_same_members(proposal, frontier.proposed())
  require check.size == frontier.weights.size and check.explains(kind, frontier.proposed())
  require every set in frontier.family { check.explains(kind.other(), set) }
  claim check.explains_minimally(kind, proposal)

  what_is_proposed(frontier)
  prove every member in proposal { not check.explains(kind, minus(proposal, member)) } by {
    smaller = minus(proposal, member)

    // Without these two steps the search is so long that it can fail in an importer's project.
    prove is_subset(smaller, minus(frontier.proposed(), member)) and is_below(smaller, check.size)
    prove any set in frontier.family { not meets(smaller, set) }
    if frontier.family.first_where(set => not meets(smaller, set)) is some(set) {
      opposite_kinds_meet(check, kind, smaller, set)
    }
  }
}

// What it has found is the cheapest, and once it's over, that's all.
pub proof fn what_is_climbed(climber: Climber, check: Check) {
  require climber.agrees_with(check)
  claim climber.goal.starts_with(check, climber.found())
  claim if climber.need() == :nothing { climber.goal.is_met_by(check, climber.found()) }

  goal = climber.goal
  frontier = climber.frontier
  prove every set: List<Size> {
    if goal.wants(check, set) and not climber.found().has(set) {
      frontier.state != :finished and every earlier in climber.found() {
        price(earlier, goal.costs) <= price(set, goal.costs)
      }
    }
  } by {
    the_frontier_owes_it(frontier, goal.costs, check, goal.kind, set)
    if frontier.state == :finished { none_is_left(frontier, set) }
  }
}

// A minimal explanation that the frontier hasn't accepted is a new hitting set, so the frontier has
// accepted none that costs more.
proof fn the_frontier_owes_it(
  frontier: Frontier,
  costs: [Cost],
  check: Check,
  kind: Kind,
  set: List<Size>,
) {
  require are_scaled(frontier.weights, costs) and check.size == costs.size
  require every known in frontier.family { check.explains(kind.other(), known) }
  require every earlier in frontier.accepted {
    is_ascending(earlier) and is_below(earlier, costs.size) and check.explains(kind, earlier)
  }

  require set.size <= Size.max_items() and is_ascending(set) and is_below(set, check.size)
  require check.explains_minimally(kind, set) and not frontier.accepted.has(set)
  claim is_new(set, frontier.family, frontier.accepted)
  claim every earlier in frontier.accepted { price(earlier, costs) <= price(set, costs) }

  prove every known in frontier.family { meets(set, known) } by {
    opposite_kinds_meet(check, kind, set, known)
  }

  prove every earlier in frontier.accepted { not is_subset(earlier, set) } by {
    nothing_is_smaller(check, kind, earlier, set)
  }

  // So it's a new hitting set,
  prove is_new(set, frontier.family, frontier.accepted)

  weight_follows_cost(set, frontier.weights, costs)

  // and the frontier has accepted none that's heavier.
  prove every earlier in frontier.accepted { price(earlier, costs) <= price(set, costs) } by {
    // What weighs no more costs no more.
    weight_follows_cost(earlier, frontier.weights, costs)
  }
}

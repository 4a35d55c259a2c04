// One branch of the search for the lightest hitting sets. It stands for every set that has all of
// its chosen elements and none of its barred ones.

import ./hitting_sets { Weight, hits_all, is_family, weigh, weight_at }
import ./sets { is_below, is_distinct, is_subset, meets }

pub data Branch {
  // No hitting set in the branch is lighter than this.
  bound: i128 = 0,
  chosen: List<Size> = [],
  barred: List<Size> = [],
}

pub type Verdict =
  // It has no hitting set within the limit.
  | hopeless
  // Its bound can be raised to this.
  | heavier(i128)
  // No set relies on this chosen element, so none of its hitting sets is minimal.
  | needless(Size)
  // Some set isn't hit yet, and this is a good element to decide next.
  | undecided(Size)
  // The chosen elements are a minimal hitting set, and the bound is their weight.
  | complete

type Role = open | chosen | barred

// Each weight is split into a part that's counted in the bound, and a part that's spare.
data Estimate { bound: i128, spare: List<Weight> }

pub spec fn Branch.has(self, set: [Int]) -> Bool {
  is_subset(@chosen, set) and not meets(@barred, set)
}

pub spec fn Branch.is_open(self, element: Int) -> Bool {
  not @chosen.has(element) and not @barred.has(element)
}

// Whether it decides each element once at most, and only those below `size`.
pub spec fn Branch.fits(self, size: Int) -> Bool {
  is_distinct(@chosen)
    and is_distinct(@barred)
    and not meets(@chosen, @barred)
    and is_below(@chosen, size)
    and is_below(@barred, size)
}

// Whether none of its hitting sets is lighter than `bound`.
pub spec fn Branch.is_bounded(self, bound: Int, family: [List<Size>], weights: [Weight]) -> Bool {
  every set: List<Size> {
    if @has(set) and hits_all(set, family) { bound <= weigh(set, weights) }
  }
}

// Whether this is the only chosen element that a set has.
pub spec fn Branch.hits_only_by(self, element: Int, set: [Int]) -> Bool {
  set.has(element) and every other in @chosen { other == element or not set.has(other) }
}

pub spec fn Branch.needs(self, element: Int, family: [List<Size>]) -> Bool {
  any set in family { @hits_only_by(element, set) }
}

pub spec fn Branch.is_complete(self, family: [List<Size>], weights: [Weight]) -> Bool {
  hits_all(@chosen, family)
    and (every element in @chosen { @needs(element, family) })
    and weigh(@chosen, weights) <= @bound
}

// This falls when the bound is raised, and it's more than that of the branch's two halves together.
pub spec fn Branch.work_left(self, size: Int, limit: Int) -> Int {
  claim result >= 1

  1 + max(work_below(size - @chosen.size - @barred.size, limit) - @bound, 0)
}

spec fn work_below(open_count: Int, limit: Int) -> Int {
  decreases max(open_count, 0)
  claim result >= max(limit, 0)

  if open_count <= 0 {
    max(limit, 0)
  } else {
    2 * work_below(open_count - 1, limit) + max(limit, 0) + 2
  }
}

// Looks through the family to see what should be done with the branch.
pub fn Branch.assess(self, family: [List<Size>], weights: [Weight], limit: i128) -> Verdict {
  proved require @fits(weights.size) and is_family(family, weights.size)
  claim match result {
    :hopeless => @is_bounded(limit + 1, family, weights)
    :heavier(bound) => @bound < bound <= limit and @is_bounded(bound, family, weights)
    :needless(element) => @chosen.has(element) and not @needs(element, family)
    :undecided(element) => element < weights.size and @is_open(element)
    :complete => @is_complete(family, weights)
  }

  roles = @roles(weights.size)
  estimate = @estimate(family, weights, roles, limit) else return :hopeless
  if estimate.bound > @bound { return :heavier(estimate.bound) }
  if @first_needless(family, roles) is some(element) { return :needless(element) }
  if family.all(set => is_hit(set, roles)) { return :complete }
  :undecided(most_wanted(family, roles, estimate.spare) else return :hopeless)
}

// The sets that have this element, and those that don't.
pub fn Branch.halves(self, element: Size) -> (Branch, Branch) {
  proved require @is_open(element)
  claim every set: List<Size> {
    Int(result.0.has(set)) + Int(result.1.has(set)) == Int(@has(set))
  }

  claim result.0.bound == @bound and result.1.bound == @bound
  claim every size: Size {
    if element < size and @fits(size) { result.0.fits(size) and result.1.fits(size) }
  }

  claim every size: Size, limit: i128 {
    if element < size and @fits(size) and 0 <= @bound <= limit {
      result.0.work_left(size, limit) + result.1.work_left(size, limit) < @work_left(size, limit)
    }
  }

  prove every size: Size {
    if element < size and @fits(size) { @chosen.size + @barred.size < size }
  } by {
    pigeonhole_in_range(@chosen + @barred + [element], x => x, 0, size)
  }

  (Branch { ..self, chosen: @chosen + [element] }, Branch { ..self, barred: @barred + [element] })
}

// The lightest element of a set that's neither chosen nor barred.
//
// Of those that weigh nothing, it's the last. Shrinking finds the set that ends earliest, so that
// one is seldom in an earlier set, and choosing it seldom makes an earlier choice needless.
pub fn Branch.lightest_open(self, set: [Size], weights: [Weight]) -> Size? {
  proved require @fits(weights.size) and is_below(set, weights.size)
  claim match result {
    some(element) => set.has(element) and @is_open(element)
    none => every element in set { not @is_open(element) }
  }

  roles = @roles(weights.size)
  open = set.filter(element => roles[element] == :open)
  if open.last_where(element => weights[element] == 0) is some(free) { return free }
  open.min_by(element => weights[element])
}

pub fn Branch.is_sole_hit(self, element: Size, set: [Size]) -> Bool {
  claim result == @hits_only_by(element, set)

  set.has(element) and @chosen.all(other => other == element or not set.has(other))
}

fn Branch.roles(self, size: Size) -> List<Role> {
  proved require @fits(size)
  claim result.size == size and @matches(result)

  var roles = List.filled(size, Role.open)
  assign(edit roles, @chosen, :chosen)
  assign(edit roles, @barred, :barred)
  roles
}

fn assign(edit roles: List<Role>, elements: [Size], role: Role) {
  proved require is_below(elements, roles.size)
  claim roles.size == old roles.size
  claim every x, now in roles {
    now == if elements.has(x) { role } else { (old roles)[x] }
  }

  for element in elements { roles[element] = role }
}

// A hitting set has to pay for some element of each set. So each set in turn takes the same share
// from the spare weights of all its elements, as much as the lightest has, and the shares add up to
// a bound. Returns none if that passes the limit, or if all of some set is barred.
fn Branch.estimate(
  self,
  family: [List<Size>],
  weights: [Weight],
  roles: [Role],
  limit: i128,
) -> Estimate? {
  proved require @fits(weights.size) and is_family(family, weights.size)
  proved require roles.size == weights.size and @matches(roles)
  claim match result {
    some(estimate) => weigh(@chosen, weights) <= estimate.bound <= limit
      and @is_bounded(estimate.bound, family, weights)
      and estimate.spare.size == weights.size
    none => @is_bounded(limit + 1, family, weights)
  }

  var bound: i128 = 0, spare = copy weights
  for at, element in @chosen {
    invariant spare.size == weights.size and 0 <= bound <= at * (1 << 78)
    invariant bound == weigh(@chosen[..at], weights)
    invariant every later in at..@chosen.size { spare[@chosen[later]] == weights[@chosen[later]] }
    invariant @is_covered(bound, spare, family, weights)

    spec before = spare
    share = spare[element]
    bound += share
    spare[element] = 0
    proof a_share_is_paid(self, bound - share, share, [element], before, spare, family, weights)
  }

  if bound > limit { return none }
  for set in family {
    invariant spare.size == weights.size and weigh(@chosen, weights) <= bound <= limit
    invariant @is_covered(bound, spare, family, weights)

    share = try least_spare(set, roles, spare)
    if share == 0 { continue }
    spec before = spare
    take_share(edit spare, set, roles, share)
    proof a_share_is_paid(self, bound, share, set, before, spare, family, weights)
    if share > limit - bound { return none }
    bound += share
  }

  Estimate { bound, spare }
}

fn least_spare(set: [Size], roles: [Role], spare: [Weight]) -> Weight? {
  proved require is_below(set, roles.size) and spare.size == roles.size
  claim every element in set {
    roles[element] == :barred or (result is some(least) and least <= spare[element])
  }

  var least: Weight? = none
  for element in set {
    if roles[element] == :barred { continue }
    if spare[element] == 0 { return 0 }
    least = min(spare[element], least else spare[element])
  }

  least
}

fn take_share(edit spare: List<Weight>, set: [Size], roles: [Role], share: Weight) {
  proved require is_distinct(set) and is_below(set, roles.size) and spare.size == roles.size
  proved require every element in set { roles[element] == :barred or share <= spare[element] }
  claim spare.size == old spare.size
  claim every x, left in spare {
    left == (old spare)[x] - if set.has(x) and roles[x] != :barred { share } else { 0 }
  }

  for element in set {
    if roles[element] != :barred { spare[element] -= share }
  }
}

fn Branch.first_needless(self, family: [List<Size>], roles: [Role]) -> Size? {
  proved require @fits(roles.size) and @matches(roles) and is_family(family, roles.size)
  claim match result {
    some(element) => @chosen.has(element) and not @needs(element, family)
    none => every element in @chosen { @needs(element, family) }
  }

  var is_needed = List.filled(roles.size, false)
  for at, set in family {
    invariant every element in @chosen { is_needed[element] == @needs(element, family[..at]) }

    if @only_hit(set, roles) is some(element) { is_needed[element] = true }
  }

  @chosen.first_where(element => not is_needed[element])
}

// The set's chosen element, if it has exactly one.
fn Branch.only_hit(self, set: [Size], roles: [Role]) -> Size? {
  proved require @fits(roles.size) and @matches(roles)
  proved require is_distinct(set) and is_below(set, roles.size)
  claim if result is some(element) { element < roles.size }
  claim every element in @chosen { (result == element) == @hits_only_by(element, set) }

  at = try set.find_where(element => roles[element] == :chosen)
  if is_hit(set[at + 1..], roles) { none } else { set[at] }
}

fn is_hit(set: [Size], roles: [Role]) -> Bool {
  proved require is_below(set, roles.size)

  set.any(element => roles[element] == :chosen)
}

// Any open element would do. One with no spare weight may be chosen without raising the bound, and
// one that's in many unhit sets, or in small ones, settles the most.
fn most_wanted(family: [List<Size>], roles: [Role], spare: [Weight]) -> Size? {
  proved require is_family(family, roles.size) and spare.size == roles.size
  claim match result {
    some(element) => element < roles.size and roles[element] == :open
    none => every role in roles { role != :open }
  }

  var votes = List.filled(roles.size, 0.0)
  for set in family {
    if is_hit(set, roles) { continue }
    vote = 1.0 / F64(set.count(element => roles[element] == :open))
    for element in set { votes[element] += vote }
  }

  var best: Size? = none, most = 0.0
  for element, role in roles {
    score = if spare[element] == 0 { votes[element] } else { 0.0 }
    if role == :open and (best is none or score > most) {
      best = element
      most = score
    }
  }

  best
}

spec fn Branch.matches(self, roles: [Role]) -> Bool {
  every element, role in roles {
    (role == :chosen) == @chosen.has(element) and (role == :barred) == @barred.has(element)
  }
}

// Whether each of its hitting sets weighs at least the bound and its elements' spare weights.
spec fn Branch.is_covered(
  self,
  bound: Int,
  spare: [Weight],
  family: [List<Size>],
  weights: [Weight],
) -> Bool {
  every set: List<Size> {
    if @has(set) and hits_all(set, family) { bound + weigh(set, spare) <= weigh(set, weights) }
  }
}

// Each hitting set has one of the elements that gave up a share, so the bound can grow by as much.
proof fn a_share_is_paid(
  branch: Branch,
  bound: Int,
  share: Weight,
  payers: [Size],
  before: [Weight],
  after: [Weight],
  family: [List<Size>],
  weights: [Weight],
) {
  require branch.is_covered(bound, before, family, weights)
  require meets(branch.chosen, payers) or (any set in family { set == payers })
  require after.size == before.size and every x, left in after { left <= before[x] }
  require every x in payers {
    x < after.size and (branch.barred.has(x) or after[x] + share <= before[x])
  }

  claim branch.is_covered(bound + share, after, family, weights)

  prove every set: List<Size> {
    if branch.has(set) and hits_all(set, family) { weigh(set, after) + share <= weigh(set, before) }
  } by {
    // That element gave up the share, and none of the others gained.
    if set.find_where(x => payers.has(x)) is some(at) {
      sum_le(set.without(at), x => weight_at(x, after), x => weight_at(x, before))
    }
  }
}

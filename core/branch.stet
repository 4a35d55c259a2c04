// One branch of the search for the lightest hitting sets. It stands for every set that has all of
// its chosen elements and none of its barred ones.

pub type Weight = i128 where 0 <= it <= 1 << 78

pub data Branch {
  // No hitting set in the branch is lighter than this.
  bound: i128 = 0,
  chosen: List<Size> = [],
  barred: List<Size> = [],
}

pub type Verdict =
  // It has no hitting set within the limit.
  | hopeless
  // Its bound can be raised to this.
  | heavier(i128)
  // No set relies on this chosen element, so none of its hitting sets is minimal.
  | needless(Size)
  // Some set isn't hit yet, and this is a good element to decide next.
  | undecided(Size)
  // The chosen elements are a minimal hitting set, and the bound is their weight.
  | complete

type Role = open | chosen | barred

// Each weight is split into a part that's counted in the bound, and a part that's spare.
data Estimate { bound: i128, spare: List<Weight> }

// Looks through the family to see what should be done with the branch.
pub fn Branch.assess(self, family: [List<Size>], weights: [Weight], limit: i128) -> Verdict {
  roles = @roles(weights.size)
  estimate = @estimate(family, weights, roles, limit) else return :hopeless
  if estimate.bound > @bound { return :heavier(estimate.bound) }
  if @first_needless(family, roles) is some(element) { return :needless(element) }
  if family.all(set => is_hit(set, roles)) { return :complete }
  :undecided(most_wanted(family, roles, estimate.spare) else return :hopeless)
}

// The lightest element of a set that's neither chosen nor barred.
pub fn Branch.lightest_open(self, set: [Size], weights: [Weight]) -> Size? {
  roles = @roles(weights.size)
  set.filter(element => roles[element] == :open).min_by(element => weights[element])
}

// Whether this is the only chosen element that a set has.
pub fn Branch.is_sole_hit(self, element: Size, set: [Size]) -> Bool {
  set.has(element) and @chosen.all(other => other == element or not set.has(other))
}

fn Branch.roles(self, size: Size) -> List<Role> {
  var roles = List.filled(size, Role.open)
  for element in @chosen { roles[element] = :chosen }
  for element in @barred { roles[element] = :barred }
  roles
}

// A hitting set has to pay for some element of each set. So each set in turn takes the same share
// from the spare weights of all its elements, as much as the lightest has, and the shares add up to
// a bound. Returns none if that passes the limit, or if all of some set is barred.
fn Branch.estimate(
  self,
  family: [List<Size>],
  weights: [Weight],
  roles: [Role],
  limit: i128,
) -> Estimate? {
  var bound: i128 = 0, spare = copy weights
  for element in @chosen {
    bound += spare[element]
    spare[element] = 0
  }

  if bound > limit { return none }
  for set in family {
    share = try least_spare(set, roles, spare)
    if share == 0 { continue }
    if share > limit - bound { return none }
    bound += share
    take_share(edit spare, set, roles, share)
  }

  Estimate { bound, spare }
}

fn least_spare(set: [Size], roles: [Role], spare: [Weight]) -> Weight? {
  var least: Weight? = none
  for element in set {
    if roles[element] == :barred { continue }
    if spare[element] == 0 { return 0 }
    least = min(spare[element], least else spare[element])
  }

  least
}

fn take_share(edit spare: List<Weight>, set: [Size], roles: [Role], share: Weight) {
  for element in set {
    if roles[element] != :barred { spare[element] -= share }
  }
}

fn Branch.first_needless(self, family: [List<Size>], roles: [Role]) -> Size? {
  var is_needed = List.filled(roles.size, false)
  for set in family {
    if only_hit(set, roles) is some(element) { is_needed[element] = true }
  }

  @chosen.first_where(element => not is_needed[element])
}

// The set's chosen element, if it has exactly one.
fn only_hit(set: [Size], roles: [Role]) -> Size? {
  at = try set.find_where(element => roles[element] == :chosen)
  if is_hit(set[at + 1..], roles) { none } else { set[at] }
}

fn is_hit(set: [Size], roles: [Role]) -> Bool { set.any(element => roles[element] == :chosen) }

// Any open element would do. One with no spare weight may be chosen without raising the bound, and
// one that's in many unhit sets, or in small ones, settles the most.
fn most_wanted(family: [List<Size>], roles: [Role], spare: [Weight]) -> Size? {
  var votes = List.filled(roles.size, 0.0)
  for set in family {
    if is_hit(set, roles) { continue }
    vote = 1.0 / F64(set.count(element => roles[element] == :open))
    for element in set { votes[element] += vote }
  }

  var best: Size? = none, most = 0.0
  for element, role in roles {
    score = if spare[element] == 0 { votes[element] } else { 0.0 }
    if role == :open and (best is none or score > most) {
      best = element
      most = score
    }
  }

  best
}

import ./masks { elements }

const path: List<List<Size>> = [[0, 1], [1, 2], [2, 3]]

fn verdict(branch: Branch, limit: i128 = 99) -> Verdict { branch.assess(path, [2, 3, 4, 9], limit) }

// The three sets take shares of 2, 1 and 3.
expect verdict(Branch {}) == :heavier(6)
expect verdict(Branch {}, limit: 6) == :heavier(6)
expect verdict(Branch {}, limit: 5) == :hopeless
expect verdict(Branch { barred: [2] }) == :heavier(12)
expect verdict(Branch { barred: [1, 2] }) == :hopeless
expect verdict(Branch { bound: 6, chosen: [0] }) == :undecided(2)
expect verdict(Branch { bound: 6, chosen: [0, 2] }) == :complete
expect verdict(Branch { bound: 9, chosen: [0, 1] }) == :needless(0)

// A set of the numbers below 6, with a bit for each.
type Mask = Int where 0 <= it < 64

test "no hitting set in a branch is lighter than its bound" (
  family: List<Mask>,
  weights: [u8; 6],
  decided: Mask,
  choices: Mask,
) {
  chosen = decided & choices
  branch = Branch { chosen: elements(chosen), barred: elements(decided - chosen) }
  lightest = List
    .filled_by(64, mask => mask)
    .filter(mask => mask & decided == chosen and family.all(set => set & mask != 0))
    .map(mask => elements(mask).sum(element => Int(weights[element])))
    .min()

  match branch.assess(family.map(set => elements(set)), weights.map(w => Weight(w)), 9999) {
    :hopeless => expect lightest is none
    :heavier(bound) => expect lightest is some(weight) and bound <= weight
    else => expect lightest is not none
  }
}

expect Branch { barred: [0] }.lightest_open([0, 1, 2, 3], [1, 2, 2, 3]) == 1
expect Branch { barred: [3] }.lightest_open([0, 1, 2, 3], [1, 0, 0, 0]) == 2

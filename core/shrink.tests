import ./masks { elements }

data Outcome { members: List<Size>, questions: Int }

// Shrinks the numbers below `size`, where a subset explains if it has all of some clash.
fn shrunk(size: Size, clashes: [List<Size>]) -> Outcome {
  var shrink = Shrink.new(List.filled_by(size, i => Size(i))), questions = 0
  while not shrink.is_minimal() {
    trial = Set.of(shrink.trial())
    shrink.answer(clashes.any(clash => clash.all(member => trial.has(member))))
    questions += 1
  }

  Outcome { members: shrink.members, questions }
}

test "any one clash among eight members is found" {
  for mask in 0..256 {
    clash = elements(mask)
    expect shrunk(8, [clash]).members == clash
  }
}

test "of several clashes, it finds the one that ends earliest" {
  expect shrunk(9, [[0, 8], [2, 3, 5], [4, 6]]).members == [2, 3, 5]
}

test "an empty set is already minimal" {
  expect shrunk(0, [[]]) == Outcome { members: [], questions: 0 }
}

test "a small clash in a large set takes few questions" {
  clash: List<Size> = each([0, 1, 2], [17, 2000, 4000], [4093, 4094, 4095])
  outcome = shrunk(4096, [clash])
  expect outcome.members == clash and outcome.questions <= 3 * 13
}

test "a set that's already minimal takes about one question for each member" {
  all = List.filled_by(300, i => Size(i))
  outcome = shrunk(300, [all])
  expect outcome.members == all and outcome.questions <= 330
}

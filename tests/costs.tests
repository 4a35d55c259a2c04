// These count the calls that the check really gets, and work the README's limit out for themselves.
import conflicts { Kind, Search }
import random
import ./model { mask_of, monotone_tables, numbers_below }

fn most_checks(size: Size, member_count: Size) -> Int {
  var log2 = 0
  while 1 << log2 < size { log2 += 1 }
  member_count * (log2 + 2) + 4
}

// Returns how many explanations of the favored kind there were.
fn expect_few_checks(size: Size, favor: Kind, is_consistent: fn([Int]) -> Bool) -> Int {
  var search = Search.new(numbers_below(size), favor), favored = 0
  loop {
    var checks = 0
    found = search.next(subset => {
      checks += 1
      is_consistent(subset)
    }) else {
      expect checks == 0
      return favored
    }

    if found.kind == favor {
      expect checks <= most_checks(size, found.members.size)
      favored += 1
    } else {
      expect checks == 1
    }
  }
}

test "every explanation keeps to the limit, for every monotone check on up to four requirements" {
  for size in 0..=4 {
    for answers in monotone_tables(size) {
      for favor in Kind.all {
        _ = expect_few_checks(size, favor, subset => answers[mask_of(subset)])
      }
    }
  }
}

// Runs a search in which these are the only explanations of the favored kind.
fn expect_few_checks_for(size: Size, favor: Kind, sets: [List<Int>]) {
  favored = expect_few_checks(size, favor, subset => match favor {
    :clash => not sets.any(clash => clash.all(member => subset.has(member)))
    :repair => sets.any(repair => not repair.any(member => subset.has(member)))
  })

  expect favored == sets.size
}

test "so do a few small ones among thousands of requirements" {
  sets: List<List<Int>> = [[0], [2047], [4095], [1, 2, 3], [17, 2000, 4000], [2048, 4093, 4094]]
  expect_few_checks_for(each(4096, 4097), each(Kind.all), sets)
}

test "so does one with a single member, wherever that is" {
  favor = each(Kind.all)
  for member in 0..127 { expect_few_checks_for(127, favor, [[member]]) }
}

type Member = Int where 0 <= it < 500

test "so does one with any members" (members: List<Member>, favor: Kind) {
  expect_few_checks_for(500, favor, [members])
}

// Each even number is an upper bound on a version, and each odd one is a lower bound.
fn leave_a_version(bounds: [Int]) -> Bool {
  highest = bounds.filter(bound => bound % 2 == 0).min() else return true
  bounds.all(bound => bound % 2 == 0 or bound <= highest)
}

// The answers are right whichever set the walk branches on, so only this notices a poor choice,
// which takes millions of steps here. The limit is about twice what the search needs.
test "shuffled bounds on a version take few steps for each explanation" {
  var bounds = numbers_below(100), rng = random.new(each(1, 2, 3))
  rng.shuffle(edit bounds)

  // Each lower bound clashes with each upper one below it, and there are 51 ranges to settle on.
  expected = 50 * 51 / 2 + 51
  var search = Search.new(bounds, each(Kind.all)), listed = 0
  for _ in 0..50 * expected {
    if search.next_within(1, leave_a_version) is :found(_) { listed += 1 }
  }

  expect listed == expected and search.next_within(0, leave_a_version) is :finished
}

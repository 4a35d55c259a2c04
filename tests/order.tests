// Compares the checks and explanations of some searches with recordings of them.
//
// Callers rely on the order of a `Search` that has nothing fixed, and on the subsets that it
// checks, so its recordings have to stay as they are. A ranked search's may be made again for a new
// version. They show that its order doesn't change from run to run, or by accident.
import conflicts { Kind, RankedSearch, Search }
import ./either { Either }
import ./model { mask_of, numbers_below }
import ./problems { suits_a_vegan }

// Each subset that's checked and each explanation, in turn, with a bit for each member.
fn transcript(take search: Either<Int>, is_consistent: fn([Int]) -> Bool) -> Text {
  var events = List<Text>()
  loop {
    found = search.next(subset => {
      events.push("{mask_of(subset)}")
      is_consistent(subset)
    }) else return events.join(" ")

    events.push("{found.kind.name}={mask_of(found.positions)}")
  }
}

fn unranked(size: Size, favor: Kind) -> Either<Int> {
  :unranked(Search.new(numbers_below(size), favor))
}

fn fingerprint(text: Str) -> u64 {
  var hash: u64 = 0
  for byte in text.bytes { hash = hash *% 1_000_003 +% u64(byte) }
  hash
}

fn is_a_vegan_meal(positions: [Int]) -> Bool {
  menu = ["ham", "olives", "vegan", "cheese"]
  suits_a_vegan(positions.map(position => menu[position]))
}

test "a small search asks and lists what it always has" {
  expect transcript(unranked(4, :clash), is_a_vegan_meal)
    == "15 3 7 5 4 clash=5 11 repair=4 14 6 10 12 clash=12 6 repair=9"
  expect transcript(unranked(4, :repair), is_a_vegan_meal)
    == "0 12 8 10 11 repair=4 4 12 6 7 repair=9 12 clash=12 5 clash=5"
}

fn fits(subset: [Int]) -> Bool { subset.sum(i => 1 + i * 7 % 11) <= 25 }

test "so does one with hundreds of explanations" {
  expect fingerprint(transcript(unranked(12, :clash), fits)) == 1633250852231503649
  expect fingerprint(transcript(unranked(12, :repair), fits)) == 5550417586915231015
}

test "a small ranked search asks and lists what was recorded for this version" {
  search = RankedSearch.new(numbers_below(4), :repair, [2, 1, 5, 1])
  expect transcript(:ranked(search), is_a_vegan_meal)
    == "15 5 0 4 1 14 6 12 8 6 repair=9 11 repair=4"
}

fn ranked_fingerprint(kind: Kind, ceiling: i128? = none, fixed: [Int] = []) -> u64 {
  costs = numbers_below(12).map(i => i % 4)
  search = RankedSearch.new(numbers_below(12), kind, costs, ceiling, fixed)
  fingerprint(transcript(:ranked(search), fits))
}

expect ranked_fingerprint(:clash) == 1290508518485213612
expect ranked_fingerprint(:repair) == 15333634474731876055
expect ranked_fingerprint(:repair, ceiling: 10, fixed: [5, 2]) == 4884448760438727341

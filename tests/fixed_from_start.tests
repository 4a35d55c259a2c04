// Unranked searches that have some requirements fixed from the start.
import conflicts { Kind, Refusal, Search }
import ./either { listed_twice }
import ./listing { by_searching }
import ./model { by_trying_every_subset, members_of, monotone_tables, numbers_below }
import ./problems { Member, avoiding_triples, suits_a_vegan }

fn listed(fixed: [Int], favor: Kind) -> List<Text> {
  search = Search.with_fixed(["ham", "olives", "vegan", "cheese"], fixed, favor)
  listed_twice(:unranked(search), suits_a_vegan)
    .map(found => "{found.kind.name} {found.members.join("+")} at {found.positions}")
    .sorted()
}

test "what's fixed is never blamed or dropped" {
  favor = each(Kind.all)
  expect listed([2], favor)
    == ["clash cheese at [3]", "clash ham at [0]", "repair ham+cheese at [0, 3]"]
  expect listed([0], favor) == ["clash vegan at [2]", "repair vegan at [2]"]
}

test "fixed requirements that can't hold give one empty clash and no repair" {
  expect listed([0, 2], each(Kind.all)) == ["clash  at []"]
}

expect listed([2, 1, 2], :clash) == listed([1, 2], :clash)

test "a mark that matches no requirement is refused" {
  mark = each(-1, 4, Int.min_value(), Int.max_value())
  expect listed([0, mark], :clash) fails Refusal.no_such_position(mark)
  expect Search<Int>.with_fixed([], [0]) fails :no_such_position(0)
}

// The marks are given in descending order.
fn start(size: Size, fixed: Int, favor: Kind) -> Search<Int> {
  Search.with_fixed(numbers_below(size), members_of(fixed, size).reversed(), favor)
}

test "any marks and any monotone check on up to four requirements get what every subset gives" {
  favor = each(Kind.all)
  for size in 0..=4 {
    for answers in monotone_tables(size) {
      for fixed in 0..1 << size {
        expected = by_trying_every_subset(size, subset => answers[subset], fixed)
        expect by_searching(start(size, fixed, favor), fixed, subset => answers[subset]) == expected
      }
    }
  }
}

test "so do small clashes that overlap" (
  triples: List<(Member, Member, Member)>,
  marks: [Member; 3],
  favor: Kind,
) {
  answers = avoiding_triples(triples)
  fixed = (1 << marks[0]) | (1 << marks[1]) | (1 << marks[2])
  expected = by_trying_every_subset(10, subset => answers[subset], fixed)
  expect by_searching(start(10, fixed, favor), fixed, subset => answers[subset]) == expected
}

test "even a check that contradicts itself can't get what's fixed blamed or left out" (
  replies: [Bool; 32],
  fixed: u8,
  favor: Kind,
) {
  var asked = 0
  listing = by_searching(start(8, fixed, favor), fixed, _ => {
    asked += 1
    replies[asked % 32]
  })

  expect (listing.clashes + listing.repairs).all(set => set & fixed == 0)
}

import ./tests/problems { suits_a_vegan }

fn listed(
  requirements: List<Text>,
  is_consistent: fn([Text]) -> Bool,
  favor: Kind = :clash,
) -> List<Text> {
  var search = Search.new(requirements, favor), lines = List<Text>()
  while search.next(is_consistent) is some(found) {
    lines.push("{found.kind.name} {found.members.join("+")} at {found.positions}")
  }

  // A search that has finished stays finished.
  expect search.next(_ => panic("there's nothing left to check")) is none
  lines.sorted()
}

test "it lists the clashes and the repairs, and leaves out what's innocent" {
  expect listed(["ham", "olives", "vegan", "cheese"], suits_a_vegan) == [
    "clash ham+vegan at [0, 2]",
    "clash vegan+cheese at [2, 3]",
    "repair ham+cheese at [0, 3]",
    "repair vegan at [2]",
  ]
}

test "equal requirements are told apart by their positions" {
  expect listed(["ham", "vegan", "ham"], suits_a_vegan) == [
    "clash ham+vegan at [0, 1]",
    "clash vegan+ham at [1, 2]",
    "repair ham+ham at [0, 2]",
    "repair vegan at [1]",
  ]
}

expect listed(["ham", "cheese"], suits_a_vegan) == ["repair  at []"]
expect listed([], suits_a_vegan) == ["repair  at []"]
expect listed(["ham", "cheese"], _ => false) == ["clash  at []"]
expect listed([], _ => false) == ["clash  at []"]

// An app needs lib, which can't hold with old. As README.md advises, the check counts lib in
// whenever it sees app.
fn can_be_installed(packages: [Str]) -> Bool {
  has_lib = packages.has("lib") or packages.has("app")
  not (has_lib and packages.has("old"))
}

test "a requirement that brings what it needs is blamed for that too" {
  var search = Search.new(["app", "lib", "old"]), lines = List<Text>()
  while search.next(can_be_installed) is some(found) {
    lines.push("{found.kind.name} {found.members.join("+")}")
  }

  expect lines == ["clash app+old", "repair old", "clash lib+old", "repair app+lib"]
}

test "the check gets each subset in its original order" {
  _ = listed(["a", "b", "c", "d", "e", "f"], subset => {
    expect subset.is_sorted() and Set.of(subset).size == subset.size
    subset.size <= 3
  }, each(Kind.all))
}

test "the first of 2^100 repairs comes without the others" {
  var search = Search.new(List.filled_by(200, i => i / 2)), kinds = List<Kind>()
  for _ in 0..101 {
    found = search.next(slots => Set.of(slots).size == slots.size) else panic("it ended early")
    kinds.push(found.kind)
  }

  expect kinds == List.filled(100, Kind.clash) + [Kind.repair]
}

test "favoring repairs finds all 100 of them ahead of 2^100 clashes" {
  var search = Search.new(List.filled_by(200, i => i / 2), favor: :repair)
  for pair in 0..100 {
    found = search.next(slots => Set.of(slots).size < 100) else panic("it ended early")
    expect found.kind == :repair and found.members == [pair, pair]
  }
}

test "an explanation of the kind that isn't favored takes one check" {
  favor = each(Kind.all)
  var search = Search.new(List.filled_by(8, i => i), favor), others = 0
  loop {
    var checks = 0
    found = search.next(subset => {
      checks += 1
      subset.size <= 3
    }) else break

    if found.kind != favor {
      expect checks == 1
      others += 1
    }
  }

  expect others == if favor == :clash { 56 } else { 70 }
}

test "a move takes a step of the budget, as a check does" {
  favor = each(Kind.all)
  var search = Search.new(List.filled_by(8, i => i), favor), explorer = Explorer.new(8, favor)
  var moves_in_a_row = 0, most_in_a_row = 0
  while explorer.need() != :nothing {
    var checks = 0
    _ = search.next_within(1, subset => {
      checks += 1
      subset.sum() <= 12
    })

    if explorer.need() == :move {
      explorer.move()
      expect checks == 0
      moves_in_a_row += 1
      most_in_a_row = max(most_in_a_row, moves_in_a_row)
    } else {
      _ = explorer.answer(explorer.question().sum() <= 12)
      expect checks == 1
      moves_in_a_row = 0
    }

    expect search.explorer.need() == explorer.need()
  }

  // With no run of moves, a step that made them all at once would pass.
  expect most_in_a_row > 1
}

// Who takes each of so many moves.
fn movers(edit turns: Turns, count: Size, effort: F64, do_they_find: Bool = false) -> List<Size> {
  var taken = List<Size>()
  for _ in 0..count {
    taken.push(turns.current)
    turns.charge_move(effort)
    if do_they_find { turns.reward_a_find() }
    turns.pass()
  }

  taken
}

test "the others wait, and then they all work alike" {
  var turns = Turns.new([0.0, 25.0])
  expect movers(edit turns, 7, 10.0) == [0, 0, 0, 1, 0, 1, 0]
}

test "one that keeps finding explanations keeps the turn" {
  var turns = Turns.new([0.0, 25.0])
  _ = movers(edit turns, 3, 10.0)
  expect movers(edit turns, 4, reward, do_they_find: true) == [1, 1, 1, 1]
}

test "but it can't save up for later" {
  var turns = Turns.new([0.0, 25.0])
  _ = movers(edit turns, 99, 10.0, do_they_find: true)
  expect movers(edit turns, 4, 10.0) == [0, 0, 0, 1]
}

test "only the others pay for checks" {
  var turns = Turns.new([0.0, 25.0])
  turns.charge_check(9)
  expect movers(edit turns, 3, 10.0) == [0, 0, 0]
  turns.charge_check(9)
  expect turns.debts == [30.0, 34.0 + price_of_a_check]
}

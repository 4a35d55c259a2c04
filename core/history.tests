fn shown_up_to_five() -> History {
  var history = History.new()
  expect history.add([1], 4) and history.add([0, 2], 5)
  history
}

test "what's cheaper has been shown, and what's dearer hasn't" {
  var history = shown_up_to_five()
  expect not history.add([1], 4)
  expect history.add([0, 3], 6)
}

test "each tie is let through once" {
  var history = shown_up_to_five()
  expect history.add([0, 1], 5) and history.add([2], 5)
  expect not history.add(each([0, 1], [0, 2], [2]), 5)
}

test "so is an empty explanation, which costs nothing" {
  var history = History.new()
  expect history.add([], 0)
  expect not history.add([], 0)
}

test "the ties are let go once the cost has risen" {
  var history = shown_up_to_five()
  expect history.add([3], 6)
  expect history.ties.size == 1 and not history.add([2], 5)
}

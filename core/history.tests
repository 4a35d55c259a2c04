// The sets at 5 without 0 are still to come, and so are those with 0 and 1.
fn restarted_at_five() -> History {
  var history = History.new()
  history.note_shown(5)
  history.note_restart([Branch { barred: [0] }, Branch { chosen: [0, 1] }])
  history
}

test "until a restart, whatever the search comes to is new" {
  var history = History.new()
  history.note_shown(5)
  expect history.is_unshown([0, 2], each(4, 5, 6))
}

test "what's cheaper has been shown, and what's dearer hasn't" {
  expect not restarted_at_five().is_unshown([1], 4)
  expect restarted_at_five().is_unshown([0, 2], 6)
}

test "a tie is unshown if each restart left a branch for it" {
  var history = restarted_at_five()
  expect history.is_unshown([0, 1], 5) and history.is_unshown([2], 5)
  expect not history.is_unshown([0, 2], 5)

  history.note_shown(5)
  history.note_restart([Branch { chosen: [2] }])
  expect history.is_unshown([2], 5)
  expect not history.is_unshown([0, 1], 5) and not history.is_unshown([0, 2], 5)
}

test "the branches are let go once the cost has risen" {
  var history = restarted_at_five()
  history.note_shown(6)
  expect history.leftovers.is_empty() and not history.is_unshown([2], 5)
}

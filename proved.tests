// The claims on `list` would be empty if no calls ever got it to finish.
test "the calls that the proofs cover can list everything" {
  check = Check { size: 4, forbidden: [[0, 1], [1, 2], [0, 1, 3]] }
  troubled: List<Call> = [
    Call { max_steps: 1 },
    Call { fails_on: [[0, 1]] },
    Call { max_steps: 9, fails_on: [[0, 1]] },
  ]

  expect list(check, :clash, troubled) == Listing {}
  calls = troubled + List.filled(5, Call {}) + troubled
  listing = list(check, each(Kind.all), calls)
  expect listing.is_finished and not listing.has_reopened
  expect listing.clashes.sorted() == [[0, 1], [1, 2]]
  expect listing.repairs.sorted() == [[0, 2], [1]]
}

test "the check that the proofs count with can answer, and can fail" {
  var search = Search<Size>.new([0, 1])
  expect count_checks(edit search, 1, [false, true]) == Tally { answers: 1 }
  failed = Tally { answers: 1, has_check_failed: true, has_call_failed: true }
  budget: Size? = each(none, 9)
  expect count_checks(edit search, budget, [true]) == failed
}

test "the calls that the proofs cover can have fixed requirements" {
  check = Check { size: 4, forbidden: [[0, 1], [1, 2]], fixed: [1] }
  listing = list(check, each(Kind.all), List.filled(4, Call {}))
  expect listing.is_finished and listing.clashes.sorted() == [[0], [2]]
  expect listing.repairs == [[0, 2]]
}

test "the watch on fixed requirements notices both kinds of harm" {
  var watch = Watch { fixed: [1] }
  _ = watch.reply([0, 1], [true])
  watch.see([0])
  expect not watch.has_seen_harm
  if each(true, false) { _ = watch.reply([0], [true, true]) } else { watch.see([1]) }
  expect watch.has_seen_harm
}

test "the ranked calls that the proofs cover can list everything" {
  check = Check { size: 5, forbidden: [[0, 1], [1, 2, 4], [3]], fixed: [4] }
  request = Request { kind: :repair, costs: [2, 5, 1, 0, 9] }
  troubled: List<RankedCall> = [
    :next(Call { max_steps: 1 }),
    :next(Call { fails_on: [[0, 1, 2, 3, 4]] }),
  ]
  expect rank(check, request, troubled) == Ranking {}
  expect rank(check, request, troubled + List.filled(3, RankedCall.next(Call {})) + troubled)
    == Ranking { sets: [[0, 2, 3], [1, 3]], costs: [3, 5], is_finished: true }
}

test "the ranked calls that the proofs cover can fix more, and can be refused" {
  check = Check { size: 4, forbidden: [[0, 1], [2, 3]] }
  next = RankedCall.next(Call {})
  calls: List<RankedCall> = [next, :fix([1, 4]), :fix([2]), next, next, next]
  expect rank(check, Request { kind: :repair, costs: [1, 2, 1, 4] }, calls)
    == Ranking { sets: [[0, 2], [0, 3], [1, 3]], costs: [2, 5, 6], is_finished: true, marks: [2] }
}

test "a ranking notices a repair that drops a mark" {
  var ranking = Ranking { marks: [1] }
  ranking.add(:found(conflicts.RankedExplanation {
    kind: :repair,
    members: [1],
    positions: [1],
    cost: 1,
  }))

  expect ranking.has_dropped_a_mark
}

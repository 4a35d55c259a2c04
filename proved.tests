// The claims on `list` would be empty if no calls ever got it to finish.
test "the calls that the proofs cover can list everything" {
  check = Check { size: 4, forbidden: [[0, 1], [1, 2], [0, 1, 3]] }
  troubled: List<Call> = [
    Call { max_steps: 1 },
    Call { fails_on: [[0, 1]] },
    Call { max_steps: 9, fails_on: [[0, 1]] },
  ]

  expect list(check, :clash, troubled) == Listing {}
  calls = troubled + List.filled(5, Call {}) + troubled
  listing = list(check, each(Kind.all), calls)
  expect listing.is_finished and not listing.has_reopened
  expect listing.clashes.sorted() == [[0, 1], [1, 2]]
  expect listing.repairs.sorted() == [[0, 2], [1]]
}

// The claims on `list` would be empty if no calls ever got it to finish.
test "the calls that the proofs cover can list everything" {
  check = Check { size: 4, forbidden: [[0, 1], [1, 2], [0, 1, 3]] }
  calls = [Call.next_within(1), :next_failing_on([0, 1])] + List.filled(5, Call.next)
  listing = list(check, each(Kind.all), calls)
  expect listing.is_finished
  expect listing.clashes.sorted() == [[0, 1], [1, 2]]
  expect listing.repairs.sorted() == [[0, 2], [1]]
}

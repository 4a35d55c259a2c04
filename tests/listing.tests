// Compares unranked searches with trying every subset.
import conflicts { Kind, Search }
import ./model {
  Listing, by_trying_every_subset, mask_of, members_of, monotone_tables, numbers_below,
}
import ./problems { Member, avoiding_triples }

// Runs a search of the numbers from 0 to its end, and expects each check to get all that's fixed,
// in the original order. The lists are sorted, and keep any repeats.
pub fn by_searching(
  take search: Search<Int>,
  fixed: Int,
  is_consistent: fn(Int) -> Bool,
) -> Listing {
  size = search.requirements.size
  var listing = Listing { clashes: [], repairs: [] }
  loop {
    found = search.next(subset => {
      expect subset == members_of(mask_of(subset) | fixed, size)
      is_consistent(mask_of(subset))
    }) else break

    expect found.members == found.positions.map(position => Int(position))
    match found.kind {
      :clash => listing.clashes.push(mask_of(found.members))
      :repair => listing.repairs.push(mask_of(found.members))
    }
  }

  Listing { clashes: listing.clashes.sorted(), repairs: listing.repairs.sorted() }
}

fn expect_the_right_listing(size: Size, is_consistent: fn(Int) -> Bool) {
  expected = by_trying_every_subset(size, is_consistent)
  for favor in Kind.all {
    listing = by_searching(Search.new(numbers_below(size), favor), 0, is_consistent)
    expect listing == expected
    expect listing.repairs.all(repair => listing.clashes.all(clash => repair & clash != 0))
  }
}

test "every monotone check on up to five requirements gets what trying every subset finds" {
  for size in 0..=5 {
    for answers in monotone_tables(size) {
      expect_the_right_listing(size, subset => answers[subset])
    }
  }
}

test "so do small clashes that overlap" (triples: List<(Member, Member, Member)>) {
  answers = avoiding_triples(triples)
  expect_the_right_listing(10, subset => answers[subset])
}

test "so do subsets that have to fit in a budget" (costs: [u8; 10], percent: u8) {
  budget = costs.sum(cost => Int(cost)) * Int(percent) / 255
  expect_the_right_listing(10, subset => {
    numbers_below(10).sum(i => ((subset >> i) & 1) * Int(costs[i])) <= budget
  })
}

test "a check that isn't monotone still lets the search end, with no repeats" (
  answers: [Bool; 64],
) {
  listing = by_searching(Search.new(numbers_below(6), each(Kind.all)), 0, subset => answers[subset])
  expect Set.of(listing.clashes).size == listing.clashes.size
  expect Set.of(listing.repairs).size == listing.repairs.size
}

test "the first explanation is of the favored kind, if there's any of that kind" {
  favor = each(Kind.all)
  for size in 0..=5 {
    for answers in monotone_tables(size) {
      all = by_trying_every_subset(size, subset => answers[subset])
      favored = if favor == :clash { all.clashes } else { all.repairs }
      var search = Search.new(numbers_below(size), favor)
      first = search.next(subset => answers[mask_of(subset)])
      expect first?.kind == if favored.is_empty() { favor.other() } else { favor }
    }
  }
}

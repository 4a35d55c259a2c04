// Pauses, failures and copies of a ranked search.
import conflicts { Kind, RankedSearch }
import ./either { Either }
import ./transcript {
  Call, Few, Transcript, expect_calls_to_change_nothing, expect_single_steps_to_match,
}

data Parcel { grams: u8, cost: Few, is_fixed: Bool }

type Parcels = List<Parcel> where it.size <= 8

fn fits(parcels: [Parcel]) -> Bool { parcels.sum(parcel => Int(parcel.grams)) <= 300 }

fn start(parcels: List<Parcel>, kind: Kind, ceiling: Few?) -> Either<Parcel> {
  fixed = List.filled_by(parcels.size, i => i).filter(i => parcels[i].is_fixed)
  :ranked(RankedSearch.new(parcels, kind, parcels.map(parcel => Int(parcel.cost)), ceiling, fixed))
}

test "pauses, failures and copies change no question or answer" (
  parcels: Parcels,
  kind: Kind,
  ceiling: Few?,
  calls: List<Call>,
) {
  expect_calls_to_change_nothing(() => start(parcels, kind, ceiling), calls, fits)
}

test "a budget does just what that many single steps would" (
  parcels: Parcels,
  kind: Kind,
  budgets: List<Size>,
) {
  expect_single_steps_to_match(() => start(parcels, kind, none), budgets, fits)
}

test "looking for the next cheapest can be paused between checks" {
  parcels =
    List.filled_by(8, i => Parcel { grams: u8(40 + 10 * i), cost: Few(i % 5), is_fixed: false })
  var search = start(parcels, each(Kind.all), none), transcript = Transcript<Parcel> {}
  var moves_in_a_row = 0, most_in_a_row = 0
  loop {
    before = transcript.asked.size
    if transcript.call(edit search, 1, fits) is :finished { break }
    moves_in_a_row = if transcript.asked.size == before { moves_in_a_row + 1 } else { 0 }
    most_in_a_row = max(most_in_a_row, moves_in_a_row)
  }

  // A step that made all the moves up to the next check would never give two in a row.
  expect most_in_a_row > 1
}

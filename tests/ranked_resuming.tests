import conflicts { Kind, RankedExplanation, RankedProgress, RankedSearch }

// All that a caller can see of a run.
data Transcript { asked: List<List<Parcel>> = [], found: List<RankedExplanation<Parcel>> = [] }
data Parcel { grams: u8, cost: Few, is_fixed: Bool }
data Unavailable { subset: List<Parcel> }

type Few = Int where 0 <= it <= 6
type Parcels = List<Parcel> where it.size <= 8
type Call = budget(Few) | fail_after(Few, Few?) | finish_a_copy

fn Transcript.ask(edit self, parcels: [Parcel]) -> Bool {
  @asked.push(copy parcels)
  parcels.sum(parcel => Int(parcel.grams)) <= 300
}

fn start(parcels: List<Parcel>, kind: Kind, ceiling: Few?) -> RankedSearch<Parcel> {
  fixed = List.filled_by(parcels.size, i => i).filter(i => parcels[i].is_fixed)
  RankedSearch.new(parcels, kind, parcels.map(parcel => Int(parcel.cost)), ceiling, fixed)
}

fn finished(take search: RankedSearch<Parcel>, take transcript: Transcript) -> Transcript {
  while search.next(subset => transcript.ask(subset)) is some(found) {
    transcript.found.push(found)
  }

  // A search that has finished stays finished.
  expect search.next(_ => panic("there's nothing left to check")) is none
  expect search.next_within(9, _ => panic("there's nothing left to check")) is :finished
  expect search.next_within(0, _ => panic("there's nothing left to check")) is :finished
  transcript
}

fn make_call<E>(
  edit search: RankedSearch<Parcel>,
  budget: Size?,
  check: fn([Parcel]) -> Bool fails E,
) -> RankedProgress<Parcel> fails E {
  if budget is some(steps) { return search.next_within(steps, check) }
  if search.next(check) is some(found) { :found(found) } else { :finished }
}

test "pauses, failures and copies change no question or answer" (
  parcels: Parcels,
  kind: Kind,
  ceiling: Few?,
  calls: List<Call>,
) {
  expected = finished(start(parcels, kind, ceiling), Transcript {})
  var search = start(parcels, kind, ceiling), transcript = Transcript {}
  for call in calls {
    before = transcript.asked.size
    match call {
      :budget(steps) => {
        match search.next_within(steps, subset => transcript.ask(subset)) {
          :found(found) => transcript.found.push(found)
          :finished => expect transcript == expected
          :paused => {}
        }

        expect transcript.asked.size - before <= steps
      }
      :fail_after(checks, budget) => {
        progress = make_call(edit search, budget, subset => {
          if transcript.asked.size - before == checks { fail Unavailable { subset: copy subset } }
          transcript.ask(subset)
        }) catch Unavailable(failure) {
          // The question that failed is the one that's asked next.
          expect failure.subset == expected.asked[before + checks]
          continue
        }

        if progress is :found(found) { transcript.found.push(found) }
      }
      :finish_a_copy => expect finished(search, transcript) == expected
    }
  }

  expect finished(search, transcript) == expected
}

test "a budget does just what that many single steps would" (
  parcels: Parcels,
  kind: Kind,
  budgets: List<Size>,
) {
  var search = start(parcels, kind, none), transcript = Transcript {}
  var slow_search = start(parcels, kind, none), slow_transcript = Transcript {}
  for budget in budgets {
    var slow = slow_search.next_within(0, _ => panic("it was checked")), made = 0
    while slow is :paused and made < budget {
      slow = slow_search.next_within(1, subset => slow_transcript.ask(subset))
      made += 1
    }

    expect search.next_within(budget, subset => transcript.ask(subset)) == slow
    expect transcript == slow_transcript
  }
}

test "looking for the next cheapest can be paused between checks" {
  parcels =
    List.filled_by(8, i => Parcel { grams: u8(40 + 10 * i), cost: Few(i % 5), is_fixed: false })
  var search = start(parcels, each(Kind.all), none), transcript = Transcript {}
  var moves_in_a_row = 0, most_in_a_row = 0
  loop {
    before = transcript.asked.size
    if search.next_within(1, subset => transcript.ask(subset)) is :finished { break }
    moves_in_a_row = if transcript.asked.size == before { moves_in_a_row + 1 } else { 0 }
    most_in_a_row = max(most_in_a_row, moves_in_a_row)
  }

  // A step that made all the moves up to the next check would never give two in a row.
  expect most_in_a_row > 1
}

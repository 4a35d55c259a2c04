import conflicts { Explanation, Kind, RankedExplanation, RankedSearch, Search }
import sim
import tasks

// A solver in another process, which a check has to wait for.
port Solver {
  fits(costs: [u8]) within 5s -> yes | no
}

shared type FakeSolver {}

FakeSolver is Solver {
  fn fits(self, costs: [u8]) -> Solver.fits {
    Sim.delay(10)
    if fits(costs) { :yes } else { :no }
  }
}

data NoAnswer {}

fn fits(costs: [u8]) -> Bool { costs.sum(cost => Int(cost)) <= 300 }

fn ask_solver(costs: [u8]) -> Bool {
  match Solver.fits(costs) {
    :yes => true
    :no => false
    :timed_out | :canceled | :malformed | :cut_short(_) => fail NoAnswer {}
  }
}

// Lists all that's left, and tries again whenever the check fails.
fn rest_of(
  take search: Search<u8>,
  check: fn([u8]) -> Bool fails NoAnswer,
) -> List<Explanation<u8>> {
  var explanations = List<Explanation<u8>>()
  loop {
    outcome = search.next(check) catch NoAnswer(_) { continue }
    explanations.push(outcome else return explanations)
  }
}

test "copies that wait for an unreliable solver at the same time each list the rest"
    with Solver = FakeSolver {} {
  var search = Search<u8>.new([120, 200, 150, 60], each(Kind.all))

  // The copies are made partway through an explanation.
  expect search.next_within(2, fits) is :paused
  expected = rest_of(search, fits)
  expect expected.size == 3 + 4  // Clashes and repairs.
  simulate(() => {
    listings = tasks.map([1, 2, 3], _ => rest_of(search, ask_solver))
    expect listings == [expected, expected, expected]
  })
}

fn rest_of_ranked(
  take search: RankedSearch<u8>,
  check: fn([u8]) -> Bool fails NoAnswer,
) -> List<RankedExplanation<u8>> {
  var explanations = List<RankedExplanation<u8>>()
  loop {
    outcome = search.next(check) catch NoAnswer(_) { continue }
    explanations.push(outcome else return explanations)
  }
}

test "so do copies of a ranked search" with Solver = FakeSolver {} {
  var search = RankedSearch<u8>.new([120, 200, 150, 60], :repair, [3, 1, 4, 9], fixed: [3])
  expect search.next_within(3, fits) is :paused
  expected = rest_of_ranked(search, fits)
  expect expected.map(found => Int(found.cost)) == [4, 5, 7]
  simulate(() => {
    listings = tasks.map([1, 2, 3], _ => rest_of_ranked(search, ask_solver))
    expect listings == [expected, expected, expected]
  })
}

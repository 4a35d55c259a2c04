import conflicts { Kind, RankedSearch, Search }
import sim
import tasks
import ./either { Either, Found }

// A solver in another process, which a check has to wait for.
port Solver {
  fits(costs: [u8]) within 5s -> yes | no
}

shared type FakeSolver {}

FakeSolver is Solver {
  fn fits(self, costs: [u8]) -> Solver.fits {
    Sim.delay(10)
    if fits(costs) { :yes } else { :no }
  }
}

data NoAnswer {}

fn fits(costs: [u8]) -> Bool { costs.sum(cost => Int(cost)) <= 300 }

fn ask_solver(costs: [u8]) -> Bool {
  match Solver.fits(costs) {
    :yes => true
    :no => false
    :timed_out | :canceled | :malformed | :cut_short(_) => fail NoAnswer {}
  }
}

// Lists all that's left, and tries again whenever the check fails.
fn rest_of(take search: Either<u8>, check: fn([u8]) -> Bool fails NoAnswer) -> List<Found<u8>> {
  var explanations = List<Found<u8>>()
  loop {
    outcome = search.next(check) catch NoAnswer(_) { continue }
    explanations.push(outcome else return explanations)
  }
}

// Takes so many steps, which end partway through an explanation. Then three copies ask the solver
// at the same time, and each has to list the rest, which this returns.
fn list_in_copies(take search: Either<u8>, steps: Size) -> List<Found<u8>> {
  expect search.next_within(steps, fits) is :paused
  expected = rest_of(search, fits)
  simulate(() => {
    listings = tasks.map([1, 2, 3], _ => rest_of(search, ask_solver))
    expect listings == [expected, expected, expected]
  })

  expected
}

test "copies that wait for an unreliable solver at the same time each list the rest"
    with Solver = FakeSolver {} {
  search = Search<u8>.new([120, 200, 150, 60], each(Kind.all))
  expect list_in_copies(:unranked(search), 2).size == 3 + 4  // Clashes and repairs.
}

test "so do copies of a ranked search" with Solver = FakeSolver {} {
  search = RankedSearch<u8>.new([120, 200, 150, 60], :repair, [3, 1, 4, 9], fixed: [3])
  expect list_in_copies(:ranked(search), 3).filter_map(found => found.cost) == [4, 5, 7]
}

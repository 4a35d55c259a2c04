// Version pins, which have a few large explanations of one kind and hundreds of the other.
import conflicts { RankedSearch }
import ./runner { confirm, costs_of, max_steps, numbers_below, run }

pub fn want_one_version(pins: [Int]) -> Bool {
  pins.all(pin => pin < 30) or pins.all(pin => pin >= 30)
}

fn lack_some_of_each(pins: [Int]) -> Bool {
  pins.count(pin => pin < 30) < 30 and pins.count(pin => pin >= 30) < 30
}

fn two_versions() {
  pins = numbers_below(60)
  repairs =
    run("two repairs", RankedSearch.new(pins, :repair), 9, max_steps(700_000), want_one_version)
  clashes =
    run("two clashes", RankedSearch.new(pins, :clash), 9, max_steps(700_000), lack_some_of_each)
  for listed in [repairs, clashes] {
    sets = listed.map(found => found.members).sorted()
    confirm("two versions", sets == [copy pins[..30], copy pins[30..]])
    confirm("two versions", costs_of(listed) == [30, 30])
  }
}

// Pins 0 to 9 want version 1, pins 10 to 24 want version 2, and the rest want version 3.
fn version_of(pin: Int) -> Int {
  if pin < 10 { 1 } else if pin < 25 { 2 } else { 3 }
}

// The count of checks notices a change in how the listers take turns. If that was meant, record it
// again.
fn three_versions() {
  pins = numbers_below(45)
  var checks = 0
  repairs = run(
    "three versions",
    RankedSearch.new(pins, :repair),
    9,
    max_steps(400_000),
    subset => {
      checks += 1
      subset.all(pin => version_of(pin) == version_of(subset[0]))
    },
  )

  expected = [3, 2, 1].map(kept => pins.filter(pin => version_of(pin) != kept))
  confirm("three versions", repairs.map(found => found.members) == expected)
  confirm("three versions", costs_of(repairs) == [25, 30, 35] and checks == 5557)
}

pub fn run_all() {
  two_versions()
  three_versions()
}

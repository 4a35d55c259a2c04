// The links of a network, which mustn't connect two of its corners.
import conflicts { RankedSearch }
import ./runner { carry_on, confirm, costs_of, max_steps, run }

// Each link has a bit for each of its two nodes.
fn keep_the_corners_apart(links: [Int]) -> Bool {
  var reached = 1
  for _ in 0..26 {
    for link in links {
      if link & reached != 0 { reached = reached | link }
    }
  }

  reached & (1 << 25) == 0
}

// There are two rows of 13 nodes. Each node in turn is linked to the one below, and then to the one
// on its right.
fn network_links() -> List<Int> {
  var links = List<Int>()
  for node in 0..26 {
    if node < 13 { links.push((1 << node) | (1 << (node + 13))) }
    if node % 13 < 12 { links.push((1 << node) | (1 << (node + 1))) }
  }

  links
}

// So many of each cost in turn, from the lowest up.
fn rising_costs(lowest: Int, counts: [Size]) -> List<Int> {
  var costs = List<Int>()
  for at, count in counts { costs.grow_by(count, lowest + at) }

  costs
}

// How many of the network's repairs cost 2, how many cost 3, and so on up to 13.
const repair_counts: List<Size> = [14, 24, 22, 20, 18, 16, 14, 12, 10, 8, 6, 5]

fn a_network() {
  links = network_links()
  repairs = run(
    "a network",
    RankedSearch.new(links, :repair),
    999,
    max_steps(2_000_000),
    keep_the_corners_apart,
  )
  confirm("a network", costs_of(repairs) == rising_costs(2, repair_counts))

  search = RankedSearch.new(links, :clash)
  paths = run("paths in a network", search, 9999, max_steps(3_500_000), keep_the_corners_apart)
  confirm("paths in a network", paths.size == 4096 and costs_of(paths).is_sorted())
}

fn a_network_with_a_ceiling() {
  name = "a network with a ceiling"
  search = RankedSearch.new(network_links(), :repair, ceiling: 11)
  repairs = run(name, search, 999, max_steps(2_000_000), keep_the_corners_apart)
  confirm(name, repairs.size == 158 and costs_of(repairs) == rising_costs(2, repair_counts[..10]))
}

fn fixing_a_link() {
  var search = RankedSearch.new(network_links(), :repair)
  first =
    carry_on("before fixing a link", edit search, 150, max_steps(2_000_000), keep_the_corners_apart)
  confirm("before fixing a link", costs_of(first) == rising_costs(2, repair_counts[..9]))

  search.fix([0])
  later = run("fixing a link", search, 999, max_steps(2_000_000), keep_the_corners_apart)
  confirm("fixing a link", costs_of(later) == rising_costs(11, [7, 5, 3]))
  confirm("fixing a link", not later.any(found => found.positions.has(0)))
}

pub fn run_all() {
  a_network()
  a_network_with_a_ceiling()
  fixing_a_link()
}

// Every hundredth row fails by itself, so there's just one repair. A ranked search may take three
// times as long over that as an unranked one takes to list everything.
import conflicts { RankedExplanation, RankedSearch, Search }

pub data WrongAnswer {}
pub data TooSlow {}

fn has_no_bad_row(rows: [Int]) -> Bool { rows.all(row => row % 100 != 0) }

pub fn a_long_list(size: Size, cost: Int, max_time: Duration) {
  rows = List.filled_by(size, i => i)
  var ranked = RankedSearch.new(rows, :repair, rows.map(row => 1 + row % 7))
  var unranked = Search.new(rows), ranked_time = 0s, unranked_time = 0s
  var repairs = List<RankedExplanation<Int>>()

  // They take turns, so that a busy machine slows both alike.
  loop {
    start = Clock.monotonic()
    progress = ranked.next_within(1, has_no_bad_row)
    middle = Clock.monotonic()
    other = unranked.next_within(1, has_no_bad_row)
    ranked_time += middle - start
    unranked_time += Clock.monotonic() - middle
    if progress is :found(found) { repairs.push(found) }
    if progress is :finished and other is :finished { break }
  }

  Console.print("a long list: {ranked_time} ranked, {unranked_time} unranked")
  [repair] = repairs else fail WrongAnswer {}
  if repair.cost != cost or repair.members != rows.filter(row => row % 100 == 0) {
    fail WrongAnswer {}
  }

  if ranked_time > min(unranked_time * 3, max_time) { fail TooSlow {} }
}

// Long lists in which some rows fail by themselves, so there's just one repair. There's nothing to
// rank, so a ranked search mustn't take much longer than an unranked one takes to list everything.
import conflicts { RankedExplanation, RankedSearch, Search }
import ./runner { TooSlow, WrongAnswer, confirm, numbers_below }

// The ranked search may take `slowdown` times as long as the other, and no longer than `max_time`.
pub fn find_the_only_repair(
  job: Str,
  costs: [Int],
  is_bad: fn(Int) -> Bool,
  slowdown: Int,
  max_time: Duration? = none,
) -> RankedExplanation<Int> {
  rows = numbers_below(costs.size)
  var ranked = RankedSearch.new(rows, :repair, costs)
  var unranked = Search.new(rows), ranked_time = 0s, unranked_time = 0s
  var repairs = List<RankedExplanation<Int>>()

  // They take turns, so that a busy machine slows both alike.
  loop {
    start = Clock.monotonic()
    progress = ranked.next_within(1, subset => not subset.any(is_bad))
    middle = Clock.monotonic()
    other = unranked.next_within(1, subset => not subset.any(is_bad))
    ranked_time += middle - start
    unranked_time += Clock.monotonic() - middle
    if progress is :found(found) { repairs.push(found) }
    if progress is :finished and other is :finished { break }
  }

  Console.print("{job}: {ranked_time} ranked, {unranked_time} unranked")
  [repair] = repairs else fail WrongAnswer { job }
  confirm(job, repair.members == rows.filter(is_bad))
  if ranked_time > unranked_time * slowdown { fail TooSlow { job } }
  if max_time is some(most) and ranked_time > most { fail TooSlow { job } }
  repair
}

// Every hundredth row fails.
pub fn a_long_list(size: Size, cost: Int, max_time: Duration) {
  job = "a long list"
  costs = numbers_below(size).map(row => 1 + row % 7)
  repair = find_the_only_repair(job, costs, row => row % 100 == 0, slowdown: 3, max_time: max_time)
  confirm(job, repair.cost == cost)
}

// Draws jobs that a caller could also do by hand, and expects a ranked search to keep up with that.
import conflicts { Kind, RankedExplanation, RankedSearch, Search }
import random { Rng }

data WrongAnswer { job: Text }
data TooSlow { job: Text }

fn confirm(job: Str, is_right: Bool) {
  if not is_right { fail WrongAnswer { job } }
}

fn numbers_below(size: Size) -> List<Int> { List.filled_by(size, i => i) }

// There's nothing to rank, so costs mustn't add much to the time that the checks take.
fn long_lists(edit rng: Rng) {
  for highest_cost in [1, 3, 50, 1_000_000_000] {
    rows = numbers_below(20_000 + rng.below(20_000))
    job = "{rows.size} rows that cost up to {highest_cost}"
    is_bad = rows.map(_ => rng.below(200) == 0)
    var ranked = RankedSearch.new(rows, :repair, rows.map(_ => 1 + rng.below(highest_cost)))
    var unranked = Search.new(rows), ranked_time = 0s, unranked_time = 0s
    var repairs = List<List<Int>>()

    // They take turns, so that a busy machine slows both alike.
    loop {
      start = Clock.monotonic()
      progress = ranked.next_within(1, subset => not subset.any(row => is_bad[row]))
      middle = Clock.monotonic()
      other = unranked.next_within(1, subset => not subset.any(row => is_bad[row]))
      ranked_time += middle - start
      unranked_time += Clock.monotonic() - middle
      if progress is :found(found) { repairs.push(found.members) }
      if progress is :finished and other is :finished { break }
    }

    Console.print("{job}: {ranked_time} ranked, {unranked_time} unranked")
    confirm(job, repairs == [rows.filter(row => is_bad[row])])
    if ranked_time > unranked_time * 5 { fail TooSlow { job } }
  }
}

fn main() {
  var rng = random.new(1)
  long_lists(edit rng)
}

# conflicts
Explains why a set of requirements can't all hold. It lists, one at a time, every minimal **clash** (a subset that can't hold together) and every minimal **repair** (a subset to drop so that the rest can).

The requirements can be of any type that can be copied, including a borrow such as a `Str`. If yours can't be copied, lend them in a `List<read T>`. You supply a check that says whether a subset of them is consistent.

Add the package with `stet add PATH local/conflicts`, where PATH is this folder.

```stet
import local/conflicts { Search }

fn can_be_served(order: [Text]) -> Bool {
  not (order.has("vegan") and (order.has("cheese") or order.has("ham")))
}

fn main() {
  var search = Search<Text>.new(["ham", "olives", "vegan", "cheese"])
  while search.next(can_be_served) is some(found) {
    match found.kind {
      :clash => Console.print("These clash: {found.members.join(", ")}")
      :repair => Console.print("You could drop: {found.members.join(", ")}")
    }
  }
}
```
```text
These clash: ham, vegan
You could drop: vegan
These clash: vegan, cheese
You could drop: ham, cheese
```

demo/main.stet is a small timetabler. Build it with `stet build demo/main.stet -o tmp/demo`, and run tmp/demo.

## Calls
| Call | What it does |
|-|-|
| `Search.new(requirements, favor: :clash)` | Starts a search, and checks nothing yet. Pass `favor: :repair` if repairs are what you most want to see early. |
| `search.next(check)` | Returns the next explanation, or none once all have been listed. |
| `search.next_within(max_steps, check)` | Returns `:found(explanation)`, `:finished`, or `:paused` if the steps ran out. A step is one check or one move through what the search remembers. The next call carries on from there. |

An explanation has a `kind`, its `members` in their original order, and their `positions` in your list. Requirements that are equal are told apart by position. If nothing clashes, there's one repair, and it's empty.

A search is an ordinary value, so you can keep it in memory for later, or copy it. It can't be saved to a file. If its requirements are borrowed, neither it nor its explanations can outlive their owner. String literals make a `Search<Str>`, unless you write `Search<Text>` as above.

## Your check
- It has to be **monotone**: removing a requirement never spoils a consistent subset. It also has to give the same answers throughout one search. The search doesn't detect a check that breaks these rules, and its explanations may then be wrong.
- It gets a copy of each subset, in the original order. If your requirements are large, lend them, or search over their ids.
- It may wait, use ports or fail. A failure passes through to you and loses no work, and the next call asks about the same subset. So if your solver times out, fail, and don't guess.

## What it costs
There can be exponentially many explanations, and even the next may be slow. So stop when you have enough, and use `next_within` to stay responsive.

- Among n requirements, an explanation of the favored kind takes at most log2(n) + 2 checks for each of its members, and 4 more, with log2(n) rounded up. One of the other kind takes one check.
- A budget limits steps, and not time. A move tries one branch of the search, which takes longer the more explanations are stored.
- The search stores each explanation of the favored kind, and none of the other. It slows down as those pile up, so its time can grow with the square of their number, or faster. With a trivial check, listing 92,378 explanations of 18 requirements takes under a second, but if any two of 400 requirements clash, their 80,200 take about four seconds.
- The order is depth first, and not smallest first. The favored kind tends to come early, but some of it can come after exponentially many of the other. With three bookings in each of 10 slots, the last of the 30 clashes comes after 19,683 repairs. So until a search finishes, a requirement that you haven't seen in a clash may still be in one.

## What's proved
**The answers** (proved.stet). Take any monotone check, either `favor`, and any run of `next` and `next_within` on one search. The calls may have any budgets, the check may fail on any subsets in any of them, and they may go on after the search has finished.
- A clash can't hold, and without any one of its members it can.
- What a repair leaves can hold, and with any one dropped requirement kept it can't.
- No explanation is listed twice, and every repair touches every clash.
- When the search says that it has finished, it has listed every minimal clash and every minimal repair, and it says the same to every later call.
- Every call comes to an end. If the check has stopped failing, calling `next` again and again gets to the end of the search, and so does calling `next_within` with any budget above 0.

**The work** (conflicts.stet).
- `next_within` makes at most `max_steps` checks and moves in all, and only pauses when it has made exactly that many. A move tries one branch at most.
- Once the search has finished, or with a budget of 0, a call makes no check and no move, and changes nothing.
- A call of `next` that returns an explanation has made no more checks than the limits above allow.

**The calls of your check** (proved.stet). Take a check that counts its own calls, gives any answers, monotone or not, and fails at any point.
- Its first failure makes the call fail, and that call asks it nothing more. Nothing else makes a call fail.
- `next_within` calls it at most `max_steps` times, and a search that has finished never calls it.
- The call comes to an end.

**No panics.** The package says `must not panic`, which is proved for any type of requirement. Your program can say it too. A call can still run out of memory, and your check can still panic.

**Where the proofs stop.**
- Apart from panics, they're checked for the requirements and checks in this project's own code. Those about the answers use numbers, and a check that has no effect but to fail. The search itself works only on positions, whatever the type.
- Those about the work count checks at the one function that calls yours. That your check sees the same number for each explanation is only tested.
- They say nothing about time or memory.

## What's only tested
- The answers for other types of requirement, and for checks that wait, use ports or keep state.
- That the check gets each subset in its original order, that its failure reaches you unchanged, and that the next call asks about the same subset.
- That pausing, failing and copying change neither the order nor the subsets that are checked. So the limits on checks also hold across calls of `next_within`.
- That the first explanation is of the favored kind, if there's any of that kind.
- That another project which says `must not panic` can prove it. test/importer.sh tries the example above, one with a budget and a check that may fail, and one with borrowed requirements.

The tests also compare the search with trying every subset, for every monotone check on up to five requirements and for generated ones on ten. test/large.stet runs searches of up to a million requirements, and checks how many explanations they find. It prints their times, but no test limits time or memory. tests/costs.tests limits the steps of one kind of search, over 100 bounds on a version.

# conflicts
Explains why a set of requirements can't all hold. It lists, one at a time, every minimal **clash** (a subset that can't hold together) and every minimal **repair** (a subset to drop so that the rest can). It can also list one kind cheapest first, and keep some requirements fixed, even ones that you choose partway through a search for repairs.

The requirements can be of any type that can be copied, including a borrow such as a `Str`. If yours can't be copied, lend them in a `List<read T>`. You supply a check that says whether a subset of them is consistent.

Add the package with `stet add PATH local/conflicts`, where PATH is this folder.

```stet
import local/conflicts { Search }

fn can_be_served(order: [Text]) -> Bool {
  not (order.has("vegan") and (order.has("cheese") or order.has("ham")))
}

fn main() {
  var search = Search<Text>.new(["ham", "olives", "vegan", "cheese"])
  while search.next(can_be_served) is some(found) {
    match found.kind {
      :clash => Console.print("These clash: {found.members.join(", ")}")
      :repair => Console.print("You could drop: {found.members.join(", ")}")
    }
  }
}
```
```text
These clash: ham, vegan
You could drop: vegan
These clash: vegan, cheese
You could drop: ham, cheese
```

demo/main.stet is a small timetabler. Build it with `stet build demo/main.stet -o tmp/demo`, and run tmp/demo.

## Cheapest first
A ranked search lists just clashes or just repairs, cheapest first. Here the vegan has to stay, so the meal can only be mended by dropping other things.

```stet
import local/conflicts { RankedSearch }

fn can_be_served(order: [Text]) -> Bool {
  suits_a_vegan = not (order.has("vegan") and order.has("ham"))
  suits_a_vegan and not (order.has("olives") and order.has("jam"))
}

fn main() {
  var search = RankedSearch<Text>.new(
    ["ham", "olives", "vegan", "jam"],
    :repair,
    costs: [4, 3, 1, 2],
    fixed: [2],
  )

  while search.next(can_be_served) is some(found) {
    Console.print("For {found.cost}, you could drop: {found.members.join(", ")}")
  }
}
```
```text
For 6, you could drop: ham, jam
For 7, you could drop: ham, olives
```

- **`costs`** has a whole number from 0 to 1,000,000,000 for each requirement. Without it each costs 1, so the smallest explanations come first. A member that costs 0 still has to be needed. Equal costs come in no promised order, but the same input always gives the same one.
- **`ceiling`**, if you give one, is the most that an explanation may cost. The search lists all those within it, and finishes. So to see every clash of up to four members, ask for `:clash` with `ceiling: 4` and no costs.
- **`fixed`** has the positions of the requirements that must stay, and works in either search. Your check always gets them, and they're never members of an explanation or part of its cost. A clash is then a minimal set that can't hold together with them. If they can't hold by themselves, there's one empty clash and no repair.

## Fixing more as you go
A timetabler sees the cheapest repair and says, "No, that exam has to stay. What's next?" Tell the search that you already have.

```stet
import local/conflicts { RankedSearch }

// They're all at the same hour, and there are two rooms.
fn fit_the_rooms(bookings: [Text]) -> Bool { bookings.size <= 2 }

fn main() {
  bookings: List<Text> = ["exam", "lecture", "choir", "seminar"]
  var search = RankedSearch.new(bookings, :repair, costs: [1, 5, 2, 4])
  while search.next(fit_the_rooms) is some(found) {
    Console.print("For {found.cost}, you could move: {found.members.join(", ")}")
    if found.members.has("exam") {
      Console.print("No, the exam has to stay.")
      search.fix([0])
    }
  }
}
```
```text
For 3, you could move: exam, choir
No, the exam has to stay.
For 6, you could move: choir, seminar
For 7, you could move: lecture, choir
For 9, you could move: lecture, seminar
```

You can call `fix` on a ranked search for repairs at any time between calls, even after a pause or a failure. Its positions add to those already fixed. The search goes on with the repairs that keep them all and that you haven't seen, with the same costs and ceiling. If none is left, it finishes.

## Calls
| Call | What it does |
|-|-|
| `Search.new(requirements, favor: :clash)` | Starts a search, and checks nothing yet. Pass `favor: :repair` if repairs are what you most want to see early. |
| `Search.with_fixed(requirements, fixed, favor: :clash)` | The same, with some requirements fixed. |
| `RankedSearch.new(requirements, kind, costs: none, ceiling: none, fixed: [])` | Starts a ranked search, and checks nothing yet. |
| `search.next(check)` | Returns the next explanation, or none once all have been listed. |
| `search.next_within(max_steps, check)` | Returns `:found(explanation)`, `:finished`, or `:paused` if the steps ran out. A step is one check or one move through what the search remembers. The next call carries on from there. |
| `search.fix(positions)` | Fixes more requirements in a ranked search for repairs, and checks nothing. Giving none, or only ones that are already fixed, changes nothing. |

An explanation has a `kind`, its `members` in their original order, and their `positions` in your list. Requirements that are equal are told apart by position. If nothing clashes, there's one repair, and it's empty. A ranked search gives a `RankedExplanation`, which also has its `cost`. That's an `i128`, so that any sum is exact.

`Search.with_fixed` and `RankedSearch.new` fail with a `Refusal` if a fixed position has no requirement, there isn't exactly one cost for each requirement, a cost is out of range, or the ceiling is below 0. `fix` fails with one if a position has no requirement or the search is for clashes, and then the search is as it was.

A search is an ordinary value, so you can keep it in memory for later, or copy it. It can't be saved to a file. If its requirements are borrowed, neither it nor its explanations can outlive their owner. String literals make a `Search<Str>`, unless you write `Search<Text>` as above.

## Your check
- It has to be **monotone**: removing a requirement never spoils a consistent subset. It also has to give the same answers throughout one search. The search doesn't detect a check that breaks these rules, and its explanations may then be wrong.
- **A check such as "app needs lib" isn't monotone** if both are requirements, since removing lib spoils a subset that has app. Have each requirement bring what it needs, so that the check counts lib in whenever it sees app.
- It gets a copy of each subset, in the original order. If your requirements are large, lend them, or search over their ids.
- It may wait, use ports or fail. A failure passes through to you and loses no work, and the next call asks about the same subset, unless you fix more first. So if your solver times out, fail, and don't guess.

## What it costs
There can be exponentially many explanations, and even the next may be slow. So stop when you have enough, and use `next_within` to stay responsive.

**A `Search`**
- Among n requirements, an explanation of the favored kind takes at most log2(n) + 2 checks for each of its members, and 4 more, with log2(n) rounded up. One of the other kind takes one check.
- A budget limits steps, and not time. A move tries one branch of the search, which takes longer the more explanations are stored.
- The search stores each explanation of the favored kind, and none of the other. It slows down as those pile up, so its time can grow with the square of their number, or faster. With a trivial check, listing 92,378 explanations of 18 requirements takes under a second, but if any two of 400 requirements clash, their 80,200 take about four seconds.
- The order is depth first, and not smallest first. The favored kind tends to come early, but some of it can come after exponentially many of the other. With three bookings in each of 10 slots, the last of the 30 clashes comes after 19,683 repairs. So until a search finishes, a requirement that you haven't seen in a clash may still be in one. To be sure of the small clashes, use a ranked search with a ceiling. Whether that's quick depends on how small they are. Among 40 slots that each have one booking too many, all the clashes of four take 0.2 s, those of five take about 9 s, and those of six are out of reach.

**A `RankedSearch`** has to rule out everything cheaper before it shows an explanation, so even its first can take exponential time. To list everything in any order, a `Search` is faster.
- It searches best first, and along the way it finds and stores explanations of the other kind, which it doesn't show. Each of those takes up to about log2(n) + 2 checks for each of its members.
- When that's slow to find anything, other searches take turns with it, and you get each explanation from whichever comes to it first. After a few tenths of a second, it also runs a `Search` with each favor, and sorts what they list. So it finishes in seconds if a `Search` would in a fraction of a second, from a few tens of thousands of checks. If some costs are 0, it soon tries those depth first too. The turns go by a count of the work, and not by the clock.
- It has no limit on checks for each explanation, and may check a subset more than once. A search that's stuck goes on checking, some tens of thousands of times a second if your check is quick. So the first repair of the 20 slots below takes about 170,000 checks, where that of 15 takes 500.
- A move looks at one branch of a search, or takes the next of what's sorted. It takes time in proportion to the number of requirements and the total size of what's stored.
- It keeps the branches that it hasn't finished with, so its memory can grow with every move. A hard search grew by about 50 MB a second. Use `next_within` to put a limit on that, and a ceiling if you know one. It also keeps the explanations that tie with the latest, in about a byte for each member and for each 255 requirements. 200,000 tied repairs of 100 members took about 30 MB.
- For a timetable of 100 bookings with nearly 29 billion repairs, the four cheapest take about 1,000 checks and 5 ms. Its 69 clashes of four bookings take about 9,000 checks and 0.2 s. With three bookings in each of 66 slots, all 198 clashing pairs take about 70,000 checks and 0.4 s, and if nine in ten cost nothing, four free repairs take 0.2 s. A network's 169 repairs take about 30,000 checks and 1 s. If 500 of 50,000 rows fail by themselves, their repair takes about 1 s.
- A `fix` that adds a requirement starts the work again, so it then makes just the checks that a new search with the same marks would, in about the same time. It never goes through the repairs that are ruled out. It does find and check again those that you've seen and that still stand, and passes over them, which can take as long as listing them did. In the timetable above, fixing all twenty bookings of the cheapest repair rules out over 13 billion, and the next four take about 3 ms. `fix` itself takes time in proportion to the number of requirements and what's stored, so give it many positions at once if you can.
- It's slowest where the cheapest explanation is large and many others come close. These are hard:
  - With three bookings in each slot, the first repair takes 0.2 s for 15 slots and 10 s for 20, and is out of reach for 66. Crowded timetables of 100 to 200 bookings can be too hard as well.
  - The cheapest repair of 18 bookings at one hour in nine rooms takes over a minute.
  - That of a chain of 200 bookings, each overlapping the next, can take minutes and gigabytes if their costs are uneven.
  - Among 40 slots of six bookings in five rooms, the first clash comes at once, but the rest are out of reach, even with a ceiling of six.
- It doesn't notice when groups of requirements are independent, as a timetable's days may be. If yours are, search each group by itself: the groups' cheapest repairs add up to the cheapest of all.

## What's proved
**The answers** (proved.stet). These hold for any monotone check, any fixed requirements and either `favor`. You may mix `next` and `next_within` with any budgets, and your check may fail in any call.
- A clash can't hold with the fixed requirements, and without any one of its members it can.
- If you drop a repair's members, the rest can hold. If you keep any one of them, they can't.
- No explanation is listed twice, and every repair touches every clash.
- When the search says that it has finished, it has listed every minimal clash and every minimal repair, and it says the same to every later call.
- Every call comes to an end. If the check has stopped failing, calling `next` again and again gets to the end of the search, and so does calling `next_within` with any budget above 0.

**The ranked answers** (proved_ranked.stet). These hold for the same checks and calls, with either kind, any costs and any ceiling or none, however the searches inside it take their turns.
- Each explanation is a minimal one of that kind, as above, and is within the ceiling. None is listed twice, and each comes with the exact sum of its members' costs.
- When one is shown, no cheaper one of that kind is still unshown.
- When the search says that it has finished, it has listed every one within the ceiling, and it says the same to every later call.
- Every call comes to an end, and calling again and again gets to the end of the search, as above.

**Fixing more** (proved_ranked.stet). You may also call `fix` between any two of those calls.
- Once you've fixed a requirement, no later repair drops it.
- The repairs that keep all the fixed ones still come cheapest first. None is shown twice, and none within the ceiling is missed.

**What's refused.** A search fails to start just when a mark, a cost or the ceiling is invalid. Otherwise it uses the ones that you gave, or a cost of 1 for each if you gave none. `fix` fails just when a position has no requirement or the search is for clashes. It changes nothing if it fails, if it adds no requirement, or if the search has finished.

**The work** (conflicts.stet and ranked.stet). The first two hold for either search.
- `next_within` makes at most `max_steps` checks and moves in all, and only pauses when it has made exactly that many. A move tries one branch at most.
- Once the search has finished, or with a budget of 0, a call makes no check and no move, and changes nothing.
- When a `Search`'s `next` returns an explanation, that call has kept to the limit on checks under "What it costs". This is proved of the search's own count. That your check sees the same number is only tested.

**The calls of your check** (proved.stet and proved_ranked.stet). These hold for either search, whatever your check answers, monotone or not, and whenever it fails.
- Its first failure makes the call fail, and that call asks it nothing more. Nothing else makes a call fail.
- `next_within` calls it at most `max_steps` times, and a search that has finished never calls it.
- The call comes to an end.
- Every subset that it gets has all the requirements that are fixed by then, and no explanation has any of them.

**No panics.** The package says `must not panic`, which is proved for any type of requirement. A call can still run out of memory, and your check can still panic.

**Where the proofs stop.**
- Apart from "No panics", the proofs cover just the types and checks in this project's own code, and not yours. The rules about answers and fixed requirements are proved with numbers as the requirements. The search itself works only on positions, whatever the type.
- The rules about answers are proved for a check that only answers or fails, and has no other effect.
- Nothing is proved about time or memory. A call that's proved to end may still take longer than you can wait, even if all that's left is to say that the search has finished.

## What's only tested
- The answers for other types of requirement, and for checks that wait, use ports or keep state.
- That the check gets each subset in its original order, that its failure reaches you unchanged, and that the next call asks about the same subset.
- That pausing, failing and copying change neither the order nor the subsets that are checked. So the limits on checks also hold across calls of `next_within`.
- That the first explanation is of the favored kind, if there's any of that kind.
- That a `Search` with nothing fixed makes the same checks, and lists in the same order, as it did before requirements could be fixed. The same goes for a few small ranked searches.
- That after a `fix`, a search makes the checks that a new one would, and that a copy isn't affected.
- Which `Refusal` you get.
- That your own program can say `must not panic` too, and prove it. slow/importer.sh, which is run by hand, tries the three examples above, one with a budget and a check that may fail, and one with borrowed requirements.

The tests also compare both searches with trying every subset, for every monotone check on up to five requirements and for generated ones on ten. They do the same with more fixed after any step, on four requirements and on ten, and with the turns inside a ranked search handed out at will. test/large.stet runs searches of up to a million requirements, and checks how many explanations they find. It prints their times. tests/costs.tests limits the steps of one kind of search, over 100 bounds on a version. test/ranked.stet limits the steps of the timetables' ranked searches and some others, with and without `fix`, and gives each ten seconds, or thirty for 100,000 repairs, and one second for any step. It also limits the checks of the quick ones, and pauses, fails and copies two that take turns. test/by_hand.stet draws long lists, late fixes, problems with few explanations and ones that are mostly free, and expects a ranked search to keep up with what you could do by hand. slow/long_list.stet, which is run by hand, has 200,000 rows. No test limits memory.

# conflicts
When a set of requirements can't all hold, this package explains why. A timetabler could use it to show which bookings collide, and a dependency resolver to suggest which version pins to relax.

You give it your requirements, and a check that says whether a subset of them is consistent. It then lists, one at a time, every minimal **clash**, which is a subset that can't hold together, and every minimal **repair**, which is a subset to drop so that the rest can.

## A first search
In your project, run `stet add PATH local/conflicts`, where PATH is this folder. Then save this as src/main.stet, and run `stet run src/main.stet`.

```stet
import local/conflicts { Search }

fn can_be_served(order: [Text]) -> Bool {
  not (order.has("vegan") and (order.has("cheese") or order.has("ham")))
}

fn main() {
  var search = Search<Text>.new(["ham", "olives", "vegan", "cheese"])
  while search.next(can_be_served) is some(found) {
    match found.kind {
      :clash => Console.print("These clash: {found.members.join(", ")}")
      :repair => Console.print("You could drop: {found.members.join(", ")}")
    }
  }
}
```
```text
These clash: ham, vegan
You could drop: vegan
These clash: vegan, cheese
You could drop: ham, cheese
```

An explanation has a `kind`, its `members` in their original order, and their `positions` in your list, which tell equal requirements apart. If nothing clashes, there's one repair, and it's empty. demo/main.stet is a small timetabler, which you can try with `stet run demo/main.stet`.

## Your check
- It has to be **monotone**, which means that removing a requirement never spoils a consistent subset. It also has to give the same answers throughout one search. The search doesn't detect a check that breaks these rules, and its explanations may then be wrong.
- **A check such as "app needs lib" isn't monotone** if both are requirements, since removing lib spoils a subset that has app. Have the check count lib in whenever it sees app.
- It gets a copy of each subset, in the original order. The requirements can be of any type that can be copied. If yours are large or can't be copied, lend them in a `List<read T>`, or search over their ids.
- It may wait, use ports or fail. A failure passes through to you and loses no work, and the next call asks about the same subset, unless you fix more first. So if your solver times out, fail, and don't guess.

## Cheapest first
A ranked search lists just clashes or just repairs, cheapest first. Here the vegan has to stay, so the meal can only be mended by dropping other things.

```stet
import local/conflicts { RankedSearch }

fn can_be_served(order: [Text]) -> Bool {
  suits_a_vegan = not (order.has("vegan") and order.has("ham"))
  suits_a_vegan and not (order.has("olives") and order.has("jam"))
}

fn main() {
  var search = RankedSearch<Text>.new(
    ["ham", "olives", "vegan", "jam"],
    :repair,
    costs: [4, 3, 1, 2],
    fixed: [2],
  )

  while search.next(can_be_served) is some(found) {
    Console.print("For {found.cost}, you could drop: {found.members.join(", ")}")
  }
}
```
```text
For 6, you could drop: ham, jam
For 7, you could drop: ham, olives
```

- **`costs`** has a whole number from 0 to 1,000,000,000 for each requirement. Without it each costs 1, so the smallest explanations come first. A `RankedExplanation`'s `cost` is the exact sum, as an `i128`. A member that costs 0 still has to be needed, and equal costs come in no promised order.
- **`ceiling`** is the most that an explanation may cost. The search lists all those within it, and finishes.
- **`fixed`** has the positions of the requirements that must stay. Your check always gets them, and they're never members of an explanation. A clash is then a minimal set that can't hold together with them. If they can't hold by themselves, there's one empty clash and no repair.

## Fixing more as you go
You can call `fix` on a ranked search for repairs at any time between calls, even after a pause or a failure. Its positions add to those already fixed. With the same costs and ceiling, the search goes on with the repairs that keep them all and that you haven't seen.

```stet
import local/conflicts { RankedSearch }

// They're all at the same hour, and there are two rooms.
fn fit_the_rooms(bookings: [Text]) -> Bool { bookings.size <= 2 }

fn main() {
  bookings: List<Text> = ["exam", "lecture", "choir", "seminar"]
  var search = RankedSearch.new(bookings, :repair, costs: [1, 5, 2, 4])
  while search.next(fit_the_rooms) is some(found) {
    Console.print("For {found.cost}, you could move: {found.members.join(", ")}")
    if found.members.has("exam") {
      Console.print("No, the exam has to stay.")
      search.fix([0])
    }
  }
}
```
```text
For 3, you could move: exam, choir
No, the exam has to stay.
For 6, you could move: choir, seminar
For 7, you could move: lecture, choir
For 9, you could move: lecture, seminar
```

## Calls
| Call | What it does |
|-|-|
| `Search.new(requirements, favor: :clash)` | It starts a search. `favor` is the kind that you most want to see early. |
| `Search.with_fixed(requirements, fixed, favor: :clash)` | It starts one with some requirements fixed. |
| `RankedSearch.new(requirements, kind, costs: none, ceiling: none, fixed: [])` | It starts a ranked search. |
| `search.next(check)` | It returns the next explanation, or none once all have been listed. |
| `search.next_within(max_steps, check)` | It returns `:found(explanation)`, `:finished`, or `:paused` if the steps ran out, and the next call carries on from there. A step is one check, or one move through what the search remembers. |
| `search.fix(positions)` | It fixes more requirements. If none of them is new, it changes nothing. |

A call fails with a `Refusal`, and changes nothing, if a fixed position has no requirement, there isn't exactly one cost for each requirement, a cost is out of range, the ceiling is below 0, or you call `fix` on a search for clashes.

A search is an ordinary value, so you can keep it in memory or copy it, though you can't save it to a file. If its requirements are borrowed, neither it nor its explanations can outlive their owner. String literals are borrowed, unless you write `Search<Text>` as above.

## Limits
There can be exponentially many explanations, and even the next may be slow. So stop when you have enough, and use `next_within` to stay responsive. A budget limits steps and not time, and a move takes longer the more requirements and stored explanations there are.

**A `Search`** is the faster way to list everything.
- Among n requirements, an explanation of the favored kind takes at most log2(n) + 2 checks for each of its members, and 4 more, with log2(n) rounded up. One of the other kind takes one check.
- It stores the explanations of the favored kind, and none of the other. Its time can grow with the square of their number, or faster. With a quick check, 92,378 explanations of 18 requirements take under a second, but if any two of 400 clash, their 80,200 take about four seconds.
- It doesn't list the smallest first, and some of the favored kind can come after exponentially many of the other. So until it finishes, a requirement that you haven't seen in a clash may still be in one. To be sure of every clash of up to four members, use a ranked search with `ceiling: 4` and no costs.

**A `RankedSearch`** has to rule out everything cheaper before it shows an explanation, so even its first can take exponential time.
- It has no limit on checks, and may check a subset more than once. A hard search can make tens of thousands a second, which matters if your check is slow.
- Its memory can grow with every move, by about 50 MB a second in a hard search. Use `next_within` to limit that, and a ceiling if you know one.
- A `fix` that adds a requirement starts the work again, so give it many positions at once if you can. The search then makes the checks that a new one would, in about the same time, and passes over the repairs that you've seen.
- It doesn't notice when groups of requirements are independent, as a timetable's days may be. If yours are, search each group by itself, since their cheapest repairs add up to the cheapest of all.

### Quick searches
With a quick check, a ranked search finishes in seconds if a `Search` would in a fraction of a second, from a few tens of thousands of checks. These ranked searches are quick too. A slot has room for one booking, unless its rooms are given.

| The problem | What's listed | Time |
|-|-|-|
| A timetable of 100 bookings, with nearly 29 billion repairs | The four cheapest repairs | 5 ms |
| That timetable, with its cheapest repair's twenty bookings fixed | The next four repairs | 3 ms |
| That timetable | All 69 clashes of four | 0.2 s |
| 15 slots of three bookings | The first repair | 0.2 s |
| 66 slots of three bookings | All 198 clashing pairs | 0.4 s |
| Those slots, if nine bookings in ten cost nothing | Four free repairs | 0.2 s |
| 40 slots of four bookings in three rooms | All 40 clashes | 0.2 s |
| A network of 37 links | All 169 repairs | 1 s |
| 50,000 rows, of which 500 fail by themselves | The only repair | 1 s |

### Hard cases
A ranked search is slowest where the cheapest explanation is large and many others come close.
- With three bookings in each slot, the first repair takes 10 s and 170,000 checks for 20 slots, and is out of reach for 66. Crowded timetables of 100 to 200 bookings can be too hard as well.
- The cheapest repair of 18 bookings at one hour in nine rooms takes over a minute.
- The cheapest repair of a chain of 200 bookings, each overlapping the next, can take minutes and gigabytes if their costs are uneven.
- Among 40 slots that each have one booking too many, the clashes of five take about 9 s. With six, the first comes at once and the rest are out of reach, even with a ceiling.

## What's proved
These hold in either search, for any monotone check and any costs, ceiling and fixed requirements. You may mix `next`, `next_within` and `fix`, and your check may fail in any call. The claims are in proved.stet and proved_ranked.stet.
- Each clash can't hold with the fixed requirements, and without any one member it can. Each repair leaves a set that can hold, and with any one member kept it can't. Every repair touches every clash.
- No explanation is listed twice. When the search says that it has finished, it has listed every minimal one that you asked for, and it says the same to every later call.
- A ranked explanation is within the ceiling and comes with its exact cost, and no cheaper one of its kind is still unshown. The repairs that drop something you've fixed no longer count.
- Once the check stops failing, calling again and again gets to the end, with no budget or with any above 0.

These hold whatever your check answers, monotone or not. Some of their claims are in conflicts.stet and ranked.stet.
- Every call comes to an end. The check's first failure ends the call, and nothing else makes `next` or `next_within` fail.
- Every subset that's checked has all the requirements that are fixed by then, and no explanation has any of them.
- `next_within` takes at most `max_steps` steps, and pauses only when it has taken them all. With a budget of 0, or once the search has finished, a call takes no step and changes nothing.
- A `Search`'s `next` keeps to the limit on checks above, by the search's own count.
- You get a `Refusal` just in the cases listed above. Otherwise the search uses the costs, the ceiling and the positions that you gave. `fix` changes nothing if it's refused, if it adds no requirement or if the search has finished.
- The package never panics, though your check still can, and a call can run out of memory.

That it never panics is proved for any type of requirement. The rest is proved just for the types and checks in this project's own code. For the answers, those are numbers, and checks that only answer or fail. Nothing is proved about time or memory.

## What's only tested
- The answers are right for other types of requirement, and for checks that wait, use ports or keep state.
- Your check gets each subset in its original order, and no more often than the limit above allows. Its failure reaches you unchanged, and the next call asks about the same subset.
- Pausing, failing and copying change neither the order nor the subsets that are checked, and those match recordings of a few searches.
- The first explanation is of the favored kind, if there's any of that kind.
- After a `fix`, a search makes the checks that a new one would, and a copy isn't affected.
- A `Refusal` names the right fault.
- Your own program can say `must not panic` too, and prove it.
- Large searches, of up to a million requirements, keep to limits on steps, checks or time. No test limits memory.

The tests also compare both searches with trying every subset, for every monotone check on up to five requirements and for generated ones on ten.

## Working on the package
core/README.md says how the searches work, and NOTES.md has the rules that a change must keep. Check a change with `stet prove --thorough` and `stet test --thorough --scripts`. The two scripts in slow/ are run by hand, and each says how.

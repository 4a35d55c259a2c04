# Reviews

## 2027-01-06, at 4e8b234
I found no wrong, missing or repeated explanation, and no panic. I found two cases that take minutes where seconds would do.

### What I tried
All of it ran in a separate project that imports the package, built by `stet build`. Up to four runs shared the machine, so the times are rough.
- 100,000 random monotone checks on 0 to 13 texts, compared with trying every subset, in both searches and for both kinds. They had ties, costs of 0 and 1,000,000,000, small and huge ceilings, budgets of 0 to 4, failing checks, copies, and good and bad calls of `fix` between any two calls. All 2.4 million explanations were right.
- About 100 larger searches with the costs or the size varied: timetables, version pins, a spending limit, one huge clash, many ties, and a timetabler who fixes a booking from every repair.
- An importer with its own record type that says `must not panic`. It proves.

### Bugs
**1. A ranked search with just two repairs shows both, and then takes minutes to say that it has finished.**
- Input: 60 pins, of which the first 30 want version 1 and the rest want version 2. A subset is consistent unless it has both versions. Call `next` on `RankedSearch.new(pins, :repair)` until it returns none, as the README's examples do.
- Right answer: two repairs at 30, and then none, within seconds. There are only 902 explanations of both kinds, and a `Search` lists them all and finishes in 4 ms. The limit that the owner accepted is for the cheapest repair of a crowded timetable. Here the cheapest comes at once, and there are no independent groups to search apart.
- What it did: both repairs came in 7 ms. The third call hadn't returned when I stopped it at 300 s. It takes 1.8 s with 20 pins on each side, and 67 s with 25.

**2. After a long listing, the call that follows a `fix` is over 30 times slower than starting again by hand.**
- Input: the timetable of the ticket's case 5. Booking i of 100 is on day i mod 5, starts at hour 8 + (7i mod 11), lasts 1 + (i mod 3) hours and costs 1 + (i mod 7), and there are three rooms. Take 100,000 repairs, as a program that filters them might. Then call `fix([0])` and `next`.
- Right answer: a repair at 51 in about 3 s. The listing took that long. So does a new search with `fixed: [0]` whose caller skips those already seen, which is the work that README.md says a `fix` costs.
- What it did: it gave a repair at 51, after 81 s in one run and 124 s in another. After 20,000 repairs it takes 14 s against 0.5 s by hand, and after 5,000 it takes 1.4 s against 0.13 s. Someone who looks at only a few won't notice.

### For the owner to decide
README.md names each of these gaps, so I don't count them as bugs.
- **Should a free repair come quickly?** Take 198 bookings, three in each of 66 slots, where every tenth costs 5 and the rest cost 0, and ask for repairs with `ceiling: 0`. Nothing cheaper has to be ruled out, yet none had come when I stopped it at 88 s and 4.5 GB. A `Search` with the dear ones fixed gives one in 0.3 ms. Likewise, bug 2's timetable with two rooms gives its first repair in 0.13 s, but with every cost 0 it had given none at 92 s and 4.5 GB. A caller of `next` could run out of memory, even with the ceiling that README.md advises.
- **Does the accepted limit cover timetables this small?** With 18 bookings at one hour, nine rooms and no costs, the first ranked repair takes 158 s. A `Search` lists all 92,378 explanations in 0.6 s. The smallest slow case in README.md has 60 bookings.
- **Should README.md warn resolvers that "app needs lib" isn't monotone?** With app, lib and old, where app needs lib and lib can't hold with old, it lists {app, old} as a clash with no warning, though app fails alone. SPEC.md rules that check out, but it's an easy one to write.

## 2027-01-06, a second review, at 6f6ea2a
I found no wrong answer and no panic. I found two more cases that take minutes where seconds would do. The code hasn't changed since the review above, so its bugs and questions are still open, and my numbers follow on from its.

### What I tried
All of it ran in separate projects that import the package. Up to four runs shared the machine, so the times are rough.
- Odd requirements: none, NaN, empty records, trees, stored functions, `Frozen` sets, 160 KB arrays and other searches. Each type gave the positions that numbers do, both natively and as JavaScript.
- Checks cut off by a deadline, and checks that panic inside `tasks.isolated` while the search is copied in and out, each with a `fix` partway. Nothing was lost or repeated. The least and greatest Ints were refused as positions and costs, and ceilings near the greatest i128 worked.
- The ticket's case 5 in 2,000 shuffled orders, and among 4,900 harmless requirements. It always gave the ticket's costs. About 10,000 more runs of it with other costs or marks each took under 0.4 s.
- Four searches with no `fix`, against the package from before the ticket (e67e3da). They made as many checks, in the same time as far as I could measure.
- About 200 searches on networks, chains, stars, separate groups and rows that fail alone, varying the kind, the favor and the costs.

### Bugs
**3. With just 37 requirements and 169 repairs, a ranked search takes minutes between one repair and the next.**
- Input: a network with two rows of 13 nodes, numbered 0 to 12 and 13 to 25. The requirements are its 37 links. For each node in turn, list its link to the node below and then to the node on its right, where it has them. A subset is consistent if it doesn't connect node 0 to node 25. Call `next` on `RankedSearch.new(links, :repair)` until it returns none.
- Right answer: 169 repairs that cost from 2 to 13, within seconds. A `Search` that favors repairs lists those and all 4,096 clashes in 0.2 s, which leaves only the sorting. This isn't the limit that the owner accepted, since the cheapest repair comes at once and there are no independent groups. Unlike in bug 1, the caller is still waiting for answers.
- What it did: it showed 100 repairs in 4 s, 120 in 33 s and 140 in 200 s, in each of two runs. The 146th call alone took 118 s. It had shown 150 when I stopped it at 480 s.

**4. With costs, the only repair of a long list takes two and a half minutes.**
- Input: 200,000 rows, as the numbers from 0. A subset is consistent if it has no multiple of 100. Row i costs 1 + (i mod 7). Call `next` on `RankedSearch.new(rows, :repair, costs)`.
- Right answer: those 2,000 rows at 7,998, in seconds. There's no other repair to rule out. A `Search` lists everything in 16 s, and one that favors repairs shows this one in 9 s.
- What it did: it gave a repair at 7,998 after 149 s in one run and 154 s in another. Without costs it takes 38 s. The check isn't what's slow, since both of those and the 16 s `Search` call it about 41,900 times.

**Bug 1 happens for clashes too.** Take 60 requirements, where a subset is consistent unless it has all of the first 30 or all of the last 30. A ranked search for clashes shows both in 5 ms, and its third call hadn't returned when I stopped it at 170 s. A `Search` lists all 902 explanations in under 1 ms.

### For the owner to decide
README.md names both of these gaps, so I don't count them as bugs.
- **Should the advice on small clashes say how small?** README.md says, "To be sure of the small clashes, use a ranked search with a ceiling." Take 40 slots, each with one booking more than there are rooms, and ask for clashes with a ceiling of one slot's bookings. With four bookings in each slot, all 40 clashes take 0.2 s, and with five they take 7 s. With six, the first comes in 2 ms, and the second, which ties with it, hadn't come at 200 s. The slots are independent, but a caller may be asking for the clashes in order to learn that.
- **Does the accepted limit cover a timetable that isn't crowded?** Take 200 bookings in one room, where each overlaps just the one before and the one after. With no costs, or with 1 + (i mod 7), the first repair takes 10 ms. With each cost drawn in turn as `1 + rng.below(7)` from `random.new(3)`, it takes 177 s and 4 GB. No more than two bookings are ever under way, and there are no groups to search apart.

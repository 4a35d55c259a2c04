# Reviews

## 2027-01-06, at 4e8b234
I found no wrong, missing or repeated explanation, and no panic. I found two cases that take minutes where seconds would do.

### What I tried
All of it ran in a separate project that imports the package, built by `stet build`. Up to four runs shared the machine, so the times are rough.
- 100,000 random monotone checks on 0 to 13 texts, compared with trying every subset, in both searches and for both kinds. They had ties, costs of 0 and 1,000,000,000, small and huge ceilings, budgets of 0 to 4, failing checks, copies, and good and bad calls of `fix` between any two calls. All 2.4 million explanations were right.
- About 100 larger searches with the costs or the size varied: timetables, version pins, a spending limit, one huge clash, many ties, and a timetabler who fixes a booking from every repair.
- An importer with its own record type that says `must not panic`. It proves.

### Bugs
**1. A ranked search with just two repairs shows both, and then takes minutes to say that it has finished.**
- Input: 60 pins, of which the first 30 want version 1 and the rest want version 2. A subset is consistent unless it has both versions. Call `next` on `RankedSearch.new(pins, :repair)` until it returns none, as the README's examples do.
- Right answer: two repairs at 30, and then none, within seconds. There are only 902 explanations of both kinds, and a `Search` lists them all and finishes in 4 ms. The limit that the owner accepted is for the cheapest repair of a crowded timetable. Here the cheapest comes at once, and there are no independent groups to search apart.
- What it did: both repairs came in 7 ms. The third call hadn't returned when I stopped it at 300 s. It takes 1.8 s with 20 pins on each side, and 67 s with 25.

**2. After a long listing, the call that follows a `fix` is over 30 times slower than starting again by hand.**
- Input: the timetable of the ticket's case 5. Booking i of 100 is on day i mod 5, starts at hour 8 + (7i mod 11), lasts 1 + (i mod 3) hours and costs 1 + (i mod 7), and there are three rooms. Take 100,000 repairs, as a program that filters them might. Then call `fix([0])` and `next`.
- Right answer: a repair at 51 in about 3 s. The listing took that long. So does a new search with `fixed: [0]` whose caller skips those already seen, which is the work that README.md says a `fix` costs.
- What it did: it gave a repair at 51, after 81 s in one run and 124 s in another. After 20,000 repairs it takes 14 s against 0.5 s by hand, and after 5,000 it takes 1.4 s against 0.13 s. Someone who looks at only a few won't notice.

### For the owner to decide
README.md names each of these gaps, so I don't count them as bugs.
- **Should a free repair come quickly?** Take 198 bookings, three in each of 66 slots, where every tenth costs 5 and the rest cost 0, and ask for repairs with `ceiling: 0`. Nothing cheaper has to be ruled out, yet none had come when I stopped it at 88 s and 4.5 GB. A `Search` with the dear ones fixed gives one in 0.3 ms. Likewise, bug 2's timetable with two rooms gives its first repair in 0.13 s, but with every cost 0 it had given none at 92 s and 4.5 GB. A caller of `next` could run out of memory, even with the ceiling that README.md advises.
- **Does the accepted limit cover timetables this small?** With 18 bookings at one hour, nine rooms and no costs, the first ranked repair takes 158 s. A `Search` lists all 92,378 explanations in 0.6 s. The smallest slow case in README.md has 60 bookings.
- **Should README.md warn resolvers that "app needs lib" isn't monotone?** With app, lib and old, where app needs lib and lib can't hold with old, it lists {app, old} as a clash with no warning, though app fails alone. SPEC.md rules that check out, but it's an easy one to write.

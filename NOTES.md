# Notes

## Open questions about the spec
- Should requirements that are already consistent have a repair? Trying every subset finds one, which drops nothing, so the search lists that empty repair and no clash. In the same way, a check that refuses even the empty subset gives one empty clash and no repair.
- Should clashes be harder to miss in a search that can't be run to its end? The order is depth first, so some wait behind exponentially many repairs, even when clashes are favored. In a random timetable of 200 bookings, the first million explanations had 97 of its 151 collisions. Taking turns between branches might find the rest sooner, but it would take more memory and a new proof of the walk.
- Does "resumable" include a later run of the program? A search only resumes from memory. Saving one would need a format that later versions keep to. Until then, a caller can record the check's answers and give them again to a new search.

## Rules that must always hold
1. A clash that I'm shown really can't hold, and if I remove any one of its members, the rest can.
2. A repair that I'm shown really works, and if I keep any one requirement that it drops, it doesn't.
3. When the search says that it has finished, I've been shown every minimal clash and every minimal repair.
4. I'm never shown the same explanation twice.
5. Every repair touches every clash.
6. I can stop at any point and carry on later, even after my check has failed, and nothing is lost or repeated.
7. A call with a budget takes no more steps than I allowed, and pauses only when they've run out. Any budget above 0 gets me to the end.
8. A search that has finished stays finished, and calls my check no more.
9. No call panics, unless my check does.

## Other rules
- The same requirements, check and `favor` always give the same order.
- `next_within(0, check)` does no work. It returns `:finished` if the search already had, and otherwise `:paused`.
- After the last explanation, `next_within` may pause some more times before it says `:finished`.

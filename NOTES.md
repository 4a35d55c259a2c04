# Notes

## Open questions about the spec
- Does the cheapest repair have to come quickly for timetables that are more crowded than the ticket's? Its timetable of 100 bookings takes milliseconds, but some random ones of 100 to 200 gave no repair in the seconds that they were tried for, and nor did its 66 slots of three. Solving independent days or slots apart should mend those, at the price of a second layer of search and its proofs. Until then, a caller can run one search for each day.

## Rules that must always hold
They hold in either search, with any costs, ceiling and fixed requirements. "Holds" means together with the fixed ones.

1. A clash that I'm shown really can't hold, and if I remove any one of its members, the rest can.
2. A repair that I'm shown really works, and if I keep any one requirement that it drops, it doesn't.
3. When the search says that it has finished, I've been shown every minimal clash and every minimal repair that I asked for. In a ranked search, that's every one of its kind within my ceiling, and none above it.
4. I'm never shown the same explanation twice.
5. Every repair touches every clash.
6. I can stop at any point and carry on later, even after my check has failed, and nothing is lost or repeated.
7. A call with a budget takes no more steps than I allowed, and pauses only when they've run out. Any budget above 0 gets me to the end.
8. A search that has finished stays finished, and calls my check no more.
9. No call panics, unless my check does.
10. When a ranked search shows me an explanation, no cheaper one of that kind is still unshown.
11. An explanation's cost is the exact sum of its members' costs.
12. A fixed requirement is never blamed, dropped or left out of a check.
13. A cost, a ceiling or a mark that makes no sense is refused at the start, and never ignored or altered.

## Other rules
- The same input and check always give the same order.
- `Search.new` lists in a depth-first order that callers rely on, so a change has to keep that order and the subsets that are checked.
- Requirements are marked as fixed by position. The marks can be in any order, and marking one twice is the same as marking it once.
- If costs are given, there's one for each requirement. A fixed one needs a cost in range too, though it's never charged.
- `next_within(0, check)` does no work. It returns `:finished` if the search already had, and otherwise `:paused`.
- After the last explanation, `next_within` may pause some more times before it says `:finished`.

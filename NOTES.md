# Notes

## Open questions about the spec
None.

## Rules that must always hold
They hold in either search, with any costs, ceiling and fixed requirements. "Holds" means together with the fixed ones. A requirement that I fix partway through counts as fixed from then on.

1. A clash that I'm shown really can't hold, and if I remove any one of its members, the rest can.
2. A repair that I'm shown really works, and if I keep any one requirement that it drops, it doesn't.
3. When the search says that it has finished, I've been shown every minimal clash and every minimal repair that I asked for. In a ranked search, that's every one of its kind within my ceiling, and none above it. Fixing a requirement never makes me miss a repair that keeps all the fixed ones and is within my ceiling.
4. I'm never shown the same explanation twice.
5. Every repair touches every clash.
6. I can stop at any point and carry on later, even with a copy or after my check has failed, and nothing is lost or repeated.
7. A call with a budget comes back promptly, takes no more steps than I allowed, and pauses only when they've run out. Any budget above 0 gets me to the end.
8. A search that has finished stays finished, even if I fix more, and calls my check no more.
9. No call panics, unless my check does.
10. When a ranked search shows me an explanation, no cheaper one of that kind is still unshown, apart from repairs that drop something I've fixed.
11. An explanation's cost is the exact sum of its members' costs.
12. A fixed requirement is never blamed, dropped or left out of a check. Once I've fixed one, no later repair drops it.
13. A cost, a ceiling or a mark that makes no sense is refused when I give it, and never ignored or altered. A refused request to fix more leaves the search as it was.

## Other rules
- The same input and check always give the same order.
- `Search.new` lists in a depth-first order that callers rely on, so a change has to keep that order and the subsets that are checked.
- A ranked search's checks, and its order among equal costs, may change from one version to the next. The ones that README.md times at under a second have to stay under a second, and within the limits on checks in test/ranked.stet.
- Requirements are marked as fixed by position. The marks can be in any order, and marking one twice is the same as marking it once.
- A ranked search for clashes refuses every request to fix more, even one with no positions. A search that has finished refuses just what any other would.
- After more is fixed, repairs of equal cost may come in another order than in a search that had it fixed from the start.
- If costs are given, there's one for each requirement. A fixed one needs a cost in range too, though it's never charged.
- `next_within(0, check)` does no work. It returns `:finished` if the search already had, and otherwise `:paused`.
- After the last explanation, `next_within` may pause some more times before it says `:finished`.

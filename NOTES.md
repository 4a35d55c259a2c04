# Notes

## Open questions about the spec
None.

## Rules that must always hold
They hold in either search, with any costs, ceiling and fixed requirements.

1. A clash that I'm shown really can't hold, and if I remove any one of its members, the rest can.
2. A repair that I'm shown really works, and if I keep any one requirement that it drops, it doesn't.
3. Every repair touches every clash.
4. I'm never shown an explanation twice, and when the search says that it has finished, I've been shown every minimal one that I asked for. In a ranked search, that's every one of its kind within my ceiling, and none above it.
5. When a ranked search shows me an explanation, its cost is the exact sum of its members' costs, and no cheaper one of that kind is still unshown.
6. From the moment that I fix a requirement, at the start or partway through, it's in every check and is never blamed or dropped. The rules above are then about what can hold together with the fixed ones. So the repairs that drop one no longer count, and I miss none of the others.
7. I can stop at any point and carry on later, even with a copy or after my check has failed, and nothing is lost or repeated.
8. A call with a budget comes back promptly, takes no more steps than I allowed, and pauses only when they've run out. Any budget above 0 gets me to the end.
9. A search that has finished stays finished, even if I fix more, and calls my check no more.
10. A cost, a ceiling or a position to fix that makes no sense is refused when I give it, and never ignored or altered. A refused request to fix more leaves the search as it was.
11. No call panics, unless my check does.

## Other rules
- The same input and check always give the same order. Callers rely on the order of `Search.new` and on the subsets that it checks, so those stay the same from one version to the next.
- A ranked search's checks, and its order among equal costs, may change from one version to the next. The ranked searches that README.md times at under a second have to stay under a second, and within the limits on checks in test/jobs/check_limits.stet.
- The positions to fix can be in any order, and giving one twice is the same as giving it once.
- A fixed requirement needs a cost in range, like any other.
- A ranked search for clashes refuses every request to fix more, even one with no positions. A search that has finished refuses just what any other would.
- `next_within(0, check)` does no work. It returns `:finished` if the search already had, and otherwise `:paused`.
- After the last explanation, `next_within` may pause some more times before it says `:finished`.

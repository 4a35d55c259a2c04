# How the core fits together
conflicts.stet and ranked.stet hold the requirements and call the user's check. The core does the searching, and knows the requirements only by their positions.

```text
Search                     RankedSearch
  │                          │
  │                        Ranker ── Goal, Turns, History
  │                          │
  │                        Lister (three or four of them)
  │                     ┌────┴─────┐
  │                   Sorter    Climber ── Shrink
  ├─────────────────────┘          │
Explorer ── Shrink              Frontier ── Queue, Branch
  │
Walk ── Cover
```

## From the bottom up
The minimal explanations of one kind are the minimal hitting sets of those of the other kind. Both searches rest on that.

- The **walk** and the **frontier** list the minimal hitting sets of a family of sets, and know nothing of checks. Each proposes a hitting set, which its caller accepts, or rejects with a set that it misses. The walk goes depth first and stores little. The frontier goes lightest first, and keeps every branch that it hasn't finished with.
- The **explorer** asks the check about each of the walk's proposals, and the **climber** about each of the frontier's. A proposal that explains is accepted. Otherwise a **shrink** cuts the rest down to a minimal explanation of the other kind, and the proposal is rejected with that. The explorer lists both kinds, and is all that a `Search` needs. The climber lists one kind, cheapest first.
- A **sorter** lists one kind cheapest first too, by running an explorer to its end and sorting what that finds.
- A **lister** is a climber or a sorter. Any lister would find everything by itself, but none is quick on every problem.
- So the **ranker** has several listers with one **goal**, which is the kind, the costs, the ceiling and the fixed positions. Its **turns** say which lister takes the next step, and its **history** keeps an explanation from being shown again when another lister comes to it. A `fix` starts new listers, and keeps the history.

## One step
Nothing here calls the check. A search's `need` says whether its next step is a check or a move, and its `question` is the subset to check. It changes nothing until it's given the answer, which is why a user can pause it, copy it or have the check fail at any point. The ranker and the listers take either kind of step in `step`, which returns the explanation that it finds, if any.

The turns go by a count of the work, and not by the clock. The first climber works alone until it's slow to find anything. If some costs are 0, a second climber soon joins in, and after a few tenths of a second so do two sorters, one for each favor. The table in ranker.stet has their waits.

## What the modules share
| Module | What's there |
|-|-|
| steps.stet | What a search needs next, and the step that meets that need |
| hitting_sets.stet | The states of the walk and the frontier, and what hitting sets and their weights are |
| questions.stet | The subset to check, to learn whether a set is a clash or a repair |
| meaning.stet | The two kinds, and what it means to explain, in terms of any monotone `Check` |
| goal.stet | Costs, and what it means to list a goal's explanations cheapest first |
| sets.stet, logarithms.stet, moves.stet | Words for the claims, which are never compiled |

Each search claims that its steps keep `agrees_with` true, which says that it has concluded nothing false, and that they lower `work_left`, which shows that it ends. lemmas/ has the longer arguments for the modules of the same names. proved.stet and proved_ranked.stet build the user's rules from those claims.

## After a change here
Run slow/importer.sh, which the gate doesn't. A change can pass this package's proofs, and still stop a program that imports it from proving `must not panic`.

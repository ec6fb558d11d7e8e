# Notes

## Open questions about the spec
None.

## Rules that must always hold
1. Every weight is a positive whole number within the bounds that I gave it.
2. Weights change only when a round ends, and I'm told of every change.
3. A constraint that was satisfied throughout a round never gains weight.
4. A constraint that persists at dead ends gains weight, and any other that is satisfied more often than its target loses weight, as far as its bounds allow. The rate is taken from its own tallies, at the round's dead ends, or over all of the round's reports if it had no dead end. So in a round with a dead end, the other reports matter only by whether one was valid, and a constraint that was added after all of the dead ends keeps its weight. From the round that brings the dry rounds in a row to the patience, no weight falls until a valid candidate is reported.
5. A candidate that breaks nothing scores exactly its cost, and one that breaks something scores more.
6. Whatever came before, the position or a move scores exactly what its full list does, and reporting the position can't be told from reporting its full list.
7. Only setting or moving changes the position, apart from the violation that a constraint is added with. Setting and moving count nothing, and never change the best.
8. The remembered best is always valid, by what I've said, and only a cheaper valid candidate replaces it. So an addition forgets it, unless I say that the best satisfies the new constraint, which keeps it exactly and has no other effect. An addition leaves the other constraints' numbers, weights and tallies, the round and the dry rounds alone, so adding constraints before the first report gives the same answers as starting with them.
9. Every tally is right whenever I read it, even in mid-round, and counts just the reports made since its constraint joined the search.
10. A call that is refused changes nothing.
11. Only starting a search, ending a round, the calls that take a full list and an occasional addition take time in proportion to the number of constraints.
12. A sound program that uses the package can be proved and released, whichever calls it makes, with or without anything cached. Under `must not panic`, it has to show that it makes fewer than 2^63 reports.

## Other rules
- My word that the best satisfies a new constraint is taken even if the position breaks it, since the tuner can't tell whether the position is the best.
- A dead end is counted in the `round` and `overall` tallies too, so report each visit once.
- Ending a round that had no reports changes nothing.
- A full list with several problems is refused for the first: a wrong count, and then whichever of a negative violation and too large a score comes first in the list.
- `Problem` has just three cases, which a caller's `match` may rely on.
- A `Tuner` or a `Penalty` can be compared, or be the key of a Map.

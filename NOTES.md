# Notes

## Open questions about the spec
None.

## Rules that must always hold
1. Every weight is a positive whole number within the bounds that I gave it.
2. A candidate that breaks nothing scores exactly its cost, and one that breaks something scores more.
3. A constraint that was satisfied throughout a round never gains weight.
4. The remembered best is always valid, by what I've said, and only a cheaper valid candidate replaces it. So adding a constraint forgets it, unless I say that the best satisfies the new one, and then it stays exactly as it was.
5. A constraint that persists at dead ends gains weight, and any other that is satisfied more often than its target loses weight, as far as its bounds allow. That rate is the one at the round's dead ends, or over all of its reports if it had no dead end, by the constraint's own tallies. But no weight fades in a round that ends with the dry rounds in a row at the patience or beyond. And if a round had dead ends, and all came before a constraint was added, its weight stays.
6. Weights change only when a round ends, and I'm told of every change.
7. A call that is refused changes nothing, and that includes an addition.
8. In a round with a dead end, the other reports affect the weights only by whether one of them was valid.
9. Once the dry rounds in a row reach the patience, no weight falls until a valid candidate is reported.
10. Whatever moves and rounds came before, the score of the position or of a move is exactly its full list's score.
11. Reporting the position can't be told from reporting its full list.
12. Only setting or moving changes the position, apart from the violation that a constraint is added with. Setting and moving count nothing, and never change the best.
13. Every tally is right whenever I read it, even in mid-round, and counts just the reports made since its constraint joined the search.
14. Only starting a search, ending a round, the calls that take a full list and an occasional addition take time in proportion to the number of constraints.
15. Adding constraints before the first report gives the same answers as starting with them.
16. An addition leaves the other constraints' numbers, weights and tallies, the round and the count of dry rounds as they were. Saying that the best satisfies it counts nothing, and changes nothing but whether the best is kept.
17. A sound program that uses the package can be proved and released, whichever calls it makes, with or without anything cached. Under `must not panic`, it has to show that it makes fewer than 2^63 reports.

## Other rules
- Of valid candidates that tie on cost, the one that was reported first stays the best.
- My word that the best satisfies a new constraint is taken even if the position breaks it, since the tuner can't tell whether the position is the best.
- The caller says what a round and a dead end are. A constraint "persists" if its rate at the round's dead ends is below its target.
- A dead end is counted in the `round` and `overall` tallies too, so report each visit once.
- Ending a round that had no reports changes nothing.
- A negative violation is refused and not read as 0, since it could be an equality that's broken from below.
- A full list with several problems is refused for the first: a wrong count, and then whichever of a negative violation and too large a score comes first in the list.
- With no position, reading it is refused, as trying a move is. Reading the violation or the tallies of a constraint that doesn't exist is refused too.
- A program that compiled before a change still does, unless it has a pattern that lists all of a record's fields, or reads a tally from a `Penalty`. So `Problem` gains no cases, and a `Tuner` or a `Penalty` can be compared, or be the key of a Map.
- Tuners that differ only in the moves that took them to the same position are equal.

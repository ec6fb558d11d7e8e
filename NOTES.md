# Notes

## Open questions about the spec
- **What is a round, and what is a dead end?** The spec defines neither. Here the caller decides both: each report says whether the search is stuck at that candidate, and a round lasts until the caller ends it.
- **When does a constraint "persist at dead ends"?** Here, when the share of the round's dead ends that satisfied it is below its target rate. With one dead end in a round, that means that the dead end broke it.
- **Should a constraint that is often broken, but never at a dead end, gain weight?** The spec only raises weights at dead ends, so here it doesn't. It keeps its weight.
- **Is the target rate for each constraint, or for the whole candidate?** Here it's for each constraint, and the default is 50%. With many constraints, the search then may not "keep crossing the edge of feasibility" as the spec says, since it may never satisfy them all at once. The rule is kept as it is, and README.md gives the limit. The alternative is to let weights fade only after a round that had a valid candidate. In a trial at the default target, that found one for all of ten timetables, where this rule finds none. But the demo's search from a weight of 100 then ended at 4,290 and not 3,900.

## Rules that must always hold
1. Every weight is a positive whole number within the bounds that I gave it.
2. A candidate that breaks nothing scores exactly its cost, and one that breaks something scores more.
3. A constraint that was satisfied throughout a round never gains weight.
4. The remembered best is always valid, and only a cheaper valid candidate replaces it.
5. A constraint that persists at dead ends gains weight, and any other that is satisfied more often than its target loses weight, as far as its bounds allow. That rate is the one at the round's dead ends, or over all of its reports if it had no dead end.
6. Weights change only when a round ends, and I'm told of every change.
7. A report that is refused changes nothing.
8. In a round with a dead end, the other reports affect the weights only by whether one of them was valid.

## Other rules
- Of valid candidates that tie on cost, the one that was reported first stays the best.
- A dead end counts toward the round's rate too, so report each visit once.
- Ending a round that had no reports changes nothing.
- A negative violation is refused and not read as 0, since it could be an equality that's broken from below.
- A candidate with several problems is refused for the first: a wrong count, and then whichever of a negative violation and too large a score comes first in the list.

# penalties
Penalty weights that adapt during your own search. Timetabling, routing and layout searches often allow broken constraints at a price, and those prices are hard to choose by hand. Tell a `Tuner` what each candidate costs and how far it breaks each constraint. It raises the weights of the constraints that persist at dead ends, and lets the others fade, so that the search keeps crossing the edge of feasibility. It also remembers the best valid candidate.

Add it to a Stet project with `stet add PATH_TO_THIS_FOLDER local/penalties`. This program then buys as few crates as it can, when each costs 500 and holds 6, and 40 bottles have to fit:

```stet
import local/penalties { Constraint, Tuner }

fn cost(crates: Int) -> Int { crates * 500 }

// There's one number for each constraint: 0 if it's satisfied, or else how far it's broken.
fn violations(crates: Int) -> [Int; 1] { [max(40 - crates * 6, 0)] }

fn main() {
  var tuner = Tuner<Int>.new([Constraint {}]), crates = 0
  for _ in 0..100 {
    // Choose a move by its score, which records nothing.
    var next = crates
    for nearby in [max(crates - 1, 0), crates + 1] {
      if tuner.score(cost(nearby), violations(nearby)) < tuner.score(cost(next), violations(next)) {
        next = nearby
      }
    }

    // Report where the search is. If it's stuck, end the round, so that the weights move.
    is_dead_end = next == crates
    _ = tuner.report(crates, cost(crates), violations(crates), is_dead_end)
    if is_dead_end { _ = tuner.end_round() }
    crates = next
  }

  if tuner.best is some(best) { Console.print("{best.candidate} crates cost {best.cost}") }
}
```

It prints `7 crates cost 3500`. demo/main.stet is a larger search, which compares fixed weights with adaptive ones. Run it with `stet run demo/main.stet`.

## The calls
| Call | What it does |
|-|-|
| `Tuner<Candidate>.new(constraints, patience = 5)` | Starts a search. `Candidate` is your own type, and a constraint is named by its index in the list. |
| `add_constraint(constraint, violation = 0, is_satisfied_by_best = false)` | [Adds a constraint](#adding-a-constraint-during-a-search) at any time, and returns its number. It forgets the best, unless you say that the best satisfies it. |
| `score(cost, violations)` | Returns the cost plus each violation times its weight. Lower is better. |
| `report(candidate, cost, violations, is_dead_end)` | Counts a candidate that the search visited, and copies it if it's the best so far. Returns its `score` and `is_new_best`. |
| `end_round()` | Adapts the weights, and returns a `Change { constraint, before, after }` for each that moved. Score any candidates that you kept again after it. |
| `best` | The cheapest valid `candidate` that was reported since the best was last forgotten, and its `cost`, or none. |
| `patience`, `dry_rounds` | The search's [patience](#patience), and how many rounds in a row have ended with nothing valid. |
| `round_so_far` | Whether this round is still `:empty`, is `:dry` so far, or `:had_valid`. |
| `penalties[i]` | A constraint's settings, as `constraint`, and its present `weight`. |
| `tallies(i)` | How often a constraint was satisfied in this `round`, at this round's `dead_ends` and `overall`, as in `tallies(i).overall.percent()`. It fails if there's no such constraint. |

Costs and violations are Ints, so count in cents, seconds or grams. A cost may be negative. `score` and `report` take a *full list* of violations. They fail with a `Problem` if there isn't one for each constraint, if one is negative, or if the score doesn't fit in an Int. They take time in proportion to the number of constraints, apart from copying a new best, and so do `new` and `end_round`.

Tallies used to be fields, so change `penalties[i].overall` to `tallies(i).overall`, and likewise for `round` and `dead_ends`. The spec functions that read them, such as `has_adapted`, now take a `Tallies`.

## Following a search move by move
If a move touches only a few of your constraints, let the tuner keep your *position*: the cost and violations of the candidate that you're at. You describe a position or a move by a cost and a list of pairs, in any order. Each `Pair` is `(constraint, violation)`. A violation may be 0, and the list may be empty.

This program gives each of five exams one of three slots. Later slots cost more, and each exam clashes with the next, around a ring:

```stet
import local/penalties { Constraint, Pair, Tuner }

const exam_count = 5
const price_of_slot = [0, 150, 300]

data Move { exam: Int, slot: Int, cost: Int, pairs: List<Pair> }

// Constraint n keeps exam n apart from the next, so moving an exam touches just two constraints.
fn move_of(exam: Int, slot: Int, slots: [Int], cost: Int) -> Move {
  (previous, next) = ((exam - 1).floor_mod(exam_count), (exam + 1) % exam_count)
  Move {
    exam,
    slot,
    cost: cost - price_of_slot[slots[exam]] + price_of_slot[slot],
    pairs: [(previous, Int(slots[previous] == slot)), (exam, Int(slots[next] == slot))],
  }
}

fn main() {
  var tuner = Tuner<List<Int>>.new(List.filled(exam_count, Constraint {}))

  // Every exam starts in the first slot, which costs nothing and breaks every constraint.
  var slots = List.filled(exam_count, 0)
  _ = tuner.set_position(0, List.filled_by(exam_count, constraint => (constraint, 1)))

  for _ in 0..100 {
    var chosen: Move? = none, lowest = tuner.position_score()
    for exam in 0..exam_count {
      for slot in 0..price_of_slot.size {
        move = move_of(exam, slot, slots, tuner.position_cost())
        score = tuner.try_move(move.cost, move.pairs)
        if score < lowest { (chosen, lowest) = (move, score) }
      }
    }

    _ = tuner.report_position(slots, is_dead_end: chosen is none)
    if chosen is some(move) {
      _ = tuner.make_move(move.cost, move.pairs)
      slots[move.exam] = move.slot
    } else {
      _ = tuner.end_round()
    }
  }

  if tuner.best is some(best) { Console.print("slots {best.candidate} cost {best.cost}") }
}
```

It prints `slots [2, 0, 1, 0, 1] cost 600`.

| Call | What it does | Its time goes by |
|-|-|-|
| `set_position(cost, pairs)` | Replaces any earlier position, and returns the score. The constraints that you don't list are satisfied. A new search has no position. | The pairs, and how many constraints were broken |
| `try_move(cost, pairs)` | Returns the score that the position would have after the move, and changes nothing. Give the new cost and the new violations, not differences. The constraints that you don't list keep theirs. | The pairs |
| `make_move(cost, pairs)` | Makes that move, and returns the new score. | The pairs |
| `report_position(candidate, is_dead_end)` | Does just what `report` would with the position's cost and full list. | How many constraints are broken, and copying a new best |
| `broken_constraints()` | Returns the constraints that the position breaks, in increasing order. | How many there are |
| `position_cost()`, `position_score()`, `violation(i)`, `broken_count()` | Read the position. | Nothing, as with `tallies(i)` |

The calls that change or list the broken constraints also have a small logarithmic factor. With 30,000 constraints of which about 100 are broken, making and reporting 100,000 moves of 90 pairs each took about 0.2 seconds.

- **Setting and moving count nothing,** and never change the best, so report the positions that you want counted.
- **You can mix these calls with full lists,** even within a round. Those leave the position alone.
- **The position lasts across rounds,** and its score always uses the present weights. If the end of a round makes that score too large, the round still ends and the position stays. `position_score` and `report_position` are then refused, but you can read the rest, and move to where the score fits.

A call that's refused changes nothing, and fails with a `Refusal`, for the first of these that applies:
1. `:no_position`, if it needs one and there's none. All of those above do, except `set_position`.
2. `:no_such_constraint(i)`, `:named_twice(i)` or `:negative_violation(i)`. The first faulty pair decides, checked in that order. `violation(i)` and `tallies(i)` can give the first of these too.
3. `:score_too_large`, if the score doesn't fit in an Int. Only the finished position is judged, so the order of the pairs doesn't matter.

## Adding a constraint during a search
`add_constraint(constraint, violation = 0, is_satisfied_by_best = false)` adds one at any time, even in mid-round, and returns its number, which is the next one free. `violation` is how far the position breaks it.

```stet
import local/penalties { Constraint, Tuner }

fn main() {
  var tuner = Tuner<Text>.new([Constraint {}, Constraint {}])
  _ = tuner.set_position(50, [(0, 2)])

  // A late registration makes two more exams clash, and they're in the same slot now.
  clash = tuner.add_constraint(Constraint { start_weight: 30 }, violation: 1)
  mended = tuner.try_move(50, [(clash, 0)])
  Console.print("constraint {clash} takes the score from {mended} to {tuner.position_score()}")
}
```

It prints `constraint 2 takes the score from 250 to 280`.

- **It starts at its start weight.** From then on, a full list needs a violation for it, and pairs may name it.
- **Its tallies start empty,** and count only later reports. When the round ends, [the usual rules](#how-a-weight-moves) move its weight by those. But if the round had dead ends, and all came before it was added, its weight stays.
- **The best is forgotten,** since it may break the new constraint, and the next valid report is the new best whatever it costs.
- **To keep the best,** check it against the new constraint yourself, and if it satisfies that, pass `is_satisfied_by_best: true`. The tuner takes your word. The best then stays, with its candidate and cost, until a cheaper valid candidate replaces it. Saying so counts nothing and changes nothing else, and with no best it does nothing. Don't report the old best again instead, since a valid report resets `dry_rounds` and restarts the fading.
- **The rest goes on as it was:** the other constraints' numbers, weights and tallies, the round and `dry_rounds`. So adding constraints before the first report is the same as starting with them.

A violation of 0 needs no position, and is never refused. Any other is refused as a move's would be, for the first of `:no_position`, `:negative_violation(i)` and `:score_too_large` that applies, where `i` is the number that the constraint would have had. An addition that's refused changes nothing, and keeps the best.

Most additions take no longer than a move of one pair. An occasional one, as the number of constraints doubles, takes time in proportion to that number.

## How a weight moves
Each `Constraint` has its own settings.

| Setting | Default | Meaning |
|-|-|-|
| `start_weight` | 100 | The first weight. It has to be within the bounds, or building the `Constraint` panics. |
| `min_weight`, `max_weight` | 1 and 1,000,000,000 | The bounds, which may be any Ints from 1 up. Make all three equal for a fixed weight. |
| `target_percent` | 50 | How often the constraint should be satisfied, from 1 to 100. At 100, its weight never fades. |
| `step_percent` | 40 | How fast the weight moves, from 1 to 4,294,967,295. |

When a round ends, the first of these that applies decides each weight:
1. If the round's dead ends satisfied the constraint less often than its target, the weight is multiplied by `1 + step × distance`, and rounded up.
2. If they satisfied it more often than its target, and the search's [patience](#patience) hasn't run out, the weight is divided by `1 + step × distance`, and rounded down. A round with no dead end goes by the rate over all of its reports.
3. Otherwise it stays as it is.

A constraint that was added in mid-round goes by the reports since then, and its weight stays if all of the round's dead ends came before it.

The distance is between that rate and the target, rounded up to a whole percent. So with the defaults, a round's only dead end takes a weight of 100 to 120 if it breaks the constraint, and a round that always satisfies it takes 100 to 83.

- **Only dead ends raise a weight.** In a local search, those are the local minima. If you run many short searches, report each one's result as a dead end, and end the round after a batch of them. If your search never gets stuck, as in annealing, report every so many candidates as one.
- **You can report every step,** even from a broken start. In a round with a dead end, the other reports don't count toward either rate.
- **A weight moves by at least 1,** which is a large step for a small weight. With one dead end in each round, a target of 20% gave 34% where a weight of 10 was enough to satisfy the constraint half of the time, and 21% where that took 1,000. Counting costs in a smaller unit makes the weights larger.
- **If the rate matters, keep the step small or have many dead ends in each round.** At a `step_percent` of 1,000, a target of 20% gave 33%. Twenty dead ends in each round brought it to within 3 points, and did so with small weights too.

## Patience
The target is for each constraint alone, and a valid candidate has to satisfy them all at once. The patience looks after that, by holding the fading while the search finds nothing valid. It's a whole number from 1 up, and 5 unless you give one, as in `Tuner<Int>.new(constraints, patience: 20)`.

A round is *dry* if it had reports and none of them was valid. Any valid report counts, whether or not it's a dead end or a new best. When a round ends, `dry_rounds` goes up by 1 if it was dry, goes back to 0 if it had a valid report, and stays as it is if it had no reports. If the count has then reached the patience, no weight fades. Weights still rise as usual. To give up on a hopeless search, stop when `dry_rounds` is larger than you care to wait for.

These two local searches have many constraints, one dead end in each round and the default patience. They try each move and report the position, and are in tests/many_constraints.tests.

| `target_percent` | 150 jobs in 30 workshops, for 500 rounds | 60 exams with 340 clash constraints, for 1,500 rounds |
|-|-|-|
| 50, the default | 10 rounds ended valid, and the best cost 18,711 | 13 rounds ended valid, and the best cost 12,924 |
| 99 | 146 rounds ended valid, and the best cost 18,930 | 360 rounds ended valid, and the best cost 13,219 |
| 100 | 495 rounds ended valid, and the best cost 20,488 | 1,484 rounds ended valid, and the best cost 13,324 |

At 100 no weight ever fades, so nothing pulls the search back across the edge: it stays at its first valid dead end unless you move it yourself.

The patience has these limits:
- **Rates can settle above their targets while fading is held,** since the weights then only rise. With ten constraints, a target of 50% gave 74% at the default patience, and 49% at one that was never reached.
- **A search that finds nothing valid stops fading for good,** unless the patience is very large. The weights of the constraints that its dead ends keep breaking climb to their upper bounds, and it can then [freeze](#if-a-search-freezes), whether or not the problem has a valid candidate. A patience of `Int.max_value()` is never reached in practice.
- **No setting is sure to find a valid candidate,** even if there is one.

## If a search freezes
While fading is held, weights only rise. Once each constraint that a dead end breaks is at its `max_weight`, ending the round changes nothing, so a local search stays at that dead end for good. **That doesn't mean that the problem has no valid candidate.** With the defaults, a timetable of 120 exams and 1,000 clashes that does have one froze after round 10,256, with three broken constraints at their maximum and no best.

**To notice it,** look at each round that ends with `dry_rounds >= patience`. If `end_round` returned no changes, and every broken constraint's `weight` is its `max_weight`, the search is frozen. An earlier sign is that any one of them is.

**To carry on,** start a new search from the same position, with smaller weights. Doing so whenever a broken constraint reached its maximum, with each weight divided by 1,000 and at least 1, solved that timetable at round 26,564. It isn't sure to solve yours. This program does the same, and would stay at plan 0 without it:

```stet
import local/penalties { Best, Constraint, Pair, Tuner }

// A search can only go on to the next plan. Plan 2 is valid, but plan 1 breaks a constraint badly.
const plans: List<List<Pair>> = [[(0, 1)], [(0, 0), (1, 100_000_000)], [(1, 0)]]

// A fixed weight is always at its maximum, and starting again wouldn't change it.
fn has_hit_a_maximum(tuner: Tuner<Int>) -> Bool {
  tuner.broken_constraints().any(i => {
    (weight, settings) = (tuner.penalties[i].weight, tuner.penalties[i].constraint)
    weight == settings.max_weight and weight > settings.min_weight
  })
}

fn restart(tuner: Tuner<Int>) -> Tuner<Int> {
  constraints = tuner.penalties.map(each => Constraint {
    ..each.constraint,
    start_weight: max(each.weight / 1000, each.constraint.min_weight),
  })

  var next = Tuner<Int>.new(constraints, tuner.patience)
  pairs = tuner.broken_constraints().map(i => (i, tuner.violation(i)))
  _ = next.set_position(tuner.position_cost(), pairs)
  next
}

fn main() {
  var tuner = Tuner<Int>.new([Constraint {}, Constraint {}]), plan = 0, restarts = 0
  _ = tuner.set_position(0, plans[plan])

  // A new search has no best, so keep your own.
  var best: Best<Int>? = none
  for _ in 0..200 {
    while plan + 1 < plans.size and tuner.try_move(0, plans[plan + 1]) < tuner.position_score() {
      plan += 1
      _ = tuner.make_move(0, plans[plan])
    }

    _ = tuner.report_position(plan, is_dead_end: true)
    _ = tuner.end_round()
    if tuner.best is some(found) and not (best is some(kept) and kept.cost <= found.cost) {
      best = found
    }

    if has_hit_a_maximum(tuner) {
      tuner = restart(tuner)
      restarts += 1
    }
  }

  if best is some(kept) { Console.print("plan {kept.candidate} after {restarts} restart") }
}
```

It prints `plan 2 after 1 restart`.

**What's lost.** The new search keeps only the settings, the patience, the position and roughly the ratios of the larger weights.
- **The best is gone,** and the next valid report is a new best whatever it costs. So keep your own, as above.
- **The tallies start empty,** so restart just after a round ends.
- **`dry_rounds` goes back to 0,** so weights fade again until the patience runs out. If you give up by `dry_rounds`, add up your own count across restarts, or a hopeless search may never stop.
- **The small weights lose their differences,** since all those below 2,000 become 1. Scores from before can't be compared with later ones, and no `Change` tells you of the new weights.

## Releasing and proving your program
`stet release` and `stet prove` work on a program that uses this package, with nothing cached or saved. If your program has claims of its own, or says `must terminate` or `must not panic`, Stet proves what you rely on again for your type of candidate. That can take about a minute the first time.

There's one limit. **`must not panic` refuses a plain call of `report` or `report_position`,** since the count of reports could overflow after 2^63 of them. Either say `must only panic explicitly` instead, or make each report in a function that begins with these lines, and show that its callers meet the first:

```
proved require tuner.report_count() < Int.max_value()
claim never panics
```

In a loop `for i in 0..n` that reports once each time, `invariant tuner.report_count() <= i` shows that.

## What's proved
**Weights and rounds**
- Any settings in the ranges above can start a search, and a `Constraint` or a `Tuner` never holds any others.
- Every weight is a positive whole number within its bounds.
- Only `end_round` changes a weight, and no call changes a constraint's settings or the patience.
- A constraint that was satisfied throughout a round never gains weight.
- When a round ends, each weight becomes exactly what [the three rules](#how-a-weight-moves) give, or stops at its bound. But if the round had dead ends, and all came before a constraint was added, its weight stays.
- A round never multiplies or divides a weight by more than `1 + step`, apart from rounding. The changes that are returned are exactly those that were made.
- `dry_rounds` counts as [Patience](#patience) says, and changes only when a round ends. Once it reaches the patience, no weight falls until a valid candidate is reported.
- In a round with a dead end that wasn't refused, the other reports affect the weights only by whether one of them was valid. That holds even if constraints are added during the round.

**Scores, tallies and the best**
- A score is the cost plus each violation times its weight. A candidate that breaks nothing scores exactly its cost, and one that breaks something scores more.
- A full list is refused just when it's the wrong length, has a negative violation or scores too much for an Int. The `Problem` names the first of its faults.
- Every tally counts just the reports made since its constraint joined the search, and counts each at once. Ending a round empties the `round` and `dead_ends` tallies.
- A tally's `percent()` is its share rounded down, or none if it's empty.
- The best is the cheapest valid candidate that was reported since it was last forgotten, or none if there was no such report. Only a cheaper valid candidate replaces it, and only an addition that you don't vouch for forgets it.

**The position**
- Whatever came before, the position or a move scores exactly what its full list would. If one is too large, so is the other.
- Reporting the position does just what reporting its full list would, so each rule about reports holds for both.
- After setting or moving, the position has the cost and the violations that you gave. Setting makes its other violations 0, and moving keeps them.
- Only setting, moving or adding a constraint changes the position. Setting and moving never change a tally, a weight, the best or the dry rounds.
- Reading the position gives its true cost and violations, and just the constraints that it breaks, in increasing order.

**Adding a constraint**
- A new constraint gets the next number, its start weight and empty tallies. The position gains the violation that you gave.
- If you say that the best satisfies it, the best stays exactly as it was, and otherwise it's forgotten. Saying so changes nothing else.
- The rest of the position stays as it was. So do the other constraints' weights and tallies, the round and the dry rounds.
- Adding constraints before the first report gives just the same tuner as starting with them, once both are at the same position or if neither has one.

**Refusals and panics**
- An addition, or a call about the position, is refused just when one of the reasons above applies, and for the first that does.
- A call that's refused changes nothing.
- Given settings that are in range, no call of a `Tuner` panics, overflows or indexes out of range, short of 2^63 reports.

**Where the proofs stop.** They take your word: "valid" means that every violation that you gave was 0, and a dead end is whatever you marked as one. They can't tell if a move leaves out a constraint that it changes, if an addition gives the wrong violation, or if a best that you vouch for breaks the new constraint. They don't cover running out of memory, and they don't say that a search will find anything. They're checked with Int as the type of candidate, and those about full lists with the demo's array too. The tuner never looks inside a candidate.

**Checked at run time.** Building a `Constraint` with a setting that's out of range panics, and so does starting a search with a patience below 1.

**Only tested:**
- The defaults, the wording of each `Problem` and `Refusal`, and the examples above.
- That your program can be released and proved. The scripts in test/ and slow/ try each call alone and all of them together, with four types of candidate, with claims and under each `must` line.
- How long calls take, by searches with half a million constraints, and that only a new best is copied.
- That tuners that have had reports are `==` if they differ only in the moves that took them to the same position.
- That the rate settles near its target, with one constraint, that the demo's search does well, with three, that the [two larger searches](#patience) find valid candidates, and that starting again frees the [frozen one](#if-a-search-freezes). None of those is promised for every search.

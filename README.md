# penalties
This package tunes the penalty on each broken constraint while your own search runs. Timetabling, routing and layout searches often allow broken constraints at a price, and those prices are hard to choose by hand.

You tell a `Tuner` what each candidate costs and how far it breaks each constraint, and it gives you a score to minimize. It raises the weights of the constraints that stay broken when the search is stuck, and lets the others fade. It also remembers the best *valid* candidate, which is the cheapest that broke nothing.

## Running a search
Add the package to a Stet project with `stet add PATH_TO_THIS_FOLDER local/penalties`, put this program in src/main.stet, and run `stet run src/main.stet`. It buys as few crates as it can, when each costs 500 and holds 6, and 40 bottles have to fit.

```stet
import local/penalties { Constraint, Tuner }

fn cost(crates: Int) -> Int { crates * 500 }

// There's one number for each constraint: 0 if it's satisfied, or else how far it's broken.
fn violations(crates: Int) -> [Int; 1] { [max(40 - crates * 6, 0)] }

fn main() {
  var tuner = Tuner<Int>.new([Constraint {}]), crates = 0
  for _ in 0..100 {
    // Choose a move by its score, which records nothing.
    var next = crates
    for nearby in [max(crates - 1, 0), crates + 1] {
      if tuner.score(cost(nearby), violations(nearby)) < tuner.score(cost(next), violations(next)) {
        next = nearby
      }
    }

    // Report where the search is. If it's stuck, end the round, so that the weights move.
    is_dead_end = next == crates
    _ = tuner.report(crates, cost(crates), violations(crates), is_dead_end)
    if is_dead_end { _ = tuner.end_round() }
    crates = next
  }

  if tuner.best is some(best) { Console.print("{best.candidate} crates cost {best.cost}") }
}
```

It prints `7 crates cost 3500`. For a larger search that compares fixed weights with adaptive ones, run `stet run demo/main.stet` in this folder.

A *dead end* is a candidate that your search can't improve on, such as a local minimum. A *round* is the reports between two calls of `end_round`. You decide what counts as each. If you run many short searches, report each one's result as a dead end. If your search never gets stuck, as in annealing, report every so many candidates as one.

Costs and violations are Ints, so count in cents, seconds or grams. A cost may be negative, but a violation may not. A *full list* has one violation for each constraint.

| Call | What it does |
|-|-|
| `Tuner<Candidate>.new(constraints, patience = 5)` | Starts a search. `Candidate` is your own type, and a constraint is named by its index. |
| `score(cost, violations)` | Returns the cost plus each violation in a full list times its weight. |
| `report(candidate, cost, violations, is_dead_end)` | Counts a visit, and copies the candidate if it's a new best. Returns its `score` and `is_new_best`. |
| `end_round()` | Adapts the weights, and returns a `Change { constraint, before, after }` for each that moved. Score any candidates that you kept again after it. |
| `best` | Holds the best `candidate` and its `cost`, or none. Only a cheaper valid candidate replaces it. |
| `penalties[i]` | Holds a constraint's settings, as `constraint`, and its present `weight`. |
| `tallies(i)` | Returns how often a constraint was satisfied in this `round`, at its `dead_ends` and `overall`, as in `tallies(i).overall.percent()`. |
| `patience`, `dry_rounds`, `round_so_far` | Hold the [patience](#patience), the dry rounds in a row, and whether this round is `:empty`, is `:dry` or `:had_valid`. |

### Following a search move by move
The calls that take a full list go through every constraint, as `new` and `end_round` do. If a move touches only a few, let the tuner keep your *position*, which is the cost and violations of the candidate that you're at. You describe a position or a move by a cost and a list of `(constraint, violation)` pairs, in any order.

This program gives each of five exams one of three slots. Later slots cost more, and each exam clashes with the next, around a ring.

```stet
import local/penalties { Constraint, Pair, Tuner }

const exam_count = 5
const price_of_slot = [0, 150, 300]

data Move { exam: Int, slot: Int, cost: Int, pairs: List<Pair> }

// Constraint n keeps exam n apart from the next, so moving an exam touches just two constraints.
fn move_of(exam: Int, slot: Int, slots: [Int], cost: Int) -> Move {
  (previous, next) = ((exam - 1).floor_mod(exam_count), (exam + 1) % exam_count)
  Move {
    exam,
    slot,
    cost: cost - price_of_slot[slots[exam]] + price_of_slot[slot],
    pairs: [(previous, Int(slots[previous] == slot)), (exam, Int(slots[next] == slot))],
  }
}

fn main() {
  var tuner = Tuner<List<Int>>.new(List.filled(exam_count, Constraint {}))

  // Every exam starts in the first slot, which costs nothing and breaks every constraint.
  var slots = List.filled(exam_count, 0)
  _ = tuner.set_position(0, List.filled_by(exam_count, constraint => (constraint, 1)))

  for _ in 0..100 {
    var chosen: Move? = none, lowest = tuner.position_score()
    for exam in 0..exam_count {
      for slot in 0..price_of_slot.size {
        move = move_of(exam, slot, slots, tuner.position_cost())
        score = tuner.try_move(move.cost, move.pairs)
        if score < lowest { (chosen, lowest) = (move, score) }
      }
    }

    _ = tuner.report_position(slots, is_dead_end: chosen is none)
    if chosen is some(move) {
      _ = tuner.make_move(move.cost, move.pairs)
      slots[move.exam] = move.slot
    } else {
      _ = tuner.end_round()
    }
  }

  if tuner.best is some(best) { Console.print("slots {best.candidate} cost {best.cost}") }
}
```

It prints `slots [2, 0, 1, 0, 1] cost 600`.

| Call | What it does |
|-|-|
| `set_position(cost, pairs)` | Replaces any earlier position, and returns the score. The constraints that you don't list are satisfied. |
| `try_move(cost, pairs)` | Returns the score after a move, and changes nothing. Give the new cost and violations, not differences. The constraints that you don't list keep theirs. |
| `make_move(cost, pairs)` | Makes that move, and returns the new score. |
| `report_position(candidate, is_dead_end)` | Does just what `report` would with the position's cost and full list. |
| `broken_constraints()` | Returns the constraints that the position breaks, in increasing order. |
| `position_cost()`, `position_score()`, `violation(i)`, `broken_count()` | Read the position, in constant time. |

A move takes time in proportion to its pairs. Setting, reporting or listing the position also goes through the broken constraints, and the calls that change or list those have a small logarithmic factor.

Setting and moving count nothing and never change the best, so report the positions that you want counted. You can mix these calls with full lists, which leave the position alone. The position lasts across rounds, and its score always uses the present weights.

### Adding a constraint during a search
`add_constraint(constraint, violation = 0, is_satisfied_by_best = false)` adds one at any time, and returns its number, which is the next one free. `violation` is how far the position breaks it.

```stet
import local/penalties { Constraint, Tuner }

fn main() {
  var tuner = Tuner<Text>.new([Constraint {}, Constraint {}])
  _ = tuner.set_position(50, [(0, 2)])

  // A late registration makes two more exams clash, and they're in the same slot now.
  clash = tuner.add_constraint(Constraint { start_weight: 30 }, violation: 1)
  mended = tuner.try_move(50, [(clash, 0)])
  Console.print("constraint {clash} takes the score from {mended} to {tuner.position_score()}")
}
```

It prints `constraint 2 takes the score from 250 to 280`.

The new constraint has its start weight and empty tallies, and full lists now need a violation for it. The other constraints, the round and `dry_rounds` go on as they were. Most additions take about as long as a move of one pair, but an occasional one goes through every constraint.

**An addition forgets the best,** which may break the new constraint. If you've checked that it doesn't, pass `is_satisfied_by_best: true`, and the tuner takes your word and keeps it. Don't report the old best again instead, since a valid report resets `dry_rounds` and restarts the fading.

## The rules
### How a weight moves
Each `Constraint` has its own settings.

| Setting | Default | Meaning |
|-|-|-|
| `start_weight` | 100 | The first weight, which has to be within the bounds. |
| `min_weight`, `max_weight` | 1 and 1,000,000,000 | The bounds, which may be any Ints from 1 up. Make all three equal for a fixed weight. |
| `target_percent` | 50 | How often the constraint should be satisfied, from 1 to 100. At 100, its weight never fades. |
| `step_percent` | 40 | How fast the weight moves, from 1 to 4,294,967,295. |

When a round ends, the first of these rules that applies moves each weight, as far as its bounds allow.
1. If the round's dead ends satisfied the constraint less often than its target, it *persists*. Its weight is multiplied by `1 + step × distance`, and rounded up.
2. If they satisfied it more often than its target, and the patience hasn't run out, its weight *fades*. It's divided by `1 + step × distance`, and rounded down. A round with no dead end goes by the rate over all of its reports.
3. Otherwise the weight stays as it is.

The distance is between that rate and the target, rounded up to a whole percent. So with the defaults, a round's only dead end takes a weight of 100 to 120 if it breaks the constraint, and to 83 if it doesn't.

A constraint that was added in mid-round goes by the reports since then. If the round had dead ends and all came before it, its weight stays.

### Patience
A valid candidate has to satisfy every constraint at once, so the tuner stops the fading while the search finds nothing valid. A round is *dry* if it had reports and none was valid. When a round ends, `dry_rounds` goes up by 1 if it was dry, goes back to 0 if it had a valid report, and stays as it is if it had no reports. If the count has then reached the patience, no weight fades, though weights still rise.

The patience is a whole number from 1 up, as in `Tuner<Int>.new(constraints, patience: 20)`. To give up on a hopeless search, stop when `dry_rounds` is larger than you care to wait for.

### Refusals
A call that's refused changes nothing. `score` and `report` fail with a `Problem` if the list is the wrong length, if a violation is negative, or if the score doesn't fit in an Int. The other calls fail with a `Refusal`, for the first of these reasons that applies.
1. The call needs a position, and none has been set, which is `:no_position`. Moving, reporting or reading the position needs one, and so does adding a constraint with a violation other than 0.
2. A pair has a fault, which is `:no_such_constraint(i)`, `:named_twice(i)` or `:negative_violation(i)`. The first faulty pair decides, and is checked in that order. `violation(i)` and `tallies(i)` can give the first of these, and an addition can give the last, with the number that the constraint would have had.
3. The score doesn't fit in an Int, which is `:score_too_large`. Only the finished position is judged, so the order of the pairs doesn't matter.

An addition with a violation of 0 is never refused. If the end of a round makes the position's score too large, `position_score` and `report_position` are refused until it fits again, but you can still read the rest of the position and move.

## Limits
### Default weights can outgrow a large violation
A score has to fit in an Int, which holds about 9 × 10^18. If each round's dead end has a violation of 10,000,000,000, the default weight reaches 937,508,024 after 88 rounds, and the next such report is refused as too large. A refused report counts for nothing, so the weight then stays there until you report something else.

To cure that, lower `max_weight` until your largest score fits. With a maximum of 100,000,000, none of those reports is refused.

### Rates don't always settle at their targets
- A weight moves by at least 1, which is a large step for a small weight. With one dead end in each round, a target of 20% gave 34% where the right weight was about 10, and 21% where it was about 1,000. Counting costs in a smaller unit makes the weights larger.
- A large step overshoots too. At a `step_percent` of 1,000, a target of 20% gave 33%. In both cases, twenty dead ends in each round brought the rate to within 3 points.
- Rates can settle above their targets while fading is held. With ten constraints, a target of 50% gave 74% at the default patience, and 49% at `Int.max_value()`, which is never reached in practice.

### No setting is sure to find a valid candidate
A higher target ended more rounds at a valid candidate in the two searches in tests/many_constraints.tests, but its best cost more. At 100, a search stays at its first valid dead end unless you move it yourself.

| `target_percent` | 150 jobs in 30 workshops, for 500 rounds | 60 exams with 340 clashes, for 1,500 rounds |
|-|-|-|
| 50 | 10 valid rounds, best 18,711 | 13 valid rounds, best 12,924 |
| 99 | 146 valid rounds, best 18,930 | 360 valid rounds, best 13,219 |
| 100 | 495 valid rounds, best 20,488 | 1,484 valid rounds, best 13,324 |

### A search can freeze
While fading is held, weights only rise. Once each constraint that a dead end breaks is at its `max_weight`, a local search stays there for good, even if the problem has a valid candidate. You can tell because `dry_rounds >= patience`, `end_round` returns no changes, and every broken constraint's weight is at its maximum.

To carry on, start a new search from the same position, with smaller weights. One timetable of 120 exams and 1,000 clashes froze after round 10,256, and restarting whenever a broken constraint reached its maximum solved it at round 26,564. This program does the same, and would otherwise stay at plan 0.

```stet
import local/penalties { Best, Constraint, Pair, Tuner }

// A search can only go on to the next plan. Plan 2 is valid, but plan 1 breaks a constraint badly.
const plans: List<List<Pair>> = [[(0, 1)], [(0, 0), (1, 100_000_000)], [(1, 0)]]

// A fixed weight is always at its maximum, and starting again wouldn't change it.
fn has_hit_a_maximum(tuner: Tuner<Int>) -> Bool {
  tuner.broken_constraints().any(i => {
    (weight, settings) = (tuner.penalties[i].weight, tuner.penalties[i].constraint)
    weight == settings.max_weight and weight > settings.min_weight
  })
}

fn restart(tuner: Tuner<Int>) -> Tuner<Int> {
  constraints = tuner.penalties.map(each => Constraint {
    ..each.constraint,
    start_weight: max(each.weight / 1000, each.constraint.min_weight),
  })

  var next = Tuner<Int>.new(constraints, tuner.patience)
  pairs = tuner.broken_constraints().map(i => (i, tuner.violation(i)))
  _ = next.set_position(tuner.position_cost(), pairs)
  next
}

fn main() {
  var tuner = Tuner<Int>.new([Constraint {}, Constraint {}]), plan = 0, restarts = 0
  _ = tuner.set_position(0, plans[plan])

  // A new search has no best, so keep your own.
  var best: Best<Int>? = none
  for _ in 0..200 {
    while plan + 1 < plans.size and tuner.try_move(0, plans[plan + 1]) < tuner.position_score() {
      plan += 1
      _ = tuner.make_move(0, plans[plan])
    }

    _ = tuner.report_position(plan, is_dead_end: true)
    _ = tuner.end_round()
    if tuner.best is some(found) and not (best is some(kept) and kept.cost <= found.cost) {
      best = found
    }

    if has_hit_a_maximum(tuner) {
      tuner = restart(tuner)
      restarts += 1
    }
  }

  if best is some(kept) { Console.print("plan {kept.candidate} after {restarts} restart") }
}
```

It prints `plan 2 after 1 restart`.

A new search has no best, no tallies and no dry rounds. So restart just after a round ends, keep your own best, and add up your own count of dry rounds if you give up by it. The weights below 2,000 all become 1, no `Change` tells you of the new weights, and earlier scores can't be compared with later ones.

### `must not panic` refuses a plain report
`stet release` and `stet prove` work on a program that uses this package, with nothing cached. If it has claims or a `must` line of its own, that can take about a minute the first time.

But the count of reports could overflow after 2^63 of them, so `must not panic` refuses a plain `report` or `report_position`. Either say `must only panic explicitly` instead, or make each report in a function that begins with these lines.

```
proved require tuner.report_count() < Int.max_value()
claim never panics
```

Its callers have to meet the first line. In a loop `for i in 0..n` that reports once each time, `invariant tuner.report_count() <= i` shows that they do.

## What's proved, and what's only tested
These are proved:
- **Weights** are positive and within their bounds. They change only when a round ends, exactly as [the rules](#how-a-weight-moves) say, and the changes that are returned are just those that were made. A constraint that was satisfied throughout a round never gains weight.
- **Dry rounds** are counted as [Patience](#patience) says. Once they reach the patience, no weight falls until a valid candidate is reported.
- **A score** is the cost plus each violation times its weight, so it equals the cost just when nothing is broken.
- **Each tally** counts just the reports in its span that were made since its constraint joined the search.
- **The best** is the cheapest valid candidate that was reported since it was last forgotten. Only an addition that you don't vouch for forgets it.
- **The position** holds the cost and violations that you gave. Scoring it or a move, or reporting it, does just what the full list would.
- **An addition** leaves the other constraints' weights and tallies, the round and the dry rounds as they were. Adding constraints before the first report is the same as starting with them.
- **A call is refused** just when [Refusals](#refusals) says, and then changes nothing. Given settings that are in range, no call of a `Tuner` panics, short of 2^63 reports.

The proofs take your word for the violations, the dead ends and any best that you vouch for. So they can't tell if a move leaves out a constraint that it changes. They don't cover running out of memory, and don't say that a search will find anything. They're checked with Int as the type of candidate, which the tuner never looks inside.

The settings are checked at run time. Building a `Constraint` with one that's out of range panics, and so does starting a search with a patience below 1.

These are only tested:
- The defaults, the wording of each `Problem` and `Refusal`, and the examples and figures above are pinned by the tests and by slow/frozen_timetable.stet. The figures aren't promised for other searches.
- Scripts prove and release users' programs, with each call alone and all together, with four types of candidate, with claims and under each `must` line.
- Searches with half a million constraints check how long calls take, and other tests check that only a new best is copied.
- Tuners that have had reports are `==` if they differ only in the moves that took them to the same position.

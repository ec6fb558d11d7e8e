// Compares the tuner with a slow model that keeps every report, and finds each new weight by
// counting up or down to it.

import penalties { Change, Constraint, StepPercent, Tally, TargetPercent, Tuner, Weight }

// These are small, so that costs tie, violations are often 0, and weights reach their bounds.
type Cost = Int where -3 <= it <= 3
type Violation = Int where 0 <= it <= 2
type SmallWeight = Int where 1 <= it <= 500
type SmallStep = Int where 1 <= it <= 300
type SmallPatience = Int where 1 <= it <= 3
type FinalCount = Int where 2 <= it <= 4

data Settings { weights: [SmallWeight; 3], target_percent: TargetPercent, step_percent: SmallStep }
data Visit { cost: Int, violations: List<Int>, is_dead_end: Bool }

// A visit uses as many of the violations as there are constraints by then.
data Sketch { cost: Cost, violations: [Violation; 4], is_dead_end: Bool }
type Step = visit(Sketch) | refused(Sketch) | add(Settings, is_satisfied_by_best: Bool) | end_round

fn Sketch.visit(self, constraint_count: Int) -> Visit {
  violations = @violations[..constraint_count].map(violation => Int(violation))
  Visit { cost: @cost, violations, is_dead_end: @is_dead_end }
}

fn Visit.is_valid(self) -> Bool { @violations.all(violation => violation == 0) }

fn Settings.constraint(self) -> Constraint {
  weights = @weights.sorted()
  Constraint {
    min_weight: weights[0],
    start_weight: weights[1],
    max_weight: weights[2],
    target_percent: @target_percent,
    step_percent: u32(@step_percent),
  }
}

// Counts the whole percentage points, rounded up, by which `part` of `whole` is short of `percent`.
fn points_short(part: Int, whole: Int, percent: Int) -> Int {
  List.filled_by(percent, point => point).count(point => part * 100 < (point + 1) * whole)
}

// Counts the rounds that had any reports, since the last one that had a valid report.
fn dry_rounds_in_a_row(rounds: [List<Visit>]) -> Int {
  last_valid = rounds.find_last_where(round => round.any(visit => visit.is_valid()))
  rounds[(last_valid else -1) + 1..].count(round => not round.is_empty())
}

// A visit from before a constraint was added has no violation for it.
fn since_joining(visits: [Visit], index: Int) -> List<Visit> {
  visits.filter(visit => index < visit.violations.size)
}

fn model_tally(visits: [Visit], index: Int) -> Tally {
  own = since_joining(visits, index)
  Tally { satisfied: own.count(visit => visit.violations[index] == 0), total: own.size }
}

fn model_weight(weight: Int, constraint: Constraint, index: Int, whole_round: [Visit]) -> Int {
  round = since_joining(whole_round, index)
  dead_ends = round.filter(visit => visit.is_dead_end)
  if dead_ends.is_empty() and whole_round.any(visit => visit.is_dead_end) { return weight }

  satisfied_at_dead_ends = dead_ends.count(visit => visit.violations[index] == 0)
  shortfall = points_short(satisfied_at_dead_ends, dead_ends.size, constraint.target_percent)
  judged = round.filter(visit => visit.is_dead_end or dead_ends.is_empty())
  broken = judged.count(visit => visit.violations[index] > 0)
  surplus = points_short(broken, judged.size, 100 - constraint.target_percent)

  step = Int(constraint.step_percent)
  var next = weight
  if shortfall > 0 {
    while next < constraint.max_weight and next * 10_000 < weight * (10_000 + step * shortfall) {
      next += 1
    }
  } else {
    while next > constraint.min_weight and next * (10_000 + step * surplus) > weight * 10_000 {
      next -= 1
    }
  }

  next
}

// The best has to be known to satisfy every constraint that there is now.
fn model_best(visits: [Visit], known_satisfied: [Int], constraint_count: Int) -> Int? {
  valid =
    List.filled_by(visits.size, at => at).filter(at => known_satisfied[at] == constraint_count)
  valid.sorted_by(at => (visits[at].cost, at)).first()
}

test "the tuner agrees with a model that keeps every report" (
  settings: [Settings; 2],
  final_count: FinalCount,
  patience: SmallPatience,
  steps: List<Step>,
) {
  var constraints = settings.map(each => each.constraint())
  var tuner = Tuner<Int>.new(constraints, patience)
  var weights: List<Int> = constraints.map(constraint => Int(constraint.start_weight))
  var visits = List<Visit>(), round_start = 0, rounds = List<List<Visit>>()

  // For each visit, how many constraints it's known to satisfy, by its report or by being vouched
  // for.
  var known_satisfied = List<Int>()

  for step in steps {
    match step {
      :visit(sketch) => {
        // A candidate is just its position among the visits.
        visit = sketch.visit(weights.size)
        outcome = tuner.report(visits.size, visit.cost, visit.violations, visit.is_dead_end)
        prices = List.filled_by(weights.size, i => weights[i] * visit.violations[i])
        expect outcome.score == visit.cost + prices.sum()
        expect outcome.is_new_best == (tuner.best?.candidate == visits.size)
        visits.push(visit)
        known_satisfied.push(visit.violations.count(violation => violation == 0))
      }
      :refused(sketch) => {
        visit = sketch.visit(weights.size - 1)
        expect tuner.report(-1, visit.cost, visit.violations, visit.is_dead_end) fails :wrong_count(
          weights.size,
          weights.size - 1,
        )
      }
      :add(added, is_satisfied_by_best) => {
        if constraints.size == final_count { continue }
        if is_satisfied_by_best
            and model_best(visits, known_satisfied, constraints.size) is some(at) {
          known_satisfied[at] += 1
        }

        expect tuner.add_constraint(added.constraint(), 0, is_satisfied_by_best) == constraints.size
        constraints.push(added.constraint())
        weights.push(added.constraint().start_weight)
      }
      :end_round => {
        rounds.push(copy visits[round_start..])
        is_held = dry_rounds_in_a_row(rounds) >= patience
        var changes = List<Change>()
        for index, constraint in constraints {
          before = weights[index]
          moved = model_weight(before, constraint, index, visits[round_start..])
          after = if is_held and moved < before { before } else { moved }
          if after != before { changes.push(Change { constraint: index, before, after }) }
          weights[index] = after
        }

        expect tuner.end_round() == changes
        round_start = visits.size
      }
    }

    expect tuner.dry_rounds == dry_rounds_in_a_row(rounds)
    expect tuner.penalties.map(penalty => penalty.constraint) == constraints
    for index, penalty in tuner.penalties {
      tallies = tuner.tallies(index)
      round = visits[round_start..]
      expect penalty.weight == weights[index] and tallies.overall == model_tally(visits, index)
      expect tallies.round == model_tally(round, index)
      expect tallies.dead_ends == model_tally(round.filter(visit => visit.is_dead_end), index)
    }

    cheapest = model_best(visits, known_satisfied, constraints.size)
    expect tuner.best?.candidate == cheapest
    expect tuner.best?.cost == cheapest.map(at => Int(visits[at].cost))
  }
}

// Counting up to a weight only suits small ones. So this test takes any weights and any step, and
// checks that the new weight is the one at which that count would stop.
test "a weight of any size moves as far as the rules say" (
  weights: [Weight; 3],
  target_percent: TargetPercent,
  step_percent: StepPercent,
  dead_ends: List<Bool>,
) {
  [min_weight, start_weight, max_weight] = weights.sorted() else panic("there are three weights")
  constraint = Constraint { start_weight, min_weight, max_weight, target_percent, step_percent }
  var tuner = Tuner<Int>.new([constraint])
  for is_satisfied in dead_ends {
    _ = tuner.report(0, 0, [if is_satisfied { 0 } else { 1 }], is_dead_end: true)
  }

  _ = tuner.end_round()
  satisfied = dead_ends.count(is_satisfied => is_satisfied)
  shortfall = points_short(satisfied, dead_ends.size, target_percent)
  surplus = points_short(dead_ends.size - satisfied, dead_ends.size, 100 - target_percent)
  factor = 10_000 + i128(step_percent) * max(shortfall, surplus)
  before = i128(start_weight)
  after = i128(tuner.penalties[0].weight)

  expect min_weight <= after <= max_weight
  if shortfall > 0 {
    expect (after - 1) * 10_000 < before * factor
    expect after * 10_000 >= before * factor or after == max_weight
  } else {
    expect (after + 1) * factor > before * 10_000
    expect after * factor <= before * 10_000 or after == min_weight
  }
}

// Compares a tuner that's followed move by move with one that's only ever given full lists, which
// tests/model.tests checks in its turn.

import penalties { Constraint, Pair, Refusal, Tuner }

const constraint_count = 4

// A search starts with this many, and may add the rest.
type StartCount = Int where 0 <= it <= constraint_count

// These are few, so that costs tie, lists are often sound, and scores often only just fit.
table Cost | value: Int {
  lowest   | Int.min_value()
  low      | -1
  usual    | 0
  high     | 1
}

table Violation | value: Int {
  satisfied     | 0
  mended        | 0
  slight        | 1
  huge          | 90_000_000_000_000_000
}

type Index = Int where 0 <= it < constraint_count
type AnyIndex = Int where -1 <= it <= constraint_count
type AnyViolation = Int where -1 <= it <= 1

// A sound list starts at any constraint, and goes round from there.
type Pairs =
  | sound(first: Index, violations: [Violation?; 4])
  | careless(pairs: List<(AnyIndex, AnyViolation)>)

type Step =
  | set(Cost, Pairs)
  | move(Cost, Pairs)
  | report_position(is_dead_end: Bool)
  | report_full_list(Cost, [Violation; 4], is_dead_end: Bool)
  | add(Violation, is_satisfied_by_best: Bool)
  | add_negative(is_satisfied_by_best: Bool)
  | end_round

data FullList { cost: Int, violations: List<Int> }
type Answer = score(Int) | refused(Refusal)

fn Pairs.list(self, count: Int) -> List<Pair> {
  match self {
    :sound(first, violations) => List
      .filled_by(constraint_count, i => (first + i) % constraint_count)
      .filter(i => i < count)
      .filter_map(i => violations[i].map(violation => (i, violation.value)))
    :careless(pairs) => pairs.map(((constraint, violation)) => (Int(constraint), Int(violation)))
  }
}

fn model_score(plain: Tuner<Int>, full_list: FullList) -> Int fails Refusal {
  plain.score(full_list.cost, full_list.violations) catch _ { fail Refusal.score_too_large }
}

fn model_move(plain: Tuner<Int>, from: FullList?, cost: Int, pairs: [Pair]) -> FullList
    fails Refusal {
  start = from else fail :no_position
  var moved = FullList { cost, violations: start.violations }
  for at, (constraint, violation) in pairs {
    if constraint < 0 or constraint >= start.violations.size {
      fail :no_such_constraint(constraint)
    }

    if pairs[..at].any(earlier => earlier.0 == constraint) { fail :named_twice(constraint) }
    if violation < 0 { fail :negative_violation(constraint) }
    moved.violations[constraint] = violation
  }

  _ = model_score(plain, moved)
  moved
}

// Any violation but 0 is judged as a move would be, in a search that already had the constraint.
fn model_addition(grown: Tuner<Int>, from: FullList?, violation: Int) -> FullList? fails Refusal {
  widened = from.map(start => FullList { ..start, violations: start.violations + [0] })
  if violation == 0 { return widened }
  model_move(grown, widened, from?.cost else 0, [(grown.penalties.size - 1, violation)])
}

fn answer(call: fn() -> Int fails Refusal) -> Answer {
  Answer.score(call()) catch refusal { :refused(refusal) }
}

test "a search that moves agrees with one that gives full lists" (
  start_count: StartCount,
  steps: List<Step>,
) {
  constraints = List.filled_by(constraint_count, i => Constraint { start_weight: 100 - 33 * i })
  var tuner = Tuner<Int>.new(constraints[..start_count], patience: 2), plain = copy tuner
  var position: FullList? = none
  var count: Int = start_count

  for candidate, step in steps {
    before = tuner
    match step {
      :set(cost, pairs) | :move(cost, pairs) => {
        nowhere = FullList { cost: 0, violations: List.filled(count, 0) }
        from: FullList? = if step is :set(_, _) { nowhere } else { position }
        expected =
          answer(() => model_score(plain, model_move(plain, from, cost.value, pairs.list(count))))
        if step is :set(_, _) {
          expect answer(() => tuner.set_position(cost.value, pairs.list(count))) == expected
        } else {
          expect answer(() => tuner.try_move(cost.value, pairs.list(count))) == expected
          expect answer(() => tuner.make_move(cost.value, pairs.list(count))) == expected
        }

        if expected is :score(_) {
          position = model_move(plain, from, cost.value, pairs.list(count))
        } else {
          expect tuner == before
        }
      }
      :report_position(is_dead_end) => {
        if answer(() => model_score(plain, position else fail Refusal.no_position))
            is :refused(refusal) {
          expect tuner.report_position(candidate, is_dead_end) fails refusal
          expect tuner == before
        } else {
          here = try position
          expect tuner.report_position(candidate, is_dead_end)
            == plain.report(candidate, here.cost, here.violations, is_dead_end)
        }
      }
      :report_full_list(cost, sizes, is_dead_end) => {
        violations = sizes[..count].map(size => size.value)
        _ = plain.report(candidate, cost.value, violations, is_dead_end) catch _ { continue }
        _ = tuner.report(candidate, cost.value, violations, is_dead_end)
      }
      :add(_, is_satisfied_by_best) | :add_negative(is_satisfied_by_best) => {
        added = constraints.get(count) else continue
        violation = if step is :add(size, _) { size.value } else { -1 }
        var grown = copy plain
        _ = grown.add_constraint(added, 0, is_satisfied_by_best)
        position = model_addition(grown, position, violation) catch refusal {
          expect tuner.add_constraint(added, violation, is_satisfied_by_best) fails refusal
          expect tuner == before
          continue
        }

        expect tuner.add_constraint(added, violation, is_satisfied_by_best) == count
        plain = grown
        count += 1
      }
      :end_round => expect tuner.end_round() == plain.end_round()
    }

    expect tuner.penalties == plain.penalties and tuner.best == plain.best
    expect tuner.dry_rounds == plain.dry_rounds and tuner.round_so_far == plain.round_so_far
    for i in 0..count { expect tuner.tallies(i) == plain.tallies(i) }

    if position is some(here) {
      broken = List.filled_by(count, i => i).filter(i => here.violations[i] > 0)
      expect tuner.position_cost() == here.cost
      expect answer(() => tuner.position_score()) == answer(() => model_score(plain, here))
      expect List.filled_by(count, i => tuner.violation(i)) == here.violations
      expect tuner.broken_constraints() == broken and tuner.broken_count() == broken.size
    } else {
      expect tuner.position_cost() fails :no_position
    }
  }
}

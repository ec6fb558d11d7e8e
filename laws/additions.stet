// Laws about what an addition leaves alone.

part of proved

// The calls that can change a tuner before its first report.
pub type Setup =
  | add(Addition)
  | set_position(cost: Int, pairs: List<Pair>)
  | make_move(cost: Int, pairs: List<Pair>)
  | end_round

// Adding constraints before the first report is the same as starting with them. Once a twin that
// did start with them is at the same position, or neither has one, nothing can tell the two apart.
pub fn play_late_start(
  first: [Constraint],
  patience: Patience,
  steps: [Setup],
  twin_position: (Int, List<Pair>)?,
) -> (Tuner<Int>, Tuner<Int>) {
  claim if succeeds and result.0.is_placed_like(result.1) { identical(result.0, result.1) }

  var tuner = Tuner<Int>.new(first, patience), constraints = copy first
  for step in steps {
    invariant tuner.is_unreported(constraints, patience)

    match step {
      :add(added) => {
        _ = tuner.add_constraint(
          added.constraint, added.violation, added.is_satisfied_by_best,
        ) catch _ {
          continue
        }

        constraints.push(added.constraint)
      }
      :set_position(cost, pairs) => _ = tuner.set_position(cost, pairs) catch _ { continue }
      :make_move(cost, pairs) => _ = tuner.make_move(cost, pairs) catch _ { continue }
      :end_round => _ = tuner.end_round()
    }
  }

  var twin = Tuner<Int>.new(constraints, patience)
  if twin_position is some((cost, pairs)) { _ = twin.set_position(cost, pairs) }

  prove if tuner.is_placed_like(twin) { identical(tuner, twin) } by {
    unreported_tuners_are_identical(tuner, twin, constraints, patience)
  }

  (tuner, twin)
}

// Vouching for the best changes nothing else, so a twin that's told so differs only by its best.
pub fn play_twin_additions(
  edit tuner: Tuner<Int>,
  edit twin: Tuner<Int>,
  added: Constraint,
  violation: Int,
) -> Bool {
  proved require identical(tuner, twin)

  claim result and tuner.is_same_apart_from_best(twin) and identical(twin.best, (old twin).best)

  plain = some(tuner.add_constraint(added, violation)) catch _ { none }
  vouched = some(twin.add_constraint(added, violation, is_satisfied_by_best: true)) catch _ { none }
  plain == vouched
}

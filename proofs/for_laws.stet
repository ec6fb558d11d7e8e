// What the laws in laws/ need to know of a tuner's private fields, which only this module can read.

part of penalties

internal spec fn Tuner.dead_end_count(self) -> Int { @reports.dead_ends }

// Whether this is as `new` would make it from these arguments, apart from its position.
internal spec fn Tuner.is_unreported(self, constraints: [Constraint], patience: Int) -> Bool {
  @reports.overall == 0
    and @best is none
    and @patience == patience
    and @round_so_far is :empty
    and @penalties.size == constraints.size
    and every i, constraint in constraints {
      @penalties[i].constraint == constraint and @penalties[i].weight == constraint.start_weight
    }
}

internal spec fn Tuner.is_placed_like(self, other: Tuner<Candidate>) -> Bool {
  @position.cost == other.position.cost and if @has_position() { @full_list() == other.full_list() }
}

internal spec fn Tuner.is_same_apart_from_best(self, other: Tuner<Candidate>) -> Bool {
  identical(self, Tuner { ..other, best: @best })
}

internal proof fn unreported_tuners_are_identical(
  a: Tuner<Int>,
  b: Tuner<Int>,
  constraints: [Constraint],
  patience: Int,
) {
  require a.is_unreported(constraints, patience) and b.is_unreported(constraints, patience)
  require a.is_placed_like(b)

  claim identical(a, b)

  same_violations_same_position(a.position, b.position)
  prove a.penalties == b.penalties
}

# Each call of the package, as a name, a use of it, and a true claim that a user might make of that.
new | tuner.patience | if tuner.tallies(0) returns read { read.round.total <= read.overall.total }
score | tuner.score(7, [0]) | succeeds == (tuner.penalties.size == 1)
report | tuner.report(candidate, 7, [0], true) | if succeeds { tuner.tallies(0).round.total > 0 }
end_round | tuner.end_round() | tuner.round_so_far is :empty
add_constraint | tuner.add_constraint(Constraint {}) | succeeds and tuner.tallies(old tuner.penalties.size).overall.total == 0
tallies | tuner.tallies(0) | succeeds == (tuner.penalties.size > 0)
percent | tuner.tallies(0).round.percent() | succeeds == (tuner.penalties.size > 0)
set_position | tuner.set_position(7, []) | if succeeds { tuner.position_cost() == 7 }
try_move | tuner.try_move(7, []) | if succeeds { tuner.has_position() }
make_move | tuner.make_move(7, []) | if succeeds { tuner.position_score() >= 7 }
report_position | tuner.report_position(candidate, true) | if succeeds { tuner.round_so_far is not :empty }
position_cost | tuner.position_cost() | succeeds == tuner.has_position()
position_score | tuner.position_score() | if succeeds { tuner.has_position() }
violation | tuner.violation(0) | if succeeds { tuner.violation(0) >= 0 }
broken_count | tuner.broken_count() | if succeeds { tuner.broken_count() <= tuner.penalties.size }
broken_constraints | tuner.broken_constraints() | if succeeds { every i in tuner.broken_constraints() { tuner.violation(i) > 0 } }

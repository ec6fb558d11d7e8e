// Pins the figures that README.md gives for a search that freezes. It takes over a minute, so the
// gate doesn't run it: `stet build slow/frozen_timetable.stet -o tmp/frozen && tmp/frozen`.

import penalties { Constraint, Tuner }
import ../tests/timetable { Timetable }

fn new_search() -> Timetable {
  Timetable.new(Constraint {}, exam_count: 120, clash_count: 1000, seed: 7)
}

fn count_broken_at_maximum(tuner: Tuner<List<Int>>) -> Int {
  tuner.broken_constraints().count(i => tuner.penalties[i].weight == 1_000_000_000)
}

// Returns the last round that changed a weight, and the tuner as it's left after that.
fn freeze() -> (Int, Tuner<List<Int>>) {
  var search = new_search(), rounds = 0
  while not search.play_round().is_empty() { rounds += 1 }
  (rounds, search.tuner)
}

fn rounds_to_solve_by_restarting() -> Int {
  var search = new_search(), rounds = 0
  while search.tuner.best is none and rounds < 30_000 {
    _ = search.play_round()
    rounds += 1
    if count_broken_at_maximum(search.tuner) > 0 {
      before = search.tuner
      weights = before.penalties.map(each => max(each.weight / 1000, 1))
      search.tuner = Tuner.new(weights.map(weight => Constraint { start_weight: weight }))
      _ = search.tuner.set_position(
        before.position_cost(),
        before.broken_constraints().map(i => (i, 1)),
      )
    }
  }

  rounds
}

fn main() -> u8 {
  (frozen_after, frozen) = freeze()
  found = [
    frozen_after,
    frozen.broken_count(),
    count_broken_at_maximum(frozen),
    Int(frozen.best is not none),
    rounds_to_solve_by_restarting(),
  ]

  Console.print("{found}")
  if found == [10_256, 3, 3, 0, 26_564] { 0 } else { 1 }
}

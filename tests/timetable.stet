// A local search for an exam timetable, which tries every move and makes the best.

import penalties { Change, Constraint, Pair, Tuner }
import random

// Giving an exam a slot, and the cost and the violations that would follow.
data Move { exam: Int, slot: Int, cost: Int, pairs: List<Pair> }

const slot_count = 6

// A constraint that keeps an exam apart from another.
data Clash { constraint: Int, other: Int }

// A search for a timetable. There's a list of clashes, a list of prices and a slot for each exam.
pub type Timetable {
  pub tuner: Tuner<List<Int>>,
  clashes: List<List<Clash>>,
  prices: List<List<Int>>,
  slots: List<Int>,
}

// A valid timetable exists, since two exams never clash if their numbers leave the same remainder
// by the number of slots. Later slots cost more.
pub fn Timetable.new(
  constraint: Constraint,
  exam_count: Int,
  clash_count: Int,
  seed: u64,
) -> Timetable {
  var rng = random.new(seed), pairs = Set<(Int, Int)>()
  while pairs.size < clash_count {
    (a, b) = (rng.below(exam_count), rng.below(exam_count))
    if a < b and a % slot_count != b % slot_count { pairs.add((a, b)) }
  }

  var clashes = List.filled(exam_count, List<Clash>())
  for index, (a, b) in pairs.keys() {
    clashes[a].push(Clash { constraint: index, other: b })
    clashes[b].push(Clash { constraint: index, other: a })
  }

  prices = List.filled_by(exam_count, _ => {
    List.filled_by(slot_count, slot => 100 * slot + rng.below(100))
  })

  // Every exam starts in the first slot, which breaks every constraint.
  var tuner = Tuner<List<Int>>.new(List.filled(clash_count, constraint))
  _ = tuner.set_position(prices.sum(row => row[0]), List.filled_by(clash_count, i => (i, 1)))
  Timetable { tuner, clashes, prices, slots: List.filled(exam_count, 0) }
}

// Moves to a dead end, and ends the round there.
pub fn Timetable.play_round(edit self) -> List<Change> {
  while best_exam_move(@tuner, @clashes, @prices, @slots) is some(move) {
    _ = @tuner.report_position(@slots, is_dead_end: false)
    _ = @tuner.make_move(move.cost, move.pairs)
    @slots[move.exam] = move.slot
  }

  _ = @tuner.report_position(@slots, is_dead_end: true)
  @tuner.end_round()
}

fn best_exam_move(
  tuner: Tuner<List<Int>>,
  clashes: [List<Clash>],
  prices: [List<Int>],
  slots: [Int],
) -> Move? {
  var best: Move? = none, best_score = tuner.position_score()
  for exam, from in slots {
    for slot, price in prices[exam] {
      cost = tuner.position_cost() - prices[exam][from] + price
      pairs = clashes[exam].map(clash => (clash.constraint, Int(slots[clash.other] == slot)))
      score = tuner.try_move(cost, pairs)
      if score < best_score {
        (best, best_score) = (Move { exam, slot, cost, pairs }, score)
      }
    }
  }

  best
}

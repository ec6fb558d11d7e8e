// Pins the figures that README.md gives for searches that have to satisfy many constraints at once.
// Both end a round at each dead end, and work out what a move gains from the weights, since scoring
// every move would be slow.

import penalties { Constraint, Tuner }
import random

// Giving an item a place, such as a job its workshop or an exam its slot.
data Move { item: Int, place: Int }

// How many rounds ended at a valid candidate, and the cost of the best one that was seen.
data Found { valid_rounds: Int, best_cost: Int? }

const job_count = 150
const workshop_count = 30

data Job { hours: Int, prices: List<Int> }

// A valid plan exists, since the workshops' hours are made to fit one, with 5% to spare.
fn share_jobs(constraint: Constraint, rounds: Int) -> Found {
  var rng = random.new(1), jobs = List<Job>(), available = List.filled(workshop_count, 0)
  for job in 0..job_count {
    hours = 3 + rng.below(10)
    jobs.push(Job { hours, prices: List.filled_by(workshop_count, _ => 100 + rng.below(700)) })
    available[job % workshop_count] += hours
  }

  for edit hours in available { hours += hours / 20 }

  var tuner = Tuner<List<Int>>.new(List.filled(workshop_count, constraint))
  var plan = List.filled(job_count, 0), valid_rounds = 0
  for _ in 0..rounds {
    loop {
      var excess = available.map(hours => -hours), cost = 0
      for job, workshop in plan {
        excess[workshop] += jobs[job].hours
        cost += jobs[job].prices[workshop]
      }

      overtime = excess.map(hours => max(hours, 0))
      move = best_job_move(tuner, jobs, plan, excess)
      _ = tuner.report(plan, cost, overtime, is_dead_end: move is none)
      if move is some(better) {
        plan[better.item] = better.place
      } else {
        if overtime.sum() == 0 { valid_rounds += 1 }
        break
      }
    }

    _ = tuner.end_round()
  }

  Found { valid_rounds, best_cost: tuner.best?.cost }
}

fn best_job_move(tuner: Tuner<List<Int>>, jobs: [Job], plan: [Int], excess: [Int]) -> Move? {
  var best: Move? = none, best_gain = 0
  for item, from in plan {
    job = jobs[item]
    saved = job.prices[from] + tuner.penalties[from].weight * excess[from].clamp(0, job.hours)
    for place, price in job.prices {
      added_overtime = (excess[place] + job.hours).clamp(0, job.hours)
      gain = saved - price - tuner.penalties[place].weight * added_overtime
      if place != from and gain > best_gain { (best, best_gain) = (Move { item, place }, gain) }
    }
  }

  best
}

test "the default settings find a valid plan for 150 jobs in 30 workshops" {
  set_time_limit(120s)
  expect share_jobs(Constraint {}, rounds: 500) == Found { valid_rounds: 10, best_cost: 18_711 }
}

test "a higher target ends more rounds at a valid plan" {
  set_time_limit(120s)
  expect share_jobs(Constraint { target_percent: 99 }, rounds: 500)
    == Found { valid_rounds: 146, best_cost: 18_930 }
  expect share_jobs(Constraint { target_percent: 100 }, rounds: 500)
    == Found { valid_rounds: 495, best_cost: 20_488 }
}

const exam_count = 60
const slot_count = 6
const clash_count = 340

// A valid timetable exists, since two exams never clash if their numbers leave the same remainder
// by the number of slots. Later slots cost more.
fn timetable_exams(constraint: Constraint, rounds: Int) -> Found {
  var rng = random.new(1), pairs = Set<(Int, Int)>()
  while pairs.size < clash_count {
    (a, b) = (rng.below(exam_count), rng.below(exam_count))
    if a < b and a % slot_count != b % slot_count { pairs.add((a, b)) }
  }

  clashes = pairs.keys()
  prices = List.filled_by(exam_count, _ => {
    List.filled_by(slot_count, slot => 100 * slot + rng.below(100))
  })

  var tuner = Tuner<List<Int>>.new(List.filled(clash_count, constraint))
  var slots = List.filled(exam_count, 0), valid_rounds = 0
  for _ in 0..rounds {
    loop {
      var cost = 0
      for exam, slot in slots { cost += prices[exam][slot] }

      violations = clashes.map(((a, b)) => if slots[a] == slots[b] { 1 } else { 0 })
      move = best_exam_move(tuner, clashes, prices, slots)
      _ = tuner.report(slots, cost, violations, is_dead_end: move is none)
      if move is some(better) {
        slots[better.item] = better.place
      } else {
        if violations.sum() == 0 { valid_rounds += 1 }
        break
      }
    }

    _ = tuner.end_round()
  }

  Found { valid_rounds, best_cost: tuner.best?.cost }
}

fn best_exam_move(
  tuner: Tuner<List<Int>>,
  clashes: [(Int, Int)],
  prices: [List<Int>],
  slots: [Int],
) -> Move? {
  // What each exam would add to the score in each slot, if the others stayed where they are.
  var scores = copy prices
  for clash, (a, b) in clashes {
    scores[a][slots[b]] += tuner.penalties[clash].weight
    scores[b][slots[a]] += tuner.penalties[clash].weight
  }

  var best: Move? = none, best_gain = 0
  for item, from in slots {
    for place, score in scores[item] {
      gain = scores[item][from] - score
      if gain > best_gain { (best, best_gain) = (Move { item, place }, gain) }
    }
  }

  best
}

test "the default settings find a valid timetable for 60 exams with 340 clashes" {
  set_time_limit(120s)
  expect timetable_exams(Constraint {}, rounds: 1500)
    == Found { valid_rounds: 13, best_cost: 12_924 }
}

test "a higher target ends more rounds at a valid timetable" {
  set_time_limit(120s)
  expect timetable_exams(Constraint { target_percent: 95 }, rounds: 1500)
    == Found { valid_rounds: 98, best_cost: 12_981 }
  expect timetable_exams(Constraint { target_percent: 99 }, rounds: 1500)
    == Found { valid_rounds: 360, best_cost: 13_219 }
  expect timetable_exams(Constraint { target_percent: 100 }, rounds: 1500)
    == Found { valid_rounds: 1484, best_cost: 13_324 }
}

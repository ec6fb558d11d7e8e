// Pins the figures that README.md gives for searches that have to satisfy many constraints at once.
// Both try every move from the position, make the best, and end a round at each dead end.

import penalties { Constraint, Pair, Tuner }
import random
import ./timetable { Timetable }

// How many rounds ended at a valid candidate, and the cost of the best one that was seen.
data Found { valid_rounds: Int, best_cost: Int? }

const job_count = 150
const workshop_count = 30

data Job { hours: Int, prices: List<Int> }

// Giving a job a workshop, and the cost and the violations that would follow.
data Move { job: Int, workshop: Int, cost: Int, pairs: List<Pair> }

// A valid plan exists, since the workshops' hours are made to fit one, with 5% to spare.
fn share_jobs(constraint: Constraint, rounds: Int) -> Found {
  var rng = random.new(1), jobs = List<Job>(), available = List.filled(workshop_count, 0)
  for job in 0..job_count {
    hours = 3 + rng.below(10)
    jobs.push(Job { hours, prices: List.filled_by(workshop_count, _ => 100 + rng.below(700)) })
    available[job % workshop_count] += hours
  }

  for edit hours in available { hours += hours / 20 }

  var tuner = Tuner<List<Int>>.new(List.filled(workshop_count, constraint))
  var plan = List.filled(job_count, 0), valid_rounds = 0

  // Every job starts in the first workshop.
  overtime = jobs.sum(job => job.hours) - available[0]
  _ = tuner.set_position(jobs.sum(job => job.prices[0]), [(0, overtime)])
  for _ in 0..rounds {
    while best_job_move(tuner, jobs, available, plan) is some(move) {
      _ = tuner.report_position(plan, is_dead_end: false)
      _ = tuner.make_move(move.cost, move.pairs)
      plan[move.job] = move.workshop
    }

    _ = tuner.report_position(plan, is_dead_end: true)
    if tuner.broken_count() == 0 { valid_rounds += 1 }
    _ = tuner.end_round()
  }

  Found { valid_rounds, best_cost: tuner.best?.cost }
}

fn best_job_move(tuner: Tuner<List<Int>>, jobs: [Job], available: [Int], plan: [Int]) -> Move? {
  var excess = available.map(hours => -hours)
  for job, workshop in plan { excess[workshop] += jobs[job].hours }

  var best: Move? = none, best_score = tuner.position_score()
  for number, from in plan {
    job = jobs[number]
    for to, price in job.prices {
      if to == from { continue }
      cost = tuner.position_cost() - job.prices[from] + price
      pairs = [(from, max(excess[from] - job.hours, 0)), (to, max(excess[to] + job.hours, 0))]
      score = tuner.try_move(cost, pairs)
      if score < best_score {
        (best, best_score) = (Move { job: number, workshop: to, cost, pairs }, score)
      }
    }
  }

  best
}

test "the default settings find a valid plan for 150 jobs in 30 workshops" {
  set_time_limit(120s)
  expect share_jobs(Constraint {}, rounds: 500) == Found { valid_rounds: 10, best_cost: 18_711 }
}

test "a higher target ends more rounds at a valid plan" {
  set_time_limit(120s)
  expect share_jobs(Constraint { target_percent: 99 }, rounds: 500)
    == Found { valid_rounds: 146, best_cost: 18_930 }
  expect share_jobs(Constraint { target_percent: 100 }, rounds: 500)
    == Found { valid_rounds: 495, best_cost: 20_488 }
}

fn timetable_exams(constraint: Constraint, rounds: Int) -> Found {
  var search = Timetable.new(constraint, exam_count: 60, clash_count: 340, seed: 1)
  var valid_rounds = 0
  for _ in 0..rounds {
    _ = search.play_round()
    if search.tuner.broken_count() == 0 { valid_rounds += 1 }
  }

  Found { valid_rounds, best_cost: search.tuner.best?.cost }
}

test "the default settings find a valid timetable for 60 exams with 340 clashes" {
  set_time_limit(120s)
  expect timetable_exams(Constraint {}, rounds: 1500)
    == Found { valid_rounds: 13, best_cost: 12_924 }
}

test "a higher target ends more rounds at a valid timetable" {
  set_time_limit(120s)
  expect timetable_exams(Constraint { target_percent: 95 }, rounds: 1500)
    == Found { valid_rounds: 98, best_cost: 12_981 }
  expect timetable_exams(Constraint { target_percent: 99 }, rounds: 1500)
    == Found { valid_rounds: 360, best_cost: 13_219 }
  expect timetable_exams(Constraint { target_percent: 100 }, rounds: 1500)
    == Found { valid_rounds: 1484, best_cost: 13_324 }
}

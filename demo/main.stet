// Shares out twelve jobs among three workshops, as cheaply as their hours allow. The workshops are
// nearly full, so moving one job at a time can only get from one valid plan to another by
// overloading a workshop on the way. The same search runs with fixed weights and adaptive ones.

import penalties { Constraint, Tuner }

// A job has a different price at each workshop.
data Job { hours: Int, prices: [Int; 3] }

const hours_available = [30, 26, 24]

const jobs = [
  Job { hours: 9, prices: [410, 520, 680] },
  Job { hours: 4, prices: [150, 290, 240] },
  Job { hours: 7, prices: [380, 330, 560] },
  Job { hours: 11, prices: [470, 690, 720] },
  Job { hours: 5, prices: [200, 310, 370] },
  Job { hours: 6, prices: [340, 250, 430] },
  Job { hours: 8, prices: [310, 540, 490] },
  Job { hours: 3, prices: [120, 170, 260] },
  Job { hours: 10, prices: [450, 480, 750] },
  Job { hours: 5, prices: [280, 190, 330] },
  Job { hours: 7, prices: [270, 460, 440] },
  Job { hours: 4, prices: [210, 230, 180] },
]

// The workshop that does each job.
type Plan = [Int; 12]

fn cost(plan: Plan) -> Int {
  var total = 0
  for job, workshop in plan { total += jobs[job].prices[workshop] }
  total
}

// Each workshop is a constraint, and its overtime is how far that's broken.
fn overtime(plan: Plan) -> [Int; 3] {
  var hours = [0; 3]
  for job, workshop in plan { hours[workshop] += jobs[job].hours }
  for workshop, available in hours_available {
    hours[workshop] = max(hours[workshop] - available, 0)
  }

  hours
}

// Returns the best plan that moves one job, or none if no such plan scores better than this one.
fn improve(tuner: Tuner<Plan>, plan: Plan) -> Plan? {
  var best: Plan? = none, best_score = tuner.score(cost(plan), overtime(plan))
  for job in 0..jobs.size {
    for workshop in 0..hours_available.size {
      var moved = plan
      moved[job] = workshop
      score = tuner.score(cost(moved), overtime(moved))
      if score < best_score { (best, best_score) = (moved, score) }
    }
  }

  best
}

fn search(constraint: Constraint) -> Tuner<Plan> {
  var tuner = Tuner<Plan>.new(List.filled(hours_available.size, constraint))
  var plan: Plan = [0; 12]
  for _ in 0..2000 {
    better = improve(tuner, plan)
    _ = tuner.report(plan, cost(plan), overtime(plan), is_dead_end: better is none)
    if better is some(next) { plan = next } else { _ = tuner.end_round() }
  }

  tuner
}

fn summary(tuner: Tuner<Plan>) -> Text {
  best = tuner.best else return "no valid plan"
  "cost {best.cost}, with workshops {best.candidate}"
}

fn main() {
  for weight in [1, 100, 10_000] {
    fixed = search(Constraint { start_weight: weight, min_weight: weight, max_weight: weight })
    adaptive = search(Constraint { start_weight: weight })
    Console.print("Starting at weight {weight}")
    Console.print("  fixed:    {summary(fixed)}")
    Console.print("  adaptive: {summary(adaptive)}")
  }
}

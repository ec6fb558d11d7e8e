import system { FakeLog, FakeStdout }

test "the demo prints what each search found" {
  var stdout = FakeStdout.new()
  code = with Console = edit stdout, Log = FakeLog.new() { main() }
  expect code == 0
  expect stdout.out.utf8_lossy() == """
    Starting at weight 1
      fixed:    no valid plan
      adaptive: cost 3890, with workshops [0, 2, 1, 2, 0, 1, 0, 1, 1, 2, 0, 2]
    Starting at weight 100
      fixed:    no valid plan
      adaptive: cost 3900, with workshops [0, 0, 1, 0, 0, 1, 2, 1, 1, 2, 2, 2]
    Starting at weight 10000
      fixed:    cost 4370, with workshops [2, 0, 0, 1, 0, 0, 2, 0, 1, 1, 2, 0]
      adaptive: cost 3890, with workshops [0, 2, 1, 2, 0, 1, 0, 1, 1, 2, 0, 2]

    """
}

// Tries all 3^12 plans.
fn lowest_valid_cost() -> Int {
  var lowest = Int.max_value(), plan: Plan = [0; 12]
  for number in 0..3.pow(12) {
    var digits = number
    for edit workshop in plan { (workshop, digits) = (digits % 3, digits / 3) }
    if overtime(plan) == [0, 0, 0] { lowest = min(lowest, cost(plan)) }
  }

  lowest
}

test "from any starting weight, the search gets within 1% of the cheapest valid plan" {
  lowest = lowest_valid_cost()
  for start_weight in [1, 10, 100, 10_000, 1_000_000_000] {
    best = try search(Constraint { start_weight }).best
    expect overtime(best.candidate) == [0, 0, 0] and cost(best.candidate) == best.cost
    expect best.cost * 100 <= lowest * 101
  }
}

// Runs many short searches, which all start with the first workshop overloaded. Each is a round.
fn search_with_restarts(start_weight: Int, reports_each_step: Bool) -> Tuner<Plan> {
  var tuner = Tuner<Plan>.new(List.filled(hours_available.size, Constraint { start_weight }))
  for _ in 0..200 {
    var plan: Plan = [0; 12]
    while improve(tuner, plan) is some(next) {
      if reports_each_step { _ = tuner.report(plan, cost(plan), overtime(plan), false) }
      plan = copy next
    }

    _ = tuner.report(plan, cost(plan), overtime(plan), is_dead_end: true)
    _ = tuner.end_round()
  }

  tuner
}

test "restarts from a broken plan do as well whether or not their steps are reported" {
  (start_weight, best_cost) = each((100, 3890), (10_000, 3930))
  tuner = search_with_restarts(start_weight, reports_each_step: each(true, false))
  expect tuner.penalties[0].weight < 100 and tuner.best?.cost == best_cost
}

import system { FakeLog, FakeStdout }

test "the demo prints what each search found" {
  var stdout = FakeStdout.new()
  code = with Console = edit stdout, Log = FakeLog.new() { main() }
  expect code == 0
  expect stdout.out.utf8_lossy() == """
    Starting at weight 1
      fixed:    no valid plan
      adaptive: cost 3890, with workshops [0, 2, 1, 2, 0, 1, 0, 1, 1, 2, 0, 2]
    Starting at weight 100
      fixed:    no valid plan
      adaptive: cost 3900, with workshops [0, 0, 1, 0, 0, 1, 2, 1, 1, 2, 2, 2]
    Starting at weight 10000
      fixed:    cost 4370, with workshops [2, 0, 0, 1, 0, 0, 2, 0, 1, 1, 2, 0]
      adaptive: cost 3900, with workshops [0, 0, 1, 0, 0, 1, 2, 1, 1, 2, 2, 2]

    """
}

// Tries all 3^12 plans.
fn lowest_valid_cost() -> Int {
  var lowest = Int.max_value(), plan: Plan = [0; 12]
  for number in 0..3.pow(12) {
    var digits = number
    for edit workshop in plan { (workshop, digits) = (digits % 3, digits / 3) }
    if overtime(plan) == [0, 0, 0] { lowest = min(lowest, cost(plan)) }
  }

  lowest
}

test "from any starting weight, the search gets within 1% of the cheapest valid plan" {
  lowest = lowest_valid_cost()
  for start_weight in [1, 10, 100, 10_000, 1_000_000_000] {
    best = try search(Constraint { start_weight }).best
    expect overtime(best.candidate) == [0, 0, 0] and cost(best.candidate) == best.cost
    expect best.cost * 100 <= lowest * 101
  }
}

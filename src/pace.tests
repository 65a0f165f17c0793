// A result's work mustn't grow with the failures that its run already has, however they pile up.
import runtime
import ./attempts { Attempt, Outcome }
import ./dispatch { Call }
import ./entries { Turn }
import ./plan { Setup, Test }
import ./runs { Draft, RunKey }
import ./state { Quarantined, State }

const run: RunKey = ("shop", "run")

data Shape {
  is_quarantined: Bool,
  has_setups: Bool,
  is_late: Bool,  // The runner "slow" never comes. Otherwise it stays on its first test.
  rounds: Int,    // how many other runners come in turn, and fail all that they're given
}

fn call_by(runner: Str) -> Call { Call { run, runner, now: Moment.epoch() } }

fn steps_so_far() -> Int {
  runtime.read(:test_steps) else panic("a test counts its steps")
}

// Gives each test this outcome until there's no next, and returns the steps that a result took.
fn report_all(edit state: State, runner: Str, first: Turn, outcome: Outcome) -> Int {
  var next: Turn? = first, count = 0
  began = steps_so_far()
  while next is some(turn) {
    attempt = Attempt { runner, outcome, ms: 1 }
    next = dispatch.record(edit state, call_by(runner), turn, attempt)?.turn()
    count += 1
  }

  (steps_so_far() - began) / count
}

// The steps that a result takes on average, for each runner in turn.
fn pace(shape: Shape, test_count: Size) -> List<Int> {
  var state = State {}, steps = List<Int>()
  tests = List.filled_by(test_count, at => {
    setup = if shape.has_setups { some(Setup { name: "s{at}", ms: 1 }) } else { none }
    Test { name: "t{at}", ms: 1, setup }
  })

  if shape.is_quarantined {
    for test in tests {
      state.quarantine.put(("shop", test.name), Quarantined { reason: "", since: Moment.epoch() })
    }
  }

  stop_after = if shape.is_quarantined { 1 } else { 20_000 }
  runs.begin(edit state, run, Draft("b1", 2, tests, stop_after), Moment.epoch())
  slow = if shape.is_late {
    none
  } else {
    some(dispatch.fetch(edit state, call_by("slow"))[0].turn())
  }

  for round in 0..shape.rounds {
    first = dispatch.fetch(edit state, call_by("r{round}"))[0].turn()
    steps.push(report_all(edit state, "r{round}", first, :failed))
  }

  if slow is some(first) { steps.push(report_all(edit state, "slow", first, :passed)) }
  steps
}

test "a result takes little more work in a run that has eight times the failures" {
  set_time_limit(120s)
  (is_late, rounds) = each((true, 1), (false, 1), (false, 2), (false, 3))
  shape = Shape {
    is_quarantined: each(false, true),
    has_setups: each(false, true),
    is_late,
    rounds,
  }

  (small, large) = (pace(shape, 100), pace(shape, 800))
  for at, steps in large { expect steps < small[at] * 3 / 2 }
}

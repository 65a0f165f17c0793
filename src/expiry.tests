import server/scenarios { day, move_clock, wait }
import ./history { Seen }
import ./main { with_server }
import ./plan { Test }
import ./runs { Draft }
import ./scenes { names_in, new_team }

fn skip(time: Duration) {
  move_clock(time)
  wait(5s)
}

test "an abandoned run ends after a day, and is deleted 30 days later" with scenarios {
  with_server(() => {
    run = new_team("ann").submit(["a"])
    skip(day - 1m)
    expect run.report().status() == 409
    skip(1m)
    expect run.key.get(run.path).text_at("ending.reason") == "expired"
    skip(day * 30 - 1m)
    expect names_in(run.report(), "not_run") == ["a"]
    skip(1m)
    expect run.report().status() == 404 and run.key.get(run.path).status() == 404
  })
}

test "a build's outcomes are deleted with its last run, a few at a time" {
  var state = State {}
  first: RunKey = ("shop", "1")
  second: RunKey = ("shop", "2")
  now = Moment.epoch()
  for key in [first, second] {
    runs.begin(edit state, key, Draft("b1", 1, [Test { name: "a", ms: 1 }]), now)
    step(edit state, key, now, max_outcomes: 2)
  }

  for name in ["a", "b", "c"] {
    state.outcomes.put(("shop", "b1", name), Seen { passed: true })
  }

  state.outcomes.put(("shop", "b10", "a"), Seen { passed: true })

  step(edit state, first, now, max_outcomes: 2)
  expect not state.runs.has(first) and state.outcomes.size() == 4
  step(edit state, second, now, max_outcomes: 2)
  expect state.runs.has(second) and state.outcomes.size() == 2
  step(edit state, second, now, max_outcomes: 2)
  expect state.runs.size() == 0 and state.reports.size() == 0
  expect state.outcomes.all().keys() == [("shop", "b10", "a")]
}

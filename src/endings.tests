// When a run ends: by stopping early, or without the retries of its quarantined tests.
import tasks
import server/scenarios { move_clock }
import ./attempts { Attempt }
import ./dispatch { Call }
import ./entries { Turn }
import ./main { with_server }
import ./plan { Test }
import ./runs { Draft }
import ./scenes { Started, Team, names_in, new_team, suite, with_stop_after }
import ./state { Quarantined }

with scenarios

fn is_open(run: Started) -> Bool { run.key.get(run.path).json_at("ending") == "null" }

fn check_stopped(run: Started, failed: List<Text>, passed: List<Text>, not_run: List<Text>) {
  run.check_ending(:stopped, suite_passed: false)
  report = run.report()
  expect names_in(report, "failed") == failed
  expect names_in(report, "passed") == passed
  expect names_in(report, "not_run") == not_run
}

test "stop_after is a whole number from 1 to 20,000, or null" {
  with_server(() => {
    team = new_team("ann")
    for value in ["0", "20001", "1.5", "-1", `"1"`] {
      expect team.key.post("{team.path}/runs", with_stop_after(suite(["a"]), value)).status() == 400
    }

    for value in ["1", "20000", "null"] {
      run = team.submit_body(with_stop_after(suite(["a"]), value))
      expect team.key.get(run.path).json_at("stop_after") == value
    }

    expect team.key.get(team.submit(["a"]).path).json_at("stop_after") == "null"
  })
}

test "a test that's lost three times stops the run" {
  with_server(() => {
    run = new_team("ann").submit_stopping(["a", "b", "c"], stop_after: 1)
    for _ in 0..3 { expect run.fetch("r1").text_at("tests.0.test") == "a" }
    expect run.fetch("r1").body == `{"action":"done","tests":[]}`
    check_stopped(run, failed: [], passed: [], not_run: ["a", "b", "c"])
    expect run.statuses() == ["a not_run"]
  })
}

test "once a quarantine is lifted, only the end of an attempt stops the run" {
  with_server(() => {
    team = new_team("ann")
    team.quarantine("a")
    run = team.submit_stopping(["a", "b", "c"], stop_after: 1)
    for _ in 0..4 { _ = run.fetch("r1") }
    expect run.send("r1", "b", "passed").text_at("next.test") == "c"
    team.release("a")

    expect run.send("r1", "b", "passed").text_at("next.test") == "c"
    expect run.beat("r1").status() == 204
    for _ in 0..2 { expect run.fetch("r2").text_at("action") == "wait" }
    expect is_open(run)

    move_clock(121s)  // r1 loses c, for the first time.
    expect run.fetch("r2").text_at("action") == "done"
    check_stopped(run, failed: [], passed: ["b"], not_run: ["a", "c"])
  })
}

test "a lone runner confirms its failure at once, which stops the run" {
  with_server(() => {
    run = new_team("ann").submit_stopping(["a", "b", "c"], stop_after: 1)
    _ = run.fetch("r1")
    expect run.next_after("r1", "a", "failed") == "a 2"
    expect run.statuses() == ["a retrying"]
    if each("fails", "is skipped") == "fails" {
      expect run.next_after("r1", "a", "failed", attempt: 2) == "a 3"
      expect run.next_after("r1", "a", "failed", attempt: 3) == "null"
    } else {
      expect run.next_after("r1", "a", "skipped", attempt: 2) == "null"
    }

    check_stopped(run, failed: ["a"], passed: [], not_run: ["b", "c"])
  })
}

// Returns what comes next.
fn fail_three_times(run: Started, test: Str) -> Text {
  for attempt in 1..=2 { _ = run.send("r1", test, "failed", attempt) }
  run.next_after("r1", test, "failed", attempt: 3)
}

test "a run with no unfinished test is completed, however many are broken" {
  with_server(() => {
    run = new_team("ann").submit_stopping(["a"], stop_after: 1)
    _ = run.fetch("r1")
    expect fail_three_times(run, "a") == "null"
    run.check_ending(:completed, suite_passed: false)
  })
}

// r1 is running c, and r2 is retrying a.
fn two_runners_at_a_retry() -> Started {
  run = new_team("ann").submit_stopping(["a", "b", "c", "d", "e", "f"], stop_after: 1, runners: 2)
  for runner in ["r1", "r2"] { _ = run.fetch(runner) }
  expect run.next_after("r1", "a", "failed") == "c 1"
  expect run.next_after("r2", "b", "passed") == "a 2"
  run
}

test "two runners confirm a failure in turn, and are then answered as after a cancel" {
  with_server(() => {
    run = two_runners_at_a_retry()
    expect run.next_after("r2", "a", "failed", attempt: 2) == "d 1"
    expect run.next_after("r1", "c", "passed") == "a 3"
    expect run.next_after("r1", "a", "failed", attempt: 3) == "null"
    for late in [run.send("r2", "d", "passed"), run.beat("r2"), run.cancel()] {
      expect late.status() == 409 and late.text_at("error") == "run_over"
    }

    expect run.fetch("r2").text_at("action") == "done"
    check_stopped(run, failed: ["a"], passed: ["b", "c"], not_run: ["d", "e", "f"])
  })
}

test "a flaky test doesn't stop the run" {
  with_server(() => {
    run = two_runners_at_a_retry()
    expect run.next_after("r2", "a", "passed", attempt: 2) == "d 1"
    expect run.statuses() == ["a flaky"]
    for test in ["c", "e"] { _ = run.send("r1", test, "passed") }
    for test in ["d", "f"] { _ = run.send("r2", test, "passed") }
    run.check_ending(:completed, suite_passed: true)
  })
}

test "a result that races with the stop is in the report just if it was accepted" {
  with_server(() => {
    run = two_runners_at_a_retry()
    _ = run.send("r2", "a", "failed", attempt: 2)
    _ = run.send("r1", "c", "passed")
    replies = simulate(only: [], () => tasks.map_index(2, at => {
      if at == 0 {
        run.send("r1", "a", "failed", attempt: 3)
      } else {
        run.send("r2", "d", "passed")
      }
    }))

    expect replies[0].json_at("next") == "null"
    if replies[1].status() == 200 {
      check_stopped(run, failed: ["a"], passed: ["b", "c", "d"], not_run: ["e", "f"])
    } else {
      expect replies[1].text_at("error") == "run_over"
      check_stopped(run, failed: ["a"], passed: ["b", "c"], not_run: ["d", "e", "f"])
    }
  })
}

test "a quarantined test is retried in later bundles, and doesn't stop the run" {
  with_server(() => {
    team = new_team("ann")
    team.quarantine("a")
    run = team.submit_stopping(["a", "b", "c"], stop_after: 1)
    _ = run.fetch("r1")
    expect run.next_after("r1", "a", "failed") == "b 1"
    expect run.next_after("r1", "b", "passed") == "c 1"
    expect names_in(run.fetch("r2"), "tests") == ["a"]
    expect run.next_after("r2", "a", "failed", attempt: 2) == "null"
    expect names_in(run.fetch("r3"), "tests") == ["a"]
    expect run.next_after("r3", "a", "failed", attempt: 3) == "null"
    expect run.next_after("r1", "c", "passed") == "null"

    run.check_ending(:completed, suite_passed: true)
    team.release("a")
    expect run.statuses() == ["a failed"]
    expect run.failures().json_at("items.0.quarantined") == "true"
  })
}

test "broken tests are counted by the quarantine as each attempt ends" {
  with_server(() => {
    team = new_team("ann")
    run = team.submit_stopping(["a", "b", "c", "d"], stop_after: 2)
    _ = run.fetch("r1")
    expect fail_three_times(run, "a") == "b 1"
    team.quarantine("a")
    expect fail_three_times(run, "b") == "c 1"
    team.release("a")
    expect is_open(run)
    expect run.next_after("r1", "c", "passed") == "null"
    check_stopped(run, failed: ["a", "b"], passed: ["c"], not_run: ["d"])
  })
}

fn team_with_quarantined(test: Str) -> Team {
  team = new_team("ann")
  team.quarantine(test)
  team
}

// Each line of one of the report's lists, with its attempts' outcomes, as in "a failed lost".
fn outcomes_in(run: Started, list: Str) -> List<Text> {
  report = run.report()
  List.filled_by(report.int_at("{list}.size"), at => {
    outcomes = List.filled_by(report.int_at("{list}.{at}.attempts.size"), attempt => {
      report.text_at("{list}.{at}.attempts.{attempt}.outcome")
    })

    ([report.text_at("{list}.{at}.test")] + outcomes).join(" ")
  })
}

test "a run is completed without the retries of a quarantined test" {
  with_server(() => {
    body = with_stop_after(suite(["a", "b", "c"]), each("null", "1"))
    run = team_with_quarantined("a").submit_body(body)
    _ = run.fetch("r1")
    expect run.next_after("r1", "a", "failed") == "b 1"
    expect run.next_after("r1", "b", "passed") == "c 1"
    expect run.next_after("r1", "c", "passed") == "null"
    run.check_ending(:completed, suite_passed: true)
    expect run.fetch("r1").text_at("action") == "done"

    made = `"quarantined":true,"attempts":[{"runner":"r1","outcome":"failed","ms":1000}]}]`
    expect run.report().json_at("failed") == `[{"test":"a",` + made
    expect run.failures().json_at("items") == `[{"test":"a","status":"failed",` + made
  })
}

// r1 is retrying b, which is quarantined, and r2 is running f, which is the last of the others.
fn two_runners_near_the_end(team: Team) -> Started {
  run = team.submit(["a", "b", "c", "d", "e", "f"], runners: 2)
  expect names_in(run.fetch("r1"), "tests") == ["a", "c", "e"]
  expect names_in(run.fetch("r2"), "tests") == ["b", "d", "f"]
  _ = run.send("r2", "b", "failed")
  for test in ["a", "c", "e"] { _ = run.send("r1", test, "passed") }
  retry = run.fetch("r1")
  expect names_in(retry, "tests") == ["b"] and retry.int_at("tests.0.attempt") == 2
  expect run.next_after("r2", "d", "passed") == "f 1"
  run
}

fn check_retry(team: Team, run: Started, counted: Bool) {
  run.check_ending(:completed, suite_passed: true)
  flaky = names_in(team.key.get("{team.path}/flaky"), "items")
  if counted {
    expect outcomes_in(run, "flaky") == ["b failed passed"] and flaky == ["b"]
  } else {
    expect outcomes_in(run, "failed") == ["b failed"] and flaky.is_empty()
  }
}

test "a quarantined test's retry only counts if it ends before the run does" {
  with_server(() => {
    team = team_with_quarantined("b")
    run = two_runners_near_the_end(team)
    is_in_time = each(false, true)
    if is_in_time {
      expect run.next_after("r1", "b", "passed", attempt: 2) == "null"
    }

    expect run.next_after("r2", "f", "passed") == "null"
    for late in [run.send("r1", "b", "passed", attempt: 2), run.beat("r1")] {
      expect late.status() == 409 and late.text_at("error") == "run_over"
    }

    check_retry(team, run, counted: is_in_time)
  })
}

test "a retry that races with the run's completion counts just if it was accepted" {
  with_server(() => {
    team = team_with_quarantined("b")
    run = two_runners_near_the_end(team)
    replies = simulate(only: [], () => tasks.map_index(2, at => {
      if at == 0 {
        run.send("r2", "f", "passed")
      } else {
        run.send("r1", "b", "passed", attempt: 2)
      }
    }))

    expect replies[0].json_at("next") == "null"
    expect replies[1].status() == 200 or replies[1].text_at("error") == "run_over"
    check_retry(team, run, counted: replies[1].status() == 200)
  })
}

test "a retry that counts isn't put behind a quarantined test's, which goes to the next runner" {
  with_server(() => {
    run = team_with_quarantined("a").submit(["a", "b"], runners: 3)
    for runner in ["r1", "r2"] { _ = run.fetch(runner) }
    _ = run.send("r1", "a", "failed")
    _ = run.send("r2", "b", "failed")
    expect names_in(run.fetch("r3"), "tests") == ["b"]
    retry = run.fetch("r2")
    expect names_in(retry, "tests") == ["a"] and retry.int_at("tests.0.attempt") == 2
    expect run.next_after("r3", "b", "passed", attempt: 2) == "null"
    run.check_ending(:completed, suite_passed: true)
    expect outcomes_in(run, "failed") == ["a failed"]
      and outcomes_in(run, "flaky") == ["b failed passed"]
  })
}

test "a fetch leaves out a quarantined test's retry, going by the quarantine at that fetch" {
  with_server(() => {
    team = team_with_quarantined("a")
    run = team.submit(["a", "b", "c"])
    _ = run.fetch("r1")
    for test in ["a", "b"] { _ = run.send("r1", test, "failed") }
    _ = run.send("r1", "c", "passed")
    expect is_open(run)
    if each("kept", "lifted") == "lifted" {
      team.release("a")
      expect names_in(run.fetch("r1"), "tests") == ["a", "b"]
      return
    }

    expect names_in(run.fetch("r1"), "tests") == ["b"]
    expect run.next_after("r1", "b", "passed", attempt: 2) == "null"
    run.check_ending(:completed, suite_passed: true)
    expect outcomes_in(run, "failed") == ["a failed"]
    expect outcomes_in(run, "flaky") == ["b failed passed"]
      and outcomes_in(run, "passed") == ["c passed"]
  })
}

test "a fetch doesn't leave out a quarantined test that has only been lost" {
  with_server(() => {
    run = team_with_quarantined("a").submit(["a", "b"])
    for _ in 0..2 { expect names_in(run.fetch("r1"), "tests") == ["a", "b"] }
  })
}

test "once a test's quarantine is lifted, the run waits for its retries" {
  with_server(() => {
    team = team_with_quarantined("a")
    run = team.submit(["a", "b", "c"])
    _ = run.fetch("r1")
    _ = run.send("r1", "a", "failed")
    _ = run.send("r1", "b", "passed")
    team.release("a")
    _ = run.send("r1", "c", "passed")
    for attempt in 2..=3 {
      expect is_open(run)
      expect names_in(run.fetch("r1"), "tests") == ["a"]
      expect run.next_after("r1", "a", "failed", attempt) == "null"
    }

    run.check_ending(:completed, suite_passed: false)
  })
}

test "once a test is quarantined, only the end of an attempt completes the run" {
  with_server(() => {
    team = new_team("ann")
    run = team.submit(["a", "b"])
    _ = run.fetch("r1")
    _ = run.send("r1", "a", "failed")
    _ = run.send("r1", "b", "passed")
    team.quarantine("a")
    expect is_open(run)
    expect run.next_after("r1", "b", "passed") == "null" and is_open(run)
    expect run.fetch("r1").int_at("tests.0.attempt") == 2

    outcome = each("failed", "lost")
    if outcome == "failed" {
      expect run.next_after("r1", "a", "failed", attempt: 2) == "null"
    } else {
      expect run.fetch("r1").body == `{"action":"done","tests":[]}`
    }

    run.check_ending(:completed, suite_passed: true)
    expect outcomes_in(run, "failed") == ["a failed {outcome}"]
  })
}

test "a run that could stop as it's completed is completed" {
  with_server(() => {
    run = team_with_quarantined("a").submit_stopping(["a", "b"], stop_after: 1)
    _ = run.fetch("r1")
    expect run.next_after("r1", "a", "failed") == "b 1"
    expect fail_three_times(run, "b") == "null"
    run.check_ending(:completed, suite_passed: false)
    expect outcomes_in(run, "failed") == ["a failed", "b failed failed failed"]
  })
}

test "a quarantined test still runs if it's dealt last, or its first attempt is under way" {
  with_server(() => {
    runners = each(1, 2)
    run = team_with_quarantined("b").submit(["a", "b"], runners)
    for at in 1..=runners { _ = run.fetch("r{at}") }
    _ = run.send("r1", "a", "passed")
    expect is_open(run)
    expect run.next_after("r{runners}", "b", "failed") == "null"
    run.check_ending(:completed, suite_passed: true)
    expect outcomes_in(run, "failed") == ["b failed"]
  })
}

test "a quarantined test that has only been lost is waited for, until it's given up on" {
  with_server(() => {
    run = team_with_quarantined("a").submit(["a"])
    for attempt in 1..=3 { expect run.fetch("r1").int_at("tests.0.attempt") == attempt }
    expect run.fetch("r1").text_at("action") == "done"
    run.check_ending(:completed, suite_passed: true)
    expect outcomes_in(run, "not_run") == ["a lost lost lost"]
  })
}

test "a run that's only waiting for a quarantined test's first result can still be stopped" {
  with_server(() => {
    run = team_with_quarantined("b").submit_stopping(["a", "b"], stop_after: 1)
    _ = run.fetch("r1")
    expect fail_three_times(run, "a") == "null"
    check_stopped(run, failed: ["a"], passed: [], not_run: ["b"])
  })
}

test "the search for a test to wait for goes on from the last one, and only then starts again" {
  call = Call { run: ("shop", "run"), runner: "r1", now: Moment.epoch() }
  var state = State {}
  tests = [Test { name: "a", ms: 1 }, Test { name: "b", ms: 1 }]
  runs.begin(edit state, call.run, Draft("b1", 1, tests), call.now)
  state.quarantine.put(("shop", "a"), Quarantined { reason: "", since: call.now })
  _ = dispatch.fetch(edit state, call)
  failure = Attempt { runner: "r1", outcome: :failed, ms: 1 }
  _ = dispatch.record(edit state, call, Turn { test: "a", attempt: 1 }, failure)

  state.quarantine.remove(("shop", "a"))
  expect find_awaited(state, call.run) == 1
  state.quarantine.put(("shop", "b"), Quarantined { reason: "", since: call.now })
  _ = dispatch.record(edit state, call, Turn { test: "b", attempt: 1 }, failure)
  expect find_awaited(state, call.run) == 0
}

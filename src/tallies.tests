// Suspects: what becomes of a runner that fails everything.
import server/scenarios { kill, move_clock, start }
import ./main { with_server }
import ./scenes { Started, names_in, new_team }

with scenarios

// The tests t00, t01 and so on are dealt in turn, and each runner has fetched its bundle.
fn dealt_run(test_count: Size, runners: Int) -> Started {
  names = tests_from(0, test_count, 1)
  run = new_team("ann").submit(names.map(name => name[..]), runners)
  for at in 1..=runners { _ = run.fetch("r{at}") }
  run
}

// The names of every `step`th test.
fn tests_from(first: Int, end: Int, step: Int) -> List<Text> {
  List.filled_by((end - first).ceil_div(step), at => "t{(first + at * step).zero_pad(2)}")
}

fn send_all(run: Started, runner: Str, tests: [Text], outcome: Str, attempt: Int = 1) {
  for test in tests {
    expect run.send(runner, test, outcome, attempt).status() == 200
  }
}

test "a runner that fails everything only spoils its own tests" {
  with_server(() => {
    run = dealt_run(40, runners: 2)
    (spoiled, sound) = (tests_from(0, 40, 2), tests_from(1, 40, 2))
    send_all(run, "r1", spoiled, "failed")
    for _ in 0..2 { expect run.fetch("r1").text_at("action") == "wait" }
    kill()
    start([])
    expect run.fetch("r1").text_at("action") == "wait"

    send_all(run, "r2", sound, "passed")
    expect names_in(run.fetch("r2"), "tests") == spoiled
    send_all(run, "r2", spoiled, "passed", attempt: 2)
    expect names_in(run.report(), "flaky") == spoiled and names_in(run.report(), "passed") == sound
  })
}

test "a runner is suspect from its tenth failure, unless it has passed a test" {
  with_server(() => {
    (test_count, first, action) = each(
      (20, "failed", "wait"),
      (18, "failed", "run"),
      (40, "passed", "run"),
      (20, "skipped", "run"),
      (22, "skipped", "wait"),
    )

    run = dealt_run(test_count, runners: 2)
    send_all(run, "r1", ["t00"], first)
    for test in tests_from(2, test_count, 2) {
      send_all(run, "r1", [copy test, copy test], "failed")  // The repeat doesn't count.
    }

    bundle = run.fetch("r1")
    expect bundle.text_at("action") == action
    expect names_in(bundle, "tests").all(test => tests_from(3, test_count, 2).has(test))
  })
}

test "a quarantined test's failures make a runner suspect, but only in their own run" {
  with_server(() => {
    team = new_team("ann")
    for test in tests_from(0, 20, 2) { team.quarantine(test) }
    names = tests_from(0, 20, 1)
    first = team.submit(names.map(name => name[..]), runners: 2)
    for runner in ["r1", "r2"] { _ = first.fetch(runner) }
    send_all(first, "r1", tests_from(0, 20, 2), "failed")
    expect first.fetch("r1").text_at("action") == "wait"

    second = team.submit(["a", "b", "c", "d"])
    _ = second.fetch("r2")
    expect names_in(second.fetch("r1"), "tests") == ["c", "d"]
  })
}

test "a suspect still gets waiting tests, and a tail of tests that have failed" {
  with_server(() => {
    run = dealt_run(60, runners: 3)
    for at in 0..3 { send_all(run, "r{at + 1}", tests_from(at, 60, 3), "failed") }
    expect names_in(run.fetch("r1"), "tests")
      == (tests_from(1, 60, 3) + tests_from(2, 60, 3)).sorted()
    expect names_in(run.fetch("r2"), "tests") == tests_from(0, 60, 3)
    expect names_in(run.fetch("r3"), "tests") == tests_from(1, 60, 3)[1..]
  })
}

test "a suspect stays one after a silence, until it passes a test" {
  with_server(() => {
    run = dealt_run(20, runners: 2)
    send_all(run, "r1", tests_from(0, 20, 2), "failed")
    move_clock(121s)
    _ = run.beat("r2")
    expect names_in(run.fetch("r3"), "tests") == tests_from(0, 20, 2)  // This drops r1.
    expect run.fetch("r1").text_at("action") == "wait"

    send_all(run, "r2", ["t01"], "failed")
    expect names_in(run.fetch("r1"), "tests") == ["t01"]
    send_all(run, "r1", ["t01"], "passed", attempt: 2)
    send_all(run, "r3", tests_from(0, 20, 2), "passed", attempt: 2)
    expect run.fetch("r1").int_at("tests.0.attempt") == 1
  })
}

test "a suspect that's left alone finishes the run" {
  with_server(() => {
    run = dealt_run(20, runners: 2)
    send_all(run, "r1", tests_from(0, 20, 2), "failed")
    expect run.fetch("r1").text_at("action") == "wait"
    move_clock(121s)  // r2 has gone.
    for _ in 0..3 {
      bundle = run.fetch("r1")
      for at, test in names_in(bundle, "tests") {
        _ = run.send("r1", test, "failed", bundle.int_at("tests.{at}.attempt"))
      }
    }

    expect names_in(run.report(), "failed") == tests_from(0, 20, 1)
  })
}

// What becomes of a runner's tests when it goes silent or restarts, and what shows that it hasn't.
import server/scenarios { move_clock }
import ./main { with_server }
import ./scenes { Started, names_in, new_team }

with scenarios

test "a silent runner's tests go to another, and losing one doesn't make it flaky" {
  with_server(() => {
    run = new_team("ann").submit(["a", "b"])
    _ = run.fetch("r1")
    move_clock(121s)
    expect names_in(run.fetch("r2"), "tests") == ["a", "b"]
    expect run.send("r1", "a", "failed").text_at("error") == "not_running"
    expect run.beat("r1").text_at("error") == "not_running"
    _ = run.send("r2", "a", "passed", attempt: 2)
    _ = run.send("r2", "b", "passed")
    expect names_in(run.report(), "passed") == ["a", "b"]
    expect run.report().text_at("passed.0.attempts.0.outcome") == "lost"
  })
}

test "a test that keeps restarting its runner is given up on, and fails the suite" {
  with_server(() => {
    run = new_team("ann").submit(["a"])
    for attempt in 1..=3 { expect run.fetch("r1").int_at("tests.0.attempt") == attempt }
    expect run.fetch("r1").text_at("action") == "done"
    expect names_in(run.report(), "not_run") == ["a"]
    expect run.report().json_at("suite_passed") == "false"
  })
}

test "heartbeats keep a long test with its runner" {
  with_server(() => {
    run = new_team("ann").submit(["a"])
    _ = run.fetch("r1")
    for _ in 0..3 {
      move_clock(119s)
      expect run.fetch("r2").text_at("action") == "wait"
      expect run.beat("r2").text_at("error") == "not_running"
      expect run.beat("r1").status() == 204
    }

    expect run.send("r1", "a", "passed").status() == 200
  })
}

test "a runner that has just repeated a request isn't taken for silent" {
  with_server(() => {
    run = new_team("ann").submit(["a", "b"])
    keyed = Started { ..run, key: run.key.with_header("idempotency-key", "k") }
    repeated = each("result", "keyed result", "keyed heartbeat", "keyed fetch")
    if repeated != "keyed fetch" { _ = run.fetch("r1") }
    for _ in 0..2 {
      _ = match repeated {
        "result" => run.send("r1", "a", "passed")
        "keyed result" => keyed.send("r1", "a", "passed")
        "keyed heartbeat" => keyed.beat("r1")
        else => keyed.fetch("r1")
      }

      move_clock(100s)
    }

    _ = run.fetch("r2")
    expect run.beat("r1").status() == 204
  })
}

test "a retry doesn't wait for a runner that has gone" {
  with_server(() => {
    run = new_team("ann").submit(["a"], runners: 2)
    _ = run.fetch("r1")
    _ = run.fetch("r2")
    _ = run.send("r1", "a", "failed")
    move_clock(121s)
    expect names_in(run.fetch("r1"), "tests") == ["a"]
  })
}

test "a result's retry doesn't wait for a silent runner, which still keeps its bundle" {
  with_server(() => {
    run = new_team("ann").submit_stopping(["a", "b", "c", "d"], stop_after: 1, runners: 2)
    for runner in ["r1", "r2"] { _ = run.fetch(runner) }
    move_clock(121s)
    expect run.next_after("r1", "a", "failed") == "a 2"
    expect run.next_after("r2", "b", "passed") == "d 1"
  })
}

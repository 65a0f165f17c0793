import tasks
import server/scenarios { kill, move_clock, start }
import ./main { with_server }
import ./scenes { Started, names_in, new_team, with_stop_after }

with scenarios

test "a runner is led through its bundle, one test at a time" {
  with_server(() => {
    run = new_team("ann").submit(["a", "b"])
    expect names_in(run.fetch("r1"), "tests") == ["a", "b"]
    expect run.send("r1", "a", "passed").text_at("next.test") == "b"
    expect run.fetch("r2").text_at("action") == "wait"
    expect run.send("r1", "b", "skipped").json_at("next") == "null"
    expect run.fetch("r1").text_at("action") == "done"
  })
}

test "a result counts once, and only from the runner that was told to run the test" {
  with_server(() => {
    run = new_team("ann").submit(["a", "b", "c"])
    _ = run.fetch("r1")
    expect run.send("r2", "a", "passed").status() == 409
    expect run.send("r1", "b", "passed").status() == 409
    expect run.send("r1", "a", "lost").status() == 400
    expect run.send("r1", "a", "passed", attempt: 2).status() == 409
    for _ in 0..2 {
      expect run.send("r1", "a", "passed").text_at("next.test") == "b"
    }

    expect run.key.get(run.path).int_at("unfinished") == 2
  })
}

test "runners that fetch at the same time get different bundles" {
  with_server(() => {
    run = new_team("ann").submit(["a", "b", "c"], runners: 3)
    bundles = simulate(only: [], () => tasks.map_index(3, at => run.fetch("r{at}")))
    expect bundles.flat_map(bundle => names_in(bundle, "tests")).sorted() == ["a", "b", "c"]
  })
}

test "a failure is retried on another runner, and the report tells flaky from failed" {
  with_server(() => {
    run = new_team("ann").submit(["broken", "shaky"], runners: 2)
    expect names_in(run.fetch("r1"), "tests") == ["broken"]
    expect names_in(run.fetch("r2"), "tests") == ["shaky"]
    _ = run.send("r1", "broken", "failed")
    expect run.fetch("r1").text_at("action") == "wait"
    _ = run.send("r2", "shaky", "failed")

    expect names_in(run.fetch("r1"), "tests") == ["shaky"]
    expect names_in(run.fetch("r2"), "tests") == ["broken"]
    _ = run.send("r1", "shaky", "passed", attempt: 2)
    _ = run.send("r2", "broken", "failed", attempt: 2)
    expect run.fetch("r2").text_at("action") == "wait"
    expect run.fetch("r1").int_at("tests.0.attempt") == 3
    _ = run.send("r1", "broken", "failed", attempt: 3)

    report = run.report()
    expect names_in(report, "failed") == ["broken"] and names_in(report, "flaky") == ["shaky"]
    expect report.json_at("suite_passed") == "false"
  })
}

test "a lone runner retries its own failure, once no other is expected" {
  with_server(() => {
    runners = each(1, 2)
    run = new_team("ann").submit(["shaky"], runners)
    _ = run.fetch("r1")
    _ = run.send("r1", "shaky", "failed")
    if runners == 2 {
      move_clock(119s)
      expect run.fetch("r1").text_at("action") == "wait"
      move_clock(1s)
    }

    expect names_in(run.fetch("r1"), "tests") == ["shaky"]
    _ = run.send("r1", "shaky", "passed", attempt: 2)
    expect names_in(run.report(), "flaky") == ["shaky"]
    expect run.report().json_at("suite_passed") == "true"
  })
}

test "an idle runner takes over the unstarted tail of the longest bundle" {
  with_server(() => {
    run = new_team("ann").submit(["a", "b", "c", "d", "e", "f", "g", "h"], runners: 2)
    expect names_in(run.fetch("r1"), "tests") == ["a", "c", "e", "g"]
    expect names_in(run.fetch("r2"), "tests") == ["b", "d", "f", "h"]
    _ = run.send("r1", "a", "passed")

    expect names_in(run.fetch("r3"), "tests") == ["f", "h"]
    expect run.send("r2", "b", "passed").text_at("next.test") == "d"
    expect run.send("r2", "d", "passed").json_at("next") == "null"
    expect run.send("r2", "f", "passed").status() == 409
  })
}

test "a tail isn't taken until that saves more than its setup costs" {
  with_server(() => {
    run = new_team("ann").submit_body("""
      \{"build":"b1","runners":1,"setups":\{"db":1500},
       "tests":[\{"name":"a","setup":"db"},\{"name":"b","setup":"db"},\{"name":"c","setup":"db"}]}
      """)

    _ = run.fetch("r1")
    move_clock(2_500ms)  // Now "a" is about to end, so a move would save only a second.
    expect run.fetch("r2").text_at("action") == "wait"
    move_clock(10s)  // It's stuck.
    expect names_in(run.fetch("r2"), "tests") == ["b", "c"]
  })
}

test "when a result races with a takeover, the next test goes to just one runner" {
  with_server(() => {
    run = new_team("ann").submit(["a", "b"])
    _ = run.fetch("r1")
    replies = simulate(only: [], () => tasks.map_index(2, at => {
      if at == 0 { run.send("r1", "a", "passed") } else { run.fetch("r2") }
    }))

    expect replies.count(reply => reply.body.contains(`"test":"b"`)) == 1
  })
}

test "a silent runner's tests go to another, and losing one doesn't make it flaky" {
  with_server(() => {
    run = new_team("ann").submit(["a", "b"])
    _ = run.fetch("r1")
    move_clock(121s)
    expect names_in(run.fetch("r2"), "tests") == ["a", "b"]
    expect run.send("r1", "a", "failed").text_at("error") == "not_running"
    expect run.beat("r1").text_at("error") == "not_running"
    _ = run.send("r2", "a", "passed", attempt: 2)
    _ = run.send("r2", "b", "passed")
    expect names_in(run.report(), "passed") == ["a", "b"]
    expect run.report().text_at("passed.0.attempts.0.outcome") == "lost"
  })
}

test "heartbeats keep a long test with its runner" {
  with_server(() => {
    run = new_team("ann").submit(["a"])
    _ = run.fetch("r1")
    for _ in 0..3 {
      move_clock(119s)
      expect run.fetch("r2").text_at("action") == "wait"
      expect run.beat("r2").text_at("error") == "not_running"
      expect run.beat("r1").status() == 204
    }

    expect run.send("r1", "a", "passed").status() == 200
  })
}

test "a retry doesn't wait for a runner that has gone" {
  with_server(() => {
    run = new_team("ann").submit(["a"], runners: 2)
    _ = run.fetch("r1")
    _ = run.fetch("r2")
    _ = run.send("r1", "a", "failed")
    move_clock(121s)
    expect names_in(run.fetch("r1"), "tests") == ["a"]
  })
}

test "a test that keeps restarting its runner is given up on, and fails the suite" {
  with_server(() => {
    run = new_team("ann").submit(["a"])
    for attempt in 1..=3 { expect run.fetch("r1").int_at("tests.0.attempt") == attempt }
    expect run.fetch("r1").text_at("action") == "done"
    expect names_in(run.report(), "not_run") == ["a"]
    expect run.report().json_at("suite_passed") == "false"
  })
}

test "a runner doesn't get its own failures back by taking over a tail" {
  with_server(() => {
    run = new_team("ann").submit(["a", "b"])
    _ = run.fetch("r1")
    for test in ["a", "b"] { _ = run.send("r1", test, "failed") }
    expect names_in(run.fetch("r2"), "tests") == ["a", "b"]
    expect run.fetch("r1").text_at("action") == "wait"
    expect names_in(run.fetch("r3"), "tests") == ["b"]
  })
}

test "a runner that has just repeated a request isn't taken for silent" {
  with_server(() => {
    run = new_team("ann").submit(["a", "b"])
    keyed = Started { ..run, key: run.key.with_header("idempotency-key", "k") }
    repeated = each("result", "keyed result", "keyed heartbeat", "keyed fetch")
    if repeated != "keyed fetch" { _ = run.fetch("r1") }
    for _ in 0..2 {
      _ = match repeated {
        "result" => run.send("r1", "a", "passed")
        "keyed result" => keyed.send("r1", "a", "passed")
        "keyed heartbeat" => keyed.beat("r1")
        else => keyed.fetch("r1")
      }

      move_clock(100s)
    }

    _ = run.fetch("r2")
    expect run.beat("r1").status() == 204
  })
}

test "a runner's own failure at the end of a bundle doesn't keep it from helping with the rest" {
  with_server(() => {
    run = new_team("ann").submit(["a", "b", "c", "d", "e", "f", "g", "h"], runners: 2)
    for runner in ["r1", "r2"] { _ = run.fetch(runner) }
    move_clock(121s)  // r1 has gone.
    for test in ["b", "d", "f"] { _ = run.send("r2", test, "passed") }
    _ = run.send("r2", "h", "failed")
    expect names_in(run.fetch("r3"), "tests") == ["a", "c", "e", "g", "h"]

    expect names_in(run.fetch("r2"), "tests") == ["e", "g"]
    expect run.send("r3", "a", "passed", attempt: 2).text_at("next.test") == "c"
    expect run.send("r3", "c", "passed").text_at("next.test") == "h"
  })
}

test "without stop_after, a retry waits for the end of a bundle" {
  with_server(() => {
    run = new_team("ann").submit(["a", "b", "c"])
    _ = run.fetch("r1")
    expect run.next_after("r1", "a", "failed") == "b 1"
  })
}

test "the retry with the most failures goes first" {
  with_server(() => {
    names = ["a", "b", "c", "d", "e", "f", "g", "h", "i"]
    run = new_team("ann").submit_stopping(names, stop_after: 1, runners: 3)
    for runner in ["r1", "r2", "r3"] { _ = run.fetch(runner) }
    expect run.next_after("r2", "b", "failed") == "e 1"
    expect run.next_after("r1", "a", "failed") == "b 2"
    expect run.next_after("r1", "b", "failed", attempt: 2) == "d 1"
    for _ in 0..2 { expect run.next_after("r3", "c", "passed") == "b 3" }
    expect run.next_after("r3", "b", "passed", attempt: 3) == "a 2"
    expect run.next_after("r3", "a", "passed", attempt: 2) == "f 1"
    expect run.report().text_at("error") == "run_open"
  })
}

test "among equal retries, the setup just used goes first, and then the first name" {
  with_server(() => {
    run = new_team("ann").submit_body("""
      \{"build":"b1","runners":2,"stop_after":1,"setups":\{"db":0,"slow":60000},
       "tests":[\{"name":"long","setup":"slow"},\{"name":"b"},\{"name":"Z"},\{"name":"last"},
         \{"name":"a","setup":"db"},\{"name":"A","setup":"db"},\{"name":"x","setup":"db"}]}
      """)

    expect names_in(run.fetch("r2"), "tests") == ["long"]
    expect names_in(run.fetch("r1"), "tests") == ["b", "Z", "last", "a", "A", "x"]
    for test in ["b", "Z"] { _ = run.send("r1", test, "failed") }
    _ = run.send("r1", "last", "passed")
    for test in ["a", "A"] { _ = run.send("r1", test, "failed") }

    move_clock(121s)  // The failures have been waiting for r2, which has now gone.
    expect run.next_after("r1", "x", "passed") == "A 2"
    expect run.next_after("r1", "A", "passed", attempt: 2) == "a 2"
    expect run.next_after("r1", "a", "passed", attempt: 2) == "Z 2"
    expect run.next_after("r1", "Z", "passed", attempt: 2) == "b 2"
  })
}

test "a bundle can be taken over while its runner is on a retry" {
  with_server(() => {
    run = new_team("ann").submit_stopping(["a", "b", "c", "d"], stop_after: 1)
    _ = run.fetch("r1")
    expect run.next_after("r1", "a", "failed") == "a 2"
    expect names_in(run.fetch("r2"), "tests") == ["c", "d"]
    expect run.next_after("r1", "a", "passed", attempt: 2) == "b 1"
    expect run.next_after("r1", "b", "passed") == "null"
  })
}

test "a result's retry doesn't wait for a silent runner, which still keeps its bundle" {
  with_server(() => {
    run = new_team("ann").submit_stopping(["a", "b", "c", "d"], stop_after: 1, runners: 2)
    for runner in ["r1", "r2"] { _ = run.fetch(runner) }
    move_clock(121s)
    expect run.next_after("r1", "a", "failed") == "a 2"
    expect run.next_after("r2", "b", "passed") == "d 1"
  })
}

// The tests t00, t01 and so on are dealt in turn, and each runner has fetched its bundle.
fn dealt_run(test_count: Size, runners: Int) -> Started {
  names = tests_from(0, test_count, 1)
  run = new_team("ann").submit(names.map(name => name[..]), runners)
  for at in 1..=runners { _ = run.fetch("r{at}") }
  run
}

// The names of every `step`th test.
fn tests_from(first: Int, end: Int, step: Int) -> List<Text> {
  List.filled_by((end - first).ceil_div(step), at => "t{(first + at * step).zero_pad(2)}")
}

fn send_all(run: Started, runner: Str, tests: [Text], outcome: Str, attempt: Int = 1) {
  for test in tests {
    expect run.send(runner, test, outcome, attempt).status() == 200
  }
}

test "a runner that fails everything only spoils its own tests" {
  with_server(() => {
    run = dealt_run(40, runners: 2)
    (spoiled, sound) = (tests_from(0, 40, 2), tests_from(1, 40, 2))
    send_all(run, "r1", spoiled, "failed")
    for _ in 0..2 { expect run.fetch("r1").text_at("action") == "wait" }
    kill()
    start([])
    expect run.fetch("r1").text_at("action") == "wait"

    send_all(run, "r2", sound, "passed")
    expect names_in(run.fetch("r2"), "tests") == spoiled
    send_all(run, "r2", spoiled, "passed", attempt: 2)
    expect names_in(run.report(), "flaky") == spoiled and names_in(run.report(), "passed") == sound
  })
}

test "a runner is suspect from its tenth failure, unless it has passed a test" {
  with_server(() => {
    (test_count, first, action) = each(
      (20, "failed", "wait"),
      (18, "failed", "run"),
      (40, "passed", "run"),
      (20, "skipped", "run"),
      (22, "skipped", "wait"),
    )

    run = dealt_run(test_count, runners: 2)
    send_all(run, "r1", ["t00"], first)
    for test in tests_from(2, test_count, 2) {
      send_all(run, "r1", [copy test, copy test], "failed")  // The repeat doesn't count.
    }

    bundle = run.fetch("r1")
    expect bundle.text_at("action") == action
    expect names_in(bundle, "tests").all(test => tests_from(3, test_count, 2).has(test))
  })
}

test "a suspect still gets waiting tests, and a tail of tests that have failed" {
  with_server(() => {
    run = dealt_run(60, runners: 3)
    for at in 0..3 { send_all(run, "r{at + 1}", tests_from(at, 60, 3), "failed") }
    expect names_in(run.fetch("r1"), "tests")
      == (tests_from(1, 60, 3) + tests_from(2, 60, 3)).sorted()
    expect names_in(run.fetch("r2"), "tests") == tests_from(0, 60, 3)
    expect names_in(run.fetch("r3"), "tests") == tests_from(1, 60, 3)[1..]
  })
}

test "a suspect stays one after a silence, until it passes a test" {
  with_server(() => {
    run = dealt_run(20, runners: 2)
    send_all(run, "r1", tests_from(0, 20, 2), "failed")
    move_clock(121s)
    _ = run.beat("r2")
    expect names_in(run.fetch("r3"), "tests") == tests_from(0, 20, 2)  // This drops r1.
    expect run.fetch("r1").text_at("action") == "wait"

    send_all(run, "r2", ["t01"], "failed")
    expect names_in(run.fetch("r1"), "tests") == ["t01"]
    send_all(run, "r1", ["t01"], "passed", attempt: 2)
    send_all(run, "r3", tests_from(0, 20, 2), "passed", attempt: 2)
    expect run.fetch("r1").int_at("tests.0.attempt") == 1
  })
}

test "a suspect that's left alone finishes the run" {
  with_server(() => {
    run = dealt_run(20, runners: 2)
    send_all(run, "r1", tests_from(0, 20, 2), "failed")
    expect run.fetch("r1").text_at("action") == "wait"
    move_clock(121s)  // r2 has gone.
    for _ in 0..3 {
      bundle = run.fetch("r1")
      for at, test in names_in(bundle, "tests") {
        _ = run.send("r1", test, "failed", bundle.int_at("tests.{at}.attempt"))
      }
    }

    expect names_in(run.report(), "failed") == tests_from(0, 20, 1)
  })
}

test "the next retry goes by the quarantine as it is now, and is the same after a restart" {
  with_server(() => {
    team = new_team("ann")
    run = team.submit_stopping(["h", "g", "f", "e", "d", "c", "b", "a"], stop_after: 1, runners: 2)
    for runner in ["r1", "r2"] { _ = run.fetch(runner) }
    for test in ["h", "f", "d", "b"] { _ = run.send("r1", test, "failed") }
    team.quarantine("b")
    expect run.next_after("r2", "g", "passed") == "d 2"
    team.release("b")
    expect run.next_after("r2", "d", "passed", attempt: 2) == "b 2"
    kill()
    start([])
    expect run.next_after("r2", "b", "passed", attempt: 2) == "f 2"
  })
}

test "runners that report at the same time get different retries" {
  with_server(() => {
    run = new_team("ann").submit_stopping(["a", "b", "c", "d", "e", "f"], stop_after: 1, runners: 3)
    for runner in ["r1", "r2", "r3"] { _ = run.fetch(runner) }
    for test in ["a", "d"] { _ = run.send("r1", test, "failed") }
    retries = simulate(only: [], () => tasks.map_index(2, at => {
      run.next_after("r{at + 2}", ["b", "c"][at], "passed")
    }))

    expect retries.sorted() == ["a 2", "d 2"]
  })
}

test "whatever fails on the server, a result that's sent again gets the same retry" {
  with_server(() => {
    run = new_team("ann").submit_stopping(["a", "b", "c", "d"], stop_after: 1, runners: 2)
    for runner in ["r1", "r2"] { _ = run.fetch(runner) }
    _ = run.send("r1", "a", "failed")
    _ = simulate(() => run.send("r2", "b", "passed"))
    expect run.next_after("r2", "b", "passed") == "a 2"
  })
}

test "a run keeps the estimates that it was submitted with" {
  with_server(() => {
    team = new_team("ann")
    run = team.submit(["a"])
    _ = run.fetch("r1")
    _ = run.send("r1", "a", "failed", ms: 60_000)
    expect run.fetch("r1").int_at("tests.0.expected_ms") == 1_000
    expect team.submit(["a"]).fetch("r1").int_at("tests.0.expected_ms") == 60_000
  })
}

test "a quarantined test's failures make a runner suspect, but only in their own run" {
  with_server(() => {
    team = new_team("ann")
    for test in tests_from(0, 20, 2) { team.quarantine(test) }
    names = tests_from(0, 20, 1)
    first = team.submit(names.map(name => name[..]), runners: 2)
    for runner in ["r1", "r2"] { _ = first.fetch(runner) }
    send_all(first, "r1", tests_from(0, 20, 2), "failed")
    expect first.fetch("r1").text_at("action") == "wait"

    second = team.submit(["a", "b", "c", "d"])
    _ = second.fetch("r2")
    expect names_in(second.fetch("r1"), "tests") == ["c", "d"]
  })
}

test "a test that has only been lost doesn't go ahead of a bundle" {
  with_server(() => {
    run = new_team("ann").submit_stopping(["a", "b", "c", "d", "e", "f"], stop_after: 1, runners: 2)
    expect names_in(run.fetch("r1"), "tests") == ["a", "c", "e"]
    _ = run.fetch("r2")
    expect names_in(run.fetch("r1"), "tests") == ["c", "e"]
    expect run.next_after("r2", "b", "passed") == "d 1"
    expect run.next_after("r1", "c", "failed") == "e 1"
    expect run.next_after("r2", "d", "passed") == "c 2"
    expect run.next_after("r2", "c", "passed", attempt: 2) == "f 1"
    expect run.next_after("r2", "f", "passed") == "null"
    expect names_in(run.fetch("r2"), "tests") == ["a"]
  })
}

test "a bundle of over 1 MiB isn't kept for its idempotency key, so its repeat costs an attempt" {
  set_time_limit(120s)
  with_server(() => {
    names = List.filled_by(2_500, at => "{at}".pad_end(500, 'x'))
    run = new_team("ann").submit(names.map(name => name[..]))
    keyed = Started { ..run, key: run.key.with_header("idempotency-key", "k") }
    expect keyed.fetch("r1").int_at("tests.size") == 2_500
    repeat = keyed.fetch("r1")
    expect repeat.status() == 409 and repeat.text_at("error") == "already_done"
    expect run.fetch("r1").int_at("tests.0.attempt") == 2
  })
}

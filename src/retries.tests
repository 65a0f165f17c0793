// Which runner retries a failure, and in a run with `stop_after`, which failure goes first.
import tasks
import server/scenarios { kill, move_clock, start }
import ./main { with_server }
import ./scenes { names_in, new_team }

with scenarios

test "a failure is retried on another runner, and the report tells flaky from failed" {
  with_server(() => {
    run = new_team("ann").submit(["broken", "shaky"], runners: 2)
    expect names_in(run.fetch("r1"), "tests") == ["broken"]
    expect names_in(run.fetch("r2"), "tests") == ["shaky"]
    _ = run.send("r1", "broken", "failed")
    expect run.fetch("r1").text_at("action") == "wait"
    _ = run.send("r2", "shaky", "failed")

    expect names_in(run.fetch("r1"), "tests") == ["shaky"]
    expect names_in(run.fetch("r2"), "tests") == ["broken"]
    _ = run.send("r1", "shaky", "passed", attempt: 2)
    _ = run.send("r2", "broken", "failed", attempt: 2)
    expect run.fetch("r2").text_at("action") == "wait"
    expect run.fetch("r1").int_at("tests.0.attempt") == 3
    _ = run.send("r1", "broken", "failed", attempt: 3)

    report = run.report()
    expect names_in(report, "failed") == ["broken"] and names_in(report, "flaky") == ["shaky"]
    expect report.json_at("suite_passed") == "false"
  })
}

test "a lone runner retries its own failure, once no other is expected" {
  with_server(() => {
    runners = each(1, 2)
    run = new_team("ann").submit(["shaky"], runners)
    _ = run.fetch("r1")
    _ = run.send("r1", "shaky", "failed")
    if runners == 2 {
      move_clock(119s)
      expect run.fetch("r1").text_at("action") == "wait"
      move_clock(1s)
    }

    expect names_in(run.fetch("r1"), "tests") == ["shaky"]
    _ = run.send("r1", "shaky", "passed", attempt: 2)
    expect names_in(run.report(), "flaky") == ["shaky"]
    expect run.report().json_at("suite_passed") == "true"
  })
}

test "without stop_after, a retry waits for the end of a bundle" {
  with_server(() => {
    run = new_team("ann").submit(["a", "b", "c"])
    _ = run.fetch("r1")
    expect run.next_after("r1", "a", "failed") == "b 1"
  })
}

test "a test that has only been lost doesn't go ahead of a bundle" {
  with_server(() => {
    run = new_team("ann").submit_stopping(["a", "b", "c", "d", "e", "f"], stop_after: 1, runners: 2)
    expect names_in(run.fetch("r1"), "tests") == ["a", "c", "e"]
    _ = run.fetch("r2")
    expect names_in(run.fetch("r1"), "tests") == ["c", "e"]
    expect run.next_after("r2", "b", "passed") == "d 1"
    expect run.next_after("r1", "c", "failed") == "e 1"
    expect run.next_after("r2", "d", "passed") == "c 2"
    expect run.next_after("r2", "c", "passed", attempt: 2) == "f 1"
    expect run.next_after("r2", "f", "passed") == "null"
    expect names_in(run.fetch("r2"), "tests") == ["a"]
  })
}

test "the retry with the most failures goes first" {
  with_server(() => {
    names = ["a", "b", "c", "d", "e", "f", "g", "h", "i"]
    run = new_team("ann").submit_stopping(names, stop_after: 1, runners: 3)
    for runner in ["r1", "r2", "r3"] { _ = run.fetch(runner) }
    expect run.next_after("r2", "b", "failed") == "e 1"
    expect run.next_after("r1", "a", "failed") == "b 2"
    expect run.next_after("r1", "b", "failed", attempt: 2) == "d 1"
    for _ in 0..2 { expect run.next_after("r3", "c", "passed") == "b 3" }
    expect run.next_after("r3", "b", "passed", attempt: 3) == "a 2"
    expect run.next_after("r3", "a", "passed", attempt: 2) == "f 1"
    expect run.report().text_at("error") == "run_open"
  })
}

test "among equal retries, the setup just used goes first, and then the first name" {
  with_server(() => {
    run = new_team("ann").submit_body("""
      \{"build":"b1","runners":2,"stop_after":1,"setups":\{"db":0,"slow":60000},
       "tests":[\{"name":"long","setup":"slow"},\{"name":"b"},\{"name":"Z"},\{"name":"last"},
         \{"name":"a","setup":"db"},\{"name":"A","setup":"db"},\{"name":"x","setup":"db"}]}
      """)

    expect names_in(run.fetch("r2"), "tests") == ["long"]
    expect names_in(run.fetch("r1"), "tests") == ["b", "Z", "last", "a", "A", "x"]
    for test in ["b", "Z"] { _ = run.send("r1", test, "failed") }
    _ = run.send("r1", "last", "passed")
    for test in ["a", "A"] { _ = run.send("r1", test, "failed") }

    move_clock(121s)  // The failures have been waiting for r2, which has now gone.
    expect run.next_after("r1", "x", "passed") == "A 2"
    expect run.next_after("r1", "A", "passed", attempt: 2) == "a 2"
    expect run.next_after("r1", "a", "passed", attempt: 2) == "Z 2"
    expect run.next_after("r1", "Z", "passed", attempt: 2) == "b 2"
  })
}

test "the next retry goes by the quarantine as it is now, and is the same after a restart" {
  with_server(() => {
    team = new_team("ann")
    run = team.submit_stopping(["h", "g", "f", "e", "d", "c", "b", "a"], stop_after: 1, runners: 2)
    for runner in ["r1", "r2"] { _ = run.fetch(runner) }
    for test in ["h", "f", "d", "b"] { _ = run.send("r1", test, "failed") }
    team.quarantine("b")
    expect run.next_after("r2", "g", "passed") == "d 2"
    team.release("b")
    expect run.next_after("r2", "d", "passed", attempt: 2) == "b 2"
    kill()
    start([])
    expect run.next_after("r2", "b", "passed", attempt: 2) == "f 2"
  })
}

test "runners that report at the same time get different retries" {
  with_server(() => {
    run = new_team("ann").submit_stopping(["a", "b", "c", "d", "e", "f"], stop_after: 1, runners: 3)
    for runner in ["r1", "r2", "r3"] { _ = run.fetch(runner) }
    for test in ["a", "d"] { _ = run.send("r1", test, "failed") }
    retries = simulate(only: [], () => tasks.map_index(2, at => {
      run.next_after("r{at + 2}", ["b", "c"][at], "passed")
    }))

    expect retries.sorted() == ["a 2", "d 2"]
  })
}

test "whatever fails on the server, a result that's sent again gets the same retry" {
  with_server(() => {
    run = new_team("ann").submit_stopping(["a", "b", "c", "d"], stop_after: 1, runners: 2)
    for runner in ["r1", "r2"] { _ = run.fetch(runner) }
    _ = run.send("r1", "a", "failed")
    _ = simulate(() => run.send("r2", "b", "passed"))
    expect run.next_after("r2", "b", "passed") == "a 2"
  })
}

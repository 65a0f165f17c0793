import server/scenarios { kill, start }
import ./main { with_server }
import ./scenes { names_in, new_team }

test "an estimate moves halfway to each pass, and a failure only gives a first one" {
  took = Attempt { runner: "r1", outcome: :passed, ms: 300 }
  expect revised(none, took) == 300
  expect revised(100, took) == 200
  expect revised(none, Attempt { ..took, ms: 0 }) == 1
  expect revised(none, Attempt { ..took, outcome: :failed }) == 300
  expect revised(100, Attempt { ..took, outcome: :failed }) is none
  expect revised(none, Attempt { ..took, outcome: :skipped }) is none
}

test "a run is balanced by the project's earlier timings, even after a crash" with scenarios {
  with_server(() => {
    team = new_team("ann")
    first = team.submit(["a", "b", "c", "slow"])
    _ = first.fetch("r1")
    for (name, ms) in [("a", 10), ("b", 20), ("c", 30), ("slow", 90)] {
      _ = first.send("r1", name, "passed", ms: ms)
    }

    kill()
    start([])
    second = team.submit(["a", "b", "c", "slow", "new"], runners: 2)
    expect names_in(second.fetch("r1"), "tests") == ["slow"]
    rest = second.fetch("r2")
    expect names_in(rest, "tests") == ["c", "new", "b", "a"]
    expect rest.int_at("tests.1.expected_ms") == 30  // the median

    elsewhere = new_team("bo").submit(["slow"])
    expect elsewhere.fetch("r1").int_at("tests.0.expected_ms") == 1_000
  })
}

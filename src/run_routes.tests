import server/scenarios { kill, start }
import ./main { with_server }
import ./scenes { names_in, new_team, suite }

with scenarios

test "a run is saved once for each idempotency key, and survives a crash" {
  with_server(() => {
    team = new_team("ann")
    client = team.add("bo", "developer").with_header("idempotency-key", "k")
    for _ in 0..2 {
      expect client.post("{team.path}/runs", suite(["a", "b"])).status() == 201
    }

    latest = team.submit(["c"])

    kill()
    start([])
    listed = team.key.get("{team.path}/runs")
    expect listed.int_at("items.size") == 2 and listed.int_at("items.1.unfinished") == 2
    expect listed.json_at("items.0") == team.key.get(latest.path).body
  })
}

test "a suite that can't be run as it's written is refused" {
  with_server(() => {
    team = new_team("ann")
    for body in [
      suite([]),
      suite(["a", "b", "a"]),
      suite([""]),
      suite(["a"], runners: 0),
      suite(["a"], build: ""),
      `{"build":"b1","runners":1,"tests":[{"name":"a","setup":"db"}]}`,
      `{"build":"b1","runners":1,"setups":{"db":-1},"tests":[{"name":"a","setup":"db"}]}`,
    ] {
      expect team.key.post("{team.path}/runs", body).status() == 400
    }

    expect team.key.get("{team.path}/runs").int_at("items.size") == 0
  })
}

test "a name, a time or a count of runners may reach its limit, but not pass it" {
  with_server(() => {
    team = new_team("ann")
    for (extra, status) in [(0, 201), (1, 400)] {
      for body in [
        suite(["x".repeat(500 + extra)]),
        suite(["a"], build: "x".repeat(200 + extra)),
        suite(["a"], runners: 1_000 + extra),
        with_setup("x".repeat(100 + extra), 1),
        with_setup("db", 86_400_000 + extra),
      ] {
        expect team.key.post("{team.path}/runs", body).status() == status
      }
    }

    (run, runner) = (team.submit(["a"]), "x".repeat(64))
    expect run.fetch("{runner}x").status() == 400
    expect run.fetch(runner).status() == 200
    expect run.send(runner, "a", "passed", ms: 86_400_001).status() == 400
    expect run.send(runner, "a", "passed", ms: 86_400_000).status() == 200
  })
}

fn with_setup(name: Str, ms: Int) -> Text {
  """
    \{"build":"b1","runners":1,"setups":\{"{name}":{ms}},"tests":[\{"name":"a","setup":"{name}"}]}
    """
}

test "the last result ends the run, and the report lists every test" {
  with_server(() => {
    run = new_team("ann").submit(["b", "a", "c"])
    _ = run.fetch("r1")
    _ = run.send("r1", "b", "passed", ms: 7)
    _ = run.send("r1", "a", "passed", ms: 8)
    expect run.report().status() == 409
    _ = run.send("r1", "c", "skipped", ms: 0)

    expect run.key.get(run.path).text_at("ending.reason") == "completed"
    expect run.report().json_at("suite_passed") == "true"
    expect names_in(run.report(), "passed") == ["a", "b"]
    expect names_in(run.report(), "skipped") == ["c"]
    expect run.report().json_at("passed.0.attempts")
      == `[{"runner":"r1","outcome":"passed","ms":8}]`
  })
}

test "a canceled run fails, reports what wasn't run, and takes no more results" {
  with_server(() => {
    run = new_team("ann").submit(["a", "b", "c"])
    _ = run.fetch("r1")
    _ = run.send("r1", "a", "passed")
    expect run.cancel().json_at("ending.suite_passed") == "false"
    report = run.report()
    expect names_in(report, "passed") == ["a"] and names_in(report, "not_run") == ["b", "c"]

    expect run.send("r1", "b", "passed").text_at("error") == "run_over"
    expect run.cancel().text_at("error") == "run_over"
    expect run.fetch("r1").text_at("action") == "done"
    expect run.report().body == report.body
  })
}

test "a page of runs keeps its place when a newer run is submitted" {
  with_server(() => {
    team = new_team("ann")
    for build in ["b1", "b2", "b3"] { _ = team.submit(["a"], build: build) }
    first = team.key.get("{team.path}/runs?limit=2")
    expect first.int_at("items.size") == 2
    expect first.text_at("items.0.build") == "b3" and first.text_at("items.1.build") == "b2"

    _ = team.submit(["a"], build: "b4")
    second = team.key.get("{team.path}/runs?limit=2&from={first.text_at("next")}")
    expect second.int_at("items.size") == 1 and second.text_at("items.0.build") == "b1"
    expect second.json_at("next") == "null"
  })
}

test "a quarantined test that has failed is unfinished until its run ends" {
  with_server(() => {
    team = new_team("ann")
    team.quarantine("a")
    run = team.submit(["a", "b", "c"])
    _ = run.fetch("r1")
    expect team.key.get(run.path).int_at("unfinished") == 3
    for (test, outcome, unfinished) in [("a", "failed", 3), ("b", "passed", 2)] {
      _ = run.send("r1", test, outcome)
      expect team.key.get(run.path).int_at("unfinished") == unfinished
    }

    expect run.cancel().int_at("unfinished") == 0
    report = run.report()
    expect report.json_at("suite_passed") == "false" and names_in(report, "failed") == ["a"]
    expect names_in(report, "passed") == ["b"] and names_in(report, "not_run") == ["c"]
  })
}

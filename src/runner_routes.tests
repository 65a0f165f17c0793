// How a runner fetches a bundle and reports on it.
import tasks
import server/scenarios
import ./main { with_server }
import ./scenes { Started, names_in, new_team }

with scenarios

test "a runner is led through its bundle, one test at a time" {
  with_server(() => {
    run = new_team("ann").submit(["a", "b"])
    expect names_in(run.fetch("r1"), "tests") == ["a", "b"]
    expect run.send("r1", "a", "passed").text_at("next.test") == "b"
    expect run.fetch("r2").text_at("action") == "wait"
    expect run.send("r1", "b", "skipped").json_at("next") == "null"
    expect run.fetch("r1").text_at("action") == "done"
  })
}

test "a result counts once, and only from the runner that was told to run the test" {
  with_server(() => {
    run = new_team("ann").submit(["a", "b", "c"])
    _ = run.fetch("r1")
    expect run.send("r2", "a", "passed").status() == 409
    expect run.send("r1", "b", "passed").status() == 409
    expect run.send("r1", "a", "lost").status() == 400
    expect run.send("r1", "a", "passed", attempt: 2).status() == 409
    for _ in 0..2 {
      expect run.send("r1", "a", "passed").text_at("next.test") == "b"
    }

    expect run.key.get(run.path).int_at("unfinished") == 2
  })
}

test "runners that fetch at the same time get different bundles" {
  with_server(() => {
    run = new_team("ann").submit(["a", "b", "c"], runners: 3)
    bundles = simulate(only: [], () => tasks.map_index(3, at => run.fetch("r{at}")))
    expect bundles.flat_map(bundle => names_in(bundle, "tests")).sorted() == ["a", "b", "c"]
  })
}

test "a run keeps the estimates that it was submitted with" {
  with_server(() => {
    team = new_team("ann")
    run = team.submit(["a"])
    _ = run.fetch("r1")
    _ = run.send("r1", "a", "failed", ms: 60_000)
    expect run.fetch("r1").int_at("tests.0.expected_ms") == 1_000
    expect team.submit(["a"]).fetch("r1").int_at("tests.0.expected_ms") == 60_000
  })
}

test "a bundle of over 1 MiB isn't kept for its idempotency key, so its repeat costs an attempt" {
  set_time_limit(120s)
  with_server(() => {
    names = List.filled_by(2_500, at => "{at}".pad_end(500, 'x'))
    run = new_team("ann").submit(names.map(name => name[..]))
    keyed = Started { ..run, key: run.key.with_header("idempotency-key", "k") }
    expect keyed.fetch("r1").int_at("tests.size") == 2_500
    repeat = keyed.fetch("r1")
    expect repeat.status() == 409 and repeat.text_at("error") == "already_done"
    expect run.fetch("r1").int_at("tests.0.attempt") == 2
  })
}

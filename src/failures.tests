import server/scenarios
import ./main { with_server }
import ./scenes { Started, Team, names_in, new_team }

with scenarios

test "a run's failures are open to whoever may read its report" {
  with_server(() => {
    (team, other) = (new_team("ann"), new_team("bo"))
    run = team.submit(["a", "b"])
    expect run.failures().body == `{"items":[],"next":null}`
    _ = run.fetch("r1")
    _ = run.send("r1", "a", "failed", ms: 7)
    for reader in [team.maintainer, team.add("cy", "developer"), team.key] {
      expect reader.get("{run.path}/failures").json_at("items")
        == `[{"test":"a","status":"retrying","quarantined":false,`
          + `"attempts":[{"runner":"r1","outcome":"failed","ms":7}]}]`
    }

    for outsider in [other.maintainer, other.key] {
      refusal = outsider.get("{run.path}/failures")
      expect refusal.status() == 404 and refusal.body == outsider.get("{run.path}/report").body
    }

    expect team.key.get("{team.path}/runs/unknown/failures").status() == 404
  })
}

// Each test has failed once, except for "A", which r1 is running.
fn failing_run(team: Team) -> Started {
  run = team.submit(["é", "b&c d", "a", "Z", "A"])
  _ = run.fetch("r1")
  for test in ["é", "b&c d", "a", "Z"] { _ = run.send("r1", test, "failed") }
  run
}

test "pages go in byte order, and keep their place as failures come and the run ends" {
  with_server(() => {
    run = failing_run(new_team("ann"))
    first = run.failures("?limit=2")
    expect names_in(first, "items") == ["Z", "a"]
    _ = run.send("r1", "A", "failed")
    if each(false, true) { _ = run.cancel() }
    second = run.failures("?limit=2&from={first.text_at("next")}")
    expect names_in(second, "items") == ["b&c d", "é"] and second.json_at("next") == "null"
  })
}

test "a bad limit is refused, and a cursor from elsewhere gets the first page" {
  with_server(() => {
    team = new_team("ann")
    (run, other) = (failing_run(team), failing_run(team))
    for limit in [0, 1_001] { expect run.failures("?limit={limit}").status() == 400 }
    for cursor in [other.failures("?limit=2").text_at("next"), "junk", "ff"] {
      expect run.failures("?from={cursor}").body == run.failures().body
    }
  })
}

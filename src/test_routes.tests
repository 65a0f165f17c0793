import server/scenarios { move_clock }
import ./main { with_server }
import ./scenes { always_fails, names_in, new_team }

with scenarios

test "a quarantined test still runs, and doesn't fail the suite until it's released" {
  with_server(() => {
    team = new_team("ann")
    team.quarantine("a/b c")
    expect team.key.get("{team.path}/quarantine").text_at("items.0.test") == "a/b c"
    run = team.submit(["a/b c"])
    report = run.play("a/b c", ["failed"])
    expect report.json_at("suite_passed") == "true"
    expect report.json_at("failed.0.quarantined") == "true"
    expect report.int_at("failed.0.attempts.size") == 1

    expect team.maintainer.delete("{team.path}/quarantine?test=a%2Fb%20c").status() == 204
    expect run.report().body == report.body
    expect team.submit(["a/b c"]).play("a/b c", always_fails).json_at("suite_passed") == "false"
  })
}

test "a quarantine covers a run that's under way, but no other test or project" {
  with_server(() => {
    (team, other) = (new_team("ann"), new_team("bo"))
    runs = [team.submit(["t"]), team.submit(["t", "u"]), other.submit(["t"])]
    for run in runs {
      _ = run.fetch("r1")
      _ = run.send("r1", "t", "failed")
    }

    team.quarantine("t")
    expect runs.map(run => run.cancel().json_at("ending.suite_passed"))
      == ["true", "false", "false"]
  })
}

test "quarantining a test again only changes its reason, and it's lifted once" {
  with_server(() => {
    team = new_team("ann")
    path = "{team.path}/quarantine"
    expect team.maintainer.post(path, `{"test":"a","reason":"slow"}`).status() == 204
    since = team.key.get(path).text_at("items.0.since")
    move_clock(1m)
    for (size, status) in [(500, 204), (501, 400)] {
      body = json.object().put("test", "a").put("reason", "x".repeat(size)).finish()
      expect team.maintainer.post(path, body).status() == status
    }

    listed = team.key.get(path)
    expect names_in(listed, "items") == ["a"]
    expect listed.text_at("items.0.reason") == "x".repeat(500)
    expect listed.text_at("items.0.since") == since
    for status in [204, 404] {
      expect team.maintainer.delete("{path}?test=a").status() == status
    }
  })
}

import server/scenarios { move_clock }
import ./main { with_server }
import ./scenes { names_in, new_team }

with scenarios

const always_fails: List<Str> = ["failed", "failed", "failed"]

test "a test that fails in one run of a build is flaky in another, if it passes there" {
  with_server(() => {
    team = new_team("ann")
    first = team.submit(["t"])
    report = first.play("t", always_fails)
    expect names_in(report, "failed") == ["t"]
    expect names_in(team.submit(["t"]).play("t", ["passed"]), "flaky") == ["t"]
    expect names_in(team.submit(["t"]).play("t", always_fails), "failed") == ["t"]
    expect first.report().body == report.body

    _ = team.submit(["t"], build: "b2").play("t", ["failed", "passed"])
    flaky = team.key.get("{team.path}/flaky")
    expect flaky.int_at("items.0.builds") == 2 and flaky.text_at("items.0.last_build") == "b2"
  })
}

test "a pass on another build, or in another project, doesn't make a failure flaky" {
  with_server(() => {
    team = new_team("ann")
    _ = team.submit(["t"], build: "b1").play("t", ["passed"])
    _ = new_team("bo").submit(["t"], build: "b2").play("t", ["passed"])
    expect names_in(team.submit(["t"], build: "b2").play("t", always_fails), "failed") == ["t"]
    expect names_in(team.submit(["t"], build: "b3").play("t", ["passed"]), "passed") == ["t"]
    expect team.key.get("{team.path}/flaky").int_at("items.size") == 0
  })
}

test "an earlier pass doesn't stand in for running a test, and nor does a skip" {
  with_server(() => {
    team = new_team("ann")
    _ = team.submit(["t"]).play("t", ["failed", "passed"])
    canceled = team.submit(["t"])
    expect canceled.cancel().json_at("ending.suite_passed") == "false"
    expect names_in(canceled.report(), "not_run") == ["t"]
    expect names_in(team.submit(["u"]).play("u", ["failed", "skipped"]), "failed") == ["u"]
  })
}

test "a quarantined test still runs, and doesn't fail the suite until it's released" {
  with_server(() => {
    team = new_team("ann")
    team.quarantine("a/b c")
    expect team.key.get("{team.path}/quarantine").text_at("items.0.test") == "a/b c"
    run = team.submit(["a/b c"])
    report = run.play("a/b c", ["failed"])
    expect report.json_at("suite_passed") == "true"
    expect report.json_at("failed.0.quarantined") == "true"
    expect report.int_at("failed.0.attempts.size") == 1

    expect team.maintainer.delete("{team.path}/quarantine?test=a%2Fb%20c").status() == 204
    expect run.report().body == report.body
    expect team.submit(["a/b c"]).play("a/b c", always_fails).json_at("suite_passed") == "false"
  })
}

test "a quarantine covers a run that's under way, but no other test or project" {
  with_server(() => {
    (team, other) = (new_team("ann"), new_team("bo"))
    runs = [team.submit(["t"]), team.submit(["t", "u"]), other.submit(["t"])]
    for run in runs {
      _ = run.fetch("r1")
      _ = run.send("r1", "t", "failed")
    }

    team.quarantine("t")
    expect runs.map(run => run.cancel().json_at("ending.suite_passed"))
      == ["true", "false", "false"]
  })
}

test "quarantining a test again only changes its reason, and it's lifted once" {
  with_server(() => {
    team = new_team("ann")
    path = "{team.path}/quarantine"
    expect team.maintainer.post(path, `{"test":"a","reason":"slow"}`).status() == 204
    since = team.key.get(path).text_at("items.0.since")
    move_clock(1m)
    for (size, status) in [(500, 204), (501, 400)] {
      body = json.object().put("test", "a").put("reason", "x".repeat(size)).finish()
      expect team.maintainer.post(path, body).status() == status
    }

    listed = team.key.get(path)
    expect names_in(listed, "items") == ["a"]
    expect listed.text_at("items.0.reason") == "x".repeat(500)
    expect listed.text_at("items.0.since") == since
    for status in [204, 404] {
      expect team.maintainer.delete("{path}?test=a").status() == status
    }
  })
}

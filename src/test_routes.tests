import server/scenarios
import ./main { with_server }
import ./scenes { names_in, new_team }

with scenarios

const always_fails: List<Str> = ["failed", "failed", "failed"]

test "a test that fails in one run and passes in another of the same build is flaky" {
  with_server(() => {
    team = new_team("ann")
    first = team.submit(["t"])
    report = first.play("t", always_fails)
    expect names_in(report, "failed") == ["t"]
    expect names_in(team.submit(["t"]).play("t", ["passed"]), "flaky") == ["t"]
    expect names_in(team.submit(["t"]).play("t", always_fails), "flaky") == ["t"]
    expect first.report().body == report.body

    _ = team.submit(["t"], build: "b2").play("t", ["failed", "passed"])
    flaky = team.key.get("{team.path}/flaky")
    expect flaky.int_at("items.0.builds") == 2 and flaky.text_at("items.0.last_build") == "b2"
  })
}

test "a pass on another build, or in another project, doesn't make a failure flaky" {
  with_server(() => {
    team = new_team("ann")
    _ = team.submit(["t"], build: "b1").play("t", ["passed"])
    _ = new_team("bo").submit(["t"], build: "b2").play("t", ["passed"])
    expect names_in(team.submit(["t"], build: "b2").play("t", always_fails), "failed") == ["t"]
    expect names_in(team.submit(["t"], build: "b3").play("t", ["passed"]), "passed") == ["t"]
    expect team.key.get("{team.path}/flaky").int_at("items.size") == 0
  })
}

test "an earlier pass doesn't stand in for running a test, and nor does a skip" {
  with_server(() => {
    team = new_team("ann")
    _ = team.submit(["t"]).play("t", ["failed", "passed"])
    canceled = team.submit(["t"])
    expect canceled.cancel().json_at("ending.suite_passed") == "false"
    expect names_in(canceled.report(), "not_run") == ["t"]
    expect names_in(team.submit(["u"]).play("u", ["failed", "skipped"]), "failed") == ["u"]
  })
}

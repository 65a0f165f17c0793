// How a test is judged when it has also been in other runs.
import server/scenarios { day, move_clock, wait }
import ./main { with_server }
import ./runs { Reason }
import ./scenes { Started, Team, always_fails, names_in, new_team }

with scenarios

fn submit_paths(team: Team) -> Started { team.submit(["paths"], build: "4f2a9c1") }

// Each attempt is on a different runner.
fn fail_paths(run: Started, attempt: Int) {
  _ = run.fetch("r{attempt}")
  expect run.send("r{attempt}", "paths", "failed", attempt).status() == 200
}

// The report's lists that have "paths".
fn verdicts(run: Started) -> List<Verdict> {
  report = run.report()
  Verdict.all.filter(verdict => names_in(report, verdict.name) == ["paths"])
}

test "a test that only fails is failed though it passed in another run, even if it's quarantined" {
  is_quarantined = each(false, true)
  with_server(() => {
    team = new_team("ann")
    first = submit_paths(team)
    _ = first.play("paths", ["passed"])
    second = submit_paths(team)
    for attempt in 1..=2 { fail_paths(second, attempt) }
    if is_quarantined { team.quarantine("paths") }
    fail_paths(second, 3)

    second.check_ending(:completed, suite_passed: is_quarantined)
    expect verdicts(second) == [:failed]
    expect second.report().json_at("failed.0.quarantined") == "{is_quarantined}"
    first.check_ending(:completed, suite_passed: true)
    expect verdicts(first) == [:passed]
    flaky = team.key.get("{team.path}/flaky")
    expect names_in(flaky, "items") == ["paths"] and flaky.int_at("items.0.builds") == 1
  })
}

test "a pass in another run doesn't excuse one failure, however the run ends" {
  reason = each(Reason.canceled, :expired, :completed)
  with_server(() => {
    team = new_team("ann")
    _ = submit_paths(team).play("paths", ["passed"])
    second = submit_paths(team)
    fail_paths(second, 1)
    match reason {
      :canceled => _ = second.cancel()
      :expired => {
        move_clock(day)
        wait(5s)
      }
      else => {
        _ = second.fetch("r2")
        _ = second.send("r2", "paths", "skipped", attempt: 2)
      }
    }

    second.check_ending(reason, suite_passed: false)
    expect verdicts(second) == [:failed]
  })
}

test "a test that fails in one run of a build is flaky in another, just if it passes there" {
  with_server(() => {
    team = new_team("ann")
    first = submit_paths(team)
    for attempt in 1..=3 { fail_paths(first, attempt) }
    report = first.report()
    second = submit_paths(team)
    _ = second.play("paths", ["passed"])
    second.check_ending(:completed, suite_passed: true)
    expect verdicts(second) == [:flaky]
    expect names_in(submit_paths(team).play("paths", always_fails), "failed") == ["paths"]
    first.check_ending(:completed, suite_passed: false)
    expect verdicts(first) == [:failed]
    expect first.report().body == report.body

    // The flaky list counts each build once.
    _ = team.submit(["paths"], build: "b2").play("paths", ["failed", "passed"])
    flaky = team.key.get("{team.path}/flaky")
    expect flaky.int_at("items.0.builds") == 2 and flaky.text_at("items.0.last_build") == "b2"
  })
}

test "a test that passed in another run is flaky if it passes on its last attempt" {
  with_server(() => {
    team = new_team("ann")
    _ = submit_paths(team).play("paths", ["passed"])
    second = submit_paths(team)
    _ = second.play("paths", ["failed", "failed", "passed"])
    second.check_ending(:completed, suite_passed: true)
    expect verdicts(second) == [:flaky]
  })
}

test "a pass on another build, or in another project, doesn't make a failure flaky" {
  with_server(() => {
    team = new_team("ann")
    _ = team.submit(["t"], build: "b1").play("t", ["passed"])
    _ = new_team("bo").submit(["t"], build: "b2").play("t", ["passed"])
    expect names_in(team.submit(["t"], build: "b2").play("t", always_fails), "failed") == ["t"]
    expect names_in(team.submit(["t"], build: "b3").play("t", ["passed"]), "passed") == ["t"]
    expect team.key.get("{team.path}/flaky").int_at("items.size") == 0
  })
}

test "an earlier pass doesn't stand in for running a test, and nor does a skip" {
  with_server(() => {
    team = new_team("ann")
    _ = team.submit(["t"]).play("t", ["failed", "passed"])
    canceled = team.submit(["t"])
    expect canceled.cancel().json_at("ending.suite_passed") == "false"
    expect names_in(canceled.report(), "not_run") == ["t"]
    expect names_in(team.submit(["u"]).play("u", ["failed", "skipped"]), "failed") == ["u"]
  })
}

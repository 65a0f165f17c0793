// How a test is judged when its build is run twice.
import server/scenarios { day, move_clock, wait }
import ./main { with_server }
import ./scenes { Started, Team, names_in, new_team }

with scenarios

fn submit_paths(team: Team) -> Started { team.submit(["paths"], build: "4f2a9c1") }

// Each attempt is on a different runner.
fn fail_paths(run: Started, attempt: Int) {
  _ = run.fetch("r{attempt}")
  expect run.send("r{attempt}", "paths", "failed", attempt).status() == 200
}

// The report has "paths" in that list, and the run's ending agrees with it.
fn check_verdict(run: Started, verdict: Verdict, suite_passed: Bool) {
  report = run.report()
  expect names_in(report, verdict.name) == ["paths"]
  expect report.json_at("suite_passed") == "{suite_passed}"
  expect run.key.get(run.path).json_at("ending.suite_passed") == "{suite_passed}"
}

test "a test that only fails is failed though it passed in another run, even if it's quarantined" {
  is_quarantined = each(false, true)
  with_server(() => {
    team = new_team("ann")
    first = submit_paths(team)
    _ = first.play("paths", ["passed"])
    second = submit_paths(team)
    for attempt in 1..=2 { fail_paths(second, attempt) }
    if is_quarantined { team.quarantine("paths") }
    fail_paths(second, 3)

    check_verdict(second, :failed, suite_passed: is_quarantined)
    expect second.report().json_at("failed.0.quarantined") == "{is_quarantined}"
    check_verdict(first, :passed, suite_passed: true)
    flaky = team.key.get("{team.path}/flaky")
    expect names_in(flaky, "items") == ["paths"] and flaky.int_at("items.0.builds") == 1
  })
}

test "a pass in another run doesn't excuse one failure, however the run ends" {
  reason = each("canceled", "expired", "completed")
  with_server(() => {
    team = new_team("ann")
    _ = submit_paths(team).play("paths", ["passed"])
    second = submit_paths(team)
    fail_paths(second, 1)
    match reason {
      "canceled" => _ = second.cancel()
      "expired" => {
        move_clock(day)
        wait(5s)
      }
      else => {
        _ = second.fetch("r2")
        _ = second.send("r2", "paths", "skipped", attempt: 2)
      }
    }

    expect second.key.get(second.path).text_at("ending.reason") == reason
    check_verdict(second, :failed, suite_passed: false)
  })
}

test "a test that passes at once is flaky if it failed in another run" {
  with_server(() => {
    team = new_team("ann")
    first = submit_paths(team)
    for attempt in 1..=3 { fail_paths(first, attempt) }
    second = submit_paths(team)
    _ = second.play("paths", ["passed"])
    check_verdict(second, :flaky, suite_passed: true)
    check_verdict(first, :failed, suite_passed: false)
  })
}

test "a test that passed in another run is flaky if it passes on its last attempt" {
  with_server(() => {
    team = new_team("ann")
    _ = submit_paths(team).play("paths", ["passed"])
    second = submit_paths(team)
    _ = second.play("paths", ["failed", "failed", "passed"])
    check_verdict(second, :flaky, suite_passed: true)
  })
}

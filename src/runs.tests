// Runs that stop early.
import server/scenarios { move_clock }
import ./main { with_server }
import ./scenes { Started, names_in, new_team, suite, with_stop_after }

with scenarios

fn is_open(run: Started) -> Bool { run.key.get(run.path).json_at("ending") == "null" }

fn check_ending(run: Started, reason: Reason, suite_passed: Bool) {
  shown = run.key.get(run.path)
  expect shown.text_at("ending.reason") == reason.name
  expect shown.json_at("ending.suite_passed") == "{suite_passed}"
  expect run.report().json_at("suite_passed") == "{suite_passed}"
}

fn check_stopped(run: Started, failed: List<Text>, passed: List<Text>, not_run: List<Text>) {
  check_ending(run, :stopped, suite_passed: false)
  report = run.report()
  expect names_in(report, "failed") == failed
  expect names_in(report, "passed") == passed
  expect names_in(report, "not_run") == not_run
}

test "stop_after is a whole number from 1 to 20,000, or null" {
  with_server(() => {
    team = new_team("ann")
    for value in ["0", "20001", "1.5", "-1", `"1"`] {
      expect team.key.post("{team.path}/runs", with_stop_after(suite(["a"]), value)).status() == 400
    }

    for value in ["1", "20000", "null"] {
      run = team.submit_body(with_stop_after(suite(["a"]), value))
      expect team.key.get(run.path).json_at("stop_after") == value
    }

    expect team.key.get(team.submit(["a"]).path).json_at("stop_after") == "null"
  })
}

test "a test that's lost three times stops the run" {
  with_server(() => {
    run = new_team("ann").submit_stopping(["a", "b", "c"], stop_after: 1)
    for _ in 0..3 { expect run.fetch("r1").text_at("tests.0.test") == "a" }
    expect run.fetch("r1").body == `{"action":"done","tests":[]}`
    check_stopped(run, failed: [], passed: [], not_run: ["a", "b", "c"])
  })
}

test "once a quarantine is lifted, only the end of an attempt stops the run" {
  with_server(() => {
    team = new_team("ann")
    team.quarantine("a")
    run = team.submit_stopping(["a", "b", "c"], stop_after: 1)
    for _ in 0..4 { _ = run.fetch("r1") }
    expect run.send("r1", "b", "passed").text_at("next.test") == "c"
    team.release("a")

    expect run.send("r1", "b", "passed").text_at("next.test") == "c"
    expect run.beat("r1").status() == 204
    for _ in 0..2 { expect run.fetch("r2").text_at("action") == "wait" }
    expect is_open(run)

    move_clock(121s)  // r1 loses c, for the first time.
    expect run.fetch("r2").text_at("action") == "done"
    check_stopped(run, failed: [], passed: ["b"], not_run: ["a", "c"])
  })
}

// Plays the largest suite that's allowed through the built server, on real sockets and files.
import exec
import json { Json }
import tasks
import unix
import web
import ./built {
  Listed, Made, Next, Result, Turn, fetch, new_project, send, sign_up, start, suite, use_new_key,
}

const test_count = 20_000
const runner_count = 100

data Attempt { message: Text? }
data Line is Json { test: Text, attempts: List<Attempt> }
data Failures is Json { items: List<Line>, next: Text? }

data Report is Json {
  suite_passed: Bool,
  passed: List<Line>,
  flaky: List<Line>,
  failed: List<Line>,
  not_run: List<Line>,
}

// Each name has the full 500 bytes, and says how its test behaves.
fn largest_suite() -> List<Listed> {
  List.filled_by(test_count, at => {
    kind = match at % 100 {
      0 => "broken"
      1 => "shaky"
      else => "sound"
    }

    Listed { name: "{kind} {at} ".pad_end(500, 'x'), setup: "setup {at % 50}" }
  })
}

// Returns the runner's next test. In a run that may end early, the result may come too late.
fn send_result(
  api: web.Client,
  project: Str,
  run: Str,
  sent: Result,
  may_end_early: Bool,
) -> Turn? {
  reply = send(api, "POST", "/projects/{project}/runs/{run}/results", json.encode(sent))
  if reply.status == 200 { return reply.parse_json<Next>().next }
  is_late = reply.status == 409 and reply.json().at("error").text() == "run_over"
  if not (may_end_early and is_late) { panic("a result was refused") }
  none
}

fn work(api: web.Client, project: Str, run: Str, runner: Str, may_end_early: Bool) {
  loop {
    bundle = fetch(api, project, run, runner)
    if bundle.action == "done" { return }
    if bundle.action == "wait" { _ = tasks.sleep(200ms) }

    var next: Turn? = bundle.tests.first()
    while next is some(turn) {
      goes_wrong =
        turn.test.starts_with("broken") or (turn.test.starts_with("shaky") and turn.attempt == 1)
      outcome = if goes_wrong { "failed" } else { "passed" }
      message = if goes_wrong { "\u{1b}".repeat(2_001) } else { "" }
      sent = Result { runner, test: turn.test, attempt: turn.attempt, outcome, ms: 5, message }
      next = send_result(api, project, run, sent, may_end_early)
    }
  }
}

// Submits the suite, works until its run is over, and returns the run's id.
fn play(
  api: web.Client,
  project: Str,
  tests: List<Listed>,
  stop_after: Int?,
  has_quarantine: Bool = false,
) -> Text {
  body = suite(tests, runner_count, stop_after)
  run = api.post_json<Made>("/projects/{project}/runs", body).id
  may_end_early = stop_after is not none or has_quarantine
  _ = tasks.map_index(runner_count, at => work(api, project, run, "runner {at}", may_end_early))
  run
}

// Names and messages add up to about 22 MB of JSON, which is more than a client reads by default.
fn get_report(api: web.Client, project: Str, run: Str) -> Report {
  reply = api.request("/projects/{project}/runs/{run}/report", web.Request { max_body: 32 << 20 })
  json.decode<Report>(reply.body)
}

fn all_failures(api: web.Client, project: Str, run: Str) -> List<Line> {
  var found = List<Line>(), cursor = Text()
  loop {
    page = api.get_json<Failures>("/projects/{project}/runs/{run}/failures?from={cursor}")
    found.extend(page.items)
    cursor = page.next else return found
  }
}

fn stop_early(api: web.Client, project: Str, tests: List<Listed>) {
  run = play(api, project, tests, stop_after: 150)
  report = get_report(api, project, run)
  if report.suite_passed
      or report.not_run.is_empty()
      or report.failed.count(line => line.attempts.size == 3) != 150 {
    panic("the run didn't stop at its 150th broken test")
  }

  listed = all_failures(api, project, run)
  if listed != (report.failed + report.flaky).sorted_by(line => line.test[..]) {
    panic("the failures differ from the report")
  }

  if listed.any(line => line.attempts[0].message?.size != 2_000) { panic("a message wasn't kept") }
}

// Each test fails, and as many are quarantined as a project may have.
fn quarantine_all(maintainer: web.Client) {
  project = new_project(maintainer)
  tests = List.filled_by(test_count, at => {
    Listed { name: "broken {at} ".pad_end(500, 'x'), setup: "setup {at % 50}" }
  })

  _ = tasks.map_index(runner_count, caller => {
    for at in caller..test_count by runner_count {
      body = json.object().put("test", tests[at].name).finish()
      request = web.Request { method: "POST", body: :json(body) }
      _ = maintainer.request("/projects/{project}/quarantine", request)
    }
  })

  var api = copy maintainer
  use_new_key(edit api, project)
  run = play(api, project, tests, stop_after: none, has_quarantine: true)
  report = get_report(api, project, run)
  if not report.suite_passed or report.failed.size != test_count {
    panic("a quarantined test didn't run, or failed the suite")
  }

  if not report.failed.any(line => line.attempts.size == 1) {
    panic("the run waited for a quarantined test's retry")
  }
}

fn main() {
  var server = start(), api = sign_up()
  maintainer = copy api
  project = new_project(api)
  use_new_key(edit api, project)

  tests = largest_suite()
  run = play(api, project, tests, stop_after: none)

  // The report is really on the disk.
  _ = exec.stop(server, :kill, 0s)
  server = start()
  report = get_report(api, project, run)
  listed = (report.passed + report.flaky + report.failed).map(line => line.test)
  if listed.sorted() != tests.map(test => test.name).sorted() { panic("the report's tests differ") }
  if report.suite_passed or report.failed.size != 200 or report.flaky.size != 200 {
    panic("the verdicts are wrong")
  }

  stop_early(api, project, tests)
  quarantine_all(maintainer)

  // On Windows, :term is a kill.
  stopped = exec.stop(server, :term, 30s)
  if stopped is not :exited(0) and Process.system() is not :windows {
    panic("the server didn't stop cleanly")
  }
}

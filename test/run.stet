// Plays the largest suite that's allowed through the built server, on real sockets and files.
import exec
import json { Json }
import tasks
import unix
import web
import ./built { Made, new_project, sign_up, start, use_new_key }

const test_count = 20_000
const runner_count = 100

data Listed is Json { name: Text, setup: Text }
data Turn is Json { test: Text, attempt: Int }
data Bundle is Json { action: Text, tests: List<Turn> }
data Result is Json { runner: Text, test: Text, attempt: Int, outcome: Text, ms: Int }
data Next is Json { next: Turn? }
data Line is Json { test: Text }

data Report is Json {
  suite_passed: Bool,
  passed: List<Line>,
  flaky: List<Line>,
  failed: List<Line>,
}

// Each name has the full 500 bytes, and says how its test behaves.
fn largest_suite() -> List<Listed> {
  List.filled_by(test_count, at => {
    kind = match at % 100 {
      0 => "broken"
      1 => "shaky"
      else => "sound"
    }

    Listed { name: "{kind} {at} ".pad_end(500, 'x'), setup: "setup {at % 50}" }
  })
}

fn work(api: web.Client, project: Str, run: Str, runner: Str) {
  loop {
    asking = json.object().put("runner", runner).finish()
    bundle = api.post_json<Bundle>("/projects/{project}/runs/{run}/bundles", asking)
    if bundle.action == "done" { return }
    if bundle.action == "wait" { _ = tasks.sleep(200ms) }

    var next: Turn? = bundle.tests.first()
    while next is some(turn) {
      goes_wrong =
        turn.test.starts_with("broken") or (turn.test.starts_with("shaky") and turn.attempt == 1)
      outcome = if goes_wrong { "failed" } else { "passed" }
      sent = json.encode(Result { runner, test: turn.test, attempt: turn.attempt, outcome, ms: 5 })
      next = api.post_json<Next>("/projects/{project}/runs/{run}/results", sent).next
    }
  }
}

fn main() {
  var server = start(), api = sign_up()
  project = new_project(api)
  use_new_key(edit api, project)

  tests = largest_suite()
  setups = Map.of(tests, test => (copy test.setup, 2_000))
  body = json.object().put("build", "b1").put("runners", runner_count).put("setups", setups)
  run = api.post_json<Made>("/projects/{project}/runs", body.put("tests", tests).finish()).id
  _ = tasks.map_index(runner_count, at => work(api, project, run, "runner {at}"))

  // The report is really on the disk.
  _ = exec.stop(server, :kill, 0s)
  server = start()
  report = api.get_json<Report>("/projects/{project}/runs/{run}/report")
  listed = (report.passed + report.flaky + report.failed).map(line => line.test)
  if listed.sorted() != tests.map(test => test.name).sorted() { panic("the report's tests differ") }
  if report.suite_passed or report.failed.size != 200 or report.flaky.size != 200 {
    panic("the verdicts are wrong")
  }

  // On Windows, :term is a kill.
  stopped = exec.stop(server, :term, 30s)
  if stopped is not :exited(0) and Process.system() is not :windows {
    panic("the server didn't stop cleanly")
  }
}

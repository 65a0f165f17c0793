// Plays the largest suite that's allowed through the built server, on real sockets and files.
// PROGRAM is the server's path, and URL is its address.
import exec
import json { Json }
import settings
import tasks
import unix
import web

const test_count = 20_000
const runner_count = 100

data Joined is Json { token: Text }
data Made is Json { id: Text }
data MadeKey is Json { key: Text }
data Listed is Json { name: Text, setup: Text }
data Turn is Json { test: Text, attempt: Int }
data Bundle is Json { action: Text, tests: List<Turn> }
data Result is Json { runner: Text, test: Text, attempt: Int, outcome: Text, ms: Int }
data Next is Json { next: Turn? }
data Line is Json { test: Text }

data Report is Json {
  suite_passed: Bool,
  passed: List<Line>,
  flaky: List<Line>,
  failed: List<Line>,
}

// Starts the server, and waits until it says that it's ready.
fn start() -> exec.Child {
  program = settings.program("PROGRAM") else panic("PROGRAM isn't set")
  options = exec.Start { output: :pipe, error: :discard, overrides: exec.any_environment() }
  :started(server) = exec.start(program, options) else panic("the server didn't start")
  if Exec.stream(server, :output)?.next() is none { panic("the server didn't start") }
  server
}

// Each name has the full 500 bytes, and says how its test behaves.
fn largest_suite() -> List<Listed> {
  List.filled_by(test_count, at => {
    kind = match at % 100 {
      0 => "broken"
      1 => "shaky"
      else => "sound"
    }

    Listed { name: "{kind} {at} ".pad_end(500, 'x'), setup: "setup {at % 50}" }
  })
}

fn work(api: web.Client, project: Str, run: Str, runner: Str) {
  loop {
    asking = json.object().put("runner", runner).finish()
    bundle = api.post_json<Bundle>("/projects/{project}/runs/{run}/bundles", asking)
    if bundle.action == "done" { return }
    if bundle.action == "wait" { _ = tasks.sleep(200ms) }

    var next: Turn? = bundle.tests.first()
    while next is some(turn) {
      goes_wrong =
        turn.test.starts_with("broken") or (turn.test.starts_with("shaky") and turn.attempt == 1)
      outcome = if goes_wrong { "failed" } else { "passed" }
      sent = json.encode(Result { runner, test: turn.test, attempt: turn.attempt, outcome, ms: 5 })
      next = api.post_json<Next>("/projects/{project}/runs/{run}/results", sent).next
    }
  }
}

fn main() {
  url = settings.url("URL") else panic("URL isn't set")
  var api = web.Client { site: web.site(url), timeout: 60s }, server = start()
  token = api.post_json<Joined>("/join", `{"name":"ann","password":"a long password"}`).token
  api.auth = web.bearer_from_secret(token, url)
  project = api.post_json<Made>("/projects", `{"name":"shop"}`).id
  key = api.post_json<MadeKey>("/projects/{project}/keys", `{"label":"ci"}`).key
  api.auth = web.bearer_from_secret(key, url)

  tests = largest_suite()
  setups = Map.of(tests, test => (copy test.setup, 2_000))
  body = json.object().put("build", "b1").put("runners", runner_count).put("setups", setups)
  run = api.post_json<Made>("/projects/{project}/runs", body.put("tests", tests).finish()).id
  _ = tasks.map_index(runner_count, at => work(api, project, run, "runner {at}"))

  // The report is really on the disk.
  _ = exec.stop(server, :kill, 0s)
  server = start()
  report = api.get_json<Report>("/projects/{project}/runs/{run}/report")
  listed = (report.passed + report.flaky + report.failed).map(line => line.test)
  if listed.sorted() != tests.map(test => test.name).sorted() { panic("the report's tests differ") }
  if report.suite_passed or report.failed.size != 200 or report.flaky.size != 200 {
    panic("the verdicts are wrong")
  }

  // On Windows, :term is a kill.
  stopped = exec.stop(server, :term, 30s)
  if stopped is not :exited(0) and Process.system() is not :windows {
    panic("the server didn't stop cleanly")
  }
}

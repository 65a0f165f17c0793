// One runner stays on its first test while another fails 10,000, so their retries pile up. Those
// results may take at most twice as long with `stop_after` as without.
import exec
import json { Json }
import web
import ./built {
  Made, Next, Result, Turn, fetch, new_project, numbered_tests, sign_up, start, suite, use_new_key,
}

const test_count = 20_000

data Ending { reason: Text }
data Shown is Json { ending: Ending? }

// A run, r2's bundle in it, and how long its results have taken.
data Timed { path: Url, bundle: List<Turn>, spent: Duration = 0s }

fn submit(api: web.Client, project: Str, build: Str, stop_after: Int?) -> Timed {
  body = suite(numbered_tests(test_count), runners: 2, stop_after, build)
  run = api.post_json<Made>("/projects/{project}/runs", body).id
  _ = fetch(api, project, run, "r1")
  Timed { path: "/projects/{project}/runs/{run}", bundle: fetch(api, project, run, "r2").tests }
}

fn Timed.fail_test(edit self, api: web.Client, at: Int) {
  if at % 100 == 0 {
    beat = web.Request { method: "POST", body: :json(`{"runner":"r1"}`) }
    _ = api.request("{@path}/heartbeats", beat)
  }

  body = json.encode(Result { runner: "r2", test: @bundle[at].test, attempt: 1 })
  began = Clock.monotonic()
  next = api.post_json<Next>("{@path}/results", body).next
  @spent += Clock.monotonic() - began
  if next != @bundle.get(at + 1) { panic("r2 wasn't told to go on with its bundle") }
}

fn main() {
  server = start()
  var api = sign_up()
  project = new_project(api)
  use_new_key(edit api, project)
  var plain = submit(api, project, "b1", none), stopping = submit(api, project, "b2", 10)

  // The runs take turns, so whatever else the machine is doing slows both alike.
  for at in 0..test_count / 2 {
    plain.fail_test(api, at)
    stopping.fail_test(api, at)
  }

  if api.get_json<Shown>(stopping.path).ending is not none { panic("the run has ended") }
  Log.line("the results took {stopping.spent} with stop_after, and {plain.spent} without")
  if stopping.spent > plain.spent * 2 { panic("the results were too slow with stop_after") }
  _ = exec.stop(server, :kill, 0s)
}

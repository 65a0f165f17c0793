// Fills a project to each of its large limits, through the built server. Many callers race for the
// last places, and exactly as many as NOTES.md allows have to get one.
import exec
import json
import tasks
import web
import ./built { Made, new_project, numbered_tests, send, sign_up, start, suite }

const caller_count = 50

// Returns "" if the server accepts the request, or else the code of its 409.
fn refusal(api: web.Client, method: Str, path: Url, body: Str = `{}`) -> Text {
  reply = send(api, method, path, body)
  if reply.ok() { return "" }
  check("a refusal is a 409", reply.status == 409)
  reply.json().at("error").text()
}

fn check(what: Literal, holds: Bool) {
  if not holds { panic(what) }
}

// Makes `count` calls from many tasks, and returns the codes of those that were refused.
fn refusals_of<E>(count: Size, call: concurrent fn(Int) -> Text fails E) -> List<Text> {
  by_caller = tasks.map_index(caller_count, caller => {
    var codes = List<Text>()
    for at in caller..count by caller_count { codes.push(call(at)) }
    codes
  })

  by_caller.flat_map(codes => codes.filter(code => not code.is_empty()))
}

fn fill_quarantine(api: web.Client) {
  (project, other) = (new_project(api), new_project(api))
  path: Url = "/projects/{project}/quarantine"
  check("a first test is quarantined", refusal(api, "POST", path, `{"test":"first"}`) == "")
  refused = refusals_of(20_009, at => {
    refusal(api, "POST", path, json.object().put("test", "t{at}").finish())
  })

  check("20,000 are quarantined", refused == List<Text>.filled(10, "too_many_quarantined"))
  check("a reason can change", refusal(api, "POST", path, `{"test":"first","reason":"r"}`) == "")
  elsewhere = refusal(api, "POST", "/projects/{other}/quarantine", `{"test":"new"}`)
  check("another project has its own room", elsewhere == "")
  _ = refusal(api, "DELETE", "/projects/{project}/quarantine?test=first")
  check("a release makes room", refusal(api, "POST", path, `{"test":"new"}`) == "")
}

fn fill_open_tests(api: web.Client) {
  (project, other) = (new_project(api), new_project(api))
  path: Url = "/projects/{project}/runs"
  largest = suite(numbered_tests(20_000))
  for _ in 0..24 { _ = api.post_json<Made>(path, largest) }
  last = api.post_json<Made>(path, suite(numbered_tests(19_990))).id
  check(
    "a suite has to fit whole",
    refusal(api, "POST", path, suite(numbered_tests(11))) == "too_many_tests",
  )
  refused = refusals_of(20, _ => refusal(api, "POST", path, suite(numbered_tests(1))))
  check("500,000 tests are open", refused == List<Text>.filled(10, "too_many_tests"))
  elsewhere = refusal(api, "POST", "/projects/{other}/runs", suite(numbered_tests(1)))
  check("another project has its own room", elsewhere == "")
  _ = refusal(api, "POST", "/projects/{project}/runs/{last}/cancel")
  check("a run's end makes room", refusal(api, "POST", path, suite(numbered_tests(19_990))) == "")
}

fn overfill_suite(api: web.Client) {
  path: Url = "/projects/{new_project(api)}/runs"
  (too_many, smallest) = (suite(numbered_tests(20_001)), suite(numbered_tests(1)))
  check("a suite has at most 20,000 tests", send(api, "POST", path, too_many).status == 400)
  check("a body may have 16 MiB", send(api, "POST", path, smallest.pad_end(16 << 20)).status == 201)
  check("and no more", send(api, "POST", path, smallest.pad_end((16 << 20) + 1)).status == 413)
}

fn fill_runs(api: web.Client) {
  (project, other) = (new_project(api), new_project(api))
  path: Url = "/projects/{project}/runs"
  smallest = suite(numbered_tests(1))
  ended = api.post_json<Made>(path, smallest).id
  _ = refusal(api, "POST", "/projects/{project}/runs/{ended}/cancel")
  refused = refusals_of(100_009, _ => refusal(api, "POST", path, smallest))
  check("100,000 runs are kept, ended or not", refused == List<Text>.filled(10, "too_many_runs"))
  elsewhere = refusal(api, "POST", "/projects/{other}/runs", smallest)
  check("another project has its own room", elsewhere == "")
}

fn main() {
  server = start()
  api = sign_up()
  fill_quarantine(api)
  overfill_suite(api)
  fill_runs(api)
  fill_open_tests(api)
  _ = exec.stop(server, :kill, 0s)
}

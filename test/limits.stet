// Fills a project to each of its large limits, through the built server. Many callers race for the
// last places, and exactly as many as NOTES.md allows have to get one.
import exec
import json
import tasks
import web
import ./built { Made, new_project, sign_up, start }

const caller_count = 50

// Returns "" if the server accepts the request, or else the code of its 409.
fn refusal(api: web.Client, method: Str, path: Url, body: Str = `{}`) -> Text {
  :response(reply) =
    api.send(path, web.Request { method, body: :json(body) }) else panic("the server didn't reply")
  if reply.ok() { return "" }
  check("a refusal is a 409", reply.status == 409)
  reply.json().at("error").text()
}

fn check(what: Literal, holds: Bool) {
  if not holds { panic(what) }
}

fn suite(size: Size) -> Text {
  tests = List.filled_by(size, at => Map.of_pairs([("name", "t{at}")]))
  json.object().put("build", "b1").put("runners", 1).put("tests", tests).finish()
}

// Makes `count` calls from many tasks, and returns the codes of those that were refused.
fn refusals_of<E>(count: Size, call: concurrent fn(Int) -> Text fails E) -> List<Text> {
  by_caller = tasks.map_index(caller_count, caller => {
    var codes = List<Text>()
    for at in caller..count by caller_count { codes.push(call(at)) }
    codes
  })

  by_caller.flat_map(codes => codes.filter(code => not code.is_empty()))
}

fn fill_quarantine(api: web.Client) {
  (project, other) = (new_project(api), new_project(api))
  path: Url = "/projects/{project}/quarantine"
  check("a first test is quarantined", refusal(api, "POST", path, `{"test":"first"}`) == "")
  refused = refusals_of(20_009, at => {
    refusal(api, "POST", path, json.object().put("test", "t{at}").finish())
  })

  check("20,000 are quarantined", refused == List<Text>.filled(10, "too_many_quarantined"))
  check("a reason can change", refusal(api, "POST", path, `{"test":"first","reason":"r"}`) == "")
  elsewhere = refusal(api, "POST", "/projects/{other}/quarantine", `{"test":"new"}`)
  check("another project has its own room", elsewhere == "")
  _ = refusal(api, "DELETE", "/projects/{project}/quarantine?test=first")
  check("a release makes room", refusal(api, "POST", path, `{"test":"new"}`) == "")
}

fn fill_open_tests(api: web.Client) {
  (project, other) = (new_project(api), new_project(api))
  path: Url = "/projects/{project}/runs"
  largest = suite(20_000)
  for _ in 0..24 { _ = api.post_json<Made>(path, largest) }
  last = api.post_json<Made>(path, suite(19_990)).id
  check("a suite has to fit whole", refusal(api, "POST", path, suite(11)) == "too_many_tests")
  refused = refusals_of(20, _ => refusal(api, "POST", path, suite(1)))
  check("500,000 tests are open", refused == List<Text>.filled(10, "too_many_tests"))
  elsewhere = refusal(api, "POST", "/projects/{other}/runs", suite(1))
  check("another project has its own room", elsewhere == "")
  _ = refusal(api, "POST", "/projects/{project}/runs/{last}/cancel")
  check("a run's end makes room", refusal(api, "POST", path, suite(19_990)) == "")
}

fn overfill_suite(api: web.Client) {
  path: Url = "/projects/{new_project(api)}/runs"
  check("a suite has at most 20,000 tests", status_of(api, path, suite(20_001)) == 400)
  check("a body may have 16 MiB", status_of(api, path, suite(1).pad_end(16 << 20)) == 201)
  check("and no more", status_of(api, path, suite(1).pad_end((16 << 20) + 1)) == 413)
}

fn status_of(api: web.Client, path: Url, body: Str) -> Int {
  request = web.Request { method: "POST", body: :json(body) }
  :response(reply) = api.send(path, request) else panic("the server didn't reply")
  reply.status
}

fn fill_runs(api: web.Client) {
  (project, other) = (new_project(api), new_project(api))
  path: Url = "/projects/{project}/runs"
  smallest = suite(1)
  ended = api.post_json<Made>(path, smallest).id
  _ = refusal(api, "POST", "/projects/{project}/runs/{ended}/cancel")
  refused = refusals_of(100_009, _ => refusal(api, "POST", path, smallest))
  check("100,000 runs are kept, ended or not", refused == List<Text>.filled(10, "too_many_runs"))
  elsewhere = refusal(api, "POST", "/projects/{other}/runs", smallest)
  check("another project has its own room", elsewhere == "")
}

fn main() {
  server = start()
  api = sign_up()
  fill_quarantine(api)
  overfill_suite(api)
  fill_runs(api)
  fill_open_tests(api)
  _ = exec.stop(server, :kill, 0s)
}

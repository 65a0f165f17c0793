// Idle runners poll with a new idempotency key each time, as README.md tells them to. A thousand of
// them make this many calls in five minutes, all with their project's one key.
import exec
import json
import tasks
import web
import ./built { Made, new_project, numbered_tests, sign_up, start, suite, use_new_key }

const runner_count = 50
const polls_each = 2_020

fn poll(api: web.Client, path: Url, runner: Str, key: Str) {
  body = json.object().put("runner", runner).finish()
  request = web.Request { method: "POST", headers: [("idempotency-key", key)], body: :json(body) }
  _ = api.request(path, request)
}

fn main() {
  server = start()
  var api = sign_up()
  project = new_project(api)
  use_new_key(edit api, project)
  run = api.post_json<Made>("/projects/{project}/runs", suite(numbered_tests(1))).id
  _ = tasks.map_index(runner_count, runner => {
    for at in 0..polls_each {
      poll(api, "/projects/{project}/runs/{run}/bundles", "r{runner}", "{runner}-{at}")
    }
  })

  _ = exec.stop(server, :kill, 0s)
}

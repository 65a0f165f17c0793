// Submits runs until a server with little memory takes no more. Ending a run needs memory too, and
// is the only way to free any, so the runs that were accepted have to be able to end.
import exec
import tasks
import web
import ./built { Made, new_project, numbered_tests, send, sign_up, start, suite, use_new_key }

const caller_count = 3

// Returns the ids of the runs that were accepted.
fn submit_until_refused(api: web.Client, project: Str, body: Str) -> List<Text> {
  var ids = List<Text>()
  loop {
    reply = send(api, "POST", "/projects/{project}/runs", body)
    if reply.status == 507 { return ids }
    if not reply.ok() {
      panic("a run was neither accepted nor refused for want of room")
    }

    ids.push(reply.json().at("id").text())
  }
}

fn main() {
  server = start(env: [exec.Variable { name: "STET_MEMORY", value: "1G" }])
  api = sign_up()

  // One project's whole quota fits.
  largest = suite(numbered_tests(20_000, name_size: 500))
  small = suite(numbered_tests(500, name_size: 500))
  full = new_project(api)
  quota = List.filled_by(25, _ => api.post_json<Made>("/projects/{full}/runs", largest).id)

  projects = List.filled_by(caller_count, _ => new_project(api))
  accepted = tasks.map(projects, project => {
    submit_until_refused(api, project, largest) + submit_until_refused(api, project, small)
  })

  var runner = copy api
  use_new_key(edit runner, full)
  _ = runner.request("/projects/{full}/runs/{quota[0]}/bundles", web.Request {
    method: "POST",
    body: :json(`{"runner":"r1"}`),
  })

  _ = api.post_json<Made>("/projects/{full}/runs/{quota[0]}/cancel", `{}`)
  for at, project in projects {
    for run in accepted[at] {
      _ = api.post_json<Made>("/projects/{project}/runs/{run}/cancel", `{}`)
    }
  }

  // That has made room again.
  _ = api.post_json<Made>("/projects/{projects[0]}/runs", largest)
  _ = exec.stop(server, :kill, 0s)
}

// Tests of the whole server, which find each route by themselves.
import server/access_test { Customer }
import server/request_search
import server/scenarios { anonymous }
import server/two_worlds
import ./scenes { log_in, new_team, sign_up }

pub fn with_server(scene: fn()) { scenarios.run(main, scene) }
pub fn with_stopped_server(scene: fn()) { scenarios.run(main, autostart: false, scene) }

fn set_up_customer(name: Str) -> Customer {
  team = new_team(name)
  (session, developer) = (log_in(name), team.add("{name}-dev", "developer"))
  leaver = team.add("{name}-old", "maintainer")
  run = team.submit_body("""
    \{"build":"{name}-1","runners":1,"setups":\{"db":500},
     "tests":[\{"name":"{name} pays","setup":"db"},\{"name":"{name} ships"}]}
    """)

  _ = run.fetch("{name}-runner")
  _ = run.beat("{name}-runner")
  _ = run.send("{name}-runner", "{name} pays", "passed")
  _ = team.submit(["{name} pays"], build: "{name}-1").play("{name} pays", ["failed", "passed"])
  _ = team.submit(["{name} pays"], build: "{name}-2").cancel()
  team.quarantine("{name} pays")
  Customer {
    people: [team.maintainer, developer, team.key],
    refused: [
      (developer, "PUT DELETE /projects/:project/members/*"),
      (developer, "/projects/:project/keys/*"),
      (developer, "POST DELETE /projects/:project/quarantine"),
      (team.key, "POST DELETE /projects/:project/quarantine"),
      (team.key, "/projects/:project/members/*"),
      (team.key, "/projects/:project/keys/*"),
    ],
    leavers: [
      (session, session.new_request("POST", "/logout", "")),
      (leaver, team.maintainer.new_request("DELETE", "{team.path}/members/{name}-old", "")),
    ],
  }
}

test "each route keeps customers apart" with scenarios {
  set_time_limit(5m)

  // Accounts belong to no project, so a maintainer may add anyone to theirs.
  access_test.run(with_server, set_up_customer, [
    :shared_input("PUT /projects/:project/members/:name", "name"),
  ])
}

test "no sequence of requests breaks a rule" (seed: request_search.Seed) with scenarios {
  set_time_limit(5m)
  request_search.run(with_server, seed, set_up_customer)
}

// Bo's suite has the same build, test and runner as Ann's, so any row that they shared would show.
test "an outsider can't tell who is in another project, or what it has run" with scenarios {
  set_time_limit(5m)
  two_worlds.run(with_server, worlds => {
    (ann, bo) = (new_team("ann"), new_team("bo"))
    _ = sign_up("cy")  // It's no secret that an account exists.
    outsiders = [copy bo.maintainer, copy bo.key, anonymous()]
    _ = worlds.secretly(owner: ann.maintainer, outsiders, () => {
      expect ann.maintainer.put("{ann.path}/members/cy", `{"role":"developer"}`).status() == 204
      _ = ann.submit(["t"]).play("t", ["failed", "passed"])
      ann.quarantine("t")
      ann.submit(["t"]).fetch("r1")
    })

    _ = bo.submit(["t"]).play("t", ["failed", "failed", "failed"])
    for outsider in outsiders { _ = outsider.delete("{ann.path}/members/cy") }
  })
}

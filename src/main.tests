// Tests of the whole server, which find each route by themselves.
import server/access_test { Customer }
import server/request_search
import server/scenarios
import ./scenes { log_in, new_team }

pub fn with_server(scene: fn()) { scenarios.run(main, scene) }

fn set_up_customer(name: Str) -> Customer {
  team = new_team(name)
  (session, developer) = (log_in(name), team.add("{name}-dev", "developer"))
  leaver = team.add("{name}-old", "maintainer")
  run = team.submit_body("""
    \{"build":"{name}-1","runners":1,"setups":\{"db":500},
     "tests":[\{"name":"{name} pays","setup":"db"},\{"name":"{name} ships"}]}
    """)

  _ = run.fetch("{name}-runner")
  _ = run.beat("{name}-runner")
  _ = run.send("{name}-runner", "{name} pays", "passed")
  _ = team.submit(["{name} pays"], build: "{name}-1").play("{name} pays", ["failed", "passed"])
  _ = team.submit(["{name} pays"], build: "{name}-2").cancel()
  team.quarantine("{name} pays")
  Customer {
    people: [team.maintainer, developer, team.key],
    refused: [
      (developer, "PUT DELETE /projects/:project/members/*"),
      (developer, "/projects/:project/keys/*"),
      (developer, "POST DELETE /projects/:project/quarantine"),
      (team.key, "POST DELETE /projects/:project/quarantine"),
      (team.key, "/projects/:project/members/*"),
      (team.key, "/projects/:project/keys/*"),
    ],
    leavers: [
      (session, session.new_request("POST", "/logout", "")),
      (leaver, team.maintainer.new_request("DELETE", "{team.path}/members/{name}-old", "")),
    ],
  }
}

test "each route keeps customers apart" with scenarios {
  set_time_limit(5m)

  // Accounts belong to no project, so a maintainer may add anyone to theirs.
  access_test.run(with_server, set_up_customer, [
    :shared_input("PUT /projects/:project/members/:name", "name"),
  ])
}

test "no sequence of requests breaks a rule" (seed: request_search.Seed) with scenarios {
  set_time_limit(5m)
  request_search.run(with_server, seed, set_up_customer)
}

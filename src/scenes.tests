// Helpers for the tests that run the real server on a simulated network, disk and clock.
import json
import server/scenarios { TestClient, anonymous, as_user }

pub fn sign_up(name: Str) -> TestClient {
  as_user(name).with_login(anonymous().post("/join", "name={name}&password={name}+password", :form))
}

pub fn log_in(name: Str) -> TestClient {
  as_user(name)
    .with_login(anonymous().post("/login", "name={name}&password={name}+password", :form))
}

// A project, and a client for its first maintainer.
pub data Team { path: Text, maintainer: TestClient }

pub fn new_team(name: Str) -> Team {
  maintainer = sign_up(name)
  id = maintainer.post("/projects", json.object().put("name", "{name} shop").finish()).text_at("id")
  Team { path: "/projects/{id}", maintainer }
}

// Signs someone up, and gives them a role in the project.
pub fn Team.add(self, name: Str, role: Str) -> TestClient {
  client = sign_up(name)
  body = json.object().put("role", role).finish()
  expect @maintainer.put("{@path}/members/{name}", body).status() == 204
  client
}

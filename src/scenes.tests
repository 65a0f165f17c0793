// Helpers for the tests that run the real server on a simulated network, disk and clock.
import json
import server/scenarios { Reply, TestClient, anonymous, as_user }
import ./runs { Reason }

pub fn sign_up(name: Str) -> TestClient {
  as_user(name).with_login(anonymous().post("/join", "name={name}&password={name}+password", :form))
}

pub fn log_in(name: Str) -> TestClient {
  as_user(name)
    .with_login(anonymous().post("/login", "name={name}&password={name}+password", :form))
}

// A project, and clients for its first maintainer and for a key that they made.
pub data Team { path: Text, maintainer: TestClient, key: TestClient }

pub fn new_team(name: Str) -> Team {
  maintainer = sign_up(name)
  id = maintainer.post("/projects", json.object().put("name", "{name} shop").finish()).text_at("id")
  path = "/projects/{id}"
  Team { path, maintainer, key: new_key(maintainer, path) }
}

pub fn new_key(maker: TestClient, project_path: Str) -> TestClient {
  name = "{maker.name}-key"
  made = maker.post("{project_path}/keys", json.object().put("label", name).finish())
  as_user(name).with_header("authorization", "Bearer {made.text_at("key")}")
}

// Signs someone up, and gives them a role in the project.
pub fn Team.add(self, name: Str, role: Str) -> TestClient {
  client = sign_up(name)
  body = json.object().put("role", role).finish()
  expect @maintainer.put("{@path}/members/{name}", body).status() == 204
  client
}

// The body of a submission whose tests have no setups.
pub fn suite(names: [Str], runners: Int = 1, build: Str = "b1") -> Text {
  tests = names.map(name => Map.of_pairs([("name", name)]))
  json.object().put("build", build).put("runners", runners).put("tests", tests).finish()
}

// Adds `stop_after` to a submission. Its value may be any JSON.
pub fn with_stop_after(body: Str, value: Str) -> Text {
  body.trim_suffix("}") + `,"stop_after":` + value + "}"
}

// A run, and the key that its runners use.
pub data Started { path: Text, key: TestClient }

pub fn Team.submit(self, names: [Str], runners: Int = 1, build: Str = "b1") -> Started {
  @submit_body(suite(names, runners, build))
}

pub fn Team.submit_stopping(self, names: [Str], stop_after: Int, runners: Int = 1) -> Started {
  @submit_body(with_stop_after(suite(names, runners), "{stop_after}"))
}

pub fn Team.submit_body(self, body: Str) -> Started {
  Started { path: "{@path}/runs/{@key.post("{@path}/runs", body).text_at("id")}", key: @key }
}

pub fn Started.fetch(self, runner: Str) -> Reply {
  @key.post("{@path}/bundles", json.object().put("runner", runner).finish())
}

pub fn Started.beat(self, runner: Str) -> Reply {
  @key.post("{@path}/heartbeats", json.object().put("runner", runner).finish())
}

pub fn Started.send(
  self,
  runner: Str,
  test: Str,
  outcome: Str,
  attempt: Int = 1,
  ms: Int = 1_000,
  message: Str? = none,
) -> Reply {
  var turn = json.object().put("runner", runner).put("test", test).put("attempt", attempt)
  if message is some(text) { turn = turn.put("message", text) }
  @key.post("{@path}/results", turn.put("outcome", outcome).put("ms", ms).finish())
}

// Sends a result, and returns the next test and its attempt, as in "a 2", or else "null".
pub fn Started.next_after(self, runner: Str, test: Str, outcome: Str, attempt: Int = 1) -> Text {
  reply = @send(runner, test, outcome, attempt)
  if reply.json_at("next") == "null" { return "null" }
  "{reply.text_at("next.test")} {reply.int_at("next.attempt")}"
}

// The names of the tests in one of a reply's lists.
pub fn names_in(reply: Reply, list: Str) -> List<Text> {
  List.filled_by(reply.int_at("{list}.size"), at => reply.text_at("{list}.{at}.test"))
}

pub fn Started.report(self) -> Reply { @key.get("{@path}/report") }
pub fn Started.cancel(self) -> Reply { @key.post("{@path}/cancel", "") }
pub fn Started.failures(self, query: Str = "") -> Reply { @key.get("{@path}/failures{query}") }

// The run has ended for this reason, and its ending and its report agree on whether it passed.
pub fn Started.check_ending(self, reason: Reason, suite_passed: Bool) {
  shown = @key.get(@path)
  expect shown.text_at("ending.reason") == reason.name
  expect shown.json_at("ending.suite_passed") == "{suite_passed}"
  expect @report().json_at("suite_passed") == "{suite_passed}"
}

// Each of the run's failures and its status, as in "a retrying".
pub fn Started.statuses(self) -> List<Text> {
  reply = @failures()
  List.filled_by(reply.int_at("items.size"), at => {
    "{reply.text_at("items.{at}.test")} {reply.text_at("items.{at}.status")}"
  })
}

pub const always_fails: List<Str> = ["failed", "failed", "failed"]

// Has one runner give the run's only test these outcomes in turn, and returns the report.
pub fn Started.play(self, test: Str, outcomes: [Str]) -> Reply {
  for at, outcome in outcomes {
    _ = @fetch("r1")
    expect @send("r1", test, outcome, attempt: at + 1).status() == 200
  }

  @report()
}

pub fn Team.quarantine(self, test: Str) {
  body = json.object().put("test", test).finish()
  expect @maintainer.post("{@path}/quarantine", body).status() == 204
}

pub fn Team.release(self, test: Str) {
  expect @maintainer.delete("{@path}/quarantine?test={test}").status() == 204
}

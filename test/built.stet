// Helpers for the scripts that run the built server. PROGRAM is its path, and URL is its address.
import exec
import json { Json }
import settings
import web

data Joined is Json { token: Text }
data MadeKey is Json { key: Text }
pub data Made { id: Text }
pub Made is Json

// What a runner is told, and what it sends.
pub data Turn { test: Text, attempt: Int }
pub data Bundle { action: Text, tests: List<Turn> }
pub data Next { next: Turn? }

pub data Result {
  runner: Text,
  test: Text,
  attempt: Int,
  outcome: Text = "failed",
  ms: Int = 5,
  message: Text? = none,
}

pub Bundle is Json
pub Next is Json
pub Result is Json

pub data Listed { name: Text, setup: Text? = none }

data Submission is Json {
  build: Text,
  runners: Int,
  setups: Map<Text, Int>,
  tests: List<Listed>,
  stop_after: Int?,
}

// Starts the server, and waits until it says that it's ready.
pub fn start(take env: List<exec.Variable> = []) -> exec.Child {
  program = settings.program("PROGRAM") else panic("PROGRAM isn't set")
  options = exec.Start { output: :pipe, error: :discard, env, overrides: exec.any_environment() }
  :started(server) = exec.start(program, options) else panic("the server didn't start")
  if Exec.stream(server, :output)?.next() is none { panic("the server didn't start") }
  server
}

pub fn server_url() -> Url { settings.url("URL") else panic("URL isn't set") }

// Returns a client that's signed in to a new account.
pub fn sign_up() -> web.Client {
  url = server_url()
  var api = web.Client { site: web.site(url), timeout: 60s }
  token = api.post_json<Joined>("/join", `{"name":"ann","password":"a long password"}`).token
  api.auth = web.bearer_from_secret(token, url)
  api
}

pub fn new_project(api: web.Client) -> Text {
  api.post_json<Made>("/projects", `{"name":"shop"}`).id
}

// Makes a key for the project, and signs the client in with that instead.
pub fn use_new_key(edit api: web.Client, project: Str) {
  key = api.post_json<MadeKey>("/projects/{project}/keys", `{"label":"ci"}`).key
  api.auth = web.bearer_from_secret(key, server_url())
}

// The tests t00000, t00001 and so on, whose names are in order. Each name is padded to `name_size`
// bytes.
pub fn numbered_tests(count: Size, name_size: Size = 0) -> List<Listed> {
  List.filled_by(count, at => Listed { name: "t{at.zero_pad(5)}".pad_end(name_size, 'x') })
}

// The body of a submission. Each setup that its tests use takes two seconds.
pub fn suite(
  tests: [Listed],
  runners: Int = 1,
  stop_after: Int? = none,
  build: Str = "b1",
) -> Text {
  setups = Map.of(tests.filter_map(test => test.setup), setup => (copy setup, 2_000))
  json.encode(Submission { build, runners, setups, tests, stop_after })
}

// Returns the server's reply, whatever its status.
pub fn send(api: web.Client, method: Str, path: Url, body: Str) -> web.Response {
  :response(reply) =
    api.send(path, web.Request { method, body: :json(body) }) else panic("the server didn't reply")
  reply
}

pub fn fetch(api: web.Client, project: Str, run: Str, runner: Str) -> Bundle {
  body = json.object().put("runner", runner).finish()
  api.post_json<Bundle>("/projects/{project}/runs/{run}/bundles", body)
}

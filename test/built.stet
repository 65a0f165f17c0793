// Helpers for the scripts that run the built server. PROGRAM is its path, and URL is its address.
import exec
import json { Json }
import settings
import web

data Joined is Json { token: Text }
data MadeKey is Json { key: Text }
pub data Made { id: Text }
pub Made is Json

// Starts the server, and waits until it says that it's ready.
pub fn start(take env: List<exec.Variable> = []) -> exec.Child {
  program = settings.program("PROGRAM") else panic("PROGRAM isn't set")
  options = exec.Start { output: :pipe, error: :discard, env, overrides: exec.any_environment() }
  :started(server) = exec.start(program, options) else panic("the server didn't start")
  if Exec.stream(server, :output)?.next() is none { panic("the server didn't start") }
  server
}

pub fn server_url() -> Url { settings.url("URL") else panic("URL isn't set") }

// Returns a client that's signed in to a new account.
pub fn sign_up() -> web.Client {
  url = server_url()
  var api = web.Client { site: web.site(url), timeout: 60s }
  token = api.post_json<Joined>("/join", `{"name":"ann","password":"a long password"}`).token
  api.auth = web.bearer_from_secret(token, url)
  api
}

pub fn new_project(api: web.Client) -> Text {
  api.post_json<Made>("/projects", `{"name":"shop"}`).id
}

// Makes a key for the project, and signs the client in with that instead.
pub fn use_new_key(edit api: web.Client, project: Str) {
  key = api.post_json<MadeKey>("/projects/{project}/keys", `{"label":"ci"}`).key
  api.auth = web.bearer_from_secret(key, server_url())
}

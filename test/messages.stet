// One project leaves many runs open, and sends them more messages than the server has memory for.
// Each result has to count, and another project's run has to go on.
import exec
import json { Json }
import tasks
import web
import ./built {
  Made, Next, Result, fetch, new_project, numbered_tests, sign_up, start, suite, use_new_key,
}

const caller_count = 20

data Attempt { message: Text? }
data Failure { attempts: List<Attempt> }
data Failures is Json { items: List<Failure> }

// A project, and a client that's signed in with its key.
data Team { api: web.Client, project: Text }

fn new_team(maintainer: web.Client) -> Team {
  var team = Team { api: maintainer, project: new_project(maintainer) }
  use_new_key(edit team.api, copy team.project)
  team
}

fn Team.submit(self, size: Size) -> Text {
  @api.post_json<Made>("/projects/{@project}/runs", suite(numbered_tests(size))).id
}

fn message_for(run: Str, at: Int) -> Text { "{run} {at} ".pad_end(2_000, 'x') }

// Fetches the run, and fails its first `count` tests. Any refusal fails the script.
fn Team.send_failures(self, run: Str, count: Size) {
  var turn = fetch(@api, @project, run, "r1").tests[0]
  for at in 0..count {
    sent = Result {
      runner: "r1",
      test: turn.test,
      attempt: turn.attempt,
      message: message_for(run, at),
    }

    reply = @api.post_json<Next>("/projects/{@project}/runs/{run}/results", json.encode(sent))
    turn = reply.next else panic("the bundle has another test")
  }
}

// What each of the run's failures shows.
fn Team.messages(self, run: Str) -> List<Text?> {
  page = @api.get_json<Failures>("/projects/{@project}/runs/{run}/failures?limit=1000")
  page.items.map(failure => failure.attempts[0].message)
}

fn all_messages(run: Str, count: Size) -> List<Text?> {
  List<Text?>.filled_by(count, at => message_for(run, at))
}

pub fn flood(memory: Str, run_count: Size) {
  server = start(env: [exec.Variable { name: "STET_MEMORY", value: memory }])
  maintainer = sign_up()
  (quiet, noisy) = (new_team(maintainer), new_team(maintainer))
  small = quiet.submit(3)
  runs = List.filled_by(run_count, _ => noisy.submit(1_001))
  noisy.send_failures(runs[0], 1_000)  // This goes alone, so that there's room for its messages.
  _ = tasks.map_index(caller_count, caller => {
    for at in 1 + caller..run_count by caller_count { noisy.send_failures(runs[at], 1_000) }
  })

  quiet.send_failures(small, 2)
  if noisy.messages(runs[0]) != all_messages(runs[0], 1_000) { panic("a kept message has gone") }
  if noisy.messages(runs[run_count - 1]).size != 1_000 { panic("a result didn't count") }

  // Messages are kept again once there's room.
  for run in runs {
    _ = noisy.api.post_json<Made>("/projects/{noisy.project}/runs/{run}/cancel", `{}`)
  }

  later = quiet.submit(3)
  quiet.send_failures(later, 2)
  if quiet.messages(later) != all_messages(later, 2) { panic("a message was dropped needlessly") }
  _ = exec.stop(server, :kill, 0s)
}

fn main() { flood(memory: "128M", run_count: 56) }

// The routes that a runner calls, with a project's key.
import error
import json { Json }
import server/http { Request, Response, SignedIn }
import server/saved_state { Tx }
import server/verbs { Verbs }
import ./access
import ./attempts { Attempt, Outcome }
import ./dispatch { Call }
import ./entries { Entry, Turn }
import ./memory
import ./messages
import ./names { RunnerName, TestName }
import ./plan { Millis }
import ./run_routes
import ./runs
import ./state { State, database }

pub fn add_routes(edit router: http.Router<Text>) {
  options = http.Options { ..run_routes.whole_suite, caller_kinds: ["team_key"] }
  router.with(options, group => {
    group.write("POST /projects/:project/runs/:run/bundles", fetch)
    group.write("POST /projects/:project/runs/:run/results", record)
    group.write("POST /projects/:project/runs/:run/heartbeats", keep_alive)
  })
}

fn admit(
  state: State,
  tx: Tx,
  caller: SignedIn<Text>,
  project: Str,
  run: Str,
  runner: RunnerName,
) -> Call {
  key = access.admit(state, tx, caller, project, :run_tests).key(run)
  Call { run: key, runner, now: tx.now }
}

// Makes a runner's change. A repeat of an idempotency key skips that, but still shows that the
// runner is there.
inline fn answer(
  caller: SignedIn<Text>,
  request: Request,
  project: Str,
  run: Str,
  runner: RunnerName,
  act: fn(edit State, Call) -> Response fails error.Error,
) -> Response {
  response = database.write(request, caller, (state, tx) => {
    call = admit(state, tx, caller, project, run, runner)
    act(edit state, call)
  })

  if response.is_repeat {
    database.change(caller, (state, tx) => {
      call = admit(state, tx, caller, project, run, runner)
      dispatch.renew_lease(edit state, call)
    })
  }

  response
}

data TestView { test: Text, attempt: Int, setup: Text?, expected_ms: Int }
TestView is Json { writes_null = true }

fn TestView.of(entry: Entry) -> TestView {
  Turn { test, attempt } = entry.turn()
  TestView { test, attempt, setup: entry.test.setup?.name, expected_ms: entry.test.ms }
}

data Caller is Json { runner: RunnerName }

type Instruction = run | wait | done
data Bundle is Json { action: Instruction, tests: List<TestView> = [] }

fn fetch(
  caller: SignedIn<Text>,
  request: Request,
  project: Str,
  run: Str,
  who: Caller,
) -> Response {
  answer(caller, request, project, run, who.runner, (state, call) => {
    tests = dispatch.fetch(edit state, call).map(TestView.of)
    action: Instruction = if not tests.is_empty() {
      :run
    } else if runs.find(state, call.run).ending is none {
      :wait
    } else {
      :done
    }

    http.json_of(200, Bundle { action, tests })
  })
}

// Only the server can say that an attempt was lost.
table Reported | saved: Outcome {
  passed       | :passed
  failed       | :failed
  skipped      | :skipped
}

data Result is Json {
  runner: RunnerName,
  test: TestName,
  attempt: Int,
  outcome: Reported,
  ms: Millis,
  message: json.RawJson? = none,
}

// A runner that shortens its output may cut an emoji in half. A field of type Text would refuse the
// whole result for that.
fn Result.message_text(self) -> Text {
  raw = @message else return ""
  text = raw.decode<Text?>() catch _ { fail error.bad_request("message: must be text") }
  text else ""
}

data Next { next: TestView? }
Next is Json { writes_null = true }

fn record(
  caller: SignedIn<Text>,
  request: Request,
  project: Str,
  run: Str,
  sent: Result,
) -> Response {
  turn = Turn { test: sent.test, attempt: sent.attempt }
  (outcome, text) = (sent.outcome.saved, sent.message_text())
  has_memory = memory.has_room_for_new_run()
  answer(caller, request, project, run, sent.runner, (state, call) => {
    message = messages.to_keep(state, call.run, outcome, text, has_memory)
    attempt = Attempt { runner: sent.runner, outcome, ms: sent.ms, message }
    next = dispatch.record(edit state, call, turn, attempt)
    http.json_of(200, Next { next: next.map(TestView.of) })
  })
}

fn keep_alive(
  caller: SignedIn<Text>,
  request: Request,
  project: Str,
  run: Str,
  who: Caller,
) -> Response {
  answer(caller, request, project, run, who.runner, (state, call) => {
    dispatch.keep_alive(edit state, call)
    http.empty(204)
  })
}

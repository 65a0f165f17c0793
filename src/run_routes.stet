// The routes by which a developer submits a suite and follows its run.
import error
import json { Json }
import server/http { Created, Reply, Request, Response, SignedIn }
import server/verbs { Verbs }
import ./access
import ./endings
import ./entries
import ./failures { Failure }
import ./history
import ./memory
import ./paging { Listing, Wanted, listing }
import ./report { Report }
import ./runs { Draft, Ending, RunKey }
import ./state { State, database }
import ./submission { Submission }

// The options of a route that may handle all of a run's tests at once.
pub const whole_suite = http.Options { cpu: 5s }

pub fn add_routes(edit router: http.Router<Text>) {
  router.with(access.people_and_keys, group => {
    group.read("GET /projects/:project/runs", list)
    group.read("GET /projects/:project/runs/:run", show)
    group.with(whole_suite, large => {
      large.read("GET /projects/:project/runs/:run/report", show_report)
      large.read("GET /projects/:project/runs/:run/failures", list_failures)
      large.write("POST /projects/:project/runs/:run/cancel", cancel)
      large.with(http.Options { max_body: 16 << 20 }, upload => {
        upload.write("POST /projects/:project/runs", submit)
      })
    })
  })
}

data RunView {
  id: Text,
  build: Text,
  submitted_at: Moment,
  tests: Int,
  unfinished: Int,
  stop_after: Int?,
  ending: Ending?,
}

RunView is Json { writes_null = true }

fn view(state: State, key: RunKey) -> RunView {
  run = runs.find(state, key)
  RunView {
    id: key.1,
    build: run.build,
    submitted_at: run.submitted_at,
    tests: run.test_count,
    unfinished: entries.unsettled_count(state, key),
    stop_after: run.stop_after,
    ending: run.ending,
  }
}

fn submit(
  caller: SignedIn<Text>,
  request: Request,
  project: Str,
  submission: Submission,
) -> Response {
  // Planning takes a while, so it's done before the change, which other writers wait for.
  viewer = access.admit_reader(caller, project, :submit)
  draft = database.read(request, state => {
    timings = history.timings(state, viewer.project, submission.tests.map(listed => listed.name))
    Draft(submission.build, submission.runners, submission.to_tests(timings), submission.stop_after)
  })

  has_room = memory.has_room_for_new_run()
  database.write(request, caller, (state, tx) => {
    key = access.admit(state, tx, caller, project, :submit).key(tx.new_id())

    // The refusal is in the change, so that a repeat of an accepted run still gets its reply.
    if not has_room {
      fail error.new(507, "open runs have half of the memory", code: "memory")
    }

    runs.begin(edit state, key, draft, tx.now)
    Created(view(state, key)).respond()
  })
}

fn show(caller: SignedIn<Text>, request: Request, project: Str, run: Str) -> RunView {
  key = access.admit_reader(caller, project).key(run)
  database.read(request, state => view(state, key))
}

// The newest run is first.
fn list(
  caller: SignedIn<Text>,
  request: Request,
  project: Str,
  wanted: Wanted,
) -> Listing<RunView> {
  viewer = access.admit_reader(caller, project)
  database.read(request, state => {
    rows = state.runs.all().under(viewer.project).reversed()
    listing(rows.page(wanted.from, wanted.limit, (key, _) => view(state, key)))
  })
}

// Ends the run now. Its report lists the tests that have no result as not run.
fn cancel(caller: SignedIn<Text>, request: Request, project: Str, run: Str) -> Response {
  database.write(request, caller, (state, tx) => {
    key = access.admit(state, tx, caller, project, :submit).key(run)
    tx.allow_when_full()
    endings.finish(edit state, key, :canceled, tx.now)
    http.json_of(200, view(state, key))
  })
}

fn show_report(caller: SignedIn<Text>, request: Request, project: Str, run: Str) -> Report {
  key = access.admit_reader(caller, project).key(run)
  database.read(request, state => {
    _ = runs.find(state, key)
    state.reports.get(key) else fail error.conflict("The run isn't over yet.", code: "run_open")
  })
}

fn list_failures(
  caller: SignedIn<Text>,
  request: Request,
  project: Str,
  run: Str,
  wanted: Wanted,
) -> Listing<Failure> {
  key = access.admit_reader(caller, project).key(run)
  database.read(request, state => {
    paging.by_name(failures.of_run(state, key), run, wanted, failure => failure.test)
  })
}

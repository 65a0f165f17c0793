// The routes by which a developer submits a suite and follows its run.
import json { Json }
import server/http { Created, Reply, Request, Response, SignedIn }
import server/verbs { Verbs }
import ./access
import ./paging { Listing, Wanted, listing }
import ./runs { Draft, RunKey }
import ./state { State, database }
import ./submission { Submission }

// The options of a route that may handle all of a run's tests at once.
pub const whole_suite = http.Options { cpu: 5s }

pub fn add_routes(edit router: http.Router<Text>) {
  router.with(access.people_and_keys, group => {
    group.read("GET /projects/:project/runs", list)
    group.read("GET /projects/:project/runs/:run", show)
    group.with(http.Options { ..whole_suite, max_body: 16 << 20 }, large => {
      large.write("POST /projects/:project/runs", submit)
    })
  })
}

data RunView is Json { id: Text, build: Text, submitted_at: Moment, tests: Int, unfinished: Int }

fn view(state: State, key: RunKey) -> RunView {
  run = runs.find(state, key)
  RunView {
    id: key.1,
    build: run.build,
    submitted_at: run.submitted_at,
    tests: run.test_count,
    unfinished: runs.unsettled_count(state, key),
  }
}

fn submit(
  caller: SignedIn<Text>,
  request: Request,
  project: Str,
  submission: Submission,
) -> Response {
  // Planning takes a while, so it's done before the change, which other writers wait for.
  _ = access.admit_reader(caller, project, :submit)
  draft = request.compute(() => Draft(submission.build, submission.runners, submission.to_tests()))
  database.write(request, caller, (state, tx) => {
    key = access.admit(state, tx.members, caller, project, :submit).key(tx.new_id())
    runs.begin(edit state, key, draft, tx.now)
    Created(view(state, key)).respond()
  })
}

fn show(caller: SignedIn<Text>, request: Request, project: Str, run: Str) -> RunView {
  key = access.admit_reader(caller, project).key(run)
  database.read(request, state => view(state, key))
}

// The newest run is first.
fn list(
  caller: SignedIn<Text>,
  request: Request,
  project: Str,
  wanted: Wanted,
) -> Listing<RunView> {
  viewer = access.admit_reader(caller, project)
  database.read(request, state => {
    rows = state.runs.all().under(viewer.project).reversed()
    listing(rows.page(wanted.from, wanted.limit, (key, _) => view(state, key)))
  })
}

// The routes about a project's unreliable tests.
import error
import json { Json }
import server/http { Request, Response, SignedIn }
import server/verbs { Verbs }
import ./access
import ./names { Note, TestName }
import ./paging { Listing, Wanted, listing }
import ./state { Quarantined, database }

const max_quarantined_per_project = 20_000

pub fn add_routes(edit router: http.Router<Text>) {
  router.write("POST /projects/:project/quarantine", quarantine)
  router.write("DELETE /projects/:project/quarantine", release)
  router.with(access.people_and_keys, group => {
    group.read("GET /projects/:project/quarantine", list_quarantined)
    group.read("GET /projects/:project/flaky", list_flaky)
  })
}

data FlakyView is Json { test: Text, builds: Int, last_build: Text, last_at: Moment }

fn list_flaky(
  caller: SignedIn<Text>,
  request: Request,
  project: Str,
  wanted: Wanted,
) -> Listing<FlakyView> {
  viewer = access.admit_reader(caller, project)
  database.read(request, state => {
    rows = state.flaky.all().under(viewer.project)
    listing(rows.page(wanted.from, wanted.limit, ((_, test), row) => {
      FlakyView { test, builds: row.builds, last_build: row.last_build, last_at: row.last_at }
    }))
  })
}

data NewQuarantine is Json { test: TestName, reason: Note = "" }

// The test needn't have been submitted yet. Sending it again only changes the reason.
fn quarantine(
  caller: SignedIn<Text>,
  request: Request,
  project: Str,
  new: NewQuarantine,
) -> Response {
  database.write(request, caller, (state, tx) => {
    viewer = access.admit(state, tx, caller, project, :manage)
    since = state.quarantine.get((viewer.project, new.test))?.since else tx.now
    state.quarantine.put((viewer.project, new.test), Quarantined { reason: new.reason, since })
    state.shortlists.mark_stale(viewer.project)
    if state.quarantine.count_under(viewer.project) > max_quarantined_per_project {
      fail error.conflict("Too many tests are quarantined.", code: "too_many_quarantined")
    }

    http.empty(204)
  })
}

// The name is in the query, since a path can't hold every name, such as "..".
data Named is http.Query { test: TestName }

fn release(caller: SignedIn<Text>, request: Request, project: Str, named: Named) -> Response {
  database.write(request, caller, (state, tx) => {
    viewer = access.admit(state, tx, caller, project, :manage)
    if not state.quarantine.has((viewer.project, named.test)) { fail error.not_found() }
    state.quarantine.remove((viewer.project, named.test))
    state.shortlists.mark_stale(viewer.project)
    http.empty(204)
  })
}

data QuarantineView is Json { test: Text, reason: Text, since: Moment }

fn list_quarantined(
  caller: SignedIn<Text>,
  request: Request,
  project: Str,
  wanted: Wanted,
) -> Listing<QuarantineView> {
  viewer = access.admit_reader(caller, project)
  database.read(request, state => {
    rows = state.quarantine.all().under(viewer.project)
    listing(rows.page(wanted.from, wanted.limit, ((_, test), row) => {
      QuarantineView { test, reason: row.reason, since: row.since }
    }))
  })
}

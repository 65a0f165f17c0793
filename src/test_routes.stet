// The routes about a project's unreliable tests.
import json { Json }
import server/http { Request, SignedIn }
import server/verbs { Verbs }
import ./access
import ./paging { Listing, Wanted, listing }
import ./state { database }

pub fn add_routes(edit router: http.Router<Text>) {
  router.with(access.people_and_keys, group => {
    group.read("GET /projects/:project/flaky", list_flaky)
  })
}

data FlakyView is Json { test: Text, builds: Int, last_build: Text, last_at: Moment }

fn list_flaky(
  caller: SignedIn<Text>,
  request: Request,
  project: Str,
  wanted: Wanted,
) -> Listing<FlakyView> {
  viewer = access.admit_reader(caller, project)
  database.read(request, state => {
    rows = state.flaky.all().under(viewer.project)
    listing(rows.page(wanted.from, wanted.limit, ((_, test), row) => {
      FlakyView { test, builds: row.builds, last_build: row.last_build, last_at: row.last_at }
    }))
  })
}

// The routes for a project's keys, which its runners and build scripts sign in with.
import json { Json }
import server/account
import server/api_keys
import server/http { Request, Response, SignedIn }
import server/members
import server/saved_state { Tx }
import server/verbs { Verbs }
import ./access { Viewer }
import ./names { Label }
import ./state { database }

pub fn add_routes(edit router: http.Router<Text>) {
  router.with(members.slow, group => group.write("POST /projects/:project/keys", create))
  router.read("GET /projects/:project/keys", list)
  router.write("DELETE /projects/:project/keys/:id", revoke)
}

// A key outlasts the session that makes it, so a session over ten minutes old needs the password.
data NewKey is Json { label: Label, password: account.Password? = none }

fn create(caller: SignedIn<Text>, request: Request, project: Str, new: NewKey) -> Response {
  // Without this early check, an outsider could tell from a 409 that the project has many keys.
  viewer = access.admit_reader(caller, project, :manage)
  api_keys.create(
    request,
    caller,
    new.password,
    new.label,
    database,
    password_grace: 10m,
    (state, tx, key) => {
      _ = access.admit(state, tx, caller, viewer.project, :manage)
      http.json_of(201, KeyView.of(key))
    },
    rights: :team(viewer.project),
  )
}

data KeyView is Json { id: Text, label: Text, created_at: Moment }
data KeyList is Json { items: List<KeyView> }

fn KeyView.of(key: api_keys.Key) -> KeyView {
  KeyView { id: key.id, label: key.label, created_at: key.created_at }
}

fn list(caller: SignedIn<Text>, project: Str) -> KeyList {
  viewer = access.admit_reader(caller, project, :manage)
  KeyList { items: api_keys.list(database.members(), :team(viewer.project)).map(KeyView.of) }
}

fn revoke(caller: SignedIn<Text>, request: Request, project: Str, id: Str) -> Response {
  database.write(request, caller, (state, tx) => {
    viewer = access.admit(state, tx, caller, project, :manage)
    api_keys.revoke(edit tx, :team(viewer.project), id)
    http.empty(204)
  })
}

// Whoever made a key has seen it, so it has to end when they stop being a maintainer.
pub fn revoke_made_by(edit tx: Tx, viewer: Viewer, member: Str) {
  for key in api_keys.list(tx.members, :team(viewer.project)) {
    if key.creator is some(creator) and creator == member {
      api_keys.revoke(edit tx, :team(viewer.project), key.id)
    }
  }
}

// The routes for projects. A project is one team's suite, with its own people and history.
import error
import json { Json }
import server/http { Created, Reply, Request, Response, SignedIn }
import server/members { Member }
import server/saved_state { Tx }
import server/verbs { Verbs }
import ./access
import ./keys
import ./names { Label }
import ./paging { Listing, Wanted, listing }
import ./state { Project, Role, database }

const max_projects_per_creator = 100

pub fn add_routes(edit router: http.Router<Text>) {
  router.write("POST /projects", create)
  router.read("GET /projects", list)
  router.with(access.people_and_keys, group => group.read("GET /projects/:project", show))
  router.read("GET /projects/:project/members", list_members)
  router.write("PUT /projects/:project/members/:name", set_role)
  router.write("DELETE /projects/:project/members/:name", remove_member)
}

data NewProject is Json { name: Label }
data ProjectView is Json { id: Text, name: Text, role: Role }

fn create(caller: SignedIn<Text>, request: Request, new: NewProject) -> Response {
  database.write(request, caller, (state, tx) => {
    if state.projects.count_by(it => it.creator, tx.user_id) >= max_projects_per_creator {
      fail error.conflict("You've created too many projects.", code: "too_many_projects")
    }

    id = tx.new_id()
    state.projects.insert(id, Project { name: new.name, creator: tx.user_id })
    state.roles.insert((id, tx.user_id), :maintainer)
    Created(ProjectView { id, name: new.name, role: :maintainer }).respond()
  })
}

fn list(caller: SignedIn<Text>, request: Request, wanted: Wanted) -> Listing<ProjectView> {
  database.read(request, state => {
    rows = state.roles.all_with_key(it => it.member, caller.id)
    listing(rows.page(wanted.from, wanted.limit, ((id, _), role) => {
      project = state.projects.get(id) else panic("a project is never removed")
      ProjectView { id, name: project.name, role }
    }))
  })
}

data ProjectName is Json { id: Text, name: Text }

fn show(caller: SignedIn<Text>, project: Str) -> ProjectName {
  viewer = access.admit_reader(caller, project)
  row = database.state().projects.get(viewer.project) else panic("a project is never removed")
  ProjectName { id: viewer.project, name: row.name }
}

data MemberView is Json { name: Text, role: Role }

fn list_members(
  caller: SignedIn<Text>,
  request: Request,
  project: Str,
  wanted: Wanted,
) -> Listing<MemberView> {
  viewer = access.admit_reader(caller, project)

  // The state is read first, so that each of its members already has an account.
  page = database.read(request, state => {
    rows = state.roles.all().under(viewer.project)
    rows.page(wanted.from, wanted.limit, ((_, id), role) => (copy id, role))
  })

  accounts = database.members()
  items = page.items.map(((id, role)) => {
    account = accounts.get(id) else panic("an account is never removed")
    MemberView { name: account.name, role }
  })

  Listing { items, next: page.next }
}

// No address is ever confirmed here, so `by_name` would miss every name that looks like one.
fn account_named(tx: Tx, name: Str) -> Member { error.found(tx.members.any_by_name(name)) }

data NewRole is Json { role: Role }

fn set_role(
  caller: SignedIn<Text>,
  request: Request,
  project: Str,
  name: Str,
  new: NewRole,
) -> Response {
  database.write(request, caller, (state, tx) => {
    viewer = access.admit(state, tx, caller, project, :manage)
    member = account_named(tx, name)
    state.roles.put((viewer.project, member.id), new.role)
    if new.role is not :maintainer { keys.revoke_made_by(edit tx, viewer, member.id) }
    http.empty(204)
  })
}

fn remove_member(caller: SignedIn<Text>, request: Request, project: Str, name: Str) -> Response {
  database.write(request, caller, (state, tx) => {
    viewer = access.admit(state, tx, caller, project, :manage)
    member = account_named(tx, name)
    if not state.roles.has((viewer.project, member.id)) { fail error.not_found() }
    state.roles.remove((viewer.project, member.id))
    keys.revoke_made_by(edit tx, viewer, member.id)
    tx.withhold_stored_responses(member.id)
    http.empty(204)
  })
}

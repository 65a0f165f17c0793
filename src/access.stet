// Who may do what. Handlers get their project from a Viewer, and don't test the caller themselves.
import error
import server/http { SignedIn }
import ./state { Role, State }

pub type Action = see | manage

table may(role: Role, action: Action) -> Bool {
  :maintainer | _       => true
  :developer  | :see    => true
  :developer  | :manage => false
}

// A caller who has been let into a project. Only this module can make one.
pub check Viewer { pub readonly project: Text }

// Someone outside the project gets 404, as if it didn't exist.
pub fn admit(state: State, caller: SignedIn<Text>, project: Str, action: Action) -> Viewer {
  claim if succeeds {
    result.project == project and state.roles.has((project, caller.id))
  }

  claim if succeeds and action is :manage { state.is_maintainer(project, caller.id) }

  role = error.found(state.roles.get((project, caller.id)))
  if not may(role, action) {
    fail error.forbidden("Your role can't do that.", code: "not_allowed")
  }

  Viewer { project }
}

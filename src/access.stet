// Who may do what. Handlers get their project from a Viewer, and don't test the caller themselves.
import error
import server/api_keys
import server/http { SignedIn }
import server/members { Members }
import ./state { State, database }

// The options of a route that a project's key may call, as well as a person.
pub const people_and_keys = http.Options { caller_kinds: ["_", "team_key"] }

pub type Action = see | submit | run_tests | manage

type Standing = maintainer | developer | key

table may(standing: Standing, action: Action) -> Bool {
  :maintainer | :see or :submit or :manage    => true
  :developer  | :see or :submit               => true
  :key        | :see or :submit or :run_tests => true
  _           | _                             => false
}

// A caller who has been let into a project. Only this module can make one.
pub check Viewer { pub readonly project: Text }

// The key of one of the project's rows.
pub fn Viewer.key(self, id: Str) -> (Text, Text) { (@project, id) }

// Call this inside a change. Someone outside the project gets 404, as if it didn't exist.
pub fn admit(
  state: State,
  accounts: Members,
  caller: SignedIn<Text>,
  project: Str,
  action: Action,
) -> Viewer {
  claim if succeeds { result.project == project }
  claim if succeeds and action is :manage { state.is_maintainer(project, caller.id) }

  standing: Standing = match state.roles.get((project, caller.id)) {
    some(:maintainer) => :maintainer
    some(:developer) => :developer
    none if api_keys.team_of(accounts, caller) is some(team) and team == project => :key
    none => fail error.not_found()
  }

  if not may(standing, action) {
    fail error.forbidden("Your role can't do that.", code: "not_allowed")
  }

  Viewer { project }
}

// The same, for a route that only reads.
pub fn admit_reader(caller: SignedIn<Text>, project: Str, action: Action = :see) -> Viewer {
  admit(database.state(), database.members(), caller, project, action)
}

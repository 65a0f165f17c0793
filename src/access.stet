// Who may do what. Handlers get their project from a Viewer, and don't test the caller themselves.
import error
import server/api_keys
import server/http { SignedIn }
import server/saved_state { Tx }
import ./state { State, database }

// The options of a route that a project's key may call, as well as a person.
pub const people_and_keys = http.Options { caller_kinds: ["_", "team_key"] }

pub type Action = see | submit | run_tests | manage

type Standing = maintainer | developer | key

table may(standing: Standing, action: Action) -> Bool {
  :maintainer | :see or :submit or :manage    => true
  :developer  | :see or :submit               => true
  :key        | :see or :submit or :run_tests => true
  _           | _                             => false
}

// A caller who has been let into a project. Only this module can make one.
pub check Viewer { pub readonly project: Text }

// The key of one of the project's rows.
pub fn Viewer.key(self, id: Str) -> (Text, Text) { (@project, id) }

// Call this inside a change. It goes by `tx.user_id`, as the rules in state.stet do.
pub fn admit(state: State, tx: Tx, caller: SignedIn<Text>, project: Str, action: Action) -> Viewer {
  viewer_for(state, tx.user_id, api_keys.team_of(tx.members, caller), project, action)
}

// The same, for a route that only reads.
pub fn admit_reader(caller: SignedIn<Text>, project: Str, action: Action = :see) -> Viewer {
  key_project = api_keys.team_of(database.members(), caller)
  viewer_for(database.state(), caller.id, key_project, project, action)
}

// Someone outside the project gets 404, as if it didn't exist. `key_project` is the project whose
// key the caller signed in with, if they did.
fn viewer_for(
  state: State,
  user_id: Str,
  key_project: Text?,
  project: Str,
  action: Action,
) -> Viewer {
  claim if succeeds { result.project == project }
  claim if succeeds {
    state.roles.has((project, user_id)) or (key_project is some(own) and own == project)
  }

  claim if succeeds and action is :manage { state.is_maintainer(project, user_id) }

  // Nobody is refused what's theirs to do, and only a key runs tests.
  claim succeeds == match state.roles.row((project, user_id)) {
    some(:maintainer) => action is not :run_tests
    some(:developer) => action is :see | :submit
    none => key_project is some(own) and own == project and action is not :manage
  }

  standing: Standing = match state.roles.get((project, user_id)) {
    some(:maintainer) => :maintainer
    some(:developer) => :developer
    none if key_project is some(own) and own == project => :key
    none => fail error.not_found()
  }

  if not may(standing, action) {
    fail error.forbidden("Your role can't do that.", code: "not_allowed")
  }

  Viewer { project }
}

// An outsider's refusal is the same whatever is stored, so it can't even show that the project
// exists. Nothing calls this. It's here to be proved.
pub fn outsider_learns_nothing(
  state: State,
  other_state: State,
  user_id: Str,
  key_project: Text?,
  project: Str,
  action: Action,
) -> ProofOnly<Bool> fails nothing {
  claim result

  is_inside = state.roles.has((project, user_id))
    or other_state.roles.has((project, user_id))
    or (key_project is some(own) and own == project)
  if is_inside { return proof_only(true) }

  refusal = refusal_of(() => viewer_for(state, user_id, key_project, project, action))
  other = refusal_of(() => viewer_for(other_state, user_id, key_project, project, action))
  proof_only(refusal is not none and identical(refusal, other))
}

fn refusal_of(ask: fn() -> Viewer fails error.Error) -> error.Error? {
  _ = ask() catch refusal { return refusal }
  none
}

// The stored data, and the rules that every change to it has to follow.
import server/saved_state { Tx }
import server/store
import ./dispatch { Runner, RunnerKey }
import ./names { Label }
import ./runs { Entry, EntryIndexes, EntryKey, Run, RunKey }

pub data Project { name: Label, creator: Text }
pub data ProjectIndexes { creator: store.Index<Text> }

pub ProjectIndexes is store.Indexes<Text, Project> {
  fn add_keys(edit self, _id: Text, project: Project) { @creator.add(project.creator) }
}

pub type Role = maintainer | developer
pub data RoleIndexes { member: store.Index<Text>, maintained: store.Index<Text> }

pub RoleIndexes is store.Indexes<(Text, Text), Role> {
  fn add_keys(edit self, key: (Text, Text), role: Role) {
    (project, member) = key
    @member.add(member)
    if role is :maintainer { @maintained.add(project) }
  }
}

pub type State {
  pub projects: store.Table<Text, Project, store.InMemory, ProjectIndexes> = store.Table(),

  // By project and member.
  pub roles: store.Table<(Text, Text), Role, store.InMemory, RoleIndexes> = store.Table(),

  pub runs: store.Table<RunKey, Run> = store.Table(),
  pub entries: store.Table<EntryKey, Entry, store.InMemory, EntryIndexes> = store.Table(),
  pub runners: store.Table<RunnerKey, Runner> = store.Table(),
}

pub State is store.Tables

pub const database = saved_state.Database<State>.new()

pub fn State.is_maintainer(self, project: Str, member: Str) -> Bool {
  @roles.get((project, member)) is some(:maintainer)
}

pub State is saved_state.Stored {
  keeps_members = true

  // This runs after every change, whichever route or job made it. If a rule is broken, nothing is
  // saved.
  fn rules(before: State, after: State, edit tx: Tx) {
    // A new table won't compile until it's listed here.
    State { projects, roles, runs: _, entries: _, runners: _ } = after

    is_fixed = projects.all_old_rows(before.projects, _ => false)
    tx.guard_rule("a project is never changed or removed", is_fixed)

    by_maintainer = roles.all_changes(before.roles, ((project, _), _, _) => {
      before.is_maintainer(project, tx.user_id) or not before.projects.has(project)
    })

    tx.guard_rule("only a maintainer changes who is in a project", by_maintainer)

    is_maintained = roles.all_changes(before.roles, ((project, _), _, _) => {
      roles.count_by(it => it.maintained, project) > 0
    })

    tx.guard_rule(
      "a project has a maintainer",
      is_maintained,
      message: "A project has to keep at least one maintainer.",
    )
  }
}

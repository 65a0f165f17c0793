// The stored data, and the rules that every change to it has to follow.
part facts

import server/saved_state { Tx }
import server/store
import ./attempts { Attempt, Outcome }
import ./dispatch { Runner, RunnerKey }
import ./endings
import ./entries { Entry, EntryIndexes, EntryKey, entry_key }
import ./history { BuildKey, Flakiness, Seen, TestKey }
import ./names { Build, Label, Note, RunnerName, TestName }
import ./plan { Estimate }
import ./report { Evidence, Line, Report, Verdict }
import ./runs { Run, RunIndexes, RunKey, kept_for }
import ./shortlist { Shortlists }
import ./standing
import ./tallies { Tally }

pub data Project { name: Label, creator: Text }
pub data ProjectIndexes { creator: store.Index<Text> }

pub ProjectIndexes is store.Indexes<Text, Project> {
  fn add_keys(edit self, _id: Text, project: Project) { @creator.add(project.creator) }
}

pub type Role = maintainer | developer
pub data RoleIndexes { member: store.Index<Text>, maintained: store.Index<Text> }

pub RoleIndexes is store.Indexes<(Text, Text), Role> {
  fn add_keys(edit self, key: (Text, Text), role: Role) {
    (project, member) = key
    @member.add(member)
    if role is :maintainer { @maintained.add(project) }
  }
}

pub data Quarantined { reason: Note, since: Moment }

pub type State {
  pub projects: store.Table<Text, Project, store.InMemory, ProjectIndexes> = store.Table(),

  // By project and member.
  pub roles: store.Table<(Text, Text), Role, store.InMemory, RoleIndexes> = store.Table(),

  pub runs: store.Table<RunKey, Run, store.InMemory, RunIndexes> = store.Table(),
  pub entries: store.Table<EntryKey, Entry, store.InMemory, EntryIndexes> = store.Table(),
  pub runners: store.Table<RunnerKey, Runner> = store.Table(),
  pub tallies: store.Table<RunnerKey, Tally> = store.Table(),
  pub reports: store.Table<RunKey, Report, store.OnDisk> = store.Table(),

  // The number of the test that each open run was last found to be waiting for. It only says where
  // to look first, so it needn't be right.
  pub last_awaited: store.Table<RunKey, Int, store.Unsaved> = store.Table(),

  pub shortlists: Shortlists = Shortlists(),

  pub timings: store.Table<TestKey, Estimate, store.OnDisk> = store.Table(),
  pub outcomes: store.Table<BuildKey, Seen, store.OnDisk> = store.Table(),
  pub flaky: store.Table<TestKey, Flakiness, store.OnDisk> = store.Table(),
  pub quarantine: store.Table<TestKey, Quarantined> = store.Table(),
}

pub State is store.Tables

pub const database = saved_state.Database<State>.new()

pub fn State.is_maintainer(self, project: Str, member: Str) -> Bool {
  @roles.get((project, member)) is some(:maintainer)
}

pub fn State.is_quarantined(self, project: Str, test: TestName) -> Bool {
  @quarantine.has((project, test))
}

fn State.is_past_keeping(self, key: RunKey, now: Moment) -> Bool {
  @runs.get(key)?.ending is some(ending) and now >= ending.at + kept_for
}

pub State is saved_state.Stored {
  keeps_members = true

  // This runs after every change, whichever route or job made it. If a rule is broken, nothing is
  // saved.
  fn rules(before: State, after: State, edit tx: Tx) {
    // A new table won't compile until it's listed here.
    State {
      projects,
      roles,
      runs,
      entries,
      runners: _,
      tallies: _,
      reports,
      last_awaited: _,
      shortlists,
      timings: _,
      outcomes,
      flaky,
      quarantine,
    } = after

    is_fixed = projects.all_old_rows(before.projects, _ => false)
    kept_is_fixed = tx.keeps_rule("a project is never changed or removed", is_fixed)
    proved require kept_is_fixed

    by_maintainer = roles.all_changes(before.roles, ((project, _), _, _) => {
      before.is_maintainer(project, tx.user_id) or not before.projects.has(project)
    })

    kept_by_maintainer =
      tx.keeps_rule("only a maintainer changes who is in a project", by_maintainer)
    proved require kept_by_maintainer

    is_maintained = roles.all_changes(before.roles, ((project, _), _, _) => {
      roles.count_by(it => it.maintained, project) > 0
    })

    tx.guard_rule(
      "a project has a maintainer",
      is_maintained,
      message: "A project has to keep at least one maintainer.",
    )

    set_by_maintainer = quarantine.all_changes(before.quarantine, ((project, _), _, _) => {
      before.is_maintainer(project, tx.user_id)
    })

    kept_set_by_maintainer =
      tx.keeps_rule("only a maintainer changes the quarantine", set_by_maintainer)
    proved require kept_set_by_maintainer

    marks_stale = quarantine.all_changes(before.quarantine, ((project, _), _, _) => {
      shortlists.are_stale(project)
    })

    kept_marks_stale = tx.keeps_rule("no shortlist outlasts a change of quarantine", marks_stale)
    proved require kept_marks_stale

    // Between them, the next four carry each test from its submission to the report.
    begins_whole = runs.all_changes(before.runs, (key, old_run, run) => {
      old_run is not none or entries.count_under(key) == run?.test_count
    })

    tx.guard_rule("a run begins with all of its tests", begins_whole)

    tests_stay = entries.all_changes(before.entries, ((project, run, _), old_entry, entry) => {
      match (old_entry, entry) {
        (some(was), some(now)) => now.test == was.test
        (none, _) => not before.runs.has((project, run))
        (_, none) => runs.get((project, run))?.ending is not none
      }
    })

    tx.guard_rule("an open run's list of tests never changes", tests_stay)

    ends_whole = runs.all_changes(before.runs, (key, old_run, run) => {
      old_run?.ending is not none or run?.ending is none or lists_each_test_once(before, after, key)
    })

    tx.guard_rule("a run ends with a report that lists each test exactly once", ends_whole)

    run_stays = runs.all_changes(before.runs, (key, old_run, run) => {
      match (old_run, run) {
        (some(was), some(now)) =>
          now.build == was.build and (was.ending is none or now.ending == was.ending)
        (none, some(now)) => now.ending is none
        (_, none) => old_run?.ending is not none and not reports.has(key)
      }
    })

    kept_run_stays = tx.keeps_rule(
      "a run keeps its build and its ending, and only goes with its report",
      run_stays,
    )
    proved require kept_run_stays

    ends_as_reported = reports.all_changes(before.reports, (key, _, report) => {
      match report {
        some(final) => before.runs.has(key)
          and before.runs.get(key)?.ending is none
          and runs.get(key)?.ending?.suite_passed == final.suite_passed
        none => not runs.has(key)
      }
    })

    is_final = reports.all_changes(before.reports, (key, old_report, report) => {
      old_report is none or (report is none and before.is_past_keeping(key, tx.now))
    })

    tx.guard_rule("a report never changes, and is kept for 30 days", is_final)

    kept_ends_as_reported =
      tx.keeps_rule("a run's report is saved as it ends, and agrees with it", ends_as_reported)
    proved require kept_ends_as_reported

    stops_when_broken = runs.all_changes(before.runs, (key, old_run, run) => {
      old_run?.ending is not none
        or run?.ending?.reason != :stopped
        or shows_why_stopped(after, key)
    })

    tx.guard_rule(
      "a stopped run has failed, with at least `stop_after` broken tests",
      stops_when_broken,
    )

    started_stays = entries.all_changes(before.entries, (_, old_entry, entry) => {
      match (old_entry, entry) {
        (some(was), some(now)) if was.stage is :running(_) => now.attempts.size > was.attempts.size
        else => true
      }
    })

    tx.guard_rule("a started test stays with its runner until the attempt ends", started_stays)

    only_runner_adds = entries.all_changes(before.entries, (_, old_entry, entry) => {
      match (old_entry, entry) {
        (some(was), some(now)) => extends_attempts(was, now.attempts)
        (none, some(now)) => now.attempts.is_empty()
        (_, none) => true
      }
    })

    tx.guard_rule("a test keeps its attempts, and only its runner adds one", only_runner_adds)

    retried_as_due = entries.all_changes(before.entries, (_, _, entry) => {
      entry is not some(now) or (now.stage is :settled) == standing.is_final(now.attempts)
    })

    tx.guard_rule("a test is settled just when it needs no more attempts", retried_as_due)

    record_stays = outcomes.all_changes(before.outcomes, ((project, build, _), _, seen) => {
      seen is not none or is_down_to_an_ended_run(before, project, build)
    })

    kept_record_stays = tx.keeps_rule("a build's record only goes with its last run", record_stays)
    proved require kept_record_stays

    only_flaky_listed = flaky.all_changes(before.flaky, ((project, test), old_row, row) => {
      row is some(now)
        and now.builds - 1 == (old_row?.builds else 0)
        and shows_both(outcomes.get((project, now.last_build, test)))
        and not shows_both(before.outcomes.get((project, now.last_build, test)))
    })

    kept_only_flaky_listed = tx.keeps_rule(
      "the flaky list only counts a build on which the test has just passed and failed",
      only_flaky_listed,
    )
    proved require kept_only_flaky_listed

    all_flaky_listed = outcomes.all_changes(before.outcomes, ((project, build, test), was, now) => {
      shows_both(was) or not shows_both(now) or flaky.get((project, test))?.last_build == build
    })

    kept_all_flaky_listed =
      tx.keeps_rule("a test that passes and fails on a build is listed as flaky", all_flaky_listed)
    proved require kept_all_flaky_listed

    if not tx.skips_proof {
      proved require if before.is_valid() { after.is_valid() }
      proved require if before.is_valid() { tests_stay }
      proved require if before.is_valid() { started_stays }
      proved require if before.is_valid() { only_runner_adds }
      proved require if before.is_valid() { retried_as_due }

      // These two are proved but not checked, which would read a whole suite's rows again.
      proved require if before.is_valid() { after.only_records_results(before) }
      proved require if before.is_valid() { after.ends_runs_truly(before) }
    }
  }
}

fn lists_each_test_once(before: State, after: State, key: RunKey) -> Bool {
  listed = (after.reports.get(key) else return false).names()
  names = Set.of(listed)
  submitted = before.entries.all().under(key).values()
  names.size == listed.size == submitted.size and submitted.all(entry => names.has(entry.test.name))
}

fn shows_why_stopped(state: State, key: RunKey) -> Bool {
  stop_after = state.runs.get(key)?.stop_after else return false
  report = state.reports.get(key) else return false
  broken = [report.failed[..], report.not_run[..]].sum(lines => {
    lines.count(line => standing.is_broken(line.attempts, line.quarantined))
  })

  not report.suite_passed and broken >= stop_after
}

// Whether `attempts` are the entry's own, with at most one more from the runner that's running it.
fn extends_attempts(entry: Entry, attempts: [Attempt]) -> Bool {
  size = entry.attempts.size
  attempts == entry.attempts[..]
    or (attempts.size == size + 1
      and attempts[..size] == entry.attempts[..]
      and entry.stage == :running(attempts[size].runner))
}

fn shows_both(record: Seen?) -> Bool { record is some(seen) and seen.passed and seen.failed }

fn is_down_to_an_ended_run(state: State, project: Str, build: Build) -> Bool {
  state.runs.count_by(it => it.build, (project, build)) <= 1
    and state.runs
      .all_with_key(it => it.build, (project, build))
      .values()
      .all(run => run.ending is not none)
}

// A run is one submitted suite. This has its rows, and how it begins and ends.
import error
import server/store
import ./attempts { Attempt, Outcome }
import ./entries { Entry, EntryKey, entry_key }
import ./history
import ./names { Build }
import ./plan { RunnerCount, Test }
import ./report { Evidence }
import ./standing
import ./state { State, complete_run_skimps_on_no_test, reports_on_earlier }

const max_runs_per_project = 100_000
const max_open_tests_per_project = 500_000
const max_messages_per_run = 1_000
const open_for = 24h
pub const kept_for = 24h * 30

pub type RunKey = (Text, Text)  // the project and the run

pub type Reason = completed | canceled | expired | stopped
pub data Ending { at: Moment, reason: Reason, suite_passed: Bool }

// How many broken tests end a run early.
pub type StopAfter = Int where 1 <= it <= 20_000

pub data Run {
  build: Build,
  runners: RunnerCount,
  test_count: Size,
  submitted_at: Moment,
  first_fetch_at: Moment? = none,
  ending: Ending? = none,
  due_at: Moment,  // when it expires, or once it has ended, when it's deleted
  stop_after: StopAfter? = none,
}

pub data RunIndexes { due: store.Due, build: store.Index<(Text, Build)> }

pub RunIndexes is store.Indexes<RunKey, Run> {
  fn add_keys(edit self, key: RunKey, run: Run) {
    @due.add(run.due_at)
    @build.add((key.0, run.build))
  }
}

// A run that's ready to be saved. `bundles` has a number for each of `tests`.
pub data Draft {
  build: Build,
  runners: RunnerCount,
  tests: List<Test>,
  bundles: List<Size>,
  stop_after: StopAfter?,
} where tests.size == bundles.size

pub fn Draft.new(
  build: Build,
  runners: RunnerCount,
  take tests: List<Test>,
  stop_after: StopAfter? = none,
) -> Draft {
  claim result.build == build and result.runners == runners and result.tests == old tests
  claim result.stop_after == stop_after

  bundles = plan.deal(tests, runners)
  Draft { build, runners, tests, bundles, stop_after }
}

pub fn begin(edit state: State, key: RunKey, draft: Draft, now: Moment) {
  claim state.differs_only_in(old state, key.0)

  // A suite is refused just when it would take its own project over a limit.
  claim succeeds
    == ((old state).runs.count_in(:under(key.0)) < 100_000
      and (old state).entries.count_in(:under(key.0)) + draft.tests.size <= 500_000)

  // The run is saved under the draft's build, with each of its tests yet to be tried.
  claim if succeeds {
    state.runs.row(key)?.build == draft.build and every number, test in draft.tests {
      state.entries.row(entry_key(key, number))
        == some(Entry { test, stage: :planned(draft.bundles[number]) })
    }
  }

  // No other test is added or changed.
  claim every other: EntryKey {
    ((other.0, other.1) == key and 0 <= other.2 < draft.tests.size)
      or state.entries.row(other) == (old state).entries.row(other)
  }

  if state.runs.count_under(key.0) >= max_runs_per_project {
    fail error.conflict("The project has too many runs.", code: "too_many_runs")
  }

  if state.entries.count_under(key.0) + draft.tests.size > max_open_tests_per_project {
    fail error.conflict("The project's open runs have too many tests.", code: "too_many_tests")
  }

  state.runs.insert(key, Run {
    build: draft.build,
    runners: draft.runners,
    test_count: draft.tests.size,
    submitted_at: now,
    due_at: now + open_for,
    stop_after: draft.stop_after,
  })

  for number, test in draft.tests {
    entry = Entry { test, stage: :planned(draft.bundles[number]) }
    state.entries.insert(entry_key(key, number), entry)
  }
}

pub fn find(state: State, key: RunKey) -> Run { error.found(state.runs.get(key)) }

pub fn has_room_for_message(state: State, key: RunKey) -> Bool {
  state.entries.sum_by(it => it.messages, key) < max_messages_per_run
}

pub fn is_over(state: State, key: RunKey) -> Bool { find(state, key).ending is not none }

pub fn check_open(state: State, key: RunKey) {
  if is_over(state, key) { fail error.conflict("The run is over.", code: "run_over") }
}

// Replaces an open run's working rows with its final report.
pub fn finish(edit state: State, key: RunKey, reason: Reason, now: Moment) {
  claim state.differs_only_in(old state, key.0)
  claim succeeds == ((old state).runs.row(key) is some(was) and was.ending is none)
  claim if succeeds {
    state.judges_rightly(key) and state.reports_on(old state, key, 0)
  }

  claim if succeeds { state.runs.row(key)?.ending?.reason == reason }
  claim state.runs.differs_only_at(old state.runs, key)
  claim every other: EntryKey {
    is_removed = succeeds and (other.0, other.1) == key
    state.entries.row(other) == if is_removed { none } else { (old state).entries.row(other) }
  }

  claim if (old state).is_valid() { state.is_valid() }

  check_open(state, key)
  var run = find(state, key)
  tests = all_evidence(state, key, run.build)
  final = report.compile(tests)
  run.ending = Ending { at: now, reason, suite_passed: final.suite_passed }
  run.due_at = now + kept_for
  state.runs.put(key, run)
  state.reports.insert(key, final)
  _ = state.entries.remove_range(:under(key))
  _ = state.runners.remove_range(:under(key))
  _ = state.tallies.remove_range(:under(key))
  state.last_awaited.remove(key)
  state.shortlists.discard(key)
}

// What's known of each of the run's tests, in the order of their names.
fn all_evidence(state: State, key: RunKey, build: Build) -> List<Evidence> {
  claim every test in result {
    any number: Int {
      state.entries.row((key.0, key.1, number)) is some(entry)
        and test == state.evidence(key.0, build, entry.test.name, entry.attempts)
    }
  }

  claim every number: Int {
    if state.entries.row((key.0, key.1, number)) is some(entry) {
      result.has(state.evidence(key.0, build, entry.test.name, entry.attempts))
    }
  }

  rows = state.entries.all().under(key).to_list()
  prove every row in rows { state.entries.row((key.0, key.1, row.0.2)) == some(row.1) }
  var tests = List<Evidence>()
  for at, (_, entry) in rows {
    invariant tests.size == at
    invariant every i in 0..at {
      tests[i] == state.evidence(key.0, build, rows[i].1.test.name, rows[i].1.attempts)
    }

    tests.push(evidence_of(state, key.0, build, entry))
  }

  tests.sort_by(each => each.test[..])
  tests
}

fn evidence_of(state: State, project: Str, build: Build, entry: Entry) -> Evidence {
  claim result == state.evidence(project, build, entry.test.name, entry.attempts)

  name = entry.test.name
  Evidence {
    test: name,
    attempts: entry.attempts,
    on_build: history.seen(state, (project, build, name)),
    quarantined: state.is_quarantined(project, name),
  }
}

// Whether at least `stop_after` of the run's tests are broken, by the quarantine as it is now.
fn has_enough_broken(state: State, key: RunKey) -> Bool {
  claim if result {
    any number: Int { state.is_broken_at(key, number) }
  }

  stop_after = state.runs.get(key)?.stop_after else return false

  // Most calls are answered by one of these counts, without reading any test.
  if state.entries.count_by(it => it.ended_badly, key) < stop_after { return false }
  if state.shortlists.broken_count(key) is some(count) and count < stop_after { return false }

  // A run is only stopped on the word of its saved rows.
  ended_badly = state.entries.all_with_key(it => it.ended_badly, key).values()
  broken = ended_badly.count(entry => {
    standing.is_broken(entry.attempts, state.is_quarantined(key.0, entry.test.name))
  })

  broken >= stop_after
}

// A run is complete when each of its tests is settled or excused.
pub spec fn is_complete(state: State, key: RunKey) -> Bool {
  every number: Int {
    if state.entries.row((key.0, key.1, number)) is some(entry) {
      entry.stage is :settled or state.is_excused_at(key, number)
    }
  }
}

// The number of some test that the run has to wait for, by the quarantine as it is now.
fn find_awaited(state: State, key: RunKey) -> Int? {
  claim (result is none) == is_complete(state, key)

  // Going on from the last one saves each result from looking through the same excused tests.
  if state.last_awaited.get(key) is some(last) {
    for row in state.entries.all_with_key(it => it.unsettled, key).from(entry_key(key, last)) {
      if is_awaited(state, key.0, row.value()) { return row.key().2 }
    }
  }

  for row in state.entries.all_with_key(it => it.unsettled, key) {
    if is_awaited(state, key.0, row.value()) { return row.key().2 }
  }

  none
}

fn is_awaited(state: State, project: Str, unsettled: Entry) -> Bool {
  not standing.is_excused(unsettled.attempts, state.is_quarantined(project, unsettled.test.name))
}

// If `has_attempt_ended`, ends a run that's complete or due to stop. Call this once the change,
// which began with the state `before`, has saved its attempts.
pub fn finish_if_due(
  edit state: State,
  key: RunKey,
  has_attempt_ended: Bool,
  now: Moment,
  before: ProofOnly<State>,
) {
  claim state.differs_only_in(old state, key.0)
  claim if succeeds and (old state).advances(before) and (old state).ends_no_run(before) {
    state.advances(before) and if (old state).is_valid() { state.ends_runs_truly(before) }
  }

  // The end of an attempt completes the run if it can, or else may stop it. Nothing else ends it.
  claim if succeeds and (old state).runs.row(key)?.ending is none {
    match state.runs.row(key)?.ending?.reason {
      some(:completed) => has_attempt_ended and is_complete(old state, key)
      some(:canceled | :expired) => false
      reason => not (has_attempt_ended and is_complete(old state, key))
        and (reason is some(:stopped)) == (has_attempt_ended and has_enough_broken(old state, key))
    }
  }

  // An attempt that the change has saved is still there, or else is in the report.
  claim every place: EntryKey {
    every outcome: Outcome {
      if succeeds
          and (old state).entries.row(place)?.test == before.entries.row(place)?.test
          and (old state).gains(before, place, outcome) {
        state.gains(before, place, outcome)
      }
    }
  }

  // A run that this stops never passes.
  claim if succeeds
      and (old state).runs.row(key)?.ending is none
      and state.runs.row(key)?.ending is some(ending) {
    not (ending.reason is :stopped and ending.suite_passed)
  }

  claim if (old state).is_valid() { state.is_valid() }
  claim if succeeds and state.runs.row(key)?.ending is none {
    identical(state, State { ..old state, last_awaited: state.last_awaited })
  }

  if not has_attempt_ended { return }
  awaited = find_awaited(state, key)
  if awaited is some(number) and not has_enough_broken(state, key) {
    return state.last_awaited.put(key, number)
  }

  spec middle = state
  finish(edit state, key, if awaited is none { :completed } else { :stopped }, now)

  // The report also covers the tests as they were before this change's attempts.
  prove if middle.advances(before) { state.reports_on(before, key, 1) } by {
    reports_on_earlier(before, middle, state, key)
  }

  // The report's marks come from the same quarantine that excused its tests.
  prove if awaited is none and middle.is_valid() { state.skimps_on_no_test(key) } by {
    complete_run_skimps_on_no_test(middle, state, key)
  }
}

// When a run ends, and what becomes of its rows.
import ./attempts { Outcome }
import ./entries { Entry, EntryKey, entry_key }
import ./evidence
import ./report
import ./runs { Ending, Reason, RunKey, kept_for }
import ./standing
import ./state { State, complete_run_skimps_on_no_test, reports_on_earlier }

// Ends a run that's complete or due to stop. Call this just when a change has ended an attempt, and
// has saved all of those that it ends. The change began with the state `before`.
pub fn finish_if_due(edit state: State, key: RunKey, now: Moment, before: ProofOnly<State>) {
  claim state.differs_only_in(old state, key.0)
  claim if succeeds and (old state).advances(before) and (old state).ends_no_run(before) {
    state.advances(before) and if (old state).is_valid() { state.ends_runs_truly(before) }
  }

  // It completes the run if it can, or else stops it if enough tests are broken.
  claim if succeeds and (old state).runs.row(key)?.ending is none {
    match state.runs.row(key)?.ending?.reason {
      some(:completed) => is_complete(old state, key)
      some(:canceled | :expired) => false
      reason => not is_complete(old state, key)
        and (reason is some(:stopped)) == has_enough_broken(old state, key)
    }
  }

  // An attempt that the change has saved is still there, or else is in the report.
  claim every place: EntryKey {
    every outcome: Outcome {
      if succeeds
          and (old state).entries.row(place)?.test == before.entries.row(place)?.test
          and (old state).gains(before, place, outcome) {
        state.gains(before, place, outcome)
      }
    }
  }

  // A run that this stops never passes.
  claim if succeeds
      and (old state).runs.row(key)?.ending is none
      and state.runs.row(key)?.ending is some(ending) {
    not (ending.reason is :stopped and ending.suite_passed)
  }

  claim if (old state).is_valid() { state.is_valid() }
  claim if succeeds and state.runs.row(key)?.ending is none {
    identical(state, State { ..old state, last_awaited: state.last_awaited })
  }

  awaited = find_awaited(state, key)
  if awaited is some(number) and not has_enough_broken(state, key) {
    return state.last_awaited.put(key, number)
  }

  spec middle = state
  finish(edit state, key, if awaited is none { :completed } else { :stopped }, now)

  // The report also covers the tests as they were before this change's attempts.
  prove if middle.advances(before) { state.reports_on(before, key, 1) } by {
    // Each of those tests has since had at most one more attempt.
    reports_on_earlier(before, middle, state, key)
  }

  // The report's marks come from the same quarantine that excused its tests.
  prove if awaited is none and middle.is_valid() { state.skimps_on_no_test(key) } by {
    complete_run_skimps_on_no_test(middle, state, key)
  }
}

// A run is complete when each of its tests is settled or excused.
pub spec fn is_complete(state: State, key: RunKey) -> Bool {
  every number: Int {
    if state.entries.row(entry_key(key, number)) is some(entry) {
      entry.stage is :settled or state.is_excused_at(key, number)
    }
  }
}

// The number of some test that the run has to wait for, by the quarantine as it is now.
fn find_awaited(state: State, key: RunKey) -> Int? {
  claim (result is none) == is_complete(state, key)

  // Going on from the last one saves each result from looking through the same excused tests.
  if state.last_awaited.get(key) is some(last) {
    for row in state.entries.all_with_key(it => it.unsettled, key).from(entry_key(key, last)) {
      if is_awaited(state, key.0, row.value()) { return row.key().2 }
    }
  }

  for row in state.entries.all_with_key(it => it.unsettled, key) {
    if is_awaited(state, key.0, row.value()) { return row.key().2 }
  }

  none
}

fn is_awaited(state: State, project: Str, unsettled: Entry) -> Bool {
  not standing.is_excused(unsettled.attempts, state.is_quarantined(project, unsettled.test.name))
}

// Whether at least `stop_after` of the run's tests are broken, by the quarantine as it is now.
fn has_enough_broken(state: State, key: RunKey) -> Bool {
  claim if result {
    any number: Int { state.is_broken_at(key, number) }
  }

  stop_after = state.runs.get(key)?.stop_after else return false

  // Most calls are answered by one of these counts, without reading any test.
  if state.entries.count_by(it => it.ended_badly, key) < stop_after { return false }
  if state.shortlists.broken_count(key) is some(count) and count < stop_after { return false }

  // A run is only stopped on the word of its saved rows.
  ended_badly = state.entries.all_with_key(it => it.ended_badly, key).values()
  broken = ended_badly.count(entry => {
    standing.is_broken(entry.attempts, state.is_quarantined(key.0, entry.test.name))
  })

  broken >= stop_after
}

// Replaces an open run's working rows with its final report.
pub fn finish(edit state: State, key: RunKey, reason: Reason, now: Moment) {
  claim state.differs_only_in(old state, key.0)
  claim succeeds == ((old state).runs.row(key) is some(was) and was.ending is none)
  claim if succeeds {
    state.judges_rightly(key) and state.reports_on(old state, key, 0)
  }

  claim if succeeds { state.runs.row(key)?.ending?.reason == reason }
  claim state.runs.differs_only_at(old state.runs, key)
  claim every other: EntryKey {
    is_removed = succeeds and (other.0, other.1) == key
    state.entries.row(other) == if is_removed { none } else { (old state).entries.row(other) }
  }

  claim if (old state).is_valid() { state.is_valid() }

  runs.check_open(state, key)
  var run = runs.find(state, key)
  final = report.compile(evidence.of_run(state, key, run.build))
  run.ending = Ending { at: now, reason, suite_passed: final.suite_passed }
  run.due_at = now + kept_for
  state.runs.put(key, run)
  state.reports.insert(key, final)
  _ = state.entries.remove_range(:under(key))
  _ = state.runners.remove_range(:under(key))
  _ = state.tallies.remove_range(:under(key))
  state.last_awaited.remove(key)
  state.shortlists.discard(key)
}

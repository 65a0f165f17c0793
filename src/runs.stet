// A run is one submitted suite. This has its row and how it begins, and endings.stet how it ends.
import error
import server/store
import ./entries { Entry, EntryKey, entry_key }
import ./names { Build }
import ./plan { RunnerCount, Test }
import ./state { State }

const max_runs_per_project = 100_000
const max_open_tests_per_project = 500_000
const open_for = 24h
pub const kept_for = 24h * 30

pub type RunKey = (Text, Text)  // the project and the run

pub type Reason = completed | canceled | expired | stopped
pub data Ending { at: Moment, reason: Reason, suite_passed: Bool }

// How many broken tests end a run early.
pub type StopAfter = Int where 1 <= it <= 20_000

pub data Run {
  build: Build,
  runners: RunnerCount,
  test_count: Size,
  submitted_at: Moment,
  first_fetch_at: Moment? = none,
  ending: Ending? = none,
  due_at: Moment,  // when it expires, or once it has ended, when it's deleted
  stop_after: StopAfter? = none,
}

pub data RunIndexes { due: store.Due, build: store.Index<(Text, Build)> }

pub RunIndexes is store.Indexes<RunKey, Run> {
  fn add_keys(edit self, key: RunKey, run: Run) {
    @due.add(run.due_at)
    @build.add((key.0, run.build))
  }
}

// A run that's ready to be saved. `bundles` has a number for each of `tests`.
pub data Draft {
  build: Build,
  runners: RunnerCount,
  tests: List<Test>,
  bundles: List<Size>,
  stop_after: StopAfter?,
} where tests.size == bundles.size

pub fn Draft.new(
  build: Build,
  runners: RunnerCount,
  take tests: List<Test>,
  stop_after: StopAfter? = none,
) -> Draft {
  claim result.build == build and result.runners == runners and result.tests == old tests
  claim result.stop_after == stop_after

  bundles = plan.deal(tests, runners)
  Draft { build, runners, tests, bundles, stop_after }
}

pub fn begin(edit state: State, key: RunKey, draft: Draft, now: Moment) {
  claim state.differs_only_in(old state, key.0)

  // A suite is refused just when it would take its own project over a limit.
  claim succeeds
    == ((old state).runs.count_in(:under(key.0)) < 100_000
      and (old state).entries.count_in(:under(key.0)) + draft.tests.size <= 500_000)

  // The run is saved under the draft's build, with each of its tests yet to be tried.
  claim if succeeds {
    state.runs.row(key)?.build == draft.build and every number, test in draft.tests {
      state.entries.row(entry_key(key, number))
        == some(Entry { test, stage: :planned(draft.bundles[number]) })
    }
  }

  // No other test is added or changed.
  claim every other: EntryKey {
    ((other.0, other.1) == key and 0 <= other.2 < draft.tests.size)
      or state.entries.row(other) == (old state).entries.row(other)
  }

  if state.runs.count_under(key.0) >= max_runs_per_project {
    fail error.conflict("The project has too many runs.", code: "too_many_runs")
  }

  if state.entries.count_under(key.0) + draft.tests.size > max_open_tests_per_project {
    fail error.conflict("The project's open runs have too many tests.", code: "too_many_tests")
  }

  state.runs.insert(key, Run {
    build: draft.build,
    runners: draft.runners,
    test_count: draft.tests.size,
    submitted_at: now,
    due_at: now + open_for,
    stop_after: draft.stop_after,
  })

  for number, test in draft.tests {
    entry = Entry { test, stage: :planned(draft.bundles[number]) }
    state.entries.insert(entry_key(key, number), entry)
  }
}

pub fn find(state: State, key: RunKey) -> Run { error.found(state.runs.get(key)) }

pub fn is_over(state: State, key: RunKey) -> Bool { find(state, key).ending is not none }

pub fn check_open(state: State, key: RunKey) {
  if is_over(state, key) { fail error.conflict("The run is over.", code: "run_over") }
}

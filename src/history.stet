// What a project remembers about its tests from one run to the next.
import ./attempts { Attempt, Outcome }
import ./names { Build, TestName }
import ./plan { Estimate }
import ./state { State }

pub type TestKey = (Text, TestName)  // the project and the test

pub type BuildKey = (Text, Build, TestName)  // the project, the build and the test

// What a test has done on one build, in any of its runs.
pub data Seen { passed: Bool = false, failed: Bool = false }

// How many builds a test has been flaky on, and the latest of them.
pub data Flakiness { builds: Int, last_build: Build, last_at: Moment }

pub fn record(edit state: State, key: BuildKey, attempt: Attempt, now: Moment) {
  claim state.differs_only_in(old state, key.0)
  claim records(old state, state, key, attempt.outcome)

  (project, build, test) = key
  if revised(state.timings.get((project, test)), attempt) is some(estimate) {
    state.timings.put((project, test), estimate)
  }

  if add_outcome(edit state, key, attempt.outcome) {
    builds = (state.flaky.get((project, test))?.builds else 0) + 1
    state.flaky.put((project, test), Flakiness { builds, last_build: build, last_at: now })
  }
}

spec fn has_passed(state: State, key: BuildKey) -> Bool { state.outcomes.row(key)?.passed == true }
spec fn has_failed(state: State, key: BuildKey) -> Bool { state.outcomes.row(key)?.failed == true }

// The outcome has been added to the record of that test, build and project, and to no other.
pub spec fn records(before: State, after: State, key: BuildKey, outcome: Outcome) -> Bool {
  after.outcomes.differs_only_at(before.outcomes, key)
    and has_passed(after, key) == (has_passed(before, key) or outcome is :passed)
    and has_failed(after, key) == (has_failed(before, key) or outcome is :failed)
}

// Returns true if this is the outcome that shows the test to be flaky on the build.
fn add_outcome(edit state: State, key: BuildKey, outcome: Outcome) -> Bool {
  claim records(old state, state, key, outcome)
  claim if result { has_passed(state, key) and has_failed(state, key) }

  was = seen(state, key)
  now = Seen { passed: was.passed or outcome is :passed, failed: was.failed or outcome is :failed }
  if now == was { return false }
  state.outcomes.put(key, now)
  now.passed and now.failed
}

pub fn seen(state: State, key: BuildKey) -> Seen {
  claim result.passed == has_passed(state, key) and result.failed == has_failed(state, key)

  state.outcomes.get(key) else Seen {}
}

// Returns the new estimate, or none to leave it. A failure may stop early or hang until a timeout,
// so its time is only used if there's nothing better.
fn revised(earlier: Estimate?, attempt: Attempt) -> Estimate? {
  measured: Estimate = max(attempt.ms, 1)
  match (attempt.outcome, earlier) {
    (:passed, some(estimate)) => (estimate + measured) / 2
    (:passed | :failed, none) => measured
    (:failed, some(_)) | (:skipped | :lost, _) => none
  }
}

// The estimates of those of `tests` that have run before.
pub fn timings(state: State, project: Str, tests: [TestName]) -> Map<Text, Estimate> {
  var known = Map<Text, Estimate>()
  for test in tests {
    if state.timings.get((project, test)) is some(estimate) { known[test] = estimate }
  }

  known
}

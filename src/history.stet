// What a project remembers about its tests from one run to the next.
import ./attempts { Attempt }
import ./names { TestName }
import ./plan { Estimate }
import ./state { State }

pub type TestKey = (Text, TestName)  // the project and the test

pub fn record(edit state: State, project: Str, test: TestName, attempt: Attempt) {
  key: TestKey = (project, test)
  if revised(state.timings.get(key), attempt) is some(estimate) { state.timings.put(key, estimate) }
}

// Returns the new estimate, or none to leave it. A failure may stop early or hang until a timeout,
// so its time is only used if there's nothing better.
fn revised(earlier: Estimate?, attempt: Attempt) -> Estimate? {
  measured: Estimate = max(attempt.ms, 1)
  match (attempt.outcome, earlier) {
    (:passed, some(estimate)) => (estimate + measured) / 2
    (:passed | :failed, none) => measured
    (:failed, some(_)) | (:skipped, _) => none
  }
}

// The estimates of those of `tests` that have run before.
pub fn timings(state: State, project: Str, tests: [TestName]) -> Map<Text, Estimate> {
  var known = Map<Text, Estimate>()
  for test in tests {
    if state.timings.get((project, test)) is some(estimate) { known[test] = estimate }
  }

  known
}

// The tests that have gone wrong in a run, while it's open and once it's over.
import json { Json }
import ./attempts { Attempt }
import ./names { TestName }
import ./report { Evidence, Line, Report }
import ./runs { RunKey }
import ./standing
import ./state { State }

// All but `retrying` are lists of the report.
pub type Status = retrying | failed | flaky | not_run

pub data Failure { test: TestName, status: Status, quarantined: Bool, attempts: List<Attempt> }
pub Failure is Json

// They're in the order of their names.
pub fn of_run(state: State, key: RunKey) -> List<Failure> {
  var found = if runs.is_over(state, key) {
    in_report(state.reports.get(key) else panic("a run ends with a report"))
  } else {
    so_far(state, key)
  }

  found.sort_by(failure => failure.test[..])
  found
}

// The test has failed, or else been lost three times.
fn is_listed(made: [Attempt]) -> Bool {
  attempts.include(made, :failed) or standing.ended_badly(made)
}

// A listed test's status in an open run, which no other run of its build can affect.
fn status_of(made: [Attempt]) -> Status {
  if not standing.is_final(made) { return :retrying }
  if attempts.include(made, :passed) { return :flaky }
  if attempts.include(made, :failed) { :failed } else { :not_run }
}

// A test's status is final just when its attempts are. It's then the list that the test deserves,
// whatever the quarantine and the build's record come to say.
pub proof fn status_foretells_report(test: Evidence) {
  require is_listed(test.attempts)
  claim (status_of(test.attempts) is :retrying) != standing.is_final_spec(test.attempts)
  claim match status_of(test.attempts) {
    :retrying => true
    :failed => test.deserves(:failed)
    :flaky => test.deserves(:flaky)
    :not_run => test.deserves(:not_run)
  }
}

fn so_far(state: State, key: RunKey) -> List<Failure> {
  var found = List<Failure>()
  for row in state.entries.all().under(key) {
    entry = row.value()
    if not is_listed(entry.attempts) { continue }
    found.push(Failure {
      test: entry.test.name,
      status: status_of(entry.attempts),
      quarantined: state.is_quarantined(key.0, entry.test.name),
      attempts: entry.attempts,
    })
  }

  found
}

// This goes by the report's own lists, since an earlier version may have judged by other rules.
fn in_report(final: Report) -> List<Failure> {
  among(final.failed, :failed) + among(final.flaky, :flaky) + among(final.not_run, :not_run)
}

fn among(lines: [Line], status: Status) -> List<Failure> {
  lines.filter(line => is_listed(line.attempts)).map(line => {
    Failure { test: line.test, status, quarantined: line.quarantined, attempts: line.attempts }
  })
}

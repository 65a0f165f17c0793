// A test's attempts in one run, and whether and where it gets another.
import ./names { RunnerName }
import ./plan { Millis }

const max_failures = 3

// Without this limit, a test that kills its runner would keep the run going.
const max_losses = 3

// `lost` means that the runner went away without giving a result, which isn't a failure.
pub type Outcome = passed | failed | skipped | lost

pub data Attempt { runner: RunnerName, outcome: Outcome, ms: Millis }

pub fn needs_retry(attempts: [Attempt]) -> Bool {
  // A test isn't given up on at its first failure or loss, and isn't tried forever.
  claim if attempts.size == 1 and attempts[0].outcome is :failed | :lost { result }
  claim if attempts.count(attempt => attempt.outcome is :failed) >= 3 { not result }
  claim if attempts.count(attempt => attempt.outcome is :lost) >= 3 { not result }

  attempts.last()?.outcome is some(:failed | :lost)
    and attempts.count(attempt => attempt.outcome is :failed) < max_failures
    and attempts.count(attempt => attempt.outcome is :lost) < max_losses
}

// A retry goes to a runner that hasn't tried the test, or if they all have, to the one that tried
// it longest ago. `present` is the run's runners, and `more_expected` says that others are due.
pub fn may_retry_on(
  attempts: [Attempt],
  runner: RunnerName,
  present: [RunnerName],
  more_expected: Bool,
) -> Bool {
  claim if not attempts.any(attempt => attempt.runner == runner) { result }

  // The runner that has just failed or lost a test only gets it again if there's nobody else.
  claim if result and attempts.last() is some(last) and last.runner == runner {
    not more_expected and every other in present { other == runner }
  }

  own = last_attempt_on(attempts, runner) else return true
  not more_expected
    and present.all(other => last_attempt_on(attempts, other) is some(theirs) and theirs >= own)
}

fn last_attempt_on(attempts: [Attempt], runner: RunnerName) -> Size? {
  attempts.find_last_where(attempt => attempt.runner == runner)
}

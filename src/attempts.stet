// A test's attempts in one run, and which runner may make the next.
import ./messages { Message }
import ./names { RunnerName }
import ./plan { Millis }

// `lost` means that the runner went away without giving a result, which isn't a failure.
pub type Outcome = passed | failed | skipped | lost

pub data Attempt { runner: RunnerName, outcome: Outcome, ms: Millis, message: Message? = none }

pub fn include(attempts: [Attempt], outcome: Outcome) -> Bool {
  claim result == include_spec(attempts, outcome)

  attempts.any(attempt => attempt.outcome == outcome)
}

pub spec fn include_spec(attempts: [Attempt], outcome: Outcome) -> Bool {
  any attempt in attempts { attempt.outcome == outcome }
}

// A retry goes to a runner that hasn't tried the test, or if they all have, to the one that tried
// it longest ago. `present` is the run's runners, and `more_expected` says that others are due.
pub fn may_retry_on(
  attempts: [Attempt],
  runner: RunnerName,
  present: [RunnerName],
  more_expected: Bool,
) -> Bool {
  claim if not attempts.any(attempt => attempt.runner == runner) { result }

  // One that has tried it only gets it again when each of the others has tried it since.
  claim if last_attempt_on(attempts, runner) is some(own) {
    result
      == (not more_expected and every other in present {
        any at in own..attempts.size { attempts[at].runner == other }
      })
  }

  // The runner that has just failed or lost a test only gets it again if there's nobody else.
  claim if result and attempts.last() is some(last) and last.runner == runner {
    not more_expected and every other in present { other == runner }
  }

  own = last_attempt_on(attempts, runner) else return true
  not more_expected
    and present.all(other => last_attempt_on(attempts, other) is some(theirs) and theirs >= own)
}

fn last_attempt_on(attempts: [Attempt], runner: RunnerName) -> Size? {
  claim if result is some(at) { at < attempts.size and attempts[at].runner == runner }
  claim every at, attempt in attempts {
    if attempt.runner == runner { result is some(last) and at <= last }
  }

  attempts.find_last_where(attempt => attempt.runner == runner)
}

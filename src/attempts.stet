// A test's attempts in one run.
import ./names { RunnerName }
import ./plan { Millis }

pub type Outcome = passed | failed | skipped
pub data Attempt { runner: RunnerName, outcome: Outcome, ms: Millis }

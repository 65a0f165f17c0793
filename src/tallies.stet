// What each runner has reported in a run, which shows whether it may be broken itself.
import ./attempts { Outcome }
import ./dispatch { RunnerKey }
import ./state { State }

const failures_to_suspect = 10

// This isn't part of a Runner, since that's dropped at each of its fetches, and after a silence.
pub data Tally { failures: Size = 0, has_passed: Bool = false }

spec fn failures_of(state: State, key: RunnerKey) -> Int { state.tallies.row(key)?.failures else 0 }

spec fn has_passed(state: State, key: RunnerKey) -> Bool {
  state.tallies.row(key)?.has_passed == true
}

pub fn add(edit state: State, key: RunnerKey, outcome: Outcome) {
  claim state.tallies.differs_only_at(old state.tallies, key)
  claim failures_of(state, key) - failures_of(old state, key)
    == if outcome is :failed { 1 } else { 0 }
  claim has_passed(state, key) == (has_passed(old state, key) or outcome is :passed)

  was = state.tallies.get(key) else Tally {}
  if outcome is :failed {
    state.tallies.put(key, Tally { ..was, failures: was.failures + 1 })
  } else if outcome is :passed and not was.has_passed {
    state.tallies.put(key, Tally { ..was, has_passed: true })
  }
}

pub fn is_suspect(state: State, key: RunnerKey) -> Bool {
  claim result == (failures_of(state, key) >= 10 and not has_passed(state, key))

  tally = state.tallies.get(key) else return false
  tally.failures >= failures_to_suspect and not tally.has_passed
}

// In a run that may stop early, a failure is confirmed before a runner goes on with its bundle.
part of dispatch

// Starts the next test of a runner that has just reported one with the setup `ready`. Its queued
// tests should take `queued_ms` after that one.
fn start_next(edit state: State, call: Call, ready: Setup?, queued_ms: Int) {
  claim state.differs_only_in(old state, call.run.0)
  claim keeps_leases(old state, state)
  claim if (old state).is_valid() { state.is_valid() and only_moves(old state, state) }

  // All that goes ahead of the runner's own queue is a waiting failure that isn't quarantined.
  claim if (old state).is_valid() {
    every key: EntryKey {
      was = (old state).entries.row(key)
      state.entries.row(key) == was
        or was?.stage == some(:queued(call.runner))
        or (old state).is_unconfirmed_at((key.0, key.1), key.2)
    }
  }

  contenders = shortlist.contenders(state, call.run, ready)
  if not contenders.is_empty()
      and best_retry(state, call, company_for(state, call), contenders, ready) is some(number) {
    total_ms = ms_with_retry(state, call, number, ready, queued_ms)
    start_test(edit state, call, number, ready, total_ms)
  } else {
    start_queued(edit state, call, ready, queued_ms)
  }
}

// The lowest goes first.
type Rank = (Int, Bool, Text)

fn rank(entry: Entry, ready: Setup?) -> Rank {
  failures = entry.attempts.count(attempt => attempt.outcome is :failed)
  (-failures, entry.test.setup != ready, entry.test.name)
}

// The number of the contender that the caller should retry now.
fn best_retry(
  state: State,
  call: Call,
  company: Company,
  contenders: [Int],
  ready: Setup?,
) -> Int? {
  claim if result is some(number) {
    contenders.has(number) and may_have(state, call, company, number)
  }

  var best: (Int, Rank)? = none
  for contender in contenders {
    entry = entry_at(state, call.run, contender)
    if not company.allows(call.runner, entry) { continue }
    own = rank(entry, ready)
    if best is not some((_, lowest)) or own < lowest { best = (contender, own) }
  }

  best?.0
}

// How long a retry and the runner's queue should take, with the retry first. That may change what
// the first queued test has to set up.
fn ms_with_retry(state: State, call: Call, number: Int, ready: Setup?, queued_ms: Int) -> Int {
  retry = entry_at(state, call.run, number).test
  var total_ms = retry.ms_after(ready) + queued_ms
  if first_queued(state, call) is some(first) {
    resumed = entry_at(state, call.run, first).test
    total_ms += resumed.ms_after(retry.setup) - resumed.ms_after(ready)
  }

  total_ms
}

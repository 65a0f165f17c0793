// The rows of an open run's tests, and the only ways to change one.
import server/store
import ./attempts { Attempt }
import ./dispatch { RunnerKey }
import ./names { RunnerName, TestName }
import ./plan { Test }
import ./runs { RunKey }
import ./shortlist
import ./standing
import ./state { State }

// The project, the run, and the test's *number*, which is where it comes in the running order.
pub type EntryKey = (Text, Text, Int)

pub fn entry_key(run: RunKey, number: Int) -> EntryKey { (run.0, run.1, number) }

// Where a test is. It has one stage, so it can't be in two bundles.
pub type Stage =
  | planned(bundle: Size)  // in a bundle that nobody has fetched
  | queued(RunnerName)     // in a runner's bundle, and not started
  | running(RunnerName)
  | waiting  // for a retry, or because its runner was lost
  | settled  // Its attempts are final.

// A test in an open run. Each has a row of its own, so that saving a result doesn't rewrite the
// suite.
pub data Entry { test: Test, stage: Stage, attempts: List<Attempt> = [] }

// One attempt at one test.
pub data Turn { test: TestName, attempt: Int }

pub fn Entry.turn(self) -> Turn { Turn { test: @test.name, attempt: @attempts.size + 1 } }

pub spec fn Entry.is_unstarted(self) -> Bool { @stage is :planned(_) | :queued(_) | :waiting }

// This is `was`, with one more attempt by the runner that was running it.
pub spec fn Entry.adds_attempt_to(self, was: Entry) -> Bool {
  size = was.attempts.size
  @test == was.test
    and @attempts.size == size + 1
    and @attempts[..size] == was.attempts[..]
    and was.stage == :running(@attempts[size].runner)
}

// This is `was`, or else `was` hadn't started, and only its stage differs.
pub spec fn Entry.is_or_moves(self, was: Entry) -> Bool {
  @test == was.test and @attempts == was.attempts and (@stage == was.stage or was.is_unstarted())
}

pub data EntryIndexes {
  planned: store.Index<(Text, Text, Int)>,
  queued: store.Index<RunnerKey>,
  waiting: store.Index<RunKey>,
  unsettled: store.Index<RunKey>,
  ended_badly: store.Index<RunKey>,
  messages: store.Index<RunKey>,  // with how many each test has
}

pub EntryIndexes is store.Indexes<EntryKey, Entry> {
  fn add_keys(edit self, key: EntryKey, entry: Entry) {
    (project, run, _) = key
    if entry.stage is not :settled { @unsettled.add((project, run)) }
    message_count = entry.attempts.count(attempt => attempt.message is not none)
    if message_count > 0 { @messages.add_amount((project, run), message_count) }
    match entry.stage {
      :planned(bundle) => @planned.add((project, run, bundle))
      :queued(runner) => @queued.add((project, run, runner))
      :waiting => @waiting.add((project, run))
      :running(_) => {}
      :settled => if standing.ended_badly(entry.attempts) { @ended_badly.add((project, run)) }
    }
  }
}

pub fn entry_at(state: State, run: RunKey, number: Int) -> Entry {
  state.entries.get(entry_key(run, number)) else panic("an open run has all of its tests")
}

spec fn is_all_settled(state: State, key: RunKey) -> Bool {
  every other: EntryKey {
    if (other.0, other.1) == key and state.entries.row(other) is some(entry) {
      entry.stage is :settled
    }
  }
}

pub fn unsettled_count(state: State, key: RunKey) -> Int {
  claim result >= 0 and (result == 0) == is_all_settled(state, key)

  state.entries.count_by(it => it.unsettled, key)
}

pub fn end_attempt(edit state: State, run: RunKey, number: Int, attempt: Attempt) {
  claim if shortlist.all_are_true(old state) { shortlist.all_are_true(state) }

  update_entry(edit state, run, number, entry => {
    entry.attempts.push(attempt)
    entry.stage = if standing.is_final(entry.attempts) { :settled } else { :waiting }
  })
}

pub fn set_stages(edit state: State, run: RunKey, numbers: [Int], stage: Stage) {
  claim every key: EntryKey {
    was = (old state).entries.row(key)
    if (key.0, key.1) == run and numbers.has(key.2) {
      was is some(entry) and state.entries.row(key) == some(Entry { ..entry, stage })
    } else {
      state.entries.row(key) == was
    }
  }

  claim if shortlist.all_are_true(old state) { shortlist.all_are_true(state) }

  for number in numbers { set_stage(edit state, run, number, stage) }
}

pub fn set_stage(edit state: State, run: RunKey, number: Int, stage: Stage) {
  claim if shortlist.all_are_true(old state) { shortlist.all_are_true(state) }

  update_entry(edit state, run, number, entry => { entry.stage = stage })
}

// Every change to an entry goes through here, which keeps its run's shortlist up to date.
inline fn update_entry(edit state: State, run: RunKey, number: Int, change: fn(edit Entry)) {
  key = entry_key(run, number)
  var entry = entry_at(state, run, number)
  shortlist.remove(edit state, key, entry)
  change(edit entry)
  shortlist.add(edit state, key, entry)
  state.entries.put(key, entry)
}

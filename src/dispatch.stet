// Hands a run's tests to its runners, and takes their results.
//
// A runner starts only the test that it was last told to, and gets the next in the reply to its
// result. So the server always knows which of a bundle's tests haven't started.
part bundles, retries

import error
import ./attempts { Attempt }
import ./endings
import ./entries { Entry, EntryKey, Stage, Turn, entry_at, entry_key }
import ./history
import ./names { RunnerName }
import ./plan { Setup }
import ./runs { RunKey }
import ./shortlist
import ./standing
import ./state { State }
import ./takeover { Remainder }
import ./tallies

const max_runners_per_run = 2_000

// How long a runner may be silent before its tests can be given to others.
const lease = 2m

pub type RunnerKey = (Text, Text, RunnerName)  // the project, the run and the runner's name

// A runner's place in its bundle.
pub data Work {
  running: Int,  // the number of its test
  started_at: Moment,
  expected_ms: Size,  // with the test's setup, if the runner has to do that first
  queued_ms: Size,    // how long the rest should take, so that finding the longest bundle is cheap
}

// A test that's overdue is expected to run over by as much again. If it counted as nearly done,
// the tests behind one that hangs would never be worth moving.
fn Work.running_ms(self, now: Moment) -> Size {
  spec spent = (now - @started_at).ms()
  claim result == if spent <= @expected_ms { @expected_ms - spent } else { spent - @expected_ms }

  (@expected_ms - (now - @started_at).ms()).abs()
}

pub data Runner { heard_at: Moment, work: Work? = none, last_reported: Turn? = none }

fn Runner.is_silent(self, now: Moment) -> Bool { now - @heard_at > lease }

// A runner that's making a request.
pub data Call { run: RunKey, runner: RunnerName, now: Moment }

fn Call.runner_key(self) -> RunnerKey { (@run.0, @run.1, @runner) }

// The runner's lease starts afresh at this call, unless the run is over.
spec fn Call.is_heard_in(self, state: State) -> Bool {
  state.runs.row(@run)?.ending is not none
    or state.runners.row(@runner_key())?.heard_at == some(@now)
}

// Gives the runner a bundle, and starts its first test. It's empty if there's nothing to do now.
pub fn fetch(edit state: State, call: Call) -> List<Entry> {
  claim state.differs_only_in(old state, call.run.0)
  claim if succeeds { call.is_heard_in(state) }
  claim if succeeds and (old state).is_valid() {
    state.is_valid() and state.advances(old state) and state.ends_runs_truly(old state)
  }

  if runs.is_over(state, call.run) { return [] }

  // A lost attempt may have been the last one that the run was waiting for, or may stop it.
  has_lost_attempt = drop_lost_runners(edit state, call)
  if has_lost_attempt {
    endings.finish_if_due(edit state, call.run, call.now, proof_only(old state))
    if runs.is_over(state, call.run) { return [] }
  }

  check_in(edit state, call)
  company = company_for(state, call)
  hand_out(edit state, call, company)
}

// Saves the result of the runner's test, and returns the one that it should run next. A result
// that's sent twice in a row only counts once.
pub fn record(edit state: State, call: Call, turn: Turn, attempt: Attempt) -> Entry? {
  require attempt.runner == call.runner
  claim state.differs_only_in(old state, call.run.0)
  claim if succeeds { call.is_heard_in(state) }
  claim if succeeds and (old state).is_valid() {
    state.is_valid() and state.advances(old state) and state.ends_runs_truly(old state)
  }

  // A new result is saved as an attempt at the runner's own test, and under its own run's build.
  // A repeat adds nothing to the build's record.
  claim if succeeds and (old state).is_valid() {
    (old state).runners.row(call.runner_key()) is some(sender)
      and (old state).runs.row(call.run) is some(run)
      and if sender.last_reported == some(turn) {
        identical(state.outcomes, old state.outcomes)
      } else {
        sender.work is some(work)
          and (old state).entries.row(entry_key(call.run, work.running))?.test.name == turn.test
          and state.gains(old state, entry_key(call.run, work.running), attempt.outcome)
          and history.records(old state, state, (call.run.0, run.build, turn.test), attempt.outcome)
      }
  }

  runs.check_open(state, call.run)
  runner = state.runners.get(call.runner_key()) else fail not_running()
  if runner.last_reported == some(turn) {
    renew_lease(edit state, call)
  } else {
    (work, ready) = check_turn(state, call, runner, turn)
    save_result(edit state, call, work.running, turn, attempt)
    if runs.find(state, call.run).stop_after is not none { shortlist.refresh(edit state, call.run) }

    // So what `start_next` claims of a valid state holds at each result.
    prove if (old state).is_valid() { state.is_valid() }
    start_next(edit state, call, ready, work.queued_ms)
    renew_lease(edit state, call)
    endings.finish_if_due(edit state, call.run, call.now, proof_only(old state))
    if runs.is_over(state, call.run) { return none }
  }

  entry_at(state, call.run, try runner_at(state, call.runner_key()).work?.running)
}

// Refuses any turn but the one that the runner was told to run. Returns the runner's work, and the
// setup that this test leaves it with.
fn check_turn(state: State, call: Call, runner: Runner, turn: Turn) -> (Work, Setup?) {
  work = runner.work else fail not_running()
  entry = entry_at(state, call.run, work.running)
  if entry.turn() != turn { fail not_running() }
  (work, entry.test.setup)
}

// Adds a new result to its test, its project's history and its runner's tally, and frees the
// runner.
fn save_result(edit state: State, call: Call, number: Int, turn: Turn, attempt: Attempt) {
  spec key = entry_key(call.run, number)
  claim state.differs_only_in(old state, call.run.0)
  claim keeps_leases(old state, state) and identical(state.runs, old state.runs)
  claim if succeeds {
    state.entries.differs_only_at(old state.entries, key)
      and state.gains(old state, key, attempt.outcome)
      and (old state).runs.row(call.run) is some(run)
      and history.records(old state, state, (call.run.0, run.build, turn.test), attempt.outcome)
  }

  claim if succeeds
      and (old state).is_valid()
      and (old state).runners.row(call.runner_key())?.work?.running == number
      and attempt.runner == call.runner {
    state.is_valid()
      and (old state).entries.row(key) is some(was)
      and state.entries.row(key) is some(now)
      and now.adds_attempt_to(was)
  }

  entries.end_attempt(edit state, call.run, number, attempt)
  build = runs.find(state, call.run).build
  history.record(edit state, (call.run.0, build, turn.test), attempt, call.now)
  tallies.add(edit state, call.runner_key(), attempt.outcome)
  var runner = runner_at(state, call.runner_key())
  runner.work = none
  runner.last_reported = turn
  state.runners.put(call.runner_key(), runner)
}

// Keeps a runner's bundle for it during a long test.
pub fn keep_alive(edit state: State, call: Call) {
  claim state.differs_only_in(old state, call.run.0)
  claim if succeeds { call.is_heard_in(state) }

  runs.check_open(state, call.run)
  if state.runners.get(call.runner_key())?.work is none { fail not_running() }
  renew_lease(edit state, call)
}

// Notes that the runner has been heard from, unless it has already been dropped.
pub fn renew_lease(edit state: State, call: Call) {
  var runner = state.runners.get(call.runner_key()) else return
  runner.heard_at = call.now
  state.runners.put(call.runner_key(), runner)
}

fn not_running() -> error.Error {
  error.conflict("That isn't what this runner was told to run.", code: "not_running")
}

// Takes back the bundles of silent runners. It takes the caller's too, since one that asks for a
// bundle while it has one has restarted, perhaps because of the test that it was running.
// Returns whether any of them was running a test.
fn drop_lost_runners(edit state: State, call: Call) -> Bool {
  claim state.differs_only_in(old state, call.run.0)
  claim if (old state).is_valid() { state.is_valid() and only_loses(old state, state) }

  var lost = List<RunnerKey>()
  for row in state.runners.all().under(call.run) {
    key = row.key()
    if key.2 == call.runner or row.value().is_silent(call.now) { lost.push(key) }
  }

  has_lost_attempt = lost.any(key => state.runners.get(key)?.work is not none)
  for key in lost {
    invariant state.differs_only_in(old state, call.run.0)

    // However many runners are dropped, no test loses more than one attempt.
    invariant if (old state).is_valid() { state.is_valid() and only_loses(old state, state) }

    drop_runner(edit state, key, call.now)
  }

  has_lost_attempt
}

fn drop_runner(edit state: State, key: RunnerKey, now: Moment) {
  claim state.differs_only_in(old state, key.0)
  claim if (old state).is_valid() { state.is_valid() and only_loses(old state, state) }

  run: RunKey = (key.0, key.1)
  if runner_at(state, key).work is some(work) {
    ms = (now - work.started_at).ms().clamp(0, plan.longest_ms)  // The clock may have moved.
    loss = Attempt { runner: key.2, outcome: :lost, ms }
    entries.end_attempt(edit state, run, work.running, loss)
  }

  entries.set_stages(edit state, run, queued_numbers(state, key), :waiting)
  state.runners.remove(key)
}

// Each test is as it was, or is waiting in place of being queued, or has lost its attempt.
spec fn only_loses(before: State, after: State) -> Bool {
  every key: EntryKey {
    match (before.entries.row(key), after.entries.row(key)) {
      (some(was), some(now)) => now == was
        or (now.stage is :waiting and now.is_or_moves(was))
        or (now.stage is :waiting | :settled
          and now.adds_attempt_to(was)
          and now.attempts[was.attempts.size].outcome is :lost)
      (was, now) => was is none and now is none
    }
  }
}

// Nothing has changed about the tests, but the stages of some that hadn't started.
spec fn only_moves(before: State, after: State) -> Bool {
  every key: EntryKey {
    match (before.entries.row(key), after.entries.row(key)) {
      (some(was), some(now)) => now.is_or_moves(was)
      (was, now) => was is none and now is none
    }
  }
}

spec fn keeps_leases(before: State, after: State) -> Bool {
  every key: RunnerKey {
    after.runners.row(key)?.heard_at == before.runners.row(key)?.heard_at
  }
}

fn check_in(edit state: State, call: Call) {
  claim state.differs_only_in(old state, call.run.0)
  claim if succeeds {
    state.runners.row(call.runner_key())?.heard_at == some(call.now)
  }

  claim state.ends_no_run(old state) and if (old state).is_valid() { state.is_valid() }

  if state.runners.count_under(call.run) >= max_runners_per_run {
    fail error.conflict("The run has too many runners.", code: "too_many_runners")
  }

  state.runners.insert(call.runner_key(), Runner { heard_at: call.now })
  var run = runs.find(state, call.run)
  if run.first_fetch_at is none {
    run.first_fetch_at = call.now
    state.runs.put(call.run, run)
  }
}

// Starts the first of the runner's queued tests, if it has any. They should take `queued_ms`.
fn start_queued(edit state: State, call: Call, ready: Setup?, queued_ms: Int) {
  claim only_moves(old state, state)
  claim keeps_leases(old state, state)
  claim if (old state).runners_hold_their_tests() { state.runners_hold_their_tests() }
  claim if (old state).stages_fit_attempts() { state.stages_fit_attempts() }
  claim if shortlist.all_are_true(old state) { shortlist.all_are_true(state) }

  // Only a test from the runner's own queue is touched.
  claim every key: EntryKey {
    was = (old state).entries.row(key)
    state.entries.row(key) == was or was?.stage == some(:queued(call.runner))
  }

  if first_queued(state, call) is some(number) {
    start_test(edit state, call, number, ready, queued_ms)
  }
}

// Starts a test on a runner whose last one had the setup `ready`. This test and those that stay
// queued should take `total_ms` between them.
fn start_test(edit state: State, call: Call, number: Int, ready: Setup?, total_ms: Int) {
  entries.set_stage(edit state, call.run, number, :running(call.runner))
  ms = entry_at(state, call.run, number).test.ms_after(ready)
  var runner = runner_at(state, call.runner_key())
  runner.work = Work {
    running: number,
    started_at: call.now,
    expected_ms: ms,
    queued_ms: total_ms - ms,
  }

  state.runners.put(call.runner_key(), runner)
}

fn first_queued(state: State, call: Call) -> Int? {
  queued = state.entries.all_with_key(it => it.queued, call.runner_key()).limit(1).keys()
  queued.first()?.2
}

fn runner_at(state: State, key: RunnerKey) -> Runner {
  state.runners.get(key) else panic("the runner has checked in")
}

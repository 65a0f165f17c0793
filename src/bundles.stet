// Chooses a runner's next bundle: a planned one, or the tests that are waiting, or another's tail.
part of dispatch

// How long after the first runner the others may take to turn up, before retries stop waiting.
const arrival_time = 2m

// Gives a runner that has just checked in its bundle, and starts the first test.
fn hand_out(edit state: State, call: Call, company: Company) -> List<Entry> {
  claim state.differs_only_in(old state, call.run.0)
  claim only_moves(old state, state)
  claim keeps_leases(old state, state)
  claim if (old state).is_valid() { state.is_valid() }

  // Nothing leaves another runner's bundle but the best tail.
  claim every key: EntryKey {
    if (old state).entries.row(key)?.stage is some(:queued(busy))
        and busy != call.runner
        and state.entries.row(key)?.stage != some(:queued(busy)) {
      best_tail(old state, call, company) is some(tail)
        and tail.from == (key.0, key.1, busy)
        and tail.numbers.has(key.2)
    }
  }

  // A suspect takes nothing from another runner that hasn't failed in the run.
  claim every key: EntryKey {
    if tallies.is_suspect(old state, call.runner_key())
        and (old state).entries.row(key) is some(was)
        and was.stage is :queued(busy)
        and busy != call.runner
        and state.entries.row(key)?.stage != some(was.stage) {
      attempts.include_spec(was.attempts, :failed)
    }
  }

  // If there's no other work, then all of that tail becomes the caller's.
  claim if next_planned(old state, call.run).is_empty()
      and waiting_for(old state, call, company).is_empty()
      and best_tail(old state, call, company) is some(tail) {
    every number in tail.numbers {
      stage_of(state, call.run, number) is some(:queued(holder) | :running(holder))
        and holder == call.runner
    }
  }

  // Whatever kind of bundle it is, it keeps to the rule for retries.
  claim if (old state).is_valid() {
    every entry in result {
      attempts.may_retry_on(entry.attempts, call.runner, company.present, company.more_expected)
    }
  }

  var numbers = next_planned(state, call.run)
  if numbers.is_empty() { numbers = waiting_for(state, call, company) }
  if numbers.is_empty() and best_tail(state, call, company) is some(tail) {
    _ = state.runners.update(tail.from, busy => { busy.work = tail.work_left })
    numbers = tail.numbers
  }

  entries.set_stages(edit state, call.run, numbers, :queued(call.runner))
  bundle = numbers.map(number => entry_at(state, call.run, number))
  start_queued(edit state, call, none, plan.total_ms(bundle.map(entry => entry.test), none))
  bundle
}

spec fn stage_of(state: State, run: RunKey, number: Int) -> Stage? {
  state.entries.row(entry_key(run, number))?.stage
}

// The numbers of the tests in the first bundle that nobody has fetched.
fn next_planned(state: State, run: RunKey) -> List<Int> {
  claim every number in result { stage_of(state, run, number) is some(:planned(_)) }

  first = state.entries.all_by(it => it.planned).under(run).limit(1).values()
  [Entry { stage: :planned(bundle), .. }] = first else return []
  state.entries.all_with_key(it => it.planned, (run.0, run.1, bundle)).keys().map(key => key.2)
}

// Who else could take a retry. A silent runner doesn't count, even before a fetch has dropped it.
data Company { present: List<RunnerName>, more_expected: Bool }

fn company_for(state: State, call: Call) -> Company {
  run = runs.find(state, call.run)
  var present = List<RunnerName>()
  for row in state.runners.all().under(call.run) {
    if not row.value().is_silent(call.now) { present.push(row.key().2) }
  }

  more_expected = present.size < run.runners
    and run.first_fetch_at is some(first)
    and call.now < first + arrival_time

  Company { present, more_expected }
}

fn Company.allows(self, runner: RunnerName, entry: Entry) -> Bool {
  attempts.may_retry_on(entry.attempts, runner, @present, @more_expected)
}

spec fn may_have(state: State, call: Call, company: Company, number: Int) -> Bool {
  state.entries.row(entry_key(call.run, number)) is some(entry)
    and attempts.may_retry_on(entry.attempts, call.runner, company.present, company.more_expected)
}

// Whether the caller may take this test from another runner.
spec fn may_take(state: State, call: Call, company: Company, number: Int) -> Bool {
  may_have(state, call, company, number)
    and if tallies.is_suspect(state, call.runner_key()) {
      state.entries.row(entry_key(call.run, number)) is some(entry)
        and attempts.include_spec(entry.attempts, :failed)
    }
}

spec fn is_on_offer(state: State, call: Call, company: Company, number: Int) -> Bool {
  stage_of(state, call.run, number) is some(:waiting) and may_have(state, call, company, number)
}

// A runner takes all the waiting tests that it may, so that those which share a setup pay for it
// once. But an excused test's retry could hold up the others, so it's left for later.
fn waiting_for(state: State, call: Call, company: Company) -> List<Int> {
  claim every number in result { stage_of(state, call.run, number) is some(:waiting) }
  claim every number in result { may_have(state, call, company, number) }

  // It gets each one that isn't excused, and no others, or else each one that is.
  claim every number: Int {
    if is_on_offer(state, call, company, number) and not state.is_excused_at(call.run, number) {
      result.has(number) and every given in result { not state.is_excused_at(call.run, given) }
    }
  }

  claim every number: Int {
    if is_on_offer(state, call, company, number) and not result.has(number) {
      any given in result { not state.is_excused_at(call.run, given) }
    }
  }

  var awaited = List<Int>(), excused = List<Int>()
  for row in state.entries.all_with_key(it => it.waiting, call.run) {
    invariant every number: Int {
      is_seen = is_on_offer(state, call, company, number)
        and _rest.rows_left().get(entry_key(call.run, number)) is none
      awaited.has(number) == (is_seen and not state.is_excused_at(call.run, number))
        and excused.has(number) == (is_seen and state.is_excused_at(call.run, number))
    }

    entry = row.value()
    if not company.allows(call.runner, entry) { continue }
    if standing.is_excused(entry.attempts, state.is_quarantined(call.run.0, entry.test.name)) {
      excused.push(row.key().2)
    } else {
      awaited.push(row.key().2)
    }
  }

  if awaited.is_empty() { excused } else { awaited }
}

// The tests to take from a busy runner, and what that leaves it with.
data Tail { from: RunnerKey, numbers: List<Int>, work_left: Work }

// The tail of the longest bundle that has one, if it's worth moving to the caller.
fn best_tail(state: State, call: Call, company: Company) -> Tail? {
  claim match longest_bundle(state, call) {
    some((key, work)) => {
      numbers = [work.running] + queued_numbers(state, key)
      match remainder_of(state, call, company, work, numbers).best_cut() {
        some(cut) => result is some(tail) and tail.from == key and every number: Int {
          tail.numbers.has(number)
            == (numbers[cut..].has(number) and may_take(state, call, company, number))
        }
        none => result is none
      }
    }
    none => result is none
  }

  claim if result is some(tail) {
    (tail.from.0, tail.from.1) == call.run
      and state.runners.row(tail.from)?.work?.running == tail.work_left.running
      and every number in tail.numbers {
        stage_of(state, call.run, number) == some(:queued(tail.from.2))
          and may_take(state, call, company, number)
      }
  }

  (key, work) = try longest_bundle(state, call)
  numbers = [work.running] + queued_numbers(state, key)
  remainder = remainder_of(state, call, company, work, numbers)
  cut = try remainder.best_cut()
  var moved = List<Int>(), kept = copy remainder.tests[1..cut]
  for at in cut..numbers.size {
    invariant every number: Int {
      moved.has(number) == (numbers[cut..at].has(number) and may_take(state, call, company, number))
    }

    if remainder.may_move[at] { moved.push(numbers[at]) } else { kept.push(remainder.tests[at]) }
  }

  queued_ms = plan.total_ms(kept, remainder.tests[0].setup)
  Tail { from: key, numbers: moved, work_left: Work { ..work, queued_ms } }
}

// What's left of a busy runner's bundle, whose tests have these numbers, and which of them the
// caller may take.
fn remainder_of(
  state: State,
  call: Call,
  company: Company,
  work: Work,
  numbers: [Int],
) -> Remainder {
  claim result.running_ms == work.running_ms(call.now) and result.tests.size == numbers.size
  claim every at, number in numbers {
    state.entries.row(entry_key(call.run, number))?.test == result.tests[at]
  }

  // A retry that the caller mayn't have yet stays with the busy runner. If the caller is a suspect,
  // so does any test that hasn't failed. Nothing else limits the cut.
  claim every at, number in numbers {
    result.may_move[at] == may_take(state, call, company, number)
  }

  bundle = numbers.map(number => entry_at(state, call.run, number))
  is_suspect = tallies.is_suspect(state, call.runner_key())
  Remainder {
    tests: bundle.map(entry => entry.test),
    running_ms: work.running_ms(call.now),
    may_move: bundle.map(entry => {
      company.allows(call.runner, entry)
        and (not is_suspect or attempts.include(entry.attempts, :failed))
    }),
  }
}

fn longest_bundle(state: State, call: Call) -> (RunnerKey, Work)? {
  claim if result is some((key, work)) {
    (key.0, key.1) == call.run and state.runners.row(key)?.work == some(work) and work.queued_ms > 0
  }

  // No bundle of this run that has unstarted tests has more time left.
  claim every name: RunnerName {
    if state.runners.row((call.run.0, call.run.1, name))?.work is some(other)
        and other.queued_ms > 0 {
      result is some((_, work))
        and other.running_ms(call.now) + other.queued_ms
          <= work.running_ms(call.now) + work.queued_ms
    }
  }

  var longest: (RunnerKey, Work)? = none, longest_ms = 0
  for row in state.runners.all().under(call.run) {
    invariant if longest is some((_, work)) {
      longest_ms == work.running_ms(call.now) + work.queued_ms
    } else {
      longest_ms == 0
    }

    invariant every key: RunnerKey {
      if (key.0, key.1) == call.run
          and _rest.rows_left().get(key) is none
          and state.runners.row(key)?.work is some(other)
          and other.queued_ms > 0 {
        other.running_ms(call.now) + other.queued_ms <= longest_ms
      }
    }

    work = row.value().work else continue
    ms = work.running_ms(call.now) + work.queued_ms
    if work.queued_ms > 0 and ms > longest_ms {
      longest = (row.key(), work)
      longest_ms = ms
    }
  }

  longest
}

fn queued_numbers(state: State, runner: RunnerKey) -> List<Int> {
  claim every number: Int {
    result.has(number) == (stage_of(state, (runner.0, runner.1), number) == some(:queued(runner.2)))
  }

  claim every at in 1..result.size { result[at - 1] < result[at] }

  state.entries.all_with_key(it => it.queued, runner).keys().map(key => key.2)
}

// These play whole runs, and compare each report with what the runners themselves saw happen.
import tasks
import server/saved_state
import server/scenarios
import ./attempts { Outcome }
import ./failures { Failure }
import ./main { with_server }
import ./names { Build, TestName }
import ./plan { Test }
import ./report { Line, Report, Verdict }
import ./runs { Draft, Reason }
import ./scenes { Started, names_in, new_team }
import ./shortlist { Shortlists }
import ./state { Quarantined }

type Name = r1 | r2 | r3
type Ms = Int where 1 <= it <= 100_000
type Sharing = nothing | cheap | costly
type Few = Int where 1 <= it <= 3
data Drawn { ms: Ms, sharing: Sharing, quarantined: Bool }

// Three runs of one suite are open at once.
table Which | build: Build {
  first     | "b1"
  twin      | "b1"
  other     | "b2"
}

fn Which.key(self) -> RunKey { ("shop", @name) }

table Ends | outcome: Outcome {
  passing  | :passed
  failing  | :failed
  skipping | :skipped
}

// Each step is about the run that was last switched to.
type Step =
  | ask(Name)
  | pass(Name)
  | fail_test(Name)
  | skip(Name)
  | send_again(Name, Ends)
  | beat(Name)
  | pause(Ms)
  | flip_quarantine(Few)
  | switch_to(Which)
  | cancel
  | restart

// A result that the server took.
data Accepted { run: Which, turn: Turn, attempt: Attempt }

// All but `state` is what the runners and the maintainer know for themselves.
type World {
  state: State = State {},
  now: Moment = Moment.epoch(),
  current: Which = :first,
  stop_after: Few? = none,
  names: List<TestName> = [],
  quarantined: Set<TestName> = Set(),
  told: Map<(Which, Name), Turn> = Map(),  // what each runner believes that it's running
  last_sent: Map<(Which, Name), Turn> = Map(),
  answered_at: Map<(Which, Name), Moment> = Map(),  // for each runner that hasn't lapsed
  handed_out: Set<(Which, Turn)> = Set(),
  cut_short: Set<(Which, TestName)> = Set(),  // those that were running as their run ended
  accepted: List<Accepted> = [],
  reports: Map<Which, Report> = Map(),  // as each was when its run ended
  last_listed: Map<Which, List<Failure>> = Map(),
}

fn test_name(at: Int) -> TestName { "t{at.zero_pad(2)}" }

fn World.new(drawn: [Drawn], runners: Few, stop_after: Few? = none) -> World {
  var world = World { stop_after }, tests = List<Test>()
  world.state.roles.put(("shop", "ann"), :maintainer)
  for at, each in drawn {
    setup = match each.sharing {
      :nothing => none
      :cheap => some(Setup { name: "cheap", ms: 10 })
      :costly => some(Setup { name: "costly", ms: 30_000 })
    }

    tests.push(Test { name: test_name(at), ms: each.ms, setup })
    world.names.push(test_name(at))
    if each.quarantined { world.flip_quarantine(test_name(at)) }
  }

  for run in Which.all {
    draft = Draft(run.build, runners, plan.running_order(tests), stop_after)
    runs.begin(edit world.state, run.key(), draft, world.now)
  }

  world
}

fn World.call(self, name: Name) -> Call {
  Call { run: @current.key(), runner: name.name, now: @now }
}

fn World.is_over(self) -> Bool { @reports.has(@current) }

fn World.flip_quarantine(edit self, test: TestName) {
  if @quarantined.has(test) {
    _ = @quarantined.swap_remove(test)
    @state.quarantine.remove(("shop", test))
  } else {
    @quarantined.add(test)
    @state.quarantine.put(("shop", test), Quarantined { reason: "", since: @now })
  }

  @state.shortlists.mark_stale("shop")
}

// The results that the current run has taken for a test.
fn World.results(self, test: TestName) -> List<Accepted> {
  @accepted.filter(each => each.run == @current and each.turn.test == test)
}

fn World.times_started(self, test: TestName) -> Int {
  @handed_out.count(((run, turn)) => run == @current and turn.test == test)
}

// An attempt that was started and has no result counts as lost.
fn World.is_final_if_lost(self, test: TestName) -> Bool {
  results = @results(test)
  failed = results.count(each => each.attempt.outcome is :failed)
  results.size > failed or failed == 3 or @times_started(test) - results.size == 3
}

// A runner keeps its test until the run ends, or another asks after it's been silent for too long.
fn World.holds_a_test(self, name: Name) -> Bool {
  not @is_over() and @told.has((@current, name)) and @answered_at.has((@current, name))
}

fn World.is_running(self, test: TestName) -> Bool {
  if @is_over() { return @cut_short.has((@current, test)) }
  Name.all.any(name => @holds_a_test(name) and @told[(@current, name)].test == test)
}

fn World.is_final(self, test: TestName) -> Bool {
  @is_final_if_lost(test) and not @is_running(test)
}

fn World.attempts_ended(self, test: TestName) -> Int {
  @times_started(test) - (if @is_running(test) { 1 } else { 0 })
}

// A quarantined test still has to run, but then nobody waits for it.
fn World.is_excused(self, test: TestName) -> Bool {
  @quarantined.has(test) and not @results(test).is_empty()
}

// How the current run should end, now that an attempt has.
fn World.due_ending(self) -> Reason? {
  if @names.all(test => @is_final(test) or @is_excused(test)) { return :completed }
  broken = @names.count(test => {
    @is_final(test) and @verdict(test) is :failed | :not_run and not @quarantined.has(test)
  })

  if broken >= try @stop_after { :stopped } else { none }
}

fn World.note_answer(edit self, name: Name) { @answered_at[(@current, name)] = @now }

fn World.tell(edit self, name: Name, turn: Turn?) {
  _ = @told.swap_remove((@current, name))
  given = turn else return
  expect given.attempt == @times_started(given.test) + 1  // No attempt is started twice.
  expect not @is_final_if_lost(given.test)
  @handed_out.add((@current, given))
  @told[(@current, name)] = given
}

fn World.send(edit self, name: Name, outcome: Outcome) {
  turn = copy (@told.get((@current, name)) else return)
  call = @call(name)
  attempt = Attempt { runner: name.name, outcome, ms: 1 }
  @last_sent[(@current, name)] = turn
  (waiting, queued) = (@names_at(:waiting), @names_at(:queued(name.name)))
  own_next: TestName? = queued.first()
  next = record(edit @state, call, turn, attempt) catch e {
    expect e.status == 409 and not @holds_a_test(name)
    return @tell(name, none)
  }

  expect @holds_a_test(name)
  @note_answer(name)
  @accepted.push(Accepted { run: @current, turn, attempt })
  @tell(name, none)

  // A retry comes before the runner's own queue, unless the run has ended.
  due = if @due_ending() is none {
    @due_retry(name, turn.test, waiting) else own_next
  } else {
    none
  }

  expect next?.test.name == due
  @tell(name, next?.turn())
}

// The retry that a runner should get for its result, given the tests that were waiting before it.
fn World.due_retry(self, name: Name, reported: TestName, waiting: [TestName]) -> TestName? {
  if @stop_after is none { return none }
  entries = @entries()
  ready = entries.first_where(entry => entry.test.name == reported)?.test.setup
  present = Name.all
    .filter(
      other => @answered_at.get((@current, other)) is some(at) and @now - at <= 2m
    ).map<RunnerName>(other => other.name)
  run = runs.find(@state, @current.key())
  more_expected = present.size < run.runners and @now - (try run.first_fetch_at) < 2m
  for times_failed in [2, 1] {
    for is_set_up in [true, false] {
      for Entry { test, attempts: made, .. } in entries.sorted_by(entry => entry.test.name[..]) {
        if (test.name == reported or waiting.has(test.name))
            and not @is_final_if_lost(test.name)
            and not @quarantined.has(test.name)
            and @results(test.name).size == times_failed
            and (test.setup == ready) == is_set_up
            and attempts.may_retry_on(made, name.name, present, more_expected) {
          return test.name
        }
      }
    }
  }

  none
}

fn World.entries(self) -> List<Entry> { @state.entries.all().under(@current.key()).values() }

fn World.names_at(self, stage: Stage) -> List<TestName> {
  @entries().filter(entry => entry.stage == stage).map(entry => entry.test.name)
}

// A repeat gets the same reply or a refusal, and saves nothing even if its outcome differs.
fn World.send_again(edit self, name: Name, outcome: Outcome) {
  turn = copy (@last_sent.get((@current, name)) else return)
  call = @call(name)
  next = record(edit @state, call, turn, Attempt { runner: name.name, outcome, ms: 1 }) catch e {
    expect e.status == 409
    return
  }

  expect next?.turn() == @told.get((@current, name))
  @note_answer(name)
}

fn World.beat(edit self, name: Name) {
  call = @call(name)
  keep_alive(edit @state, call) catch e {
    expect e.status == 409 and not @holds_a_test(name)
    return
  }

  expect @holds_a_test(name)
  @note_answer(name)
}

fn World.is_suspect(self, name: Name) -> Bool {
  outcomes = @accepted
    .filter(each => each.run == @current and each.attempt.runner == name.name)
    .map(each => each.attempt.outcome)
  outcomes.count(outcome => outcome is :failed) >= 10 and not outcomes.has(:passed)
}

fn World.has_failed(self, test: TestName) -> Bool {
  @results(test).any(each => each.attempt.outcome is :failed)
}

// The runner has just fetched this bundle, and any that had lapsed have been forgotten.
fn World.check_bundle(self, name: Name, before: State, bundle: [Entry]) {
  for was in before.entries.all().under(@current.key()).values() {
    if not bundle.any(entry => entry.test == was.test) { continue }
    is_taken_over = Name.all.any(other => {
      other != name and was.stage == :queued(other.name) and @holds_a_test(other)
    })

    if is_taken_over and @is_suspect(name) { expect @has_failed(was.test.name) }
    if was.stage is :waiting and @is_excused(was.test.name) {
      @check_holds_nothing_up(name, bundle)
    }
  }
}

// The runner has been given a retry that the run won't wait for. No test that the run does wait for
// shares that bundle, or was left waiting though this runner could have had it.
fn World.check_holds_nothing_up(self, name: Name, bundle: [Entry]) {
  expect bundle.all(entry => @is_excused(entry.test.name))
  for entry in @entries() {
    if entry.stage is :waiting and not @is_excused(entry.test.name) {
      expect entry.attempts.any(attempt => attempt.runner == name.name)
    }
  }
}

fn World.take_step(edit self, step: Step) {
  before = copy @state
  key = @current.key()
  ended_before = @names.map(test => @attempts_ended(test))
  match step {
    :ask(name) => {
      call = @call(name)
      bundle = fetch(edit @state, call)
      if @state.runners.count_under(key) > 1 {
        expect bundle.all(entry => entry.attempts.last()?.runner != some(call.runner))
      }

      asked = @current
      @answered_at.retain(((run, _), at) => run != asked or call.now - at <= 2m)
      @note_answer(name)
      @check_bundle(name, before, bundle)
      @tell(name, bundle.first()?.turn())
    }
    :pass(name) => @send(name, :passed)
    :fail_test(name) => @send(name, :failed)
    :skip(name) => @send(name, :skipped)
    :send_again(name, ends) => @send_again(name, ends.outcome)
    :beat(name) => @beat(name)
    :pause(ms) => @now += Duration.from_ms(ms)
    :flip_quarantine(number) => @flip_quarantine(test_name(number - 1))
    :switch_to(run) => {
      @current = run
      return
    }
    :restart => {
      @state.shortlists = Shortlists()
      @state.last_awaited.clear()
    }
    :cancel => endings.finish(edit @state, key, :canceled, @now) catch e {
      expect e.status == 409 and @is_over()
    }
  }

  // No stored rule refuses a fair change.
  var tx = saved_state.fake_tx("ann", @now)
  saved_state.run_rules(before, @state, edit tx)
  expect tx.broken_rule is none

  if not @is_over() and step is not :cancel {
    has_attempt_ended = @names.map(test => @attempts_ended(test)) != ended_before
    expect runs.find(@state, key).ending?.reason
      == if has_attempt_ended { @due_ending() } else { none }
  }

  if not @is_over() and @state.reports.get(@current.key()) is some(report) {
    @check_report(report)
    for test in @names.filter(name => @is_running(name)) { @cut_short.add((@current, test)) }
    @reports[@current] = report
  }

  @check_failures()
  @check_queued_times()
  @check_shortlist()
  for name in Name.all {
    is_suspect = tallies.is_suspect(@state, @call(name).runner_key())
    expect is_suspect == (@is_suspect(name) and not @is_over())
  }
}

// A shortlist that has been kept up to date is the same as a new one, and goes when its run ends.
fn World.check_shortlist(self) {
  (run, kept) = (@current.key(), @state.shortlists)
  if @is_over() {
    expect kept.broken_count(run) is none and shortlist.contenders(@state, run, none).is_empty()
  }

  if kept.broken_count(run) is none { return }
  var fresh = copy @state
  fresh.shortlists = Shortlists()
  shortlist.refresh(edit fresh, run)
  expect kept.broken_count(run) == fresh.shortlists.broken_count(run)
  for ready in Set.of(@entries().map(entry => entry.test.setup)) {
    expect shortlist.contenders(@state, run, ready) == shortlist.contenders(fresh, run, ready)
  }
}

fn World.check_failures(edit self) {
  listed = failures.of_run(@state, @current.key())
  expect listed.map(item => item.test) == @names.filter(test => {
    results = @results(test)
    results.any(each => each.attempt.outcome is :failed)
      or @attempts_ended(test) - results.size == 3
  })

  for item in listed {
    expect item.attempts.size == @attempts_ended(item.test)
    if @reports.get(@current) is some(report) {
      verdict = Verdict.from_name(item.status.name) else panic("an ended run has a retry")
      line = Line { test: item.test, quarantined: item.quarantined, attempts: item.attempts }
      expect lines_in(report, verdict).has(line)
    } else {
      expect item.quarantined == @quarantined.has(item.test)
      expect item.status.name
        == if @is_final(item.test) { @verdict(item.test).name } else { "retrying" }
    }
  }

  // Only a test that's retrying can change.
  for was in @last_listed.get_or_insert(@current, []) {
    expect was.status is :retrying
      or listed.any(item => item == Failure { ..was, quarantined: item.quarantined })
  }

  @last_listed[@current] = listed
}

// How long one runner needs for these, going by their set of setups and not by their order.
fn time_for(tests: [Test]) -> Int {
  setups = Set.of(tests.filter_map(test => test.setup)).keys()
  tests.sum(test => Int(test.ms)) + setups.sum(setup => Int(setup.ms))
}

// Each runner's saved total is the time that its queued tests should take.
fn World.check_queued_times(self) {
  for row in @state.runners.all() {
    key: RunKey = (row.key().0, row.key().1)
    queued = queued_numbers(@state, row.key()).map(number => entry_at(@state, key, number).test)
    if row.value().work is some(work) {
      running = entry_at(@state, key, work.running)
      expect running.stage == :running(row.key().2)

      // A retry's setup doesn't last beyond a queued test that has another.
      is_set_up = @stop_after is none or queued.first()?.setup == running.test.setup
      done: List<Test> = if is_set_up { [running.test] } else { [] }
      expect work.queued_ms == time_for(done + queued) - time_for(done)
    } else {
      expect queued.is_empty()
    }
  }
}

fn World.is_flaky_on(self, build: Build, test: TestName) -> Bool {
  [Outcome.passed, :failed].all(outcome => @accepted.any(each => {
    each.run.build == build and each.turn.test == test and each.attempt.outcome == outcome
  }))
}

fn World.verdict(self, test: TestName) -> Verdict {
  outcomes = @results(test).map(each => each.attempt.outcome)
  if outcomes.is_empty() { return :not_run }
  if outcomes == [:skipped] { return :skipped }
  if not outcomes.has(:passed) { return :failed }
  if @is_flaky_on(@current.build, test) { :flaky } else { :passed }
}

fn lines_in(report: Report, verdict: Verdict) -> [Line] {
  match verdict {
    :passed => report.passed
    :flaky => report.flaky
    :failed => report.failed
    :skipped => report.skipped
    :not_run => report.not_run
  }
}

// The current run has just ended with this report.
fn World.check_report(self, report: Report) {
  ending = runs.find(@state, @current.key()).ending
  for verdict in Verdict.all {
    lines = lines_in(report, verdict)
    expect lines.map(line => line.test) == @names.filter(test => @verdict(test) == verdict)
    for line in lines {
      expect line.quarantined == @quarantined.has(line.test)
      results = @results(line.test)
      expect line.attempts.count(attempt => attempt.outcome is not :lost) == results.size
      expect results.all(each => line.attempts[each.turn.attempt - 1] == each.attempt)
      expect line.attempts.size == @attempts_ended(line.test)
      if ending?.reason is some(:canceled | :stopped) or @is_excused(line.test) { continue }

      expect @is_final_if_lost(line.test) and line.attempts.size == @times_started(line.test)
    }
  }

  should_pass =
    @names.all(test => @quarantined.has(test) or @verdict(test) is :passed | :flaky | :skipped)
  expect report.suite_passed == should_pass
  expect ending?.suite_passed == should_pass
  expect not (should_pass and ending?.reason == :stopped)
}

// Has r1 alone finish each run that's still open, and checks what the project is left with. It may
// send each result a second time, with the outcome `repeats`.
fn World.play_out(edit self, endings: [Ends; 3], repeats: Ends?) {
  for run in Which.all {
    @current = run

    // Each test has up to five attempts, and the survivor may wait for others to come or to lapse.
    for _ in 0..5 * @names.size + 4 {
      if @is_over() { break }
      if not @told.has((run, :r1)) { @take_step(:ask(:r1)) }
      if not @told.has((run, :r1)) { @now += 1m }
      @take_step(match endings[Int(run)] {
        :passing => :pass(:r1)
        :failing => :fail_test(:r1)
        :skipping => :skip(:r1)
      })

      if repeats is some(ends) { @take_step(:send_again(:r1, ends)) }
    }

    expect @is_over()
  }

  for run, report in @reports { expect @state.reports.get(run.key()) == some(report) }
  expect @state.last_awaited.size() == 0 and @state.tallies.size() == 0
  for test in @names {
    builds = ["b1", "b2"].count(build => @is_flaky_on(build, test))
    expect (@state.flaky.get(("shop", test))?.builds else 0) == builds
  }
}

test "whatever happens, one survivor can finish each run, and its report is true" (
  first: Drawn,
  more: List<Drawn>,
  runners: Few,
  stop_after: Few,
  steps: List<Step>,
  endings: [Ends; 3],
  repeats: Ends?,
) {
  set_time_limit(120s)
  for limit in [none, some(stop_after)] {
    var world = World([first] + more.first_items(7), runners, limit)
    for step in steps { world.take_step(step) }
    world.play_out(endings, repeats)
  }
}

type AboutTen = Int where 8 <= it <= 14

test "whatever follows a runner's string of failures, the rules hold and each run ends" (
  drawn: [Drawn; 20],
  runners: Few,
  stop_after: Few?,
  failure_count: AboutTen,
  steps: List<Step>,
  endings: [Ends; 3],
) {
  set_time_limit(120s)
  var world = World(drawn, runners, stop_after)
  world.take_step(:ask(:r2))
  for _ in 0..failure_count {
    if not world.told.has((:first, :r1)) { world.take_step(:ask(:r1)) }
    world.take_step(:fail_test(:r1))
  }

  for step in steps {
    world.take_step(step)
    if not world.told.has((world.current, :r1)) { world.take_step(:ask(:r1)) }
  }

  world.play_out(endings, repeats: none)
}

test "an idle runner takes the best tail of those tests that it hasn't failed" (
  first: Drawn,
  more: List<Drawn>,
  is_failed: [Bool; 8],
) {
  var world = World([first] + more.first_items(7), 1)
  (busy, idle) = (world.call(:r1), world.call(:r2))
  for number in 0..world.names.size {
    _ = world.state.entries.update(entry_key(busy.run, number), entry => {
      entry.stage = :waiting
      if is_failed[number] {
        entry.attempts = [Attempt { runner: "r2", outcome: :failed, ms: 1 }]
      }
    })
  }

  bundle = fetch(edit world.state, busy)
  all = bundle.map(entry => entry.test)
  var soonest = time_for(all)
  for cut in 1..bundle.size {
    tail = bundle[cut..].filter(entry => entry.attempts.is_empty()).map(entry => entry.test)
    (kept_ms, tail_ms) = (time_for(all.filter(test => not tail.has(test))), time_for(tail))
    setup_cost = kept_ms + tail_ms - time_for(all)
    saved = time_for(all) - max(kept_ms, tail_ms - setup_cost)
    if saved > setup_cost { soonest = min(soonest, max(kept_ms, tail_ms)) }
  }

  taken = fetch(edit world.state, idle)
  expect taken.all(entry => entry.attempts.is_empty())
  moved = taken.map(entry => entry.test)
  expect max(time_for(all.filter(test => not moved.has(test))), time_for(moved)) == soonest
  world.check_queued_times()
}

test "whatever fails on the server, a result that's sent again counts once" with scenarios {
  with_server(() => {
    run = new_team("ann").submit(["a", "b"], runners: 2)
    for runner in ["r0", "r1"] { _ = run.fetch(runner) }
    replies = simulate(() => tasks.map_index(2, at => pass_own_test(run, at)))
    for at, reply in replies {
      if reply.end is :status(200) { continue }
      again = pass_own_test(run, at)
      expect again.status() == 200 or again.text_at("error") == "run_over"
    }

    report = run.report()
    expect names_in(report, "passed") == ["a", "b"]
    expect report.int_at("passed.0.attempts.size") == 1
    expect report.int_at("passed.1.attempts.size") == 1
  })
}

fn pass_own_test(run: Started, at: Int) -> scenarios.Reply {
  run.send("r{at}", ["a", "b"][at], "passed")
}

test "a fetch that's repeated with its idempotency key doesn't lose the bundle" with scenarios {
  with_server(() => {
    run = new_team("ann").submit(["a"])
    keyed = Started { ..run, key: run.key.with_header("idempotency-key", "k") }
    expect keyed.fetch("r1").body == keyed.fetch("r1").body
    expect run.send("r1", "a", "passed").status() == 200
  })
}

test "a full run refuses a new runner, but still serves those that it has" {
  var world = World([Drawn { ms: 1, sharing: :nothing, quarantined: false }], 1)
  world.take_step(:ask(:r1))
  for at in 1..2_000 {
    world.state.runners.put(("shop", "first", "idle {at}"), Runner { heard_at: world.now })
  }

  expect world.take_step(:ask(:r2)) fails error.Error { status: 409, .. }
  world.take_step(:ask(:r1))
}

// These play whole runs, and compare the report with what the runners themselves saw happen.
import tasks
import server/scenarios
import ./attempts { Outcome }
import ./main { with_server }
import ./names { TestName }
import ./plan { Test }
import ./runs { Draft }
import ./scenes { Started, names_in, new_team }
import ./state { Quarantined }

type Name = r1 | r2 | r3
type Ms = Int where 1 <= it <= 100_000
type Sharing = nothing | cheap | costly
type Few = Int where 1 <= it <= 3
data Drawn { ms: Ms, sharing: Sharing, quarantined: Bool }
type Step = ask(Name) | pass(Name) | fail_test(Name) | beat(Name) | pause(Ms)

const key: RunKey = ("shop", "run")

type World {
  state: State = State {},
  now: Moment = Moment.epoch(),
  told: Map<Name, Turn> = Map(),  // what each runner believes that it's running
  handed_out: Set<Turn> = Set(),
  accepted: List<(TestName, Outcome)> = [],
}

fn World.new(drawn: [Drawn], runners: Few) -> World {
  var world = World {}, tests = List<Test>()
  for at, each in drawn {
    setup = match each.sharing {
      :nothing => none
      :cheap => some(Setup { name: "cheap", ms: 10 })
      :costly => some(Setup { name: "costly", ms: 30_000 })
    }

    tests.push(Test { name: "t{at}", ms: each.ms, setup })
    if each.quarantined {
      world.state.quarantine.put(("shop", "t{at}"), Quarantined { reason: "", since: world.now })
    }
  }

  runs.begin(edit world.state, key, Draft("b1", runners, plan.running_order(tests)), world.now)
  world
}

fn World.call(self, name: Name) -> Call { Call { run: key, runner: name.name, now: @now } }

fn World.tell(edit self, name: Name, turn: Turn?) {
  _ = @told.swap_remove(name)
  given = turn else return
  expect not @handed_out.has(given)  // No attempt is started twice.
  @handed_out.add(given)
  @told[name] = given
}

fn World.send(edit self, name: Name, outcome: Outcome) {
  turn = copy (@told.get(name) else return)
  call = @call(name)
  attempt = Attempt { runner: name.name, outcome, ms: 1 }
  next = record(edit @state, call, turn, attempt) catch e {
    expect e.status == 409
    return @tell(name, none)
  }

  @accepted.push((turn.test, outcome))
  @tell(name, next?.turn())
}

fn World.take_step(edit self, step: Step) {
  match step {
    :ask(name) => {
      call = @call(name)
      bundle = fetch(edit @state, call)
      if @state.runners.size() > 1 {
        expect bundle.all(entry => entry.attempts.last()?.runner != some(call.runner))
      }

      @tell(name, bundle.first()?.turn())
    }
    :pass(name) => @send(name, :passed)
    :fail_test(name) => @send(name, :failed)
    :beat(name) => {
      call = @call(name)
      keep_alive(edit @state, call) catch e { expect e.status == 409 }
    }
    :pause(ms) => @now += Duration.from_ms(ms)
  }

  // Each runner's saved total is the time that its queued tests should take.
  for row in @state.runners.all() {
    queued = queued_numbers(@state, row.key()).map(number => entry_at(@state, key, number).test)
    if row.value().work is some(work) {
      running = entry_at(@state, key, work.running)
      expect running.stage == :running(row.key().2)
      setups = Set.of(queued.filter_map(test => test.setup)).keys()
      unpaid = setups.filter(setup => some(setup) != running.test.setup)
      expect work.queued_ms == queued.sum(test => Int(test.ms)) + unpaid.sum(setup => Int(setup.ms))
    } else {
      expect queued.is_empty()
    }
  }
}

test "whatever runners do, one survivor can finish the run, and the report is true" (
  first: Drawn,
  more: List<Drawn>,
  runners: Few,
  steps: List<Step>,
  ends_well: Bool,
) {
  drawn = [first] + more.first_items(7)
  var world = World(drawn, runners)
  for step in steps { world.take_step(step) }

  // Each test has up to five attempts, and the survivor may wait for others to come or to lapse.
  for _ in 0..5 * drawn.size + 4 {
    if not world.told.has(:r1) { world.take_step(:ask(:r1)) }
    if not world.told.has(:r1) { world.now += 1m }
    world.take_step(if ends_well { :pass(:r1) } else { :fail_test(:r1) })
  }

  report = world.state.reports.get(key) else panic("the run didn't end")
  expect report.names().size == drawn.size
  var should_pass = true
  for at, each in drawn {
    name: TestName = "t{at}"
    passed = world.accepted.has((name, :passed))
    failed = world.accepted.has((name, :failed))
    expect report.passed.any(line => line.test == name) == (passed and not failed)
    expect report.flaky.any(line => line.test == name) == (passed and failed)
    expect report.failed.any(line => line.test == name) == (failed and not passed)
    expect report.not_run.any(line => line.test == name) == (not passed and not failed)
    expect world.handed_out.has(Turn { test: name, attempt: 1 })
    if not passed and not each.quarantined { should_pass = false }
  }

  expect report.suite_passed == should_pass
}

test "whatever fails on the server, a result that's sent again counts once" with scenarios {
  with_server(() => {
    run = new_team("ann").submit(["a", "b"], runners: 2)
    for runner in ["r0", "r1"] { _ = run.fetch(runner) }
    replies = simulate(() => tasks.map_index(2, at => pass_own_test(run, at)))
    for at, reply in replies {
      if reply.end is :status(200) { continue }
      again = pass_own_test(run, at)
      expect again.status() == 200 or again.text_at("error") == "run_over"
    }

    report = run.report()
    expect names_in(report, "passed") == ["a", "b"]
    expect report.int_at("passed.0.attempts.size") == 1
    expect report.int_at("passed.1.attempts.size") == 1
  })
}

fn pass_own_test(run: Started, at: Int) -> scenarios.Reply {
  run.send("r{at}", ["a", "b"][at], "passed")
}

test "a fetch that's repeated with its idempotency key doesn't lose the bundle" with scenarios {
  with_server(() => {
    run = new_team("ann").submit(["a"])
    keyed = Started { ..run, key: run.key.with_header("idempotency-key", "k") }
    expect keyed.fetch("r1").body == keyed.fetch("r1").body
    expect run.send("r1", "a", "passed").status() == 200
  })
}

test "a full run refuses a new runner, but still serves those that it has" {
  var world = World([Drawn { ms: 1, sharing: :nothing, quarantined: false }], 1)
  world.take_step(:ask(:r1))
  for at in 1..2_000 {
    world.state.runners.put(("shop", "run", "idle {at}"), Runner { heard_at: world.now })
  }

  expect world.take_step(:ask(:r2)) fails error.Error { status: 409, .. }
  world.take_step(:ask(:r1))
}

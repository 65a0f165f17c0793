// These tests break each rule in `State.rules` on purpose. The routes never do, so nothing else
// would notice if a rule were weakened or removed.
import ./attempts { Outcome }
import ./dispatch { Call }
import ./entries { Stage, Turn, entry_key }
import ./plan { Test }
import ./runs { Draft, Ending, StopAfter }

const open: RunKey = ("shop", "open")
const ended: RunKey = ("shop", "ended")

// Ann maintains the project "shop", where Bo is a developer. It has two runs of the tests a and b.
fn sample() -> State {
  var state = State {}
  state.projects.put("shop", Project { name: "shop", creator: "ann" })
  state.roles.put(("shop", "ann"), :maintainer)
  state.roles.put(("shop", "bo"), :developer)
  draft = Draft("b1", 1, [Test { name: "a", ms: 1 }, Test { name: "b", ms: 1 }])
  for key in [open, ended] { runs.begin(edit state, key, draft, Moment.epoch()) }
  endings.finish(edit state, ended, :canceled, Moment.epoch())
  state
}

// The name or message of the first rule that this edit breaks, or "" if it's allowed.
fn broken_by(user_id: Str, make_edit: fn(edit State)) -> Text {
  broken_from(sample(), user_id, make_edit)
}

fn broken_from(before: State, user_id: Str, make_edit: fn(edit State)) -> Text {
  var after = copy before, tx = saved_state.fake_tx(user_id, Moment.epoch())
  make_edit(edit after)
  saved_state.run_rules(before, after, edit tx)
  tx.broken_rule.map(rule => "{rule.text()}") else ""
}

test "a project stays, and only its maintainers change its people" {
  expect broken_by("ann", state => state.roles.put(("shop", "bo"), :maintainer)) == ""
  expect broken_by("bo", state => state.roles.put(("shop", "bo"), :maintainer)).contains("only a")
  expect broken_by("ann", state => state.roles.remove(("shop", "ann"))).contains("at least one")
  expect broken_by("ann", state => state.projects.remove("shop")).contains("never changed")
}

test "a run can't gain, lose or rename a test" {
  (first, third) = (entry_key(open, 0), entry_key(open, 2))
  other = Entry { test: Test { name: "z", ms: 1 }, stage: :settled }
  expect broken_by("ann", state => state.entries.remove(first)).contains("list of tests")
  expect broken_by("ann", state => state.entries.put(first, other)).contains("list of tests")
  expect broken_by("ann", state => state.entries.put(third, other)).contains("list of tests")
  expect broken_by("ann", state => state.runs.put(("shop", "new"), runs.find(state, open)))
    .contains("all of its tests")
}

fn finish_and_alter(edit state: State, alter: fn(edit Report)) {
  endings.finish(edit state, open, :canceled, Moment.epoch())
  _ = state.reports.update(open, alter)
}

test "a report can't leave out, repeat or swap a test" {
  expect broken_by("ann", state => finish_and_alter(edit state, _ => {})) == ""
  mistake = each("leave out", "repeat", "swap")
  broken = broken_by("ann", state => finish_and_alter(edit state, report => {
    line = copy report.not_run[0]
    if mistake == "leave out" { report.not_run.truncate(1) }
    if mistake == "repeat" { report.passed.push(line) }
    if mistake == "swap" { report.not_run[0].test = "z" }
  }))

  expect broken.contains("exactly once")
}

test "a run can't end without a report" {
  broken = broken_by("ann", state => {
    endings.finish(edit state, open, :canceled, Moment.epoch())
    state.reports.remove(open)
  })

  expect broken.contains("ends with a report")
}

test "a report is final" {
  expect broken_by("ann", state => state.reports.put(ended, Report { suite_passed: true }))
    .contains("a report never changes")
  expect broken_by("ann", state => state.reports.remove(ended)).contains("a report never changes")
}

fn broken_by_editing(key: RunKey, alter: fn(edit Run)) -> Text {
  broken_by("ann", state => { _ = state.runs.update(key, alter) })
}

test "a run keeps its build and its ending, and isn't deleted while it's open" {
  passing = Ending { at: Moment.epoch(), reason: :canceled, suite_passed: true }
  for broken in [
    broken_by_editing(open, run => { run.build = "b2" }),
    broken_by_editing(ended, run => { run.ending = none }),
    broken_by_editing(ended, run => { run.ending = passing }),
    broken_by("ann", state => state.runs.remove(open)),
    broken_by("ann", state => state.runs.remove(ended)),
  ] {
    expect broken.contains("keeps its build and its ending")
  }
}

test "a report can't come early, or disagree with its run's ending" {
  early = broken_by("ann", state => state.reports.put(open, Report { suite_passed: true }))
  expect early.contains("saved as it ends")
  differs = broken_by("ann", state => {
    finish_and_alter(edit state, report => { report.suite_passed = true })
  })

  expect differs.contains("agrees with it")
}

test "only a maintainer can quarantine a test" {
  row = Quarantined { reason: "", since: Moment.epoch() }
  expect broken_by("ann", state => state.quarantine.put(("shop", "a"), row)) == ""
  expect broken_by("bo", state => state.quarantine.put(("shop", "a"), row)).contains("quarantine")
}

test "a test that has started can't be moved" {
  key = entry_key(open, 0)
  var before = sample(), tx = saved_state.fake_tx("ann", Moment.epoch())
  _ = before.entries.update(key, entry => { entry.stage = :running("r1") })
  var after = copy before
  _ = after.entries.update(key, entry => { entry.stage = :queued("r2") })
  saved_state.run_rules(before, after, edit tx)
  expect tx.broken_rule is some(rule) and "{rule.text()}".contains("a started test")
}

const r1 = Call { run: open, runner: "r1", now: Moment.epoch() }

fn by_r1(outcome: Outcome) -> Attempt { Attempt { runner: "r1", outcome, ms: 1 } }

// In the open run, r1 has failed a, which is waiting for its retry, and is now running b.
fn under_way() -> State {
  var state = sample()
  _ = dispatch.fetch(edit state, r1)
  _ = dispatch.record(edit state, r1, Turn { test: "a", attempt: 1 }, by_r1(:failed))
  state
}

fn broken_by_setting(number: Int, stage: Stage, made: [Attempt]) -> Text {
  broken_from(under_way(), "ann", state => {
    _ = state.entries.update(entry_key(open, number), entry => {
      entry.stage = stage
      entry.attempts = copy made
    })
  })
}

test "an attempt can't be dropped, altered, or added by anyone but the test's runner" {
  (a, b) = (0, 1)
  expect broken_by_setting(b, :settled, [by_r1(:passed)]) == ""
  for broken in [
    broken_by_setting(a, :waiting, []),
    broken_by_setting(a, :settled, [by_r1(:passed)]),
    broken_by_setting(a, :settled, [by_r1(:failed), by_r1(:passed)]),
    broken_by_setting(b, :settled, [by_r1(:failed), by_r1(:passed)]),
    broken_by_setting(b, :settled, [Attempt { ..by_r1(:passed), runner: "r2" }]),
  ] {
    expect broken.contains("keeps its attempts")
  }
}

test "a test can't be given up on early, or retried after a pass" {
  expect broken_by_setting(0, :settled, [by_r1(:failed)]).contains("no more attempts")
  expect broken_by_setting(1, :waiting, [by_r1(:passed)]).contains("no more attempts")
}

// Stops the open run, in which a has had these outcomes and b hasn't started.
fn may_stop(stop_after: StopAfter?, outcomes: [Outcome], is_quarantined: Bool) -> Bool {
  var before = sample()
  _ = before.runs.update(open, run => { run.stop_after = stop_after })
  _ = before.entries.update(entry_key(open, 0), entry => { entry.attempts = outcomes.map(by_r1) })
  if is_quarantined {
    before.quarantine.put(("shop", "a"), Quarantined { reason: "", since: Moment.epoch() })
  }

  broken =
    broken_from(before, "ann", state => endings.finish(edit state, open, :stopped, Moment.epoch()))
  expect broken == "" or broken.contains("a stopped run")
  broken == ""
}

test may_stop {
  1, [:failed, :failed, :failed], false    => true
  1, [:lost, :lost, :lost], false          => true
  2, [:failed, :failed, :failed], false    => false
  none, [:failed, :failed, :failed], false => false
  1, [:failed, :failed, :failed], true     => false
  1, [:failed, :failed, :passed], false    => false
  1, [:failed, :failed], false             => false
}

const a_on_b1: BuildKey = ("shop", "b1", "a")

fn broken_by_listing(seen: Seen, listed: Flakiness?) -> Text {
  broken_from(under_way(), "ann", state => {
    state.outcomes.put(a_on_b1, seen)
    if listed is some(row) { state.flaky.put(("shop", "a"), row) }
  })
}

test "the flaky list gains a build just when a test has both passed and failed on it" {
  both = Seen { passed: true, failed: true }
  listed = Flakiness { builds: 1, last_build: "b1", last_at: Moment.epoch() }
  expect broken_by_listing(both, listed) == ""
  expect broken_by_listing(both, none).contains("is listed as flaky")
  for broken in [
    broken_by_listing(Seen { failed: true }, listed),
    broken_by_listing(both, Flakiness { ..listed, last_build: "b2" }),
    broken_by_listing(both, Flakiness { ..listed, builds: 2 }),
  ] {
    expect broken.contains("only counts a build")
  }
}

test "a test stays on the flaky list, and one build isn't counted twice" {
  var before = under_way()
  history.record(edit before, a_on_b1, by_r1(:passed), Moment.epoch())
  expect broken_from(before, "ann", state => state.flaky.remove(("shop", "a")))
    .contains("only counts a build")
  expect broken_from(before, "ann", state => {
    _ = state.flaky.update(("shop", "a"), row => { row.builds = 2 })
  }).contains("only counts a build")
}

test "a build's record stays while it has an open run, or more than one" {
  var before = under_way()
  situation = each("only an open run", "two ended runs")
  if situation == "only an open run" { before.runs.remove(ended) }
  if situation == "two ended runs" { endings.finish(edit before, open, :canceled, Moment.epoch()) }
  expect broken_from(before, "ann", state => state.outcomes.remove(a_on_b1))
    .contains("only goes with its last run")
}

test "a change of quarantine can't leave a shortlist as it was" {
  var before = sample()
  shortlist.refresh(edit before, open)
  is_marked = each(false, true)
  broken = broken_from(before, "ann", state => {
    state.quarantine.put(("shop", "a"), Quarantined { reason: "", since: Moment.epoch() })
    if is_marked { state.shortlists.mark_stale("shop") }
  })

  expect broken.contains("no shortlist outlasts") != is_marked
}

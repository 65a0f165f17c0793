// Facts about the stored data that are only used in proofs.
part of state

// What every change keeps true, and the proofs of the rules rely on.
pub spec fn State.is_valid(self) -> Bool {
  @runners_hold_their_tests() and @stages_fit_attempts() and shortlist.all_are_true(self)
}

pub spec fn State.runners_hold_their_tests(self) -> Bool {
  every key: RunnerKey {
    if @runners.row(key)?.work is some(work) {
      @entries.row(entry_key((key.0, key.1), work.running)) is some(entry)
        and entry.stage == :running(key.2)
    }
  }
}

pub spec fn State.stages_fit_attempts(self) -> Bool {
  every key: EntryKey {
    if @entries.row(key) is some(entry) {
      (entry.stage is :settled) == standing.is_final_spec(entry.attempts)
        and (entry.stage is not :planned(_) or entry.attempts.is_empty())
    }
  }
}

pub proof fn new_state_is_valid() { claim State {}.is_valid() }

// These three give the standing of an open run's test, by the quarantine as it is now.
pub spec fn State.is_excused_at(self, run: RunKey, number: Int) -> Bool {
  @entries.row(entry_key(run, number)) is some(entry)
    and standing.is_excused_spec(
      entry.attempts,
      @quarantine.row((run.0, entry.test.name)) is not none,
    )
}

pub spec fn State.is_broken_at(self, run: RunKey, number: Int) -> Bool {
  @entries.row(entry_key(run, number)) is some(entry)
    and standing.is_broken_spec(
      entry.attempts,
      @quarantine.row((run.0, entry.test.name)) is not none,
    )
}

pub spec fn State.is_unconfirmed_at(self, run: RunKey, number: Int) -> Bool {
  @entries.row(entry_key(run, number)) is some(entry)
    and entry.stage is :waiting
    and attempts.include_spec(entry.attempts, :failed)
    and @quarantine.row((run.0, entry.test.name)) is none
}

// A test is judged by its own attempts, its own build and its own project's quarantine.
pub spec fn State.evidence(
  self,
  project: Str,
  build: Build,
  test: TestName,
  made: List<Attempt>,
) -> Evidence {
  Evidence {
    test,
    attempts: made,
    on_build: @outcomes.row((project, build, test)) else Seen {},
    quarantined: @quarantine.row((project, test)) is not none,
  }
}

// Each line of the run's report has the mark and is in the list that the stored rows call for, and
// the suite has passed unless a test that isn't quarantined has failed or wasn't run. Whatever the
// lists say, a suite only passes on the strength of its own run's attempts.
pub spec fn State.judges_rightly(self, key: RunKey) -> Bool {
  run = @runs.row(key) else return false
  report = @reports.row(key) else return false
  run.ending?.suite_passed == report.suite_passed
    and report.suite_passed == report.blames_only_quarantined()
    and every verdict: Verdict {
      every line in report.list(verdict) {
        test = @evidence(key.0, run.build, line.test, line.attempts)
        line.quarantined == test.quarantined
          and test.deserves(verdict)
          and if report.suite_passed { test.quarantined or standing.is_sound_spec(line.attempts) }
      }
    }
}

// The lines of the run's report are the tests that it had in `before`, each with its own attempts
// and at most `extra` more.
pub spec fn State.reports_on(self, before: State, key: RunKey, extra: Int) -> Bool {
  report = @reports.row(key) else return false
  (every verdict: Verdict {
    every line in report.list(verdict) {
      any number: Int {
        before.entries.row(entry_key(key, number)) is some(entry) and is_line_of(line, entry, extra)
      }
    }
  })
    and (every number: Int {
      if before.entries.row(entry_key(key, number)) is some(entry) {
        any verdict: Verdict {
          any line in report.list(verdict) { is_line_of(line, entry, extra) }
        }
      }
    })
}

spec fn is_line_of(line: Line, entry: Entry, extra: Int) -> Bool {
  line.test == entry.test.name
    and (line.attempts == entry.attempts or (extra == 1 and extends_attempts(entry, line.attempts)))
}

// If the run was completed, each of its tests is final or excused.
pub spec fn State.skimps_on_no_test(self, key: RunKey) -> Bool {
  report = @reports.row(key) else return false
  @runs.row(key)?.ending?.reason != :completed or every verdict: Verdict {
    every line in report.list(verdict) {
      standing.is_final_spec(line.attempts)
        or standing.is_excused_spec(line.attempts, line.quarantined)
    }
  }
}

pub proof fn complete_run_skimps_on_no_test(before: State, after: State, key: RunKey) {
  require before.stages_fit_attempts(), endings.is_complete(before, key)
  require after.reports_on(before, key, 0), after.judges_rightly(key)
  require identical(after.quarantine, before.quarantine)
  claim after.skimps_on_no_test(key)
}

// Each run that has ended since `before` has the report that its tests and the quarantine call for.
// The change that ends a run may also end the attempts that were under way.
pub spec fn State.ends_runs_truly(self, before: State) -> Bool {
  every key: RunKey {
    if before.runs.row(key)?.ending is none and @runs.row(key)?.ending is not none {
      @judges_rightly(key) and @reports_on(before, key, 1) and @skimps_on_no_test(key)
    }
  }
}

pub spec fn State.ends_no_run(self, before: State) -> Bool {
  every key: RunKey { @runs.row(key)?.ending == before.runs.row(key)?.ending }
}

// Since `before`, each test has stayed as it was, moved before it started or ended an attempt. None
// is new, and only those of a run that has ended are gone.
pub spec fn State.advances(self, before: State) -> Bool {
  every key: EntryKey {
    match (before.entries.row(key), @entries.row(key)) {
      (some(was), some(now)) => now.is_or_moves(was) or now.adds_attempt_to(was)
      (some(_), none) => @runs.row((key.0, key.1))?.ending is not none
      (none, now) => now is none
    }
  }
}

// A report on an open run's tests is also one on those that they advanced from.
pub proof fn reports_on_earlier(before: State, middle: State, after: State, key: RunKey) {
  require middle.advances(before), middle.runs.row(key)?.ending is none
  require after.reports_on(middle, key, 0)
  claim after.reports_on(before, key, 1)
}

// Since `before`, the test at `key` has had an attempt with that outcome. If that ended its run,
// the attempt is only found in the report.
pub spec fn State.gains(self, before: State, key: EntryKey, outcome: Outcome) -> Bool {
  was = before.entries.row(key) else return false
  match @entries.row(key) {
    some(now) => adds_outcome(was, now.attempts, outcome)
    none => @reports.row((key.0, key.1)) is some(report) and any verdict: Verdict {
      any line in report.list(verdict) {
        line.test == was.test.name and adds_outcome(was, line.attempts, outcome)
      }
    }
  }
}

spec fn adds_outcome(entry: Entry, made: [Attempt], outcome: Outcome) -> Bool {
  made.get(entry.attempts.size)?.outcome == outcome
}

// Since `before`, that test has had an attempt with that outcome, in one of that build's runs.
spec fn State.has_result(self, before: State, key: BuildKey, outcome: Outcome) -> Bool {
  any place: EntryKey {
    place.0 == key.0
      and before.runs.row((place.0, place.1))?.build == key.1
      and before.entries.row(place)?.test.name == key.2
      and @gains(before, place, outcome)
  }
}

// A build's record of a test only changes by gaining a pass or a failure that has just happened.
spec fn State.only_records_results(self, before: State) -> Bool {
  every key: BuildKey {
    if @outcomes.row(key) is some(now) {
      was = before.outcomes.row(key) else Seen {}
      (now.passed == was.passed or (now.passed and @has_result(before, key, :passed)))
        and (now.failed == was.failed or (now.failed and @has_result(before, key, :failed)))
    }
  }
}

// Since `before`, no other project's runs or history have changed.
pub spec fn State.differs_only_in(self, before: State, project: Str) -> Bool {
  every other: Text {
    other == project or (@has_same_runs(before, other) and @has_same_history(before, other))
  }
}

spec fn State.has_same_runs(self, before: State, project: Text) -> Bool {
  every run: Text {
    @runs.row((project, run)) == before.runs.row((project, run))
      and @reports.row((project, run)) == before.reports.row((project, run))
      and (every number: Int {
        @entries.row((project, run, number)) == before.entries.row((project, run, number))
      })
      and (every name: RunnerName {
        @runners.row((project, run, name)) == before.runners.row((project, run, name))
          and @tallies.row((project, run, name)) == before.tallies.row((project, run, name))
      })
  }
}

spec fn State.has_same_history(self, before: State, project: Text) -> Bool {
  every test: TestName {
    @timings.row((project, test)) == before.timings.row((project, test))
      and @flaky.row((project, test)) == before.flaky.row((project, test))
      and every build: Build {
        @outcomes.row((project, build, test)) == before.outcomes.row((project, build, test))
      }
  }
}

// Judges each of a run's tests, and the suite as a whole.
import json { Json }
import ./attempts { Attempt }
import ./history { Seen }
import ./names { TestName }
import ./standing

// All that's known of a test when its run ends. `on_build` includes the build's other runs.
pub data Evidence { test: TestName, attempts: List<Attempt>, on_build: Seen, quarantined: Bool }

pub type Verdict = passed | flaky | failed | skipped | not_run

// Another run can show that a pass was flaky, but never stands in for running or passing the test.
fn Evidence.verdict(self) -> Verdict {
  has_failed = attempts.include(@attempts, :failed)
  if attempts.include(@attempts, :passed) {
    return if has_failed or @on_build.failed { :flaky } else { :passed }
  }

  if has_failed { return :failed }
  if attempts.include(@attempts, :skipped) { :skipped } else { :not_run }
}

fn Evidence.fails_suite(self) -> Bool { not @quarantined and @verdict() is :failed | :not_run }

pub data Line { test: TestName, quarantined: Bool, attempts: List<Attempt> }

pub data Report {
  suite_passed: Bool,
  failed: List<Line> = [],
  flaky: List<Line> = [],
  not_run: List<Line> = [],
  skipped: List<Line> = [],
  passed: List<Line> = [],
}

pub Report is Json

// Which list a test belongs in. A lost attempt isn't a result.
pub spec fn Evidence.deserves(self, verdict: Verdict) -> Bool {
  passed = attempts.include_spec(@attempts, :passed)
  failed = attempts.include_spec(@attempts, :failed)
  skipped = attempts.include_spec(@attempts, :skipped)
  match verdict {
    :passed => passed and not (failed or @on_build.failed)
    :flaky => passed and (failed or @on_build.failed)
    :failed => failed and not passed
    :skipped => not (passed or failed) and skipped
    :not_run => not (passed or failed or skipped)
  }
}

pub spec fn Evidence.line(self) -> Line {
  Line { test: @test, quarantined: @quarantined, attempts: @attempts }
}

pub spec fn Report.list(self, verdict: Verdict) -> [Line] {
  match verdict {
    :passed => @passed
    :flaky => @flaky
    :failed => @failed
    :skipped => @skipped
    :not_run => @not_run
  }
}

pub spec fn Report.blames_only_quarantined(self) -> Bool {
  (every line in @failed { line.quarantined }) and (every line in @not_run { line.quarantined })
}

spec fn count_in(lines: [Line], name: Text) -> Int { lines.count(line => line.test == name) }

spec fn Report.mentions(self, name: Text) -> Int {
  count_in(@failed, name)
    + count_in(@flaky, name)
    + count_in(@not_run, name)
    + count_in(@skipped, name)
    + count_in(@passed, name)
}

pub fn compile(tests: [Evidence]) -> Report {
  // No test is lost, repeated or made up.
  claim every name: Text {
    result.mentions(name) == tests.count(each => each.test == name)
  }

  // Each line is some test's own, and is in the list that the test deserves.
  claim every verdict: Verdict {
    every line in result.list(verdict) {
      any test in tests { line == test.line() and test.deserves(verdict) }
    }
  }

  claim every test in tests {
    every verdict: Verdict {
      if test.deserves(verdict) { result.list(verdict).has(test.line()) }
    }
  }

  // A quarantined test never fails the suite. Any other does if it has only failed in this run, or
  // never ran in it.
  claim result.suite_passed
    == every test in tests { test.quarantined or standing.is_sound_spec(test.attempts) }
  claim result.suite_passed == result.blames_only_quarantined()

  var report = Report { suite_passed: not tests.any(test => test.fails_suite()) }
  for test in tests {
    line = Line { test: test.test, quarantined: test.quarantined, attempts: test.attempts }
    match test.verdict() {
      :failed => report.failed.push(line)
      :flaky => report.flaky.push(line)
      :not_run => report.not_run.push(line)
      :skipped => report.skipped.push(line)
      :passed => report.passed.push(line)
    }
  }

  report
}

// The name on each line, whichever list it's in.
pub fn Report.names(self) -> List<TestName> {
  Report { suite_passed: _, failed, flaky, not_run, skipped, passed } = self
  var names = List<TestName>()
  for lines in [failed[..], flaky[..], not_run[..], skipped[..], passed[..]] {
    for line in lines { names.push(line.test) }
  }

  names
}

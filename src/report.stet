// Judges each of a run's tests, and the suite as a whole.
import json { Json }
import ./attempts { Attempt, Outcome }
import ./names { TestName }

// All that's known of a test when its run ends.
pub data Evidence { test: TestName, attempts: List<Attempt> }

pub type Verdict = passed | flaky | failed | skipped | not_run

fn Evidence.has(self, outcome: Outcome) -> Bool {
  claim result == any attempt in @attempts { attempt.outcome == outcome }

  @attempts.any(attempt => attempt.outcome == outcome)
}

fn Evidence.verdict(self) -> Verdict {
  if @has(:passed) {
    return if @has(:failed) { :flaky } else { :passed }
  }

  if @has(:failed) { return :failed }
  if @has(:skipped) { :skipped } else { :not_run }
}

fn Evidence.fails_suite(self) -> Bool { @verdict() is :failed | :not_run }

pub data Line { test: TestName, attempts: List<Attempt> }

pub data Report {
  suite_passed: Bool,
  failed: List<Line> = [],
  flaky: List<Line> = [],
  not_run: List<Line> = [],
  skipped: List<Line> = [],
  passed: List<Line> = [],
}

pub Report is Json

spec fn count_in(lines: [Line], name: Text) -> Int { lines.count(line => line.test == name) }

spec fn Report.mentions(self, name: Text) -> Int {
  count_in(@failed, name)
    + count_in(@flaky, name)
    + count_in(@not_run, name)
    + count_in(@skipped, name)
    + count_in(@passed, name)
}

pub fn compile(tests: [Evidence]) -> Report {
  // No test is lost, repeated or made up.
  claim every name: Text {
    result.mentions(name) == tests.count(each => each.test == name)
  }

  claim every line in result.flaky {
    any test in tests {
      test.test == line.test and test.has(:passed) and test.has(:failed)
    }
  }

  // A test that has only failed, or that never ran, is never overlooked.
  claim if result.suite_passed {
    every test in tests {
      test.has(:passed) or (test.has(:skipped) and not test.has(:failed))
    }
  }

  var report = Report { suite_passed: not tests.any(test => test.fails_suite()) }
  for test in tests {
    line = Line { test: test.test, attempts: test.attempts }
    match test.verdict() {
      :failed => report.failed.push(line)
      :flaky => report.flaky.push(line)
      :not_run => report.not_run.push(line)
      :skipped => report.skipped.push(line)
      :passed => report.passed.push(line)
    }
  }

  report
}

// The name on each line, whichever list it's in.
pub fn Report.names(self) -> List<TestName> {
  Report { suite_passed: _, failed, flaky, not_run, skipped, passed } = self
  var names = List<TestName>()
  for lines in [failed[..], flaky[..], not_run[..], skipped[..], passed[..]] {
    for line in lines { names.push(line.test) }
  }

  names
}

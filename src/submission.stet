// What a developer submits, and how it becomes a list of tests to plan.
import error
import json { Json }
import ./names { Build, Label, TestName }
import ./plan { Estimate, Millis, RunnerCount, Setup, Test }
import ./runs { StopAfter }

pub const max_tests = 20_000
const first_guess: Estimate = 1_000

pub data Listed { name: TestName, setup: Label? = none }
pub type TestList = List<Listed> where 1 <= it.size <= max_tests, "must have 1 to 20,000 tests"

pub data Submission {
  build: Build,
  runners: RunnerCount,
  setups: Map<Label, Millis> = Map(),  // how long each takes
  tests: TestList,
  stop_after: StopAfter? = none,
}

pub Submission is Json

// Returns the tests in running order. It refuses a name that's listed twice, which a report
// couldn't show exactly once.
pub fn Submission.to_tests(self, timings: Map<Text, Estimate>) -> List<Test> {
  claim if succeeds {
    every name: Text {
      result.count(test => test.name == name) == @tests.count(listed => listed.name == name)
    }
  }

  // A suite is refused just when it repeats a name, or uses a setup that it doesn't list.
  claim succeeds == every at, listed in @tests {
    (every earlier in 0..at { @tests[earlier].name != listed.name })
      and (listed.setup is not some(name) or @setups.has(name))
  }

  // Each test has the setup that it was listed with, and its own past duration if it has one.
  claim if succeeds {
    every test in result {
      (any listed in @tests {
        listed.name == test.name and listed.setup == test.setup?.name
      })
        and (test.setup is not some(setup) or @setups.get(setup.name) == setup.ms)
        and (timings.get(test.name) is not some(ms) or test.ms == ms)
    }
  }

  guess = guess_for_new_test(timings.values())
  var names = Set<Text>(), tests = List<Test>()
  for at, listed in @tests {
    invariant every name: Text {
      names.has(name) == any earlier in 0..at { @tests[earlier].name == name }
    }

    if names.has(listed.name) {
      fail error.bad_request("tests[{at}] has the name of an earlier test.", code: "duplicate_test")
    }

    var setup: Setup? = none
    if listed.setup is some(name) {
      ms = @setups.get(name) else fail error.bad_request(
        "tests[{at}] has a setup that isn't in setups.",
        code: "unknown_setup",
      )
      setup = Setup { name, ms }
    }

    names.add(listed.name)
    tests.push(Test { name: listed.name, ms: timings.get(listed.name) else guess, setup })
  }

  plan.running_order(tests)
}

// A test that has never run is taken to be like the suite's median one.
fn guess_for_new_test(take known: List<Estimate>) -> Estimate {
  if known.is_empty() { return first_guess }
  known.sort()
  known[known.size / 2]
}

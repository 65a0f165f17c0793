type Name = ann | bo | cy

test "some runner that's present can always take a retry" (
  tried: List<Name>,
  first: Name,
  others: List<Name>,
) {
  made = tried.map(name => Attempt { runner: name.name, outcome: :failed, ms: 1 })
  var present = others.map<RunnerName>(name => name.name)
  present.push(first.name)
  expect present.any(runner => may_retry_on(made, runner, present, more_expected: false))
}

test "a third runner is preferred to the two that have failed a test" {
  made = ["ann", "bo"].map(runner => Attempt { runner, outcome: :failed, ms: 1 })
  expect may_retry_on(made, "ann", ["ann", "bo"], more_expected: false)
  expect not may_retry_on(made, "ann", ["ann", "bo", "cy"], more_expected: false)
}

const database = Setup { name: "database", ms: 30 }

fn tests_of(durations: [Estimate], setup: Setup? = none) -> List<Test> {
  durations.map(ms => Test { name: "test", ms, setup })
}

// What each bundle takes, worked out from its set of setups and not from its order.
fn loads(tests: [Test], bundles: [Size], runners: Int) -> List<Int> {
  List.filled_by(runners, bundle => {
    var setups = Set<Setup>(), total = 0
    for at, test in tests {
      if bundles[at] != bundle { continue }
      total += test.ms
      if test.setup is some(setup) { setups.add(setup) }
    }

    total + setups.keys().sum(setup => Int(setup.ms))
  })
}

fn planned_loads(tests: [Test], runners: RunnerCount) -> List<Int> {
  ordered = running_order(tests)
  loads(ordered, deal(ordered, runners), runners).sorted()
}

test "bundles are balanced by time, and not by count" {
  expect planned_loads(tests_of([10, 10, 60, 10, 10, 10, 10]), 2) == [60, 60]
  expect planned_loads(tests_of([5, 7]), 4) == [0, 0, 5, 7]
  expect planned_loads([], 2) == [0, 0]
}

test "tests that share a setup stay together, unless splitting them finishes sooner" {
  expect planned_loads(tests_of([5, 5], database) + tests_of([20, 20]), 2) == [40, 40]
  expect planned_loads(tests_of([50, 50, 50, 50], database), 2) == [130, 130]
}

test "a long test doesn't end up on top of a full bundle" {
  browser = Setup { name: "browser", ms: 1 }
  cache = Setup { name: "cache", ms: 1 }
  short = List<Estimate>.filled(10, 10)
  tests = tests_of(short, browser) + tests_of(short, cache) + tests_of([90])
  expect planned_loads(tests, 2) == [142, 151]
}

type Short = Int where 1 <= it <= 100
type Shared = nothing | cheap | costly | also_costly
type Few = Int where 1 <= it <= 3

fn generated(drawn: [(Short, Shared)]) -> List<Test> {
  drawn.map(((ms, sharing)) => {
    cost = if sharing is :cheap { 3 } else { 60 }
    setup = if sharing is :nothing { none } else { some(Setup { name: sharing.name, ms: cost }) }
    Test { name: "test", ms, setup }
  })
}

test "the running order has each setup's tests side by side" (drawn: List<(Short, Shared)>) {
  var setups = running_order(generated(drawn)).map(test => test.setup)
  setups.dedup()
  stretches = setups.filter_map(setup => setup)
  expect stretches.size == Set.of(stretches).size
}

test "a plan takes at most half as long again as the best one" (
  drawn: List<(Short, Shared)>,
  runners: Few,
) {
  tests = generated(drawn.first_items(6))
  every_plan = List.filled_by(runners.pow(tests.size), code => {
    bundles = List<Size>.filled_by(tests.size, at => code / runners.pow(at) % runners)
    loads(tests, bundles, runners).max() else 0
  })

  best = every_plan.min() else panic("there's always a plan")
  expect planned_loads(tests, runners).all(load => 2 * load <= 3 * best)
}

test "a large suite is dealt within 2% of an even share" {
  tests = List.filled_by(2_000, at => {
    setup = if at % 3 == 0 { none } else { some(Setup { name: "s{at % 20}", ms: 2_000 }) }
    Test { name: "t{at}", ms: 1 + at * 7_919 % 3_000, setup }
  })

  even_share = (tests.sum(test => Int(test.ms)) + 20 * 2_000) / 16
  expect planned_loads(tests, 16).all(load => load * 100 <= even_share * 102)
}

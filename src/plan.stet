// Deals tests into bundles that should take about equally long.
//
// A runner does a setup once for each stretch of tests that share it. So a run's tests are put in
// one order, in which those are side by side, and every bundle keeps to that order.
import ./names { Label, TestName }

pub const longest_ms = 86_400_000

pub type Millis = Int where 0 <= it <= longest_ms
pub type RunnerCount = Int where 1 <= it <= 1_000

// No test is expected to be free, or thousands of very quick ones could all go to one runner.
pub type Estimate = Int where 1 <= it <= longest_ms

pub data Setup { name: Label, ms: Millis }
pub data Test { name: TestName, ms: Estimate, setup: Setup? = none }

pub fn Test.setup_ms(self) -> Millis { @setup?.ms else 0 }
pub fn Test.shares_setup(self, other: Test) -> Bool { @setup is not none and @setup == other.setup }

// How long this takes on a runner whose last test had the setup `ready`.
pub fn Test.ms_after(self, ready: Setup?) -> Int {
  if @setup == ready { @ms } else { @setup_ms() + @ms }
}

// How long these take in a row, on such a runner.
pub fn total_ms(tests: [Test], ready: Setup?) -> Int {
  var total = 0
  for at, test in tests {
    total += test.ms_after(if at == 0 { ready } else { tests[at - 1].setup })
  }

  total
}

// Puts the work that's hardest to divide first, so that small tests are left to even out the
// bundles, and to be taken over at the end.
pub fn running_order(tests: [Test]) -> List<Test> {
  claim is_permutation(result, tests)

  var longest_by_setup = Map<Setup, Int>()
  for test in tests {
    setup = test.setup else continue
    longest_by_setup[setup] = max(longest_by_setup.get(setup) else 0, test.ms)
  }

  tests.sorted_by(test => match test.setup {
    some(setup) => (-(setup.ms + longest_by_setup[setup]), copy setup.name, -test.ms)
    none => (-test.ms, Text(), -test.ms)
  })
}

// Returns a bundle's number for each of `tests`, which are in running order. It searches for the
// earliest finish that `fill` can meet.
pub fn deal(tests: [Test], runners: RunnerCount) -> List<Size> {
  claim result.size == tests.size

  var best = List<Size>.filled(tests.size, 0)
  var too_short = 0, enough = tests.sum(test => test.setup_ms() + test.ms) + 1
  while too_short + 1 < enough {
    limit = too_short + (enough - too_short) / 2
    if fill(tests, runners, limit) is some(bundles) {
      best = bundles
      enough = limit
    } else {
      too_short = limit
    }
  }

  best
}

// Gives each stretch of tests to the emptiest bundle, and only splits one that would go past
// `limit_ms`, since each part pays for the setup again. Returns none if some test doesn't fit.
fn fill(tests: [Test], runners: RunnerCount, limit_ms: Int) -> List<Size>? {
  claim if result is some(bundles) { bundles.size == tests.size }

  var bundles = List<Size>.filled(tests.size, 0)
  var loads = Heap.of(List<(Int, Size)>.filled_by(runners, bundle => (0, bundle)), (a, b) => a < b)
  var start = 0
  while start < tests.size {
    end = stretch_end(tests, start)

    // The stretch goes from long tests to short ones, and low..high is what's left of it.
    var low = start, high = end
    while low < high {
      (load, bundle) = loads.pop((a, b) => a < b) else panic("there's at least one runner")
      left = high - low
      var total = load + tests[start].setup_ms()
      while low < high and total + tests[low].ms <= limit_ms {
        total += tests[low].ms
        bundles[low] = bundle
        low += 1
      }

      while low < high and total + tests[high - 1].ms <= limit_ms {
        high -= 1
        total += tests[high].ms
        bundles[high] = bundle
      }

      if high - low == left { return none }
      loads.push((total, bundle), (a, b) => a < b)
    }

    start = end
  }

  bundles
}

fn stretch_end(tests: [Test], start: Size) -> Size {
  var end = start + 1
  while end < tests.size and tests[end].shares_setup(tests[start]) { end += 1 }
  end
}

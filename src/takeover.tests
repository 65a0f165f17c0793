import ./plan { Estimate, Millis, Setup }

fn sharing(setup_ms: Millis, durations: [Estimate]) -> List<Test> {
  durations.map(ms => Test { name: "test", ms, setup: Setup { name: "s{setup_ms}", ms: setup_ms } })
}

fn cut_of(tests: [Test], running_ms: Size) -> Size? {
  Remainder { tests: copy tests, running_ms, may_move: tests.map(_ => true) }.best_cut()
}

test "the tail is cut where the two runners finish together" {
  expect cut_of(sharing(0, [10, 10, 10, 10, 10, 10]), 10) == 3
  expect cut_of(sharing(19, [10, 10, 10, 10, 10, 10]), 10) == 4
  expect cut_of(sharing(0, [10]), 10) is none
}

test "a move that saves just as much as the setup costs isn't made" {
  expect cut_of(sharing(30, [100, 30]), 100) is none
  expect cut_of(sharing(30, [100, 31]), 100) == 1
  expect cut_of(sharing(30, [100, 100]), 30) is none
}

test "a setup that the busy runner hasn't reached moves with its tests" {
  expect cut_of(sharing(1, [10]) + sharing(500, [10, 10]), 10) == 1
}

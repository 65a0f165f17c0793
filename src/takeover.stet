// Decides how much of a busy runner's bundle an idle runner should take over.
import ./plan { Setup, Test }

// What's left of a bundle. Its first test is running, and should take `running_ms` more. A tail
// leaves out the tests that the idle runner mayn't have, for which `may_move` is false.
pub data Remainder { tests: List<Test>, running_ms: Size, may_move: List<Bool> }
  where tests.size == may_move.size

// Returns where the tail that should move begins, or none if no move is worth its setup.
pub fn Remainder.best_cut(self) -> Size? {
  // The running test stays, and the move saves more time than the setup that it repeats.
  claim if result is some(cut) { 1 <= cut < @tests.size and @is_worth_it(cut) }

  claim if result is some(cut) { @may_move[cut] }

  // No such move is missed, and none would finish sooner.
  claim every other in 1..@tests.size {
    if @may_move[other] and @is_worth_it(other) {
      result is some(cut) and @finish(cut) <= @finish(other)
    }
  }

  // Help never makes things slower.
  claim if result is some(cut) { @finish(cut) < @time_until(@tests.size) }

  var whole: Int = @running_ms
  for at in 1..@tests.size {
    invariant whole == @time_until(at)

    whole += @tests[at].ms_after(@tests[at - 1].setup)
  }

  // The cut goes backward, so each test joins the front of those that move or those that stay.
  var best: Size? = none, best_finish = whole, until_cut = whole
  var moving = Share {}, staying = Share {}
  for cut in reverse 1..@tests.size {
    invariant until_cut == @time_until(cut)
    invariant moving.exact() == @share_from(cut, true)
    invariant staying.exact() == @share_from(cut, false)
    invariant if best is some(at) {
      cut <= at < @tests.size and @may_move[at] and @is_worth_it(at) and best_finish == @finish(at)
    } else {
      best_finish == whole
    }

    invariant every other in cut..@tests.size {
      if @may_move[other] and @is_worth_it(other) {
        best is not none and best_finish <= @finish(other)
      }
    }

    ready = @tests[cut - 1].setup
    until_cut -= @tests[cut].ms_after(ready)
    if not @may_move[cut] {
      staying = staying.behind(@tests[cut])
      continue
    }

    moving = moving.behind(@tests[cut])
    kept = until_cut + staying.ms_after(ready)
    relief = whole - kept
    setup = moving.ms - relief
    finish = max(kept, moving.ms)
    if min(kept, relief) > max(setup, 0) and finish <= best_finish {
      best = cut
      best_finish = finish
    }
  }

  best
}

// How long some tests take in a row, with their setups, and the setup of the first.
data Share { ms: Int = 0, first_setup: Setup? = none }

fn Share.ms_after(self, ready: Setup?) -> Int {
  if @first_setup == ready { @ms - (ready?.ms else 0) } else { @ms }
}

fn Share.behind(self, test: Test) -> Share {
  Share { ms: test.ms_after(none) + @ms_after(test.setup), first_setup: test.setup }
}

spec fn Remainder.setup_of(self, at: Int) -> Int { @tests.get(at)?.setup?.ms else 0 }

// The setup that a test is spared, because the one before it has done it.
spec fn Remainder.shared_setup(self, at: Int) -> Int {
  if @tests.get(at)?.setup == @tests.get(at - 1)?.setup { @setup_of(at) } else { 0 }
}

// How long the busy runner needs for the tests before `end`.
spec fn Remainder.time_until(self, end: Int) -> Int {
  if end <= 1 { return @running_ms }
  last = end - 1
  @time_until(last) + @setup_of(last) - @shared_setup(last) + (@tests.get(last)?.ms else 0)
}

// A Share whose time has no upper limit.
spec data ExactShare { ms: Int = 0, first_setup: Setup? = none }

spec fn Share.exact(self) -> ExactShare { ExactShare { ms: @ms, first_setup: @first_setup } }

// The tests from `start` on that may move, or else those that may not.
spec fn Remainder.share_from(self, start: Int, moves: Bool) -> ExactShare {
  decreases @tests.size - start

  if start >= @tests.size { return ExactShare {} }
  rest = @share_from(start + 1, moves)
  test = @tests.get(start) else return rest
  if @may_move.get(start) != some(moves) { return rest }
  setup_ms = if test.setup == rest.first_setup { 0 } else { @setup_of(start) }
  ExactShare { ms: setup_ms + test.ms + rest.ms, first_setup: test.setup }
}

// How long the busy runner needs if the tail moves, and how long the idle one does.
spec fn Remainder.kept_time(self, cut: Int) -> Int {
  staying = @share_from(cut, false)
  is_set_up = staying.first_setup == @tests.get(cut - 1)?.setup
  @time_until(cut) + staying.ms - (if is_set_up { @setup_of(cut - 1) } else { 0 })
}

spec fn Remainder.tail_time(self, cut: Int) -> Int { @share_from(cut, true).ms }

// When both runners are done, if the tail moves.
spec fn Remainder.finish(self, cut: Int) -> Int { max(@kept_time(cut), @tail_time(cut)) }

// A move costs the setups that both runners then have to do. Any other just moves with its tests.
spec fn Remainder.is_worth_it(self, cut: Int) -> Bool {
  whole = @time_until(@tests.size)
  cost = @kept_time(cut) + @tail_time(cut) - whole
  saved = whole - max(@kept_time(cut), @tail_time(cut) - cost)
  saved > 0 and saved > cost
}

// Decides how much of a busy runner's bundle an idle runner should take over.
import ./plan { Test }

// What's left of a bundle. Its first test is running, and should take `running_ms` more. The idle
// runner may only have the tests from `first_movable` on.
pub data Remainder { tests: List<Test>, running_ms: Size, first_movable: Size = 1 }

// Returns where the tail that should move begins, or none if no move is worth its setup.
pub fn Remainder.best_cut(self) -> Size? {
  // The running test stays, and the move saves more time than the setup that it repeats.
  claim if result is some(cut) { 1 <= cut < @tests.size and @is_worth_it(cut) }

  claim if result is some(cut) { cut >= @first_movable }

  // No such move is missed, and none would finish sooner.
  claim every other in 1..@tests.size {
    if other >= @first_movable and @is_worth_it(other) {
      result is some(cut) and @finish(cut) <= @finish(other)
    }
  }

  // Help never makes things slower.
  claim if result is some(cut) { @finish(cut) < @time_until(@tests.size) }

  var whole: Int = @running_ms
  for at in 1..@tests.size {
    invariant whole == @time_until(at)

    whole += @tests[at].ms_after(@tests[at - 1].setup)
  }

  var best: Size? = none, best_finish = whole, kept: Int = @running_ms
  for cut in 1..@tests.size {
    invariant kept == @time_until(cut)
    invariant if best is some(at) {
      max(1, @first_movable) <= at < cut and @is_worth_it(at) and best_finish == @finish(at)
    } else {
      best_finish == whole
    }

    invariant every other in 1..cut {
      if other >= @first_movable and @is_worth_it(other) {
        best is not none and best_finish <= @finish(other)
      }
    }

    first = @tests[cut]
    step = first.ms_after(@tests[cut - 1].setup)
    setup = first.ms_after(none) - step
    tail = whole - kept
    finish = max(kept, setup + tail)
    if cut >= @first_movable and min(kept, tail) > setup and finish < best_finish {
      best = cut
      best_finish = finish
    }

    kept += step
  }

  best
}

spec fn Remainder.setup_of(self, at: Int) -> Int { @tests.get(at)?.setup?.ms else 0 }

// The setup that both runners have to do, if the tail begins among tests that share one. Any other
// setup in the tail just moves with it.
spec fn Remainder.repeated_setup(self, cut: Int) -> Int {
  if @tests.get(cut)?.setup == @tests.get(cut - 1)?.setup { @setup_of(cut) } else { 0 }
}

// How long the busy runner needs for the tests before `end`.
spec fn Remainder.time_until(self, end: Int) -> Int {
  if end <= 1 { return @running_ms }
  last = end - 1
  @time_until(last) + @setup_of(last) - @repeated_setup(last) + (@tests.get(last)?.ms else 0)
}

spec fn Remainder.tail_time(self, cut: Int) -> Int { @time_until(@tests.size) - @time_until(cut) }

// When both runners are done, if the tail moves.
spec fn Remainder.finish(self, cut: Int) -> Int {
  max(@time_until(cut), @repeated_setup(cut) + @tail_time(cut))
}

spec fn Remainder.is_worth_it(self, cut: Int) -> Bool {
  saved = @time_until(@tests.size) - max(@time_until(cut), @tail_time(cut))
  saved > @repeated_setup(cut)
}

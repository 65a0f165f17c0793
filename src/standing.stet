// A test's standing in its run, which goes by its attempts and by whether it's quarantined.
//
// The code asks the functions in the first half of this file. Claims use the definitions in the
// second, which are written apart from them so that one slip can't change both.
import ./attempts { Attempt }

const max_failures = 3

// Without this limit, a test that kills its runner would keep the run going.
const max_losses = 3

// A test is *final* when it's due no more attempts.
pub fn is_final(made: [Attempt]) -> Bool {
  claim result == is_final_spec(made)

  not made.all(attempt => attempt.outcome is :failed | :lost)
    or made.count(attempt => attempt.outcome is :failed) >= max_failures
    or made.count(attempt => attempt.outcome is :lost) >= max_losses
}

// A test has *ended badly* when it's final, and would be reported as `failed` or `not_run`. This
// leaves the quarantine out, so it never changes back, and an index can go by it.
pub fn ended_badly(made: [Attempt]) -> Bool {
  claim result == ended_badly_spec(made)

  is_final(made)
    and not attempts.include(made, :passed)
    and (attempts.include(made, :failed) or not attempts.include(made, :skipped))
}

// A test is *broken* when it has ended badly and isn't quarantined. `stop_after` counts these.
pub fn is_broken(made: [Attempt], quarantined: Bool) -> Bool {
  claim result == is_broken_spec(made, quarantined)

  not quarantined and ended_badly(made)
}

// A test is *excused* when it's quarantined and has failed, and its run then won't wait for its
// retries. It still has to run, and a lost attempt doesn't show that it has.
pub fn is_excused(made: [Attempt], quarantined: Bool) -> Bool {
  claim result == is_excused_spec(made, quarantined)

  quarantined and attempts.include(made, :failed)
}

pub spec fn is_final_spec(made: [Attempt]) -> Bool {
  made.any(attempt => attempt.outcome is :passed | :skipped)
    or made.count(attempt => attempt.outcome is :failed) >= 3
    or made.count(attempt => attempt.outcome is :lost) >= 3
}

spec fn ended_badly_spec(made: [Attempt]) -> Bool {
  is_final_spec(made) and not is_sound_spec(made)
}

pub spec fn is_broken_spec(made: [Attempt], quarantined: Bool) -> Bool {
  ended_badly_spec(made) and not quarantined
}

pub spec fn is_excused_spec(made: [Attempt], quarantined: Bool) -> Bool {
  quarantined and attempts.include_spec(made, :failed)
}

// A test is *sound* when it passed in its run, or else was skipped and never failed.
pub spec fn is_sound_spec(made: [Attempt]) -> Bool {
  attempts.include_spec(made, :passed)
    or (attempts.include_spec(made, :skipped) and not attempts.include_spec(made, :failed))
}

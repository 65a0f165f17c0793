# Notes

## Open questions
None.

## Rules that must always hold
1. Every test that I submit is in the final report exactly once. A final report never changes, even
   when the server is upgraded.
2. A test is called flaky only if it passed and failed on the same build.
3. A test that a maintainer has quarantined still runs, but never fails the suite.
4. A run never passes while one of its tests that isn't quarantined has failed in it and not passed
   in it, or was never run.
5. An idle runner only takes tests that haven't started, and only if that saves more time than the
   setup costs.
6. Nobody outside my project can see or change it, and only its maintainers can quarantine a test.
7. A run is only stopped when at least `stop_after` of its tests are broken, and a stopped run never
   passes. A test that passed in the run, or is quarantined, never counts toward stopping.
8. Once the failures list shows a test as `failed`, `flaky` or `not_run`, the final report has it in
   that list, with the same attempts.
9. A run never ends as `completed` while a test that isn't quarantined is due another attempt.
10. A maintainer can remove any member, unless that leaves no maintainer, and that ends the member's
    access and keys.
11. A suspect never takes over a test that hasn't failed in the run, and holding it back never keeps
    a run from ending.
12. A result is never refused for want of room for its message.

## Other rules
- Account names ignore case. Other names are compared byte for byte.
- A suite that's empty, repeats a name or uses a setup that it doesn't list is refused.
- A test's estimate moves halfway to the time of each pass. A failure's time is only used as a first
  estimate. A new test is taken to be like the suite's median, or else to take a second. A setup's
  time is whatever the submission says. A run's estimates are fixed when it's submitted.
- `runners` is how many bundles are planned, at most. More or fewer runners may come.
- A runner gets a planned bundle if one is left, or else the tests that are waiting for a retry or
  have lost their runner, or else a tail. Of the waiting tests, it only gets those that are
  quarantined and have failed in the run if it may have no other, by the quarantine at that fetch.
- A tail comes from the bundle with the most time left, among those that have unstarted tests. The
  time saved is how much sooner the two runners would finish if the setup were free. Only a setup
  that both have to do counts as a cost. An overdue test is expected to run over by as much again.
- An idle runner only helps with that longest bundle, since it decides when the suite ends. If it
  has no tail worth moving, the runner waits.
- A setup doesn't outlast a bundle, so a runner is charged for it again in its next one.
- A failed test is retried until it passes, is skipped or has failed three times. A retry waits for
  a runner that hasn't tried it, or else for the one that tried it longest ago. Runners that were
  planned for get two minutes from the first fetch to turn up. A tail leaves behind any retry that
  its taker has to wait for, and the tests around it still move.
- A runner is suspect while it has reported at least ten failures in the run, and no pass. A
  quarantined test's results count, and a skip, a loss or a repeat doesn't. The count goes by the
  runner's name, and outlasts its bundles, a silence and a restart. It leaves out results that were
  taken by a version that didn't count them.
- In a run with `stop_after`, a new result's `next` is a waiting retry, if there's one that has
  failed, isn't quarantined and needn't wait for another runner. The one with the most failures goes
  first, then one with the setup of the test just reported (none counts as a setup), then the first
  name. It counts as part of the runner's bundle, which goes on afterwards and may be taken over.
- A result's `next` doesn't wait for a runner that has been silent for over two minutes, and a
  result doesn't take that runner's bundle away.
- A runner that's been silent for over two minutes, even because the server was down, loses its
  bundle when another asks for work. So does one that asks for a bundle while it has one. That
  attempt is `lost`, which isn't a failure, and a test is given up on after three of those. A
  request that's sent again breaks a silence as any other does.
- A bundle of over 1 MiB isn't kept for its idempotency key, so a repeat gets 409 `already_done`.
- After someone is removed from any project, a repeat of their earlier request may get 409
  `already_done`. It's never carried out twice.
- An outage or a lost reply may cost an attempt, which is `lost` and not a failure.
- A test with no result is `not_run`, and fails the suite. One that failed in a run and didn't pass
  in it is `failed`, whatever it did in other runs, and even if the run ended before its retries.
- A skipped test doesn't count as never run. Unless it also failed in that run, it's `skipped` and
  doesn't fail the suite, even if every test is skipped.
- A test that passed in a run, and failed in that run or another of the same build, is `flaky`, and
  doesn't fail the suite. The project's flaky list counts each build on which a test both passed and
  failed, in whichever runs.
- A run is complete when each of its tests is due no more attempts, or else is quarantined and has
  failed in it. A lost attempt may never have started, so it doesn't show that a test has run.
- So a run waits for each quarantined test's first result or third loss. If `stop_after` is reached
  during that wait, it's `stopped`.
- A test is broken when it's due no more attempts, would be reported as `failed` or `not_run`, and
  isn't quarantined.
- Whenever an attempt ends, by a result or a loss, a run that's complete ends as `completed`, and
  any other with at least `stop_after` broken tests ends as `stopped`. Both go by the quarantine at
  that moment. A change of quarantine, a repeated result or a fetch that loses no attempt doesn't
  end a run. The attempts that one fetch finds lost all end together.
- A report leaves out an attempt that's still under way, whose result then gets 409 `run_over`. So a
  quarantined test may be `failed` after a single attempt.
- A stopped run is reported and answered as a canceled one is, so any test that it hadn't reached is
  `not_run`, even a quarantined one.
- A run's failures are the tests that have failed in it or been lost three times, in order of name.
  Once it's over, they're as its final report has them. A page's `next` outlasts the run's end.
- A run keeps the first 1,000 messages that come with a new failure and aren't empty, each cut to
  the whole characters that fit in 2,000 bytes. Any other is dropped, and its result still counts.
  Half of a surrogate pair in a message is kept as U+FFFD.
- A run is judged by the rules of the version that ends it, even if an earlier one began it.
- A report goes by the quarantine at the moment that its run ends. So a quarantine covers runs that
  are under way, but doesn't rewrite a final report.
- A run that's still open after 24 hours ends as `expired`. A run is deleted 30 days after it ends,
  and a build's record of passes and failures goes with its last run, so a later run of that build
  starts afresh. Estimates and the list of flaky tests are kept.
- Those who can reach the server are trusted not to exhaust it, and account names aren't secret.
- A maintainer can add any account by its name. A key ends when its maker stops being a maintainer,
  and making one takes the password if the session is over ten minutes old. Accounts and projects
  can't be deleted.
- A suite may have 20,000 tests and 16 MiB, and plan for 1,000 runners, and a run may have 2,000 at
  once. A test's name may have 500 bytes, a build's 200, a runner's 64 and other names 100. A time
  may be up to 24 hours.
- A project may have 100,000 runs, 500,000 tests in open runs, 20,000 quarantined tests and 100
  keys. An account may create 100 projects.
- Once half of the server's memory is in use, a new run gets 507, so that the open ones can end. A
  new message is then dropped, and isn't one of its run's 1,000. Its result counts, and the messages
  that were kept stay.

# Notes

## Open questions
None.

## Rules that must always hold
1. Every test that I submit is in the final report exactly once. A final report never changes, even
   when the server is upgraded.
2. A test is called flaky only if it passed and failed on the same build.
3. A test that a maintainer has quarantined still runs, but never fails the suite.
4. A run never passes while one of its tests that isn't quarantined has failed in it and not passed
   in it, or was never run.
5. An idle runner only takes tests that haven't started, and only if that saves more time than the
   setup costs.
6. Nobody outside my project can see or change it, and only its maintainers can quarantine a test.
7. A run is only stopped when at least `stop_after` of its tests are broken, and a stopped run never
   passes. A test that passed in the run, or is quarantined, never counts toward stopping.
8. Once the failures list shows a test as `failed`, `flaky` or `not_run`, the final report has it in
   that list, with the same attempts.
9. A run never ends as `completed` while a test that isn't quarantined is due another attempt.
10. A maintainer can remove any member, unless that leaves no maintainer, and that ends the member's
    access and keys.
11. A suspect never takes over a test that hasn't failed in the run, and holding it back never keeps
    a run from ending.
12. A result is never refused for want of room for its message.

## Other rules
These are the ones that neither SPEC.md nor README.md gives.

### Planning
- A suite that's empty, repeats a name or uses a setup that it doesn't list is refused.
- A test's estimate moves halfway to the time of each pass. A failure's time is only used as a first
  estimate. A new test is taken to be like the suite's median, or else to take a second. A setup's
  time is whatever the submission says, and a runner is charged for it again in each bundle.
- `runners` is how many bundles are planned, at most. More or fewer runners may come.

### Bundles and retries
- A runner gets a planned bundle if one is left, or else the tests that are waiting for a retry or
  have lost their runner, or else the tail of another's bundle. It only gets excused tests if it may
  have no other waiting one, by the quarantine at that fetch. So a slow one can still hold up a
  retry that has to go to the same runner, or a bundle that was fetched before the quarantine.
- A tail only comes from the bundle with the most time left, among those that have unstarted tests,
  since that decides when the suite ends. If it has no tail worth moving, the idle runner waits.
- The time that a tail saves is how much sooner the two runners would finish if the setup were free.
  Only a setup that both have to do counts as a cost. An overdue test is expected to run over by as
  much again.
- A tail leaves behind any test that its taker mayn't have, and the tests around it still move. That
  test stays in its bundle, so a suspect only gets it if that bundle's runner is lost.
- A retry waits for a runner that hasn't tried it, or else for the one that tried it longest ago.
  Runners that were planned for get two minutes from the first fetch to turn up, and one that has
  been silent for over two minutes isn't waited for.
- The retry that goes ahead of a bundle is of a waiting test that has failed, isn't quarantined and
  needn't wait for another runner. The one with the most failures goes first, then one with the
  setup of the test just reported (none counts as a setup), then the first name. The rest of the
  bundle may be taken over meanwhile.
- A suspect's count includes quarantined tests, but not skips, losses or repeats. It goes by the
  runner's name, and outlasts its bundles, a silence and a restart. It leaves out results that were
  taken by a version that didn't count them.

### Lost runners
- A runner that has been silent for over two minutes, even because the server was down, keeps its
  bundle until another asks for work. One that asks for a bundle while it has one loses that too. So
  an outage or a lost reply may cost an attempt, which is `lost` and isn't a failure. The attempts
  that one fetch finds lost all end together.
- A request that's sent again breaks a silence as any other does.
- A bundle of over 1 MiB isn't kept for its idempotency key, so a repeat gets 409 `already_done`.

### Reports
- A test that failed in a run and didn't pass in it is `failed`, whatever it did in other runs. One
  that passed in it is `flaky` if it failed in any run of that build, and doesn't fail the suite.
- A test that was skipped and never failed in the run is `skipped`, and doesn't fail the suite, even
  if every test is skipped. One with no result is `not_run`, even if it's quarantined.
- A report goes by the quarantine, and by the version's rules, at the moment that its run ends, for
  whatever reason. A change of quarantine doesn't itself end a run.
- The project's flaky list counts each build on which a test both passed and failed, in whichever
  runs.
- Once a run is over, its failures are as its final report has them. A page's `next` outlasts the
  run's end.
- Half of a surrogate pair in a message is kept as U+FFFD. A message that's dropped, or comes with a
  repeat, isn't one of its run's 1,000.
- A run is deleted 30 days after it ends, and a build's record of passes and failures goes with its
  last run, so a later run of that build starts afresh. Estimates and the flaky list are kept.

### People and sizes
- A maintainer can add any account by its name. A key ends when its maker stops being a maintainer,
  and making one takes the password if the session is over ten minutes old. Accounts and projects
  can't be deleted.
- A suite may have 16 MiB, and plan for 1,000 runners, and a run may have 2,000 at once. A time may
  be up to 24 hours.
- A test's name or a quarantine's reason may have 500 bytes, a build's name 200, a runner's 64 and
  other names 100. All but an account's are compared byte for byte.
- A project may have 100,000 runs, 500,000 tests in open runs, 20,000 quarantined tests and 100
  keys. An account may create 100 projects.

# Reviews

## 2027-01-07, a second review, of d6af91b
**One bug found.** Four more things could hurt a user, and are for the owner to decide.

### The bug: an account named by an email address can't be added, demoted or removed
Join as `ann` and as `bob@example.com`. Both get 200, and both can log in.
- **He can't be added.** ann creates the project P, and sends `PUT P/members/bob@example.com` with
  `{"role":"developer"}`. That should get 204 and let him in, since NOTES.md says "A maintainer can
  add any account by its name." It gets 404 `not_found`, and so does his `GET P`.
- **He can't be removed.** He creates the project Q and a key, and makes ann a maintainer.
  `GET Q/members` lists him as `bob@example.com`. ann sends `DELETE Q/members/bob@example.com`. That
  should get 204, and end his access and his key, as README.md and NOTES.md say. It gets 404
  `not_found`, as if he weren't a member. So does a `PUT` that demotes him, and his own `DELETE`.
  His key still works, and he can still quarantine a test and remove ann.

Escaping the `@` makes no difference, and he still can't be added after a restart. `bob@corp` and
`Carol@Example.com` can't be added either, while `@bob`, `a+b` and `bob.smith` can.

### For the owner
1. **Should a runner that fails everything be held back?** Being always idle, it takes over nearly
   the whole suite. I ran 400 sound tests of 0.2 s on eight runners. With one runner failing each
   test at once, the suite passed, but 379 tests went on the flaky list, which is kept for good. With
   three such runners, 380 were `failed`, having never reached any of the five good ones.
2. **Should a run learn from its own results?** In a new project, 20 tests share a setup of 30 s, 50
   have none, and there are two runners. r1 gets the 20, at an estimate of a second each, and reports
   60 s for each. r2 has finished, and gets `wait` after every one of those results. That's 20
   minutes where 11 would do.
3. **May one project's messages hold up every other project?** README.md says that they add 2 MB to
   an open run. With 1 GB of memory, I submitted 450 runs of 1,001 tests, and then sent each 1,000
   failures with messages of 2,000 bytes, leaving it open. After 274 runs, results got 507, and so
   did a fetch in another project's run. Canceling the runs worked, and so did their expiry.
4. **May an outsider spoil my repeat of a request?** ann submits a run with her own token and an
   `Idempotency-Key`, and a repeat gets 201. eve, who isn't in that project, adds ann to a project of
   her own and removes her. The same repeat now gets 409 `already_done`, without the run's id. The
   run isn't submitted twice.

### What I tried
All of it was on the built server. I didn't try a full disk or a backup.
- Expiry and deletion, by restarting the server with its clock moved on by 1 to 800 days, and back.
  Over 3,000 runs expired together, 20 of them of the largest size, and were later deleted across a
  kill. A build's record stayed while it had a run, and went with the last. Keys and the flaky list
  lasted.
- Seven minutes of four teams' runs, 682 in all and 117 of the largest size, in 1 GB. None was
  refused, and the process stayed under 360 MB whenever I looked.
- A report of 37 MB and its failures, each read by 40 callers at once. Some got 503, but a submission
  meanwhile was accepted.
- 300 runs at various stages, saved by the first version, 34678a9, which was then killed. After the
  upgrade, each final report was the same and each open run ended.
- Over 30 odd account names. They ignore case, though NOTES.md says that names are compared byte for
  byte. Two maintainers removing each other at once, a key made as its maker is removed, and one
  project's cursors, run ids and key ids used in another.
- 2,001 runners on a run that was planned for one. Idle runners polling beside a bundle of 20,000
  tests that isn't worth moving, where each poll took 39 ms.

## 2027-01-07, of b73e23d
**No bug found.** Three things could hurt a user, and are for the owner to decide.

### For the owner
1. **Should other tests go ahead of a quarantined test's retry?** A team can still wait for one.
   The last ticket keeps dealing and retries as they were, so this is as asked, but it works against
   that ticket's aim. README.md said that nobody waits for such a retry.
   - Two runners, tests a and b, and a is quarantined. r1 fails a, and r2 fails b. r2 fetches a's
     retry. r1 fetches b's and fails it. b's third attempt has to go to r2, so r1 gets `wait` while
     a's retry lasts. With r2 sending heartbeats, the run was still open when I stopped, 130 s later.
   - Eight runners. q is quarantined and takes 10 minutes, x takes a second, and they share a setup
     of 30 s. Both fail once, and the other tests pass. One runner then gets both retries, q first,
     and the other seven get `wait`. The report is due in over 10 minutes. Had one of them taken x
     and passed it, that would be 31 s.
2. **Should a run wait for a quarantined test's first result?** This is the open question in
   NOTES.md. The ticket says no, SPEC.md says that such a test still runs, and the program waits.
   - Two runners, tests a and b, and b is quarantined. r1 passes a while r2 is on b. r1 gets `wait`,
     and the report gets 409 `run_open`. A test that hangs, on a runner that sends heartbeats, would
     hold it until the run expires.
   - If b kills its runner, the wait is for three attempts, and not the one that NOTES.md mentions.
     Each can cost two minutes of silence.
   - One runner, `stop_after` 1, b is quarantined, and a fails three times. The run is `stopped`,
     where the ticket says `completed`.
3. **May results slow down when failures pile up in a run with `stop_after`?** README.md says that
   they do, and its figure is right, but it adds up to minutes. Submit 20,000 tests for two runners,
   with `stop_after` 10. One runner stays on its first test, and the other fails the rest at once, as
   in a broken build. Those results took 246 s, and 22 s without `stop_after`. With 10,000 piled up,
   another project's run of 400 tests took 1.3 s in place of 0.5 s.

### What I tried
All of it was on the built server. I didn't try the 24-hour expiry or the 30-day deletion, which I
only read, with their tests.
- 1,440 random runs against a model of the rules, two at a time, with shared builds, setups, skips,
  losses, repeats, cancels, `stop_after`, changes of quarantine and 84 kills. Each ending, failures
  list, report and flaky list agreed.
- 200 runners at once on 20,000 failing tests, with four kills. The report had just the 60,000
  results that were accepted, and each test's three were on different runners.
- The largest suite with the longest names, times and messages, and 20,000 setups. Runs until memory
  refused one. A runner that was silent for over two minutes, and then a restart.
- 150 small plans against the best possible. The worst took 10% longer.
- Odd names in suites, the quarantine and page cursors. Odd messages, numbers and JSON.
- A stranger, another project's key, a developer and a demoted maintainer's key. Repeats of
  idempotency keys, also after a demotion.
- 100 runs at various stages, saved by 08502b6 and upgraded. A second server on the same data and a
  journal cut short were both refused. Data behind a link, and README.md's example, both worked.

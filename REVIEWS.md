# Reviews

## 2027-01-07, of b73e23d
**No bug found.** Three things could hurt a user, and are for the owner to decide.

### For the owner
1. **Should other tests go ahead of a quarantined test's retry?** A team can still wait for one.
   The last ticket keeps dealing and retries as they were, so this is as asked, but it works against
   that ticket's aim. README.md said that nobody waits for such a retry.
   - Two runners, tests a and b, and a is quarantined. r1 fails a, and r2 fails b. r2 fetches a's
     retry. r1 fetches b's and fails it. b's third attempt has to go to r2, so r1 gets `wait` while
     a's retry lasts. With r2 sending heartbeats, the run was still open when I stopped, 130 s later.
   - Eight runners. q is quarantined and takes 10 minutes, x takes a second, and they share a setup
     of 30 s. Both fail once, and the other tests pass. One runner then gets both retries, q first,
     and the other seven get `wait`. The report is due in over 10 minutes. Had one of them taken x
     and passed it, that would be 31 s.
2. **Should a run wait for a quarantined test's first result?** This is the open question in
   NOTES.md. The ticket says no, SPEC.md says that such a test still runs, and the program waits.
   - Two runners, tests a and b, and b is quarantined. r1 passes a while r2 is on b. r1 gets `wait`,
     and the report gets 409 `run_open`. A test that hangs, on a runner that sends heartbeats, would
     hold it until the run expires.
   - If b kills its runner, the wait is for three attempts, and not the one that NOTES.md mentions.
     Each can cost two minutes of silence.
   - One runner, `stop_after` 1, b is quarantined, and a fails three times. The run is `stopped`,
     where the ticket says `completed`.
3. **May results slow down when failures pile up in a run with `stop_after`?** README.md says that
   they do, and its figure is right, but it adds up to minutes. Submit 20,000 tests for two runners,
   with `stop_after` 10. One runner stays on its first test, and the other fails the rest at once, as
   in a broken build. Those results took 246 s, and 22 s without `stop_after`. With 10,000 piled up,
   another project's run of 400 tests took 1.3 s in place of 0.5 s.

### What I tried
All of it was on the built server. I didn't try the 24-hour expiry or the 30-day deletion, which I
only read, with their tests.
- 1,440 random runs against a model of the rules, two at a time, with shared builds, setups, skips,
  losses, repeats, cancels, `stop_after`, changes of quarantine and 84 kills. Each ending, failures
  list, report and flaky list agreed.
- 200 runners at once on 20,000 failing tests, with four kills. The report had just the 60,000
  results that were accepted, and each test's three were on different runners.
- The largest suite with the longest names, times and messages, and 20,000 setups. Runs until memory
  refused one. A runner that was silent for over two minutes, and then a restart.
- 150 small plans against the best possible. The worst took 10% longer.
- Odd names in suites, the quarantine and page cursors. Odd messages, numbers and JSON.
- A stranger, another project's key, a developer and a demoted maintainer's key. Repeats of
  idempotency keys, also after a demotion.
- 100 runs at various stages, saved by 08502b6 and upgraded. A second server on the same data and a
  journal cut short were both refused. Data behind a link, and README.md's example, both worked.

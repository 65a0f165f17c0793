# Test Suite Splitter

An HTTP service that deals a suite's tests to parallel runners by their past durations, moves
unstarted work to idle runners, retries failures elsewhere, and tells steady failures from flaky
tests. It shows failures as they happen, and can stop a broken build early. NOTES.md has the finer
rules.

## Running it
The server belongs on a team's private network. Anyone who can reach it may join, and is trusted not
to exhaust its memory, disk or time. Account names aren't secret. A project is still closed to all
but its own people and keys. An account's name may be an email address, but nothing checks whose
that is, so ask someone what they joined as before you add them. Account names ignore case, unlike
other names, so `Ann` and `ann` are one account.

`stet build` writes the server to tmp/main. It listens on `HOST`:`PORT` (127.0.0.1:8080), and keeps
its data in the folder `DATA` (data). `HOSTS` lists the names that it answers to. Give it at least
1 GB of memory (`STET_MEMORY`), of which open runs may take half. Each one's messages can add 2 MB
until it ends. While half is in use, every project's new runs get 507, and new messages are
dropped. If three quarters are in use, or the disk is full, any result may get 507, with or without a
message, until runs are canceled or expire. With it running:

```sh
send() { curl -s "127.0.0.1:8080$1" -H "Authorization: Bearer $TOKEN" --json "$2"; }
field() { python3 -c "import json, sys; print(json.load(sys.stdin)['$1'])"; }

# A maintainer sets up a project, and a key for its runners.
TOKEN=$(curl -s 127.0.0.1:8080/join --json '{"name":"ann","password":"a long password"}' | field token)
PROJECT=/projects/$(send /projects '{"name":"shop"}' | field id)
TOKEN=$(send $PROJECT/keys '{"label":"ci"}' | field key)

# The suite is submitted. The setup "db" takes 30 seconds.
RUN=$PROJECT/runs/$(send $PROJECT/runs '{"build":"4f2a9c1","runners":2,"setups":{"db":30000},
  "tests":[{"name":"checkout","setup":"db"},{"name":"prices"}]}' | field id)

# r1 fails its test, which r2 then retries.
send $RUN/bundles '{"runner":"r1"}'
send $RUN/bundles '{"runner":"r2"}'
send $RUN/results '{"runner":"r1","test":"checkout","attempt":1,"outcome":"failed","ms":900}'
send $RUN/results '{"runner":"r2","test":"prices","attempt":1,"outcome":"passed","ms":40}'
send $RUN/bundles '{"runner":"r2"}'
send $RUN/results '{"runner":"r2","test":"checkout","attempt":2,"outcome":"passed","ms":850}'

# The suite passed, and "checkout" is flaky.
curl -s 127.0.0.1:8080$RUN/report -H "Authorization: Bearer $TOKEN"
```

A run's estimates are fixed when it's submitted, and its own results only help later runs. **So a
first run may be badly balanced,** with one runner idle while another has tests that turn out slow.

## Writing a runner
1. Choose a name that no other runner in the run has, and post it to `bundles`. If the reply's
   `action` is `done`, stop. If it's `wait`, ask again in a few seconds.
2. If it's `run`, start the first of its `tests`. The others are only a forecast, since another
   runner may take them over, and a retry may come between them. Do a test's `setup` unless the test
   that you ran just before it in this bundle had the same one.
3. Post the outcome (`passed`, `failed` or `skipped`) to `results`, with the test's time without its
   setup, and for a failure any `message` that says why. Run the reply's `next` in the same way, or
   if that's null, go back to step 1.
4. During a long test or setup, post to `heartbeats` every 30 seconds.
5. After a 409 from `results` or `heartbeats`, or `already_done` from `bundles`, drop the bundle and
   go back to step 1.

If no reply comes, send a result or a heartbeat again as it was. Give each other write an
`Idempotency-Key` header, so that it can be sent again too. After someone is removed from any
project, a repeat of their earlier request may get 409 `already_done` in place of its reply, even in
another project. It's never carried out twice.

A message is any text, and is cut to the whole characters that fit in 2,000 bytes. A run keeps the
first 1,000 that come with a failure and aren't empty, and shows them on its attempts. While the
server is too short of memory for a new run, it drops a new message, and still counts the result.
**A result whose body is over 64 KiB (65,536 bytes of JSON, escapes included) gets 413 and doesn't
count,** so shorten a long log before you send it. With their escapes, a run's messages can add
12 MB to its report.

## A runner that fails everything
A runner is *suspect* while it has reported at least ten failures in the run, and no pass. Its tail
then leaves behind every test that hasn't failed in the run. It still gets planned bundles and
waiting tests, and its results count. **So a broken runner still spoils its own tests,** which go on
the flaky list when they pass elsewhere, **and three can fail the suite.** Its own tests include any
tail that it took before its tenth failure. One that passes even one test isn't held back. A test
that's left behind stays in its bundle, and a suspect only gets it if that bundle's runner is lost.

## When a run is complete
A test is due another attempt until it has passed, been skipped, failed three times or been lost
three times. A run is *complete* when no test that isn't quarantined is due one, and each
quarantined test has had a result or been lost three times. **So a quarantined test still runs, but
a run can end without its retries.** A fetch only gives such a retry if the runner may have no other
waiting test, going by the quarantine at that fetch. A slow one can still hold up another test's
retry that has to go to the same runner, or a bundle that was fetched before the quarantine.

A run does wait for each quarantined test's first result or third loss, so one that hangs can hold
it until it expires. If `stop_after` is reached during that wait, the run is `stopped`.

A complete run ends as `completed` when an attempt ends, by a result or a loss, going by the
quarantine at that moment. Changing the quarantine doesn't itself end a run. The request that ends
it gets a null `next` or `done`, and a later result or heartbeat gets 409 `run_over`. The report
leaves out an attempt that's still under way, so a quarantined test may be `failed` after a single
attempt, where a retry would have shown it to be flaky.

## Stopping early
A test is *broken* when it's due no more attempts, would be reported as `failed` or `not_run`, and
isn't quarantined. If a submission gives `stop_after` (1 to 20,000), its run ends as `stopped` when
an attempt ends with at least that many broken, or as `completed` if it's also complete. A stopped
run's report is made as for a cancel.

Such a run confirms failures first: a result's `next` may be the retry of a failed test, and the
runner's own bundle goes on afterwards. **The retry counts as part of that bundle, so it may cost
extra setups:** its own, and then the bundle's again.

Its results take about as long as any run's, however many failures pile up. That's because it keeps
a *shortlist* of them in memory, which its next result has to make again after a restart or a change
of the project's quarantine.

## Routes
P is `/projects/ID`, and R is `P/runs/ID`. "Any" means the project's people and keys. A list that
has a `next` takes `?from=NEXT&limit=N`. An error is `{"error": code, "message": text}`.

| Route | Who | Body or reply |
|-|-|-|
| `POST /join`, `/login`, `/logout` | anyone | `{name, password}` gives a `token` |
| `POST`, `GET /projects` | anyone signed in | `{name}`. Its creator is a maintainer |
| `GET P` | any | Its name |
| `GET P/members` | its people | Their names and roles |
| `PUT`, `DELETE P/members/NAME` | maintainers | `{role}`, `maintainer` or `developer` |
| `POST`, `GET P/keys`, `DELETE P/keys/ID` | maintainers | `{label, password?}` gives a `key`, once |
| `POST P/runs` | any | `{build, runners, setups?, stop_after?, tests: [{name, setup?}]}` |
| `GET P/runs`, `GET R` | any | Progress, `stop_after` or null, and an `ending` once it's over |
| `POST R/cancel` | any | Ends the run now |
| `GET R/report` | any | `suite_passed`, and the lists `failed`, `flaky`, `not_run`, `skipped` and `passed`. 409 until the run is over |
| `GET R/failures` | any | Each test that has failed in the run or been lost three times, by name, as `{test, status, quarantined, attempts}`. `status` is `retrying`, or else the report's list: `failed`, `flaky` or `not_run` |
| `POST R/bundles`, `R/heartbeats` | keys | `{runner}` |
| `POST R/results` | keys | `{runner, test, attempt, outcome, ms, message?}` |
| `GET P/flaky`, `GET P/quarantine` | any | The tests that have been flaky, or are quarantined |
| `POST P/quarantine`, `DELETE P/quarantine?test=NAME` | maintainers | `{test, reason?}` |
| `GET /healthz` | anyone | Whether the server is ready |

## What's proved, checked and tested
### Proved
A rule with "always" is proved for every route and job, including any that's added later. Any other
is proved of the code that does that job. That the routes call that code, pass on what was sent and
reply with what was saved is only tested.

The proofs cover calls that return, and trust the store. Some need the saved rows to be consistent
(`State.is_valid`). That's proved of a new store and kept by every change, but is assumed of data
that an earlier version saved. A report that such a version made final keeps its verdicts.

**Each test is reported once**
- A suite within the size limits is accepted just when its names differ, its setups are listed and
  its project has room. The exception is a server that's short of memory, which refuses any suite,
  and that's only tested. A suite is saved with each of its tests once, and no others.
- An open run always keeps its tests and their attempts. An attempt is only added in the name of the
  runner that was running the test, and a new result is saved as one with that outcome.
- A report always has each of the run's tests, with its attempts, and no other test. That it has
  none twice is proved of making the report, and checked as it's saved.

**Verdicts**
- A report always puts a test in the right list. It's `failed` just when it failed in this run and
  didn't pass in it. It's `flaky` just when it passed in this run, and either this run or the
  build's record shows a failure.
- A build's *record* says whether each test has passed or failed in any of its runs. Each new pass
  or failure is added to it, and a repeated result adds nothing. It always holds only what those
  runs' attempts have shown, and stays while the build has an open run, or more than one run. That
  it then stays until the last run is deleted is only tested.
- The flaky list always counts a build just when its record first shows both a pass and a failure.
- A report always marks just the tests that are quarantined as the run ends. The suite passes, in
  the report and in the `ending`, just when each `failed` or `not_run` test has that mark.
- So however a run ends, it only passes if each test that isn't quarantined passed in it, or was
  skipped in it and never failed in it.

**Retries and completion**
- A test is always due another attempt until it has passed, been skipped, failed three times or been
  lost three times, and never after that.
- In a `completed` run, each test has always got that far, or else has failed in the run and is
  quarantined as it ends.
- The step that decides whether a run is over ends a complete one as `completed`, even if it could
  be stopped. That this step follows each new result or loss, and nothing else, is only tested.
- No bundle gives a runner a test that it has already tried, until each other runner that's present
  has tried it since and no more are expected. Finding who is present or expected is only tested.
- With `stop_after`, a retry that goes ahead of a runner's bundle keeps to that rule too. That it's
  of a waiting test that has failed and isn't quarantined is checked on every call. A change of
  quarantine always marks the project's shortlists as stale. That a shortlist is otherwise right, so
  that no retry is missed, and which goes first, are only tested.
- The waiting tests that are chosen for a fetch are all those that the runner may have, apart from
  any that's quarantined and has failed. Those are chosen just when it may have no others.

**Stopping, failures and messages**
- A run is only stopped if it has a broken test and isn't complete, and it then doesn't pass. That
  it has as many as `stop_after` is checked. That it stops as soon as it should is only tested.
- In an open run, a failure's status is `retrying` just while it's due more attempts. Any other
  status is the list that the report will put it in, whatever other runs do. Finding, ordering and
  paging the failures are only tested.
- A message is only taken from a failure, and only if it isn't empty. All of it is taken if it fits
  in 2,000 bytes, and otherwise a start that does. Where the cut falls, saving it and the limit of
  1,000 are only tested.
- A result always loses its message unless its own request has found room for a new run. That the
  check reads the memory rightly, and that the result then counts, are only tested.

**Takeovers**
- A started test always stays with its runner until the attempt ends.
- Each fetch, result or heartbeat that's accepted in an open run counts as hearing from its runner.
  That the repeat of an idempotency key does too is only tested.
- Unless a runner is lost, all that's taken from it is the best tail of the longest bundle that has
  unstarted tests. A runner with no other work gets that whole tail, apart from any retries that it
  mayn't have yet, and for a suspect, any test that hasn't failed. "Longest" goes by a saved total
  for each bundle, and keeping that right is only tested.
- A suspect takes no test from another runner unless it has failed in the run. A runner is suspect
  just when its tally has ten failures and no pass. That each new result is added to the tally,
  once, and that a run still ends, are only tested.
- By the estimates, the best tail saves more time than the setups that it repeats, and no other such
  tail lets the two runners finish sooner. If that bundle has one worth moving, it's found.

**Projects**
- It's always a maintainer who changes an existing project's people or quarantine.
- The access check lets each role and key do just what it's allowed to, and its refusal of an
  outsider is the same whatever is stored. That each route makes the check, for the right caller and
  action, is only tested.
- Beginning, working on, ending or deleting a run changes no other project's runs or history.

### Checked on every change
A change isn't saved unless a run begins with as many tests as it says and ends with a report that
names each exactly once, a stopped run's report fails and shows at least `stop_after` broken tests,
a report stays as it is for 30 days, and a project keeps a maintainer.

### Only tested
- How well bundles are balanced, learning durations, when a runner counts as lost, that a rightful
  result is accepted, that runs finish and expire, and crashes and races.
- That no reply to an outsider depends on another project. Timing isn't compared.
- Whole runs, against what their runners saw. src/dispatch.tests draws results, skips, repeats,
  silences, restarts, cancels and changes of quarantine, over three runs of two builds, with and
  without `stop_after`. At each step it checks `next`, the failures, who is suspect and whether the
  run should have ended.
- That piled-up failures don't slow results. src/pace.tests counts their steps, and
  test/stop_after.stet times 10,000 of them.
- That an upgrade keeps final reports and can end open runs. src/upgrade.tests starts the server on
  the test/old_*data folders, which earlier versions saved.
- That every name that can join can be added to a project and removed, and that a member's keys end.
- The other limits. test/limits.stet fills a project to its large ones, and test/run.stet plays the
  largest suite through the built server: to its end, to a stop, and with every test quarantined.
  Submitting or ending one that large, or fetching it as one bundle, holds up other writes for up to
  0.9 s. Making its shortlist takes up to 0.3 s.
- test/polls.stet polls with over 100,000 idempotency keys, and test/memory.stet ends runs on a
  server that has no room for more. test/messages.stet sends a server more messages than fit, and
  slow/messages.stet, which the gate doesn't run, does that with 1 GB.

## Where things are
In src/, the decisions are pure functions in plan, takeover, attempts and report. runs, dispatch,
bundles, retries, tallies, history and expiry apply them to the stored rows, whose rules are in
state, with the terms for their proofs in facts. shortlist finds a run's next retry quickly.
failures lists what has gone wrong in a run. access says who may do what, submission reads a suite,
and accounts, projects, keys and the *_routes files have the routes.

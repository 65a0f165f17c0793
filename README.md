# Test Suite Splitter

An HTTP service that deals a suite's tests to parallel runners by their past durations, moves
unstarted work to idle runners, retries failures elsewhere, and tells steady failures from flaky
tests. It shows failures as they happen, and can stop a broken build early. NOTES.md has the finer
rules.

## Running it
The server belongs on a team's private network. Anyone who can reach it may join, and is trusted not
to exhaust its memory, disk or time. Account names aren't secret. A project is still closed to all
but its own people and keys.

`stet build` writes the server to tmp/main. It listens on `HOST`:`PORT` (127.0.0.1:8080), and keeps
its data in the folder `DATA` (data). `HOSTS` lists the names that it answers to. Give it at least
1 GB of memory (`STET_MEMORY`), of which open runs may take half. Each one's messages can add 2 MB
until it ends. With it running:

```sh
send() { curl -s "127.0.0.1:8080$1" -H "Authorization: Bearer $TOKEN" --json "$2"; }
field() { python3 -c "import json, sys; print(json.load(sys.stdin)['$1'])"; }

# A maintainer sets up a project, and a key for its runners.
TOKEN=$(curl -s 127.0.0.1:8080/join --json '{"name":"ann","password":"a long password"}' | field token)
PROJECT=/projects/$(send /projects '{"name":"shop"}' | field id)
TOKEN=$(send $PROJECT/keys '{"label":"ci"}' | field key)

# The suite is submitted. The setup "db" takes 30 seconds.
RUN=$PROJECT/runs/$(send $PROJECT/runs '{"build":"4f2a9c1","runners":2,"setups":{"db":30000},
  "tests":[{"name":"checkout","setup":"db"},{"name":"prices"}]}' | field id)

# r1 fails its test, which r2 then retries.
send $RUN/bundles '{"runner":"r1"}'
send $RUN/bundles '{"runner":"r2"}'
send $RUN/results '{"runner":"r1","test":"checkout","attempt":1,"outcome":"failed","ms":900}'
send $RUN/results '{"runner":"r2","test":"prices","attempt":1,"outcome":"passed","ms":40}'
send $RUN/bundles '{"runner":"r2"}'
send $RUN/results '{"runner":"r2","test":"checkout","attempt":2,"outcome":"passed","ms":850}'

# The suite passed, and "checkout" is flaky.
curl -s 127.0.0.1:8080$RUN/report -H "Authorization: Bearer $TOKEN"
```

## Writing a runner
1. Choose a name that no other runner in the run has, and post it to `bundles`. If the reply's
   `action` is `done`, stop. If it's `wait`, ask again in a few seconds.
2. If it's `run`, start the first of its `tests`. The others are only a forecast, since another
   runner may take them over, and a retry may come between them. Do a test's `setup` unless the test
   that you ran just before it in this bundle had the same one.
3. Post the outcome (`passed`, `failed` or `skipped`) to `results`, with the test's time without its
   setup, and for a failure any `message` that says why. Run the reply's `next` in the same way, or
   if that's null, go back to step 1.
4. During a long test or setup, post to `heartbeats` every 30 seconds.
5. After a 409 from `results` or `heartbeats`, or `already_done` from `bundles`, drop the bundle and
   go back to step 1.

If no reply comes, send a result or a heartbeat again as it was. Give each other write an
`Idempotency-Key` header, so that it can be sent again too.

A message is any text, and is cut to the whole characters that fit in 2,000 bytes. A run keeps the
first 1,000 that come with a failure and aren't empty, and shows them on its attempts. **A result
whose body is over 64 KiB (65,536 bytes of JSON, escapes included) gets 413 and doesn't count,** so
shorten a long log before you send it. With their escapes, a run's messages can add 12 MB to its
report.

## When a run is complete
A test is due another attempt until it has passed, been skipped, failed three times or been lost
three times. A run is *complete* when no test that isn't quarantined is due one, and each
quarantined test has had a result or been lost three times. **So a quarantined test still runs, but
nobody waits for its retries.** While the run is open, it's dealt and retried as usual.

A complete run ends as `completed` when an attempt ends, by a result or a loss, going by the
quarantine at that moment. Changing the quarantine doesn't itself end a run. The request that ends
it gets a null `next` or `done`, and a later result or heartbeat gets 409 `run_over`. The report
leaves out an attempt that's still under way, so a quarantined test may be `failed` after a single
attempt, where a retry would have shown it to be flaky.

## Stopping early
A test is *broken* when it's due no more attempts, would be reported as `failed` or `not_run`, and
isn't quarantined. If a submission gives `stop_after` (1 to 20,000), its run ends as `stopped` when
an attempt ends with at least that many broken, or as `completed` if it's also complete. A stopped
run's report is made as for a cancel.

Such a run confirms failures first: a result's `next` may be the retry of a failed test, and the
runner's own bundle goes on afterwards. **The retry counts as part of that bundle, so it may cost
extra setups:** its own, and then the bundle's again.

Each of its results looks through the failures that are waiting for a retry, and once `stop_after`
tests are broken or would be but for the quarantine, through those too. They're usually few. But
they pile up if they're quarantined or are waiting for a runner that's late or on a long test, and
each thousand then adds 1 to 5 ms to a result.

## Routes
P is `/projects/ID`, and R is `P/runs/ID`. "Any" means the project's people and keys. A list that
has a `next` takes `?from=NEXT&limit=N`. An error is `{"error": code, "message": text}`.

| Route | Who | Body or reply |
|-|-|-|
| `POST /join`, `/login`, `/logout` | anyone | `{name, password}` gives a `token` |
| `POST`, `GET /projects` | anyone signed in | `{name}`. Its creator is a maintainer |
| `GET P` | any | Its name |
| `GET P/members` | its people | Their names and roles |
| `PUT`, `DELETE P/members/NAME` | maintainers | `{role}`, `maintainer` or `developer` |
| `POST`, `GET P/keys`, `DELETE P/keys/ID` | maintainers | `{label, password?}` gives a `key`, once |
| `POST P/runs` | any | `{build, runners, setups?, stop_after?, tests: [{name, setup?}]}` |
| `GET P/runs`, `GET R` | any | Progress, `stop_after` or null, and an `ending` once it's over |
| `POST R/cancel` | any | Ends the run now |
| `GET R/report` | any | `suite_passed`, and the lists `failed`, `flaky`, `not_run`, `skipped` and `passed`. 409 until the run is over |
| `GET R/failures` | any | Each test that has failed in the run or been lost three times, by name, as `{test, status, quarantined, attempts}`. `status` is `retrying`, or else the report's list: `failed`, `flaky` or `not_run` |
| `POST R/bundles`, `R/heartbeats` | keys | `{runner}` |
| `POST R/results` | keys | `{runner, test, attempt, outcome, ms, message?}` |
| `GET P/flaky`, `GET P/quarantine` | any | The tests that have been flaky, or are quarantined |
| `POST P/quarantine`, `DELETE P/quarantine?test=NAME` | maintainers | `{test, reason?}` |
| `GET /healthz` | anyone | Whether the server is ready |

## What's proved, checked and tested
### Proved
The proofs cover calls that return, and take the store's word for its tables. "Always" means by
every route and job, including any that's added later. Some of those proofs assume that the rows
are consistent (`State.is_valid`), which is proved of an empty store and kept by every change.
What's proved of a report is about those that this version saves. One that an earlier version made
final keeps that version's verdicts.

**Each test is reported once**
- A suite is accepted just when its names differ, its setups are listed and its project has room,
  once it has been read within the size limits. It's saved with each of its tests once, and no
  others.
- An open run always keeps its tests and their attempts, and an attempt is only added in the name of
  the runner that was running the test. A new result is saved as such an attempt, and a repeat of a
  runner's last one adds nothing to the build's record.
- A saved report always has a line for each of the run's tests and for no other, with that test's
  attempts. Sorting tests into its lists repeats none. That the saved one repeats none is checked.

**Verdicts**
- Each line is always in the one list that its attempts and its build's record call for as the run
  ends. A test is `flaky` just when it passed in this run, and failed in this or another run of the
  build. It's `failed` just when it failed in this run and didn't pass in it.
- A suite only passes if each test that isn't quarantined passed in this run, or was skipped in it
  and never failed in it. That holds however the run ends.
- Saving a result adds its pass or failure to the record of its own run's build. A record always
  gains only what the test has just done in one of that build's runs, and is only deleted once the
  build is down to one run, which has ended.
- The flaky list always counts a build just when its record first shows both.
- A line's quarantine mark is always the project's at the moment that the run ends. `suite_passed`,
  in the report and in the `ending`, is true exactly when each `failed` or `not_run` line has that
  mark.

**Retries**
- A test is always due another attempt until it has passed, been skipped, failed three times or been
  lost three times, and never after that. A run only ends as `completed` once each test has got that
  far, or else is quarantined at that moment and has failed in the run.
- When an attempt is found to have ended, its run is completed if it's complete, even if it could be
  stopped. Finding that, at each new result or loss and at no other time, is only tested.
- No bundle gives a runner a test that it has tried, until each other runner that's present has
  tried it since and no more are expected. Working out who is present or expected is only tested.
- A retry that's chosen for a result's `next` keeps to that rule too, is waiting, has failed and
  isn't quarantined. That none is missed, and which goes first, are only tested.

**Stopping, failures and messages**
- A result or a fetch only stops a run that has a broken test and isn't complete, and that run
  doesn't pass. That it has `stop_after` broken tests is checked. That it stops just when it should
  is only tested.
- The status that's worked out for a failure in an open run is `retrying` just while it's due more
  attempts. Any other is the list that those attempts call for in a report, whatever other runs do.
  Finding, ordering and paging the failures are only tested.
- What's taken from a result's message is its start, of at most 2,000 bytes, and all of it if it
  fits. That's done just for a failure whose message isn't empty. Where the cut falls, saving it and
  the limit of 1,000 are only tested.

**Takeovers**
- A started test always stays with its runner until the attempt ends.
- Each fetch, result or heartbeat that's accepted saves the time that its runner was last heard
  from, unless the run is over. That the repeat of an idempotency key does too is only tested.
- Unless a runner is lost, all that's taken from its bundle is the best tail of the run's longest
  bundle, and a runner with no other work gets all of that tail. A tail is the tests from a cut on,
  without the retries that its taker mayn't have yet. By the estimates, the cut saves more than the
  setups that it repeats, and no other such cut finishes sooner. "Longest" goes by each runner's
  saved total for its queued tests, and keeping that total right is only tested.

**Projects**
- It's always a maintainer who changes an existing project's people or quarantine.
- The access check lets each role and key do just the actions that are its own, and an outsider's
  refusal is the same whatever is stored. Beginning, working on, ending or deleting a run changes no
  other project's runs or history. That each route makes the check, for the right caller and action,
  is only tested.

### Checked on every change
A change isn't saved unless a run begins with as many tests as it says and ends with a report that
names each exactly once, a stopped run's report fails and shows at least `stop_after` broken tests,
a report stays as it is for 30 days, and a project keeps a maintainer.

### Only tested
- That each route passes on what was sent, and replies with what was saved.
- How well bundles are balanced, learning durations, when a runner counts as lost, that a rightful
  result is accepted, that runs finish and expire, and crashes and races.
- That no reply to an outsider depends on another project. Timing isn't compared.
- Whole runs, against what their runners saw. src/dispatch.tests draws results, skips, repeats,
  silences, cancels and changes of quarantine, over three runs of two builds, with and without
  `stop_after`. At each step it checks `next`, the failures and whether the run should have ended.
- That an upgrade keeps final reports and can end open runs. src/upgrade.tests starts the server on
  test/old_data and test/old_quarantine_data, which earlier versions saved.
- The other limits. test/limits.stet fills a project to its large ones, and test/run.stet plays the
  largest suite through the built server: to its end, to a stop, and with every test quarantined.
  Submitting or ending one that large, or fetching it as one bundle, holds up other writes for up to
  0.8 s.
- test/polls.stet polls with over 100,000 idempotency keys, and test/memory.stet ends runs on a
  server that has no room for more.

## Where things are
In src/, the decisions are pure functions in plan, takeover, attempts and report. runs, dispatch,
bundles, retries, history and expiry apply them to the stored rows, whose rules are in state, with
the terms for their proofs in facts. failures lists what has gone wrong in a run. access says who
may do what, submission reads a suite, and accounts, projects, keys and the *_routes files have the
routes.

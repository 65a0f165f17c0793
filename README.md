# Test Suite Splitter

This HTTP service gets a slow test suite finished sooner, by sharing it among parallel runners. It
deals the tests into *bundles* by their past durations, moves unstarted tests to idle runners and
retries each failure elsewhere. Its final report tells steady failures from *flaky* tests, which
both passed and failed on one build. A maintainer can *quarantine* a test, which then still runs but
never fails the suite.

## Running a suite
`stet build` writes the server to tmp/main. It listens on `HOST`:`PORT` (127.0.0.1:8080), answers to
the names in `HOSTS`, and keeps its data in the folder `DATA` (data). Give it at least 1 GB of
memory (`STET_MEMORY`). Start it, and then run this in another shell:

```sh
send() { curl -s "127.0.0.1:8080$1" -H "Authorization: Bearer $TOKEN" --json "$2"; }
field() { python3 -c "import json, sys; print(json.load(sys.stdin)['$1'])"; }

# A maintainer sets up a project, and a key for its runners.
TOKEN=$(curl -s 127.0.0.1:8080/join --json '{"name":"ann","password":"a long password"}' | field token)
PROJECT=/projects/$(send /projects '{"name":"shop"}' | field id)
TOKEN=$(send $PROJECT/keys '{"label":"ci"}' | field key)

# The suite is submitted. The setup "db" takes 30 seconds.
RUN=$PROJECT/runs/$(send $PROJECT/runs '{"build":"4f2a9c1","runners":2,"setups":{"db":30000},
  "tests":[{"name":"checkout","setup":"db"},{"name":"prices"}]}' | field id)

# r1 fails its test, which r2 then retries.
send $RUN/bundles '{"runner":"r1"}'
send $RUN/bundles '{"runner":"r2"}'
send $RUN/results '{"runner":"r1","test":"checkout","attempt":1,"outcome":"failed","ms":900}'
send $RUN/results '{"runner":"r2","test":"prices","attempt":1,"outcome":"passed","ms":40}'
send $RUN/bundles '{"runner":"r2"}'
send $RUN/results '{"runner":"r2","test":"checkout","attempt":2,"outcome":"passed","ms":850}'

# The suite passed, and "checkout" is flaky.
curl -s 127.0.0.1:8080$RUN/report -H "Authorization: Bearer $TOKEN"
```

## Writing a runner
1. Choose a name that no other runner in the run has, and post it to `bundles`. If the reply's
   `action` is `done`, stop. If it's `wait`, ask again in a few seconds.
2. If it's `run`, start the first of its `tests`. The others are only a forecast, since another
   runner may take them over, and a retry may come between them. Do a test's `setup` unless the test
   that you ran just before it in this bundle had the same one.
3. Post the outcome (`passed`, `failed` or `skipped`) to `results`, with the test's time without its
   setup, and for a failure any `message` that says why. Run the reply's `next` in the same way, or
   if that's null, go back to step 1.
4. During a long test or setup, post to `heartbeats` every 30 seconds. After two minutes of silence,
   your attempt may be counted as *lost*.
5. After a 409 from `results` or `heartbeats`, or `already_done` from `bundles`, drop the bundle and
   go back to step 1.

If no reply comes, send a result or a heartbeat again as it was. Give each other write an
`Idempotency-Key` header, so that it can be sent again too.

A run keeps the first 1,000 messages that come with a failure and aren't empty, each cut to the
whole characters that fit in 2,000 bytes. A result still counts if its message is dropped. **But one
whose body is over 64 KiB (65,536 bytes of JSON, escapes included) gets 413 and doesn't count,** so
shorten a long log before you send it.

## When a run ends
A test is due another attempt until it has passed, been skipped, failed three times or been lost
three times. It's then *final*. A quarantined test that has failed is *excused* its retries. A test
is *broken* if it's final, would be reported as `failed` or `not_run`, and isn't quarantined.

Each time that an attempt ends, by a result or a loss, the run is judged by the quarantine as it is
then. If each test is final or excused, the run is complete, and ends as `completed`. Otherwise it
ends as `stopped` if the submission gave `stop_after` (1 to 20,000), and at least that many tests
are broken. A run can also be `canceled`, and one that's still open after 24 hours ends as
`expired`.

The request that ends a run gets a null `next` or `done`, and a later result or heartbeat gets 409
`run_over`. The report leaves out an attempt that's still under way. So a quarantined test may be
`failed` after a single attempt, where a retry would have shown it to be flaky.

A run with `stop_after` confirms failures first, so a result's `next` may be the retry of a failed
test. The runner's bundle goes on afterwards. **The retry counts as part of that bundle, so it may
cost extra setups:** its own, and then the bundle's again.

## Limits
- **The server belongs on a team's private network.** Anyone who can reach it may join, and is
  trusted not to exhaust it. A project is still closed to all but its own people and keys.
- **Account names aren't secret, and they ignore case,** unlike other names. One may be an email
  address, but nothing checks whose, so ask someone what they joined as before you add them.
- **A first run may be badly balanced,** since a run's estimates are fixed when it's submitted.
- **A runner that fails everything still spoils its own tests, and three can fail the suite.** A
  runner is *suspect* while it has reported at least ten failures in the run, and no pass. It then
  takes over no test that hasn't failed in the run, but still gets planned bundles and waiting
  tests, and its results count. The tests that it spoils go on the flaky list when they pass
  elsewhere.
- **A run waits for each quarantined test's first result or third loss,** so one that hangs can hold
  it until it expires. If `stop_after` is reached during that wait, the run is `stopped`.
- **A repeat may not get its reply.** After someone is removed from any project, a repeat of their
  earlier request may get 409 `already_done`. It's never carried out twice.
- **Open runs may take half of the memory,** and each one's messages can add 2 MB. While half is in
  use, every project's new runs get 507, and new messages are dropped. At three quarters, or on a
  full disk, any result may get 507, until runs are canceled or expire.
- **The largest suite, of 20,000 tests, can hold up other writes.** Submitting it, ending it or
  fetching it as one bundle takes up to 0.9 s. With `stop_after`, its first result after a restart
  or a change of quarantine takes up to 0.3 s. Messages can add 12 MB to its report.

NOTES.md has the other sizes, and the finer rules.

## Routes
P is `/projects/ID`, and R is `P/runs/ID`. "Any" means the project's people and keys. A list that
has a `next` takes `?from=NEXT&limit=N`. An error is `{"error": code, "message": text}`.

| Route | Who | Body or reply |
|-|-|-|
| `POST /join`, `/login`, `/logout` | anyone | `{name, password}` gives a `token` |
| `POST`, `GET /projects` | anyone signed in | `{name}`. Its creator is a maintainer |
| `GET P` | any | Its name |
| `GET P/members` | its people | Their names and roles |
| `PUT`, `DELETE P/members/NAME` | maintainers | `{role}`, `maintainer` or `developer` |
| `POST`, `GET P/keys`, `DELETE P/keys/ID` | maintainers | `{label, password?}` gives a `key`, once |
| `POST P/runs` | any | `{build, runners, setups?, stop_after?, tests: [{name, setup?}]}` |
| `GET P/runs`, `GET R` | any | Progress, `stop_after` or null, and an `ending` once it's over |
| `POST R/cancel` | any | Ends the run now |
| `GET R/report` | any | `suite_passed`, and the lists `failed`, `flaky`, `not_run`, `skipped` and `passed`. 409 until the run is over |
| `GET R/failures` | any | Each test that has failed in the run or been lost three times, by name, as `{test, status, quarantined, attempts}`. `status` is `retrying`, or else the report's list: `failed`, `flaky` or `not_run` |
| `POST R/bundles`, `R/heartbeats` | keys | `{runner}` |
| `POST R/results` | keys | `{runner, test, attempt, outcome, ms, message?}` |
| `GET P/flaky`, `GET P/quarantine` | any | The tests that have been flaky, or are quarantined |
| `POST P/quarantine`, `DELETE P/quarantine?test=NAME` | maintainers | `{test, reason?}` |
| `GET /healthz` | anyone | Whether the server is ready |

## What's proved, and what's only tested
**You can trust a report.** It's proved to have each of the run's tests with its own attempts, and
to put each in the right list. A test is only called flaky if it passed and failed on that build. A
suite passes just when each test that isn't quarantined passed in that run, or was skipped and never
failed. Before anything is saved, the server also checks that a report names no test twice, and that
a final one hasn't changed.

**A run doesn't end too soon.** It's proved that a run is only `completed` when each test is final
or excused, and that a `stopped` run has a broken test and never passes. That it has as many as
`stop_after` is checked as it's saved. That runs do end, as soon as they should, is only tested.

**Work only moves when that helps.** It's proved that a started test stays with its runner until the
attempt ends, and that by the estimates, a takeover saves more time than the setups that it repeats.
A suspect is proved to take over only tests that have failed. Counting its failures, keeping each
bundle's time, learning durations and balancing the bundles are only tested.

**A retry goes elsewhere.** It's proved that a runner only gets a test again once the other runners
have tried it since, and that a retry which goes ahead of a bundle is of a waiting failure that
isn't quarantined. Finding which runners are there, and which retry goes first, is only tested.

**Projects are kept apart.** It's proved that only a maintainer changes a project's people or its
quarantine, that the access check refuses outsiders, and that one project's runs never change
another's. That each route makes the check is only tested.

The proofs trust the store, and assume that data from an earlier version is consistent. Reading
requests, writing replies, expiry and the limits on memory are only tested. The tests also play
whole runs against a model, try crashes and races, open the data of earlier versions, and fill the
built server to its limits. `stet prove --list-claims` lists all that's proved, and .ci/run runs the
proofs and the tests. slow/messages.stet takes minutes, so it's run by hand.

## Where things are
In src/, the decisions are pure functions in plan, takeover, attempts, standing and report. runs
begins a run, entries holds its tests, and endings ends it with what evidence gathers. dispatch and
its parts, bundles and retries, serve the runners, with help from tallies (suspects), shortlist
(`stop_after`) and messages. state has the stored tables and their rules, and facts has the terms
for their proofs. access says who may do what, and the routes are in accounts, projects, keys and
the *_routes files.

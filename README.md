# Test Suite Splitter

An HTTP service that deals a suite's tests to parallel runners by their past durations, moves
unstarted work to idle runners, retries failures elsewhere, and tells steady failures from flaky
tests. NOTES.md has the finer rules.

## Running it
`stet build` writes the server to tmp/main. It listens on `HOST`:`PORT` (127.0.0.1:8080), and keeps
its data in the folder `DATA` (data). `HOSTS` lists the names that it answers to. With it running:

```sh
send() { curl -s "127.0.0.1:8080$1" -H "Authorization: Bearer $TOKEN" --json "$2"; }
field() { python3 -c "import json, sys; print(json.load(sys.stdin)['$1'])"; }

# A maintainer sets up a project, and a key for its runners.
TOKEN=$(curl -s 127.0.0.1:8080/join --json '{"name":"ann","password":"a long password"}' | field token)
PROJECT=/projects/$(send /projects '{"name":"shop"}' | field id)
TOKEN=$(send $PROJECT/keys '{"label":"ci"}' | field key)

# The suite is submitted. The setup "db" takes 30 seconds.
RUN=$PROJECT/runs/$(send $PROJECT/runs '{"build":"4f2a9c1","runners":2,"setups":{"db":30000},
  "tests":[{"name":"checkout","setup":"db"},{"name":"prices"}]}' | field id)

# r1 fails its test, which r2 then retries.
send $RUN/bundles '{"runner":"r1"}'
send $RUN/bundles '{"runner":"r2"}'
send $RUN/results '{"runner":"r1","test":"checkout","attempt":1,"outcome":"failed","ms":900}'
send $RUN/results '{"runner":"r2","test":"prices","attempt":1,"outcome":"passed","ms":40}'
send $RUN/bundles '{"runner":"r2"}'
send $RUN/results '{"runner":"r2","test":"checkout","attempt":2,"outcome":"passed","ms":850}'

# The suite passed, and "checkout" is flaky.
curl -s 127.0.0.1:8080$RUN/report -H "Authorization: Bearer $TOKEN"
```

## Writing a runner
1. Choose a name that no other runner in the run has, and post it to `bundles`. If the reply's
   `action` is `done`, stop. If it's `wait`, ask again in a few seconds.
2. If it's `run`, start the first of its `tests`. The others are only a forecast, since another
   runner may take them over. Do a test's `setup` unless the test before it had the same one.
3. Post the outcome (`passed`, `failed` or `skipped`) to `results`, with the test's time without its
   setup. Run the reply's `next` in the same way, or if that's null, go back to step 1.
4. During a long test or setup, post to `heartbeats` every 30 seconds.
5. After a 409 from `results` or `heartbeats`, drop the bundle and go back to step 1.

If no reply comes, send a result or a heartbeat again as it was. Give each other write an
`Idempotency-Key` header, so that it can be sent again too.

## Routes
P is `/projects/ID`, and R is `P/runs/ID`. "Any" means the project's people and keys. A list that
has a `next` takes `?from=NEXT&limit=N`. An error is `{"error": code, "message": text}`.

| Route | Who | Body or reply |
|-|-|-|
| `POST /join`, `/login`, `/logout` | anyone | `{name, password}` gives a `token` |
| `POST`, `GET /projects` | anyone signed in | `{name}`. Its creator is a maintainer |
| `GET P` | any | Its name |
| `GET P/members` | its people | Their names and roles |
| `PUT`, `DELETE P/members/NAME` | maintainers | `{role}`, `maintainer` or `developer` |
| `POST`, `GET P/keys`, `DELETE P/keys/ID` | maintainers | `{label, password?}` gives a `key`, once |
| `POST P/runs` | any | `{build, runners, setups?, tests: [{name, setup?}]}` |
| `GET P/runs`, `GET R` | any | Progress, and an `ending` once it's over |
| `POST R/cancel` | any | Ends the run now |
| `GET R/report` | any | `suite_passed`, and the lists `failed`, `flaky`, `not_run`, `skipped` and `passed`. 409 until the run is over |
| `POST R/bundles`, `R/heartbeats` | keys | `{runner}` |
| `POST R/results` | keys | `{runner, test, attempt, outcome, ms}` |
| `GET P/flaky`, `GET P/quarantine` | any | The tests that have been flaky, or are quarantined |
| `POST P/quarantine`, `DELETE P/quarantine?test=NAME` | maintainers | `{test, reason?}` |
| `GET /healthz` | anyone | Whether the server is ready |

## What's proved, checked and tested
**Proved**, for calls that return, and taking the store's word for its tables:
- Putting a submission in running order, and sorting a run's tests into the report's lists, each
  keep every test exactly once.
- A test is listed as flaky only if its attempts and its build's record show both a pass and a
  failure. Saving an outcome changes the record of that one test, build and project. That a result
  is saved under its own run's build is only tested.
- Given what's known of each test, the suite passes exactly when each one is quarantined, or ran and
  has passed on this build, or was skipped without failing.
- By the estimates, a bundle's cut leaves the running test in place and saves more than the setup
  that it repeats, and no other allowed cut finishes sooner. Finding the longest bundle is only
  tested.
- The rule for retries refuses the runner that last failed a test while another is present or
  expected. That every bundle follows it, and keeping track of who is present, are only tested.
- No route lets anyone but a maintainer change an existing project's people or quarantine.

**Checked on every change**, which isn't saved if it fails: a run begins with all of its tests and
keeps them, it ends with a report that names each exactly once, a report never changes, a started
test isn't moved, and a project keeps a maintainer.

**Only tested:** how well bundles are balanced, learning durations, lost runners, that runs finish
and expire, that projects can't see each other, and crashes and races. test/run.stet plays the
largest suite through the built server. Submitting or ending one that large holds up other writes
for about 0.4 seconds.

## Where things are
In src/, the decisions are pure functions in plan, takeover, attempts and report. runs, dispatch,
history and expiry apply them to the stored rows, whose rules are in state. access says who may do
what, submission reads a suite, and accounts, projects, keys and the *_routes files have the routes.

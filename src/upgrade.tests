// Starts the server on the data folders of earlier builds, without the files that only reserve
// room.
import server/scenarios { TestClient, as_user, day, move_clock, start, write_file }
import ./main { with_stopped_server }
import ./scenes { Started, names_in }

with scenarios

// This is from commit 08502b6, the last that let a pass in another run excuse a failure. It has two
// projects, each with two runs of one build. "paths" passed in the first run, and then failed in
// the second: three times in one project, and twice so far in the other. Every version before
// `stop_after` and messages saved the same types.
const old_data = embed "../test/old_data/"

// This is from commit 4e5dfb9, the last that waited for a quarantined test's retries. It has two
// runs in which b and c passed, and a, which is quarantined, failed: three times in one run, and
// once so far in the other.
const old_quarantine_data = embed "../test/old_quarantine_data/"

// This is from commit f759f45, the last that couldn't find an account by an email address. ann and
// bob@example.com each created a project and a key, and he made her a maintainer of his. Hers has
// an open run with `stop_after`, in which r1 has failed f and d and is on b, and r2 is on e.
const old_email_data = embed "../test/old_email_data/"

// This is from commit 589ef23, and was saved at 11:00:17. In a run of t00 to t19 with `stop_after`,
// r1 has failed its ten tests and r2 is on t01. Another was canceled after a failure's message.
const old_suspect_data = embed "../test/old_suspect_data/"

// The server starts on the day of the saving, so that no run has expired.
fn start_on(files: [(Str, [u8])], after_nine: Duration = 0s) {
  for (name, bytes) in files { write_file("data/{name}", bytes) }
  move_clock(day * -53 + after_nine)
  start([])
}

fn saved_run(project: Str, run: Str, key: Str) -> Started {
  Started { path: "/projects/{project}/runs/{run}", key: bearer("ci", key) }
}

fn bearer(name: Str, token: Str) -> TestClient {
  as_user(name).with_header("authorization", "Bearer {token}")
}

test "an upgrade leaves a final report as it is, even one that it would judge differently" {
  with_stopped_server(() => {
    start_on(old_data)
    run = saved_run(
      project: "066468944fa9680f5f8dcfb36f121ee7",
      run: "066468944fcc90e921c001643f6d830e",
      key: "key_e269cf4d476be942258006bcca8b6a42",
    )

    expect run.cancel().status() == 409
    report = run.report()
    expect names_in(report, "flaky") == ["paths"] and names_in(report, "failed").is_empty()
    expect report.json_at("suite_passed") == "true"
    expect run.key.get(run.path).json_at("ending.suite_passed") == "true"

    // This is what the earlier build replies.
    made = `[{"runner":"r1","outcome":"failed","ms":1000},`
      + `{"runner":"r2","outcome":"failed","ms":1000},`
      + `{"runner":"r3","outcome":"failed","ms":1000}]`
    expect report.body
      == `{"suite_passed":true,"failed":[],"flaky":[{"test":"paths","quarantined":false,"attempts":`
        + made
        + `}],"not_run":[],"skipped":[],"passed":[]}`

    expect run.statuses() == ["paths flaky"]
    expect run.failures().json_at("items.0.attempts") == made
  })
}

test "a run that's open at an upgrade ends by the new rule" {
  with_stopped_server(() => {
    start_on(old_data)
    project = "066468944ff3a076d9c66d19d4e17f7d"
    run = saved_run(
      project,
      run: "066468945016c83cd8f8e51328cdd10a",
      key: "key_a0ceb4289578234ef17ef541be3e8b2e",
    )

    expect run.key.get(run.path).json_at("stop_after") == "null"
    expect run.statuses() == ["paths retrying"]
    _ = run.fetch("r3")
    expect run.send("r3", "paths", "failed", attempt: 3).status() == 200
    report = run.report()
    expect names_in(report, "failed") == ["paths"] and report.json_at("suite_passed") == "false"
    expect run.key.get(run.path).json_at("ending.suite_passed") == "false"

    first = Started { ..run, path: "/projects/{project}/runs/06646894500340d3010856a15939084f" }
    expect names_in(first.report(), "passed") == ["paths"]
    flaky = run.key.get("/projects/{project}/flaky")
    expect names_in(flaky, "items") == ["paths"] and flaky.int_at("items.0.builds") == 1
  })
}

fn quarantine_run(run: Str) -> Started {
  saved_run("0664738389ed18a426e6fdc31c569d3e", run, "key_ecf2e4ebb2176be4222c4f31f5c1781a")
}

test "an upgrade leaves a quarantined test's retries in a final report" {
  with_stopped_server(() => {
    start_on(old_quarantine_data)

    // This is what the earlier build replies.
    failed = `{"runner":"r1","outcome":"failed","ms":1000}`
    passed = `"quarantined":false,"attempts":[{"runner":"r1","outcome":"passed","ms":1000}]}`
    expect quarantine_run("0664738389f8d067464fc0000d578384").report().body
      == `{"suite_passed":true,"failed":[{"test":"a","quarantined":true,"attempts":[`
        + "{failed},{failed},{failed}"
        + `]}],"flaky":[],"not_run":[],"skipped":[],"passed":[`
        + (`{"test":"b",` + passed + `,{"test":"c",` + passed + "]}")
  })
}

test "a run that was waiting for a quarantined test's retry is open until an attempt ends" {
  with_stopped_server(() => {
    start_on(old_quarantine_data)
    run = quarantine_run("066473838a1fe001251113be09436476")
    expect run.report().text_at("error") == "run_open"
    retry = run.fetch("r1")
    expect names_in(retry, "tests") == ["a"] and retry.int_at("tests.0.attempt") == 2
    expect run.next_after("r1", "a", "failed", attempt: 2) == "null"
    expect run.key.get(run.path).text_at("ending.reason") == "completed"
    expect run.report().json_at("suite_passed") == "true"
    expect run.report().int_at("failed.0.attempts.size") == 2
  })
}

test "a saved account that's named by an email address can be added, demoted and removed" {
  with_stopped_server(() => {
    start_on(old_email_data)
    ann = bearer("ann", "s_b367c7b80395bc5eebde90ed26fe91a8")
    bob = bearer("bob", "s_e7e4f2abdbef655c38c11f982258d43e")
    key = bearer("ci", "key_30e80c4f9a7e551b1fa1ca35ce757174")
    hers = "/projects/0664774059aea88c5aa58c542bc42716"
    his = "/projects/0664774059b679d3ac370629f13c76c3"
    (member, developer) = ("members/bob@example.com", `{"role":"developer"}`)
    expect key.get(his).status() == 200
    expect ann.put("{hers}/{member}", developer).status() == 204
    expect bob.get(hers).status() == 200

    if each("removed", "demoted") == "removed" {
      expect ann.delete("{his}/{member}").status() == 204
      expect bob.get(his).status() == 404
    } else {
      expect ann.put("{his}/{member}", developer).status() == 204
    }

    expect key.get(his).status() == 401
  })
}

test "a run that's open at an upgrade confirms the failures that it already had" {
  with_stopped_server(() => {
    start_on(old_email_data)
    run = saved_run(
      project: "0664774059aea88c5aa58c542bc42716",
      run: "0664774059c2306bc0cc89227b4d6292",
      key: "key_7fa64ca11d5378344758b4b828e71265",
    )

    expect run.next_after("r2", "e", "passed") == "d 2"
    expect run.next_after("r2", "d", "failed", attempt: 2) == "f 2"
    expect run.next_after("r1", "b", "passed") == "d 3"
    expect run.next_after("r1", "d", "failed", attempt: 3) == "null"
    expect run.key.get(run.path).text_at("ending.reason") == "stopped"
    expect run.report().text_at("failed.0.attempts.0.message") == "d broke"
  })
}

test "an upgrade keeps a run's suspects, and a report's messages" {
  with_stopped_server(() => {
    start_on(old_suspect_data, after_nine: 2h + 1m)
    (project, key) = ("066478bea78a4092a5de914e1ee8d297", "key_be3c85a79122e8a5180ec1689512668f")
    open = saved_run(project, "066478bea78e29e25c44c8fe6e88709a", key)
    expect open.fetch("r1").text_at("action") == "wait"
    expect open.next_after("r2", "t01", "passed") == "t00 2"

    // This is what the earlier build replies.
    expect saved_run(project, "066478bea7a1b0f4020ab8b8633bb43f", key).report().body
      == `{"suite_passed":false,"failed":[{"test":"a","quarantined":false,"attempts":[`
        + `{"runner":"r1","outcome":"failed","ms":1000,"message":"boom"}]}],"flaky":[],`
        + `"not_run":[{"test":"b","quarantined":false,"attempts":[]}],"skipped":[],"passed":[]}`
  })
}

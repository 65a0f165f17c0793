// Starts the server on data from the last version that let a pass in another run excuse a failure.
//
// test/old_data is the data folder of a build of commit 08502b6, without the files that only
// reserve room. It has two projects, each with two runs of one build. "paths" passed in the first
// run, and then failed in the second: three times in one project, and twice so far in the other.
// Every version before `stop_after` and messages saved the same types.
import server/scenarios { as_user, day, move_clock, start, write_file }
import ./main { with_stopped_server }
import ./scenes { Started, names_in }

with scenarios

const old_data = embed "../test/old_data/"

fn start_on_old_data() {
  for (name, bytes) in old_data { write_file("data/{name}", bytes) }
  move_clock(day * -53)  // This is within a day of the saving, so that no run has expired.
  start([])
}

fn saved_run(project: Str, run: Str, key: Str) -> Started {
  Started {
    path: "/projects/{project}/runs/{run}",
    key: as_user("ci").with_header("authorization", "Bearer {key}"),
  }
}

test "an upgrade leaves a final report as it is, even one that it would judge differently" {
  with_stopped_server(() => {
    start_on_old_data()
    run = saved_run(
      project: "066468944fa9680f5f8dcfb36f121ee7",
      run: "066468944fcc90e921c001643f6d830e",
      key: "key_e269cf4d476be942258006bcca8b6a42",
    )

    expect run.cancel().status() == 409
    report = run.report()
    expect names_in(report, "flaky") == ["paths"] and names_in(report, "failed").is_empty()
    expect report.json_at("suite_passed") == "true"
    expect run.key.get(run.path).json_at("ending.suite_passed") == "true"

    // This is what the earlier build replies.
    made = `[{"runner":"r1","outcome":"failed","ms":1000},`
      + `{"runner":"r2","outcome":"failed","ms":1000},`
      + `{"runner":"r3","outcome":"failed","ms":1000}]`
    expect report.body
      == `{"suite_passed":true,"failed":[],"flaky":[{"test":"paths","quarantined":false,"attempts":`
        + made
        + `}],"not_run":[],"skipped":[],"passed":[]}`

    expect run.statuses() == ["paths flaky"]
    expect run.failures().json_at("items.0.attempts") == made
  })
}

test "a run that's open at an upgrade ends by the new rule" {
  with_stopped_server(() => {
    start_on_old_data()
    project = "066468944ff3a076d9c66d19d4e17f7d"
    run = saved_run(
      project,
      run: "066468945016c83cd8f8e51328cdd10a",
      key: "key_a0ceb4289578234ef17ef541be3e8b2e",
    )

    expect run.key.get(run.path).json_at("stop_after") == "null"
    expect run.statuses() == ["paths retrying"]
    _ = run.fetch("r3")
    expect run.send("r3", "paths", "failed", attempt: 3).status() == 200
    report = run.report()
    expect names_in(report, "failed") == ["paths"] and report.json_at("suite_passed") == "false"
    expect run.key.get(run.path).json_at("ending.suite_passed") == "false"

    first = Started { ..run, path: "/projects/{project}/runs/06646894500340d3010856a15939084f" }
    expect names_in(first.report(), "passed") == ["paths"]
    flaky = run.key.get("/projects/{project}/flaky")
    expect names_in(flaky, "items") == ["paths"] and flaky.int_at("items.0.builds") == 1
  })
}

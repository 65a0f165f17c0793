import server/scenarios { kill, start }
import ./main { with_server }
import ./scenes { Started, Team, names_in, new_team }

with scenarios

test "a run's failures are open to whoever may read its report" {
  with_server(() => {
    (team, other) = (new_team("ann"), new_team("bo"))
    run = team.submit(["a", "b"])
    expect run.failures().body == `{"items":[],"next":null}`
    _ = run.fetch("r1")
    _ = run.send("r1", "a", "failed", ms: 7)
    for reader in [team.maintainer, team.add("cy", "developer"), team.key] {
      expect reader.get("{run.path}/failures").json_at("items")
        == `[{"test":"a","status":"retrying","quarantined":false,`
          + `"attempts":[{"runner":"r1","outcome":"failed","ms":7}]}]`
    }

    for outsider in [other.maintainer, other.key] {
      refusal = outsider.get("{run.path}/failures")
      expect refusal.status() == 404 and refusal.body == outsider.get("{run.path}/report").body
    }

    expect team.key.get("{team.path}/runs/unknown/failures").status() == 404
  })
}

// Each test has failed once, except for "A", which r1 is running.
fn failing_run(team: Team) -> Started {
  run = team.submit(["é", "b&c d", "a", "Z", "A"])
  _ = run.fetch("r1")
  for test in ["é", "b&c d", "a", "Z"] { _ = run.send("r1", test, "failed") }
  run
}

test "pages go in byte order, and keep their place as failures come and the run ends" {
  with_server(() => {
    run = failing_run(new_team("ann"))
    first = run.failures("?limit=2")
    expect names_in(first, "items") == ["Z", "a"]
    _ = run.send("r1", "A", "failed")
    if each(false, true) { _ = run.cancel() }
    second = run.failures("?limit=2&from={first.text_at("next")}")
    expect names_in(second, "items") == ["b&c d", "é"] and second.json_at("next") == "null"
  })
}

test "a bad limit is refused, and a cursor from elsewhere gets the first page" {
  with_server(() => {
    team = new_team("ann")
    (run, other) = (failing_run(team), failing_run(team))
    for limit in [0, 1_001] { expect run.failures("?limit={limit}").status() == 400 }
    for cursor in [other.failures("?limit=2").text_at("next"), "junk", "ff"] {
      expect run.failures("?from={cursor}").body == run.failures().body
    }
  })
}

test "a failure's message comes back unchanged, whatever its repeat says, and after a restart" {
  with_server(() => {
    message = each("expected 2\ngot 3", " \u{1b}[31m\"red\"\u{1b}[0m\r\n\t\u{0}\\😀")
    run = new_team("ann").submit(["a", "b"])
    _ = run.fetch("r1")
    for text in [message, "another"] {
      expect run.send("r1", "a", "failed", message: text).status() == 200
    }

    for has_ended in [false, true] {
      if has_ended { _ = run.cancel() }
      kill()
      start([])
      expect run.failures().int_at("items.0.attempts.size") == 1
      expect run.failures().text_at("items.0.attempts.0.message") == message
    }

    expect run.report().text_at("failed.0.attempts.0.message") == message
  })
}

test "a long message is cut, until the request is over 64 KiB" {
  with_server(() => {
    run = new_team("ann").submit(["a"])
    _ = run.fetch("r1")
    head = `{"runner":"r1","test":"a","attempt":1,"outcome":"failed","ms":1,"message":"x`
    for (size, status) in [(65_537, 413), (65_536, 200)] {
      body = head + "é".repeat(1_000) + "y".repeat(size - head.size - 2_002) + `"}`
      expect run.key.post("{run.path}/results", body).status() == status
    }

    expect run.failures().text_at("items.0.attempts.0.message") == "x" + "é".repeat(999)
  })
}

test "a message is dropped if it's empty, or comes with a pass or a skip" {
  with_server(() => {
    (outcome, message) = each(("passed", "fine"), ("skipped", "not today"), ("failed", ""))
    run = new_team("ann").submit(["a", "b"])
    _ = run.fetch("r1")
    expect run.send("r1", "a", outcome, ms: 7, message: message).status() == 200
    _ = run.cancel()
    expect run.report().json_at("{outcome}.0.attempts")
      == `[{"runner":"r1","outcome":"` + outcome + `","ms":7}]`
  })
}

test "a run keeps the first 1,000 messages that count, and reports every attempt" {
  set_time_limit(120s)
  with_server(() => {
    team = new_team("ann")
    names = List.filled_by(400, at => "t{at.zero_pad(3)}")
    run = team.submit(["quiet", "skipped"] + names.map(name => name[..]))
    for attempt in 1..=3 {
      _ = run.fetch("r1")
      if attempt == 1 {
        _ = run.send("r1", "quiet", "failed", message: "")
        _ = run.send("r1", "skipped", "skipped", message: "not today")
        _ = run.send("r1", "t000", "failed", message: "t000 1")  // It's sent again below.
      }

      if attempt == 2 {
        _ = run.send("r1", "quiet", "passed", attempt, message: "fine")
      }

      for name in names {
        _ = run.send("r1", name, "failed", attempt, message: "{name} {attempt}")
      }

      kill()
      start([])
    }

    final = json.decode<Report>(run.report().body)
    expect final.failed.size == 400 and final.flaky.size == 1 and final.skipped.size == 1
    for at, line in final.failed {
      expect line.attempts.size == 3
      for round, attempt in line.attempts {
        expected = if round * 400 + at < 1_000 { some("{line.test} {round + 1}") } else { none }
        expect attempt.message == expected
      }
    }
  })
}

test "a message has to be text or null, but may end in half an emoji" {
  with_server(() => {
    run = new_team("ann").submit(["a"])
    _ = run.fetch("r1")
    head = `{"runner":"r1","test":"a","attempt":1,"outcome":"failed","ms":1,"message":`
    for (value, status) in [("5", 400), (`["x"]`, 400), (`"x\ud83d"`, 200), ("null", 200)] {
      expect run.key.post("{run.path}/results", head + value + "}").status() == status
    }

    expect run.failures().text_at("items.0.attempts.0.message") == "x\u{fffd}"
  })
}

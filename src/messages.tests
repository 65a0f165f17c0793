import json
import server/scenarios { kill, start }
import ./main { with_server }
import ./report { Report }
import ./scenes { new_team }

with scenarios

fn kept_of(sent: Str) -> Message? {
  to_keep(State {}, ("shop", "run"), :failed, sent, has_memory: true)
}

test "a long message is cut to the whole characters that fit" {
  expect kept_of("x" + "é".repeat(1_000)) == some("x" + "é".repeat(999))
  expect kept_of("é".repeat(each(1_000, 1_001))) == some("é".repeat(1_000))
}

test "a failure's message comes back unchanged, whatever its repeat says, and after a restart" {
  with_server(() => {
    message = each("expected 2\ngot 3", " \u{1b}[31m\"red\"\u{1b}[0m\r\n\t\u{0}\\😀")
    run = new_team("ann").submit(["a", "b"])
    _ = run.fetch("r1")
    for text in [message, "another"] {
      expect run.send("r1", "a", "failed", message: text).status() == 200
    }

    for has_ended in [false, true] {
      if has_ended { _ = run.cancel() }
      kill()
      start([])
      expect run.failures().int_at("items.0.attempts.size") == 1
      expect run.failures().text_at("items.0.attempts.0.message") == message
    }

    expect run.report().text_at("failed.0.attempts.0.message") == message
  })
}

test "a long message is cut, until the request is over 64 KiB" {
  with_server(() => {
    run = new_team("ann").submit(["a"])
    _ = run.fetch("r1")
    head = `{"runner":"r1","test":"a","attempt":1,"outcome":"failed","ms":1,"message":"x`
    for (size, status) in [(65_537, 413), (65_536, 200)] {
      body = head + "é".repeat(1_000) + "y".repeat(size - head.size - 2_002) + `"}`
      expect run.key.post("{run.path}/results", body).status() == status
    }

    expect run.failures().text_at("items.0.attempts.0.message") == "x" + "é".repeat(999)
  })
}

test "a message is dropped if it's empty, or comes with a pass or a skip" {
  with_server(() => {
    (outcome, message) = each(("passed", "fine"), ("skipped", "not today"), ("failed", ""))
    run = new_team("ann").submit(["a", "b"])
    _ = run.fetch("r1")
    expect run.send("r1", "a", outcome, ms: 7, message: message).status() == 200
    _ = run.cancel()
    expect run.report().json_at("{outcome}.0.attempts")
      == `[{"runner":"r1","outcome":"` + outcome + `","ms":7}]`
  })
}

test "a run keeps the first 1,000 messages that count, and reports every attempt" {
  set_time_limit(120s)
  with_server(() => {
    team = new_team("ann")
    names = List.filled_by(400, at => "t{at.zero_pad(3)}")
    run = team.submit(["quiet", "skipped"] + names.map(name => name[..]))
    for attempt in 1..=3 {
      _ = run.fetch("r1")
      if attempt == 1 {
        _ = run.send("r1", "quiet", "failed", message: "")
        _ = run.send("r1", "skipped", "skipped", message: "not today")
        _ = run.send("r1", "t000", "failed", message: "t000 1")  // It's sent again below.
      }

      if attempt == 2 {
        _ = run.send("r1", "quiet", "passed", attempt, message: "fine")
      }

      for name in names {
        _ = run.send("r1", name, "failed", attempt, message: "{name} {attempt}")
      }

      kill()
      start([])
    }

    final = json.decode<Report>(run.report().body)
    expect final.failed.size == 400 and final.flaky.size == 1 and final.skipped.size == 1
    for at, line in final.failed {
      expect line.attempts.size == 3
      for round, attempt in line.attempts {
        expected = if round * 400 + at < 1_000 { some("{line.test} {round + 1}") } else { none }
        expect attempt.message == expected
      }
    }
  })
}

test "a message has to be text or null, but may end in half an emoji" {
  with_server(() => {
    run = new_team("ann").submit(["a"])
    _ = run.fetch("r1")
    head = `{"runner":"r1","test":"a","attempt":1,"outcome":"failed","ms":1,"message":`
    for (value, status) in [("5", 400), (`["x"]`, 400), (`"x\ud83d"`, 200), ("null", 200)] {
      expect run.key.post("{run.path}/results", head + value + "}").status() == status
    }

    expect run.failures().text_at("items.0.attempts.0.message") == "x\u{fffd}"
  })
}

// Takeovers: what an idle runner may take from another's bundle.
import tasks
import server/scenarios { move_clock }
import ./main { with_server }
import ./scenes { names_in, new_team }

with scenarios

test "an idle runner takes over the unstarted tail of the longest bundle" {
  with_server(() => {
    run = new_team("ann").submit(["a", "b", "c", "d", "e", "f", "g", "h"], runners: 2)
    expect names_in(run.fetch("r1"), "tests") == ["a", "c", "e", "g"]
    expect names_in(run.fetch("r2"), "tests") == ["b", "d", "f", "h"]
    _ = run.send("r1", "a", "passed")

    expect names_in(run.fetch("r3"), "tests") == ["f", "h"]
    expect run.send("r2", "b", "passed").text_at("next.test") == "d"
    expect run.send("r2", "d", "passed").json_at("next") == "null"
    expect run.send("r2", "f", "passed").status() == 409
  })
}

test "a tail isn't taken until that saves more than its setup costs" {
  with_server(() => {
    run = new_team("ann").submit_body("""
      \{"build":"b1","runners":1,"setups":\{"db":1500},
       "tests":[\{"name":"a","setup":"db"},\{"name":"b","setup":"db"},\{"name":"c","setup":"db"}]}
      """)

    _ = run.fetch("r1")
    move_clock(2_500ms)  // Now "a" is about to end, so a move would save only a second.
    expect run.fetch("r2").text_at("action") == "wait"
    move_clock(10s)  // It's stuck.
    expect names_in(run.fetch("r2"), "tests") == ["b", "c"]
  })
}

test "a runner doesn't get its own failures back by taking over a tail" {
  with_server(() => {
    run = new_team("ann").submit(["a", "b"])
    _ = run.fetch("r1")
    for test in ["a", "b"] { _ = run.send("r1", test, "failed") }
    expect names_in(run.fetch("r2"), "tests") == ["a", "b"]
    expect run.fetch("r1").text_at("action") == "wait"
    expect names_in(run.fetch("r3"), "tests") == ["b"]
  })
}

test "a runner's own failure at the end of a bundle doesn't keep it from helping with the rest" {
  with_server(() => {
    run = new_team("ann").submit(["a", "b", "c", "d", "e", "f", "g", "h"], runners: 2)
    for runner in ["r1", "r2"] { _ = run.fetch(runner) }
    move_clock(121s)  // r1 has gone.
    for test in ["b", "d", "f"] { _ = run.send("r2", test, "passed") }
    _ = run.send("r2", "h", "failed")
    expect names_in(run.fetch("r3"), "tests") == ["a", "c", "e", "g", "h"]

    expect names_in(run.fetch("r2"), "tests") == ["e", "g"]
    expect run.send("r3", "a", "passed", attempt: 2).text_at("next.test") == "c"
    expect run.send("r3", "c", "passed").text_at("next.test") == "h"
  })
}

test "a bundle can be taken over while its runner is on a retry" {
  with_server(() => {
    run = new_team("ann").submit_stopping(["a", "b", "c", "d"], stop_after: 1)
    _ = run.fetch("r1")
    expect run.next_after("r1", "a", "failed") == "a 2"
    expect names_in(run.fetch("r2"), "tests") == ["c", "d"]
    expect run.next_after("r1", "a", "passed", attempt: 2) == "b 1"
    expect run.next_after("r1", "b", "passed") == "null"
  })
}

test "when a result races with a takeover, the next test goes to just one runner" {
  with_server(() => {
    run = new_team("ann").submit(["a", "b"])
    _ = run.fetch("r1")
    replies = simulate(only: [], () => tasks.map_index(2, at => {
      if at == 0 { run.send("r1", "a", "passed") } else { run.fetch("r2") }
    }))

    expect replies.count(reply => reply.body.contains(`"test":"b"`)) == 1
  })
}

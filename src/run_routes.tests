import server/scenarios { kill, start }
import ./main { with_server }
import ./scenes { new_team, suite }

with scenarios

test "a run is saved once for each idempotency key, and survives a crash" {
  with_server(() => {
    team = new_team("ann")
    client = team.add("bo", "developer").with_header("idempotency-key", "k")
    for _ in 0..2 {
      expect client.post("{team.path}/runs", suite(["a", "b"])).status() == 201
    }

    latest = team.submit(["c"])

    kill()
    start([])
    listed = team.key.get("{team.path}/runs")
    expect listed.int_at("items.size") == 2 and listed.int_at("items.1.unfinished") == 2
    expect listed.json_at("items.0") == team.key.get(latest.path).body
  })
}

test "a suite that can't be run as it's written is refused" {
  with_server(() => {
    team = new_team("ann")
    for body in [
      suite([]),
      suite(["a", "b", "a"]),
      suite([""]),
      suite(["a"], runners: 0),
      suite(["a"], build: ""),
      `{"build":"b1","runners":1,"tests":[{"name":"a","setup":"db"}]}`,
      `{"build":"b1","runners":1,"setups":{"db":-1},"tests":[{"name":"a","setup":"db"}]}`,
    ] {
      expect team.key.post("{team.path}/runs", body).status() == 400
    }

    expect team.key.get("{team.path}/runs").int_at("items.size") == 0
  })
}

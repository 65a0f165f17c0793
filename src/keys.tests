import server/scenarios { wait }
import ./main { with_server }
import ./scenes { new_key, new_team }

with scenarios

test "a key sees its own project, manages nothing, and stops when it's revoked" {
  with_server(() => {
    (team, other) = (new_team("ann"), new_team("bo"))
    expect team.key.get(team.path).text_at("name") == "ann shop"
    expect team.key.get(other.path).status() == 404
    expect team.key.post("{team.path}/keys", `{"label":"more"}`).status() == 401
    expect team.key.post("/projects", `{"name":"mine"}`).status() == 401

    id = team.maintainer.get("{team.path}/keys").text_at("items.0.id")
    expect team.maintainer.delete("{team.path}/keys/{id}").status() == 204
    expect team.key.get(team.path).status() == 401
  })
}

test "a key ends when its maker is demoted or removed" {
  with_server(() => {
    team = new_team("ann")
    key = new_key(team.add("bo", "maintainer"), team.path)
    member = "{team.path}/members/bo"
    expect team.maintainer.put(member, `{"role":"maintainer"}`).status() == 204
    expect key.get(team.path).status() == 200

    reply = if each(true, false) {
      team.maintainer.put(member, `{"role":"developer"}`)
    } else {
      team.maintainer.delete(member)
    }

    expect reply.status() == 204
    expect key.get(team.path).status() == 401
    expect team.key.get(team.path).status() == 200
  })
}

test "an old session needs the password to make a key" {
  with_server(() => {
    team = new_team("ann")
    wait(11m)
    keys = "{team.path}/keys"
    expect team.maintainer.post(keys, `{"label":"ci"}`).status() == 403
    expect team.maintainer.post(keys, `{"label":"ci","password":"ann password"}`).status() == 201
  })
}

test "a project can have 100 keys, whoever makes them, and revoking one makes room" {
  with_server(() => {
    team = new_team("ann")
    (bo, keys) = (team.add("bo", "maintainer"), "{team.path}/keys")
    for _ in 1..100 {
      expect team.maintainer.post(keys, `{"label":"ci"}`).status() == 201
    }

    expect bo.post(keys, `{"label":"ci"}`).text_at("error") == "too_many_keys"

    // An outsider can't tell that it's full, and has room of their own.
    other = new_team("cy")
    expect other.maintainer.post(keys, `{"label":"ci"}`).status() == 404

    expect bo.delete("{keys}/{bo.get(keys).text_at("items.0.id")}").status() == 204
    expect bo.post(keys, `{"label":"ci"}`).status() == 201
    expect bo.get(keys).int_at("items.size") == 100
  })
}

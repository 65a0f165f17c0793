import runtime
import tasks
import server/scenarios { anonymous, as_user }
import ./main { with_server }
import ./scenes { new_key, new_team, sign_up, suite }

with scenarios

test "a member can create up to 100 projects" {
  with_server(() => {
    ann = sign_up("ann")
    expect anonymous().post("/projects", `{"name":"shop"}`).status() == 401
    expect ann.post("/projects", `{"name":""}`).status() == 400
    expect ann.post("/projects", `{"name":"two\nlines"}`).status() == 400
    for _ in 0..100 {
      expect ann.post("/projects", `{"name":"shop"}`).status() == 201
    }

    expect ann.post("/projects", `{"name":"shop"}`).status() == 409
  })
}

test "a maintainer adds and removes people, and a developer can't" {
  with_server(() => {
    team = new_team("ann")
    bo = team.add("bo", "developer")
    expect bo.get("/projects").text_at("items.0.role") == "developer"
    expect bo.get("{team.path}/members").int_at("items.size") == 2
    expect bo.put("{team.path}/members/bo", `{"role":"maintainer"}`).status() == 403
    expect bo.delete("{team.path}/members/ann").status() == 403

    expect team.maintainer.delete("{team.path}/members/bo").status() == 204
    expect bo.get("{team.path}/members").status() == 404
    expect bo.get("/projects").int_at("items.size") == 0
  })
}

test "a project keeps a maintainer, even if two step down at once" {
  with_server(() => {
    team = new_team("ann")
    people = [copy team.maintainer, team.add("bo", "maintainer")]
    statuses = simulate(only: [], () => tasks.map(people, person => {
      person.put("{team.path}/members/{person.name}", `{"role":"developer"}`).status()
    }))

    expect statuses.sorted() == [204, 409]
  })
}

test "an account named by an email address can be added, demoted and removed" {
  with_server(() => {
    name = each("bob@example.com", "bob@corp", "Carol@Example.com")
    member = "members/{name.replace("@", each("@", "%40"))}"
    (team, own) = (new_team("ann"), new_team(name))
    (ann, developer) = (team.maintainer, `{"role":"developer"}`)
    expect ann.put("{team.path}/members/nobody@example.com", developer).status() == 404
    expect ann.put("{team.path}/{member}", developer).status() == 204
    expect own.maintainer.get(team.path).status() == 200

    expect own.maintainer.put("{own.path}/members/ann", `{"role":"maintainer"}`).status() == 204
    if each("removed", "demoted") == "removed" {
      expect ann.delete("{own.path}/{member}").status() == 204
      expect own.maintainer.get(own.path).status() == 404
    } else {
      expect ann.put("{own.path}/{member}", developer).status() == 204
    }

    expect own.key.get(own.path).status() == 401
  })
}

table Piece | text: Str {
  word      | "Bob"
  at        | "@"
  domain    | "@example.com"
  dot       | "."
  slash     | "/"
  backslash | "\\"
  escape    | "%2F"
  plus      | "+"
  space     | " "
  query     | "?#"
  accent    | "É"
}

test "whatever name can join can be added and removed, in any case" (
  first: Piece,
  more: List<Piece>,
) {
  with_server(() => {
    team = new_team("ann")
    name = ([first] + more.first_items(4)).map(piece => piece.text).join("")
    login = json.object().put("name", name).put("password", "a long password").finish()
    joined = anonymous().post("/join", login)
    if joined.status() != 200 {
      expect joined.text_at("error") == "bad_name"
      return
    }

    (person, members) = (as_user("bob").with_login(joined), "{team.path}/members")
    added = team.maintainer.put("{members}/{name.percent_encode()}", `{"role":"developer"}`)
    expect added.status() == 204 and person.get(team.path).status() == 200
    removed = team.maintainer.delete("{members}/{name.upper_ascii().percent_encode()}")
    expect removed.status() == 204 and person.get(team.path).status() == 404
  })
}

test "a member can be demoted or removed on a server that's full" {
  with_server(() => {
    team = new_team("ann")
    key = new_key(team.add("bo", "maintainer"), team.path)
    runtime.simulate_memory_shortage(true)
    expect team.maintainer.post("/projects", `{"name":"more"}`).status() == 507
    reply = if each("removed", "demoted") == "removed" {
      team.maintainer.delete("{team.path}/members/bo")
    } else {
      team.maintainer.put("{team.path}/members/bo", `{"role":"developer"}`)
    }

    expect reply.status() == 204 and key.get(team.path).status() == 401
  })
}

test "after a removal from any project, a repeat is refused and isn't carried out again" {
  with_server(() => {
    (team, other) = (new_team("ann"), new_team("eve"))
    keyed = team.maintainer.with_header("idempotency-key", "k")
    for _ in 0..2 {
      expect keyed.post("{team.path}/runs", suite(["a"])).status() == 201
    }

    member = "{other.path}/members/ann"
    expect other.maintainer.put(member, `{"role":"developer"}`).status() == 204
    expect other.maintainer.delete(member).status() == 204
    expect keyed.post("{team.path}/runs", suite(["a"])).text_at("error") == "already_done"
    expect team.key.get("{team.path}/runs").int_at("items.size") == 1
  })
}

test "names that differ only in case are one account" {
  with_server(() => {
    _ = sign_up("ann")
    expect anonymous().post("/join", "name=ANN&password=another+password", :form).status() == 409
    expect anonymous().post("/login", "name=Ann&password=ann+password", :form).status() == 200
  })
}

import server/scenarios { anonymous }
import ./main { with_server }
import ./scenes { sign_up }

with scenarios

test "a member can create up to 100 projects" {
  with_server(() => {
    ann = sign_up("ann")
    expect anonymous().post("/projects", `{"name":"shop"}`).status() == 401
    expect ann.post("/projects", `{"name":""}`).status() == 400
    expect ann.post("/projects", `{"name":"two\nlines"}`).status() == 400
    for _ in 0..100 {
      expect ann.post("/projects", `{"name":"shop"}`).status() == 201
    }

    expect ann.post("/projects", `{"name":"shop"}`).status() == 409
  })
}

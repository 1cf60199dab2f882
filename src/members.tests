// Scenes of writers and their sessions, on the real server.
import server/scenarios { anonymous, as_user }
import ./helpers { add_writer, credentials, log_in, with_server }

with scenarios

test "only the manager adds and removes writers" {
  with_server(() => {
    manager = log_in("maria")
    ann = add_writer(manager, "ann")
    expect ann.post("/members", credentials("bo")).status() == 403
    expect manager.post("/members", credentials("ann")).status() == 409

    path = "/members/{manager.get("/members").text_at("members.1.id")}"
    expect ann.delete(path).status() == 403
    expect manager.delete(path).status() == 204
    expect manager.delete(path).status() == 404
    expect ann.get("/plan").status() == 401
  })
}

test "a writer can replace the password that the manager chose" {
  with_server(() => {
    ann = add_writer(log_in("maria"), "ann")
    changed = ann.post("/password", `{"old_password":"ann password","new_password":"only mine"}`)
    expect as_user("ann").with_login(changed).get("/plan").status() == 200
    expect anonymous().post("/login", credentials("ann")).status() == 401
  })
}

test "logging out ends the session, and the health check needs none" {
  with_server(() => {
    manager = log_in("maria")
    expect manager.post("/logout", "").status() == 204
    expect manager.get("/plan").status() == 401
    expect anonymous().get("/healthz").status() == 200
  })
}

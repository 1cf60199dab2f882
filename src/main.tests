// These tests run the real server on a simulated network, disk and clock.
import json
import server/access_test { Customer }
import server/request_search
import server/scenarios { Reply, TestClient, anonymous, as_user, kill, start }

fn with_server(scene: fn()) {
  scenarios.run(main, settings: ["MANAGER_NAME=maria", "MANAGER_PASSWORD=maria password"], scene)
}

fn credentials(name: Str) -> Text {
  json.object().put("name", name).put("password", "{name} password").finish()
}

fn log_in(name: Str) -> TestClient {
  as_user(name).with_login(anonymous().post("/login", credentials(name)))
}

fn add_writer(manager: TestClient, name: Str) -> TestClient {
  expect manager.post("/members", credentials(name)).status() == 201
  log_in(name)
}

fn put_plan(client: TestClient, monthly_words: Int, priority: List<Text>) -> Reply {
  body = json.object().put("monthly_words", monthly_words).put("priority", priority)
  client.put("/plan", body.finish())
}

test "the manager's plan survives a crash" with scenarios {
  with_server(() => {
    manager = log_in("maria")
    expect manager.get("/plan").body == `{"monthly_words":0,"priority":[]}`
    expect put_plan(manager, 500, ["FR", "de"]).status() == 200

    kill()
    start([])
    expect manager.get("/plan").body == `{"monthly_words":500,"priority":["fr","de"]}`
  })
}

test "a plan needs a signed-in manager, a real allowance and real languages" with scenarios {
  with_server(() => {
    expect put_plan(anonymous(), 500, []).status() == 401
    manager = log_in("maria")
    expect put_plan(add_writer(manager, "ann"), 500, []).status() == 403
    expect put_plan(manager, -1, []).status() == 400
    expect put_plan(manager, 500, ["not a tag"]).text_at("field") == "priority"
  })
}

test "only the manager adds and removes writers" with scenarios {
  with_server(() => {
    manager = log_in("maria")
    ann = add_writer(manager, "ann")
    expect ann.post("/members", credentials("bo")).status() == 403
    expect manager.post("/members", credentials("ann")).status() == 409

    path = "/members/{manager.get("/members").text_at("members.1.id")}"
    expect ann.delete(path).status() == 403
    expect manager.delete(path).status() == 204
    expect manager.delete(path).status() == 404
    expect ann.get("/plan").status() == 401
  })
}

test "a writer can replace the password that the manager chose" with scenarios {
  with_server(() => {
    ann = add_writer(log_in("maria"), "ann")
    changed = ann.post("/password", `{"old_password":"ann password","new_password":"only mine"}`)
    expect as_user("ann").with_login(changed).get("/plan").status() == 200
    expect anonymous().post("/login", credentials("ann")).status() == 401
  })
}

// The next two tests find each route by themselves, and start from the requests that are made here.
fn set_up_writer(name: Str) -> Customer {
  manager = log_in("maria")
  writer = add_writer(manager, name)
  _ = put_plan(manager, 12, ["fr", "de"])
  Customer { people: [writer], staff: [manager], staff_only: ["PUT /plan", "/members/*"] }
}

test "writers can't use the manager's routes, and guests see nothing" with scenarios {
  set_time_limit(5m)
  access_test.run(with_server, set_up_writer, [:shared("/*")])
}

// This fails if a generated request breaks a rule in state.stet, causes a panic or gets a 500.
test "no sequence of requests breaks a rule" (seed: request_search.Seed) with scenarios {
  request_search.run(with_server, seed, set_up_writer)
}

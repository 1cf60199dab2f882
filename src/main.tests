// These tests run the real server on a simulated network, disk and clock.
import json
import server/scenarios { Reply, TestClient, anonymous, as_user, kill, start }

fn with_server(scene: fn()) {
  scenarios.run(main, settings: ["MANAGER_NAME=maria", "MANAGER_PASSWORD=maria password"], scene)
}

fn credentials(name: Str) -> Text {
  json.object().put("name", name).put("password", "{name} password").finish()
}

fn log_in(name: Str) -> TestClient {
  as_user(name).with_login(anonymous().post("/login", credentials(name)))
}

fn put_plan(client: TestClient, monthly_words: Int, priority: List<Text>) -> Reply {
  body = json.object().put("monthly_words", monthly_words).put("priority", priority)
  client.put("/plan", body.finish())
}

test "the manager's plan survives a crash" with scenarios {
  with_server(() => {
    manager = log_in("maria")
    expect manager.get("/plan").body == `{"monthly_words":0,"priority":[]}`
    expect put_plan(manager, 500, ["FR", "de"]).status() == 200

    kill()
    start([])
    expect manager.get("/plan").body == `{"monthly_words":500,"priority":["fr","de"]}`
  })
}

test "a plan needs a signed-in manager, a real allowance and real languages" with scenarios {
  with_server(() => {
    expect put_plan(anonymous(), 500, []).status() == 401
    manager = log_in("maria")
    expect put_plan(manager, -1, []).status() == 400
    expect put_plan(manager, 500, ["not a tag"]).text_at("field") == "priority"
  })
}

// What the server's scenes share. A scene runs the real server on a simulated network, disk and
// clock.
import json { Json }
import tasks
import server/scenarios { Reply, TestClient, anonymous, as_user, wait }
import ./main

pub fn with_server(scene: fn()) {
  scenarios.run(
    main.main,
    settings: ["MANAGER_NAME=maria", "MANAGER_PASSWORD=maria password"],
    scene,
  )
}

// Runs a scene with the manager and a writer, under a plan that puts French before German.
pub fn with_plan(monthly_words: Int, scene: fn(TestClient, TestClient)) {
  with_server(() => {
    manager = log_in("maria")
    expect put_plan(manager, monthly_words, ["fr", "de"]).status() == 200
    scene(manager, add_writer(manager, "ann"))
  })
}

// A sentence of `count` words, which shares none with a sentence that has another `letter`.
pub fn sentence_of(count: Size, letter: Str) -> Text {
  List.filled_by(count, at => "{letter}{at}").join(" ") + "."
}

// Sentences of known sizes that share no words, and one that's a word away from `p`.
pub const p = sentence_of(10, "p")
pub const q = sentence_of(8, "q")
pub const r = sentence_of(6, "r")
pub const t = sentence_of(20, "t")
pub const u = sentence_of(4, "u")
pub const near_p = p.replace("p9", "new")

pub const refunds = "Refunds take five business days."
pub const contact = "Contact support for more help."
pub const faq = "Is it free? No.\nIs it safe? Yes.\nCan I get a refund? Yes."

pub fn credentials(name: Str) -> Text {
  json.object().put("name", name).put("password", "{name} password").finish()
}

pub fn log_in(name: Str) -> TestClient {
  as_user(name).with_login(anonymous().post("/login", credentials(name)))
}

pub fn add_writer(manager: TestClient, name: Str) -> TestClient {
  expect manager.post("/members", credentials(name)).status() == 201
  log_in(name)
}

pub fn put_plan(client: TestClient, monthly_words: Int, priority: List<Text>) -> Reply {
  body = json.object().put("monthly_words", monthly_words).put("priority", priority)
  client.put("/plan", body.finish())
}

data Reserved is Json { language: Text, words: Int }

// Puts a plan that ranks French, German and Swedish, in that order, unless it's told another.
pub fn put_reserves(
  client: TestClient,
  reserves: [(Text, Int)],
  monthly_words: Int = 100,
  priority: List<Text> = ["fr", "de", "sv"],
) -> Reply {
  body = json.object().put("monthly_words", monthly_words).put("priority", priority)
  listed = reserves.map(((language, words)) => Reserved { language, words })
  client.put("/plan", body.put("reserves", listed).finish())
}

pub fn order_body(text: Str, languages: List<Text>, article: Str = "help") -> Text {
  json.object().put("article", article).put("text", text).put("languages", languages).finish()
}

pub fn order(client: TestClient, text: Str, languages: List<Text> = ["fr"]) -> Reply {
  client.post("/orders", order_body(text, languages))
}

pub fn submit(client: TestClient, article: Str, text: Str, languages: List<Text>) -> Reply {
  client.post("/orders", order_body(text, languages, article))
}

pub fn cancel(client: TestClient, id: Int) -> Reply { client.post("/orders/{id}/cancel", "") }

pub fn cancel_language(client: TestClient, id: Int, tag: Str) -> Reply {
  client.post("/orders/{id}/cancel-language", json.object().put("language", tag).finish())
}

pub fn dismiss(client: TestClient, body: Str) -> Reply { client.post("/backlog/dismiss", body) }

pub fn post_catch_up(client: TestClient, body: Str = "\{}") -> Reply {
  client.post("/backlog/catch-up", body)
}

// Returns the replies to a catch-up and to another request, which comes at its start, in its middle
// or after it.
pub fn race_catch_up(manager: TestClient, send: concurrent fn() -> Reply) -> List<Reply> {
  delay = each(0ms, 2ms, 5ms, 1s)
  simulate(only: [], () => tasks.map_index(2, at => {
    if at == 0 { return post_catch_up(manager) }
    wait(delay)
    send()
  }))
}

pub fn words_used(client: TestClient) -> Int { client.get("/allowance").int_at("used") }

// The words that are held for each language with a reserve, in priority order.
pub fn words_held(client: TestClient) -> List<Int> {
  allowance = client.get("/allowance")
  List.filled_by(allowance.int_at("reserves.size"), at => allowance.int_at("reserves.{at}.held"))
}

pub fn funded_in(reply: Reply) -> List<Text> {
  List
    .filled_by(reply.int_at("languages.size"), at => at)
    .filter(at => reply.json_at("languages.{at}.funded") == "true")
    .map(at => reply.text_at("languages.{at}.language"))
}

pub fn order_ids(page: Reply) -> List<Int> {
  List.filled_by(page.int_at("orders.size"), at => page.int_at("orders.{at}.id"))
}

// Each item of a reply's list, as its article, language and cost.
pub fn listed(reply: Reply, list: Str) -> List<Text> {
  List.filled_by(reply.int_at("{list}.size"), at => {
    (article, language) =
      (reply.text_at("{list}.{at}.article"), reply.text_at("{list}.{at}.language"))
    "{article} {language} {reply.int_at("{list}.{at}.cost")}"
  })
}

pub fn backlog(client: TestClient, query: Str = "") -> List<Text> {
  listed(client.get("/backlog{query}"), "entries")
}

// A catch-up's orders, their total and the number of entries left.
pub fn outcome(reply: Reply) -> (List<Text>, Int, Int) {
  (listed(reply, "orders"), reply.int_at("cost"), reply.int_at("waiting"))
}

// Each sentence of a reply's list, as its text, its cost and the languages of its one charge.
fn charged(reply: Reply, list: Str) -> List<(Text, Int, Text)> {
  List.filled_by(reply.int_at("{list}.size"), at => {
    item = "{list}.{at}"
    expect reply.int_at("{item}.charges.size") == 1
    languages = reply.json_at("{item}.charges.0.languages")
    (reply.text_at("{item}.text"), reply.int_at("{item}.cost"), languages)
  })
}

pub fn bill(client: TestClient, id: Int) -> List<(Text, Int, Text)> {
  charged(client.get("/orders/{id}"), "sentences")
}

pub fn costly_edits(client: TestClient) -> List<(Text, Int, Text)> {
  charged(client.get("/costly-edits"), "edits")
}

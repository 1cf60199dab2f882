// Tests of all of the server's routes, which they find by themselves.
import json
import server/access_test { Customer }
import server/request_search
import server/scenarios
import ./helpers {
  add_writer, cancel_language, log_in, order, order_body, put_reserves, sentence_of, submit,
  with_server,
}

with scenarios

// Both tests start from the requests that are made here.
fn set_up_writer(name: Str) -> Customer {
  manager = log_in("maria")
  writer = add_writer(manager, name)
  _ = put_reserves(manager, [("fr", 10)], monthly_words: 30, priority: ["fr", "de"])
  _ = order(writer, "Call {name} now. Call {name} right now.", ["fr"])
  _ = cancel_language(writer, order(writer, "{name}.", ["fr", "de", "sv"]).int_at("id"), "sv")
  _ = writer.post("/quotes", order_body("Call {name} back now.", ["fr"]))
  _ = submit(writer, "Ask {name}", sentence_of(31, name), ["de", "sv"])
  dismissal = json.object().put("article", "Ask {name}").put("languages", ["sv"])
  _ = manager.post("/backlog/dismiss", dismissal.finish())
  Customer {
    people: [writer],
    staff: [manager],
    staff_only: [
      "PUT /plan", "/members/*", "/orders/:id/deliver", "/backlog/dismiss", "/backlog/catch-up",
    ],
  }
}

test "writers can't use the manager's routes, and guests see nothing" {
  set_time_limit(5m)
  access_test.run(with_server, set_up_writer, [:shared("/*")])
}

// This fails if a generated request breaks a rule in state/rules.stet, causes a panic or gets
// a 500.
test "no sequence of requests breaks a rule" (seed: request_search.Seed) {
  set_time_limit(5m)
  request_search.run(with_server, seed, set_up_writer)
}

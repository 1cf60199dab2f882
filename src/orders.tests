// Scenes in which orders are quoted, placed, canceled and delivered, on the real server.
import tasks
import server/scenarios { Reply, TestClient, day, wait }
import ./helpers { add_writer, cancel, log_in, order, order_body, put_plan, with_plan, words_used }

with scenarios

test "a repeated sentence is charged once for each language" {
  with_plan(100, (manager, ann) => {
    placed = order(ann, "Tap Go. Open the app. Tap Go.", ["de", "fr", "FR"])
    expect placed.status() == 201 and placed.int_at("cost") == 10 and words_used(manager) == 10
    expect placed.text_at("sentences.0.text") == "Open the app."
    expect placed.int_at("sentences.1.occurrences") == 2
    expect placed.json_at("sentences.1.charges")
      == `[{"languages":["de","fr"],"match":"new","cost":2}]`
    expect manager.get("/orders/1").body == placed.body
    expect manager.get("/orders/2").status() == 404
  })
}

test "an order that's empty or too long is refused" {
  with_plan(100_000, (_, ann) => {
    expect order(ann, "Tap Go.", []).text_at("error") == "no_languages"
    expect order(ann, " - ").text_at("error") == "no_sentences"
    expect order(ann, "a".repeat(4_001)).text_at("error") == "too_long"
    expect order(ann, List.filled_by(2_001, n => "Step {n}.").join(" ")).status() == 400
    expect order(ann, "Go. ".repeat(25_001)).text_at("field") == "text"
    expect words_used(ann) == 0
  })
}

test "a language that didn't fit earns nothing, and is all that a resubmission costs" {
  with_plan(3, (manager, ann) => {
    _ = order(ann, "Open the app.", ["fr", "de"])
    _ = put_plan(manager, 100, ["fr", "de"])
    again = order(ann, "Open the app.", ["fr", "de"])
    expect again.int_at("languages.0.cost") == 0 and again.int_at("languages.1.cost") == 3
    expect order(ann, "Open the app.", ["de"]).int_at("sentences.0.charges.0.earlier.order") == 2
  })
}

test "a quote shows the costliest sentences first, and neither charges nor earns" {
  with_plan(20, (_, ann) => {
    _ = order(ann, "Tap Go. Open the billing page.", ["fr", "de"])
    text = "Tap Go. Open the account page. Then close it."
    quoted = ann.post("/quotes", order_body(text, ["fr", "de"]))
    expect [0, 1, 2].map(at => quoted.int_at("sentences.{at}.sentence")) == [3, 2, 1]
    expect [0, 1, 2].map(at => quoted.int_at("sentences.{at}.cost")) == [6, 4, 0]
    expect quoted.int_at("cost") == 5 and words_used(ann) == 12
    expect order(ann, text, ["fr", "de"]).json_at("languages") == quoted.json_at("languages")
  })
}

test "a canceled order is refunded once, and earns nothing" {
  with_plan(100, (manager, ann) => {
    _ = order(ann, "Tap Go. Open the billing page.")
    expect cancel(add_writer(manager, "bo"), 1).status() == 403
    expect cancel(ann, 1).text_at("status") == "canceled" and words_used(ann) == 0
    expect cancel(ann, 1).status() == 409 and cancel(ann, 2).status() == 404
    expect order(ann, "Tap Go. Open the account page.").int_at("cost") == 6
  })
}

test "an order can't be canceled while another has a discount from it" {
  with_plan(100, (manager, ann) => {
    _ = order(ann, "Open the billing page.")
    _ = order(ann, each("Open the billing page.", "Open the account page."))
    refused = cancel(manager, 1)
    expect refused.status() == 409 and refused.json_at("orders") == "[2]"
    expect cancel(manager, 2).status() == 200 and cancel(manager, 1).status() == 200
    expect words_used(ann) == 0
    expect ann.get("/orders/2").text_at("sentences.0.charges.0.earlier.text")
      == "Open the billing page."
  })
}

test "a delivered order can't be refunded, and still earns discounts" {
  with_plan(100, (manager, ann) => {
    _ = order(ann, "Tap Go.")
    expect ann.post("/orders/1/deliver", "").status() == 403
    expect manager.post("/orders/1/deliver", "").text_at("status") == "delivered"
    expect cancel(manager, 1).text_at("error") == "delivered"
    expect order(ann, "Tap Go.").int_at("cost") == 0
  })
}

test "canceling last month's order doesn't add to this month's words" {
  with_plan(3, (_, _) => {
    _ = order(log_in("ann"), "Open the app.")
    wait(31 * day)
    ann = log_in("ann")
    _ = order(ann, "Tap Go.")
    expect cancel(ann, 1).status() == 200 and ann.get("/allowance").int_at("left") == 1
  })
}

test "an order that races a cancel either blocks it or pays in full" {
  with_plan(100, (manager, ann) => {
    _ = order(ann, "Open the billing page.")
    replies = simulate(only: [], () => tasks.map_index(2, at => {
      if at == 0 { order(ann, "Open the account page.") } else { cancel(manager, 1) }
    }))

    outcome = (replies[0].int_at("cost"), replies[1].status())
    expect outcome == (2, 409) or outcome == (4, 200)
  })
}

// Sends the texts at the same time, in many different interleavings.
fn order_at_once(writers: [TestClient], texts: [Str]) -> List<Reply> {
  simulate(only: [], () => tasks.map_index(texts.size, at => order(writers[at], texts[at])))
}

test "orders that are placed at once still discount each other" {
  with_plan(100, (manager, ann) => {
    texts = ["Open the billing page.", "Open the billing page.", "Open the account page."]
    replies = order_at_once([ann, manager, ann], texts)
    expect replies.map(reply => reply.int_at("cost")).sorted() == [0, 2, 4]
  })
}

test "two writers can't both spend the last words" {
  with_plan(3, (manager, ann) => {
    replies = order_at_once([ann, manager], ["Open the app.", "Close it now."])
    expect replies.map(reply => reply.status()).sorted() == [201, 402] and words_used(ann) == 3
  })
}

fn order_with_key(client: TestClient, key: Int) -> Reply {
  order(client.with_header("idempotency-key", "key-{key}"), "Read part {key}.")
}

// This runs many times, with a crash, a power loss or a disk fault at each write in turn.
test "whatever fails, an acknowledged order is kept and a retry isn't charged again" {
  set_time_limit(5m)
  with_plan(100, (_, ann) => {
    replies = simulate(() => tasks.map_index(2, key => order_with_key(ann, key)))
    for reply in replies {
      if reply.end is :status(201) {
        expect ann.get("/orders/{reply.int_at("id")}").body == reply.body
      }
    }

    retries = tasks.map_index(2, key => order_with_key(ann, key))
    expect retries.all(reply => reply.int_at("cost") == 3)
    expect words_used(ann) == 6 and ann.get("/orders/3").status() == 404
  })
}

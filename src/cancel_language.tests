// Scenes in which one language of an order is canceled, on the real server.
import tasks
import server/scenarios { Reply, day, kill, move_clock, start }
import ./helpers {
  add_writer, backlog, bill, cancel, cancel_language, costly_edits, funded_in, log_in, near_p,
  order_ids, outcome, p, post_catch_up, put_plan, put_reserves, q, race_catch_up, refunds, submit,
  u, with_plan, words_held, words_used,
}

with scenarios

// The code of a 409.
fn conflict(reply: Reply) -> Text {
  expect reply.status() == 409
  reply.text_at("error")
}

test "an order's languages are canceled one by one, and then the rest of it" {
  with_plan(100, (manager, ann) => {
    _ = put_reserves(manager, [("de", 30)], priority: ["fr", "de"])
    expect submit(ann, "billing", "{p} {q}", ["fr", "de", "sv"]).int_at("cost") == 54
    expect words_held(ann) == [12]

    reply = cancel_language(ann, 1, "DE")
    expect reply.status() == 200
      and reply.text_at("status") == "open"
      and reply.int_at("cost") == 36
    expect reply.json_at("languages")
      == `[{"language":"fr","cost":18,"funded":true},`
        + `{"language":"de","cost":18,"funded":false,"canceled":true},`
        + `{"language":"sv","cost":18,"funded":true}]`
    if each(false, true) {
      kill()
      start([])
    }

    expect ann.get("/orders").json_at("orders.0") == reply.body
    expect words_used(ann) == 36 and words_held(ann) == [30] and backlog(ann).is_empty()
    expect bill(ann, 1) == [(p, 20, `["fr","sv"]`), (q, 16, `["fr","sv"]`)]
    expect costly_edits(ann) == bill(ann, 1)

    for tag in ["de", "ja"] {
      expect conflict(cancel_language(ann, 1, tag)) == "not_funded"
    }

    expect cancel_language(add_writer(manager, "bo"), 1, "sv").status() == 403
    expect cancel_language(ann, 99, "sv").status() == 404
    for body in [`{}`, `{"language":"x y"}`, `{"language":null}`, `{"language":["sv"]}`] {
      expect ann.post("/orders/1/cancel-language", body).status() == 400
    }

    expect words_used(ann) == 36

    expect cancel_language(manager, 1, "sv").int_at("cost") == 18
    expect conflict(cancel_language(ann, 1, "fr")) == "last_language"
    expect cancel(ann, 1).status() == 200 and words_used(ann) == 0
    expect conflict(cancel_language(ann, 1, "fr")) == "canceled"
  })
}

test "of the reasons not to cancel a language, the first is given" {
  with_plan(100, (manager, ann) => {
    bo = add_writer(manager, "bo")
    for _ in 0..2 { _ = submit(ann, "faq", p, ["fr"]) }
    expect conflict(cancel_language(ann, 1, "fr")) == "last_language"
    expect conflict(cancel_language(ann, 1, "de")) == "not_funded"
    _ = manager.post("/orders/1/deliver", "")
    expect conflict(cancel_language(ann, 1, "de")) == "delivered"
    expect cancel_language(bo, 1, "de").status() == 403
    for id in [1, 99] { expect cancel_language(bo, id, "x y").status() == 400 }
  })
}

test "a canceled language's words fund no other, until a catch-up" {
  with_plan(40, (manager, ann) => {
    expect submit(ann, "billing", "{p} {q}", ["fr", "de", "sv"]).int_at("cost") == 36
    expect conflict(cancel_language(ann, 1, "sv")) == "not_funded"
    expect funded_in(cancel_language(ann, 1, "de")) == ["fr"] and words_used(ann) == 18
    expect backlog(ann) == ["billing sv 18"]

    caught = post_catch_up(manager)
    expect outcome(caught) == (["billing sv 18"], 18, 0) and order_ids(caught) == [2]
    expect conflict(cancel_language(ann, 1, "fr")) == "last_language"
    expect conflict(cancel_language(ann, 2, "sv")) == "last_language"
  })
}

test "a language is refunded to the month that was charged" {
  with_plan(100, (manager, ann) => {
    _ = put_reserves(manager, [("de", 30)])
    _ = submit(ann, "faq", p, ["fr", "de"])
    move_clock(31 * day)
    later = log_in("ann")
    _ = submit(later, "tips", q, ["de"])
    expect cancel_language(later, 1, "de").status() == 200
    expect words_used(later) == 8 and words_held(later) == [22]

    move_clock(-31 * day)
    earlier = log_in("ann")
    expect words_used(earlier) == 10 and words_held(earlier) == [30]
    expect costly_edits(earlier) == [(p, 10, `["fr"]`)]
  })
}

test "a canceled language earns no discount, and the order's others still do" {
  (text, french) = each((p, 0), (near_p, 5))
  with_plan(100, (_, ann) => {
    _ = submit(ann, "faq", p, ["fr", "de"])
    _ = cancel_language(ann, 1, "de")
    again = submit(ann, "faq", text, ["fr", "de"])
    expect [0, 1].map(at => again.int_at("languages.{at}.cost")) == [french, 10]
  })
}

test "a language can't be canceled while another order has a discount from it" {
  with_plan(100, (manager, ann) => {
    _ = submit(ann, "faq", p, ["fr", "de", "sv"])
    _ = submit(ann, "tips", "{q} {each(p, near_p)}", ["fr", "de"])
    third = submit(ann, "news", p, ["fr"]).body
    refused = cancel_language(manager, 1, "de")
    expect conflict(refused) == "relied_on" and refused.json_at("orders") == "[2]"

    for (id, tag) in [(1, "sv"), (2, "de"), (1, "de")] {
      expect cancel_language(ann, id, tag).status() == 200
    }

    expect cancel(ann, 1).json_at("orders") == "[2,3]" and ann.get("/orders/3").body == third
  })
}

test "the refusal says that canceling just that language in the other orders is enough" {
  with_plan(100, (_, ann) => {
    for text in [p, "{p} {q}"] { _ = submit(ann, "faq", text, ["fr", "de", "sv"]) }
    refused = cancel_language(ann, 1, "sv")
    expect conflict(refused) == "relied_on" and refused.json_at("orders") == "[2]"
    expect refused.text_at("message").contains("canceling just that language in them is enough")
    expect cancel(ann, 1).text_at("message").ends_with("have to be canceled first")
    for id in [2, 1] { expect cancel_language(ann, id, "sv").status() == 200 }
  })
}

test "only a discount in that language, from that order, stops a language's cancel" {
  with_plan(100, (_, ann) => {
    _ = submit(ann, "a", p, ["de"])
    _ = submit(ann, "b", "{p} {q}", ["fr", "de"])
    _ = submit(ann, "c", p, ["fr", "de"])  // French is from order 2, and German from order 1.
    expect cancel_language(ann, 2, "de").int_at("cost") == 18 and words_used(ann) == 28
  })
}

test "a canceled language's discounts no longer hold up the order that earned them" {
  with_plan(100, (_, ann) => {
    _ = submit(ann, "a", p, ["de"])
    _ = submit(ann, "b", p, ["fr", "de"])
    expect conflict(cancel(ann, 1)) == "relied_on"
    expect funded_in(cancel_language(ann, 2, "de")) == ["fr"] and words_used(ann) == 20
    expect cancel(ann, 1).status() == 200 and words_used(ann) == 10
  })
}

test "a sentence that cost words in just the canceled language leaves the costly edits" {
  with_plan(100, (_, ann) => {
    _ = submit(ann, "a", p, ["fr"])
    _ = submit(ann, "b", p, ["fr", "de"])
    expect cancel_language(ann, 2, "de").int_at("cost") == 0
    expect bill(ann, 2) == [(p, 0, `["fr"]`)] and costly_edits(ann) == [(p, 10, `["fr"]`)]
  })
}

test "a canceled language waits if an earlier order still asks for it" {
  with_plan(100, (manager, ann) => {
    expect submit(ann, "faq", p, ["fr", "de"]).int_at("cost") == 20
    expect submit(ann, "faq", "{p} {u}", ["fr", "de"]).int_at("cost") == 8
    expect cancel_language(ann, 2, "de").int_at("cost") == 4 and words_used(ann) == 24
    expect backlog(ann) == ["faq de 4"]

    expect manager.post("/orders/2/deliver", "").status() == 200
    expect conflict(cancel_language(ann, 2, "fr")) == "delivered"
    expect outcome(post_catch_up(manager)) == (["faq de 4"], 4, 0)
  })
}

test "a canceled language waits if a refusal asked for it, unless that was dismissed" {
  is_dismissed = each(false, true)
  with_plan(8, (manager, ann) => {
    expect submit(ann, "faq", p, ["de"]).status() == 402
    if is_dismissed { _ = manager.post("/backlog/dismiss", `{"article":"faq"}`) }
    _ = submit(ann, "faq", u, ["fr", "de"])
    expect cancel_language(ann, 1, "de").status() == 200
    expect backlog(ann).join(", ") == if is_dismissed { "" } else { "faq de 4" }
  })
}

test "a canceled language waits again if an earlier try of the order got 402" {
  with_plan(0, (manager, ann) => {
    expect submit(ann, "faq", refunds, ["fr", "de"]).status() == 402
    _ = put_plan(manager, 100, ["fr", "de"])
    placed = submit(ann, "faq", refunds, ["fr", "de"])
    expect placed.int_at("id") == 1 and placed.int_at("cost") == 10
    expect cancel_language(ann, 1, "de").status() == 200 and backlog(ann) == ["faq de 5"]
  })
}

test "cancels that race refund each language once, and leave one funded" {
  tags = each(["de", "de"], ["fr", "de"])
  with_plan(100, (_, ann) => {
    _ = submit(ann, "faq", p, ["fr", "de"])
    replies = simulate(only: [], () => tasks.map(tags, tag => cancel_language(ann, 1, tag)))
    expect replies.map(reply => reply.status()).sorted() == [200, 409] and words_used(ann) == 10
  })
}

test "a language's cancel that races the whole order's refunds no word twice" {
  with_plan(100, (manager, ann) => {
    for text in [p, q] { _ = submit(ann, "faq", text, ["fr", "de"]) }
    _ = simulate(only: [], () => tasks.map_index(2, at => {
      if at == 0 { cancel_language(ann, 1, "de") } else { cancel(manager, 1) }
    }))

    expect words_used(ann) == 16
  })
}

test "an order that races a language's cancel either blocks it or pays in full there" {
  with_plan(100, (manager, ann) => {
    _ = submit(ann, "faq", p, ["fr", "de"])
    replies = simulate(only: [], () => tasks.map_index(2, at => {
      if at == 0 {
        submit(ann, "faq", near_p, ["fr", "de"])
      } else {
        cancel_language(manager, 1, "de")
      }
    }))

    ending = (replies[0].int_at("cost"), replies[1].status())
    expect ending == (10, 409) or ending == (15, 200)
  })
}

test "a catch-up that races a language's cancel gets no discount from it" {
  with_plan(20, (manager, ann) => {
    _ = submit(ann, "faq", p, ["fr", "de"])
    for (article, text) in [("a", q), ("b", near_p)] { _ = submit(ann, article, text, ["de"]) }
    _ = put_plan(manager, 100, ["fr", "de"])
    replies = race_catch_up(manager, () => cancel_language(ann, 1, "de"))
    ending = (replies[0].int_at("cost"), replies[1].status())
    expect ending == (13, 409) or ending == (18, 200)
  })
}

// This runs many times, with a crash, a power loss or a disk fault at each write in turn.
test "whatever fails, a language is canceled whole or not at all, and a retry refunds it once" {
  set_time_limit(5m)
  with_plan(100, (_, ann) => {
    _ = submit(ann, "faq", p, ["fr", "de"])
    retrying = ann.with_header("idempotency-key", "key-1")
    reply = simulate(() => cancel_language(retrying, 1, "de"))
    if reply.end is :status(200) { expect words_used(ann) == 10 }
    expect bill(ann, 1)[0].1 == words_used(ann) and costly_edits(ann) == bill(ann, 1)
    expect cancel_language(retrying, 1, "de").status() == 200 and words_used(ann) == 10
  })
}

// Scenes in which the real server starts on data that an earlier release saved.
import server/scenarios { TestClient, day, move_clock, start }
import ./helpers {
  backlog, bill, cancel, cancel_language, contact, costly_edits, faq, log_in, order_body, outcome,
  p, post_catch_up, put_plan, put_reserves, q, refunds, sentence_of, submit, u, words_held,
  words_used,
}
import ./main

with scenarios

// A scene starts on 2027-03-01. Going back to 2027-01-08 puts it just after the journals were
// written, and in the month that their orders were charged to.
const back_to_january = -52 * day

// Runs a scene as a manager, on a journal that an earlier release wrote.
fn with_journal(journal: [u8], scene: fn(TestClient)) {
  scenarios.run(main.main, autostart: false, files: [("data/state.1", journal)], () => {
    move_clock(back_to_january)

    // No password matches a real hash in a test, so this adds another manager.
    start(["MANAGER_NAME=mo", "MANAGER_PASSWORD=mo password"])
    scene(log_in("mo"))
  })
}

// The last release without reserves wrote this. It has French orders of 40 and 10 words, and the
// second is canceled.
const journal_before_reserves: [u8] = embed "golden/before-reserves.journal"

test "orders that were saved before there were reserves count against one" {
  with_journal(journal_before_reserves, manager => {
    expect manager.get("/plan").body == `{"monthly_words":100,"priority":["fr","de"],"reserves":[]}`
    for (id, text, cost, status) in [
      (1, sentence_of(40, "a"), 40, "open"),
      (2, sentence_of(10, "b"), 10, "canceled"),
    ] {
      billed = manager.get("/orders/{id}")
      expect billed.text_at("status") == status and billed.int_at("cost") == cost
      expect billed.text_at("sentences.0.text") == text
        and billed.int_at("sentences.0.cost") == cost
      expect billed.int_at("sentences.size") == 1 and billed.int_at("languages.0.cost") == cost
    }

    _ = put_reserves(manager, [("fr", 50)])
    expect words_held(manager) == [10] and words_used(manager) == 40
  })
}

// The last release without a backlog wrote this. It has "billing" as `p` and `q` in French and
// German, with only French funded, and then a canceled order that adds `u`.
const journal_before_backlog: [u8] = embed "golden/before-backlog.journal"

test "orders that were saved before there was a backlog count as submissions" {
  with_journal(journal_before_backlog, manager => {
    (first, second) = (manager.get("/orders/1"), manager.get("/orders/2"))
    expect first.json_at("languages")
      == `[{"language":"fr","cost":18,"funded":true},{"language":"de","cost":18,"funded":false}]`
    expect [0, 1].map(at => first.text_at("sentences.{at}.text")) == [p, q]
    expect [0, 1, 2].map(at => second.text_at("sentences.{at}.text")) == [u, p, q]
    expect first.int_at("cost") == 18 and second.int_at("cost") == 4
    expect second.text_at("status") == "canceled"
    expect backlog(manager) == ["billing de 18"]

    // A new order is compared with the old one's bill.
    _ = put_plan(manager, 100, ["fr", "de"])
    _ = submit(manager, "billing", "{q} {p}", ["de"])
    expect backlog(manager).is_empty()
    _ = submit(manager, "billing", q, ["de"])
    expect outcome(post_catch_up(manager)) == (["billing fr 0"], 0, 0)

    // Once those are canceled, the old order's text is current again.
    for id in [5, 4, 3] { expect cancel(manager, id).status() == 200 }
    expect outcome(post_catch_up(manager)) == (["billing de 18"], 18, 0)
    expect manager.get("/orders/6").text_at("writer") == "maria"
  })
}

// The last release that couldn't cancel a language wrote this. It has "tips" as `q` in French and
// German, and then "faq" as `p` in French.
const journal_before_canceled_languages: [u8] = embed "golden/before-canceled-languages.journal"

test "a language is canceled in an order that an earlier release saved" {
  with_journal(journal_before_canceled_languages, manager => {
    expect manager.get("/orders/1").json_at("languages")
      == `[{"language":"fr","cost":8,"funded":true},{"language":"de","cost":8,"funded":true}]`
    expect bill(manager, 1) == [(q, 16, `["fr","de"]`)] and bill(manager, 2) == [(p, 10, `["fr"]`)]
    expect costly_edits(manager) == bill(manager, 1) + bill(manager, 2)

    expect cancel_language(manager, 1, "de").status() == 200 and words_used(manager) == 18
    expect costly_edits(manager) == [(p, 10, `["fr"]`), (q, 8, `["fr"]`)]
  })
}

// The last release without wordings wrote this. In French and German, it has `faq` as "faq",
// `quoted` as "quote" and `curly` as "login".
const journal_before_wordings: [u8] = embed "golden/before-wordings.journal"
const quoted = ">{refunds} {contact}"
const curly = "If you can’t sign in, don’t retry."

test "a text that an earlier release took is compared by just its sentences" {
  with_journal(journal_before_wordings, manager => {
    expect [1, 2, 3].map(id => manager.get("/orders/{id}").int_at("cost")) == [26, 20, 14]
    expect backlog(manager).is_empty()
    expect manager.post("/quotes", order_body(">{contact} {refunds}", ["fr"])).int_at("cost") == 0
    for (article, text) in [("faq", faq), ("quote", quoted), ("login", curly)] {
      expect submit(manager, article, text, ["fr"]).int_at("cost") == 0
    }

    expect backlog(manager).is_empty()
    _ = submit(manager, "faq", faq.replace("refund? Yes.", "refund? No."), ["sv"])
    expect backlog(manager) == ["faq fr 0"]
    _ = submit(manager, "faq", "Is it free? No.", ["sv"])
    expect backlog(manager) == ["faq fr 0", "faq de 0"]
  })
}

// The same release wrote this one. In French and German, it has "breaks" as below, "copy" as its
// first line, and "joined". Then "refused" got 402 in French, with `refused_text`.
const journal_before_html_spaces: [u8] = embed "golden/before-html-spaces.journal"
const breaks = "{refunds}<br>\n開く。<br>保存する。<sup>1</sup>"
const joined = "Fees may apply.† {contact}"
const refused_text = ">You can’t undo this.[a] Größe ändern"

test "text that an earlier release split otherwise is charged again only where it was joined" {
  with_journal(journal_before_html_spaces, manager => {
    copied = manager.get("/orders/2")
    expect copied.text_at("sentences.0.text") == "{refunds}<br>"
    expect copied.text_at("sentences.0.charges.0.earlier.text") == "{refunds}<br>"

    _ = put_plan(manager, 1_000, ["fr", "de"])
    expect submit(manager, "breaks", breaks, ["fr"]).int_at("cost") == 0
    expect submit(manager, "joined", joined, ["fr"]).int_at("cost") == 8
    expect outcome(post_catch_up(manager)) == (["refused fr 7"], 7, 0)
    expect submit(manager, "refused", refused_text, ["fr"]).int_at("cost") == 0
    expect backlog(manager).is_empty()
  })
}

test "a sentence that an earlier release paid for is near one with other apostrophes" {
  with_journal(journal_before_wordings, manager => {
    quote = manager.post("/quotes", order_body(curly.replace("’", "'"), ["fr"]))
    expect quote.int_at("cost") == 4 and quote.int_at("sentences.0.charges.0.earlier.distance") == 0
  })
}

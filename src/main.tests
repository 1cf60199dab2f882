// These tests run the real server on a simulated network, disk and clock.
import json
import tasks
import server/access_test { Customer }
import server/request_search
import server/scenarios {
  Reply, TestClient, anonymous, as_user, day, kill, move_clock, start, wait,
}
import ./helpers {
  add_writer, cancel, cancel_language, contact, credentials, dismiss, faq, funded_in, log_in, order,
  order_body, order_ids, put_plan, put_reserves, refunds, sentence_of, submit, t, with_plan,
  with_server, words_held, words_used,
}
import ./model { Model, Phrase, Tongue }

test "the manager's plan survives a crash" with scenarios {
  with_server(() => {
    manager = log_in("maria")
    expect manager.get("/plan").body == `{"monthly_words":0,"priority":[],"reserves":[]}`
    expect put_plan(manager, 500, ["FR", "de"]).status() == 200

    kill()
    start([])
    expect manager.get("/plan").body == `{"monthly_words":500,"priority":["fr","de"],"reserves":[]}`
  })
}

test "a plan needs a signed-in manager, a real allowance and real languages" with scenarios {
  with_server(() => {
    expect put_plan(anonymous(), 500, []).status() == 401
    manager = log_in("maria")
    expect put_plan(add_writer(manager, "ann"), 500, []).status() == 403
    expect put_plan(manager, -1, []).status() == 400
    expect put_plan(manager, 500, ["not a tag"]).text_at("field") == "priority"
  })
}

test "a plan lists its reserves in priority order, and has none if they're left out"
    with scenarios {
  with_server(() => {
    manager = log_in("maria")
    saved = put_reserves(manager, [("sv", 0), ("FR", 1_000_000_000)])
    expect saved.json_at("reserves")
      == `[{"language":"fr","words":1000000000},{"language":"sv","words":0}]`

    kill()
    start([])
    expect manager.get("/plan").body == saved.body
    expect put_plan(manager, 100, ["fr", "de", "sv"]).json_at("reserves") == "[]"
    expect manager.get("/plan").json_at("reserves") == "[]"
  })
}

test "a reserve needs the manager, a real size and a ranked language of its own" with scenarios {
  with_server(() => {
    manager = log_in("maria")
    reserves: List<(Text, Int)> = [("de", 20), ("FR", 50)]
    saved = put_reserves(manager, reserves)
    for tag in ["nl", "fr", "FR", "fr-CA", "not a tag"] {
      refused = put_reserves(manager, reserves + [(tag, 5)], monthly_words: 7)
      expect refused.status() == 400 and refused.text_at("field") == "reserves"
    }

    for words in [-1, 1_000_000_001] {
      expect put_reserves(manager, reserves + [("sv", words)]).status() == 400
    }

    expect put_reserves(add_writer(manager, "ann"), reserves, monthly_words: 7).status() == 403
    expect manager.get("/plan").body == saved.body
  })
}

test "only the manager adds and removes writers" with scenarios {
  with_server(() => {
    manager = log_in("maria")
    ann = add_writer(manager, "ann")
    expect ann.post("/members", credentials("bo")).status() == 403
    expect manager.post("/members", credentials("ann")).status() == 409

    path = "/members/{manager.get("/members").text_at("members.1.id")}"
    expect ann.delete(path).status() == 403
    expect manager.delete(path).status() == 204
    expect manager.delete(path).status() == 404
    expect ann.get("/plan").status() == 401
  })
}

test "a writer can replace the password that the manager chose" with scenarios {
  with_server(() => {
    ann = add_writer(log_in("maria"), "ann")
    changed = ann.post("/password", `{"old_password":"ann password","new_password":"only mine"}`)
    expect as_user("ann").with_login(changed).get("/plan").status() == 200
    expect anonymous().post("/login", credentials("ann")).status() == 401
  })
}

test "a repeated sentence is charged once for each language" with scenarios {
  with_plan(100, (manager, ann) => {
    placed = order(ann, "Tap Go. Open the app. Tap Go.", ["de", "fr", "FR"])
    expect placed.status() == 201 and placed.int_at("cost") == 10 and words_used(manager) == 10
    expect placed.text_at("sentences.0.text") == "Open the app."
    expect placed.int_at("sentences.1.occurrences") == 2
    expect placed.json_at("sentences.1.charges")
      == `[{"languages":["de","fr"],"match":"new","cost":2}]`
    expect manager.get("/orders/1").body == placed.body
    expect manager.get("/orders/2").status() == 404
  })
}

test "when words run short, the manager's first language gets them" with scenarios {
  with_plan(5, (manager, ann) => {
    placed = order(ann, "Open the app.", ["de", "fr"])
    expect placed.json_at("languages.0") == `{"language":"fr","cost":3,"funded":true}`
    expect placed.json_at("languages.1") == `{"language":"de","cost":3,"funded":false}`
    expect placed.json_at("sentences.0.charges.0.languages") == `["fr"]`
    expect order(ann, "Close it now.").status() == 402

    _ = put_plan(manager, 6, ["de", "fr"])
    expect order(ann, "Close it now.", ["fr", "de"]).text_at("languages.0.language") == "de"
    expect words_used(ann) == 6
  })
}

test "each month has its own allowance, which may be lowered below what's used" with scenarios {
  with_plan(5, (manager, ann) => {
    _ = order(ann, "Open the app.")
    _ = put_plan(manager, 2, [])
    expect ann.get("/allowance").body
      == `{"month":"2027-03","monthly_words":2,"used":3,"left":0,"reserves":[]}`

    wait(30 * day + 14h)  // to 23:00 on March 31
    expect order(log_in("ann"), "Tap Go.").status() == 402
    wait(1h)
    expect order(log_in("ann"), "Tap Go.").status() == 201
  })
}

test "a reserve is held less what its language cost in this month's uncanceled orders"
    with scenarios {
  with_plan(30, (manager, ann) => {
    _ = order(ann, sentence_of(10, "a"), ["fr", "de"])
    _ = order(ann, sentence_of(6, "b"), ["fr", "de"])  // German doesn't fit.
    _ = put_reserves(manager, [("fr", 15), ("de", 15), ("sv", 15)])
    expect words_held(ann) == [0, 5, 15]

    _ = manager.post("/orders/2/deliver", "")
    _ = cancel(ann, 1)
    expect words_held(ann) == [9, 15, 15]
  })
}

test "each month starts with the whole reserve held, whatever is canceled from the last"
    with scenarios {
  with_plan(100, (manager, ann) => {
    _ = put_reserves(manager, [("fr", 50)])
    _ = order(ann, sentence_of(40, "a"))
    move_clock(31 * day)
    later = log_in("ann")
    expect words_held(later) == [50]

    _ = order(later, sentence_of(5, "b"))
    expect cancel(later, 1).status() == 200 and words_held(later) == [45]
  })
}

fn left_and_held(client: TestClient) -> (Int, List<Int>) {
  (client.get("/allowance").int_at("left"), words_held(client))
}

test "reserves hold words back for the first languages, from one order to the next" with scenarios {
  with_plan(100, (manager, ann) => {
    reserves: List<(Text, Int)> = [("de", 20), ("FR", 50)]
    _ = put_reserves(manager, reserves)
    expect left_and_held(ann) == (100, [50, 20])
    expect ann.get("/allowance").json_at("reserves")
      == `[{"language":"fr","words":50,"held":50},{"language":"de","words":20,"held":20}]`

    (a, b) = (sentence_of(30, "a"), sentence_of(15, "b"))
    for tag in ["sv", "nl"] {
      expect order(ann, sentence_of(31, "c"), [tag]).status() == 402
    }

    first = order(ann, a, ["sv"])
    expect first.status() == 201 and first.int_at("cost") == 30
    expect left_and_held(ann) == (70, [50, 20])

    for path in ["/quotes", "/orders"] {
      priced = ann.post(path, order_body(b, ["sv", "de", "fr"]))
      expect funded_in(priced) == ["fr", "de"] and priced.int_at("cost") == 30
    }

    expect left_and_held(ann) == (40, [35, 5])

    again = order(ann, a, ["sv"])
    expect again.status() == 201 and again.int_at("cost") == 0
    expect order(ann, sentence_of(6, "d"), ["de"]).status() == 402

    long = order(ann, sentence_of(38, "e"), ["fr", "de"])
    expect long.status() == 201 and funded_in(long) == ["fr"] and left_and_held(ann) == (2, [0, 5])
    expect cancel(ann, long.int_at("id")).status() == 200 and left_and_held(ann) == (40, [35, 5])
    kill()
    start([])
    expect left_and_held(ann) == (40, [35, 5])

    bill = ann.get("/orders/2").body
    _ = put_plan(manager, 100, ["fr", "de", "sv"])
    unreserved = order(ann, b, ["sv"])
    expect unreserved.status() == 201 and unreserved.int_at("cost") == 15
    _ = put_reserves(manager, reserves)
    expect left_and_held(ann) == (25, [35, 5]) and ann.get("/orders/2").body == bill
  })
}

test "an order that's empty or too long is refused" with scenarios {
  with_plan(100_000, (_, ann) => {
    expect order(ann, "Tap Go.", []).text_at("error") == "no_languages"
    expect order(ann, " - ").text_at("error") == "no_sentences"
    expect order(ann, "a".repeat(4_001)).text_at("error") == "too_long"
    expect order(ann, List.filled_by(2_001, n => "Step {n}.").join(" ")).status() == 400
    expect order(ann, "Go. ".repeat(25_001)).text_at("field") == "text"
    expect words_used(ann) == 0
  })
}

test "resubmitting or reordering is free, even with no words left" with scenarios {
  with_plan(5, (manager, ann) => {
    expect order(ann, "1. Open the app.\n2. Tap Go.").int_at("cost") == 5
    for text in ["1. Open the app.\n2. Tap Go.", "1. Tap Go.\n2. Open the app."] {
      expect order(manager, text).int_at("cost") == 0
    }

    again = order(ann, "Tap Go.  Open the app.")
    expect again.text_at("sentences.0.charges.0.match") == "exact"
    expect again.json_at("sentences.0.charges.0.earlier")
      == `{"order":1,"sentence":2,"text":"Tap Go.","distance":0}`
    expect words_used(ann) == 5
  })
}

test "moving a step is free, however the steps are numbered" with scenarios {
  with_plan(6, (_, ann) => {
    expect order(ann, "a) Open the door\nb) Press the bell").int_at("cost") == 6
    for (first, second) in [("a) ", "\nb) "), ("1.2 ", "\n1.3 "), ("(3) ", "\n(4) "), ("", "\r")] {
      expect order(ann, "{first}Press the bell{second}Open the door").int_at("cost") == 0
    }
  })
}

test "moving a step is free after 'Step 1:', or a number with no space" with scenarios {
  (one, two, first, second) = each(
    ("Step 1: ", "Step 2: ", "Open the door.", "Press the bell."),
    ("1.", "2.", "設定を開く。", "保存を押す。"),
  )

  with_plan(100, (_, ann) => {
    _ = order(ann, "{one}{first}\n{two}{second}")
    expect order(ann, "{one}{second}\n{two}{first}").int_at("cost") == 0
  })
}

test "moving a sentence is free, though a quote or emphasis stays where it was" with scenarios {
  (text, moved) = each(
    ("**Open the app. Tap the button.**", "**Tap the button. Open the app.**"),
    ("設定を開きます。**保存**を押します。", "**保存**を押します。設定を開きます。"),
  )

  with_plan(100, (_, ann) => {
    _ = order(ann, text)
    expect order(ann, moved).int_at("cost") == 0
  })
}

test "moving a sentence is free, if it ends in a link or in another script's stop" with scenarios {
  (first, second) = each(
    ("[Read the guide.](https://example.com/guide)", "Then open the app."),
    ("ایپ کھولیں۔", "بٹن دبائیں۔"),
  )

  with_plan(100, (_, ann) => {
    _ = order(ann, "{first} {second}")
    expect order(ann, "{second} {first}").int_at("cost") == 0
  })
}

test "moving a sentence is free, after any link or footnote" with scenarios {
  first = each(
    `[Read the guide.](/billing "Billing")`,
    "[Read the guide.][billing]",
    "[Read the guide.](/find?tag[]=pay)",
    "Fees may apply.†",
    `Fees may apply.\*`,
    "Fees may apply.[a]",
    "Fees may apply.[1,2]",
    "Fees may apply.<sup>1</sup>",
  )

  with_plan(100, (_, ann) => {
    expect order(ann, "{first} {refunds}", ["fr", "de"]).int_at("sentences.size") == 2
    expect order(ann, "{refunds} {first}").int_at("cost") == 0
  })
}

test "moving a sentence is free, where HTML's spaces or nothing parts it from the next"
    with scenarios {
  (text, moved, cost) = each(
    ("| {refunds}<br>{contact} |", "| {contact}<br>{refunds} |", 10),
    ("{refunds}&nbsp; {contact}", "{contact}&nbsp; {refunds}", 10),
    ("もう一度試してください。エラー!", "エラー!もう一度試してください。", 14),
  )

  with_plan(100, (_, ann) => {
    first = order(ann, text, ["fr", "de"])
    expect first.int_at("sentences.size") == 2 and first.int_at("cost") == 2 * cost
    expect order(ann, moved).int_at("cost") == 0
  })
}

test "moving a sentence is free, though a mark that touches it stays where it was" with scenarios {
  (open, close) = each((">", ""), ("|", "|"), ("✅", ""), ("-", ""), ("", `\`), ("\u{200f}", ""))
  with_plan(100, (_, ann) => {
    _ = order(ann, "{open}{refunds} {contact}{close}", ["fr", "de"])
    expect order(ann, "{open}{contact} {refunds}{close}").int_at("cost") == 0
  })
}

// The match, the distance and the cost of a sentence that's ordered after another.
fn charge_after(earlier: Str, text: Str) -> (Text, Int, Int) {
  var charge: (Text, Int, Int) = ("", 0, 0)
  with_plan(100, (_, ann) => {
    _ = order(ann, earlier, ["fr", "de"])
    bill = order(ann, text)
    kind = bill.text_at("sentences.0.charges.0.match")
    edits = if kind == "new" { 0 } else { bill.int_at("sentences.0.charges.0.earlier.distance") }
    charge = (kind, edits, bill.int_at("cost"))
  })

  charge
}

test "a sign before a digit is part of its sentence" with scenarios {
  expect charge_after(">50 users fit.", "<50 users fit.") == ("near", 0, 2)
}

test "a change of just apostrophes, case or soft hyphens is near at distance 0" with scenarios {
  (earlier, text, cost) = each(
    ("If you can't sign in, don't retry.", "If you can’t sign in, don’t retry.", 4),
    ("You can't undo this.", "You can’t undo this.", 2),
    ("Fatura iptal işlemi", "Fatura İptal İşlemi", 2),
    ("Größe ändern", "GRÖSSE ÄNDERN", 1),
    ("Refunds take five days.", "Re\u{ad}funds take five days.", 2),
  )

  expect charge_after(earlier, text) == ("near", 0, cost)
}

test "a changed date, price or phone number isn't an exact match" with scenarios {
  (text, changed, cost) = each(
    ("The offer ends Jan. 15.", "The offer ends Jan. 31.", 1),
    ("Monthly price\n9.99", "Monthly price\n19.99", 1),
    ("(800) 555-0199 is our line.", "(888) 555-0199 is our line.", 3),
  )

  with_plan(100, (_, ann) => {
    _ = order(ann, text)
    expect order(ann, changed).int_at("cost") == cost
  })
}

test "a language that didn't fit earns nothing, and is all that a resubmission costs"
    with scenarios {
  with_plan(3, (manager, ann) => {
    _ = order(ann, "Open the app.", ["fr", "de"])
    _ = put_plan(manager, 100, ["fr", "de"])
    again = order(ann, "Open the app.", ["fr", "de"])
    expect again.int_at("languages.0.cost") == 0 and again.int_at("languages.1.cost") == 3
    expect order(ann, "Open the app.", ["de"]).int_at("sentences.0.charges.0.earlier.order") == 2
  })
}

test "a slight edit is half price where the earlier sentence was paid for" with scenarios {
  with_plan(100, (_, ann) => {
    _ = order(ann, "Open the billing page.")
    edited = order(ann, "Open the new billing page.", ["fr", "de"])
    expect edited.int_at("languages.0.cost") == 3 and edited.int_at("languages.1.cost") == 5
    expect edited.text_at("sentences.0.charges.0.match") == "near"
    expect edited.json_at("sentences.0.charges.0.earlier")
      == `{"order":1,"sentence":1,"text":"Open the billing page.","distance":1}`

    // The edit was paid for, and so is free from now on.
    expect order(ann, "Open the new billing page.", ["fr", "de"]).int_at("cost") == 0
    expect order(ann, "Open the Billing page?").int_at("cost") == 2
    expect order(ann, "Close the account page.").int_at("cost") == 4
  })
}

test "a long sentence is near after several edits, up to a quarter of its words" with scenarios {
  with_plan(100, (_, ann) => {
    _ = order(ann, "Open the billing page and download your receipt before the month ends.")
    for (text, distance, cost) in [
      ("Open the account page and print your receipt before the month ends.", 2, 6),
      ("Open billing and download your receipt before month ends.", 3, 5),
      (
        "Now open the new billing page and then download your receipt before the month really ends.",
        4,
        8,
      ),
    ] {
      quoted = ann.post("/quotes", order_body(text, ["fr"]))
      expect quoted.int_at("cost") == cost
      expect quoted.int_at("sentences.0.charges.0.earlier.distance") == distance
    }

    expect order(ann, "Open billing and download receipt before month ends.").int_at("cost") == 8
  })
}

test "sentences in one order don't discount each other" with scenarios {
  with_plan(100, (_, ann) => {
    expect order(ann, "Open the billing page. Open the account page.").int_at("cost") == 8
  })
}

test "a quote shows the costliest sentences first, and neither charges nor earns" with scenarios {
  with_plan(20, (_, ann) => {
    _ = order(ann, "Tap Go. Open the billing page.", ["fr", "de"])
    text = "Tap Go. Open the account page. Then close it."
    quoted = ann.post("/quotes", order_body(text, ["fr", "de"]))
    expect [0, 1, 2].map(at => quoted.int_at("sentences.{at}.sentence")) == [3, 2, 1]
    expect [0, 1, 2].map(at => quoted.int_at("sentences.{at}.cost")) == [6, 4, 0]
    expect quoted.int_at("cost") == 5 and words_used(ann) == 12
    expect order(ann, text, ["fr", "de"]).json_at("languages") == quoted.json_at("languages")
  })
}

test "a canceled order is refunded once, and earns nothing" with scenarios {
  with_plan(100, (manager, ann) => {
    _ = order(ann, "Tap Go. Open the billing page.")
    expect cancel(add_writer(manager, "bo"), 1).status() == 403
    expect cancel(ann, 1).text_at("status") == "canceled" and words_used(ann) == 0
    expect cancel(ann, 1).status() == 409 and cancel(ann, 2).status() == 404
    expect order(ann, "Tap Go. Open the account page.").int_at("cost") == 6
  })
}

test "an order can't be canceled while another has a discount from it" with scenarios {
  with_plan(100, (manager, ann) => {
    _ = order(ann, "Open the billing page.")
    _ = order(ann, each("Open the billing page.", "Open the account page."))
    refused = cancel(manager, 1)
    expect refused.status() == 409 and refused.json_at("orders") == "[2]"
    expect cancel(manager, 2).status() == 200 and cancel(manager, 1).status() == 200
    expect words_used(ann) == 0
    expect ann.get("/orders/2").text_at("sentences.0.charges.0.earlier.text")
      == "Open the billing page."
  })
}

test "a delivered order can't be refunded, and still earns discounts" with scenarios {
  with_plan(100, (manager, ann) => {
    _ = order(ann, "Tap Go.")
    expect ann.post("/orders/1/deliver", "").status() == 403
    expect manager.post("/orders/1/deliver", "").text_at("status") == "delivered"
    expect cancel(manager, 1).text_at("error") == "delivered"
    expect order(ann, "Tap Go.").int_at("cost") == 0
  })
}

test "canceling last month's order doesn't add to this month's words" with scenarios {
  with_plan(3, (_, _) => {
    _ = order(log_in("ann"), "Open the app.")
    wait(31 * day)
    ann = log_in("ann")
    _ = order(ann, "Tap Go.")
    expect cancel(ann, 1).status() == 200 and ann.get("/allowance").int_at("left") == 1
  })
}

test "an order that races a cancel either blocks it or pays in full" with scenarios {
  with_plan(100, (manager, ann) => {
    _ = order(ann, "Open the billing page.")
    replies = simulate(only: [], () => tasks.map_index(2, at => {
      if at == 0 { order(ann, "Open the account page.") } else { cancel(manager, 1) }
    }))

    outcome = (replies[0].int_at("cost"), replies[1].status())
    expect outcome == (2, 409) or outcome == (4, 200)
  })
}

test "costly edits are ranked across a month's uncanceled orders" with scenarios {
  with_plan(100, (manager, ann) => {
    _ = order(ann, "Tap Go. Open the billing page.")
    _ = order(manager, "Tap Go. Open the new billing page.")
    _ = order(ann, "This one is long and will be canceled.")
    _ = cancel(ann, 3)

    listed = ann.get("/costly-edits")
    expect listed.int_at("edits.size") == 3
    expect [0, 1, 2].map(at => listed.int_at("edits.{at}.cost")) == [4, 3, 2]
    expect listed.text_at("edits.1.writer") == "maria" and listed.int_at("edits.1.order") == 2
    expect listed.text_at("edits.1.charges.0.earlier.text") == "Open the billing page."

    next = ann.get("/costly-edits?limit=2").text_at("next")
    expect ann.get("/costly-edits?from={next}").text_at("edits.0.text") == "Tap Go."

    wait(31 * day)
    later = log_in("ann")
    expect later.get("/costly-edits").int_at("edits.size") == 0
    expect later.get("/costly-edits?month=2027-03").body == listed.body
    expect later.get("/costly-edits?month=March").status() == 400
  })
}

test "orders are listed newest first, and outlast their writer's account" with scenarios {
  with_plan(100, (manager, ann) => {
    for text in ["Tap Go.", "Open the app."] { _ = order(ann, text) }
    _ = manager.delete("/members/{manager.get("/members").text_at("members.1.id")}")

    first = manager.get("/orders?limit=1")
    expect first.int_at("orders.0.id") == 2 and first.text_at("orders.0.writer") == "ann"
    expect manager.get("/orders?from={first.text_at("next")}").int_at("orders.0.id") == 1
  })
}

test "an article's orders are listed by its exact name, even if they're canceled" with scenarios {
  with_plan(100, (_, ann) => {
    names = ["faq", "FAQ", "faq/old", " faq", "faq\u{0}", "faq", "faq"]
    for name in names { _ = submit(ann, name, "Tap Go.", ["fr"]) }
    _ = cancel(ann, 6)

    first = ann.get("/orders?article=faq&limit=2")
    expect order_ids(first) == [7, 6]
    expect order_ids(ann.get("/orders?article=faq&from={first.text_at("next")}")) == [1]
    for at in 1..5 {
      expect order_ids(ann.get("/orders?article={names[at].percent_encode()}")) == [at + 1]
    }

    expect ann.get("/orders?article=news").body == `{"orders":[]}`
  })
}

// Sends the texts at the same time, in many different interleavings.
fn order_at_once(writers: [TestClient], texts: [Str]) -> List<Reply> {
  simulate(only: [], () => tasks.map_index(texts.size, at => order(writers[at], texts[at])))
}

test "orders that are placed at once still discount each other" with scenarios {
  with_plan(100, (manager, ann) => {
    texts = ["Open the billing page.", "Open the billing page.", "Open the account page."]
    replies = order_at_once([ann, manager, ann], texts)
    expect replies.map(reply => reply.int_at("cost")).sorted() == [0, 2, 4]
  })
}

test "two writers can't both spend the last words" with scenarios {
  with_plan(3, (manager, ann) => {
    replies = order_at_once([ann, manager], ["Open the app.", "Close it now."])
    expect replies.map(reply => reply.status()).sorted() == [201, 402] and words_used(ann) == 3
  })
}

test "writers who order at once can't spend a reserve between them" with scenarios {
  with_plan(100, (manager, ann) => {
    _ = put_reserves(manager, [("fr", 50)])
    orders = [("a", "de"), ("b", "sv"), ("c", "fr")]
    replies = simulate(only: [], () => tasks.map(orders, ((letter, tag)) => {
      order(ann, sentence_of(30, letter), [tag])
    }))

    expect [replies[0].status(), replies[1].status()].sorted() == [201, 402]
    expect replies[2].status() == 201 and left_and_held(ann) == (40, [20])
  })
}

test "an order that races a new reserve is either funded before it or refused" with scenarios {
  with_plan(100, (manager, ann) => {
    replies = simulate(only: [], () => tasks.map_index(2, at => {
      if at == 0 {
        order(ann, "Tap Go.", ["fr", "de"])
      } else {
        put_reserves(manager, [("fr", 99)])
      }
    }))

    outcome = (funded_in(replies[0]).size, left_and_held(ann))
    expect outcome == (2, (96, [97])) or outcome == (1, (98, [97]))
  })
}

fn order_with_key(client: TestClient, key: Int) -> Reply {
  order(client.with_header("idempotency-key", "key-{key}"), "Read part {key}.")
}

// This runs many times, with a crash, a power loss or a disk fault at each write in turn.
test "whatever fails, an acknowledged order is kept and a retry isn't charged again"
    with scenarios {
  set_time_limit(5m)
  with_plan(100, (_, ann) => {
    replies = simulate(() => tasks.map_index(2, key => order_with_key(ann, key)))
    for reply in replies {
      if reply.end is :status(201) {
        expect ann.get("/orders/{reply.int_at("id")}").body == reply.body
      }
    }

    retries = tasks.map_index(2, key => order_with_key(ann, key))
    expect retries.all(reply => reply.int_at("cost") == 3)
    expect words_used(ann) == 6 and ann.get("/orders/3").status() == 404
  })
}

type Phrases = List<Phrase> where 1 <= it.size <= 4
type Tongues = List<Tongue> where 1 <= it.size <= 3
type Article = faq | tips | login
type OrderNumber = Int where 1 <= it <= 5
type FewWords = Int where 0 <= it <= 60

// Languages in priority order, and the reserves of those that have one.
type Ranking = List<(Tongue, FewWords?)> where it.size <= 3

type Action =
  | nothing
  | cancel(OrderNumber)
  | deliver(OrderNumber)
  | plan(FewWords, Tongues)
  | rank(Ranking)
  | catch_up(FewWords?)
  | dismiss(Article, Tongues?)
  | next_month
  | crash

// Every turn begins with an order, since the other actions do little without some. It may end by
// canceling an order's language.
data Turn {
  article: Article,
  phrases: Phrases,
  languages: Tongues,
  then: Action,
  canceled: (OrderNumber, Tongue)?,
}

type Turns = List<Turn> where it.size <= 12

fn tags_of(languages: [Tongue]) -> List<Text> { languages.map(language => "{language.name}") }

fn put_ranking(manager: TestClient, edit plain: Model, ranking: Ranking) {
  plain.priority = Set.of(ranking.map(((language, _)) => language)).keys()
  plain.reserves = Map.of_pairs(ranking.filter_map(((language, words)) => (language, try words)))
  reserves = plain.reserves.map((language, words) => ("{language.name}", words))
  saved = put_reserves(manager, reserves, plain.monthly_words, tags_of(plain.priority))
  expect saved.status() == 200
}

test "the server agrees with a plain model" (turns: Turns, is_tight: Bool, first: Ranking)
    with scenarios {
  set_time_limit(5m)
  with_server(() => {
    var manager = log_in("maria"), plain = Model { monthly_words: if is_tight { 40 } else { 400 } }
    put_ranking(manager, edit plain, first)
    for turn in turns {
      text = turn.phrases.map(phrase => phrase.text()).join(" ")
      reply = submit(manager, turn.article.name, text, tags_of(turn.languages))
      plain.order(turn.article.name, turn.phrases, turn.languages, reply)
      match turn.then {
        :nothing => {}
        :cancel(id) => expect cancel(manager, id).status() == plain.end(id, "canceled")
        :deliver(id) => {
          expect manager.post("/orders/{id}/deliver", "").status() == plain.end(id, "delivered")
        }
        :plan(monthly_words, priority) => {
          _ = put_plan(manager, monthly_words, tags_of(priority))
          plain.monthly_words = monthly_words
          plain.priority = Set.of(priority).keys()
          plain.reserves = Map()
        }
        :rank(ranking) => put_ranking(manager, edit plain, ranking)
        :catch_up(max_words) => {
          body = if max_words is some(most) {
            json.object().put("max_words", most)
          } else {
            json.object()
          }

          plain.catch_up(max_words, manager.post("/backlog/catch-up", body.finish()), manager)
        }
        :dismiss(article, languages) => {
          var body = json.object().put("article", article.name)
          if languages is some(named) { body = body.put("languages", tags_of(named)) }
          dismissed = manager.post("/backlog/dismiss", body.finish())
          plain.dismiss(article.name, languages else Tongue.all, dismissed)
        }
        :next_month => {
          move_clock(31 * day)
          plain.month += 1
          manager = log_in("maria")
        }
        :crash => {
          kill()
          start([])
        }
      }

      if turn.canceled is some((id, language)) {
        plain.cancel_language(id, language, cancel_language(manager, id, language.name))
      }

      expect words_used(manager) == plain.used() and words_held(manager) == plain.all_held()
      plain.check_backlog(manager.get("/backlog"), manager.get("/backlog/summary"))
    }

    plain.check_bills(manager)

    // With enough words, a catch-up empties the backlog for just what the summary said.
    plain.monthly_words = 1_000_000
    put_ranking(manager, edit plain, first)
    promised = manager.get("/backlog/summary").int_at("cost")
    last = manager.post("/backlog/catch-up", "\{}")
    plain.catch_up(none, last, manager)
    expect last.int_at("cost") == promised and last.int_at("waiting") == 0
  })
}

// The next two tests find each route by themselves, and start from the requests that are made here.
fn set_up_writer(name: Str) -> Customer {
  manager = log_in("maria")
  writer = add_writer(manager, name)
  _ = put_reserves(manager, [("fr", 10)], monthly_words: 30, priority: ["fr", "de"])
  _ = order(writer, "Call {name} now. Call {name} right now.", ["fr"])
  _ = cancel_language(writer, order(writer, "{name}.", ["fr", "de", "sv"]).int_at("id"), "sv")
  _ = writer.post("/quotes", order_body("Call {name} back now.", ["fr"]))
  _ = submit(writer, "Ask {name}", sentence_of(31, name), ["de", "sv"])
  dismissal = json.object().put("article", "Ask {name}").put("languages", ["sv"])
  _ = manager.post("/backlog/dismiss", dismissal.finish())
  Customer {
    people: [writer],
    staff: [manager],
    staff_only: [
      "PUT /plan", "/members/*", "/orders/:id/deliver", "/backlog/dismiss", "/backlog/catch-up",
    ],
  }
}

test "writers can't use the manager's routes, and guests see nothing" with scenarios {
  set_time_limit(5m)
  access_test.run(with_server, set_up_writer, [:shared("/*")])
}

// This fails if a generated request breaks a rule in state.stet, causes a panic or gets a 500.
test "no sequence of requests breaks a rule" (seed: request_search.Seed) with scenarios {
  set_time_limit(5m)
  request_search.run(with_server, seed, set_up_writer)
}

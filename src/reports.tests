// Scenes of the lists of costly edits and of orders, on the real server.
import server/scenarios { day, wait }
import ./helpers { cancel, log_in, order, order_ids, submit, with_plan }

with scenarios

test "costly edits are ranked across a month's uncanceled orders" {
  with_plan(100, (manager, ann) => {
    _ = order(ann, "Tap Go. Open the billing page.")
    _ = order(manager, "Tap Go. Open the new billing page.")
    _ = order(ann, "This one is long and will be canceled.")
    _ = cancel(ann, 3)

    listed = ann.get("/costly-edits")
    expect listed.int_at("edits.size") == 3
    expect [0, 1, 2].map(at => listed.int_at("edits.{at}.cost")) == [4, 3, 2]
    expect listed.text_at("edits.1.writer") == "maria" and listed.int_at("edits.1.order") == 2
    expect listed.text_at("edits.1.charges.0.earlier.text") == "Open the billing page."

    next = ann.get("/costly-edits?limit=2").text_at("next")
    expect ann.get("/costly-edits?from={next}").text_at("edits.0.text") == "Tap Go."

    wait(31 * day)
    later = log_in("ann")
    expect later.get("/costly-edits").int_at("edits.size") == 0
    expect later.get("/costly-edits?month=2027-03").body == listed.body
    expect later.get("/costly-edits?month=March").status() == 400
  })
}

test "orders are listed newest first, and outlast their writer's account" {
  with_plan(100, (manager, ann) => {
    for text in ["Tap Go.", "Open the app."] { _ = order(ann, text) }
    _ = manager.delete("/members/{manager.get("/members").text_at("members.1.id")}")

    first = manager.get("/orders?limit=1")
    expect first.int_at("orders.0.id") == 2 and first.text_at("orders.0.writer") == "ann"
    expect manager.get("/orders?from={first.text_at("next")}").int_at("orders.0.id") == 1
  })
}

test "an article's orders are listed by its exact name, even if they're canceled" {
  with_plan(100, (_, ann) => {
    names = ["faq", "FAQ", "faq/old", " faq", "faq\u{0}", "faq", "faq"]
    for name in names { _ = submit(ann, name, "Tap Go.", ["fr"]) }
    _ = cancel(ann, 6)

    first = ann.get("/orders?article=faq&limit=2")
    expect order_ids(first) == [7, 6]
    expect order_ids(ann.get("/orders?article=faq&from={first.text_at("next")}")) == [1]
    for at in 1..5 {
      expect order_ids(ann.get("/orders?article={names[at].percent_encode()}")) == [at + 1]
    }

    expect ann.get("/orders?article=news").body == `{"orders":[]}`
  })
}

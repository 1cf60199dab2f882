// Scenes of what an edit costs, on the real server.
import server/scenarios
import ./helpers { contact, order, order_body, refunds, with_plan, words_used }

with scenarios

test "resubmitting or reordering is free, even with no words left" {
  with_plan(5, (manager, ann) => {
    expect order(ann, "1. Open the app.\n2. Tap Go.").int_at("cost") == 5
    for text in ["1. Open the app.\n2. Tap Go.", "1. Tap Go.\n2. Open the app."] {
      expect order(manager, text).int_at("cost") == 0
    }

    again = order(ann, "Tap Go.  Open the app.")
    expect again.text_at("sentences.0.charges.0.match") == "exact"
    expect again.json_at("sentences.0.charges.0.earlier")
      == `{"order":1,"sentence":2,"text":"Tap Go.","distance":0}`
    expect words_used(ann) == 5
  })
}

test "moving a step is free, however the steps are numbered" {
  with_plan(6, (_, ann) => {
    expect order(ann, "a) Open the door\nb) Press the bell").int_at("cost") == 6
    for (first, second) in [("a) ", "\nb) "), ("1.2 ", "\n1.3 "), ("(3) ", "\n(4) "), ("", "\r")] {
      expect order(ann, "{first}Press the bell{second}Open the door").int_at("cost") == 0
    }
  })
}

test "moving a step is free after 'Step 1:', or a number with no space" {
  (one, two, first, second) = each(
    ("Step 1: ", "Step 2: ", "Open the door.", "Press the bell."),
    ("1.", "2.", "設定を開く。", "保存を押す。"),
  )

  with_plan(100, (_, ann) => {
    _ = order(ann, "{one}{first}\n{two}{second}")
    expect order(ann, "{one}{second}\n{two}{first}").int_at("cost") == 0
  })
}

test "moving a sentence is free, though a quote or emphasis stays where it was" {
  (text, moved) = each(
    ("**Open the app. Tap the button.**", "**Tap the button. Open the app.**"),
    ("設定を開きます。**保存**を押します。", "**保存**を押します。設定を開きます。"),
  )

  with_plan(100, (_, ann) => {
    _ = order(ann, text)
    expect order(ann, moved).int_at("cost") == 0
  })
}

test "moving a sentence is free, if it ends in a link or in another script's stop" {
  (first, second) = each(
    ("[Read the guide.](https://example.com/guide)", "Then open the app."),
    ("ایپ کھولیں۔", "بٹن دبائیں۔"),
  )

  with_plan(100, (_, ann) => {
    _ = order(ann, "{first} {second}")
    expect order(ann, "{second} {first}").int_at("cost") == 0
  })
}

test "moving a sentence is free, after any link or footnote" {
  first = each(
    `[Read the guide.](/billing "Billing")`,
    "[Read the guide.][billing]",
    "[Read the guide.](/find?tag[]=pay)",
    "Fees may apply.†",
    `Fees may apply.\*`,
    "Fees may apply.[a]",
    "Fees may apply.[1,2]",
    "Fees may apply.<sup>1</sup>",
  )

  with_plan(100, (_, ann) => {
    expect order(ann, "{first} {refunds}", ["fr", "de"]).int_at("sentences.size") == 2
    expect order(ann, "{refunds} {first}").int_at("cost") == 0
  })
}

test "moving a sentence is free, where HTML's spaces or nothing parts it from the next" {
  (text, moved, cost) = each(
    ("| {refunds}<br>{contact} |", "| {contact}<br>{refunds} |", 10),
    ("{refunds}&nbsp; {contact}", "{contact}&nbsp; {refunds}", 10),
    ("もう一度試してください。エラー!", "エラー!もう一度試してください。", 14),
  )

  with_plan(100, (_, ann) => {
    first = order(ann, text, ["fr", "de"])
    expect first.int_at("sentences.size") == 2 and first.int_at("cost") == 2 * cost
    expect order(ann, moved).int_at("cost") == 0
  })
}

test "moving a sentence is free, though a mark that touches it stays where it was" {
  (open, close) = each((">", ""), ("|", "|"), ("✅", ""), ("-", ""), ("", `\`), ("\u{200f}", ""))
  with_plan(100, (_, ann) => {
    _ = order(ann, "{open}{refunds} {contact}{close}", ["fr", "de"])
    expect order(ann, "{open}{contact} {refunds}{close}").int_at("cost") == 0
  })
}

// The match, the distance and the cost of a sentence that's ordered after another.
fn charge_after(earlier: Str, text: Str) -> (Text, Int, Int) {
  var charge: (Text, Int, Int) = ("", 0, 0)
  with_plan(100, (_, ann) => {
    _ = order(ann, earlier, ["fr", "de"])
    bill = order(ann, text)
    kind = bill.text_at("sentences.0.charges.0.match")
    edits = if kind == "new" { 0 } else { bill.int_at("sentences.0.charges.0.earlier.distance") }
    charge = (kind, edits, bill.int_at("cost"))
  })

  charge
}

test "a sign before a digit is part of its sentence" {
  expect charge_after(">50 users fit.", "<50 users fit.") == ("near", 0, 2)
}

test "a change of just apostrophes, case or soft hyphens is near at distance 0" {
  (earlier, text, cost) = each(
    ("If you can't sign in, don't retry.", "If you can’t sign in, don’t retry.", 4),
    ("You can't undo this.", "You can’t undo this.", 2),
    ("Fatura iptal işlemi", "Fatura İptal İşlemi", 2),
    ("Größe ändern", "GRÖSSE ÄNDERN", 1),
    ("Refunds take five days.", "Re\u{ad}funds take five days.", 2),
  )

  expect charge_after(earlier, text) == ("near", 0, cost)
}

test "a changed date, price or phone number isn't an exact match" {
  (text, changed, cost) = each(
    ("The offer ends Jan. 15.", "The offer ends Jan. 31.", 1),
    ("Monthly price\n9.99", "Monthly price\n19.99", 1),
    ("(800) 555-0199 is our line.", "(888) 555-0199 is our line.", 3),
  )

  with_plan(100, (_, ann) => {
    _ = order(ann, text)
    expect order(ann, changed).int_at("cost") == cost
  })
}

test "a slight edit is half price where the earlier sentence was paid for" {
  with_plan(100, (_, ann) => {
    _ = order(ann, "Open the billing page.")
    edited = order(ann, "Open the new billing page.", ["fr", "de"])
    expect edited.int_at("languages.0.cost") == 3 and edited.int_at("languages.1.cost") == 5
    expect edited.text_at("sentences.0.charges.0.match") == "near"
    expect edited.json_at("sentences.0.charges.0.earlier")
      == `{"order":1,"sentence":1,"text":"Open the billing page.","distance":1}`

    // The edit was paid for, and so is free from now on.
    expect order(ann, "Open the new billing page.", ["fr", "de"]).int_at("cost") == 0
    expect order(ann, "Open the Billing page?").int_at("cost") == 2
    expect order(ann, "Close the account page.").int_at("cost") == 4
  })
}

test "a long sentence is near after several edits, up to a quarter of its words" {
  with_plan(100, (_, ann) => {
    _ = order(ann, "Open the billing page and download your receipt before the month ends.")
    for (text, distance, cost) in [
      ("Open the account page and print your receipt before the month ends.", 2, 6),
      ("Open billing and download your receipt before month ends.", 3, 5),
      (
        "Now open the new billing page and then download your receipt before the month really ends.",
        4,
        8,
      ),
    ] {
      quoted = ann.post("/quotes", order_body(text, ["fr"]))
      expect quoted.int_at("cost") == cost
      expect quoted.int_at("sentences.0.charges.0.earlier.distance") == distance
    }

    expect order(ann, "Open billing and download receipt before month ends.").int_at("cost") == 8
  })
}

test "sentences in one order don't discount each other" {
  with_plan(100, (_, ann) => {
    expect order(ann, "Open the billing page. Open the account page.").int_at("cost") == 8
  })
}

// Scenes of what an edit costs, on the real server.
import server/scenarios
import ./helpers { backlog, contact, order, order_body, refunds, with_plan, words_used }

with scenarios

test "resubmitting or reordering is free, even with no words left" {
  with_plan(5, (manager, ann) => {
    expect order(ann, "1. Open the app.\n2. Tap Go.").int_at("cost") == 5
    for text in ["1. Open the app.\n2. Tap Go.", "1. Tap Go.\n2. Open the app."] {
      expect order(manager, text).int_at("cost") == 0
    }

    again = order(ann, "Tap Go.  Open the app.")
    expect again.text_at("sentences.0.charges.0.match") == "exact"
    expect again.json_at("sentences.0.charges.0.earlier")
      == `{"order":1,"sentence":2,"text":"Tap Go.","distance":0}`
    expect words_used(ann) == 5
  })
}

// Orders a text of two sentences, and then each of its rearrangements for nothing, whether or not
// there are words left.
fn expect_free_moves(text: Str, words: Int, rearranged: [Text]) {
  languages: List<Text> = each(["fr"], ["fr", "de"])
  cost = words * languages.size
  with_plan(each(cost, 100), (_, ann) => {
    first = order(ann, text, languages)
    expect first.int_at("sentences.size") == 2 and first.int_at("cost") == cost
    for moved in rearranged { expect order(ann, moved).int_at("cost") == 0 }
  })
}

// Two sentences that change places, and what stays before, between and after them.
data Swap {
  first: Text,
  second: Text,
  words: Int,
  open: Text = "",
  gap: Text = " ",
  close: Text = "",
}

const plain = Swap { first: refunds, second: contact, words: 10 }

fn before_refunds(first: Text, words: Int) -> Swap { Swap { first, second: refunds, words } }

const swaps: List<Swap> = [
  // Step numbers.
  Swap {
    first: "Open the door.",
    second: "Press the bell.",
    words: 6,
    open: "Step 1: ",
    gap: "\nStep 2: ",
  },
  Swap { first: "設定を開く。", second: "保存を押す。", words: 10, open: "1.", gap: "\n2." },

  // Emphasis.
  Swap { first: "Open the app.", second: "Tap the button.", words: 6, open: "**", close: "**" },
  Swap { first: "設定を開きます。", second: "**保存**を押します。", words: 14, gap: "" },

  // Other scripts' stops.
  Swap { first: "ایپ کھولیں۔", second: "بٹن دبائیں۔", words: 4 },
  Swap { first: "もう一度試してください。", second: "エラー!", words: 14, gap: "" },

  // Links and footnotes after a stop.
  Swap {
    first: "[Read the guide.](https://example.com/guide)",
    second: "Then open the app.",
    words: 10,
  },
  before_refunds(`[Read the guide.](/billing "Billing")`, words: 10),
  before_refunds("[Read the guide.][billing]", words: 9),
  before_refunds("[Read the guide.](/find?tag[]=pay)", words: 11),
  before_refunds("Fees may apply.†", words: 8),
  before_refunds(`Fees may apply.\*`, words: 8),
  before_refunds("Fees may apply.[a]", words: 9),
  before_refunds("Fees may apply.[1,2]", words: 9),
  before_refunds("Fees may apply.<sup>1</sup>", words: 11),

  // HTML's spaces.
  Swap { ..plain, open: "| ", gap: "<br>", close: " |" },
  Swap { ..plain, gap: "&nbsp; " },

  // Marks that touch a sentence.
  Swap { ..plain, open: ">" },
  Swap { ..plain, open: "|", close: "|" },
  Swap { ..plain, open: "✅" },
  Swap { ..plain, open: "-" },
  Swap { ..plain, close: `\` },
  Swap { ..plain, open: "\u{200f}" },
]

test "moving a sentence is free, whatever ends it or stays around it" {
  Swap { first, second, words, open, gap, close } = each(swaps)
  moved = "{open}{second}{gap}{first}{close}"
  expect_free_moves("{open}{first}{gap}{second}{close}", words, [moved])
}

test "moving a step is free, even if the steps are then numbered in another way" {
  numberings = [("a) ", "\nb) "), ("1.2 ", "\n1.3 "), ("(3) ", "\n(4) "), ("", "\r")]
  moved = numberings.map(((one, two)) => "{one}Press the bell{two}Open the door")
  expect_free_moves("a) Open the door\nb) Press the bell", 6, moved)
}

// The match, the distance and the cost of a sentence that's ordered in French, after another was
// in French and German. German then waits for the same cost.
fn charge_after(earlier: Str, text: Str) -> (Text, Int, Int) {
  var charge: (Text, Int, Int) = ("", 0, 0)
  with_plan(100, (_, ann) => {
    _ = order(ann, earlier, ["fr", "de"])
    bill = order(ann, text)
    kind = bill.text_at("sentences.0.charges.0.match")
    edits = if kind == "new" { 0 } else { bill.int_at("sentences.0.charges.0.earlier.distance") }
    charge = (kind, edits, bill.int_at("cost"))
    expect backlog(ann) == ["help de {bill.int_at("cost")}"]
  })

  charge
}

test "a sign before a digit is part of its sentence" {
  expect charge_after(">50 users fit.", "<50 users fit.") == ("near", 0, 2)
}

test "a change of just apostrophes, case or soft hyphens is near at distance 0" {
  (earlier, text, cost) = each(
    ("If you can't sign in, don't retry.", "If you can’t sign in, don’t retry.", 4),
    ("You can't undo this.", "You can’t undo this.", 2),
    ("Fatura iptal işlemi", "Fatura İptal İşlemi", 2),
    ("Größe ändern", "GRÖSSE ÄNDERN", 1),
    ("Refunds take five days.", "Re\u{ad}funds take five days.", 2),
  )

  expect charge_after(earlier, text) == ("near", 0, cost)
}

test "adding a space, or emphasis around a heading, costs words" {
  (earlier, text) = each(
    ("Voulez-vous continuer?", "Voulez-vous continuer ?"),
    ("|Plan|Monthly price|", "| Plan | Monthly price |"),
    ("Change your billing address", "**Change your billing address**"),
  )

  expect charge_after(earlier, text) == ("near", 0, 2)
}

test "a heading of one word is new with emphasis around it" {
  expect charge_after("Billing", "**Billing**") == ("new", 0, 1)
}

test "a mark that touches an abbreviation makes it end a sentence" {
  with_plan(100, (_, ann) => {
    expect order(ann, ">Dr. Lee is in.", ["fr", "de"]).int_at("sentences.size") == 2
  })

  expect charge_after(">Dr. Lee is in.", "Dr. Lee is in.") == ("near", 1, 2)
}

test "a footnote after a Japanese stop is billed as a sentence, and is free to move" {
  with_plan(100, (_, ann) => {
    first = order(ann, "開く。<sup>1</sup>保存する。", ["fr", "de"])
    expect first.int_at("sentences.size") == 3
    expect [0, 1].map(at => first.int_at("languages.{at}.cost")) == [9, 9]
    expect order(ann, "保存する。開く。<sup>1</sup>").int_at("cost") == 0
    expect backlog(ann) == ["help de 0"]
  })
}

test "a hyphen parts words, a figure keeps its point, and a symbol before a word is a mark" {
  (earlier, text, kind, edits, cost) = each(
    ("Send an e-mail to support.", "Send an email to support.", "new", 0, 5),
    ("The fee is 1.5 percent.", "The fee is 1,5 percent.", "near", 0, 3),
    ("The fee is 1.5 percent.", "The fee is 15 percent.", "near", 1, 3),
    ("⌘C copies the text.", "⌥C copies the text.", "exact", 0, 0),
  )

  expect charge_after(earlier, text) == (kind, edits, cost)
}

test "a changed date, price or phone number isn't an exact match" {
  (text, changed, cost) = each(
    ("The offer ends Jan. 15.", "The offer ends Jan. 31.", 1),
    ("Monthly price\n9.99", "Monthly price\n19.99", 1),
    ("(800) 555-0199 is our line.", "(888) 555-0199 is our line.", 3),
  )

  with_plan(100, (_, ann) => {
    _ = order(ann, text)
    expect order(ann, changed).int_at("cost") == cost
  })
}

test "a slight edit is half price where the earlier sentence was paid for" {
  with_plan(100, (_, ann) => {
    _ = order(ann, "Open the billing page.")
    edited = order(ann, "Open the new billing page.", ["fr", "de"])
    expect edited.int_at("languages.0.cost") == 3 and edited.int_at("languages.1.cost") == 5
    expect edited.text_at("sentences.0.charges.0.match") == "near"
    expect edited.json_at("sentences.0.charges.0.earlier")
      == `{"order":1,"sentence":1,"text":"Open the billing page.","distance":1}`

    // The edit was paid for, and so is free from now on.
    expect order(ann, "Open the new billing page.", ["fr", "de"]).int_at("cost") == 0
    expect order(ann, "Open the Billing page?").int_at("cost") == 2
    expect order(ann, "Close the account page.").int_at("cost") == 4
  })
}

test "a long sentence is near after several edits, up to a quarter of its words" {
  with_plan(100, (_, ann) => {
    _ = order(ann, "Open the billing page and download your receipt before the month ends.")
    for (text, distance, cost) in [
      ("Open the account page and print your receipt before the month ends.", 2, 6),
      ("Open billing and download your receipt before month ends.", 3, 5),
      (
        "Now open the new billing page and then download your receipt before the month really ends.",
        4,
        8,
      ),
    ] {
      quoted = ann.post("/quotes", order_body(text, ["fr"]))
      expect quoted.int_at("cost") == cost
      expect quoted.int_at("sentences.0.charges.0.earlier.distance") == distance
    }

    expect order(ann, "Open billing and download receipt before month ends.").int_at("cost") == 8
  })
}

test "sentences in one order don't discount each other" {
  with_plan(100, (_, ann) => {
    expect order(ann, "Open the billing page. Open the account page.").int_at("cost") == 8
  })
}

test "a language's tag is matched in any case, and only whole" {
  with_plan(100, (_, ann) => {
    _ = order(ann, refunds, ["pt-BR"])
    for (tag, cost) in [("PT-br", 0), ("pt", 5)] {
      expect ann.post("/quotes", order_body(refunds, [tag])).int_at("cost") == cost
    }
  })
}

import ./words

fn upgraded(text: Str) -> PaidSentence {
  month = YearMonth { year: 2027, month: 3 }
  PaidSentence.upgrade(PaidSentenceV3.upgrade(PaidSentenceV2.upgrade(PaidSentenceV1 {
    text,
    words: words.of(text),
    languages: ["fr"],
    month,
    cost: 4,
  })))
}

test "a sentence that was saved with its step number matches without it" {
  paid = upgraded("{each("a) ", "1.2 ", "Step 2: ", "2.", "② ", "")}Open the door.")
  expect paid.text == "Open the door." and paid.words == ["open", "the", "door"]
  expect paid.languages == ["fr"] and paid.cost == 4
  expect upgraded("a.").text == "a."
}

test "a sentence that was saved joined to another has its words as they're found today" {
  text = "You can’t.† Größe"
  paid = PaidSentence.upgrade(PaidSentenceV3 {
    text,
    words: ["you", "can’t", "größe"],
    languages: ["fr"],
    month: YearMonth { year: 2027, month: 3 },
    cost: 3,
  })

  expect paid.text == text and paid.words == words.of(text)
}

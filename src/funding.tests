fn funded(costs: [Size], words_left: Size) -> List<Bool> {
  shares = costs.map(cost => Share { language: "fr", cost })
  fund(shares, Budget { words_left }).map(share => share.is_funded)
}

test "the last word can be spent" {
  expect funded([6, 4], 10) == [true, true]
  expect funded([6, 4], 9) == [true, false]
}

test "a cheap language doesn't jump ahead, but a free one isn't held up" {
  expect funded([6, 1, 0], 5) == [false, false, true]
  expect funded([0], 0) == [true]
}

// Funds an order under a plan that ranks French, German and Swedish, with 50 words held for French
// and 20 for German.
fn funded_with_holds(costs: [(Language, Size)], words_left: Size) -> List<Bool> {
  holds: List<Hold> = [Hold { language: "fr", words: 50 }, Hold { language: "de", words: 20 }]
  shares = costs.map(((language, cost)) => Share { language, cost })
  fund(shares, Budget { words_left, priority: ["fr", "de", "sv"], holds })
    .map(share => share.is_funded)
}

test "a language can spend all but the words that are held ahead of it" {
  (language, most): (Language, Size) = each(("fr", 100), ("de", 50), ("sv", 30), ("nl", 30))
  expect funded_with_holds([(language, most)], 100) == [true]
  expect funded_with_holds([(language, most + 1)], 100) == [false]
}

test "what an order charges a language is no longer held for it, down to nothing" {
  expect funded_with_holds([("fr", 40), ("de", 50)], 100) == [true, true]
  expect funded_with_holds([("fr", 40), ("de", 51)], 100) == [true, false]
  expect funded_with_holds([("fr", 60), ("sv", 20)], 100) == [true, true]
  expect funded_with_holds([("fr", 60), ("sv", 21)], 100) == [true, false]
}

test "if more is held than is left, the first language and the free ones still go ahead" {
  expect funded_with_holds([("fr", 10), ("de", 1), ("sv", 0)], 10) == [true, false, true]
  expect funded_with_holds([("fr", 11), ("de", 0)], 10) == [false, true]
  expect funded_with_holds([("de", 0), ("sv", 1)], 10) == [true, false]
}

test "languages that the manager didn't rank go last, as they were asked for" {
  asked: List<Language> = ["sv", "de", "da", "fr"]
  ranked = in_priority_order(asked.map(language => Share { language, cost: 1 }), ["fr", "ja", "de"])
  expect ranked.map(share => share.language) == ["fr", "de", "sv", "da"]
}

fn funded(costs: [Size], words_left: Size) -> List<Bool> {
  shares = costs.map(cost => Share { language: "fr", cost })
  fund(shares, words_left).map(share => share.is_funded)
}

test "the last word can be spent" {
  expect funded([6, 4], 10) == [true, true]
  expect funded([6, 4], 9) == [true, false]
}

test "a cheap language doesn't jump ahead, but a free one isn't held up" {
  expect funded([6, 1, 0], 5) == [false, false, true]
  expect funded([0], 0) == [true]
}

test "languages that the manager didn't rank go last, as they were asked for" {
  asked: List<Language> = ["sv", "de", "da", "fr"]
  ranked = in_priority_order(asked.map(language => Share { language, cost: 1 }), ["fr", "ja", "de"])
  expect ranked.map(share => share.language) == ["fr", "de", "sv", "da"]
}

import random

test "a sentence ends at a stop or a line break" {
  expect split("Sign in\r\n\nOpen the app. Stuck? Call us!")
    == ["Sign in", "Open the app.", "Stuck?", "Call us!"]
  expect split(`Tap "Done." (It saves.) **Wait.** Go`)
    == [`Tap "Done."`, "(It saves.)", "**Wait.**", "Go"]
  expect split("開く。「保存しますか？」はい") == ["開く。", "「保存しますか？」", "はい"]
}

test "a number, an address or an abbreviation doesn't end a sentence" {
  text = each("Get 2.5 from example.com now.", "Pick one (e.g. Visa) vs. cash.", "Ask Dr. Lee.")
  expect split(text) == [text]
}

test "a sentence ends whatever follows it" {
  expect split("Wait 20 ms. iPhones restart. 5 tries remain.")
    == ["Wait 20 ms.", "iPhones restart.", "5 tries remain."]
}

test "bullets, step numbers and lines with no words are left out" {
  expect split("# Help\n---\n1. Open it.\n 2) Tap it. 🎉\n- Close it\n")
    == ["Help", "Open it.", "Tap it.", "Close it"]
  expect split(each("", " \n", "...", "12.")).is_empty()
}

test "spacing and the encoding of accents don't make a sentence different" {
  expect distinct("\u{feff}Le  cafe\u{301}\tferme. Le\u{a0}café ferme.")
    == [Sentence { text: "Le café ferme.", words: ["le", "café", "ferme"], occurrences: 2 }]
}

const pieces: List<Text> = [
  "Go", "iOS", "e.g.", "etc.", "1.", "2", "-", "é", "語", ".", "?", "。", ")", "\"", "»", " ", " ",
  "\n",
]

test "sentences stay the same in any order" (choices: List<u8>, seed: u64) {
  var sentences = split(choices.map(choice => pieces[Int(choice) % pieces.size]).join(""))
  expect sentences.all(text => not words.of(text).is_empty())

  var rng = random.new(seed)
  rng.shuffle(edit sentences)
  expect split(sentences.join("\n")) == sentences

  // A heading has no stop, so it needs its line. The others can share one.
  stopped = sentences.filter(text => unicode.words(text).any(token => ends_sentence(token)))
  expect split(stopped.join(" ")) == stopped
}

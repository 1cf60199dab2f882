test "a word is the same in upper and lower case, for every letter that Unicode has" {
  for code in unicode.case_pairs() {
    char = Char.of(u32(code)) else panic("case pairs are characters")
    text = unicode.nfc("a{char}b")
    for cased in [unicode.upper(text), unicode.lower(text), "a{unicode.title_char(char)}b"] {
      expect of(unicode.nfc(cased)) == of(text)
    }
  }

  expect Set.of(of("i ı I İ")).size == 1 and Set.of(of("ß ẞ ss SS")).size == 1
  expect of("ΐ ﬁ ŉ") == of(unicode.nfc(unicode.upper("ΐ ﬁ ŉ")))
}

table Inner   | text: Str {
  nothing     | ""
  straight    | "'"
  curly       | "’"
  turned      | "‘"
  letter      | "ʼ"
  accent      | "´"
  prime       | "′"
  wide        | "＇"
  dot         | "."
  underscore  | "_"
  soft_hyphen | "\u{ad}"
  curly_soft  | "\u{ad}’\u{2060}"
}

table Syllable | text: Str {
  english      | "can"
  letter       | "t"
  french       | "été"
  russian      | "Ис"
}

test "words are the same whatever punctuation is inside or around them" (
  written: List<(Syllable, Inner, Syllable, Inner)>,
) {
  bare = written.map(((first, _, second, _)) => "{first.text}{second.text}")
  punctuated = written.map(((first, inner, second, outer)) => {
    "{first.text}{inner.text}{second.text}{outer.text}"
  })

  expect of(punctuated.join(", ")) == of(bare.join(" "))
}

test "a figure is the same with any separators, but not with its point moved" {
  expect Set.of(of("1,234.5 1.234,5 1'234.5 1’234.5 1234.5")).size == 1
  expect Set.of(of("1.25 12.5 125")).size == 3
}

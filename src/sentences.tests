import random

test "spacing and the encoding of accents don't make a sentence different" {
  expect distinct("\u{feff}Le  cafe\u{301}\tferme. Le\u{a0}café ferme.")
    == [Sentence { text: "Le café ferme.", words: ["le", "café", "ferme"], occurrences: 2 }]
}

test "only the marks at a sentence's two ends are left out of its core" {
  expect core(each("Tap Go.", "**Tap Go.**", "(Tap Go.", `Tap Go."`, "「Tap Go.」")) == "Tap Go."
  text = each("Tap **Go**.", `Tap "Go".`, "-5 is cold.", "$5 is due.", "It's free*", `Height 5"`)
  expect core(text) == text
}

// Marks that may go around a sentence's first word, or around several sentences.
table Marks  | open: Str | close: Str {
  unmarked   | ""        | ""
  bold       | "**"      | "**"
  italic     | "_"       | "_"
  code       | "`"       | "`"
  straight   | "\""      | "\""
  single     | "'"       | "'"
  curly      | "“"       | "”"
  german     | "„"       | "“"
  angled     | "«"       | "»"
  round      | "("       | ")"
  corner     | "「"      | "」"
  lenticular | "【"      | "】"
  bullet     | "・"      | ""
}

fn Marks.around(self, text: Str) -> Text { "{@open}{text}{@close}" }

table Script | first: Str | rest: Str  | gap: Str {
  english    | "Open"     | " it."     | " "
  japanese   | "設定"     | "を開く。" | ""
}

type Openings = List<Marks> where 1 <= it.size <= 5

fn passage_of(texts: [Text], script: Script, marks: Marks, marked: Size) -> Text {
  ([marks.around(texts[..marked].join(script.gap))] + texts[marked..]).join(script.gap)
}

test "a reordered passage has no new sentence, whatever marks are in it or around it" (
  openings: Openings,
  script: Script,
  marks: Marks,
  seed: u64,
) {
  var texts = List.filled_by(openings.size, at => {
    "{openings[at].around("{script.first}{at}")}{script.rest}"
  })

  var rng = random.new(seed)
  marked = 1 + rng.below(texts.size)
  before = passage_of(texts, script, marks, marked)
  rng.shuffle(edit texts)
  after = passage_of(texts, script, marks, marked)
  expect distinct(before).size == texts.size and distinct("{before}\n{after}").size == texts.size
}

// These are a sentence's own, as in "¿Qué?", ".NET", "$HOME", "@ann" or "/bin". Greek's question
// mark is another encoding of ";".
fn is_own_punctuation(char: Char) -> Bool {
  "¿¡@/,;:\u{37e}".chars.has(char)
    or stops.is_stop(char)
    or unicode.category(char) is :currency_symbol
}

fn every_mark() -> List<Text> {
  var marks = List<Text>()
  for category in ["P", "S", "Cf"] {
    ranges = unicode.category_ranges(category) else panic("Unicode has this category")
    for range in ranges.chunks(2) {
      for code in range[0]..=range[1] {
        char = Char.of(u32(code)) else panic("a mark is a character")
        if not is_own_punctuation(char) { marks.push("{char}") }
      }
    }
  }

  marks
}

test "a reordered line has no new sentence, whichever of Unicode's marks touches its ends" {
  (first, second) = each(("Open it.", "Tap it?"), ("開く。", "保存する。"))
  for mark in every_mark() + [">>", ">-", "❤️", "👍🏽", "|\u{200f}**"] {
    expect distinct("{mark}{first} {second}{mark}\n{mark}{second} {first}{mark}").size == 2
  }
}

test "nor has a table's row, or lines that end in hard breaks, even with figures or no stops" {
  (first, second) = each(("Open it.", "5 tries remain."), ("-5 is cold", "Tap it"))
  for (open, close) in [("|", "|"), ("| ", " |"), ("", `\`), ("\u{200f}", "\u{200f}")] {
    expect distinct("{open}{first}{close}\n{second}\n{open}{second}{close}\n{first}").size == 2
  }
}

test "a sign before a digit, and a sentence's own punctuation, are part of its core" {
  for sign in ["<", ">", "<=", "≥", "±", "-", "−", "+", "#", "$", "-$", "€ ", ".", "▼", "№"] {
    expect core("|**{sign}5 is it.**|") == "{sign}5 is it."
  }

  for text in ["¿Qué pasa?", ".NET is old.", "$HOME is set.", "@ann knows.", "/bin has it."] {
    expect core(">{text}") == text
  }
}

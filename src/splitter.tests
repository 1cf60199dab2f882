import random
import tasks
import ./sentences { distinct }

test "a sentence ends at a stop or a line break" {
  expect split("Sign in\r\n\nOpen the app. Stuck? Call us!")
    == ["Sign in", "Open the app.", "Stuck?", "Call us!"]
  expect split(`Tap "Done." (It saves.) **Wait.** Go`)
    == [`Tap "Done."`, "(It saves.)", "**Wait.**", "Go"]
  expect split("開く。「保存しますか？」はい") == ["開く。", "「保存しますか？」", "はい"]
}

test "a number, an address or an abbreviation doesn't end a sentence" {
  text = each("Get 2.5 from example.com now.", "Pick one (e.g. Visa) vs. cash.", "Ask Dr. Lee.")
  expect split(text) == [text]
}

test "a picture, or a stop in an address or a number, doesn't end a sentence" {
  text = each(
    "Tap ![](icon.png) to save.",
    "まず![印](icon.png)を押す。",
    "See [this](https://example.com/?q=a.b) or example.com/a?b=1 now.",
    "Use [e.g.](#list) one.",
    `Use [e.g.](#list "The list") one.`,
    "Tap![icon](a.png) or ![icon] or ![icon][save] to save.",
    "Yahoo!ショッピングで「?」を押す。",
    "約１．５倍です。",
  )

  expect split(text) == [text]
}

test "a sentence ends whatever follows it" {
  expect split("Wait 20 ms. iPhones restart. 5 tries remain.")
    == ["Wait 20 ms.", "iPhones restart.", "5 tries remain."]
}

test "bullets, step numbers and lines with no words are left out" {
  expect split("# Help\n---\n1. Open it.\n 2) Tap it. 🎉\n- Close it\n")
    == ["Help", "Open it.", "Tap it.", "Close it"]
  expect split(each("", " \n", "...")).is_empty()
}

test "a number with nothing after it isn't a step number" {
  expect split("It ends on January\n12.") == ["It ends on January", "12."]
}

test "steps may share a line, in any order" {
  expect split("2. Tap Go. 1. Pay by Jan. 15. 3. Wait.")
    == ["Tap Go.", "Pay by Jan.", "15.", "Wait."]
}

test "a step may be numbered in any usual way" {
  number =
    each("a)", "B.", "(c)", "б)", "(3)", "[3]", "**4.**", "1.2", "1.2.", "10.4.1", "iv)", "XII.")
  expect split("{number} Open the door.") == ["Open the door."]
}

test "an amount or a short word isn't a step number" {
  text = each(
    "2.5 GB/s is the limit.",
    "2.5 GBまで。",
    "1.5 hours remain.",
    "2.5 % is the fee.",
    "1.2.3 fixes it.",
    "192.168.1.1 Opens it.",
    "404 Not Found",
    "A dialog opens.",
    "(Optional) Tap Go.",
    "Mix.",
    "Xi.",
    "語.",
    "See step a) or (3).",
    "Step 3 is optional.",
    "Step 3:",
    "2.x is old.",
    "4.NET is old.",
    "2.5倍になる。",
    "1、2の順に押す。",
    "②を押す。",
    "（1）の手順に戻る。",
  )

  expect split(text) == [text]
}

test "every kind of line break ends a sentence" {
  line_break = each("\n", "\r\n", "\r", "\u{b}", "\u{c}", "\u{85}", "\u{2028}", "\u{2029}")
  expect split("Sign in{line_break}2. Sign out") == ["Sign in", "Sign out"]
}

const pieces: List<Text> = [
  "Go", "iOS", "e.g.", "etc.", "1.", "2", "-", "é", "語", ".", "?", "。", ")", "\"", "»", " ", " ",
  "\n",
]

test "sentences stay the same in any order" (choices: List<u8>, seed: u64) {
  var sentences = split(choices.map(choice => pieces[Int(choice) % pieces.size]).join(""))
  expect sentences.all(text => not words.of(text).is_empty())

  var rng = random.new(seed)
  rng.shuffle(edit sentences)
  expect split(sentences.join("\n")) == sentences

  // A heading has no stop, so it needs its line. The others can share one.
  stopped = sentences.filter(text => unicode.words(text).any(token => stops.ends_sentence(token)))
  shared = split(stopped.join(" "))
  expect shared.all(text => stopped.has(text))

  // A lone "15." that's moved to the start of a line numbers the next sentence, which is free too.
  expect shared.filter(text => not is_lone_number(text))
    == stopped.filter(text => not is_lone_number(text))
}

fn is_lone_number(text: Str) -> Bool { text.bytes.all(byte => byte.is_digit() or byte == '.') }

// The next test writes an article from sentences that it knows, so that it sees what the splitter
// misses.
table Start | text: Str {
  verb      | "Open"
  article   | "A"
  brand     | "iPhones"
  count     | "5 tries"
  amount    | "2.5 GB"
  aside     | "(Optional)"
  title     | "Dr. Lee"
  japanese  | "設定"
}

table Middle | text: Str {
  plain      | "door"
  example    | "e.g. this"
  reference  | "a) or 1.2"
  address    | "example.com"
  accented   | "café"
}

// A sentence with no stop needs the rest of its line.
table End   | text: Str {
  period    | " now."
  question  | " now?"
  quotation | " \"now.\""
  japanese  | "開く。"
  no_stop   | " now"
}

table Break  | text: Str {
  space      | " "
  lf         | "\n"
  crlf       | "\r\n"
  cr         | "\r"
  blank_line | " \n\n\t"
  separator  | "\u{2028}"
}

type Numbering = plain | bullet | dotted | bracketed | lettered | capital | roman | outline

fn Numbering.of_step(self, at: Size) -> Text {
  letter = Char(u8(Int('a') + at))
  match self {
    :plain => ""
    :bullet => "• "
    :dotted => "{at + 1}. "
    :bracketed => "({at + 1}) "
    :lettered => "{letter}) "
    :capital => "{letter}. ".upper_ascii()
    :roman => "{["i", "ii", "iii", "iv", "v", "vi"][at]}. "
    :outline => "1.{at + 1} "
  }
}

data Step { start: Start, middle: List<Middle>, end: End, then: Break }
type Steps = List<Step> where it.size <= 6

fn Step.text(self) -> Text {
  "{@start.text}{@middle.map(it => " {it.text}").join("")}{@end.text}"
}

fn article_of(steps: [Step], numbering: Numbering) -> Text {
  var article = ""
  for at, step in steps {
    then: Break = if step.end is :no_stop and step.then is :space { :lf } else { step.then }
    article.add("{numbering.of_step(at)}{step.text()}{then.text}")
  }

  article
}

test "an article has the sentences it was written from, however they're ordered and numbered" (
  steps: Steps,
  seed: u64,
) {
  var moved = copy steps, rng = random.new(seed)
  rng.shuffle(edit moved)
  for numbering in Numbering.all {
    expect split(article_of(moved, numbering)) == moved.map(step => step.text())
  }
}

// What may come right after a stop, and still be part of its sentence.
table Trailer   | text: Str {
  nothing       | ""
  emphasis      | "**"
  struck        | "~~"
  bracket       | "】"
  quotation     | "”"
  link          | "](https://example.com/a_(b)?c=1)"
  footnote      | "[^1]"
  citation      | "[12]"
  superscript   | "¹"
  tag           | "</b>"
  right_to_left | "\u{200f}"
}

type Trailers = List<Trailer> where it.size <= 3

test "every stop that Unicode lists ends a sentence, whatever trails it" (trailers: Trailers) {
  trailing = trailers.map(trailer => "{trailer.text}").join("")
  ranges = unicode.property_ranges("Sentence_Terminal") else panic("Unicode lists its stops")
  for range in ranges.chunks(2) {
    for code in range[0]..=range[1] {
      stop = Char.of(u32(code)) else panic("a stop is a character")
      expect split("Open it{stop}{trailing} Tap it") == ["Open it{stop}{trailing}", "Tap it"]
    }
  }
}

test "in Chinese and Japanese, no space need follow a stop or its trailers" (trailers: Trailers) {
  trailing = trailers.map(trailer => "{trailer.text}").join("")
  for stop in ["。", "｡", "．", "！", "？", "!", "?", "！？"] {
    expect split("開く{stop}{trailing}保存") == ["開く{stop}{trailing}", "保存"]
  }
}

// The rest of what may close a sentence, from the parts that Markdown and HTML allow.
table Address | text: Str {
  path        | "/billing"
  query       | "/find?tag[]=pay&at[0]=1"
  nested      | "https://example.com/a_(b)"
  angled      | "</my guide>"
}

table Title | text: Str {
  untitled  | ""
  double    | ` "Billing (EU) [new]"`
  unpaired  | ` "Step 1) Pay"`
  single    | " 'Our guide'"
  round     | " (Billing)"
}

table Label | text: Str {
  letter    | "a"
  numbers   | "1,2"
  range     | "1–3, 5"
  phrase    | "citation needed"
}

type Note =
  | link(Address, Title)
  | reference(Label)
  | footnote(Label)
  | linked(Label)
  | raised(Label)
  | dagger
  | escaped
  | trailer(Trailer)

fn Note.text(self) -> Text {
  match self {
    :link(address, title) => "]({address.text}{title.text})"
    :reference(label) => "][{label.text}]"
    :footnote(label) => "[{label.text}]"
    :linked(label) => "[[{label.text}]](#notes)"
    :raised(label) => `<sup class="note">` + "{label.text}</sup>"
    :dagger => "†"
    :escaped => `\*`
    :trailer(trailer) => trailer.text
  }
}

type Notes = List<Note> where it.size <= 3

table Gap    | text: Str {
  space      | " "
  html_break | "<br>"
  closed     | "<BR />"
  entity     | "&nbsp; "
  numbered   | "&#160;<br/>"
  padded     | " <br> "
  cell       | "|"
}

test "a sentence ends at its stop, whatever closes it and however it's spaced from the next" (
  notes: Notes,
  gap: Gap,
) {
  closing = notes.map(note => note.text()).join("")
  for stop in [".", "?", "…", "।"] {
    (first, second) = ("Open it{stop}{closing}", "Tap it.")
    expect split("{first}{gap.text}{second}").map(text => words.of(text))
      == [words.of(first), words.of(second)]
    expect distinct("{first}{gap.text}{second}\n{second}{gap.text}{first}").size == 2
  }
}

test "in Chinese and Japanese, a link or a footnote isn't part of the next sentence" (
  address: Address,
  title: Title,
) {
  link = Note.link(address, title).text()
  for closing in ["", link, "][guide]", "[1,2]", "<sup>1</sup>"] {
    for gap in ["", "<br>", "&nbsp;"] {
      for first in ["開く。", "エラー!", "ｴﾗｰ?", "どうぞ〜!", "「保存」?"] {
        expect split("{first}{closing}{gap}保存する。").last() == "保存する。"
      }
    }
  }
}

test "in Chinese and Japanese, a word in square brackets starts the next sentence" {
  second = each("[保存]を押す。", "[OK] を押す。", "[2段階認証]を押す。")
  expect split("開く。{second}") == ["開く。", second]
}

test "HTML's spaces count as spaces after a stop or before a sentence, and nowhere else" {
  expect split("<br>Ask Dr.&nbsp;Lee.<br>- Sign<br>in") == ["Ask Dr. Lee.", "Sign<br>in"]
}

test "the largest text is soon split, though it's full of notes that don't end" {
  piece =
    each(".[", ".[.]", ".[[]", ".](", `.](a "`, ".](a[", ".<sup", "。[", "![", ".<br>", "<br>1) ")
  text = "a{piece.repeat(100_000 / piece.size)}a"
  _ = tasks.isolated(limits: tasks.Limits { cpu: :total(1s) }, () => split(text).size)
}

test "an emoji right after a stop doesn't hide it" {
  emoji = each("🎉", "👍🏽", "❤️", "👩‍💻", "🇫🇷")
  expect split("**Done!{emoji}** Tap it") == ["**Done!{emoji}**", "Tap it"]
}

// Figures that look like step numbers or bullets, as they turn up in help articles.
type Fact = date | reference | year | phone | currency | limit | time | priced | alone | cell

fn Fact.text(self, n: Int) -> Text {
  match self {
    :date => "It ends Jan. {n}."
    :reference => "See ver. 2.{n}."
    :year => "{2000 + n}. That's the year."
    :phone => "({800 + n}) 555-0199 is our line."
    :currency => "{["€", "$", "£", "₹"][n % 4]} {n} is the fee."
    :limit => "{["<", "≤", "≥", "±"][n % 4]} {n} GB is free."
    :time => "9.{n.zero_pad(2)} {["AM", "PM"][n % 2]} is when we open."
    :priced => "{n}.99 {["CHF", "CAD", "AUD", "JPY"][n % 4]} is the fee."
    :alone => "{n}.99"
    :cell => "{n}.99 | Basic plan."
  }
}

type Day = Int where 1 <= it <= 31

test "nothing but its marker is lost from a line, wherever it has a figure" (n: Day, other: Day) {
  for fact in Fact.all {
    for before in ["", "Read this. "] {
      for after in ["", " Then go on.", " Renew by Feb. {other}."] {
        if fact is :alone and after != "" { continue }
        text = "{before}{fact.text(n)}{after}"
        for marker in ["", "- ", "| ", "(b) ", "40. "] {
          expect split("{marker}{text}").join(" ") == text
        }
      }
    }
  }
}

// A step number is any of these digits in any of these frames, with or without a space after it.
table Digits | one: Char {
  ascii      | '1'
  wide       | '１'
}

table Frame  | open: Str | close: Str {
  dot        | ""        | "."
  wide_dot   | ""        | "．"
  comma      | ""        | "、"
  half       | ""        | ")"
  wide_half  | ""        | "）"
  round      | "("       | ")"
  wide_round | "（"      | "）"
}

type StepNumber = Int where 1 <= it <= 9

fn nth(first: Char, n: StepNumber) -> Char {
  Char.of(u32(Int(first) + n - 1)) else panic("digits are characters")
}

test "a step is the same sentence, however its number is written" (n: StepNumber) {
  framed = Frame.all.flat_map(frame => {
    Digits.all.map(digits => "{frame.open}{nth(digits.one, n)}{frame.close}")
  })

  numbers = framed + ["{nth('①', n)}", "{nth('❶', n)}", "{n}\u{fe0f}\u{20e3}"]
  labels: List<Text> = ["Step {n}: ", "**Step {n}:** ", "**STEP {n}**: ", "## Step {n}: "]
  for marker in numbers + numbers.map(number => "{number} ") + labels {
    for step in ["Open the door.", "設定を開く。", "「保存」を押す。", "打开设置。"] {
      expect split("{marker}{step}") == [step]
    }
  }
}

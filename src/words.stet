// Finds the words that are counted and compared.
import unicode

// Returns the runs of letters and digits, without their case or the punctuation inside them.
pub fn of(text: Str) -> List<Text> {
  // A soft hyphen or a word joiner only says where a line may break.
  graphemes = unicode.graphemes(text).filter(grapheme => grapheme is not "\u{ad}" | "\u{2060}")
  var found = List<Text>(), word = ""
  for at, grapheme in graphemes {
    kind = kind_of(grapheme)
    if kind is :letter or kind is :digit {
      word.add(grapheme)
      continue
    }

    if not word.is_empty() and graphemes.get(at + 1) is some(next) and joins(grapheme, next) {
      if is_point(graphemes, at) { word.push('.') }
      continue
    }

    if not word.is_empty() { found.push(folded(replace(edit word, ""))) }
    if kind is :whole_word { found.push(grapheme) }
  }

  if not word.is_empty() { found.push(folded(word)) }
  found
}

// Whether it's between digits, and doesn't mark thousands. "1.5" is "1,5", but isn't "15".
fn is_point(graphemes: [Str], at: Size) -> Bool {
  after = graphemes[at + 1..].first_items(4)
  digits = after.find_where(grapheme => kind_of(grapheme) is not :digit) else after.size
  kind_of(graphemes[at - 1]) is :digit and digits != 0 and digits != 3
}

// Turkish pairs "i" with "İ" and "ı" with "I", so all four count as one letter. "ʼ" is an
// apostrophe that Unicode lists as a letter.
fn folded(word: Str) -> Text {
  if word.is_ascii() { return word.lower_ascii() }
  caseless = unicode.fold_full(unicode.nfd(word))
  unicode.nfc(caseless.replace("ı", "i").replace("i\u{307}", "i").replace("ʼ", ""))
}

type Kind = letter | digit | whole_word | other

// These put no spaces between words, so without a dictionary each character has to count as one.
const unspaced_scripts: List<unicode.Script> = [
  :han,
  :hiragana,
  :katakana,
  :thai,
  :lao,
  :khmer,
  :myanmar,
]

pub fn is_unspaced(char: Char) -> Bool { unspaced_scripts.has(unicode.script(char)) }

pub fn is_in_word(char: Char) -> Bool { is_digit(char) or unicode.is_letter(char) }

pub fn is_digit(char: Char) -> Bool { unicode.category(char).label.starts_with("N") }

fn kind_of(grapheme: Str) -> Kind {
  (base, _) = grapheme.decode_char(0) else return :other
  if is_digit(base) { return :digit }
  if not unicode.is_letter(base) { return :other }
  if is_unspaced(base) { :whole_word } else { :letter }
}

// Whether punctuation is inside a word, as in "can't", "example.com" or "1,000".
fn joins(punctuation: Str, next: Str) -> Bool {
  match kind_of(next) {
    :letter => is_apostrophe(punctuation) or punctuation is "." | "_"
    :digit => is_apostrophe(punctuation) or punctuation is "." | "_" | ","
    :whole_word | :other => false
  }
}

fn is_apostrophe(grapheme: Str) -> Bool { grapheme is "'" | "’" | "‘" | "´" | "′" | "＇" }

test "words have no case, and no punctuation but a figure's point" {
  expect of("Can't pay $3.50 — Retry!") == ["cant", "pay", "3.50", "retry"]
  expect of("'E-mail' 1,000 to example.com,now.")
    == ["e", "mail", "1000", "to", "examplecom", "now"]
  expect of("... 🎉").is_empty()
}

test "other scripts have words too" {
  expect of("iOSを開く。") == ["ios", "を", "開", "く"]
  expect of("ऐप खोलें। Открой") == ["ऐप", "खोलें", "открой"]
}

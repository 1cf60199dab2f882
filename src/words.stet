// Finds the words that are counted and compared.
import unicode

// Returns the runs of letters and digits, with their case folded.
pub fn of(text: Str) -> List<Text> {
  graphemes = unicode.graphemes(text).list()
  var found = List<Text>(), word = ""
  for at, grapheme in graphemes {
    kind = kind_of(grapheme)
    is_joiner =
      not word.is_empty() and graphemes.get(at + 1) is some(next) and joins(grapheme, next)
    if kind is :letter or kind is :digit or is_joiner {
      word.add(grapheme)
      continue
    }

    if not word.is_empty() { found.push(replace(edit word, "")) }
    if kind is :whole_word { found.push(grapheme) }
  }

  if not word.is_empty() { found.push(word) }
  found.map(each => unicode.fold_simple(each))
}

type Kind = letter | digit | whole_word | other

// These put no spaces between words, so without a dictionary each character has to count as one.
const unspaced_scripts: List<unicode.Script> = [
  :han,
  :hiragana,
  :katakana,
  :thai,
  :lao,
  :khmer,
  :myanmar,
]

pub fn is_unspaced(char: Char) -> Bool { unspaced_scripts.has(unicode.script(char)) }

pub fn is_in_word(char: Char) -> Bool { is_digit(char) or unicode.is_letter(char) }

pub fn is_digit(char: Char) -> Bool { unicode.category(char).label.starts_with("N") }

fn kind_of(grapheme: Str) -> Kind {
  (base, _) = grapheme.decode_char(0) else return :other
  if is_digit(base) { return :digit }
  if not unicode.is_letter(base) { return :other }
  if is_unspaced(base) { :whole_word } else { :letter }
}

// Whether punctuation is inside a word, as in "can't", "example.com" or "1,000".
fn joins(punctuation: Str, next: Str) -> Bool {
  match kind_of(next) {
    :letter => punctuation is "'" | "’" | "." | "_"
    :digit => punctuation is "'" | "’" | "." | "_" | ","
    :whole_word | :other => false
  }
}

test "words have no case, and only the punctuation that's inside them" {
  expect of("Can't pay $3.50 — Retry!") == ["can't", "pay", "3.50", "retry"]
  expect of("'E-mail' 1,000 to example.com,now.")
    == ["e", "mail", "1,000", "to", "example.com", "now"]
  expect of("... 🎉").is_empty()
}

test "other scripts have words too" {
  expect of("iOSを開く。") == ["ios", "を", "開", "く"]
  expect of("ऐप खोलें। Открой") == ["ऐप", "खोलें", "открой"]
}

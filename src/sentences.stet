// Splits an article into sentences.
//
// Where a sentence ends depends only on its own text, so it's the same sentence wherever it's
// moved. Unicode's rules look at what follows, and would join "Tap Go." to "iPhones restart."
import sha256
import unicode
import ./markers
import ./stops
import ./words

// An exact match compares the `core` of `text`, and `words` are what's counted and what a near
// match compares. `occurrences` is how often the article has it.
pub data Sentence { text: Text, words: List<Text>, occurrences: Int = 1 }

pub fn Sentence.of(text: Str, occurrences: Int) -> Sentence {
  Sentence { text, words: words.of(text), occurrences }
}

const line_breaks = "\n\r\u{b}\u{c}\u{85}\u{2028}\u{2029}"

// Returns each different sentence once, in the order that they first appear.
pub fn distinct(article: Str) -> List<Sentence> {
  claim result.all_distinct(sentence => core(sentence.text))

  var found = Map<Text, Sentence>()
  for done, text in split(article) {
    invariant every key, sentence in found {
      core(sentence.text) == key and sentence.occurrences <= done
    }

    key = core(text)
    if edit found.get(key) is some(first) {
      first.occurrences += 1
    } else {
      found[key] = Sentence { text, words: words.of(text) }
    }
  }

  found.values()
}

// Keeps the first of any sentences that match exactly, and counts the others as its repeats.
pub fn without_repeats(sentences: [Sentence]) -> List<Sentence> {
  claim result.all_distinct(sentence => core(sentence.text))

  var found = Map<Text, Sentence>()
  for sentence in sentences {
    invariant every key, kept in found { core(kept.text) == key }

    key = core(sentence.text)
    if edit found.get(key) is some(first) {
      first.occurrences += sentence.occurrences
    } else {
      found[key] = sentence
    }
  }

  found.values()
}

// Two texts have the same fingerprint if they have the same sentences, in any order and however
// often.
pub type Fingerprint = [u8; 32]

pub fn fingerprint(texts: [Text]) -> Fingerprint {
  sha256.sha256(Set.of(texts.map(text => core(text))).keys().sorted().join("\n"))
}

// Two texts have the same wording if they differ only in white space or in how accents are encoded.
pub type Wording = distinct [u8; 32]

pub fn wording(article: Str) -> Wording {
  Wording(sha256.sha256(unicode.nfc(unicode.words(article).join(""))))
}

// A sentence without the marks before its first word and after its stop, such as quotes, emphasis
// or a bullet. Those may belong to its neighbor, its line or a whole passage, and so change when
// it's moved. Before a digit, most marks may be a sign, so they stay.
pub fn core(text: Str) -> Text {
  claim never panics
  claim terminates

  (_, from_word) = unicode.split_prefix_where(text, char => not words.is_in_word(char))
  is_figure = not unicode.split_prefix_where(from_word, words.is_digit).0.is_empty()
  (_, opened) = unicode.split_prefix_where(text, char => {
    if is_figure { stops.is_wrapper(char) or is_layout(char) } else { is_mark(char) }
  })

  (closed, _) = unicode.split_suffix_where(opened, is_mark)
  (_, stop) = unicode.split_suffix_where(closed, stops.is_stop)
  if stop.is_empty() { unicode.split_suffix_where(opened, is_layout).0 } else { closed }
}

// The others are a sentence's own, as in ".NET", "$HOME", "¿Qué?", "@ann", "/bin" or "the U.S.,".
fn is_mark(char: Char) -> Bool {
  not (words.is_in_word(char)
    or stops.is_stop(char)
    or unicode.category(char) is :currency_symbol
    or char is '¿' | '¡' | '@' | '/' | ',' | ';' | ':')
}

// A table's edge, a hard line break, or what can't be seen.
fn is_layout(char: Char) -> Bool {
  char is '|' | '\\' | ' ' or unicode.category(char) is :format
}

// Returns the sentences in one Unicode form, with single spaces between their words.
pub fn split(article: Str) -> List<Text> {
  // None starts with "<br>" or "&nbsp;", which it would lose if it were moved after a stop.
  pieces_of(unicode.nfc(article.replace("\u{feff}", ""))).flat_map(piece => {
    bare = stops.after_html_spaces(piece)
    if bare.size == piece.size { [piece] } else { pieces_of(bare) }
  })
}

fn pieces_of(plain: Str) -> List<Text> {
  var found = List<Text>()
  broken = stops.with_breaks_after_notes(stops.with_breaks_after_unspaced(plain))
  for text in unicode.split_where(broken, char => line_breaks.chars.has(char)) {
    line = markers.Line(text)
    var tokens = List<Text>()
    for at, whole in line.tokens {
      token: Text = if tokens.is_empty() { line.unmarked(at) } else { whole }
      if token.is_empty() { continue }
      tokens.push(token)
      if stops.ends_sentence(token) {
        found.push(tokens.join(" "))
        tokens.clear()
      }
    }

    if not tokens.is_empty() { found.push(tokens.join(" ")) }
  }

  found
}

// An article's different sentences, and what's compared to tell whether two sentences, or two
// texts, are the same.
import sha256
import unicode
import ./splitter
import ./stops
import ./words

// An exact match compares the `core` of `text`, and `words` are what's counted and what a near
// match compares. `occurrences` is how often the article has it.
pub data Sentence { text: Text, words: List<Text>, occurrences: Int = 1 }

pub fn Sentence.of(text: Str, occurrences: Int) -> Sentence {
  Sentence { text, words: words.of(text), occurrences }
}

// Returns each different sentence once, in the order that they first appear.
pub fn distinct(article: Str) -> List<Sentence> {
  claim result.all_distinct(sentence => core(sentence.text))

  var tally = Tally {}
  for done, text in splitter.split(article) {
    // The upgrades of paid sentences mustn't panic, so this shows that no count can overflow.
    invariant every _, sentence in tally.by_core { sentence.occurrences <= done }

    tally.add(text, 1, () => words.of(text))
  }

  tally.by_core.values()
}

// Does the same for sentences that have already been split.
pub fn without_repeats(sentences: [Sentence]) -> List<Sentence> {
  claim result.all_distinct(sentence => core(sentence.text))

  var tally = Tally {}
  for it in sentences { tally.add(it.text, it.occurrences, () => it.words) }
  tally.by_core.values()
}

// Keeps the first of any sentences that match exactly, and counts the others as its repeats.
type Tally { by_core: Map<Text, Sentence> = Map() }
  claim every key, sentence in @by_core { core(sentence.text) == key }

// Finding words is slow, so that isn't done for a repeat.
fn Tally.add(edit self, text: Str, occurrences: Int, find_words: fn() -> List<Text>) {
  key = core(text)
  if edit @by_core.get(key) is some(first) {
    first.occurrences += occurrences
  } else {
    @by_core[key] = Sentence { text, words: find_words(), occurrences }
  }
}

// Two texts have the same fingerprint if they have the same sentences, in any order and however
// often.
pub type Fingerprint = [u8; 32]

pub fn fingerprint(texts: [Text]) -> Fingerprint {
  sha256.sha256(Set.of(texts.map(text => core(text))).keys().sorted().join("\n"))
}

// Two texts have the same wording if they differ only in white space or in how accents are encoded.
pub type Wording = distinct [u8; 32]

pub fn wording(article: Str) -> Wording {
  Wording(sha256.sha256(unicode.nfc(unicode.words(article).join(""))))
}

// A sentence without the marks before its first word and after its stop, such as quotes, emphasis
// or a bullet. Those may belong to its neighbor, its line or a whole passage, and so change when
// it's moved. Before a digit, most marks may be a sign, so they stay.
pub fn core(text: Str) -> Text {
  claim never panics
  claim terminates

  (_, from_word) = unicode.split_prefix_where(text, char => not words.is_in_word(char))
  is_figure = not unicode.split_prefix_where(from_word, words.is_digit).0.is_empty()
  (_, opened) = unicode.split_prefix_where(text, char => {
    if is_figure { stops.is_wrapper(char) or is_layout(char) } else { is_mark(char) }
  })

  (closed, _) = unicode.split_suffix_where(opened, is_mark)
  (_, stop) = unicode.split_suffix_where(closed, stops.is_stop)
  if stop.is_empty() { unicode.split_suffix_where(opened, is_layout).0 } else { closed }
}

// The others are a sentence's own, as in ".NET", "$HOME", "¿Qué?", "@ann", "/bin" or "the U.S.,".
fn is_mark(char: Char) -> Bool {
  not (words.is_in_word(char)
    or stops.is_stop(char)
    or unicode.category(char) is :currency_symbol
    or char is '¿' | '¡' | '@' | '/' | ',' | ';' | ':')
}

// A table's edge, a hard line break, or what can't be seen.
fn is_layout(char: Char) -> Bool {
  char is '|' | '\\' | ' ' or unicode.category(char) is :format
}

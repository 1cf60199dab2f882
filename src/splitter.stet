// Splits an article into sentences.
//
// Where a sentence ends depends only on its own text, so it's the same sentence wherever it's
// moved. Unicode's rules look at what follows, and would join "Tap Go." to "iPhones restart."
//
// A sentence ends at a line break, or at a token such as `now."`, which is the text between two
// spaces. Some endings can't be seen in one token, so `sentences_in` takes three steps:
// 1. `break_after_unspaced_stops` adds a line break where a Chinese or Japanese sentence ends.
// 2. `break_after_notes` adds one where a link or a footnote comes between a stop and its space.
// 3. `add_sentences` reads each line's tokens, and leaves out bullets and step numbers.
//
// stops.stet says what ends a sentence, markup.stet reads links and footnotes, and markers.stet
// finds bullets and step numbers.
import unicode
import ./markers
import ./markup
import ./stops
import ./words

// Returns the sentences in one Unicode form, with single spaces between their words.
pub fn split(article: Str) -> List<Text> {
  sentences_in(unicode.nfc(article.replace("\u{feff}", ""))).flat_map(without_leading_spaces)
}

// A sentence would lose a "<br>" or an "&nbsp;" at its start if it were moved after a stop, so it
// loses that anywhere. The rest is read again, since it may start with a bullet, as in "<br>- Go".
fn without_leading_spaces(sentence: Text) -> List<Text> {
  rest = markup.skip_spaces(sentence)
  if rest.size == sentence.size { [sentence] } else { sentences_in(rest) }
}

fn sentences_in(text: Str) -> List<Text> {
  var found = List<Text>()
  broken = break_after_notes(break_after_unspaced_stops(text))
  for line in unicode.split_where(broken, is_line_break) {
    add_sentences(edit found, markers.Line(line))
  }

  found
}

fn is_line_break(char: Char) -> Bool {
  char is '\n' | '\r' | '\u{b}' | '\u{c}' | '\u{85}' | '\u{2028}' | '\u{2029}'
}

// Ends the line after each Chinese or Japanese sentence.
fn break_after_unspaced_stops(text: Str) -> Text {
  var broken = "", rest = text
  while not rest.is_empty() {
    (before, from_stop) = unicode.split_prefix_where(rest, char => {
      not (stops.is_wide_stop(char) or stops.is_shared_stop(char))
    })

    rest = stops.skip_unspaced_ending(from_stop, markup.after_plain)
    ending = up_to(from_stop, rest)
    broken.add(before)
    broken.add(ending)
    if not needs_no_space(before, ending, rest) { continue }

    // Any notes get a line of their own. Earlier releases billed the sentence without them, and it
    // wouldn't match if they were added.
    after_notes = stops.skip_unspaced_ending(from_stop, markup.after_unambiguous)
    broken.add("\n{up_to(rest, after_notes)}\n")
    rest = markup.skip_spaces(after_notes)
  }

  broken
}

// Whether a stop and its trailers end a sentence, even if no space follows them.
fn needs_no_space(before: Str, ending: Str, after: Str) -> Bool {
  if ending.chars.any(stops.is_wide_stop) { return true }
  follows_word = ends_in_unspaced_script(before)
  is_picture = ending == "!" and markup.is_picture(after, follows_word, markup.after_unambiguous)
  follows_word and not is_picture
}

// Unicode gives no script to brackets, or to the marks that lengthen or voice a Japanese syllable.
fn ends_in_unspaced_script(text: Str) -> Bool {
  (bare, _) = unicode.split_suffix_where(text, char => {
    char is 'ー' | 'ｰ' | 'ﾞ' | 'ﾟ' | '〜' | '～' or unicode.category(char) is :close_punctuation
  })

  not unicode.split_suffix_where(bare, words.is_unspaced).1.is_empty()
}

// Ends the line after each sentence that closes with a note. After any other stop, it puts a plain
// space in place of HTML's, or before a table's "|", so that the token ends there.
fn break_after_notes(text: Str) -> Text {
  var broken = "", rest = text
  while not rest.is_empty() {
    (before, from_stop) = unicode.split_prefix_where(rest, char => not stops.is_stop(char))
    (stop, trailing) = unicode.split_prefix_where(from_stop, stops.is_stop)
    broken.add(before)
    broken.add(stop)

    after_plain = stops.skip_spaced_trailers(trailing, markup.after_plain)
    is_picture =
      stop.ends_with("!") and markup.is_picture(trailing, ends_in_word(before), markup.after_any)
    after_notes = if is_picture {
      after_plain
    } else {
      stops.skip_spaced_trailers(trailing, markup.after_any)
    }

    rest = markup.skip_spaces(after_notes)
    is_spaced = rest.size < after_notes.size or starts_with_gap(rest)

    // A note after an abbreviation ends nothing.
    has_note = after_notes.size < after_plain.size
    is_end = has_note and is_spaced and stops.ends_sentence(last_token(broken))
    broken.add(up_to(trailing, after_notes))
    if is_spaced {
      broken.push(if is_end { '\n' } else { ' ' })
    }
  }

  broken
}

// Whether it starts with white space or a table's edge.
fn starts_with_gap(text: Str) -> Bool {
  text.decode_char(0) is some((first, _)) and (first.is_space() or first == '|')
}

fn ends_in_word(text: Str) -> Bool {
  not unicode.split_suffix_where(text, words.is_in_word).1.is_empty()
}

fn last_token(text: Str) -> Str {
  unicode.split_suffix_where(text, char => not char.is_space()).1
}

// The part of a text that comes before `rest`, which is its end.
fn up_to(text: Str, rest: Str) -> Str { text.first_bytes(text.size - rest.size) }

fn add_sentences(edit found: List<Text>, line: markers.Line) {
  var tokens = List<Text>()
  for at, whole in line.tokens {
    token: Text = if tokens.is_empty() { line.unmarked(at) } else { whole }
    if token.is_empty() { continue }
    tokens.push(token)
    if stops.ends_sentence(token) {
      found.push(tokens.join(" "))
      tokens.clear()
    }
  }

  if not tokens.is_empty() { found.push(tokens.join(" ")) }
}

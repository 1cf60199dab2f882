// Where a sentence ends: at a stop, along with whatever trails that, such as a quote or a footnote.
import unicode
import ./notes
import ./words

// The first and last code point of each range, in ascending order.
const stop_ranges: List<Int> =
  unicode.property_ranges("Sentence_Terminal") else panic("Unicode lists its stops")

pub fn is_stop(char: Char) -> Bool {
  at = stop_ranges.partition_point(code => code < Int(char))
  at % 2 == 1 or stop_ranges.get(at) == Int(char) or char == '…'
}

// Only those that can't end a sentence belong here, which rules out "etc." and "U.S."
const abbreviations: List<Text> = [
  "e.g.", "E.g.", "i.e.", "I.e.", "vs.", "cf.", "approx.", "Mr.", "Mrs.", "Ms.", "Dr.",
]

// Whether a sentence ends with this token, which has no spaces.
pub fn ends_sentence(token: Str) -> Bool {
  (_, opened) = unicode.split_prefix_where(token, is_wrapper)
  var rest = opened
  while not rest.is_empty() {
    (_, from_stop) = unicode.split_prefix_where(rest, char => not is_stop(char))
    (stop, after) = unicode.split_prefix_where(from_stop, is_stop)
    if not stop.is_empty() and after_trailers(after, is_decoration).is_empty() {
      return not abbreviations.has(opened.first_bytes(opened.size - after.size))
    }

    rest = after
  }

  false
}

// A note may have spaces, which `ends_sentence` can't see past, so this ends the line after one. It
// also puts a plain space after a stop in place of any of HTML's, or before a table's edge.
pub fn with_breaks_after_notes(text: Str) -> Text {
  var broken = "", rest = text
  while not rest.is_empty() {
    (before, from_stop) = unicode.split_prefix_where(rest, char => not is_stop(char))
    (stop, trailing) = unicode.split_prefix_where(from_stop, is_stop)
    broken.add(before)
    broken.add(stop)

    plain = after_trailers(trailing, is_decoration)
    after = if opens_picture(before, stop, trailing) {
      plain
    } else {
      after_trailers(trailing, is_decoration, :any_notes)
    }

    rest = after_html_spaces(after)
    is_spaced = rest.size < after.size
      or (rest.decode_char(0) is some((next, _)) and (next.is_space() or next == '|'))
    is_end = after.size < plain.size
      and is_spaced
      and ends_sentence(unicode.split_suffix_where(broken, char => not char.is_space()).1)
    broken.add(trailing.first_bytes(trailing.size - after.size))
    if is_spaced {
      broken.push(if is_end { '\n' } else { ' ' })
    }
  }

  broken
}

// "![a]" is a stop and a footnote only if it follows a word, and no address follows it.
fn opens_picture(before: Str, stop: Str, after: Str) -> Bool {
  if not (stop.ends_with("!") and after.starts_with("[")) { return false }
  unicode.split_suffix_where(before, words.is_in_word).1.is_empty()
    or not is_unlinked(notes.after_any(after))
}

fn is_unlinked(after_note: Str?) -> Bool { after_note is some(rest) and not rest.starts_with("](") }

const html_spaces: List<Text> = [" ", "<br>", "<br/>", "<br />", "&nbsp;", "&#160;", "&#xa0;"]

pub fn after_html_spaces(text: Str) -> Str {
  var rest = text
  loop {
    space = html_spaces.first_where(it => rest.first_bytes(it.size).equals_no_case_ascii(it))
      else return rest
    rest = rest.last_bytes(rest.size - space.size)
  }
}

// Chinese and Japanese put no space after a sentence, so this gives each a line of its own.
pub fn with_breaks_after_unspaced(text: Str) -> Text {
  var broken = "", rest = text
  while not rest.is_empty() {
    (before, from_stop) =
      unicode.split_prefix_where(rest, char => not (is_wide_stop(char) or is_shared_stop(char)))
    rest = after_trailers(from_stop, is_stop_or_closer)
    ending = from_stop.first_bytes(from_stop.size - rest.size)
    broken.add(before)
    broken.add(ending)

    is_picture = ending == "!" and rest.starts_with("[") and not is_unlinked(notes.after_sure(rest))
    if ending.chars.any(is_wide_stop) or (ends_unspaced(before) and not is_picture) {
      // A note gets a line too. Adding it to the sentence would make one that's paid for differ.
      after = after_trailers(from_stop, is_stop_or_closer, :sure_notes)
      broken.add("\n{rest.first_bytes(rest.size - after.size)}\n")
      rest = after_html_spaces(after)
    }
  }

  broken
}

// Unicode gives no script to brackets, or to the marks that lengthen or voice a Japanese syllable.
fn ends_unspaced(text: Str) -> Bool {
  (bare, _) = unicode.split_suffix_where(text, char => {
    char is 'ー' | 'ｰ' | 'ﾞ' | 'ﾟ' | '〜' | '～' or unicode.category(char) is :close_punctuation
  })

  not unicode.split_suffix_where(bare, words.is_unspaced).1.is_empty()
}

fn is_stop_or_closer(char: Char) -> Bool { is_stop(char) or is_closer(char) }

fn is_wide_stop(char: Char) -> Bool { char is '。' | '｡' | '！' | '？' }

// These are also found in addresses and numbers, so they need a space unless they follow a script
// that has none.
fn is_shared_stop(char: Char) -> Bool { char is '!' | '?' | '．' }

// Which notes count as trailers.
type Notes = no_notes | sure_notes | any_notes

// Skips any mix of markup, notes and the characters that `is_mark` accepts.
fn after_trailers(text: Str, is_mark: fn(Char) -> Bool, with_notes: Notes = :no_notes) -> Str {
  var rest = text
  loop {
    after_note = match with_notes {
      :no_notes => none
      :sure_notes => notes.after_sure(rest)
      :any_notes => notes.after_any(rest)
    }

    if (after_note else after_markup(rest)) is some(after) {
      rest = after
    } else if rest.decode_char(0) is some((char, size)) and is_mark(char) {
      rest = rest.last_bytes(rest.size - size)
    } else {
      return rest
    }
  }
}

// Skips a link's address, a footnote such as "[^fees]" or "[1]", or a closing tag.
fn after_markup(text: Str) -> Str? {
  if text.strip_prefix("](") is some(address) { return after_address(address) }
  if text.strip_prefix("[^") is some(name) { return after_name(name).strip_prefix("]") }
  if text.strip_prefix("</") is some(name) { return after_name(name).strip_prefix(">") }
  (digits, rest) = unicode.split_prefix_where(try text.strip_prefix("["), char => char.is_digit())
  if digits.is_empty() { none } else { rest.strip_prefix("]") }
}

fn after_name(text: Str) -> Str {
  unicode.split_prefix_where(text, char => {
    unicode.is_letter(char) or char.is_digit() or char is '-' | '_'
  }).1
}

// An address may have parentheses of its own.
fn after_address(text: Str) -> Str? {
  var depth = 1
  for at, byte in text.bytes {
    if byte.is_space() or byte == ']' { break }
    if byte == '(' { depth += 1 }
    if byte == ')' { depth -= 1 }
    if depth == 0 { return text.last_bytes(text.size - at - 1) }
  }

  none
}

// A quote, a bracket, emphasis or a bullet, which may go around one word or many sentences.
pub fn is_wrapper(char: Char) -> Bool {
  is_either_side(char)
    or char is '・' | '•'
    or unicode.category(char) is :open_punctuation | :close_punctuation | :initial_punctuation
      | :final_punctuation
}

fn is_either_side(char: Char) -> Bool { char is '"' | '\'' | '*' | '_' | '`' | '~' }

// These belong to a stop even where the next sentence follows with no space.
fn is_closer(char: Char) -> Bool {
  is_either_side(char)
    or char is '¹' | '²' | '³' | '⁰' | '⁴'..='⁹'
    or unicode.category(char) is :close_punctuation | :final_punctuation | :format
}

// Before a space, so do a footnote's signs, emoji and their parts, and German's closing quotes.
fn is_decoration(char: Char) -> Bool {
  is_closer(char)
    or char is '†' | '‡' | '§' | '¶' | '※' | '\\'
    or unicode.category(char) is :other_symbol | :modifier_symbol | :nonspacing_mark
      | :initial_punctuation
}

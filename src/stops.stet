// Where a sentence ends: at a stop, along with whatever trails that, such as a quote or a footnote.
import unicode
import ./words

// The first and last code point of each range, in ascending order.
const stop_ranges: List<Int> =
  unicode.property_ranges("Sentence_Terminal") else panic("Unicode lists its stops")

pub fn is_stop(char: Char) -> Bool {
  at = stop_ranges.partition_point(code => code < Int(char))
  at % 2 == 1 or stop_ranges.get(at) == Int(char) or char == '…'
}

// Only those that can't end a sentence belong here, which rules out "etc." and "U.S."
const abbreviations: List<Text> = [
  "e.g.", "E.g.", "i.e.", "I.e.", "vs.", "cf.", "approx.", "Mr.", "Mrs.", "Ms.", "Dr.",
]

// Whether a sentence ends with this token, which has no spaces.
pub fn ends_sentence(token: Str) -> Bool {
  (_, opened) = unicode.split_prefix_where(token, is_wrapper)
  var rest = opened
  while not rest.is_empty() {
    (_, from_stop) = unicode.split_prefix_where(rest, char => not is_stop(char))
    (stop, after) = unicode.split_prefix_where(from_stop, is_stop)
    if not stop.is_empty() and after_trailers(after, is_decoration).is_empty() {
      return not abbreviations.has(opened.first_bytes(opened.size - after.size))
    }

    rest = after
  }

  false
}

// Chinese and Japanese put no space after a sentence, so this gives each a line of its own.
pub fn with_breaks_after_unspaced(text: Str) -> Text {
  var broken = "", rest = text
  while not rest.is_empty() {
    (before, from_stop) =
      unicode.split_prefix_where(rest, char => not (is_wide_stop(char) or is_shared_stop(char)))
    after = after_trailers(from_stop, char => is_stop(char) or is_closer(char))
    ending = from_stop.first_bytes(from_stop.size - after.size)
    broken.add(before)
    broken.add(ending)

    (_, unspaced) = unicode.split_suffix_where(before, words.is_unspaced)
    is_picture = ending == "!" and after.starts_with("[")
    if ending.chars.any(is_wide_stop) or (not unspaced.is_empty() and not is_picture) {
      broken.push('\n')
    }

    rest = after
  }

  broken
}

fn is_wide_stop(char: Char) -> Bool { char is '。' | '｡' | '！' | '？' }

// These are also found in addresses and numbers, so they need a space unless they follow a script
// that has none.
fn is_shared_stop(char: Char) -> Bool { char is '!' | '?' | '．' }

// Skips any mix of markup and the characters that `is_mark` accepts.
fn after_trailers(text: Str, is_mark: fn(Char) -> Bool) -> Str {
  var rest = text
  loop {
    if after_markup(rest) is some(after) {
      rest = after
    } else if rest.decode_char(0) is some((char, size)) and is_mark(char) {
      rest = rest.last_bytes(rest.size - size)
    } else {
      return rest
    }
  }
}

// Skips a link's address, a footnote such as "[^fees]" or "[1]", or a closing tag.
fn after_markup(text: Str) -> Str? {
  if text.strip_prefix("](") is some(address) { return after_address(address) }
  if text.strip_prefix("[^") is some(name) { return after_name(name).strip_prefix("]") }
  if text.strip_prefix("</") is some(name) { return after_name(name).strip_prefix(">") }
  (digits, rest) = unicode.split_prefix_where(try text.strip_prefix("["), char => char.is_digit())
  if digits.is_empty() { none } else { rest.strip_prefix("]") }
}

fn after_name(text: Str) -> Str {
  unicode.split_prefix_where(text, char => {
    unicode.is_letter(char) or char.is_digit() or char is '-' | '_'
  }).1
}

// An address may have parentheses of its own.
fn after_address(text: Str) -> Str? {
  var depth = 1
  for at, byte in text.bytes {
    if byte.is_space() or byte == ']' { break }
    if byte == '(' { depth += 1 }
    if byte == ')' { depth -= 1 }
    if depth == 0 { return text.last_bytes(text.size - at - 1) }
  }

  none
}

// A quote, a bracket, emphasis or a bullet, which may go around one word or many sentences.
pub fn is_wrapper(char: Char) -> Bool {
  is_either_side(char)
    or char is '・' | '•'
    or unicode.category(char) is :open_punctuation | :close_punctuation | :initial_punctuation
      | :final_punctuation
}

fn is_either_side(char: Char) -> Bool { char is '"' | '\'' | '*' | '_' | '`' | '~' }

// These belong to a stop even where the next sentence follows with no space.
fn is_closer(char: Char) -> Bool {
  is_either_side(char)
    or char is '¹' | '²' | '³' | '⁰' | '⁴'..='⁹'
    or unicode.category(char) is :close_punctuation | :final_punctuation | :format
}

// Before a space, so do emoji and their parts, and German's closing quotes.
fn is_decoration(char: Char) -> Bool {
  is_closer(char)
    or unicode.category(char) is :other_symbol | :modifier_symbol | :nonspacing_mark
      | :initial_punctuation
}

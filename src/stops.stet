// The stops that end a sentence, and the trailers that may follow one, such as a quote or a
// footnote.
import unicode
import ./markup

// The first and last code point of each range, in ascending order.
const stop_ranges: List<Int> =
  unicode.property_ranges("Sentence_Terminal") else panic("Unicode lists its stops")

pub fn is_stop(char: Char) -> Bool {
  at = stop_ranges.partition_point(code => code < Int(char))
  at % 2 == 1 or stop_ranges.get(at) == Int(char) or char == '…'
}

// Chinese and Japanese put no space after these.
pub fn is_wide_stop(char: Char) -> Bool { char is '。' | '｡' | '！' | '？' }

// These are also found in addresses and numbers, so they need a space unless they follow a script
// that has none.
pub fn is_shared_stop(char: Char) -> Bool { char is '!' | '?' | '．' }

// Only those that can't end a sentence belong here, which rules out "etc." and "U.S."
const abbreviations: List<Text> = [
  "e.g.", "E.g.", "i.e.", "I.e.", "vs.", "cf.", "approx.", "Mr.", "Mrs.", "Ms.", "Dr.",
]

// Whether a sentence ends with this token, which has no spaces.
pub fn ends_sentence(token: Str) -> Bool {
  (_, opened) = unicode.split_prefix_where(token, is_wrapper)
  var rest = opened
  while not rest.is_empty() {
    (_, from_stop) = unicode.split_prefix_where(rest, char => not is_stop(char))
    (stop, after) = unicode.split_prefix_where(from_stop, is_stop)
    if not stop.is_empty() and skip_spaced_trailers(after, markup.after_plain).is_empty() {
      return not abbreviations.has(opened.first_bytes(opened.size - after.size))
    }

    rest = after
  }

  false
}

// Skips what belongs to a stop if a space comes next. `reader` says which markup does.
pub fn skip_spaced_trailers(text: Str, reader: fn(Str) -> Str?) -> Str {
  skip_trailers(text, reader, is_decoration)
}

// Skips stops, and what belongs to them even if the next sentence follows with no space.
pub fn skip_unspaced_ending(text: Str, reader: fn(Str) -> Str?) -> Str {
  skip_trailers(text, reader, char => is_stop(char) or is_closer(char))
}

fn skip_trailers(text: Str, reader: fn(Str) -> Str?, is_trailer: fn(Char) -> Bool) -> Str {
  var rest = text
  loop {
    if reader(rest) is some(after) {
      rest = after
    } else if rest.decode_char(0) is some((char, size)) and is_trailer(char) {
      rest = rest.last_bytes(rest.size - size)
    } else {
      return rest
    }
  }
}

// A quote, a bracket, emphasis or a bullet, which may go around one word or many sentences.
pub fn is_wrapper(char: Char) -> Bool {
  is_either_side(char)
    or char is '・' | '•'
    or unicode.category(char) is :open_punctuation | :close_punctuation | :initial_punctuation
      | :final_punctuation
}

fn is_either_side(char: Char) -> Bool { char is '"' | '\'' | '*' | '_' | '`' | '~' }

// These belong to a stop even where the next sentence follows with no space.
fn is_closer(char: Char) -> Bool {
  is_either_side(char)
    or char is '¹' | '²' | '³' | '⁰' | '⁴'..='⁹'
    or unicode.category(char) is :close_punctuation | :final_punctuation | :format
}

// Before a space, so do a footnote's signs, emoji and their parts, and German's closing quotes.
fn is_decoration(char: Char) -> Bool {
  is_closer(char)
    or char is '†' | '‡' | '§' | '¶' | '※' | '\\'
    or unicode.category(char) is :other_symbol | :modifier_symbol | :nonspacing_mark
      | :initial_punctuation
}

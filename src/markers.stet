// Bullets and step numbers. They aren't part of a sentence, or moving a step would cost words.
import unicode
import ./stops
import ./words

// A line's tokens, and the numbers that count its steps if it has several, as in "1. Tap. 2. Wait."
pub type Line { pub readonly tokens: List<Str>, first_word: Int, steps: Set<Int> }

pub fn Line.new(text: Str) -> Line {
  tokens = unicode.words(text)
  first_word = tokens.find_where(token => not words.of(token).is_empty()) else 0
  Line { steps: steps_from(tokens.get(first_word) else "", tokens), tokens, first_word }
}

// The unbroken run of numbers on a line that has its first token. Any other is a figure, such as
// the day in "1. Pay by Jan. 15. Then wait."
fn steps_from(first: Str, tokens: [Str]) -> Set<Int> {
  var steps = Set<Int>()
  start = dotted_count(first) else return steps
  counts = Set.of(tokens.filter_map(dotted_count))
  for count in start..=max_count {
    if not counts.has(count) { break }
    steps.add(count)
  }

  for count in reverse 0..start {
    if not counts.has(count) { break }
    steps.add(count)
  }

  steps
}

// Returns the token at `at`, which starts a sentence, without its marker. That may be all of it.
pub fn Line.unmarked(self, at: Size) -> Text {
  if @has_marker_at(at) { return "" }
  token = @tokens.get(at) else ""
  (_, opened) = unicode.split_prefix_where(token, char => char is '*' | '_')
  step = after_number(opened) else return token
  if is_step(step) { step } else { token }
}

// Dropping anything but a marker would make a change to it free.
fn Line.has_marker_at(self, at: Size) -> Bool {
  (token, next) = (@tokens.get(at) else "", @tokens.get(at + 1) else "")
  if words.of(token).is_empty() { return not (is_sign(token) and leading_digits(next) > 0) }

  bare = token.trim_chars(emphasis)
  has_step = next != "" and next != "|"
  if is_outline_number(bare) { return has_step and not is_measured(next) }
  if bare.strip_suffix(".") is some(label) and is_number(label) {
    return has_step and (at == @first_word or (count_of(label) is some(n) and @steps.has(n)))
  }

  if is_step_label(token, next) { return at + 2 < @tokens.size }
  if is_step_label(@tokens.get(at - 1) else "", token) { return has_step }
  if not bare.is_ascii() and after_number(bare) == "" { return has_step }

  label = inside_punctuation(bare) else return false
  is_area_code = count_of(label) is not none and label.size >= 2 and leading_digits(next) >= 3
  (is_number(label) and not is_area_code) or is_letter(label) or is_roman(label)
}

const emphasis = ascii_set("*_")

// Returns the 3 of "3.", "3)", "(3)" or "[3]".
fn inside_punctuation(token: Str) -> Str? {
  if token.strip_prefix("(") is some(rest) { return rest.strip_suffix(")") }
  if token.strip_prefix("[") is some(rest) { return rest.strip_suffix("]") }
  token.strip_suffix(".") else token.strip_suffix(")")
}

// Such as "Step 3:". A stop in place of the colon makes that a sentence of its own.
fn is_step_label(word: Str, number: Str) -> Bool {
  word.trim_chars(emphasis).equals_no_case_ascii("step")
    and number.trim_chars(emphasis).strip_suffix(":") is some(label)
    and is_number(label.trim_chars(emphasis))
}

// Returns what follows a step number that needs no space, such as "3.", "（３）", "3、" or "③".
fn after_number(token: Str) -> Str? {
  (circled, after_circled) =
    unicode.split_prefix_where(token, char => char is '①'..='⑳' | '❶'..='❿')
  if circled.char_count() == 1 { return after_circled }

  inside = token.strip_prefix("(") else token.strip_prefix("（")
  (digits, rest) =
    unicode.split_prefix_where(inside else token, char => char is '0'..='9' | '０'..='９')
  if not (1 <= digits.char_count() <= 2) { return none }
  for close in closings {
    if rest.strip_prefix(close) is some(after) { return after }
  }

  none
}

// The last makes a digit's emoji.
const closings: List<Text> = [".", "．", "、", ")", "）", "\u{fe0f}\u{20e3}"]

// After these, a number refers to a step or a picture, as in "②を押す".
const particles = "をにのとはがでへも和是为与"

// Whether this is a step's own text, though there's no space between it and the number. The "x" of
// "2.x" and the "5" of "2.5" aren't.
fn is_step(text: Str) -> Bool {
  (_, opened) = unicode.split_prefix_where(text, stops.is_wrapper)
  [first, second, ..] = opened.char_list() else return false
  if words.is_unspaced(first) {
    return unicode.is_letter(first) and not particles.chars.has(first)
  }

  unicode.is_upper(first) and unicode.is_lower(second)
}

// A larger number is a year or a code.
const max_count = 999
type Count = Int where 0 <= it <= max_count

fn count_of(label: Str) -> Count? { Count.of(try Int.of(try label.to_u64())) }

fn dotted_count(token: Str) -> Int? { count_of(try token.trim_chars(emphasis).strip_suffix(".")) }

fn is_number(label: Str) -> Bool { count_of(label) is not none or is_outline_number(label) }

fn leading_digits(token: Str) -> Size {
  unicode.split_prefix_where(token, char => char.is_digit()).0.size
}

// ">", "+" and "-" are left out, since Markdown starts lines with them.
fn is_sign(token: Str) -> Bool {
  token.char_list() is [char]
    and (unicode.category(char) is :currency_symbol or char is '<' | '≤' | '≥' | '±' | '≈')
}

// Such as "1.2" or "10.4.1".
fn is_outline_number(text: Str) -> Bool {
  text.has('.') and text.split('.').all(part => part.size <= 2 and part.to_u64() is not none)
}

// A character that has no case may be a whole word, as in Chinese.
fn is_letter(label: Str) -> Bool { label.char_list() is [char] and has_case(char) }

const roman_units: List<Text> = ["", "i", "ii", "iii", "iv", "v", "vi", "vii", "viii", "ix"]

// Only those that are made of I, V and X, in one case, since "mix" and "Xi" are words.
fn is_roman(label: Str) -> Bool {
  lower = label.lower_ascii()
  not label.is_empty()
    and (label == lower or label == label.upper_ascii())
    and roman_units.has(lower[lower.skip(0, "x")..])
}

const signs: List<Text> = ["%", "°", "$", "€", "£"]

// Those that are all in lower case needn't be listed.
const units: List<Text> = [
  "USD", "EUR", "GBP", "CHF", "CAD", "AUD", "JPY", "AM", "PM", "kB", "KB", "MB", "GB", "TB", "KiB",
  "MiB", "GiB", "TiB", "Kbps", "Mbps", "Gbps", "Hz", "kHz", "MHz", "GHz", "V", "W", "kW", "kWh",
  "mA", "mAh", "dB", "mL",
]

// Whether a number before this token is an amount, as in "2.5 GB" or "1.5 hours". Leaving that out
// would make a change to the amount free.
fn is_measured(token: Str) -> Bool {
  (first_word, _) = unicode.split_prefix_where(token, has_case)
  if first_word.is_empty() { return signs.any(sign => token.starts_with(sign)) }
  units.has(first_word) or first_word == unicode.lower(first_word)
}

fn has_case(char: Char) -> Bool { unicode.is_lower(char) or unicode.is_upper(char) }

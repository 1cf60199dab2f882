// Bullets and step numbers. They aren't part of a sentence, or moving a step would cost words.
import unicode
import ./words

// Whether a token at the start of a sentence is one. `next` is the token after it, or "".
pub fn is_marker(token: Str, next: Str) -> Bool {
  bare = token.trim_chars(emphasis)
  words.of(token).is_empty()
    or (inside_punctuation(bare) is some(label) and is_label(label))
    or (is_outline_number(bare) and not is_measured(next))
}

const emphasis = ascii_set("*_")

// Returns the 3 of "3.", "3)", "(3)" or "[3]".
fn inside_punctuation(token: Str) -> Str? {
  if token.strip_prefix("(") is some(rest) { return rest.strip_suffix(")") }
  if token.strip_prefix("[") is some(rest) { return rest.strip_suffix("]") }
  token.strip_suffix(".") else token.strip_suffix(")")
}

fn is_label(label: Str) -> Bool {
  label.to_u64() is not none or is_outline_number(label) or is_letter(label) or is_roman(label)
}

// Such as "1.2" or "10.4.1".
fn is_outline_number(text: Str) -> Bool {
  text.has('.') and text.split('.').all(part => part.size <= 2 and part.to_u64() is not none)
}

// A character that has no case may be a whole word, as in Chinese.
fn is_letter(label: Str) -> Bool { label.char_list() is [char] and has_case(char) }

const roman_units: List<Text> = ["", "i", "ii", "iii", "iv", "v", "vi", "vii", "viii", "ix"]

// Only those that are made of I, V and X, in one case, since "mix" and "Xi" are words.
fn is_roman(label: Str) -> Bool {
  lower = label.lower_ascii()
  not label.is_empty()
    and (label == lower or label == label.upper_ascii())
    and roman_units.has(lower[lower.skip(0, "x")..])
}

const signs: List<Text> = ["%", "°", "$", "€", "£"]

// Those that are all in lower case needn't be listed.
const units: List<Text> = [
  "USD", "EUR", "GBP", "kB", "KB", "MB", "GB", "TB", "KiB", "MiB", "GiB", "TiB", "Kbps", "Mbps",
  "Gbps", "Hz", "kHz", "MHz", "GHz", "V", "W", "kW", "kWh", "mA", "mAh", "dB", "mL",
]

// Whether a number before this token is an amount, as in "2.5 GB" or "1.5 hours". Leaving that out
// would make a change to the amount free.
fn is_measured(token: Str) -> Bool {
  (first_word, _) = unicode.split_prefix_where(token, has_case)
  if first_word.is_empty() { return signs.any(sign => token.starts_with(sign)) }
  units.has(first_word) or first_word == unicode.lower(first_word)
}

fn has_case(char: Char) -> Bool { unicode.is_lower(char) or unicode.is_upper(char) }

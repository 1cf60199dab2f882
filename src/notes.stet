// Footnotes, and the links that have more than a plain address. Right after a stop, they belong to
// the sentence that it ends. Each function returns the text that follows one, from its closing "]"
// if it has that, since an address may come next.
//
// Each search gives up where another would begin, or a text that's full of them would be slow.

// Skips one that can't be the start of a sentence.
pub fn after_sure(text: Str) -> Str? {
  if text.strip_prefix("](") is some(address) { return after_link(address) }
  if text.strip_prefix("][") is some(reference) { return after_label(reference) }
  if text.strip_prefix("<sup") is some(raised) { return after_raised(raised) }
  numbers = try text.strip_prefix("[")
  rest = try after_label(numbers)
  label = numbers.first_bytes(numbers.size - rest.size)
  is_numbers = label.chars.any(char => char.is_digit())
    and label.chars.all(char => char.is_digit() or char is ',' | ' ' | '-' | '–')
  if is_numbers { rest } else { none }
}

// Also skips anything else in square brackets.
pub fn after_any(text: Str) -> Str? {
  after_sure(text) else after_label(try text.strip_prefix("["))
}

// It may hold other brackets, as "[[1]](#notes)" does.
fn after_label(text: Str) -> Str? {
  var is_nested = false
  for at, byte in text.bytes {
    match byte {
      '\n' => break
      '[' if is_nested => break
      '[' => is_nested = true
      ']' if is_nested => is_nested = false
      ']' => return text.last_bytes(text.size - at)
      else => {}
    }
  }

  none
}

// An address may have parentheses in pairs, and a title in quotes may have any.
fn after_link(text: Str) -> Str? {
  var depth = 1, quote: u8? = none
  for at, byte in text.bytes {
    if byte == '\n' or text.bytes[at..].starts_with("](") { break }
    match byte {
      _ if quote is not none => if quote == byte { quote = none }
      '"' | '\'' if text.get(at - 1) == ' ' => quote = byte
      '(' => depth += 1
      ')' => depth -= 1
      else => {}
    }

    if depth == 0 { return text.last_bytes(text.size - at - 1) }
  }

  none
}

fn after_raised(text: Str) -> Str? {
  (inside, end) = text.cut_text("<sup").0.cut_text("</sup>")
  if end is none or inside.has('\n') { return none }
  text.last_bytes(text.size - inside.size).strip_prefix("</sup>")
}

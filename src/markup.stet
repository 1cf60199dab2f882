// The Markdown and HTML that can follow a stop. Each `after_` function returns the text after what
// it reads, or none if the text doesn't start with that.
//
// There are three readers of links and footnotes, and each takes more than the one before it. They
// differ because what's safe to read depends on whether a space has to follow the sentence.
//
// Each search gives up where another would begin, or a text that's full of them would be slow.
import unicode

// Reads markup that has no spaces, and so fits in one token: a link's bare address, a footnote such
// as "[^fees]" or "[1]", or a closing tag. That's part of the sentence before it in any script.
pub fn after_plain(text: Str) -> Str? {
  if text.strip_prefix("](") is some(link) { return after_bare_link(link) }
  if text.strip_prefix("[^") is some(name) { return after_name(name).strip_prefix("]") }
  if text.strip_prefix("</") is some(name) { return after_name(name).strip_prefix(">") }
  (digits, rest) = unicode.split_prefix_where(try text.strip_prefix("["), char => char.is_digit())
  if digits.is_empty() { none } else { rest.strip_prefix("]") }
}

// Also reads the notes that no sentence starts with. This is for Chinese and Japanese, where the
// next sentence follows with no space, and may start with a button's name in square brackets.
pub fn after_unambiguous(text: Str) -> Str? { after_note(text) else after_plain(text) }

// Also reads anything else in square brackets. This is for a stop that needs a space, which shows
// that the brackets don't start the next sentence.
pub fn after_any(text: Str) -> Str? {
  after_note(text) else after_bracketed(text) else after_plain(text)
}

// Whether the text after a "!" makes that the start of a picture. "![a]" is a stop and a footnote
// only if it follows a word, `reader` takes the "[a]", and no address comes next.
pub fn is_picture(text: Str, follows_word: Bool, reader: fn(Str) -> Str?) -> Bool {
  text.starts_with("[")
    and not (follows_word and reader(text) is some(rest) and not rest.starts_with("]("))
}

const html_spaces: List<Text> = [" ", "<br>", "<br/>", "<br />", "&nbsp;", "&#160;", "&#xa0;"]

// Skips any mix of spaces and what HTML writes for one.
pub fn skip_spaces(text: Str) -> Str {
  var rest = text
  loop {
    space = html_spaces.first_where(it => rest.first_bytes(it.size).equals_no_case_ascii(it))
      else return rest
    rest = rest.last_bytes(rest.size - space.size)
  }
}

// Reads a link's address and title, its reference, a `<sup>`, or numbers such as "[1, 2]".
fn after_note(text: Str) -> Str? {
  if text.strip_prefix("](") is some(link) { return after_link(link) }
  if text.strip_prefix("][") is some(reference) { return after_label(reference) }
  if text.strip_prefix("<sup") is some(raised) { return after_raised(raised) }
  rest = try after_bracketed(text)
  label = text[1..text.size - rest.size]
  is_numbers = label.chars.any(char => char.is_digit())
    and label.chars.all(char => char.is_digit() or char is ',' | ' ' | '-' | '–')
  if is_numbers { rest } else { none }
}

fn after_bracketed(text: Str) -> Str? { after_label(try text.strip_prefix("[")) }

fn after_name(text: Str) -> Str {
  unicode.split_prefix_where(text, char => {
    unicode.is_letter(char) or char.is_digit() or char is '-' | '_'
  }).1
}

// A label may hold other brackets, as "[[1]](#notes)" does. Its closing "]" is left unread, since
// that may begin a link's "](".
fn after_label(text: Str) -> Str? {
  var is_nested = false
  for at, byte in text.bytes {
    match byte {
      '\n' => break
      '[' if is_nested => break
      '[' => is_nested = true
      ']' if is_nested => is_nested = false
      ']' => return text.last_bytes(text.size - at)
      else => {}
    }
  }

  none
}

// An address may have parentheses in pairs, and a title in quotes may have any.
fn after_link(text: Str) -> Str? {
  var depth = 1, quote: u8? = none
  for at, byte in text.bytes {
    if byte == '\n' or text.bytes[at..].starts_with("](") { break }
    match byte {
      _ if quote is not none => if quote == byte { quote = none }
      '"' | '\'' if text.get(at - 1) == ' ' => quote = byte
      '(' => depth += 1
      ')' => depth -= 1
      else => {}
    }

    if depth == 0 { return text.last_bytes(text.size - at - 1) }
  }

  none
}

// Reads a link only if it closes before any space or "]".
fn after_bare_link(text: Str) -> Str? {
  end = text.bytes.find_where(byte => byte.is_space() or byte == ']') else text.size
  unread = try after_link(text.first_bytes(end))
  text.last_bytes(text.size - end + unread.size)
}

fn after_raised(text: Str) -> Str? {
  (inside, end) = text.cut_text("<sup").0.cut_text("</sup>")
  if end is none or inside.has('\n') { return none }
  text.last_bytes(text.size - inside.size).strip_prefix("</sup>")
}

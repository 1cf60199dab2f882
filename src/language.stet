// Target languages, named by tags such as "fr" or "pt-BR".
import error

// A tag in lower case. It has just one spelling, so that "FR" can't be charged apart from "fr".
pub type Language = distinct Text where is_tag(it)

pub type LanguageTags = List<Text> where it.size <= 50, "can have at most 50 languages"

fn is_tag(text: Str) -> Bool {
  text.size <= 35
    and text == text.lower_ascii()
    and text.cut('-').0.size >= 2
    and text.cut('-').0.bytes.all(byte => byte.is_letter())
    and text.split('-').all(is_subtag)
}

fn is_subtag(text: Str) -> Bool {
  1 <= text.size <= 8 and text.bytes.all(byte => byte.is_letter() or byte.is_digit())
}

// Reads the tag in a request's `field`.
pub fn read_one(field: Literal, tag: Str) -> Language {
  error.check_field(field, Language.of(tag.lower_ascii()), "takes tags such as fr or pt-BR")
}

// Reads the tags in a request's `field`. A language that's named twice keeps its first place.
pub fn read_all(field: Literal, tags: [Text]) -> List<Language> {
  var languages = List<Language>()
  for tag in tags { languages.push_unique(read_one(field, tag)) }
  languages
}

test "a language has one spelling, and one place in a list" {
  expect read_all("languages", ["pt-BR", "FR", "pt-br", "es-419"]) == ["pt-br", "fr", "es-419"]
}

test "a malformed tag is refused" {
  tag = each("", "f", "fr ", "fr_FR", "fr-", "-fr", "12", "français", "fr" + "-abcdefgh".repeat(4))
  expect read_all("languages", [tag]) fails error.Error { status: 400, .. }
}

import random
import tasks
import ./memory { expect_closest, matches, remember, remember_in }
import ./sentences { Sentence }
import ./words

// A test's CPU time is counted in steps, so the limit doesn't depend on the machine.
fn matches_within(
  limit: Duration,
  memory: Memory,
  sentence: Sentence,
  languages: [Language] = ["fr"],
) -> List<Match> {
  tasks.isolated(limits: tasks.Limits { cpu: :total(limit) }, () => {
    matches(memory, sentence, languages)
  })
}

// Thai has no stops and each letter counts as a word, so a paragraph is one long sentence.
fn thai_paragraph(edit rng: random.Rng) -> Sentence {
  letters = "กขคงจชดตทนบปพมยรลวสหอะาเแไ".char_list()
  text = List.filled_by(300, _ => "{letters[rng.below(letters.size)]}").join("")
  Sentence { text, words: words.of(text) }
}

test "a Thai paragraph is soon priced after a thousand others" {
  var memory = Memory(), rng = random.new(1)
  for _ in 0..1_000 { remember(edit memory, thai_paragraph(edit rng), "fr") }
  expect matches_within(150ms, memory, thai_paragraph(edit rng)) == [:new]
}

const many_languages: List<Language> =
  List.filled_by(24, at => Language.of("xx-{at}") else panic("it's a tag"))

test "so is one after a catch-up, which pays for each language apart" {
  var memory = Memory(), rng = random.new(1)
  (paragraphs, languages) =
    (List.filled_by(200, _ => thai_paragraph(edit rng)), many_languages[..8])
  for language in languages {
    for paragraph in paragraphs { remember(edit memory, paragraph, language) }
  }

  sentence = thai_paragraph(edit rng)
  for asked in [languages, languages[..1]] {
    expect matches_within(30ms, memory, sentence, asked).all(found => found is :new)
  }
}

// However long the sentences are, however few words they draw on, and whether or not they're drafts
// of one another, the same amount of paid text is searched in the same time.
test "a search's time depends only on how many words were paid for" {
  (size, vocabulary, are_drafts) = (each(20, 200, 1_000), each(2, 30, 5_000), each(false, true))
  var memory = Memory(), rng = random.new(1)
  first = List.filled_by(size, _ => "{rng.below(vocabulary)}")
  var draft = copy first
  for _ in 0..100_000 / size {
    for at in 0..size {
      if not are_drafts or rng.below(size) == 0 { draft[at] = "{rng.below(vocabulary)}" }
    }

    remember(edit memory, Sentence { text: draft.join(" "), words: draft }, "fr")
  }

  // This goes back to the first draft, so each older one is closer than the last.
  found = matches_within(50ms, memory, Sentence { text: "{first.join(" ")}.", words: first })[0]
  expect found is :near(_, _) or not are_drafts
}

// Work is paid for in one order, or a language at a time by a catch-up or by its writer.
type Payment = outright | caught_up | one_by_one

fn paid_by(payment: Payment, texts: [Sentence], languages: [Language]) -> Memory {
  var memory = Memory()
  match payment {
    :outright => for text in texts { remember_in(edit memory, text, languages) }
    :caught_up => for language in languages {
      for text in texts { remember(edit memory, text, language) }
    }
    :one_by_one => for text in texts {
      for language in languages { remember(edit memory, text, language) }
    }
  }

  memory
}

// One sentence that draws on this many words, or a draft of `first` with a word or two changed.
fn drawn(edit rng: random.Rng, first: [Text], vocabulary: Int, is_draft: Bool) -> Sentence {
  drawn_words = first.map(word => {
    if is_draft and rng.below(first.size) >= 2 { word } else { "{rng.below(vocabulary)}" }
  })

  Sentence { text: drawn_words.join(" "), words: drawn_words }
}

test "a search finds the closest match in about the same time, however the work was paid for" {
  set_time_limit(2m)
  (size, vocabulary, are_drafts) = (each(20, 300), each(2, 30, 5_000), each(false, true))
  var rng = random.new(1)
  first = List.filled_by(size, _ => "{rng.below(vocabulary)}")
  texts = List.filled_by(10_000 / size, _ => drawn(edit rng, first, vocabulary, are_drafts))
  sentence = drawn(edit rng, first, vocabulary, are_drafts)
  memory = paid_by(each(Payment.all), texts, many_languages)
  for asked in [many_languages[..], many_languages[..1], many_languages[23..]] {
    found = matches_within(15ms, memory, sentence, asked)
    expect_closest(found[0], memory, sentence, asked[0])
    expect found.all(it => not it.is_closer_than(found[0]) and not found[0].is_closer_than(it))
  }
}

test "among sentences that share all their pairs, the longest and shortest near ones are found" {
  var rng = random.new(each(0..5))
  first: List<Text> = List.filled(60, "")
  sentence = drawn(edit rng, first, 3, is_draft: false)
  var memory = Memory(), resized = copy sentence.words
  for _ in 0..150 {
    remember(edit memory, drawn(edit rng, first, 3, is_draft: false), "fr")
  }

  size = each(44, 45, 80, 81)
  resized.truncate(size)
  resized.grow_to(size, "0")
  languages: List<Language> = ["de", "sv", "fr", "nl"]
  for language in languages[..3] {
    remember(edit memory, Sentence { text: resized.join(" "), words: resized }, language)
  }

  found = matches(memory, sentence, languages)
  for at, language in languages { expect_closest(found[at], memory, sentence, language) }
  expect (found[0] is :new) == (size == 44 or size == 81)
}

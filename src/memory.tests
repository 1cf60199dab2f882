import random
import ./shelf { Shelf }

// Few words, so that generated sentences are often near each other.
type Word = a | b | c | d | e
type Words = List<Word> where 1 <= it.size <= 13
type Edit = keep | remove | replace(Word) | add(Word)
data Earlier { edits: List<(u8, Edit)>, in_french: Bool }

fn sentence_of(words: [Word]) -> Sentence {
  names = words.map(word => "{word.name}")
  Sentence { text: names.join(" "), words: names }
}

pub fn remember(edit memory: Memory, sentence: Sentence, language: Language) {
  remember_in(edit memory, sentence, [language])
}

pub fn remember_in(edit memory: Memory, sentence: Sentence, languages: [Language]) {
  paid = PaidSentence {
    text: sentence.text,
    words: sentence.words,
    languages,
    month: YearMonth { year: 2027, month: 3 },
    cost: 1,
  }

  memory.insert((memory.size() + 1, 1), Frozen.of(paid))
}

fn edited(words: [Word], edits: [(u8, Edit)]) -> List<Word> {
  var changed = copy words
  for (position, change) in edits.first_items(5) {
    at = Int(position) % changed.size
    match change {
      :keep => {}
      :remove => if changed.size > 1 { changed.remove(at) }
      :replace(word) => changed[at] = word
      :add(word) => changed.insert(at, word)
    }
  }

  changed
}

// Compares with every paid sentence. An exact match counts as -1, and no match as none.
fn least_distance(memory: Memory, sentence: Sentence, language: Language) -> Int? {
  distances = memory.all().values().filter_map(paid => {
    if not paid.languages.has(language) { return none }
    if paid.text == sentence.text { return -1 }
    edits = distance.between(sentence.words, paid.words)
    is_slight = 4 * edits <= max(sentence.words.size, paid.words.size)
    if is_slight { some(edits) } else { none }
  })

  distances.min()
}

pub fn expect_closest(found: Match, memory: Memory, sentence: Sentence, language: Language) {
  least = least_distance(memory, sentence, language)
  match found {
    :exact(_) => expect least == -1
    :near(id, edits) => {
      expect least == edits
      expect memory.get(id) is some(paid) and distance.between(sentence.words, paid.words) == edits
    }
    :new => expect least is none
  }
}

test "the search and a shelf find as close a match as a full scan does" (
  words: Words,
  earlier: List<Earlier>,
) {
  var memory = Memory()
  for each in earlier {
    language: Language = if each.in_french { "fr" } else { "de" }
    remember(edit memory, sentence_of(edited(words, each.edits)), language)
  }

  sentence = sentence_of(words)
  languages: List<Language> = ["fr", "de"]
  for at, found in matches(memory, sentence, languages) {
    expect_closest(found, memory, sentence, languages[at])
    shelf = Shelf(memory, languages[at], [[sentence]])
    expect_closest(shelf.closest(sentence), memory, sentence, languages[at])
  }
}

// Its sentences have more words between them than a shelf has bits, and some are over 64 long.
test "a shelf that's kept up to date finds as close a match as a full scan does" {
  var memory = Memory(), rng = random.new(each(0..20))
  (size, vocabulary) = (each(1, 3, 8, 70), each(3, 200))
  first = List.filled_by(size, _ => "{rng.below(vocabulary)}")
  drafts = List.filled_by(20, _ => {
    var draft = copy first
    for _ in 0..rng.below(size / 3 + 2) {
      draft.insert(rng.below(draft.size + 1), "{rng.below(vocabulary)}")
      if rng.below(2) == 0 { draft.remove(rng.below(draft.size)) }
    }

    Sentence { text: draft.join(" "), words: draft }
  })

  var shelf = Shelf(memory, "fr", [drafts])
  for draft in drafts {
    expect_closest(shelf.closest(draft), memory, draft, "fr")
    remember(edit memory, draft, if rng.below(3) == 0 { "de" } else { "fr" })
    shelf.update(memory)
  }
}

test "a match is found when the rarest pairs are just the ones that changed" {
  var memory = Memory()
  remember(edit memory, sentence_of([:a, :a, :a, :a, :a, :a, :a, :a]), "fr")
  expect matches(memory, sentence_of([:b, :a, :a, :c, :a, :a]), ["fr"]) == [:new]
  expect matches(memory, sentence_of([:b, :a, :a, :c, :a, :a, :a, :a]), ["fr"])
    == [:near((1, 1), 2)]
}

test "an earlier search is corrected for orders that were placed or canceled since" {
  var memory = Memory()
  sentence = sentence_of([:a, :a, :a, :a, :b, :b, :b, :b])
  remember(edit memory, sentence_of([:a, :a, :a, :a, :b, :b, :c, :c]), "fr")
  with_one = copy memory
  remember(edit memory, sentence_of([:a, :a, :a, :a, :b, :b, :b, :c]), "fr")
  expect improved(memory, sentence, ["fr"], with_one, [:near((1, 1), 2)], 2) == [:near((2, 1), 1)]

  with_both = copy memory
  memory.remove((2, 1))
  expect improved(memory, sentence, ["fr"], with_both, [:near((2, 1), 1)], 3) == [:near((1, 1), 2)]
}

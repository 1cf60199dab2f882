// The translation memory: the sentences that have been paid for, and the matches that they earn.
// It's proved that each match is true and that no exact one is missed. candidates.stet proposes the
// near ones.
import sha256
import time { YearMonth }
import server/store
import ./candidates
import ./distance
import ./language { Language }
import ./paid_sentence { PaidSentence }
import ./pricing { Match, SentenceId }
import ./sentences { core, Sentence }

// A sentence's number of words, and their hash. Rows that share one are copies, which there are
// many of if each language was paid for apart, as in a catch-up.
pub type WordsKey = (Int, [u8; 32])

pub data Indexes {
  core: store.Index<Text>,
  pair: store.Index<Text>,
  words: store.Index<WordsKey>,
  cost: store.Index<(YearMonth, Int)>,
}

pub Indexes is store.Indexes<SentenceId, Frozen<PaidSentence>> {
  fn add_keys(edit self, _id: SentenceId, paid: Frozen<PaidSentence>) {
    claim every text: Text {
      @core.has(text) == ((old @core).has(text) or text == core(paid.text))
    }

    @core.add(core(paid.text))
    @words.add((paid.words.size, sha256.sha256(paid.words.join("\n"))))
    @cost.add((paid.month, paid.cost))
    for gap in 0..=paid.words.size { @pair.add(pair_at(paid.words, gap)) }
  }
}

// The words on either side of a gap. The first and last gaps have a word on just one side.
pub fn pair_at(words: [Text], gap: Size) -> Text {
  "{words.get(gap - 1) else ""} {words.get(gap) else ""}"
}

// Rows are Frozen so that a search can read thousands without unpacking each.
pub type Memory = store.Table<SentenceId, Frozen<PaidSentence>, store.InMemory, Indexes>

// Whether the sentence that a discount names was paid for in this language, and is as near as the
// match says.
pub spec fn is_true_match(
  memory: Memory,
  sentence: Sentence,
  language: Language,
  found: Match,
) -> Bool {
  id = found.earlier() else return true
  paid = memory.row(id) else return false
  paid.languages.has(language) and describes(found, sentence, paid)
}

spec fn describes(found: Match, sentence: Sentence, paid: PaidSentence) -> Bool {
  :near(_, edits) = found else return core(paid.text) == core(sentence.text)
  (words, earlier) = (sentence.words, paid.words)
  edits == distance.fewest_edits(words, earlier, words.size, earlier.size)
    and words.size >= 2
    and 4 * edits <= max(words.size, earlier.size)
}

pub spec fn are_true_matches(
  memory: Memory,
  sentence: Sentence,
  languages: [Language],
  best: [Match],
) -> Bool {
  best.size == languages.size
    and every at in 0..best.size { is_true_match(memory, sentence, languages[at], best[at]) }
}

pub spec fn is_unpaid(memory: Memory, text: Str, language: Language) -> Bool {
  every id: SentenceId {
    if memory.row(id) is some(paid) {
      core(paid.text) != core(text) or not paid.languages.has(language)
    }
  }
}

// Whether the match is exact in each language that the text has been paid for in.
pub spec fn miss_no_exact(memory: Memory, text: Str, languages: [Language], best: [Match]) -> Bool {
  best.size == languages.size and every at in 0..best.size {
    best[at] is :exact(_) or is_unpaid(memory, text, languages[at])
  }
}

// Returns the sentence's closest match in each of the languages.
pub fn matches(memory: Memory, sentence: Sentence, languages: [Language]) -> List<Match> {
  claim are_true_matches(memory, sentence, languages, result)
  claim miss_no_exact(memory, sentence.text, languages, result)

  search(memory, sentence, languages, List.filled(languages.size, Match.new), first_order: 1)
}

// Does the same, given the closest matches in `searched`, which is the memory as it was before
// `first_order` was placed. Some of its orders may have been canceled since.
pub fn improved(
  memory: Memory,
  sentence: Sentence,
  languages: [Language],
  searched: Memory,
  take best: List<Match>,
  first_order: Int,
) -> List<Match> {
  proved require are_true_matches(searched, sentence, languages, best)
  claim are_true_matches(memory, sentence, languages, result)
  claim miss_no_exact(memory, sentence.text, languages, result)

  named = Set.of(best.filter_map(found => found.earlier()))
  if named.any(id => memory.get(id) != searched.get(id)) {
    return matches(memory, sentence, languages)
  }

  search(memory, sentence, languages, best, first_order)
}

// Takes a match that another search proposed, if it's true in all of the languages. It isn't if its
// order has been canceled, and then this searches for itself.
pub fn confirmed(
  memory: Memory,
  sentence: Sentence,
  languages: [Language],
  proposed: Match,
) -> List<Match> {
  claim are_true_matches(memory, sentence, languages, result)

  id = proposed.earlier() else return List.filled(languages.size, Match.new)
  if memory.get(id) is some(paid) and languages.all(language => paid.languages.has(language)) {
    is_true = if proposed is :exact(_) {
      core(paid.text) == core(sentence.text)
    } else {
      near_match(sentence.words, id, paid.words) == proposed
    }

    if is_true { return List.filled(languages.size, proposed) }
  }

  matches(memory, sentence, languages)
}

// Improves on `best` with any exact match, and with near matches from `first_order` on.
fn search(
  memory: Memory,
  sentence: Sentence,
  languages: [Language],
  take best: List<Match>,
  first_order: Int,
) -> List<Match> {
  proved require are_true_matches(memory, sentence, languages, best)
  claim are_true_matches(memory, sentence, languages, result)
  claim miss_no_exact(memory, sentence.text, languages, result)

  add_exact(edit best, memory, sentence, languages)

  // Each language may name its own copy of the same words.
  var distances = Map<List<Text>, Int>()
  for id in candidates.closer_sentences(memory, sentence.words, languages, best, first_order) {
    invariant every earlier, edits in distances {
      edits == distance.fewest_edits(sentence.words, earlier, sentence.words.size, earlier.size)
    }

    paid = memory.get(id) else panic("the search names paid sentences")
    edits = distances.get(paid.words) else distance.between(sentence.words, paid.words)
    distances[paid.words] = edits
    if not pricing.is_near(edits, sentence.words.size, paid.words.size) {
      panic("the search names near matches")
    }

    keep_if_closer(edit best, languages, paid, :near(id, edits))
  }

  best
}

fn add_exact(edit best: List<Match>, memory: Memory, sentence: Sentence, languages: [Language]) {
  proved require are_true_matches(memory, sentence, languages, best)
  claim are_true_matches(memory, sentence, languages, best)
  claim miss_no_exact(memory, sentence.text, languages, best)

  rows = memory.all_with_key(it => it.core, core(sentence.text)).to_list()
  for done, (id, paid) in rows {
    invariant are_true_matches(memory, sentence, languages, best)
    invariant every i in 0..done {
      every at in 0..best.size {
        best[at] is :exact(_) or not rows[i].1.languages.has(languages[at])
      }
    }

    keep_if_closer(edit best, languages, paid, :exact(id))
  }
}

fn near_match(words: [Text], id: SentenceId, earlier: [Text]) -> Match? {
  spec fewest = distance.fewest_edits(words, earlier, words.size, earlier.size)
  claim (result is not none) == (words.size >= 2 and 4 * fewest <= max(words.size, earlier.size))
  claim if result is some(found) {
    found is :near(named, edits) and named == id and edits == fewest
  }

  edits = distance.between(words, earlier)
  if pricing.is_near(edits, words.size, earlier.size) { :near(id, edits) } else { none }
}

// Takes `found` in each of the paid sentence's languages where it beats the best so far.
pub fn keep_if_closer(
  edit best: List<Match>,
  languages: [Language],
  paid: PaidSentence,
  found: Match,
) {
  proved require best.size == languages.size
  claim best.size == languages.size
  claim every at, was in old best {
    best[at]
      == if found.is_closer_than(was) and paid.languages.has(languages[at]) { found } else { was }
  }

  for at, language in languages {
    if found.is_closer_than(best[at]) and paid.languages.has(language) { best[at] = found }
  }
}

// The translation memory: the sentences that have been paid for, and the search for a match.
import time { YearMonth }
import server/store
import ./distance
import ./language { Language }
import ./pricing { Match, SentenceId }
import ./sentences { Sentence }

// `languages` are those that this order paid for, and `cost` is for all of them. Other orders may
// have paid for the same text in other languages.
pub data PaidSentence {
  text: Text,
  words: List<Text>,
  languages: List<Language>,
  month: YearMonth,
  cost: Size,
}

pub data Indexes {
  text: store.Index<Text>,
  word: store.Index<Text>,
  cost: store.Index<(YearMonth, Int)>,
}

pub Indexes is store.Indexes<SentenceId, Frozen<PaidSentence>> {
  fn add_keys(edit self, _id: SentenceId, paid: Frozen<PaidSentence>) {
    @text.add(paid.text)
    @cost.add((paid.month, paid.cost))
    for word in paid.words { @word.add(word) }
  }
}

// Rows are Frozen so that a search can read thousands without unpacking each.
pub type Memory = store.Table<SentenceId, Frozen<PaidSentence>, store.InMemory, Indexes>

// Returns the sentence's closest match in each of the languages.
pub fn matches(memory: Memory, sentence: Sentence, languages: [Language]) -> List<Match> {
  improved(memory, sentence, languages, List.filled(languages.size, Match.new), first_order: 1)
}

// Does the same, given the closest matches among the orders before `first_order`, some of
// which may have been canceled since.
pub fn improved(
  memory: Memory,
  sentence: Sentence,
  languages: [Language],
  take best: List<Match>,
  first_order: Int,
) -> List<Match> {
  if best.any(found => found.earlier() is some(id) and not memory.has(id)) {
    return matches(memory, sentence, languages)
  }

  for row in memory.all_with_key(it => it.text, sentence.text) {
    keep_if_closer(edit best, languages, row.value(), :exact(row.key()))
  }

  // A sentence that lacks n of our words is at least n edits away. So every near match has one of
  // any few of them, and the rarest lead to the fewest candidates.
  words = sentence.words
  rarest = words.map(word => (memory.count_by(it => it.word, word), word[..])).sorted()
  var tried = Set<SentenceId>()
  for lacking, (_, word) in rarest.first_items(pricing.max_near_distance(words.size) + 1) {
    for row in memory.all_with_key(it => it.word, word).from(first_order).reversed() {
      if best.all(found => found.is_within(lacking)) { return best }
      if tried.has(row.key()) { continue }
      tried.add(row.key())
      found = near_match(words, row.key(), row.value().words) else continue
      keep_if_closer(edit best, languages, row.value(), found)
    }
  }

  best
}

fn near_match(words: [Text], id: SentenceId, earlier: [Text]) -> Match? {
  claim (result is not none) == pricing.is_near(
    distance.fewest_edits(words, earlier, words.size, earlier.size),
    words.size,
    earlier.size,
  )

  // The lengths alone rule out most candidates.
  if not pricing.is_near((words.size - earlier.size).abs(), words.size, earlier.size) {
    return none
  }

  edits = distance.between(words, earlier)
  if pricing.is_near(edits, words.size, earlier.size) { :near(id, edits) } else { none }
}

fn keep_if_closer(edit best: List<Match>, languages: [Language], paid: PaidSentence, found: Match) {
  for at, language in languages {
    if found.is_closer_than(best[at]) and paid.languages.has(language) { best[at] = found }
  }
}

// The translation memory: the sentences that have been paid for, and the search for a match.
import time { YearMonth }
import server/store
import ./distance
import ./language { Language }
import ./pricing { Match, SentenceId }
import ./sentences { Sentence }

// `languages` are those that this order paid for, and `cost` is for all of them. Other orders may
// have paid for the same text in other languages.
pub data PaidSentence {
  text: Text,
  words: List<Text>,
  languages: List<Language>,
  month: YearMonth,
  cost: Size,
}

// The first version kept step numbers such as "a)" in a sentence, which no new one would match.
data PaidSentenceV1 {
  text: Text,
  words: List<Text>,
  languages: List<Language>,
  month: YearMonth,
  cost: Size,
}

pub PaidSentenceV1 is store.Row

pub PaidSentence is store.Row {
  version = 2

  fn upgrade(take old: PaidSentenceV1) -> PaidSentence {
    PaidSentenceV1 { text, words, languages, month, cost } = take old
    paid = PaidSentence { text, words, languages, month, cost }
    [sentence] = sentences.distinct(paid.text) else return paid
    PaidSentence { ..paid, text: sentence.text, words: sentence.words }
  }
}

pub data Indexes {
  text: store.Index<Text>,
  pair: store.Index<Text>,
  cost: store.Index<(YearMonth, Int)>,
}

pub Indexes is store.Indexes<SentenceId, Frozen<PaidSentence>> {
  fn add_keys(edit self, _id: SentenceId, paid: Frozen<PaidSentence>) {
    @text.add(paid.text)
    @cost.add((paid.month, paid.cost))
    for gap in 0..=paid.words.size { @pair.add(pair_at(paid.words, gap)) }
  }
}

// The words on either side of a gap. The first and last gaps have a word on just one side.
fn pair_at(words: [Text], gap: Size) -> Text {
  "{words.get(gap - 1) else ""} {words.get(gap) else ""}"
}

// Rows are Frozen so that a search can read thousands without unpacking each.
pub type Memory = store.Table<SentenceId, Frozen<PaidSentence>, store.InMemory, Indexes>

// Returns the sentence's closest match in each of the languages.
pub fn matches(memory: Memory, sentence: Sentence, languages: [Language]) -> List<Match> {
  search(memory, sentence, languages, List.filled(languages.size, Match.new), first_order: 1)
}

// Does the same, given the closest matches among the orders before `first_order`, some of
// which may have been canceled since.
pub fn improved(
  memory: Memory,
  sentence: Sentence,
  languages: [Language],
  take best: List<Match>,
  first_order: Int,
) -> List<Match> {
  if best.any(found => found.earlier() is some(id) and not memory.has(id)) {
    return matches(memory, sentence, languages)
  }

  search(memory, sentence, languages, best, first_order)
}

// Improves on `best` with any exact match, and with near matches from `first_order` on.
fn search(
  memory: Memory,
  sentence: Sentence,
  languages: [Language],
  take best: List<Match>,
  first_order: Int,
) -> List<Match> {
  for row in memory.all_with_key(it => it.text, sentence.text) {
    keep_if_closer(edit best, languages, row.value(), :exact(row.key()))
  }

  // An edit breaks at most one of these pairs, as they don't overlap, so a sentence that lacks n of
  // them is at least n edits away. The rarest lead to the fewest candidates.
  words = sentence.words
  pairs = List.filled_by(words.size / 2 + 1, at => pair_at(words, 2 * at))
  rarest = pairs.map(pair => (memory.count_by(it => it.pair, pair), pair[..])).sorted()
  var tried = Set<SentenceId>()
  for lacking, (_, pair) in rarest[..pricing.max_near_distance(words.size) + 1] {
    var wanted = languages_beyond(lacking, best, languages)
    for row in memory.all_with_key(it => it.pair, pair).from(first_order).reversed() {
      if wanted.is_empty() { return best }
      (id, paid) = (row.key(), row.value())
      if not wanted.any(language => paid.languages.has(language)) or tried.has(id) { continue }
      tried.add(id)
      found = near_match(words, id, paid.words) else continue
      keep_if_closer(edit best, languages, paid, found)
      wanted = languages_beyond(lacking, best, languages)
    }
  }

  best
}

// The languages that could still get a closer match, if the rest are at least `edits` away.
fn languages_beyond(edits: Int, best: [Match], languages: [Language]) -> List<Language> {
  var wanted = List<Language>()
  for at, language in languages {
    if not best[at].is_within(edits) { wanted.push(language) }
  }

  wanted
}

fn near_match(words: [Text], id: SentenceId, earlier: [Text]) -> Match? {
  spec fewest = distance.fewest_edits(words, earlier, words.size, earlier.size)
  claim (result is not none) == (words.size >= 2 and 4 * fewest <= max(words.size, earlier.size))
  claim if result is some(found) {
    found is :near(named, edits) and named == id and edits == fewest
  }

  // The lengths alone rule out most candidates.
  if not pricing.is_near((words.size - earlier.size).abs(), words.size, earlier.size) {
    return none
  }

  edits = distance.between(words, earlier)
  if pricing.is_near(edits, words.size, earlier.size) { :near(id, edits) } else { none }
}

fn keep_if_closer(edit best: List<Match>, languages: [Language], paid: PaidSentence, found: Match) {
  for at, language in languages {
    if found.is_closer_than(best[at]) and paid.languages.has(language) { best[at] = found }
  }
}

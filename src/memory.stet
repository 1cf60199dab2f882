// The translation memory: the sentences that have been paid for, and the search for a match.
import time { YearMonth }
import server/store
import ./distance
import ./language { Language }
import ./pricing { Match, SentenceId }
import ./ruler { Ruler }
import ./sentences { core, Sentence }

// `languages` are those that this order paid for, and `cost` is for all of them. Other orders may
// have paid for the same text in other languages. If an upgrade changed `text`, bills still name it
// as `shown`.
pub data PaidSentence {
  text: Text,
  words: List<Text>,
  languages: List<Language>,
  month: YearMonth,
  cost: Size,
  shown: Text? = none,
}

// Earlier versions kept step numbers in a sentence, which no new one would match. The first kept
// those such as "a)", and the second those such as "Step 1:". The third kept "<br>" and "&nbsp;".
data PaidSentenceV1 {
  text: Text,
  words: List<Text>,
  languages: List<Language>,
  month: YearMonth,
  cost: Size,
}

data PaidSentenceV2 {
  text: Text,
  words: List<Text>,
  languages: List<Language>,
  month: YearMonth,
  cost: Size,
}

data PaidSentenceV3 {
  text: Text,
  words: List<Text>,
  languages: List<Language>,
  month: YearMonth,
  cost: Size,
}

pub PaidSentenceV1 is store.Row

pub PaidSentenceV2 is store.Row {
  version = 2

  fn upgrade(take old: PaidSentenceV1) -> PaidSentenceV2 {
    PaidSentenceV1 { text, words, languages, month, cost } = take old
    paid = PaidSentenceV2 { text, words, languages, month, cost }
    [sentence] = sentences.distinct(paid.text) else return paid
    PaidSentenceV2 { ..paid, text: sentence.text, words: sentence.words }
  }
}

pub PaidSentenceV3 is store.Row {
  version = 3

  fn upgrade(take old: PaidSentenceV2) -> PaidSentenceV3 {
    PaidSentenceV2 { text, words, languages, month, cost } = take old
    paid = PaidSentenceV3 { text, words, languages, month, cost }
    [sentence] = sentences.distinct(paid.text) else return paid
    PaidSentenceV3 { ..paid, text: sentence.text, words: sentence.words }
  }
}

pub PaidSentence is store.Row {
  version = 4

  fn upgrade(take old: PaidSentenceV3) -> PaidSentence {
    PaidSentenceV3 { text, words, languages, month, cost } = take old
    paid = PaidSentence { text, words, languages, month, cost }
    [sentence] = sentences.distinct(paid.text) else return paid
    shown = if sentence.text == paid.text { none } else { some(paid.text) }
    PaidSentence { ..paid, text: sentence.text, words: sentence.words, shown }
  }
}

pub data Indexes {
  core: store.Index<Text>,
  pair: store.Index<Text>,
  cost: store.Index<(YearMonth, Int)>,
}

pub Indexes is store.Indexes<SentenceId, Frozen<PaidSentence>> {
  fn add_keys(edit self, _id: SentenceId, paid: Frozen<PaidSentence>) {
    claim every text: Text {
      @core.has(text) == ((old @core).has(text) or text == core(paid.text))
    }

    @core.add(core(paid.text))
    @cost.add((paid.month, paid.cost))
    for gap in 0..=paid.words.size { @pair.add(pair_at(paid.words, gap)) }
  }
}

// The words on either side of a gap. The first and last gaps have a word on just one side.
fn pair_at(words: [Text], gap: Size) -> Text {
  "{words.get(gap - 1) else ""} {words.get(gap) else ""}"
}

// Rows are Frozen so that a search can read thousands without unpacking each.
pub type Memory = store.Table<SentenceId, Frozen<PaidSentence>, store.InMemory, Indexes>

// Whether the sentence that a discount names was paid for in this language, and is as near as the
// match says.
pub spec fn is_true_match(
  memory: Memory,
  sentence: Sentence,
  language: Language,
  found: Match,
) -> Bool {
  id = found.earlier() else return true
  paid = memory.row(id) else return false
  paid.languages.has(language) and describes(found, sentence, paid)
}

spec fn describes(found: Match, sentence: Sentence, paid: PaidSentence) -> Bool {
  :near(_, edits) = found else return core(paid.text) == core(sentence.text)
  (words, earlier) = (sentence.words, paid.words)
  edits == distance.fewest_edits(words, earlier, words.size, earlier.size)
    and words.size >= 2
    and 4 * edits <= max(words.size, earlier.size)
}

pub spec fn are_true_matches(
  memory: Memory,
  sentence: Sentence,
  languages: [Language],
  best: [Match],
) -> Bool {
  best.size == languages.size
    and every at in 0..best.size { is_true_match(memory, sentence, languages[at], best[at]) }
}

pub spec fn is_unpaid(memory: Memory, text: Str, language: Language) -> Bool {
  every id: SentenceId {
    if memory.row(id) is some(paid) {
      core(paid.text) != core(text) or not paid.languages.has(language)
    }
  }
}

// Whether the match is exact in each language that the text has been paid for in.
pub spec fn miss_no_exact(memory: Memory, text: Str, languages: [Language], best: [Match]) -> Bool {
  best.size == languages.size and every at in 0..best.size {
    best[at] is :exact(_) or is_unpaid(memory, text, languages[at])
  }
}

// Returns the sentence's closest match in each of the languages.
pub fn matches(memory: Memory, sentence: Sentence, languages: [Language]) -> List<Match> {
  claim are_true_matches(memory, sentence, languages, result)
  claim miss_no_exact(memory, sentence.text, languages, result)

  search(memory, sentence, languages, List.filled(languages.size, Match.new), first_order: 1)
}

// Does the same, given the closest matches in `searched`, which is the memory as it was before
// `first_order` was placed. Some of its orders may have been canceled since.
pub fn improved(
  memory: Memory,
  sentence: Sentence,
  languages: [Language],
  searched: Memory,
  take best: List<Match>,
  first_order: Int,
) -> List<Match> {
  proved require are_true_matches(searched, sentence, languages, best)
  claim are_true_matches(memory, sentence, languages, result)
  claim miss_no_exact(memory, sentence.text, languages, result)

  named = Set.of(best.filter_map(found => found.earlier()))
  if named.any(id => memory.get(id) != searched.get(id)) {
    return matches(memory, sentence, languages)
  }

  search(memory, sentence, languages, best, first_order)
}

// Takes a match that another search proposed, if it's true in all of the languages. It isn't if its
// order has been canceled, and then this searches for itself.
pub fn confirmed(
  memory: Memory,
  sentence: Sentence,
  languages: [Language],
  proposed: Match,
) -> List<Match> {
  claim are_true_matches(memory, sentence, languages, result)

  id = proposed.earlier() else return List.filled(languages.size, Match.new)
  if memory.get(id) is some(paid) and languages.all(language => paid.languages.has(language)) {
    is_true = if proposed is :exact(_) {
      core(paid.text) == core(sentence.text)
    } else {
      near_match(sentence.words, id, paid.words) == proposed
    }

    if is_true { return List.filled(languages.size, proposed) }
  }

  matches(memory, sentence, languages)
}

// Improves on `best` with any exact match, and with near matches from `first_order` on.
fn search(
  memory: Memory,
  sentence: Sentence,
  languages: [Language],
  take best: List<Match>,
  first_order: Int,
) -> List<Match> {
  proved require are_true_matches(memory, sentence, languages, best)
  claim are_true_matches(memory, sentence, languages, result)
  claim miss_no_exact(memory, sentence.text, languages, result)

  add_exact(edit best, memory, sentence, languages)
  for id in closer_sentences(memory, sentence.words, languages, best, first_order) {
    paid = memory.get(id) else panic("the search names paid sentences")
    found = near_match(sentence.words, id, paid.words) else panic("the search names near matches")
    keep_if_closer(edit best, languages, paid, found)
  }

  best
}

// Returns the closest near match from `first_order` on, for each language where that beats `known`.
fn closer_sentences(
  memory: Memory,
  words: [Text],
  languages: [Language],
  known: [Match],
  first_order: Int,
) -> List<SentenceId> {
  proved require known.size == languages.size

  // An edit breaks at most one of these pairs, as they don't overlap, so a sentence that lacks n of
  // them is at least n edits away. The rarest lead to the fewest candidates.
  pairs = List.filled_by(words.size / 2 + 1, at => pair_at(words, 2 * at))
  rarest = pairs.map(pair => (memory.count_by(it => it.pair, pair), pair[..])).sorted()
  ruler = Ruler(words)
  var best = copy known, tried = Set<SentenceId>()
  for lacking, (_, pair) in rarest[..pricing.max_near_distance(words.size) + 1] {
    var wanted = languages_beyond(lacking, best, languages)
    for row in memory.all_with_key(it => it.pair, pair).from(first_order).reversed() {
      if wanted.is_empty() { break }
      id = row.key()
      if tried.has(id) { continue }
      paid = row.value()
      if not wanted.any(language => paid.languages.has(language)) { continue }
      tried.add(id)

      // The lengths alone rule out most candidates.
      size = paid.words.size
      if not pricing.is_near((words.size - size).abs(), words.size, size) { continue }
      edits = ruler.edits_to(paid.words)
      if not pricing.is_near(edits, words.size, size) { continue }
      keep_if_closer(edit best, languages, paid, :near(id, edits))
      wanted = languages_beyond(lacking, best, languages)
    }

    if wanted.is_empty() { break }
  }

  changed =
    List.filled_by(best.size, at => if best[at] == known[at] { Match.new } else { best[at] })
  Set.of(changed.filter_map(found => found.earlier())).keys()
}

fn add_exact(edit best: List<Match>, memory: Memory, sentence: Sentence, languages: [Language]) {
  proved require are_true_matches(memory, sentence, languages, best)
  claim are_true_matches(memory, sentence, languages, best)
  claim miss_no_exact(memory, sentence.text, languages, best)

  rows = memory.all_with_key(it => it.core, core(sentence.text)).to_list()
  for done, (id, paid) in rows {
    invariant are_true_matches(memory, sentence, languages, best)
    invariant every i in 0..done {
      every at in 0..best.size {
        best[at] is :exact(_) or not rows[i].1.languages.has(languages[at])
      }
    }

    keep_if_closer(edit best, languages, paid, :exact(id))
  }
}

// The languages that could still get a closer match, if the rest are at least `edits` away.
fn languages_beyond(edits: Int, best: [Match], languages: [Language]) -> List<Language> {
  var wanted = List<Language>()
  for at, language in languages {
    if not best[at].is_within(edits) { wanted.push(language) }
  }

  wanted
}

fn near_match(words: [Text], id: SentenceId, earlier: [Text]) -> Match? {
  spec fewest = distance.fewest_edits(words, earlier, words.size, earlier.size)
  claim (result is not none) == (words.size >= 2 and 4 * fewest <= max(words.size, earlier.size))
  claim if result is some(found) {
    found is :near(named, edits) and named == id and edits == fewest
  }

  edits = distance.between(words, earlier)
  if pricing.is_near(edits, words.size, earlier.size) { :near(id, edits) } else { none }
}

fn keep_if_closer(edit best: List<Match>, languages: [Language], paid: PaidSentence, found: Match) {
  proved require best.size == languages.size
  claim best.size == languages.size
  claim every at, was in old best {
    best[at]
      == if found.is_closer_than(was) and paid.languages.has(languages[at]) { found } else { was }
  }

  for at, language in languages {
    if found.is_closer_than(best[at]) and paid.languages.has(language) { best[at] = found }
  }
}

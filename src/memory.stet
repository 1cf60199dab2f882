// The translation memory: the sentences that have been paid for, and the search for a match.
import sha256
import time { YearMonth }
import server/store
import ./distance
import ./language { Language }
import ./paid_sentence { PaidSentence }
import ./pricing { Match, SentenceId }
import ./ruler { Ruler }
import ./sentences { core, Sentence }

// A sentence's number of words, and their hash. Rows that share one are copies, which there are
// many of if each language was paid for apart, as in a catch-up.
pub type WordsKey = (Int, [u8; 32])

pub data Indexes {
  core: store.Index<Text>,
  pair: store.Index<Text>,
  words: store.Index<WordsKey>,
  cost: store.Index<(YearMonth, Int)>,
}

pub Indexes is store.Indexes<SentenceId, Frozen<PaidSentence>> {
  fn add_keys(edit self, _id: SentenceId, paid: Frozen<PaidSentence>) {
    claim every text: Text {
      @core.has(text) == ((old @core).has(text) or text == core(paid.text))
    }

    @core.add(core(paid.text))
    @words.add((paid.words.size, sha256.sha256(paid.words.join("\n"))))
    @cost.add((paid.month, paid.cost))
    for gap in 0..=paid.words.size { @pair.add(pair_at(paid.words, gap)) }
  }
}

// The words on either side of a gap. The first and last gaps have a word on just one side.
fn pair_at(words: [Text], gap: Size) -> Text {
  "{words.get(gap - 1) else ""} {words.get(gap) else ""}"
}

// Rows are Frozen so that a search can read thousands without unpacking each.
pub type Memory = store.Table<SentenceId, Frozen<PaidSentence>, store.InMemory, Indexes>

// Whether the sentence that a discount names was paid for in this language, and is as near as the
// match says.
pub spec fn is_true_match(
  memory: Memory,
  sentence: Sentence,
  language: Language,
  found: Match,
) -> Bool {
  id = found.earlier() else return true
  paid = memory.row(id) else return false
  paid.languages.has(language) and describes(found, sentence, paid)
}

spec fn describes(found: Match, sentence: Sentence, paid: PaidSentence) -> Bool {
  :near(_, edits) = found else return core(paid.text) == core(sentence.text)
  (words, earlier) = (sentence.words, paid.words)
  edits == distance.fewest_edits(words, earlier, words.size, earlier.size)
    and words.size >= 2
    and 4 * edits <= max(words.size, earlier.size)
}

pub spec fn are_true_matches(
  memory: Memory,
  sentence: Sentence,
  languages: [Language],
  best: [Match],
) -> Bool {
  best.size == languages.size
    and every at in 0..best.size { is_true_match(memory, sentence, languages[at], best[at]) }
}

pub spec fn is_unpaid(memory: Memory, text: Str, language: Language) -> Bool {
  every id: SentenceId {
    if memory.row(id) is some(paid) {
      core(paid.text) != core(text) or not paid.languages.has(language)
    }
  }
}

// Whether the match is exact in each language that the text has been paid for in.
pub spec fn miss_no_exact(memory: Memory, text: Str, languages: [Language], best: [Match]) -> Bool {
  best.size == languages.size and every at in 0..best.size {
    best[at] is :exact(_) or is_unpaid(memory, text, languages[at])
  }
}

// Returns the sentence's closest match in each of the languages.
pub fn matches(memory: Memory, sentence: Sentence, languages: [Language]) -> List<Match> {
  claim are_true_matches(memory, sentence, languages, result)
  claim miss_no_exact(memory, sentence.text, languages, result)

  search(memory, sentence, languages, List.filled(languages.size, Match.new), first_order: 1)
}

// Does the same, given the closest matches in `searched`, which is the memory as it was before
// `first_order` was placed. Some of its orders may have been canceled since.
pub fn improved(
  memory: Memory,
  sentence: Sentence,
  languages: [Language],
  searched: Memory,
  take best: List<Match>,
  first_order: Int,
) -> List<Match> {
  proved require are_true_matches(searched, sentence, languages, best)
  claim are_true_matches(memory, sentence, languages, result)
  claim miss_no_exact(memory, sentence.text, languages, result)

  named = Set.of(best.filter_map(found => found.earlier()))
  if named.any(id => memory.get(id) != searched.get(id)) {
    return matches(memory, sentence, languages)
  }

  search(memory, sentence, languages, best, first_order)
}

// Takes a match that another search proposed, if it's true in all of the languages. It isn't if its
// order has been canceled, and then this searches for itself.
pub fn confirmed(
  memory: Memory,
  sentence: Sentence,
  languages: [Language],
  proposed: Match,
) -> List<Match> {
  claim are_true_matches(memory, sentence, languages, result)

  id = proposed.earlier() else return List.filled(languages.size, Match.new)
  if memory.get(id) is some(paid) and languages.all(language => paid.languages.has(language)) {
    is_true = if proposed is :exact(_) {
      core(paid.text) == core(sentence.text)
    } else {
      near_match(sentence.words, id, paid.words) == proposed
    }

    if is_true { return List.filled(languages.size, proposed) }
  }

  matches(memory, sentence, languages)
}

// Improves on `best` with any exact match, and with near matches from `first_order` on.
fn search(
  memory: Memory,
  sentence: Sentence,
  languages: [Language],
  take best: List<Match>,
  first_order: Int,
) -> List<Match> {
  proved require are_true_matches(memory, sentence, languages, best)
  claim are_true_matches(memory, sentence, languages, result)
  claim miss_no_exact(memory, sentence.text, languages, result)

  add_exact(edit best, memory, sentence, languages)

  // Each language may name its own copy of the same words.
  var distances = Map<List<Text>, Int>()
  for id in closer_sentences(memory, sentence.words, languages, best, first_order) {
    invariant every earlier, edits in distances {
      edits == distance.fewest_edits(sentence.words, earlier, sentence.words.size, earlier.size)
    }

    paid = memory.get(id) else panic("the search names paid sentences")
    edits = distances.get(paid.words) else distance.between(sentence.words, paid.words)
    distances[paid.words] = edits
    if not pricing.is_near(edits, sentence.words.size, paid.words.size) {
      panic("the search names near matches")
    }

    keep_if_closer(edit best, languages, paid, :near(id, edits))
  }

  best
}

// Returns the closest near match from `first_order` on, for each language where that beats `known`.
fn closer_sentences(
  memory: Memory,
  words: [Text],
  languages: [Language],
  known: [Match],
  first_order: Int,
) -> List<SentenceId> {
  proved require known.size == languages.size

  // An edit breaks at most one of these pairs, as they don't overlap, so a sentence that lacks n of
  // them is at least n edits away. The rarest lead to the fewest candidates.
  pairs = List.filled_by(words.size / 2 + 1, at => pair_at(words, 2 * at))
  counted = pairs.map(pair => (memory.count_by(it => it.pair, pair), pair[..])).sorted()
  rarest = counted[..pricing.max_near_distance(words.size) + 1]
  var closest = Closest { size: words.size, ruler: Ruler(words), languages, best: known }
  var tried = Set<SentenceId>(), walked = 0
  for lacking, (count, pair) in rarest {
    closest.rule_out_below(lacking)
    if closest.wanted.is_empty() { break }

    // An edited sentence is found by its first few pairs. If the rest are common, as in Thai, they
    // lead to the same rows over and over. It's then quicker to try each sentence once, though a
    // row takes about twice as long to reach that way.
    walked += count
    if first_order == 1 and walked > few_rows {
      rows = of_near_length(memory, words.size).count()
      needed = rarest[lacking..closest.furthest()]
      if walked > rows / 16 and needed.sum(it => it.0) >= 2 * rows {
        closest.try_each_once(memory)
        break
      }
    }

    for row in memory.all_with_key(it => it.pair, pair).from(first_order).reversed() {
      id = row.key()
      if tried.has(id) { continue }
      paid = row.value()
      if not closest.wants(paid) { continue }
      tried.add(id)
      if closest.try_one(id, paid) and closest.wanted.is_empty() { break }
    }
  }

  best = closest.best
  changed =
    List.filled_by(best.size, at => if best[at] == known[at] { Match.new } else { best[at] })
  Set.of(changed.filter_map(found => found.earlier())).keys()
}

// So few are read in no time, whichever way.
const few_rows = 100

fn of_near_length(
  memory: Memory,
  size: Size,
) -> store.Iter<SentenceId, Frozen<PaidSentence>, store.InMemory, store.ByIndex<WordsKey>> {
  reach = pricing.max_near_distance(size)
  memory.all_by(it => it.words).from(size - reach).through(size + reach)
}

// The closest match so far in each language, for a sentence of `size` words. Those that are left to
// try are at least `least` edits away, so only the `wanted` languages could get a closer one.
// `edits` has how far each text that's been measured is, so that its copies needn't be.
type Closest {
  size: Size,
  ruler: Ruler<Text>,
  languages: [Language],
  best: List<Match>,
  least: Int = 0,
  wanted: List<Language> = [],
  edits: Map<Text, Int> = Map(),
}
  claim @best.size == @languages.size

fn Closest.rule_out_below(edit self, least: Int) {
  @least = least
  @wanted.clear()
  for at, language in @languages {
    if not @best[at].is_within(least) { @wanted.push(language) }
  }
}

// The distance from which on no match would be closer in any language.
fn Closest.furthest(self) -> Int {
  distances = @best.map(found => match found {
    :exact(_) => 0
    :near(_, edits) => edits
    :new => pricing.max_near_distance(@size) + 1
  })

  distances.max() else 0
}

fn Closest.wants(self, paid: PaidSentence) -> Bool {
  @wanted.any(language => paid.languages.has(language))
}

// Returns false if neither it nor a copy of it can be closer in any language.
fn Closest.try_one(edit self, id: SentenceId, paid: PaidSentence) -> Bool {
  // The lengths alone rule out most candidates.
  size = paid.words.size
  if not pricing.is_near((@size - size).abs(), @size, size) { return false }
  edits = @edits.get_or_insert_by(paid.text, () => @ruler.edits_to(paid.words))
  if not pricing.is_near(edits, @size, size) or edits >= @furthest() { return false }
  keep_if_closer(edit @best, @languages, paid, :near(id, edits))
  @rule_out_below(@least)
  true
}

// Tries every sentence of a near length, and passes over the copies of one that's no closer.
fn Closest.try_each_once(edit self, memory: Memory) {
  var rows = of_near_length(memory, @size), last: WordsKey? = none
  while rows.next() is some(row) {
    (key, paid) = (row.walk_key(), row.value())
    is_copy = key == last
    last = key
    if not (is_copy or @wants(paid)) { continue }
    if @try_one(row.key(), paid) {
      if @wanted.is_empty() { return }
    } else if is_copy {
      rows = of_near_length(memory, @size).after(key)
    }
  }
}

fn add_exact(edit best: List<Match>, memory: Memory, sentence: Sentence, languages: [Language]) {
  proved require are_true_matches(memory, sentence, languages, best)
  claim are_true_matches(memory, sentence, languages, best)
  claim miss_no_exact(memory, sentence.text, languages, best)

  rows = memory.all_with_key(it => it.core, core(sentence.text)).to_list()
  for done, (id, paid) in rows {
    invariant are_true_matches(memory, sentence, languages, best)
    invariant every i in 0..done {
      every at in 0..best.size {
        best[at] is :exact(_) or not rows[i].1.languages.has(languages[at])
      }
    }

    keep_if_closer(edit best, languages, paid, :exact(id))
  }
}

fn near_match(words: [Text], id: SentenceId, earlier: [Text]) -> Match? {
  spec fewest = distance.fewest_edits(words, earlier, words.size, earlier.size)
  claim (result is not none) == (words.size >= 2 and 4 * fewest <= max(words.size, earlier.size))
  claim if result is some(found) {
    found is :near(named, edits) and named == id and edits == fewest
  }

  edits = distance.between(words, earlier)
  if pricing.is_near(edits, words.size, earlier.size) { :near(id, edits) } else { none }
}

fn keep_if_closer(edit best: List<Match>, languages: [Language], paid: PaidSentence, found: Match) {
  proved require best.size == languages.size
  claim best.size == languages.size
  claim every at, was in old best {
    best[at]
      == if found.is_closer_than(was) and paid.languages.has(languages[at]) { found } else { was }
  }

  for at, language in languages {
    if found.is_closer_than(best[at]) and paid.languages.has(language) { best[at] = found }
  }
}

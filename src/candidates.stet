// Looks for the paid sentences that are closest to a new one. This search is only tested, so it
// just proposes them, and memory.stet measures each again before it earns a discount.
//
// It goes by pairs of words, as pairs.stet explains, and that soon finds an edited sentence. But if
// all of the pairs are common, as in Thai, they lead to the same rows over and over. It then goes
// by length instead, and tries each sentence once.
import server/store
import ./language { Language }
import ./memory { keep_if_closer, Memory, pair_at, WordsKey }
import ./paid_sentence { PaidSentence }
import ./pairs
import ./pricing { Match, SentenceId }
import ./ruler { Ruler }

// Returns the closest near match from `first_order` on, for each language where that beats `known`.
pub fn closer_sentences(
  memory: Memory,
  words: [Text],
  languages: [Language],
  known: [Match],
  first_order: Int,
) -> List<SentenceId> {
  proved require known.size == languages.size

  var closest = Closest { size: words.size, ruler: Ruler(words), languages, best: known }
  is_done = closest.search_by_pairs(memory, rarest_pairs(memory, words), first_order)
  if not is_done { closest.search_by_length(memory) }

  best = closest.best
  changed =
    List.filled_by(best.size, at => if best[at] == known[at] { Match.new } else { best[at] })
  Set.of(changed.filter_map(found => found.earlier())).keys()
}

// How many rows have a pair, and the pair.
type CountedPair = (Int, Text)

// The pairs to look up, with the rarest first.
fn rarest_pairs(memory: Memory, words: [Text]) -> List<CountedPair> {
  var counted = pairs.separate(words.size, gap => {
    pair = pair_at(words, gap)
    (memory.count_by(it => it.pair, pair), pair)
  })

  counted.sort()
  counted.truncate(pairs.needed(words.size))
  counted
}

// The closest match so far in each language, for a sentence of `size` words. Those that are left to
// try are at least `least` edits away, so only the `wanted` languages could get a closer one.
// `edits` has how far each text that's been measured is, so that its copies needn't be.
type Closest {
  size: Size,
  ruler: Ruler<Text>,
  languages: [Language],
  best: List<Match>,
  least: Int = 0,
  wanted: List<Language> = [],
  edits: Map<Text, Int> = Map(),
}
  claim @best.size == @languages.size

// Tries the rows of each pair in turn. Returns false if it gave up, as going by length is quicker.
fn Closest.search_by_pairs(
  edit self,
  memory: Memory,
  rarest: [CountedPair],
  first_order: Int,
) -> Bool {
  var tried = Set<SentenceId>(), walked = 0
  for lacking, (count, pair) in rarest {
    @rule_out_below(lacking)
    if @wanted.is_empty() { break }

    // A search of just the latest orders reads only their rows, which one by length couldn't do.
    walked += count
    if first_order == 1 and @is_quicker_by_length(memory, walked, rarest) { return false }

    for row in memory.all_with_key(it => it.pair, pair).from(first_order).reversed() {
      id = row.key()
      if tried.has(id) { continue }
      paid = row.value()
      if not @wants(paid) { continue }
      tried.add(id)
      if @try_one(id, paid) and @wanted.is_empty() { break }
    }
  }

  true
}

// So few are read in no time, whichever way.
const few_rows = 100

// A close match makes most of the remaining pairs needless, and an edited sentence has one among
// its first few. So the pairs may first walk a sixteenth as many rows as a search by length would.
// That share isn't critical, and is small so that little is lost if they find nothing.
const head_start_divisor = 16

// A row takes about this many times as long to reach by length as by a pair.
const cost_by_length = 2

// `walked` counts the rows of the pairs that have been tried, and of the next.
fn Closest.is_quicker_by_length(self, memory: Memory, walked: Int, rarest: [CountedPair]) -> Bool {
  if walked <= few_rows { return false }
  rows = of_near_length(memory, @size).count()
  needed = rarest[@least..@furthest()]
  walked > rows / head_start_divisor and needed.sum(it => it.0) >= cost_by_length * rows
}

// Tries every sentence of a near length, and passes over the copies of one that's no closer.
fn Closest.search_by_length(edit self, memory: Memory) {
  var rows = of_near_length(memory, @size), last: WordsKey? = none
  while rows.next() is some(row) {
    (key, paid) = (row.walk_key(), row.value())
    is_copy = key == last
    last = key
    if not (is_copy or @wants(paid)) { continue }
    if @try_one(row.key(), paid) {
      if @wanted.is_empty() { return }
    } else if is_copy {
      rows = of_near_length(memory, @size).after(key)
    }
  }
}

fn of_near_length(
  memory: Memory,
  size: Size,
) -> store.Iter<SentenceId, Frozen<PaidSentence>, store.InMemory, store.ByIndex<WordsKey>> {
  reach = pricing.max_near_distance(size)
  memory.all_by(it => it.words).from(size - reach).through(size + reach)
}

// Returns false if neither it nor a copy of it can be closer in any language.
fn Closest.try_one(edit self, id: SentenceId, paid: PaidSentence) -> Bool {
  // The lengths alone rule out most candidates.
  size = paid.words.size
  if not pricing.is_near((@size - size).abs(), @size, size) { return false }
  edits = @edits.get_or_insert_by(paid.text, () => @ruler.edits_to(paid.words))
  if not pricing.is_near(edits, @size, size) or edits >= @furthest() { return false }
  keep_if_closer(edit @best, @languages, paid, :near(id, edits))
  @rule_out_below(@least)
  true
}

fn Closest.rule_out_below(edit self, least: Int) {
  @least = least
  @wanted.clear()
  for at, language in @languages {
    if not @best[at].is_within(least) { @wanted.push(language) }
  }
}

// The distance from which on no match would be closer in any language.
fn Closest.furthest(self) -> Int {
  distances = @best.map(found => match found {
    :exact(_) => 0
    :near(_, edits) => edits
    :new => pricing.max_near_distance(@size) + 1
  })

  distances.max() else 0
}

fn Closest.wants(self, paid: PaidSentence) -> Bool {
  @wanted.any(language => paid.languages.has(language))
}

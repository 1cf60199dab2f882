// A faster search, for pricing many articles in one language. It finds matches as close as those of
// `memory.matches`, but reads the memory just once, and leaves out what's paid in other languages.
import ./language { Language }
import ./memory { Memory }
import ./pairs
import ./pricing { Match, SentenceId }
import ./ruler { Ruler }
import ./sentences { core, Sentence }

// A word's number on one shelf.
type Word = Size

// These stand for any word that isn't sought, and for the start or the end of a sentence.
const unknown: Word = 0
const edge: Word = 1

// `bits` has a bit for each of the words, which several words may share.
data Shelved { id: SentenceId, words: List<Word>, bits: u64 }

// The maps only have keys for the sentences that are sought, so most of the memory is passed over.
pub type Shelf {
  language: Language,
  numbers: Map<Text, Word> = Map(),
  with_core: Map<Text, Match> = Map(),
  with_pair: Map<(Word, Word), List<Size>> = Map(),
  shelved: List<Shelved> = [],
  pub readonly next_order: Int = 1,
}

// A shelf that can find the matches of these texts' sentences, and no others.
pub fn Shelf.new(paid: Memory, language: Language, texts: [List<Sentence>]) -> Shelf {
  var shelf = Shelf { language }
  for text in texts {
    for sentence in text { shelf.seek(sentence) }
  }

  shelf.update(paid)
  shelf
}

fn Shelf.seek(edit self, sentence: Sentence) {
  for word in sentence.words {
    if not @numbers.has(word) { @numbers[word] = edge + 1 + @numbers.size }
  }

  @with_core[core(sentence.text)] = :new
  for pair in separate_pairs(@numbered(sentence.words)) { @with_pair[pair] = [] }
}

// Adds what has been paid for since it last looked. It keeps any that have been canceled.
pub fn Shelf.update(edit self, paid: Memory) {
  for row in paid.all().from(@next_order) {
    (id, sentence) = (row.key(), row.value())
    if sentence.languages.has(@language) { @add(id, sentence.text, sentence.words) }
    @next_order = id.0 + 1
  }
}

fn Shelf.add(edit self, id: SentenceId, text: Str, spelled: [Text]) {
  if edit @with_core.get(core(text)) is some(found) { found = :exact(id) }
  (words, at) = (@numbered(spelled), @shelved.size)
  for gap in 0..=words.size {
    edit places = @with_pair.get(pair_at(words, gap)) else continue
    if places.last() != at { places.push(at) }
  }

  @shelved.push(Shelved { id, bits: bits_of(words), words })
}

fn Shelf.numbered(self, words: [Text]) -> List<Word> {
  words.map(word => @numbers.get(word) else unknown)
}

fn pair_at(words: [Word], gap: Size) -> (Word, Word) {
  (words.get(gap - 1) else edge, words.get(gap) else edge)
}

fn separate_pairs(words: [Word]) -> List<(Word, Word)> {
  pairs.separate(words.size, gap => pair_at(words, gap))
}

fn bits_of(words: [Word]) -> u64 {
  var bits = u64(0)
  for word in words { bits |= u64(1) << (word % 64) }
  bits
}

pub fn Shelf.closest(self, sentence: Sentence) -> Match {
  var best = @with_core.get(core(sentence.text)) else panic("the sentence is sought")
  if best is :exact(_) { return best }

  words = @numbered(sentence.words)
  (bits, ruler) = (bits_of(words), Ruler(words))
  rarest = separate_pairs(words).sorted_by(pair => @places_of(pair).size)
  var tried = Set<Size>()
  for lacking, pair in rarest[..pairs.needed(words.size)] {
    for _, at in reverse @places_of(pair) {
      if best.is_within(lacking) { return best }
      other = @shelved[at]

      // Each word that only one of them has takes an edit, which rules out most candidates. One
      // that has a rarer pair has already been seen.
      size = other.words.size
      unshared = max((bits & ~other.bits).count_ones(), (other.bits & ~bits).count_ones())
      least = max(lacking, max(Int(unshared), (words.size - size).abs()))
      if not pricing.is_near(least, words.size, size) or best.is_within(least) { continue }
      if tried.has(at) { continue }
      tried.add(at)

      edits = ruler.edits_to(other.words)
      if pricing.is_near(edits, words.size, size) and not best.is_within(edits) {
        best = :near(other.id, edits)
      }
    }
  }

  best
}

fn Shelf.places_of(self, pair: (Word, Word)) -> [Size] {
  @with_pair.get(pair) else panic("the sentence is sought")
}

pub fn Shelf.cost(self, text: [Sentence]) -> Size {
  text.sum(sentence => pricing.price(@closest(sentence), sentence.words.size))
}

// What the texts would cost in all if each were ordered in turn, and so could discount the next.
pub fn Shelf.cost_in_turn(take self, texts: [List<Sentence>]) -> Size {
  var total = 0
  for text in texts {
    total += @cost(text)
    for at, sentence in text { @add((@next_order, at + 1), sentence.text, sentence.words) }
    @next_order += 1
  }

  total
}

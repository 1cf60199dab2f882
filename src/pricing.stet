// What a sentence costs in one language, given the earlier work that it matches.

// An order's number, and a sentence's place among that order's different sentences, from 1.
pub type SentenceId = (Int, Int)

// A discount holds the earlier sentence that earned it, so there can't be one without.
pub type Match = exact(earlier: SentenceId) | near(earlier: SentenceId, distance: Int) | new

pub fn Match.earlier(self) -> SentenceId? {
  claim (result is none) == (self is :new)

  match self {
    :exact(earlier) | :near(earlier, _) => earlier
    :new => none
  }
}

// Whether it's exact, or at most `edits` away.
pub fn Match.is_within(self, edits: Int) -> Bool {
  match self {
    :exact(_) => true
    :near(_, distance) => distance <= edits
    :new => false
  }
}

pub fn Match.is_closer_than(self, other: Match) -> Bool {
  match self {
    :exact(_) => other is not :exact(_)
    :near(_, distance) => not other.is_within(distance)
    :new => false
  }
}

// Whether a sentence of `words` words, at this edit distance from an earlier one, changed only
// slightly. A single word never has, as there's no price between free and one word.
pub fn is_near(distance: Int, words: Size, earlier_words: Size) -> Bool {
  claim if result { 0 < price(:near((1, 1), distance), words) < words }

  words >= 2 and distance <= max(words, earlier_words) / 4
}

// The furthest that a near match can be. That's a longer sentence, from which words were removed.
pub fn max_near_distance(words: Size) -> Size {
  claim every distance: Size {
    every earlier_words: Size {
      if is_near(distance, words, earlier_words) and earlier_words <= words + distance {
        distance <= result
      }
    }
  }

  words / 3
}

pub fn price(found: Match, words: Size) -> Size {
  claim if found is :exact(_) { result == 0 }
  claim if found is :near(_, _) { words <= 2 * result <= words + 1 }
  claim if found is :new { result == words }
  claim result <= words

  match found {
    :exact(_) => 0
    :near(_, _) => words.ceil_div(2)
    :new => words
  }
}

test "a near match differs in at most a quarter of the longer sentence" {
  expect is_near(2, 8, 8) and not is_near(2, 7, 7)
  expect is_near(1, 3, 4) and is_near(1, 4, 3) and not is_near(1, 3, 3)
  expect is_near(0, 2, 2) and not is_near(0, 1, 1)
}

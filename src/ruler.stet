// Measures how far many sentences are from one. It gives the same answers as `distance.between`,
// but works on 64 cells of the table at once, by Myers's algorithm. That's only tested, so the
// search uses it to choose a match, and `distance.between` to price that.

// Each of a word's masks has a bit for each of 64 places, which is set where the sentence has it.
pub type Ruler<Word: Key + Copy + Owned> { size: Size, masks: Map<Word, List<u64>> }

pub fn Ruler.new(words: [Word]) -> Ruler<Word> {
  var masks = Map<Word, List<u64>>()
  for at, word in words {
    edit places = masks.get_or_insert_by(word, () => List.filled(words.size.ceil_div(64), u64(0)))
    places[at / 64] |= u64(1) << (at % 64)
  }

  Ruler { size: words.size, masks }
}

// The fewest words to add, remove or replace to turn the ruler's sentence into `other`.
pub fn Ruler.edits_to(self, other: [Word]) -> Int {
  // A column of the table has the distance from each prefix of the sentence to what's been read of
  // `other`. At first they count up from 0.
  var column = List.filled(@size.ceil_div(64), Slope { rises: u64.max_value(), falls: 0 })
  nowhere = List.filled(column.size, u64(0))
  for word in other {
    places = @masks.get(word) else nowhere
    var carry = Slope { rises: 1, falls: 0 }
    for at in 0..column.size { carry = column[at].advance(places[at], carry) }
  }

  var edits: Int = other.size
  for at, block in column {
    used = u64.max_value() >> max(64 * (at + 1) - @size, 0)
    edits += Int((block.rises & used).count_ones()) - Int((block.falls & used).count_ones())
  }

  edits
}

// Neighboring cells differ by at most 1. These say which of 64 are more than the one before them,
// and which are less.
data Slope { rises: u64, falls: u64 }

// Moves a block of the column one word on. `matches` says where the sentence has that word. The low
// bits of `carry` say how the cell above the block changed, and the result's do so for its last.
fn Slope.advance(edit self, matches: u64, carry: Slope) -> Slope {
  seeds = matches | carry.falls
  as_diagonal = (((seeds & @rises) +% @rises) ^ @rises) | seeds | @falls
  (grew, shrank) = (@falls | ~(as_diagonal | @rises), @rises & as_diagonal)
  (grew_above, shrank_above) = ((grew <<% 1) | carry.rises, (shrank <<% 1) | carry.falls)
  @rises = shrank_above | ~(as_diagonal | grew_above)
  @falls = grew_above & as_diagonal
  Slope { rises: grew >> 63, falls: shrank >> 63 }
}

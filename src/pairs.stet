// Both searches for a near match look sentences up by their pairs of neighboring words. There's a
// pair at each gap between words, and at each end of the sentence.
//
// A paid sentence is listed under all of its pairs, and a new one is looked up by just its separate
// pairs, which don't overlap. An edit breaks at most one of those, so a sentence that lacks n of
// them is at least n edits away.
import ./pricing

// The pairs at every other gap of a sentence with `size` words. `pair_at` gives a gap's pair.
pub fn separate<T>(size: Size, pair_at: fn(Size) -> T) -> List<T> {
  List.filled_by(size / 2 + 1, at => pair_at(2 * at))
}

// How many separate pairs have to be looked up, since a sentence that lacks them all can't be near.
// Any will do, so the searches take the rarest, which lead to the fewest sentences.
pub fn needed(size: Size) -> Size { pricing.max_near_distance(size) + 1 }

// Lemmas about the words that are held ahead of a language.
part of audit

// No more is held ahead of a language than of one that comes after it.
proof fn held_grows_with_rank(shares: [Share], i: Int, j: Int, budget: Budget, paid: [Share]) {
  require is_in_priority_order(shares, budget.priority), 0 <= i <= j < shares.size
  claim held_ahead_of(shares[i].language, budget, paid)
    <= held_ahead_of(shares[j].language, budget, paid)
}

// If any of the languages would fit at the most that one costs, so does the first.
pub proof fn first_is_funded(shares: [Share], budget: Budget, language: Language, most: Int) {
  require is_in_priority_order(shares, budget.priority), funded_in_turn(shares, budget)
  require shares.any(share => share.language == language),
    every share in shares { share.cost <= most }
  claim if most + held_ahead_of(language, budget, []) <= budget.words_left { shares[0].is_funded }

  at = shares.find_where(share => share.language == language) else return
  held_grows_with_rank(shares, 0, at, budget, shares[..0])
}

// What's left after the first `count` shares covers what's still held ahead of any that was
// charged.
pub proof fn leaves_what_is_held(shares: [Share], budget: Budget, at: Int, count: Int) {
  require is_in_priority_order(shares, budget.priority), funded_in_turn(shares, budget)
  require 0 <= at < count <= shares.size, shares[at].charged() > 0
  decreases count
  claim shares[..count].sum(share => share.charged())
      + held_ahead_of(shares[at].language, budget, shares[..count])
    <= budget.words_left

  last = count - 1

  // Charging one more share never adds to what's held.
  prove held_ahead_of(shares[at].language, budget, shares[..count])
    <= held_ahead_of(shares[at].language, budget, shares[..last])
  if shares[last].charged() == 0 {
    leaves_what_is_held(shares, budget, at, last)
  } else {
    held_grows_with_rank(shares, at, last, budget, shares[..last])
  }
}

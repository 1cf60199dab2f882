// Which of an order's languages go ahead when words run short.
import ./audit
import ./language { Language }

// What a whole order costs in one language. A language is funded in full or not at all, since half
// of an article is no use to a reader. One that's canceled was funded once, and no longer is.
pub data Share {
  language: Language,
  cost: Size,
  is_funded: Bool = false,
  is_canceled: Bool = false,
}

// The part of a language's reserve that it hasn't spent yet.
pub data Hold { language: Language, words: Size }

// What an order has to draw on. The held words are among those left, and may be more than them.
pub data Budget { words_left: Size, priority: List<Language> = [], holds: List<Hold> = [] }

// The manager's languages come first, and any others follow in the order that they were asked for.
pub fn in_priority_order(shares: [Share], priority: [Language]) -> List<Share> {
  claim is_permutation(result, shares)
  claim every j in 0..result.size {
    every i in 0..j {
      rank(result[i].language, priority) <= rank(result[j].language, priority)
    }
  }

  shares.sorted_by(share => rank(share.language, priority))
}

fn rank(language: Language, priority: [Language]) -> Int {
  priority.find(language) else priority.size
}

// Funds the shares in order, until one doesn't fit beside the words that are held ahead of it.
// Cheaper ones after it don't get its words, though a free one still goes ahead.
pub fn fund(shares: [Share], budget: Budget) -> List<Share> {
  claim result.size == shares.size
  claim every i in 0..shares.size {
    result[i].language == shares[i].language and result[i].cost == shares[i].cost
  }

  claim every share in result { not share.is_canceled }
  claim audit.funded_in_turn(result, budget)

  // Nothing is overspent, and no language takes words while one before it goes without.
  claim result.sum(share => share.charged()) <= budget.words_left
  claim every j in 0..result.size {
    every i in 0..j { result[i].is_funded or result[j].charged() == 0 }
  }

  var funded = List<Share>(), asked = 0
  for at, share in shares {
    invariant funded.size == at and asked == shares[..at].sum(each => each.cost)

    asked += share.cost
    fits = funded.all(earlier => earlier.is_funded)
      and asked + held_from(share.language, budget, funded) <= budget.words_left
    funded.push(Share { ..share, is_funded: share.cost == 0 or fits, is_canceled: false })
  }

  funded
}

// The words that a language can't spend, once the order has charged for `funded`.
fn held_from(language: Language, budget: Budget, funded: [Share]) -> Int {
  claim result == audit.held_ahead_of(language, budget, funded)

  var held = 0
  for hold in budget.holds {
    if rank(hold.language, budget.priority) >= rank(language, budget.priority) { continue }
    spent = funded.sum(share => if share.language == hold.language { share.charged() } else { 0 })
    held += max(hold.words - spent, 0)
  }

  held
}

pub fn Share.charged(self) -> Size {
  if @is_funded { @cost } else { 0 }
}

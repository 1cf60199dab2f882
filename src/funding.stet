// Which of an order's languages go ahead when words run short.
import ./language { Language }

// What a whole order costs in one language. A language is funded in full or not at all, since half
// of an article is no use to a reader.
pub data Share { language: Language, cost: Size, is_funded: Bool = false }

// The manager's languages come first, and any others follow in the order that they were asked for.
pub fn in_priority_order(shares: [Share], priority: [Language]) -> List<Share> {
  claim is_permutation(result, shares)
  claim every j in 0..result.size {
    every i in 0..j {
      rank(result[i].language, priority) <= rank(result[j].language, priority)
    }
  }

  shares.sorted_by(share => rank(share.language, priority))
}

fn rank(language: Language, priority: [Language]) -> Int {
  priority.find(language) else priority.size
}

// Funds the shares in order, until one doesn't fit. Cheaper ones after it don't get its words,
// though a free one still goes ahead.
pub fn fund(shares: [Share], words_left: Size) -> List<Share> {
  claim result.size == shares.size
  claim every i in 0..shares.size { result[i] == decided(shares, i, words_left) }

  // Nothing is overspent, and no language takes words while one before it goes without.
  claim result.sum(share => share.charged()) <= words_left
  claim every j in 0..result.size {
    every i in 0..j { result[i].is_funded or result[j].charged() == 0 }
  }

  var funded = List<Share>(), asked = 0
  for at, share in shares {
    invariant funded.size == at and asked == shares[..at].sum(each => each.cost)
    invariant every i in 0..at { funded[i] == decided(shares, i, words_left) }

    asked += share.cost
    funded.push(Share { ..share, is_funded: share.cost == 0 or asked <= words_left })
  }

  funded
}

spec fn decided(shares: [Share], at: Int, words_left: Int) -> Share {
  require 0 <= at < shares.size

  fits = shares[..at + 1].sum(share => share.cost) <= words_left
  Share { ..shares[at], is_funded: shares[at].cost == 0 or fits }
}

pub fn Share.charged(self) -> Size {
  if @is_funded { @cost } else { 0 }
}

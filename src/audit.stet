// What the rules in state/rules.stet ask of an order and its bill. These don't call the code that
// prices, funds or cancels one, so that one slip can't change both.
part proofs/audit

import ./funding { Budget, Hold, Share }
import ./language { Language }
import ./memory { Memory }
import ./paid_sentence { PaidSentence }
import ./pricing { SentenceId }
import ./quote { Charge, Line }
import ./sentences { core }
import ./state { Bills }

// Whether a discount names a paid sentence in its language, from one of the orders in `relies_on`.
pub fn is_earned(paid: Memory, relies_on: [Int], line: Line, charge: Charge) -> Bool {
  id = charge.found.earlier() else return true
  earlier = paid.get(id) else return false
  earlier.languages.has(charge.language)
    and relies_on.has(id.0)
    and (charge.found is :exact(_)) == (core(earlier.text) == core(line.text))
}

pub fn is_priced(paid: Memory, line: Line, charge: Charge) -> Bool {
  match charge.found {
    :exact(_) => charge.cost == 0
    :near(id, distance) => {
      earlier = paid.get(id) else return false
      0 <= distance <= max(line.words, earlier.words.size) / 4
        and line.words <= 2 * charge.cost <= line.words + 1
        and charge.cost < line.words
    }
    :new => charge.cost == line.words
  }
}

// What a line adds to its bill. A proof can't add up amounts that may overflow, so this stops at a
// number that's more than any order can cost.
pub fn amount_of(line: Line) -> Int {
  claim never panics
  claim result == min(line.total(), Int.max_value())

  Int(min(line.charges.sum(charge => i128(charge.cost)), i128(Int.max_value())))
}

// Whether the sentence has each language once, and no other with its text has any of them.
pub fn is_paid_once(paid: Memory, id: SentenceId, sentence: PaidSentence) -> Bool {
  claim result == paid_once(paid, id, sentence)

  same_text = paid.all_with_key(it => it.core, core(sentence.text)).to_list()
  Set.of(sentence.languages).size == sentence.languages.size
    and same_text.all(((other_id, other)) => {
      other_id == id or not other.languages.any(language => sentence.languages.has(language))
    })
}

pub spec fn paid_once(paid: Memory, id: SentenceId, sentence: PaidSentence) -> Bool {
  sentence.languages.all_distinct(language => language) and every other_id: SentenceId {
    if other_id != id
        and paid.row(other_id) is some(other)
        and core(other.text) == core(sentence.text) {
      every language in other.languages { not sentence.languages.has(language) }
    }
  }
}

// Whether none of the order's sentences is remembered in the language.
pub fn is_forgotten(paid: Memory, number: Int, language: Language) -> Bool {
  claim result == forgotten(paid, number, language)

  paid.all().under(number).to_list().all(((_, row)) => not row.languages.has(language))
}

pub spec fn forgotten(paid: Memory, number: Int, language: Language) -> Bool {
  every id: SentenceId {
    if id.0 == number and paid.row(id) is some(row) { not row.languages.has(language) }
  }
}

// Whether the order's bill has no charge in the language, and no discount from outside `relies_on`.
pub fn is_trimmed(bills: Bills, number: Int, language: Language, relies_on: [Int]) -> Bool {
  claim result == trimmed(bills, number, language, relies_on)

  bills.all().under(number).to_list().all(((_, line)) => {
    line.charges.all(charge => may_stay(charge, language, relies_on))
  })
}

pub spec fn trimmed(bills: Bills, number: Int, language: Language, relies_on: [Int]) -> Bool {
  every id: SentenceId {
    if id.0 == number and bills.row(id) is some(line) {
      every charge in line.charges { may_stay(charge, language, relies_on) }
    }
  }
}

fn may_stay(charge: Charge, canceled: Language, relies_on: [Int]) -> Bool {
  if charge.language == canceled { return false }
  (number, _) = charge.found.earlier() else return true
  relies_on.has(number)
}

pub fn is_in_priority_order(shares: [Share], priority: [Language]) -> Bool {
  every j in 0..shares.size {
    every i in 0..j {
      not outranks(shares[j].language, shares[i].language, priority)
    }
  }
}

fn outranks(language: Language, other: Language, priority: [Language]) -> Bool {
  priority.find(language) is some(at) and not priority[..=at].has(other)
}

// Whether the funded languages are just those that are free, or that fit with all before them and
// with the words that are still held ahead of them.
pub fn is_funded_in_turn(shares: [Share], budget: Budget) -> Bool {
  claim result == funded_in_turn(shares, budget)

  var asked = 0
  for at, share in shares {
    asked += share.cost
    fits = shares[..at].all(each => each.is_funded)
      and asked + words_held_ahead_of(share.language, budget, shares[..at]) <= budget.words_left
    if share.is_funded != (share.cost == 0 or fits) { return false }
  }

  true
}

pub spec fn funded_in_turn(shares: [Share], budget: Budget) -> Bool {
  every at in 0..shares.size { has_its_turn(shares, at, budget) }
}

pub spec fn has_its_turn(shares: [Share], at: Int, budget: Budget) -> Bool {
  require 0 <= at < shares.size

  held = held_ahead_of(shares[at].language, budget, shares[..at])
  fits = shares[..at].all(each => each.is_funded)
    and shares[..at + 1].sum(each => each.cost) + held <= budget.words_left
  shares[at].is_funded == (shares[at].cost == 0 or fits)
}

fn words_held_ahead_of(language: Language, budget: Budget, shares: [Share]) -> Int {
  claim result == held_ahead_of(language, budget, shares)

  var held = 0
  for hold in budget.holds {
    if not outranks(hold.language, language, budget.priority) { continue }
    charged = shares.sum(each => if each.language == hold.language { each.charged() } else { 0 })
    held += max(hold.words - charged, 0)
  }

  held
}

// The words that are held for the languages ranked ahead of this one, once `shares` are charged.
pub spec fn held_ahead_of(language: Language, budget: Budget, shares: [Share]) -> Int {
  budget.holds.sum(hold => {
    if outranks(hold.language, language, budget.priority) { still_held(hold, shares) } else { 0 }
  })
}

spec fn still_held(hold: Hold, shares: [Share]) -> Int {
  charged = shares.sum(each => if each.language == hold.language { each.charged() } else { 0 })
  max(hold.words - charged, 0)
}

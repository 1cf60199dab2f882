// The rules on the stored data that are only proved. Checking them on every write would be too
// slow, since other writers wait for it.
import ./audit
import ./distance
import ./funding { Budget, Share }
import ./language { Language }
import ./memory { Memory }
import ./paid_sentence { PaidSentence }
import ./pricing { SentenceId }
import ./quote { Charge, Line }
import ./sentences { core }
import ./state { Bills, State }

// Whether each new near match says how far its words are from the sentence that it names.
pub spec fn has_true_distances(before: State, after: State) -> Bool {
  every id: SentenceId {
    if before.lines.row(id) is none and after.lines.row(id) is some(line) {
      every charge in line.charges {
        if charge.found is :near(earlier, edits) {
          edits_between(after.paid.row(id), before.paid.row(earlier)) == edits
        }
      }
    }
  }
}

spec fn edits_between(ours: Frozen<PaidSentence>?, theirs: Frozen<PaidSentence>?) -> Int? {
  (a, b) = ((try ours).words, (try theirs).words)
  distance.fewest_edits(a, b, a.size, b.size)
}

// Whether a new order's bill is in just the funded languages, and adds up to each one's share.
pub spec fn is_billed_as_funded(before: State, after: State) -> Bool {
  every number: Int {
    if before.orders.row(number) is none and after.orders.row(number) is some(order) {
      (every place: Int {
        if before.lines.row((number, place)) is none
            and after.lines.row((number, place)) is some(line) {
          line.is_charged_in(quote.funded_languages(order.shares))
        }
      })
        and every share in order.shares {
          added_in(share.language, before.lines, after.lines) == share.charged()
        }
    }
  }
}

pub spec fn added_in(language: Language, before: Bills, after: Bills) -> Int? {
  after.sum_change(before, line => line.cost_in(language))
}

// What's true of all the rows at once. A new server starts out this way, and every change keeps it.
pub spec fn is_valid(state: State) -> Bool { is_all_backed(state) and is_all_funded(state) }

// Whether what's billed or remembered is all in languages that its order still funds.
pub spec fn is_all_funded(state: State) -> Bool {
  (every id: SentenceId {
    if state.lines.row(id) is some(line) {
      every charge in line.charges { funds(state, id.0, charge.language) }
    }
  })
    and every id: SentenceId {
      if state.paid.row(id) is some(row) {
        every language in row.languages { funds(state, id.0, language) }
      }
    }
}

pub spec fn funds(state: State, number: Int, language: Language) -> Bool {
  state.orders.row(number) is some(order) and order.funds(language)
}

// Whether only uncanceled orders' sentences are remembered, and all that their bills rest on is.
pub spec fn is_all_backed(state: State) -> Bool {
  (every id: SentenceId {
    if state.paid.row(id) is not none { is_standing(state, id.0) }
  })
    and every id: SentenceId {
      if state.lines.row(id) is some(line) {
        state.orders.row(id.0) is some(order)
          and (order.status is :canceled or every charge in line.charges {
            is_backed(state.paid, order.relies_on, id, line, charge)
          })
      }
    }
}

pub proof fn new_state_is_valid() { claim is_valid(State {}) }

spec fn is_standing(state: State, number: Int) -> Bool {
  state.orders.row(number) is some(order) and order.status is not :canceled
}

// Whether the sentence that earned a charge's discount is still remembered, and so is its own text.
pub spec fn is_backed(
  paid: Memory,
  relies_on: [Int],
  id: SentenceId,
  line: Line,
  charge: Charge,
) -> Bool {
  payer = if charge.found is :exact(earlier) { earlier } else { id }
  (if charge.found.earlier() is some(source) {
    relies_on.has(source.0) and is_paid_in(paid, source, charge.language)
  })
    and (line.words == 0
      or (is_paid_in(paid, payer, charge.language)
        and paid.row(payer) is some(row)
        and core(row.text) == core(line.text)))
}

spec fn is_paid_in(paid: Memory, id: SentenceId, language: Language) -> Bool {
  paid.row(id) is some(sentence) and sentence.languages.has(language)
}

// An uncanceled order never has a discount from a canceled order or language, whichever came first.
pub proof fn canceled_work_earns_nothing(state: State, id: SentenceId, line: Line, charge: Charge) {
  require is_valid(state),
    is_standing(state, id.0),
    state.lines.row(id) == line,
    line.charges.has(charge)
  claim if charge.found.earlier() is some(source) { is_standing(state, source.0) }
  claim if charge.found.earlier() is some(source) { funds(state, source.0, charge.language) }
}

// Whatever is on an uncanceled order's bill counts as paid for, even if it was free there.
// `ledger.place` charges nothing for such sentences.
pub proof fn billed_work_stays_paid(state: State, id: SentenceId, line: Line, charge: Charge) {
  require is_valid(state),
    is_standing(state, id.0),
    state.lines.row(id) == line,
    line.charges.has(charge)
  claim line.words == 0 or not memory.is_unpaid(state.paid, line.text, charge.language)
}

// Once an order that passes the rule on funding is paid for, the words that are left still cover
// all that's held ahead of each language that it paid for.
pub proof fn held_words_are_not_spent(shares: [Share], budget: Budget, at: Int) {
  require audit.is_in_priority_order(shares, budget.priority), audit.funded_in_turn(shares, budget)
  require 0 <= at < shares.size, shares[at].charged() > 0
  claim budget.words_left - shares.sum(share => share.charged())
    >= audit.held_ahead_of(shares[at].language, budget, shares)

  audit.leaves_what_is_held(shares, budget, at, shares.size)
}

// Whether the language has left the order, its bill and the memory, and no other language has.
pub spec fn has_left(before: State, after: State, number: Int, language: Language) -> Bool {
  after.orders.differs_only_at(before.orders, number)
    and before.orders.row(number) is some(was)
    and after.orders.row(number) is some(order)
    and order.status == was.status
    and (every other: Language { other == language or order.funds(other) == was.funds(other) })
    and bill_lost(before.lines, after.lines, number, language)
    and memory_lost(before.paid, after.paid, after.lines, number, language)
    and audit.forgotten(after.paid, number, language)
    and audit.trimmed(after.lines, number, language, order.relies_on)
}

// Whether one order's bill has lost its charges in the language, and that's all that has changed.
pub spec fn bill_lost(before: Bills, after: Bills, number: Int, language: Language) -> Bool {
  every id: SentenceId {
    if id.0 == number {
      lost_charges(before.row(id), after.row(id), language)
    } else {
      identical(after.row(id), before.row(id))
    }
  }
}

pub spec fn lost_charges(before: Line?, after: Line?, language: Language) -> Bool {
  earlier = before else return after is none
  after is some(line) and line.is_without(earlier, language)
}

// The same for the sentences that the order paid for.
pub spec fn memory_lost(
  before: Memory,
  after: Memory,
  bills: Bills,
  number: Int,
  language: Language,
) -> Bool {
  every id: SentenceId {
    if id.0 == number {
      lost_language(before.row(id), after.row(id), bills.row(id), language)
    } else {
      identical(after.row(id), before.row(id))
    }
  }
}

pub spec fn lost_language(
  before: Frozen<PaidSentence>?,
  after: Frozen<PaidSentence>?,
  billed: Line?,
  language: Language,
) -> Bool {
  earlier = before else return after is none
  if not earlier.languages.has(language) { return identical(after, before) }
  languages = earlier.languages.filter(other => other != language)
  row = after else return languages.is_empty()
  row.text == earlier.text
    and row.words == earlier.words
    and row.month == earlier.month
    and row.languages == languages
    and billed is some(line)
    and row.cost == line.total()
}

part of ledger

// A language costs at most the article's words, and nothing if they've all been paid for.
proof fn cost_of_language(lines: [Line], sentences: [Sentence], paid: Memory, language: Language) {
  require lines.size == sentences.size,
    every at, line in lines { is_right(line, sentences[at], paid) }
  decreases lines.size
  claim lines.sum(line => line.cost_in(language)) <= sentences.sum(it => it.words.size)
  claim if is_paid_for(sentences, language, paid) { lines.sum(line => line.cost_in(language)) == 0 }

  line = lines.last() else return
  last = lines.size - 1
  cost_of_language(lines[..last], sentences[..last], paid, language)
  if line.charges.find_where(charge => charge.language == language) is some(at) {
    quote.cost_of_only_charge(line, at)
  }
}

// A new order that's billed and remembered in just its funded languages leaves all of them so.
proof fn is_placed_funded(before: State, after: State, number: Int) {
  require before.orders.row(number) is none, after.orders.differs_only_at(before.orders, number)
  require every id: SentenceId {
    if after.lines.row(id) is some(line)
        and not identical(after.lines.row(id), before.lines.row(id)) {
      every charge in line.charges { promises.funds(after, id.0, charge.language) }
    }
  }

  require every id: SentenceId {
    if after.paid.row(id) is some(row) and not identical(after.paid.row(id), before.paid.row(id)) {
      after.lines.row(id) is some(line) and row.languages == line.languages_with_a_cost()
    }
  }

  claim if promises.is_all_funded(before) { promises.is_all_funded(after) }
}

proof fn stays_funded(before: State, after: State, number: Int, language: Language) {
  require has_left(before, after, number, language)
  claim if promises.is_all_funded(before) { promises.is_all_funded(after) }
}

proof fn stays_backed(before: State, after: State, number: Int, language: Language) {
  require has_left(before, after, number, language)
  require every other: Int { not before.relies_in(other, number, language) }
  claim if promises.is_valid(before) { promises.is_all_backed(after) }

  if not promises.is_valid(before) { return }
  prove every id: SentenceId {
    every charge: quote.Charge { is_backed_if_billed(after, id, charge) }
  } by {
    charge_stays_backed(before, after, number, language, id, charge)
  }
}

spec fn is_backed_if_billed(state: State, id: SentenceId, charge: quote.Charge) -> Bool {
  line = state.lines.row(id) else return true
  order = state.orders.row(id.0) else return true
  order.status is :canceled
    or not line.charges.has(charge)
    or promises.is_backed(state.paid, order.relies_on, id, line, charge)
}

proof fn charge_stays_backed(
  before: State,
  after: State,
  number: Int,
  language: Language,
  id: SentenceId,
  charge: quote.Charge,
) {
  require has_left(before, after, number, language), promises.is_valid(before)
  require not before.relies_in(id.0, number, language)
  claim is_backed_if_billed(after, id, charge)

  line = after.lines.row(id) else return
  earlier = before.lines.row(id) else return
  was = before.orders.row(id.0) else return
  if was.status is :canceled or not line.charges.has(charge) { return }
  prove promises.is_backed(before.paid, was.relies_on, id, earlier, charge)
  prove charge.language != language or (id.0 != number and charge.found.earlier()?.0 != number)
}

part of ledger

// A language costs at most the article's words, and nothing if they've all been paid for.
proof fn cost_of_language(lines: [Line], sentences: [Sentence], paid: Memory, language: Language) {
  require lines.size == sentences.size,
    every at, line in lines { is_right(line, sentences[at], paid) }
  decreases lines.size
  claim lines.sum(line => line.cost_in(language)) <= sentences.sum(it => it.words.size)
  claim if is_paid_for(sentences, language, paid) { lines.sum(line => line.cost_in(language)) == 0 }

  line = lines.last() else return
  last = lines.size - 1
  cost_of_language(lines[..last], sentences[..last], paid, language)
  if line.charges.find_where(charge => charge.language == language) is some(at) {
    quote.cost_of_only_charge(line, at)
  }
}

// A new order that's billed and remembered in just its funded languages leaves all of them so.
proof fn is_placed_funded(before: State, after: State, number: Int) {
  require before.orders.row(number) is none, after.orders.differs_only_at(before.orders, number)
  require every id: SentenceId {
    if after.lines.row(id) is some(line)
        and not identical(after.lines.row(id), before.lines.row(id)) {
      every charge in line.charges { promises.funds(after, id.0, charge.language) }
    }
  }

  require every id: SentenceId {
    if after.paid.row(id) is some(row) and not identical(after.paid.row(id), before.paid.row(id)) {
      after.lines.row(id) is some(line) and row.languages == line.languages_with_a_cost()
    }
  }

  claim if promises.is_all_funded(before) { promises.is_all_funded(after) }
}

// Whether the language has left the order, its bill and the memory, and no other language has.
spec fn has_left(before: State, after: State, number: Int, language: Language) -> Bool {
  after.orders.differs_only_at(before.orders, number)
    and before.orders.row(number) is some(was)
    and after.orders.row(number) is some(order)
    and order.status == was.status
    and (every other: Language { other == language or order.funds(other) == was.funds(other) })
    and bill_lost(before.lines, after.lines, number, language)
    and memory_lost(before.paid, after.paid, after.lines, number, language)
    and audit.forgotten(after.paid, number, language)
    and audit.trimmed(after.lines, number, language, order.relies_on)
}

// Whether one order's bill has lost its charges in the language, and that's all that has changed.
spec fn bill_lost(before: Bills, after: Bills, number: Int, language: Language) -> Bool {
  every id: SentenceId {
    if id.0 == number {
      lost_charges(before.row(id), after.row(id), language)
    } else {
      identical(after.row(id), before.row(id))
    }
  }
}

spec fn lost_charges(before: Line?, after: Line?, language: Language) -> Bool {
  earlier = before else return after is none
  after is some(line) and line.is_without(earlier, language)
}

// The same for the sentences that the order paid for.
spec fn memory_lost(
  before: Memory,
  after: Memory,
  bills: Bills,
  number: Int,
  language: Language,
) -> Bool {
  every id: SentenceId {
    if id.0 == number {
      lost_language(before.row(id), after.row(id), bills.row(id), language)
    } else {
      identical(after.row(id), before.row(id))
    }
  }
}

spec fn lost_language(
  before: Frozen<PaidSentence>?,
  after: Frozen<PaidSentence>?,
  billed: Line?,
  language: Language,
) -> Bool {
  earlier = before else return after is none
  if not earlier.languages.has(language) { return identical(after, before) }
  languages = earlier.languages.filter(other => other != language)
  row = after else return languages.is_empty()
  row.text == earlier.text
    and row.words == earlier.words
    and row.month == earlier.month
    and row.languages == languages
    and billed is some(line)
    and row.cost == line.total()
}

proof fn stays_funded(before: State, after: State, number: Int, language: Language) {
  require has_left(before, after, number, language)
  claim if promises.is_all_funded(before) { promises.is_all_funded(after) }
}

proof fn stays_backed(before: State, after: State, number: Int, language: Language) {
  require has_left(before, after, number, language)
  require every other: Int { not before.relies_in(other, number, language) }
  claim if promises.is_valid(before) { promises.is_all_backed(after) }

  if not promises.is_valid(before) { return }
  prove every id: SentenceId {
    every charge: quote.Charge { is_backed_if_billed(after, id, charge) }
  } by {
    charge_stays_backed(before, after, number, language, id, charge)
  }
}

spec fn is_backed_if_billed(state: State, id: SentenceId, charge: quote.Charge) -> Bool {
  line = state.lines.row(id) else return true
  order = state.orders.row(id.0) else return true
  order.status is :canceled
    or not line.charges.has(charge)
    or promises.is_backed(state.paid, order.relies_on, id, line, charge)
}

proof fn charge_stays_backed(
  before: State,
  after: State,
  number: Int,
  language: Language,
  id: SentenceId,
  charge: quote.Charge,
) {
  require has_left(before, after, number, language), promises.is_valid(before)
  require not before.relies_in(id.0, number, language)
  claim is_backed_if_billed(after, id, charge)

  line = after.lines.row(id) else return
  earlier = before.lines.row(id) else return
  was = before.orders.row(id.0) else return
  if was.status is :canceled or not line.charges.has(charge) { return }
  prove earlier.charges.has(charge)
  prove promises.is_backed(before.paid, was.relies_on, id, earlier, charge)
  prove was.funds(charge.language)
  prove charge.language != language or (id.0 != number and charge.found.earlier()?.0 != number)
}

// The changes that orders make to the stored data.
part proofs/ledger

import error
import time { YearMonth }
import server/saved_state { Tx }
import ./audit
import ./funding { Share }
import ./language { Language }
import ./memory { Memory }
import ./paid_sentence { PaidSentence }
import ./pricing { Match, SentenceId }
import ./promises { added_in, bill_lost, has_left, lost_charges, lost_language, memory_lost }
import ./quote { Line, Quote }
import ./sentences { core, Fingerprint, Sentence, Wording }
import ./shelf { Shelf }
import ./state { Bills, manager_role, month_of, Order, Refusal, set_marks, State, Writer }

// What a writer asks to have translated.
pub type Submission {
  article: Text,
  pub readonly sentences: List<Sentence>,
  wording: Wording?,
  languages: List<Language>,
}
  claim @sentences.all_distinct(sentence => core(sentence.text))
  claim @languages.all_distinct(language => language)

pub fn Submission.new(article: Str, text: Str, languages: [Language]) -> Submission {
  Submission {
    article,
    sentences: sentences.distinct(text),
    wording: sentences.wording(text),
    languages: Set.of(languages).keys(),
  }
}

// For a saved text, which has already been split. It has no wording if an earlier release took it.
pub fn Submission.of(
  article: Str,
  text: [Sentence],
  wording: Wording?,
  language: Language,
) -> Submission {
  Submission { article, sentences: sentences.without_repeats(text), wording, languages: [language] }
}

fn Submission.fingerprint(self) -> Fingerprint {
  sentences.fingerprint(@sentences.map(sentence => sentence.text))
}

// Each sentence's match in each language, in the memory as it was before `next_order`.
pub type Search {
  submission: Submission,
  paid: Memory,
  matches: List<List<Match>>,
  next_order: Int,
}
  claim @matches.size == @submission.sentences.size
  claim every at, sentence in @submission.sentences {
    memory.are_true_matches(@paid, sentence, @submission.languages, @matches[at])
  }

// This is the slow part of an order. It's done before the change, which other writers wait for.
pub fn search(state: State, submission: Submission) -> Search {
  Submission { sentences, languages, .. } = submission
  matches = sentences.map(sentence => memory.matches(state.paid, sentence, languages))
  Search { submission, paid: copy state.paid, matches, next_order: state.next_order_number() }
}

// Does the same for a submission in just the shelf's language, whose sentences the shelf seeks.
pub fn search_shelf(state: State, submission: Submission, shelf: Shelf) -> Search {
  Submission { sentences, languages, .. } = submission
  matches = sentences.map(it => memory.confirmed(state.paid, it, languages, shelf.closest(it)))
  Search { submission, paid: copy state.paid, matches, next_order: shelf.next_order }
}

// Prices a submission as things are now, including any orders that came after the search.
pub fn quote_for(state: State, earlier: Search, now: Moment) -> Quote {
  claim every language: Language {
    result.shares.any(share => share.language == language)
      == earlier.submission.languages.has(language)
  }

  claim every share in result.shares {
    share.cost <= earlier.submission.sentences.sum(it => it.words.size)
      and if is_paid_for(earlier.submission.sentences, share.language, state.paid) {
        share.cost == 0
      }
  }

  claim audit.is_in_priority_order(result.shares, state.plan.priority)
  claim audit.funded_in_turn(result.shares, state.budget(month_of(now)))
  claim result.lines.size == earlier.submission.sentences.size
  claim every at, line in result.lines {
    is_right(line, earlier.submission.sentences[at], state.paid)
  }

  Submission { sentences, languages, .. } = earlier.submission
  matches = List.filled_by(sentences.size, at => {
    memory.improved(
      state.paid,
      sentences[at],
      languages,
      earlier.paid,
      earlier.matches[at],
      earlier.next_order,
    )
  })

  priced = quote.of(sentences, languages, matches, state.budget(month_of(now)))
  prove every share in priced.shares {
    share.cost <= sentences.sum(it => it.words.size)
      and if is_paid_for(sentences, share.language, state.paid) { share.cost == 0 }
  } by {
    cost_of_language(priced.lines, sentences, state.paid, share.language)
  }

  priced
}

// Whether each of the line's charges is the price of a true match, and is free if it was paid for.
spec fn is_right(line: Line, sentence: Sentence, paid: Memory) -> Bool {
  line.text == sentence.text
    and line.words == sentence.words.size
    and line.charges.all_distinct(charge => charge.language)
    and every charge in line.charges {
      memory.is_true_match(paid, sentence, charge.language, charge.found)
        and (charge.found is :exact(_) or memory.is_unpaid(paid, line.text, charge.language))
        and charge.cost == pricing.price(charge.found, line.words)
    }
}

spec fn is_paid_for(sentences: [Sentence], language: Language, paid: Memory) -> Bool {
  every sentence in sentences { not memory.is_unpaid(paid, sentence.text, language) }
}

// Charges for the languages that fit, and returns the new order's number.
pub fn place(
  edit state: State,
  tx: Tx,
  earlier: Search,
  writer: Writer,
  catch_up: Int? = none,
) -> Int {
  // Sentences that have all been paid for are accepted for nothing, in any order and with no words
  // left.
  claim every language in earlier.submission.languages {
    if is_paid_for(earlier.submission.sentences, language, old state.paid) {
      succeeds
        and state.orders.row(result) is some(order)
        and order.shares.has(Share { language, cost: 0, is_funded: true })
    }
  }

  // An order isn't refused if one language would fit at full price, beside what's held ahead of it.
  claim every language in earlier.submission.languages {
    if earlier.submission.sentences.sum(it => it.words.size)
          + audit.held_ahead_of(language, (old state).budget(month_of(tx.now)), [])
        <= (old state).words_left(month_of(tx.now)) {
      succeeds
    }
  }

  // The order is for just the languages that were asked for, and its bill has every sentence.
  claim if succeeds {
    state.orders.row(result) is some(order)
      and (every language: Language {
        order.shares.any(share => share.language == language)
          == earlier.submission.languages.has(language)
      })
      and every at, sentence in earlier.submission.sentences {
        state.lines.row((result, at + 1)) is some(line)
          and line.text == sentence.text
          and line.words == sentence.words.size
      }
  }

  // Proving these here saves each route that places an order from searching for them.
  claim if succeeds { promises.has_true_distances(old state, state) }
  claim if succeeds and promises.is_all_backed(old state) { promises.is_all_backed(state) }
  claim if succeeds and promises.is_all_funded(old state) { promises.is_all_funded(state) }

  (submission, priced) = (earlier.submission, quote_for(state, earlier, tx.now))
  spec budget = state.budget(month_of(tx.now))
  spec full_price = submission.sentences.sum(it => it.words.size)
  prove every language in submission.languages {
    if full_price + audit.held_ahead_of(language, budget, []) <= budget.words_left {
      priced.shares.any(share => share.is_funded)
    }
  } by {
    audit.first_is_funded(priced.shares, budget, language, full_price)
  }

  if not priced.shares.any(share => share.is_funded) {
    fail error.new(402, "too few words are left for the first language", code: "out_of_words")
  }

  (number, month) = (state.next_order_number(), month_of(tx.now))
  lines = priced.funded_lines()
  prove every at, line in lines { is_right(line, submission.sentences[at], state.paid) }
  prove every line in lines {
    every charge in line.charges { audit.is_priced(state.paid, line, charge) }
  }

  prove every line in lines {
    every charge in line.charges {
      if charge.found is :near(_, _) { line.total() > 0 }
    }
  }

  prove every line in lines {
    every charge in line.charges {
      priced.shares.any(share => share.is_funded and share.language == charge.language)
    }
  }

  cost = save_bill(edit state.lines, number, lines)
  remember(edit state.paid, number, lines, submission.sentences, month)
  state.words_used.put(month, state.used_in(month) + cost)
  state.orders.insert(number, Order {
    article: submission.article,
    writer_id: writer.id,
    writer_name: writer.name,
    placed_at: tx.now,
    month,
    shares: priced.shares,
    cost,
    relies_on: quote.earlier_orders(lines),
    fingerprint: submission.fingerprint(),
    catch_up,
    wording: submission.wording,
  })

  proof is_placed_funded(old state, state, number)
  number
}

// Returns what the bill adds up to.
fn save_bill(edit bills: Bills, number: Int, lines: [Line]) -> Size {
  claim result == lines.sum(line => line.total())
  claim bills.sum_change(old bills, audit.amount_of) == result
  claim every language: Language {
    added_in(language, old bills, bills) == lines.sum(line => line.cost_in(language))
  }

  claim every id: SentenceId {
    if is_among(id, number, lines.size) {
      (old bills).row(id) is none and identical(bills.row(id), some(lines[id.1 - 1]))
    } else {
      identical(bills.row(id), (old bills).row(id))
    }
  }

  var cost = 0
  for at, line in lines {
    invariant every id: SentenceId {
      if is_among(id, number, at) {
        (old bills).row(id) is none and identical(bills.row(id), some(lines[id.1 - 1]))
      } else {
        identical(bills.row(id), (old bills).row(id))
      }
    }

    bills.insert((number, at + 1), line)
    cost += line.cost()
  }

  cost
}

// Whether it's one of an order's first `count` sentences.
spec fn is_among(id: SentenceId, number: Int, count: Int) -> Bool {
  id.0 == number and 1 <= id.1 <= count
}

// A free sentence isn't remembered again, so a discount always names the order that paid.
fn remember(
  edit paid: Memory,
  number: Int,
  lines: [Line],
  sentences: [Sentence],
  month: YearMonth,
) {
  proved require sentences.size == lines.size
    and sentences.all_distinct(sentence => core(sentence.text))
  proved require every at, line in lines { is_right(line, sentences[at], paid) }
  claim every id: SentenceId {
    if (old paid).row(id) is none and paid.row(id) is some(row) { audit.paid_once(paid, id, row) }
  }

  claim every id: SentenceId {
    if is_among(id, number, lines.size) and lines[id.1 - 1].total() > 0 {
      (old paid).row(id) is none
        and paid.row(id) is some(row)
        and is_record_of(row, lines[id.1 - 1], sentences[id.1 - 1])
    } else {
      identical(paid.row(id), (old paid).row(id))
    }
  }

  for at, line in lines {
    invariant every id: SentenceId {
      if is_among(id, number, at) and lines[id.1 - 1].total() > 0 {
        (old paid).row(id) is none
          and paid.row(id) is some(row)
          and is_record_of(row, lines[id.1 - 1], sentences[id.1 - 1])
      } else {
        identical(paid.row(id), (old paid).row(id))
      }
    }

    if line.cost() == 0 { continue }
    (words, languages) = (sentences[at].words, line.paid_languages())
    row = PaidSentence { text: line.text, words, languages, month, cost: line.cost() }
    paid.insert((number, at + 1), Frozen.of(row))
  }
}

spec fn is_record_of(row: PaidSentence, line: Line, sentence: Sentence) -> Bool {
  row.text == line.text
    and row.words == sentence.words
    and row.cost == line.total()
    and row.languages == line.languages_with_a_cost()
}

// Keeps a submission that no language had the words for, as its article's current text.
pub fn keep_refused(edit state: State, tx: Tx, submission: Submission, writer: Writer) {
  state.refusal_count += 1
  state.refusals.put(submission.article, Refusal {
    position: (state.orders.size(), state.refusal_count),
    writer,
    submitted_at: tx.now,
    fingerprint: submission.fingerprint(),
    wording: submission.wording,
  })

  state.refused_texts.put(submission.article, submission.sentences)
  set_marks(edit state.marks, submission.article, submission.languages, :refused)
}

// An order or its language can't be canceled while these have discounts from it.
pub data ReliedOn { orders: List<Int> }

// Gives the order's words back to the month that was charged, and forgets its sentences.
pub fn cancel(edit state: State, tx: Tx, number: Int) {
  claim succeeds
    == ((old state).orders.row(number) is some(was)
      and was.status is :open
      and (was.writer_id == tx.user_id or tx.role >= manager_role)
      and (old state).orders_relying_on(number).is_empty())
  claim if succeeds { state.orders.row(number)?.status == :canceled }

  order = order_to_cancel(state, tx, number)
  orders = state.orders_relying_on(number)
  if not orders.is_empty() { fail ReliedOn { orders } }

  _ = state.paid.remove_range(:under(number))
  state.words_used.put(order.month, state.used_in(order.month) - order.cost)
  state.orders.put(number, Order { ..order, status: :canceled })
}

// Does the same for just one language, which also leaves the order's bill.
pub fn cancel_language(edit state: State, tx: Tx, number: Int, language: Language) {
  claim succeeds
    == ((old state).orders.row(number) is some(was)
      and was.status is :open
      and (was.writer_id == tx.user_id or tx.role >= manager_role)
      and was.shares.any(share => share.is_funded and share.language == language)
      and was.shares.any(share => share.is_funded and share.language != language)
      and every other: Int { not (old state).relies_in(other, number, language) })

  // The month gets back what the language cost, and it's no longer funded, so it can't again.
  claim if succeeds and (old state).orders.row(number) is some(was) {
    (old state).used_in(was.month) - state.used_in(was.month)
        == was.shares.sum(it => if it.language == language and it.is_funded { it.cost } else { 0 })
      and state.orders.row(number) is some(now)
      and not now.funds(language)
  }

  claim every other: Int {
    other == number or identical(state.orders.row(other), (old state).orders.row(other))
  }

  // The bill and the memory lose just this language, and no discount is left without its source.
  claim if succeeds { has_left(old state, state, number, language) }
  claim if succeeds and promises.is_valid(old state) { promises.is_all_backed(state) }
  claim if succeeds and promises.is_all_funded(old state) { promises.is_all_funded(state) }

  order = order_to_cancel(state, tx, number)
  if not order.funds(language) {
    fail error.conflict("the order doesn't fund that language", code: "not_funded")
  }

  if not order.funds_other_than(language) {
    fail error.conflict("it funds no other language, so cancel the order", code: "last_language")
  }

  orders = state.orders_relying_in(number, language)
  if not orders.is_empty() { fail ReliedOn { orders } }

  if order.catch_up is not none { panic("a catch-up's order has one language") }
  refund = remove_charges(edit state.lines, number, language)
  if refund != order.charged_in(language) { panic("a language's charges add up to its cost") }
  forget_language(edit state.paid, state.lines, number, language)
  state.words_used.put(order.month, state.used_in(order.month) - refund)
  shares = order.shares.map(share => {
    if share.language == language {
      Share { ..share, is_funded: false, is_canceled: true }
    } else {
      share
    }
  })

  relies_on = quote.earlier_orders(state.lines.all().under(number).values())
  state.orders.put(number, Order { ..order, shares, cost: order.cost - refund, relies_on })
  proof stays_funded(old state, state, number, language)
  proof stays_backed(old state, state, number, language)
}

// Returns what they added up to.
fn remove_charges(edit bills: Bills, number: Int, language: Language) -> Int {
  claim bills.sum_change(old bills, audit.amount_of) == -result
  claim bill_lost(old bills, bills, number, language)

  var removed = 0
  ids = bills.keys_in(:under(number))
  for done, id in ids {
    invariant bills.sum_change(old bills, audit.amount_of) == -removed
    invariant every each: SentenceId {
      if ids[..done].has(each) {
        lost_charges((old bills).row(each), bills.row(each), language)
      } else {
        identical(bills.row(each), (old bills).row(each))
      }
    }

    line = bills.get(id) else panic("the bill has this line")
    rest = line.without(language)
    removed += line.cost() - rest.cost()
    bills.put(id, rest)
  }

  removed
}

// `bills` no longer has the language's charges.
fn forget_language(edit paid: Memory, bills: Bills, number: Int, language: Language) {
  claim memory_lost(old paid, paid, bills, number, language)

  ids = paid.keys_in(:under(number))
  for done, id in ids {
    invariant every each: SentenceId {
      if ids[..done].has(each) {
        lost_language((old paid).row(each), paid.row(each), bills.row(each), language)
      } else {
        identical(paid.row(each), (old paid).row(each))
      }
    }

    row = paid.get(id) else panic("the memory has this sentence")
    if not row.languages.has(language) { continue }
    languages = row.languages.filter(other => other != language)
    if languages.is_empty() {
      paid.remove(id)
    } else {
      line = bills.get(id) else panic("a paid sentence is on a bill")
      paid.put(id, Frozen.of(PaidSentence { ..row, languages, cost: line.cost() }))
    }
  }
}

fn order_to_cancel(state: State, tx: Tx, number: Int) -> Order {
  order = error.found(state.orders.get(number))
  if order.writer_id != tx.user_id and tx.role < manager_role {
    fail error.forbidden("only its writer or the manager can cancel an order", code: "not_yours")
  }

  check_open(order)
  order
}

// Records that the translations came back, after which their words can't be refunded.
pub fn deliver(edit state: State, number: Int) {
  order = error.found(state.orders.get(number))
  check_open(order)
  state.orders.put(number, Order { ..order, status: :delivered })
}

fn check_open(order: Order) {
  match order.status {
    :open => {}
    :delivered => fail error.conflict("the order has been delivered", code: "delivered")
    :canceled => fail error.conflict("the order has been canceled", code: "canceled")
  }
}

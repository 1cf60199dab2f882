// The changes that orders make to the stored data.
import error
import server/saved_state { Tx }
import ./language { Language }
import ./memory { Memory, PaidSentence }
import ./pricing { Match }
import ./quote { Quote }
import ./sentences { Sentence }
import ./state { manager_role, month_of, Order, State }

// What a writer asks to have translated.
pub data Submission { article: Text, sentences: List<Sentence>, languages: List<Language> }

// Each sentence's match in each language, in the memory as it was before `next_order`.
pub type Search {
  submission: Submission,
  paid: Memory,
  matches: List<List<Match>>,
  next_order: Int,
}
  claim @matches.size == @submission.sentences.size
  claim every at, sentence in @submission.sentences {
    memory.are_true_matches(@paid, sentence, @submission.languages, @matches[at])
  }

// This is the slow part of an order. It's done before the change, which other writers wait for.
pub fn search(state: State, submission: Submission) -> Search {
  Submission { sentences, languages, .. } = submission
  matches = sentences.map(sentence => memory.matches(state.paid, sentence, languages))
  Search { submission, paid: copy state.paid, matches, next_order: state.next_order_number() }
}

// Prices a submission as things are now, including any orders that came after the search.
pub fn quote_for(state: State, earlier: Search, now: Moment) -> Quote {
  Submission { sentences, languages, .. } = earlier.submission
  matches = List.filled_by(sentences.size, at => {
    memory.improved(
      state.paid,
      sentences[at],
      languages,
      earlier.paid,
      earlier.matches[at],
      earlier.next_order,
    )
  })

  quote.of(sentences, languages, matches, state.plan.priority, state.words_left(month_of(now)))
}

// Charges for the languages that fit, and returns the new order's number.
pub fn place(edit state: State, tx: Tx, earlier: Search, writer_name: Str) -> Int {
  (submission, priced) = (earlier.submission, quote_for(state, earlier, tx.now))
  if not priced.shares.any(share => share.is_funded) {
    fail error.new(402, "too few words are left for the first language", code: "out_of_words")
  }

  (number, month, cost) = (state.next_order_number(), month_of(tx.now), priced.cost())
  lines = priced.funded_lines()
  for at, line in lines {
    id = (number, at + 1)
    state.lines.insert(id, line)

    // A free sentence isn't remembered again, so a discount always names the order that paid.
    if line.cost() > 0 {
      (words, languages) = (submission.sentences[at].words, line.paid_languages())
      paid = PaidSentence { text: line.text, words, languages, month, cost: line.cost() }
      state.paid.insert(id, Frozen.of(paid))
    }
  }

  state.words_used.put(month, state.used_in(month) + cost)
  state.orders.insert(number, Order {
    article: submission.article,
    writer_id: tx.user_id,
    writer_name,
    placed_at: tx.now,
    month,
    shares: priced.shares,
    cost,
    relies_on: quote.earlier_orders(lines),
  })

  number
}

// An order can't be canceled while these have discounts from it.
pub data ReliedOn { orders: List<Int> }

// Gives the order's words back to the month that was charged, and forgets its sentences.
pub fn cancel(edit state: State, tx: Tx, number: Int) {
  order = error.found(state.orders.get(number))
  if order.writer_id != tx.user_id and tx.role < manager_role {
    fail error.forbidden("only its writer or the manager can cancel an order", code: "not_yours")
  }

  check_open(order)
  orders = state.orders_relying_on(number)
  if not orders.is_empty() { fail ReliedOn { orders } }

  _ = state.paid.remove_range(:under(number))
  state.words_used.put(order.month, state.used_in(order.month) - order.cost)
  state.orders.put(number, Order { ..order, status: :canceled })
}

// Records that the translations came back, after which their words can't be refunded.
pub fn deliver(edit state: State, number: Int) {
  order = error.found(state.orders.get(number))
  check_open(order)
  state.orders.put(number, Order { ..order, status: :delivered })
}

fn check_open(order: Order) {
  match order.status {
    :open => {}
    :delivered => fail error.conflict("the order has been delivered", code: "delivered")
    :canceled => fail error.conflict("the order has been canceled", code: "canceled")
  }
}

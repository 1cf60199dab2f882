// The changes that orders make to the stored data.
import error
import server/saved_state { Tx }
import ./language { Language }
import ./funding
import ./memory { PaidSentence }
import ./quote { Quote }
import ./sentences { Sentence }
import ./state { month_of, Order, State }

// What a writer asks to have translated.
pub data Submission { article: Text, sentences: List<Sentence>, languages: List<Language> }

fn quote_for(state: State, submission: Submission, now: Moment) -> Quote {
  languages = funding.in_priority_order(submission.languages, state.plan.priority)
  matches = submission.sentences.map(sentence => memory.matches(state.paid, sentence, languages))
  quote.of(submission.sentences, languages, matches, state.words_left(month_of(now)))
}

// Charges for the languages that fit, and returns the new order's number.
pub fn place(edit state: State, tx: Tx, submission: Submission, writer_name: Str) -> Int {
  priced = quote_for(state, submission, tx.now)
  if not priced.shares.any(share => share.is_funded) {
    fail error.new(402, "too few words are left for the first language", code: "out_of_words")
  }

  number = state.next_order_number()
  for at, line in priced.funded_lines() {
    id = (number, at + 1)
    state.lines.insert(id, line)

    // A free sentence isn't remembered again, so a discount always names the order that paid.
    if line.cost() > 0 {
      words = submission.sentences[at].words
      paid = PaidSentence { text: line.text, words, languages: line.paid_languages() }
      state.paid.insert(id, Frozen.of(paid))
    }
  }

  (month, cost) = (month_of(tx.now), priced.cost())
  state.words_used.put(month, state.used_in(month) + cost)
  state.orders.insert(number, Order {
    article: submission.article,
    writer_id: tx.user_id,
    writer_name,
    placed_at: tx.now,
    month,
    shares: priced.shares,
    cost,
  })

  number
}

import ./funding { Share }
import ./paid_sentence { PaidSentence }
import ./pricing { Match }
import ./quote { Charge, Line }
import ./state { month_of }

fn old_line(text: Str, found: Match, cost: Size) -> Line {
  Line { text, words: 4, occurrences: 1, charges: [Charge { language: "fr", found, cost }] }
}

test "a sentence that was billed with its step number waits without it, and just once" {
  var state = State {}
  (placed_at, month) = (Moment.epoch(), month_of(Moment.epoch()))
  paid = PaidSentence { text: "Tap Go.", words: ["tap", "go"], languages: ["fr"], month, cost: 4 }
  for place in 1..=2 {
    text = "Step {place}: Tap Go."
    state.paid.insert((1, place), Frozen.of(paid))
    state.lines.insert((1, place), old_line(text, :new, 4))
    state.lines.insert((2, place), old_line(text, :exact((1, place)), 0))
  }

  state.orders.insert(each(1, 2), Order {
    article: "faq",
    writer_id: "ann",
    writer_name: "ann",
    placed_at,
    month,
    shares: [Share { language: "de", cost: 8 }],
    cost: 0,
    relies_on: [],
  })

  expect entries(state)[0].sentences(state) == sentences.distinct("Tap Go. Tap Go.")
}

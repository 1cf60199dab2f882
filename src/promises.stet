// The rules on the stored data that are only proved. Checking them on every write would be too
// slow, since other writers wait for it.
import ./distance
import ./language { Language }
import ./memory { PaidSentence }
import ./pricing { SentenceId }
import ./quote
import ./state { Bills, State }

// Whether each new near match says how far its words are from the sentence that it names.
pub spec fn has_true_distances(before: State, after: State) -> Bool {
  every id: SentenceId {
    if before.lines.row(id) is none and after.lines.row(id) is some(line) {
      every charge in line.charges {
        if charge.found is :near(earlier, edits) {
          edits_between(after.paid.row(id), before.paid.row(earlier)) == edits
        }
      }
    }
  }
}

spec fn edits_between(ours: Frozen<PaidSentence>?, theirs: Frozen<PaidSentence>?) -> Int? {
  (a, b) = ((try ours).words, (try theirs).words)
  distance.fewest_edits(a, b, a.size, b.size)
}

// Whether a new order's bill is in just the funded languages, and adds up to each one's share.
pub spec fn is_billed_as_funded(before: State, after: State) -> Bool {
  every number: Int {
    if before.orders.row(number) is none and after.orders.row(number) is some(order) {
      (every place: Int {
        if before.lines.row((number, place)) is none
            and after.lines.row((number, place)) is some(line) {
          line.is_charged_in(quote.funded_languages(order.shares))
        }
      })
        and every share in order.shares {
          added_in(share.language, before.lines, after.lines) == share.charged()
        }
    }
  }
}

pub spec fn added_in(language: Language, before: Bills, after: Bills) -> Int? {
  after.sum_change(before, line => line.cost_in(language))
}

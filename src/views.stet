// What clients are sent. These have types of their own, so that stored rows can change apart from
// the API.
import json { Json }
import ./funding { Share }
import ./pricing { Match }
import ./quote { Line }
import ./state { Order, State }

data LanguageView is Json { language: Text, cost: Int, funded: Bool }

// The sentence that earned a discount.
data EarlierView is Json { order: Int, sentence: Int }

// `cost` is for each of the languages.
data ChargeView { languages: List<Text>, kind: Literal, cost: Int, earlier: EarlierView? }
ChargeView is Json { kind as "match" }

data SentenceView is Json {
  sentence: Int,
  text: Text,
  words: Int,
  occurrences: Int,
  cost: Int,
  charges: List<ChargeView>,
}

pub data OrderView is Json {
  id: Int,
  article: Text,
  writer: Text,
  placed_at: Moment,
  cost: Int,
  languages: List<LanguageView>,
  sentences: List<SentenceView>? = none,
}

pub fn summary(number: Int, order: Order) -> OrderView {
  OrderView {
    id: number,
    article: order.article,
    writer: order.writer_name,
    placed_at: order.placed_at,
    cost: order.cost,
    languages: order.shares.map(language_view),
  }
}

// Returns none if there's no such order.
pub fn bill(state: State, number: Int) -> OrderView? {
  order = try state.orders.get(number)
  lines = state.lines.all().under(number).values()
  OrderView { ..summary(number, order), sentences: costliest_first(lines) }
}

fn language_view(share: Share) -> LanguageView {
  LanguageView { language: "{share.language}", cost: share.cost, funded: share.is_funded }
}

fn costliest_first(lines: [Line]) -> List<SentenceView> {
  List.filled_by(lines.size, at => sentence_view(at + 1, lines[at])).sorted_by(view => -view.cost)
}

// Languages with the same match share an entry, which is usually all of them.
fn sentence_view(place: Int, line: Line) -> SentenceView {
  charges = line.charges.group_by(charge => charge.found).map((found, alike) => {
    kind: Literal = match found {
      :exact(_) => "exact"
      :near(_, _) => "near"
      :new => "new"
    }

    languages = alike.map(charge => "{charge.language}")
    ChargeView { languages, kind, cost: alike[0].cost, earlier: earlier_view(found) }
  })

  Line { text, words, occurrences, .. } = line
  SentenceView { sentence: place, text, words, occurrences, cost: line.cost(), charges }
}

fn earlier_view(found: Match) -> EarlierView? {
  (order, sentence) = try found.earlier()
  EarlierView { order, sentence }
}

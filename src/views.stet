// What clients are sent. These have types of their own, so that stored rows can change apart from
// the API.
import format
import json { Json }
import ./funding { Share }
import ./pricing { Match, SentenceId }
import ./quote { Line, Quote }
import ./state { Order, State }

data LanguageView is Json { language: Text, cost: Int, funded: Bool, canceled: Bool? }

// The sentence that earned a discount. `distance` is how many words were added, removed or
// replaced.
data EarlierView is Json { order: Int, sentence: Int, text: Text, distance: Int }

// `cost` is for each of the languages.
data ChargeView { languages: List<Text>, kind: Literal, cost: Int, earlier: EarlierView? }
ChargeView is Json { kind as "match" }

data SentenceView is Json {
  sentence: Int,
  text: Text,
  words: Int,
  occurrences: Int,
  cost: Int,
  charges: List<ChargeView>,
}

pub data OrderView is Json {
  id: Int,
  article: Text,
  writer: Text,
  placed_at: Moment,
  status: Text,
  cost: Int,
  languages: List<LanguageView>,
  sentences: List<SentenceView>? = none,
}

pub data QuoteView is Json {
  cost: Int,
  languages: List<LanguageView>,
  sentences: List<SentenceView>,
}

// Unlike a bill, it prices each sentence in the languages that don't fit too, to show what to trim.
pub fn quote(state: State, priced: Quote) -> QuoteView {
  languages = priced.shares.map(language_view)
  QuoteView { cost: priced.cost(), languages, sentences: costliest_first(state, priced.lines) }
}

pub fn summary(number: Int, order: Order) -> OrderView {
  OrderView {
    id: number,
    article: order.article,
    writer: order.writer_name,
    placed_at: order.placed_at,
    status: order.status.name,
    cost: order.cost,
    languages: order.shares.map(language_view),
  }
}

// Returns none if there's no such order.
pub fn bill(state: State, number: Int) -> OrderView? {
  order = try state.orders.get(number)
  lines = state.lines.all().under(number).values()
  OrderView { ..summary(number, order), sentences: costliest_first(state, lines) }
}

pub data EditView is Json {
  order: Int,
  article: Text,
  writer: Text,
  billed: format.Flat<SentenceView>,
}

pub fn costly_edit(state: State, id: SentenceId) -> EditView {
  order = state.orders.get(id.0) else panic("a paid sentence has an order")
  line = state.lines.get(id) else panic("a paid sentence is on a bill")
  billed = format.Flat(sentence_view(state, id.1, line))
  EditView { order: id.0, article: order.article, writer: order.writer_name, billed }
}

fn language_view(share: Share) -> LanguageView {
  canceled = if share.is_canceled { some(true) } else { none }
  LanguageView { language: "{share.language}", cost: share.cost, funded: share.is_funded, canceled }
}

fn costliest_first(state: State, lines: [Line]) -> List<SentenceView> {
  views = List.filled_by(lines.size, at => sentence_view(state, at + 1, lines[at]))
  views.sorted_by(view => -view.cost)
}

// Languages with the same match share an entry, which is usually all of them.
fn sentence_view(state: State, place: Int, line: Line) -> SentenceView {
  charges = line.charges.group_by(charge => charge.found).map((found, alike) => {
    kind: Literal = match found {
      :exact(_) => "exact"
      :near(_, _) => "near"
      :new => "new"
    }

    languages = alike.map(charge => "{charge.language}")
    ChargeView { languages, kind, cost: alike[0].cost, earlier: earlier_view(state, found) }
  })

  Line { text, words, occurrences, .. } = line
  SentenceView { sentence: place, text, words, occurrences, cost: line.cost(), charges }
}

fn earlier_view(state: State, found: Match) -> EarlierView? {
  (order, sentence) = try found.earlier()
  text = state.text_of((order, sentence)) else panic("a discount names a billed sentence")
  EarlierView { order, sentence, text, distance: if found is :near(_, edits) { edits } else { 0 } }
}

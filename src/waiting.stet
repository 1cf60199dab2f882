// Which articles are waiting in which languages. It's worked out from the orders each time, so
// there's no saved list that a cancel could leave out of date.
import ./language { Language }
import ./sentences { core, Fingerprint, Sentence }
import ./state { Order, State }
import ./words

// The submission that has an article's current text.
pub data Current { order: Int, writer_name: Text, submitted_at: Moment }

pub data Entry { article: Text, language: Language, current: Current }

// What decides where one article is waiting. `orders` are its uncanceled ones, oldest first.
data History { orders: List<(Int, Order)> }

fn history_of(state: State, article: Str) -> History {
  orders = state.orders.all_with_key(it => it.article, article).to_list()
  History { orders: orders.filter(((_, order)) => order.status is not :canceled) }
}

fn History.current(self) -> Current? {
  (number, order) = try @orders.last()
  Current { order: number, writer_name: order.writer_name, submitted_at: order.placed_at }
}

fn History.wanted(self) -> List<Language> {
  Set.of(@orders.flat_map(((_, order)) => order.shares.map(share => share.language))).keys()
}

// The number of the latest order that funded the language.
fn History.last_funded(self, language: Language) -> Int? {
  @orders.last_where(((_, order)) => order.funds(language))?.0
}

pub fn entries_of(state: State, article: Str) -> List<Entry> {
  history = history_of(state, article)
  current = history.current() else return []
  wanted = history.wanted()
  latest = Set.of(wanted.filter_map(language => history.last_funded(language))).keys()
  up_to_date = with_current_text(state, current, latest)
  wanted
    .filter(language => not (history.last_funded(language) is some(at) and up_to_date.has(at)))
    .map(language => Entry { article, language, current })
}

// Those of the orders that have just the current text's sentences.
fn with_current_text(state: State, current: Current, orders: [Int]) -> List<Int> {
  // This is the usual case, and it saves reading an old order's bill from the disk.
  if orders.all(number => number == current.order) { return copy orders }
  text = fingerprint_of(state, current.order)
  orders.filter(number => number == current.order or fingerprint_of(state, number) == text)
}

// Entries go by the rank of their language, its tag, and then their submission.
pub type Place = (Int, Text, Int)

pub fn place_of(language: Language, order: Int, priority: [Language]) -> Place {
  (priority.find(language) else priority.size, "{language}", order)
}

pub fn Entry.place(self, priority: [Language]) -> Place {
  place_of(@language, @current.order, priority)
}

// The whole backlog, in its order.
pub fn entries(state: State) -> List<Entry> {
  articles = Set.of(state.orders.all().map(row => row.value().article)).keys()
  found = articles.flat_map(article => entries_of(state, article))
  found.sorted_by(entry => entry.place(state.plan.priority))
}

pub fn current_sentences(state: State, entry: Entry) -> List<Sentence> {
  billed_sentences(state, entry.current.order)
}

fn fingerprint_of(state: State, number: Int) -> Fingerprint {
  order = state.orders.get(number) else panic("an article's history has saved orders")
  order.fingerprint else sentences.fingerprint(billed_sentences(state, number))
}

// An earlier release may have billed a sentence with its step number. This gives it as it's
// remembered, without one, or a catch-up would pay for a sentence that no article could match.
fn billed_sentences(state: State, number: Int) -> List<Sentence> {
  billed = state.lines.all().under(number).map(row => {
    line = row.value()
    payer = if line.cost() > 0 { none } else { line.charges.first()?.found.earlier() }
    remembered = state.text_of(payer else row.key()) else panic("a bill names billed sentences")
    text = if core(remembered) == core(line.text) { line.text } else { remembered }
    Sentence { text, words: words.of(text), occurrences: line.occurrences }
  })

  sentences.without_repeats(billed)
}

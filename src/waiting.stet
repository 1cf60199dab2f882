// Which articles are waiting in which languages. It's worked out from the submissions each time, so
// there's no saved list that a cancel could leave out of date.
import error
import ./language { Language }
import ./quote { Line }
import ./sentences { core, Fingerprint, Sentence, Wording }
import ./state { Mark, Order, Position, Refusal, set_marks, State, Writer }
import ./words

// The submission that has an article's current text.
pub data Current { position: Position, writer: Writer, submitted_at: Moment, wording: Wording? }

// The number of its order, or none if it was refused.
fn Current.order(self) -> Int? {
  if @position is (number, 0) { number } else { none }
}

pub data Entry { article: Text, language: Language, current: Current }

// What decides where one article is waiting. `orders` are its uncanceled ones, oldest first.
data History { orders: List<(Int, Order)>, refusal: Refusal?, marks: Map<Language, Mark> }

fn history_of(state: State, article: Str) -> History {
  orders = state.orders.all_with_key(it => it.article, article).to_list()
  History {
    orders: orders.filter(((_, order)) => order.status is not :canceled),
    refusal: state.refusals.get(article),
    marks: Map.of_pairs(state.marks.all().under(article).map(row => (row.key().1, row.value()))),
  }
}

fn History.current(self) -> Current? {
  latest = @orders.last_where(((_, order)) => order.catch_up is none)
  if @refusal is some(refusal) and refusal.position.0 >= (latest?.0 else 0) {
    Refusal { position, writer, submitted_at, wording, .. } = refusal
    return Current { position, writer, submitted_at, wording }
  }

  (number, order) = try latest
  writer = Writer { id: order.writer_id, name: order.writer_name }
  Current { position: (number, 0), writer, submitted_at: order.placed_at, wording: order.wording }
}

fn History.wanted(self) -> List<Language> {
  ordered = @orders.flat_map(((_, order)) => order.shares.map(share => share.language))
  Set.of(ordered + @marks.keys()).keys().filter(language => @is_wanted(language))
}

fn History.is_wanted(self, language: Language) -> Bool {
  since = match @marks.get(language) {
    none => 0
    some(:refused) => return true
    some(:dismissed(last_order)) => last_order
  }

  @orders.any(((number, order)) => {
    number > since
      and order.catch_up is none
      and order.shares.any(share => share.language == language and not share.is_canceled)
  })
}

// The number of the latest order that funded the language.
fn History.last_funded(self, language: Language) -> Int? {
  @orders.last_where(((_, order)) => order.funds(language))?.0
}

fn entries_of(state: State, article: Str) -> List<Entry> {
  history = history_of(state, article)
  current = history.current() else return []
  wanted = history.wanted()
  latest = Set.of(wanted.filter_map(language => history.last_funded(language))).keys()
  up_to_date = with_current_text(state, article, current, latest)
  wanted
    .filter(language => not (history.last_funded(language) is some(at) and up_to_date.has(at)))
    .map(language => Entry { article, language, current })
}

// Returns none unless the article is waiting in the language.
pub fn entry_for(state: State, article: Str, language: Language) -> Entry? {
  entries_of(state, article).first_where(entry => entry.language == language)
}

// Whether a new order is for just one entry, and has its current text and its writer.
pub fn is_due(state: State, order: Order) -> Bool {
  [share] = order.shares else return false
  entry = entry_for(state, order.article, share.language) else return false
  order.writer_id == entry.current.writer.id
    and order.wording == entry.current.wording
    and order.fingerprint == current_fingerprint(state, order.article, entry.current)
}

// Those of the orders that have the current text's wording, and just its sentences.
fn with_current_text(state: State, article: Str, current: Current, orders: [Int]) -> List<Int> {
  // This is the usual case, and it saves reading an old order's bill from the disk.
  if orders.all(number => number == current.order()) { return copy orders }
  text = current_fingerprint(state, article, current)
  orders.filter(number => {
    number == current.order()
      or (not is_reworded(state, number, current) and fingerprint_of(state, number) == text)
  })
}

// Nothing can tell if an earlier release took either text.
fn is_reworded(state: State, number: Int, current: Current) -> Bool {
  state.orders.get(number)?.wording is some(was) and current.wording is some(now) and was != now
}

// Entries go by the rank of their language, its tag, and then their submission.
pub type Place = (Int, Text, Position)

pub fn place_of(language: Language, position: Position, priority: [Language]) -> Place {
  (priority.find(language) else priority.size, "{language}", position)
}

pub fn Entry.place(self, priority: [Language]) -> Place {
  place_of(@language, @current.position, priority)
}

// The whole backlog, in its order.
pub fn entries(state: State) -> List<Entry> {
  ordered = state.orders.all().map(row => row.value().article)
  articles = Set.of(ordered + state.refusals.all().keys()).keys()
  found = articles.flat_map(article => entries_of(state, article))
  found.sorted_by(entry => entry.place(state.plan.priority))
}

pub fn by_language(in_order: [Entry]) -> List<(Language, List<Entry>)> {
  in_order.group_by(entry => entry.language).map((language, group) => (language, group))
}

// Stops wanting the article in these languages, or else in all, until a submission asks again.
pub fn dismiss(edit state: State, article: Str, languages: List<Language>?) {
  if state.orders.count_by(it => it.article, article) == 0 and not state.refusals.has(article) {
    fail error.not_found()
  }

  dismissed = languages else history_of(state, article).wanted()
  set_marks(edit state.marks, article, dismissed, :dismissed(state.orders.size()))
}

pub fn current_sentences(state: State, entry: Entry) -> List<Sentence> {
  if entry.current.order() is some(number) {
    return sentences.without_repeats(bill_of(state, number).map(line => {
      Sentence { text: line.text, words: words.of(line.text), occurrences: line.occurrences }
    }))
  }

  state.refused_texts.get(entry.article) else panic("a refusal is saved with its text")
}

fn current_fingerprint(state: State, article: Str, current: Current) -> Fingerprint {
  if current.order() is some(number) { return fingerprint_of(state, number) }
  state.refusals.get(article)?.fingerprint else panic("a current text has an order or a refusal")
}

fn fingerprint_of(state: State, number: Int) -> Fingerprint {
  order = state.orders.get(number) else panic("an article's history has saved orders")
  order.fingerprint else sentences.fingerprint(bill_of(state, number).map(line => line.text))
}

// An earlier release may have billed a sentence with its step number. This gives it as it's
// remembered, without one, or a catch-up would pay for a sentence that no article could match.
fn bill_of(state: State, number: Int) -> List<Line> {
  state.lines.all().under(number).map(row => {
    var line = row.value()
    payer = if line.cost() > 0 { none } else { line.charges.first()?.found.earlier() }
    remembered = state.text_of(payer else row.key()) else panic("a bill names billed sentences")
    if remembered != line.text and core(remembered) != core(line.text) { line.text = remembered }
    line
  })
}

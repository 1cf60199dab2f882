// Which articles are waiting in which languages. It's worked out from the submissions each time, so
// there's no saved list that a cancel could leave out of date.
import error
import ./language { Language }
import ./sentences { Fingerprint, Sentence, Wording }
import ./splitter
import ./state { Mark, Order, Position, Refusal, set_marks, State, Writer }

// The submission that has an article's current text.
pub data Current {
  position: Position,
  writer: Writer,
  submitted_at: Moment,
  fingerprint: Fingerprint?,
  wording: Wording?,
}

// The number of its order, or none if it was refused.
fn Current.order(self) -> Int? {
  if @position is (number, 0) { number } else { none }
}

pub data Entry { article: Text, language: Language, current: Current }

// What decides where one article is waiting. `orders` are its uncanceled ones, oldest first.
data History { orders: List<(Int, Order)>, refusal: Refusal?, marks: Map<Language, Mark> }

fn history_of(state: State, article: Str) -> History {
  orders = state.orders.all_with_key(it => it.article, article).to_list()
  History {
    orders: orders.filter(((_, order)) => order.status is not :canceled),
    refusal: state.refusals.get(article),
    marks: Map.of_pairs(state.marks.all().under(article).map(row => (row.key().1, row.value()))),
  }
}

fn History.current(self) -> Current? {
  latest = @orders.last_where(((_, order)) => order.catch_up is none)
  if @refusal is some(refusal) and refusal.position.0 >= (latest?.0 else 0) {
    Refusal { position, writer, submitted_at, fingerprint, wording } = refusal
    return Current { position, writer, submitted_at, fingerprint, wording }
  }

  (number, order) = try latest
  writer = Writer { id: order.writer_id, name: order.writer_name }
  Current {
    position: (number, 0),
    writer,
    submitted_at: order.placed_at,
    fingerprint: order.fingerprint,
    wording: order.wording,
  }
}

fn History.wanted(self) -> List<Language> {
  ordered = @orders.flat_map(((_, order)) => order.shares.map(share => share.language))
  Set.of(ordered + @marks.keys()).keys().filter(language => @is_wanted(language))
}

fn History.is_wanted(self, language: Language) -> Bool {
  since = match @marks.get(language) {
    none => 0
    some(:refused) => return true
    some(:dismissed(last_order)) => last_order
  }

  @orders.any(((number, order)) => {
    number > since
      and order.catch_up is none
      and order.shares.any(share => share.language == language and not share.is_canceled)
  })
}

// The number of the latest order that funded the language.
fn History.last_funded(self, language: Language) -> Int? {
  @orders.last_where(((_, order)) => order.funds(language))?.0
}

fn entries_of(state: State, article: Str) -> List<Entry> {
  history = history_of(state, article)
  current = history.current() else return []
  wanted = history.wanted()
  latest = Set.of(wanted.filter_map(language => history.last_funded(language))).keys()
  up_to_date = with_current_text(state, article, current, latest)
  wanted
    .filter(language => not (history.last_funded(language) is some(at) and up_to_date.has(at)))
    .map(language => Entry { article, language, current })
}

// Returns none unless the article is waiting in the language.
pub fn entry_for(state: State, article: Str, language: Language) -> Entry? {
  entries_of(state, article).first_where(entry => entry.language == language)
}

// Whether a new order is for just one entry, and has its current text and its writer.
pub fn is_due(state: State, order: Order) -> Bool {
  [share] = order.shares else return false
  entry = entry_for(state, order.article, share.language) else return false
  order.writer_id == entry.current.writer.id
    and order.wording == entry.current.wording
    and order.fingerprint == current_fingerprint(state, order.article, entry.current)
}

// Those of the orders that have the current text's wording, and just its sentences.
fn with_current_text(state: State, article: Str, current: Current, orders: [Int]) -> List<Int> {
  // A catch-up leaves an order of the same text in each language, and one will do for them all.
  alike = orders.group_by(number => {
    Order { fingerprint, wording, .. } = order_of(state, number)
    (fingerprint, wording, if fingerprint is none { number } else { 0 })
  })

  alike.values().filter(group => has_current_text(state, article, current, group[0])).join([])
}

fn has_current_text(state: State, article: Str, current: Current, number: Int) -> Bool {
  if number == current.order() { return true }
  Order { fingerprint, wording, .. } = order_of(state, number)
  looks_same = fingerprint is not none and fingerprint == current.fingerprint
  if wording is not none and current.wording is not none {
    return looks_same and wording == current.wording
  }

  if looks_same { return true }

  // An earlier release took one of the texts, and may have found other sentences in it than this
  // one would. Only reading it from the disk can tell.
  today = current_fingerprint(state, article, current)
  fingerprint == today or (wording is none and fingerprint_today(billed(state, number)) == today)
}

fn order_of(state: State, number: Int) -> Order {
  state.orders.get(number) else panic("an article's history has saved orders")
}

// Entries go by the rank of their language, its tag, and then their submission.
pub type Place = (Int, Text, Position)

pub fn place_of(language: Language, position: Position, priority: [Language]) -> Place {
  (priority.find(language) else priority.size, "{language}", position)
}

pub fn Entry.place(self, priority: [Language]) -> Place {
  place_of(@language, @current.position, priority)
}

// The whole backlog, in its order.
pub fn entries(state: State) -> List<Entry> {
  ordered = state.orders.all().map(row => row.value().article)
  articles = Set.of(ordered + state.refusals.all().keys()).keys()
  found = articles.flat_map(article => entries_of(state, article))
  found.sorted_by(entry => entry.place(state.plan.priority))
}

pub fn by_language(in_order: [Entry]) -> List<(Language, List<Entry>)> {
  in_order.group_by(entry => entry.language).map((language, group) => (language, group))
}

// Stops wanting the article in these languages, or else in all, until a submission asks again.
pub fn dismiss(edit state: State, article: Str, languages: List<Language>?) {
  if state.orders.count_by(it => it.article, article) == 0 and not state.refusals.has(article) {
    fail error.not_found()
  }

  dismissed = languages else history_of(state, article).wanted()
  set_marks(edit state.marks, article, dismissed, :dismissed(state.orders.size()))
}

// A text that an earlier release took is split again, or a catch-up could pay for a sentence that
// no article would match.
pub fn current_sentences(state: State, entry: Entry) -> List<Sentence> {
  Entry { article, current, .. } = entry
  if current.wording is none {
    again = saved(state, article, current).flat_map(((text, occurrences)) => {
      splitter.split(text).map(part => Sentence.of(part, occurrences))
    })

    return sentences.without_repeats(again)
  }

  number = current.order() else return refused_text(state, article)
  billed(state, number).map(((text, occurrences)) => Sentence.of(text, occurrences))
}

fn current_fingerprint(state: State, article: Str, current: Current) -> Fingerprint {
  if current.wording is not none and current.fingerprint is some(known) { return known }
  fingerprint_today(saved(state, article, current))
}

// Each sentence as it was saved, and how often its article has it.
type Saved = List<(Text, Int)>

fn saved(state: State, article: Str, current: Current) -> Saved {
  if current.order() is some(number) { return billed(state, number) }
  refused_text(state, article).map(sentence => (sentence.text, sentence.occurrences))
}

fn billed(state: State, number: Int) -> Saved {
  state.lines.all().under(number).values().map(line => (line.text, line.occurrences))
}

fn refused_text(state: State, article: Str) -> List<Sentence> {
  state.refused_texts.get(article) else panic("a refusal is saved with its text")
}

fn fingerprint_today(earlier: Saved) -> Fingerprint {
  sentences.fingerprint(earlier.flat_map(((text, _)) => splitter.split(text)))
}

// Which articles are waiting in which languages. It's worked out from the submissions each time, so
// there's no saved list that a cancel could leave out of date.
import error
import ./language { Language }
import ./sentences { Sentence }
import ./state { Mark, Order, Position, Refusal, set_marks, State, Writer }
import ./texts { SavedText, Stamp }

// The submission that has an article's current text.
pub data Current { position: Position, writer: Writer, submitted_at: Moment, text: SavedText }

pub data Entry { article: Text, language: Language, current: Current }

pub fn Entry.sentences(self, state: State) -> List<Sentence> {
  @current.text.sentences(state, @article)
}

// What decides where one article is waiting. `orders` are its uncanceled ones, oldest first.
data History { orders: List<(Int, Order)>, refusal: Refusal?, marks: Map<Language, Mark> }

fn history_of(state: State, article: Str) -> History {
  orders = state.orders.all_with_key(it => it.article, article).to_list()
  History {
    orders: orders.filter(((_, order)) => order.status is not :canceled),
    refusal: state.refusals.get(article),
    marks: Map.of_pairs(state.marks.all().under(article).map(row => (row.key().1, row.value()))),
  }
}

fn History.current(self) -> Current? {
  latest = @orders.last_where(((_, order)) => order.catch_up is none)
  if @refusal is some(refusal) and refusal.position.0 >= (latest?.0 else 0) {
    Refusal { position, writer, submitted_at, .. } = refusal
    return Current { position, writer, submitted_at, text: texts.of_refusal(refusal) }
  }

  (number, order) = try latest
  Current {
    position: (number, 0),
    writer: Writer { id: order.writer_id, name: order.writer_name },
    submitted_at: order.placed_at,
    text: texts.of_order(number, order),
  }
}

fn History.wanted(self) -> List<Language> {
  ordered = @orders.flat_map(((_, order)) => order.shares.map(share => share.language))
  Set.of(ordered + @marks.keys()).keys().filter(language => @is_wanted(language))
}

fn History.is_wanted(self, language: Language) -> Bool {
  since = match @marks.get(language) {
    none => 0
    some(:refused) => return true
    some(:dismissed(last_order)) => last_order
  }

  @orders.any(((number, order)) => {
    number > since
      and order.catch_up is none
      and order.shares.any(share => share.language == language and not share.is_canceled)
  })
}

// The text that a language has, which is that of the latest order that funded it.
fn History.text_in(self, language: Language) -> SavedText? {
  (number, order) = try @orders.last_where(((_, order)) => order.funds(language))
  texts.of_order(number, order)
}

fn entries_of(state: State, article: Str) -> List<Entry> {
  history = history_of(state, article)
  current = history.current() else return []

  // Comparing may read the disk, so it's done just once for the languages that have the same text.
  var found = List<Entry>(), is_current = Map<Stamp, Bool>()
  for language in history.wanted() {
    is_up_to_date = history.text_in(language) is some(text)
      and is_current.get_or_insert_by(
        text.stamp,
        () => texts.are_same(state, article, current.text, text),
      )
    if not is_up_to_date { found.push(Entry { article, language, current }) }
  }

  found
}

// Returns none unless the article is waiting in the language.
pub fn entry_for(state: State, article: Str, language: Language) -> Entry? {
  entries_of(state, article).first_where(entry => entry.language == language)
}

// Whether a new order is for just one entry, and has its current text and its writer.
pub fn is_due(state: State, number: Int, order: Order) -> Bool {
  [share] = order.shares else return false
  entry = entry_for(state, order.article, share.language) else return false
  order.writer_id == entry.current.writer.id
    and texts.of_order(number, order).stamp
      == entry.current.text.stamp_if_ordered(state, order.article)
}

// Entries go by the rank of their language, its tag, and then their submission.
pub type Place = (Int, Text, Position)

pub fn place_of(language: Language, position: Position, priority: [Language]) -> Place {
  (priority.find(language) else priority.size, "{language}", position)
}

pub fn Entry.place(self, priority: [Language]) -> Place {
  place_of(@language, @current.position, priority)
}

// The whole backlog, in its order.
pub fn entries(state: State) -> List<Entry> {
  ordered = state.orders.all().map(row => row.value().article)
  articles = Set.of(ordered + state.refusals.all().keys()).keys()
  found = articles.flat_map(article => entries_of(state, article))
  found.sorted_by(entry => entry.place(state.plan.priority))
}

pub fn by_language(in_order: [Entry]) -> List<(Language, List<Entry>)> {
  in_order.group_by(entry => entry.language).map((language, group) => (language, group))
}

// Stops wanting the article in these languages, or else in all, until a submission asks again.
pub fn dismiss(edit state: State, article: Str, languages: List<Language>?) {
  if state.orders.count_by(it => it.article, article) == 0 and not state.refusals.has(article) {
    fail error.not_found()
  }

  dismissed = languages else history_of(state, article).wanted()
  set_marks(edit state.marks, article, dismissed, :dismissed(state.orders.size()))
}

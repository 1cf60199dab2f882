// Orders what's waiting in the backlog. Each order is a change of its own, so writers aren't held
// up, and a crash leaves only whole orders.
import error
import json { Json }
import server/http { Request, Response, Staff }
import server/saved_state { Tx }
import server/verbs { Verbs }
import ./backlog { backlog_limits }
import ./language { Language }
import ./ledger { Search, Submission }
import ./sentences { Sentence }
import ./shelf { Shelf }
import ./state { Allowance, CatchUp, database, State }
import ./waiting { Entry }

pub fn add_routes(edit router: http.Router<Text>) {
  router.with(backlog_limits, group => { group.write("POST /backlog/catch-up", run) })
}

data CatchUpBody { max_words: Allowance? = none }
CatchUpBody is Json { null_is_none = false }

fn run(manager: Staff<Text>, request: Request, body: CatchUpBody) -> Response {
  number = begin(manager, request, body.max_words)
  if row_of(database.state(), number).waiting is not none {
    return reply(request, number).as_repeat()
  }

  var is_short = false
  for (language, entries) in waiting.by_language(database.read(request, waiting.entries)) {
    all_fit = order_language(manager, request, number, language, entries, only_free: is_short)
    if not all_fit { is_short = true }
  }

  database.change(manager, (state, _) => {
    row = row_of(state, number)
    if row.waiting is not none { return }
    left = waiting.entries(state).size
    state.catch_ups.put(number, CatchUp { ..row, waiting: left })
  })

  reply(request, number)
}

// Returns the catch-up's number. That's the response that the store keeps for an idempotency key,
// so every retry gets the same one, and with it the words that have been spent so far.
fn begin(manager: Staff<Text>, request: Request, max_words: Allowance?) -> Int {
  response = database.write(request, manager, (state, _) => {
    number = state.catch_ups.size() + 1
    state.catch_ups.insert(number, CatchUp { max_words })
    http.json(200, "{number}")
  })

  response.bytes()?.to_int() else panic("the write's response is a number")
}

fn row_of(state: State, number: Int) -> CatchUp {
  state.catch_ups.get(number) else panic("a catch-up is saved as it begins")
}

// Tries each of one language's entries, and returns whether they all fit.
fn order_language(
  manager: Staff<Text>,
  request: Request,
  number: Int,
  language: Language,
  entries: [Entry],
  only_free: Bool,
) -> Bool {
  var (texts, shelf) = database.read(request, state => {
    read = entries.map(entry => entry.sentences(state))
    (read, Shelf(state.paid, language, read))
  })

  var all_fit = true
  for at, entry in entries {
    shelf.update(database.state().paid)
    submission = submission_of(entry, texts[at])
    search = database.read(request, state => ledger.search_shelf(state, submission, shelf))
    database.change(manager, (state, tx) => {
      order_entry(edit state, tx, number, entry, search, only_free)
    }) catch error.Error { status: 402, .. } {
      all_fit = false
    }
  }

  all_fit
}

fn submission_of(entry: Entry, sentences: [Sentence]) -> Submission {
  Submission.of(entry.article, sentences, entry.current.text.wording(), entry.language)
}

// Orders the entry's article as it is now, if it's still waiting. Fails with 402 if it doesn't fit.
fn order_entry(
  edit state: State,
  tx: Tx,
  number: Int,
  seen: Entry,
  earlier: Search,
  only_free: Bool,
) {
  // Another try with the same key may have ended it.
  row = row_of(state, number)
  if row.waiting is not none { return }

  entry = waiting.entry_for(state, seen.article, seen.language) else return
  search = if entry == seen {
    earlier
  } else {
    ledger.search(state, submission_of(entry, entry.sentences(state)))
  }

  placed = ledger.place(edit state, tx, search, entry.current.writer, catch_up: number)
  cost = state.orders.get(placed)?.cost else panic("the order was just saved")

  // Failing discards the order.
  if (only_free and cost > 0) or (row.max_words is some(most) and row.spent + cost > most) {
    fail error.new(402, code: "out_of_words")
  }

  state.catch_ups.put(number, CatchUp { ..row, spent: row.spent + cost })
}

data PlacedView is Json { id: Int, article: Text, language: Text, cost: Int }
data CatchUpView is Json { orders: List<PlacedView>, cost: Int, waiting: Int }

fn reply(request: Request, number: Int) -> Response {
  view = database.read(request, state => {
    orders = state.orders.all_with_key(it => it.catch_up, number).map(row => {
      order = row.value()
      PlacedView {
        id: row.key(),
        article: order.article,
        language: "{order.shares[0].language}",
        cost: order.cost,
      }
    })

    CatchUp { spent, waiting, .. } = row_of(state, number)
    CatchUpView { orders, cost: spent, waiting: waiting else panic("the catch-up has ended") }
  })

  http.json_of(200, view)
}

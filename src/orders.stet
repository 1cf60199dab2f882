// The routes for orders. Writers share the allowance, so they all see every order.
import error
import json { Json }
import server/http { Request, Response, SignedIn, Staff }
import server/saved_state { Tx }
import server/verbs { Verbs }
import ./language { LanguageTags }
import ./ledger { ReliedOn, Submission }
import ./state { database, State, Writer }
import ./views { OrderView, QuoteView }

const max_text_bytes = 100_000
const max_sentences = 2_000
const max_sentence_bytes = 4_000

// JSON may spell one byte of text with six.
const article_limits = http.Options { max_body: 7 * max_text_bytes, cpu: 10s }

pub fn add_routes(edit router: http.Router<Text>) {
  router.with(article_limits, group => {
    group.read("POST /quotes", show_quote)
    group.write("POST /orders", place_order)
    group.read("GET /orders/:id", show_order)
    group.write("POST /orders/:id/cancel", cancel_order)
    group.write("POST /orders/:id/cancel-language", cancel_language)
    group.write("POST /orders/:id/deliver", deliver_order)
  })
}

pub type ArticleName = Text where 1 <= it.size <= 200
type ArticleText = Text where it.size <= max_text_bytes

data OrderBody is Json { article: ArticleName, text: ArticleText, languages: LanguageTags }

fn read_submission(request: Request, body: OrderBody) -> Submission {
  languages = language.read_all("languages", body.languages)
  error.check(not languages.is_empty(), "name at least one language", code: "no_languages")

  submission = request.compute(() => Submission(body.article, body.text, languages))
  found = submission.sentences
  error.check(not found.is_empty(), "the text has no sentences", code: "no_sentences")
  error.check(found.size <= max_sentences, "the text has over 2,000 sentences", code: "too_long")
  are_short = found.all(sentence => sentence.text.size <= max_sentence_bytes)
  error.check(are_short, "a sentence is over 4,000 bytes", code: "too_long")
  submission
}

// Says what an order would cost now, and saves nothing.
fn show_quote(_: SignedIn<Text>, request: Request, body: OrderBody) -> QuoteView {
  (submission, now) = (read_submission(request, body), Clock.now())
  database.read(request, state => {
    search = ledger.search(state, submission)
    views.quote(state, ledger.quote_for(state, search, now))
  })
}

fn place_order(caller: SignedIn<Text>, request: Request, body: OrderBody) -> Response {
  submission = read_submission(request, body)
  search = database.read(request, state => ledger.search(state, submission))
  database.write(request, caller, (state, tx) => {
    number = ledger.place(edit state, tx, search, writer_of(tx))
    http.json_of(201, views.bill(state, number) else panic("the order was just saved"))
  }) catch refusal {
    // A write that refuses saves nothing, and leaves its idempotency key free for a retry.
    if refusal.status == 402 {
      database.change(caller, (state, tx) => {
        ledger.keep_refused(edit state, tx, submission, writer_of(tx))
      })
    }

    fail refusal
  }
}

fn writer_of(tx: Tx) -> Writer {
  member = tx.members.get(tx.user_id) else panic("a change's caller is a member")
  Writer { id: tx.user_id, name: member.name }
}

fn show_order(_: SignedIn<Text>, request: Request, id: Int) -> OrderView {
  database.read(request, state => error.found(views.bill(state, id)))
}

data CancelRefusal is Json { error: Text, message: Text, orders: List<Int> }

fn relied_on_response(orders: List<Int>, message: Text) -> Response {
  http.json(409, json.encode(CancelRefusal { error: "relied_on", message, orders }))
}

fn cancel_order(caller: SignedIn<Text>, request: Request, id: Int) -> Response {
  database.write(request, caller, (state, tx) => {
    ledger.cancel(edit state, tx, id) catch ReliedOn { orders } {
      message = "these orders have discounts from this one, and have to be canceled first"
      return relied_on_response(orders, message)
    }

    summary_response(state, id)
  })
}

data LanguageBody is Json { language: Text }

fn cancel_language(
  caller: SignedIn<Text>,
  request: Request,
  id: Int,
  body: LanguageBody,
) -> Response {
  unwanted = language.read_one("language", body.language)
  database.write(request, caller, (state, tx) => {
    ledger.cancel_language(edit state, tx, id, unwanted) catch ReliedOn { orders } {
      message = "these orders have discounts from this one in that language; canceling just that "
        + "language in them is enough, unless it's their only one, and then cancel the order"
      return relied_on_response(orders, message)
    }

    summary_response(state, id)
  })
}

fn deliver_order(manager: Staff<Text>, request: Request, id: Int) -> Response {
  database.write(request, manager, (state, _) => {
    ledger.deliver(edit state, id)
    summary_response(state, id)
  })
}

fn summary_response(state: State, id: Int) -> Response {
  http.json_of(200, views.summary(id, state.orders.get(id) else panic("the order was just saved")))
}

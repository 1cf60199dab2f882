// Scenes of the backlog, on the real server.
import json
import tasks
import server/scenarios { Reply, TestClient, kill, start, wait }
import ./helpers {
  backlog, cancel, contact, dismiss, faq, listed, log_in, near_p, order_body, order_ids, outcome, p,
  post_catch_up, put_plan, put_reserves, q, r, race_catch_up, refunds, submit, t, u, with_plan,
  words_used,
}

with scenarios

test "an article waits in a language until its latest order there has its text" {
  with_plan(100, (manager, ann) => {
    _ = submit(ann, "faq", "{p} {q}", ["fr", "de"])
    _ = submit(ann, "faq", "1. **{q}**\n2. {p} {q}", ["fr"])
    expect backlog(ann) == ["faq de 0"]
    _ = submit(ann, "faq", "{p}\n{q}", ["fr"])
    expect ann.get("/backlog").body == `{"entries":[]}`

    wait(1h)
    shorter = submit(manager, "faq", p, ["fr"])
    expect backlog(ann) == ["faq de 0"]
    entry = ann.get("/backlog")
    expect entry.text_at("entries.0.writer") == "maria"
    expect entry.text_at("entries.0.submitted_at") == shorter.text_at("placed_at")

    // German had this text once, but its latest order has another.
    _ = submit(ann, "faq", near_p, ["de"])
    expect backlog(ann) == ["faq fr 5"]
    _ = submit(ann, "faq", "{p} {q}", ["fr"])
    expect backlog(ann) == ["faq de 0"]
  })
}

test "a changed answer waits in the other languages, though it costs nothing" {
  edited = faq.replace("refund? Yes.", "refund? No.")
  with_plan(100, (manager, ann) => {
    expect submit(ann, "faq", faq, ["fr", "de"]).int_at("cost") == 26
    expect submit(ann, "faq", edited, ["fr"]).int_at("cost") == 0
    if each(false, true) {
      kill()
      start([])
    }

    expect backlog(ann) == ["faq de 0"]
    expect ann.get("/backlog/summary").body
      == `{"languages":[{"language":"de","articles":1,"cost":0}],"cost":0}`
    expect cancel(ann, 2).status() == 200 and backlog(ann).is_empty()

    _ = submit(ann, "faq", edited, ["fr"])
    caught = post_catch_up(manager)
    expect outcome(caught) == (["faq de 0"], 0, 0) and order_ids(caught) == [4]
    respaced = edited.replace(" ", "  ").replace("\n", "\r\n") + "\r\n\r\n"
    expect submit(ann, "faq", respaced, ["fr"]).status() == 201 and backlog(ann).is_empty()
  })
}

test "so do steps that change places, and a changed figure or symbol that isn't billed" {
  (text, edited) = each(
    ("1. Back up your data.\n2. Erase the phone.", "1. Erase the phone.\n2. Back up your data."),
    ("The fee is Rs. 99.50 (tax included).", "The fee is Rs. 49.50 (tax included)."),
    ("| ✅ | Export to PDF |", "| ❌ | Export to PDF |"),
    ("⌘ + C copies the text.", "⌥ + C copies the text."),
  )

  with_plan(100, (_, ann) => {
    _ = submit(ann, "faq", text, ["fr", "de"])
    expect submit(ann, "faq", edited, ["fr"]).int_at("cost") == 0 and backlog(ann) == ["faq de 0"]
  })
}

// A line of an article. Its bullet, its emphasis, its place and its repeats all change no price.
type Bullet = plain | dash | tick | cross | first | second
type Answer = yes | no | cafe
data Said { bullet: Bullet, answer: Answer, is_bold: Bool }
type Article = List<Said> where 1 <= it.size <= 3

// How it's typed, which a reader can't see.
table Typing | space: Str | line_end: Str | accented: Str {
  plain      | " "        | "\n"          | "é"
  windows    | "  "       | "\r\n"        | "é"
  loose      | "\t"       | " \n\n"       | "e\u{301}"
  unbroken   | "\u{a0}"   | "\u{2028}"    | "e\u{301}"
}

fn typed(article: [Said], typing: Typing) -> Text {
  lines = article.map(said => {
    bullet = ["", "-", "✅", "❌", "1.", "2."][Int(said.bullet)]
    answer = ["Yes.", "No.", "Caf{typing.accented}{typing.space}only."][Int(said.answer)]
    emphasis = if said.is_bold { "**" } else { "" }
    "{bullet}{typing.space}{emphasis}{answer}{emphasis}{typing.line_end}"
  })

  lines.join("")
}

type Revision = retyped | reversed | repeated | bulleted(Bullet) | emphasized | rewritten(Article)

fn Revision.of(self, take article: List<Said>) -> List<Said> {
  match self {
    :retyped => {}
    :reversed => article.reverse()
    :repeated => article.push(article[0])
    :bulleted(bullet) => article[0].bullet = bullet
    :emphasized => article[0].is_bold = not article[0].is_bold
    :rewritten(other) => return copy other
  }

  article
}

test "a language is up to date just if it has the current text, however that's typed" (
  first: Article,
  revision: Revision,
  typings: (Typing, Typing),
  are_refused: (Bool, Bool),
) {
  set_time_limit(2m)
  second = revision.of(first)
  with_plan(if are_refused.0 { 0 } else { 100 }, (manager, ann) => {
    _ = submit(ann, "faq", typed(first, typings.0), ["de"])
    _ = put_plan(manager, 100, [])
    expect post_catch_up(manager).int_at("waiting") == 0

    _ = put_plan(manager, if are_refused.1 { 0 } else { 100 }, [])
    _ = submit(ann, "faq", typed(second, typings.1), ["fr"])
    expect backlog(ann, "?language=de").is_empty() == (second == first)
    _ = put_plan(manager, 100, [])
    expect post_catch_up(manager).int_at("waiting") == 0
  })
}

test "white space that changes an article's sentences makes it wait" {
  with_plan(100, (_, ann) => {
    _ = submit(ann, "faq", "Open the app.", ["fr", "de"])
    _ = submit(ann, "faq", "Open the\napp.", ["fr"])
    expect backlog(ann) == ["faq de 3"]
  })
}

test "canceling an order withdraws its text and its languages" {
  with_plan(14, (_, ann) => {
    _ = submit(ann, "faq", r, ["fr", "de", "sv"])
    _ = put_plan(log_in("maria"), 16, ["fr", "de"])
    _ = submit(ann, "faq", u, ["fr", "nl"])
    expect backlog(ann) == ["faq de 4", "faq nl 4", "faq sv 4"]
    expect cancel(ann, 2).status() == 200 and backlog(ann) == ["faq sv 6"]
    expect cancel(ann, 1).status() == 200 and backlog(ann).is_empty()
  })
}

test "the backlog is paged by language and age, and skips nothing if an entry leaves" {
  with_plan(4, (manager, ann) => {
    for article in ["b", "c", "a", "c"] { _ = submit(ann, article, u, ["sv", "de", "da", "fr"]) }
    expect backlog(ann, "?language=DA") == ["b da 4", "a da 4", "c da 4"]
    expect ann.get("/backlog?language=x").text_at("field") == "language"
    expect ann.get("/backlog?limit={each(0, 201)}").status() == 400

    first = ann.get("/backlog?limit=4")
    expect listed(first, "entries") == ["b de 4", "a de 4", "c de 4", "b da 4"]
    expect ann.get("/backlog?limit=4&from=nonsense").body == first.body

    _ = put_plan(manager, 8, ["fr", "de"])
    _ = submit(ann, "c", u, ["de"])
    last = ann.get("/backlog?limit=5&from={first.text_at("next")}")
    expect listed(last, "entries") == ["a da 4", "c da 4", "b sv 4", "a sv 4", "c sv 4"]
    expect not last.contains("next")
  })
}

// With an allowance of 20, this is one order and three refusals.
fn submit_four_articles(ann: TestClient) {
  expect submit(ann, "billing", "{p} {q}", ["fr", "de"]).int_at("cost") == 18
  expect submit(ann, "login", "{q} {t}", ["fr", "de"]).status() == 402
  expect submit(ann, "faq", r, ["fr", "sv"]).status() == 402
  expect submit(ann, "tips", q, ["de"]).status() == 402
}

test "refused articles wait, even after a restart, but a quote or a bad order leaves no trace" {
  with_plan(20, (_, ann) => {
    submit_four_articles(ann)
    expect ann.post("/quotes", order_body(u, ["fr"], "news")).status() == 200
    expect submit(ann, "news", u, ["fr", "x"]).status() == 400
    expect backlog(ann)
      == ["login fr 20", "faq fr 6", "billing de 18", "login de 28", "tips de 8", "faq sv 6"]

    summary = ann.get("/backlog/summary")
    expect summary.int_at("cost") == 70 and summary.int_at("languages.size") == 3
    expect summary.json_at("languages.0") == `{"language":"fr","articles":2,"cost":26}`
    expect summary.json_at("languages.1") == `{"language":"de","articles":3,"cost":38}`
    expect summary.json_at("languages.2") == `{"language":"sv","articles":1,"cost":6}`

    before = ann.get("/backlog").body
    kill()
    start([])
    expect ann.get("/backlog").body == before and ann.get("/backlog/summary").body == summary.body
    expect submit(ann, "short", "Tap Go.", ["fr"]).int_at("id") == 2
  })
}

test "a refusal replaces the text before it for good, and adds to the languages" {
  with_plan(10, (manager, ann) => {
    _ = submit(ann, "faq", r, ["fr"])
    _ = submit(ann, "faq", p, ["de"])
    _ = submit(manager, "faq", q, ["sv"])
    expect backlog(ann) == ["faq fr 8", "faq de 8", "faq sv 8"]

    _ = submit(ann, "faq", u, ["fr"])
    expect backlog(ann) == ["faq de 4", "faq sv 4"]
    for id in [2, 1] {
      expect cancel(ann, id).status() == 200
      expect backlog(ann, "?language=de") == ["faq de 8"]
      expect ann.get("/backlog").text_at("entries.0.writer") == "maria"
    }

    expect backlog(ann) == ["faq de 8", "faq sv 8"]
  })
}

test "a refusal's status and body are as they were, and its retry can be funded" {
  with_plan(0, (manager, ann) => {
    retrying = ann.with_header("idempotency-key", "key-1")
    refused = submit(retrying, "faq", r, ["fr"])
    expect refused.status() == 402
    expect refused.body
      == `{"error":"out_of_words","message":"too few words are left for the first language"}`

    _ = put_plan(manager, 6, [])
    expect submit(retrying, "faq", r, ["fr"]).status() == 201 and backlog(ann).is_empty()
  })
}

test "a late retry of a refused order makes its text current again" {
  with_plan(0, (_, ann) => {
    retrying = ann.with_header("idempotency-key", "key-1")
    expect submit(retrying, "faq", refunds, ["fr"]).status() == 402
    expect submit(ann, "faq", "Tap Go.", ["fr"]).status() == 402 and backlog(ann) == ["faq fr 2"]
    expect submit(retrying, "faq", refunds, ["fr"]).status() == 402 and backlog(ann) == ["faq fr 5"]
  })
}

test "the summary counts discounts between articles, and none within one" {
  with_plan(0, (_, ann) => {
    expect ann.get("/backlog/summary").body == `{"languages":[],"cost":0}`
    _ = submit(ann, "a", "{p} {p.replace("p0", "new")}", ["fr"])
    _ = submit(ann, "b", "{near_p} {u}", ["fr", "de"])
    _ = submit(ann, "c", near_p, ["fr"])
    summary = ann.get("/backlog/summary")
    expect [0, 1].map(at => summary.int_at("languages.{at}.cost")) == [20 + 9 + 0, 14]
  })
}

test "a dismissed language stays out until a submission that isn't withdrawn asks again" {
  with_plan(12, (manager, ann) => {
    _ = submit(ann, "faq", r, ["fr", "de", "sv"])
    _ = submit(ann, "tips", p, ["sv"])
    bill = ann.get("/orders/1").body

    // German is up to date, and stays dismissed when the text changes.
    dismissed = dismiss(manager, `{"article":"faq","languages":["sv","DE","nl"]}`)
    expect dismissed.body == `{"waiting":1}`
    expect submit(ann, "faq", q, ["fr"]).status() == 402
    expect backlog(ann) == ["faq fr 8", "tips sv 10"]

    _ = submit(ann, "faq", r, ["fr", "sv"])
    expect backlog(ann) == ["tips sv 10", "faq sv 6"]
    _ = cancel(ann, 2)
    expect backlog(ann) == ["faq fr 8", "tips sv 10"] and ann.get("/orders/1").body == bill
  })
}

test "a dismissal needs the manager, real languages and an article that was submitted" {
  with_plan(6, (manager, ann) => {
    _ = submit(ann, "faq", r, ["fr", "de"])
    expect dismiss(ann, `{"article":"faq"}`).status() == 403
    expect dismiss(manager, `{"article":"FAQ"}`).status() == 404
    expect dismiss(manager, `{"article":"faq","languages":["de","x"]}`).status() == 400
    expect dismiss(manager, `{"article":"faq","languages":null}`).status() == 400
    expect dismiss(manager, `{"article":"faq","languages":[]}`).body == `{"waiting":1}`

    _ = cancel(ann, 1)
    expect dismiss(manager, `{"article":"faq"}`).body == `{"waiting":0}`
  })
}

test "a help center catches up as words come, from one step to the next" {
  with_plan(20, (manager, ann) => {
    submit_four_articles(ann)

    // Tips in German would fit, but login is still waiting in French.
    _ = put_plan(manager, 37, ["fr", "de"])
    expect post_catch_up(ann).status() == 403
    expect post_catch_up(manager).body
      == `{"orders":[{"id":2,"article":"faq","language":"fr","cost":6}],"cost":6,"waiting":5}`
    expect ann.get("/orders/2").text_at("writer") == "ann"

    // Of the 18 words that this leaves, 16 are held for French.
    _ = put_reserves(manager, [("fr", 60)], priority: ["fr", "de"])
    caught = post_catch_up(manager)
    expect outcome(caught) == (["login fr 20", "billing de 18", "login de 20", "tips de 0"], 58, 1)
    expect order_ids(caught) == [3, 4, 5, 6]
    expect ann.get("/orders/5").text_at("sentences.1.text") == q
    expect ann.get("/orders/5").int_at("sentences.1.charges.0.earlier.order") == 4
    expect post_catch_up(manager).body == `{"orders":[],"cost":0,"waiting":1}`
    expect order_ids(ann.get("/orders?article=billing")) == [4, 1]

    _ = put_plan(manager, 200, ["fr", "de"])
    expect cancel(ann, 6).status() == 200 and backlog(ann) == ["tips de 0", "faq sv 6"]
    expect post_catch_up(manager, `{"max_words":-1}`).status() == 400
    capped = post_catch_up(manager, `{"max_words":5}`)
    expect outcome(capped) == (["tips de 0"], 0, 1) and order_ids(capped) == [7]

    longer = submit(ann, "billing", "{p} {q} {u}", ["fr"])
    expect longer.int_at("id") == 8 and longer.int_at("cost") == 4
    expect backlog(ann) == ["billing de 4", "faq sv 6"]
    expect cancel(ann, 8).status() == 200 and backlog(ann) == ["faq sv 6"]
    reordered = submit(ann, "login", "{t} {q} {t}", ["fr"])
    expect reordered.int_at("id") == 9 and reordered.int_at("cost") == 0
    expect backlog(ann) == ["login de 0", "faq sv 6"]

    replaced = submit(ann, "faq", u, ["fr"])
    expect replaced.int_at("id") == 10 and replaced.int_at("cost") == 4
    expect backlog(ann) == ["login de 0", "faq sv 4"]
    last = post_catch_up(manager)
    expect outcome(last) == (["login de 0", "faq sv 4"], 4, 0) and order_ids(last) == [11, 12]
    expect ann.post("/quotes", order_body(r, ["sv"])).int_at("cost") == 6
    expect ann.get("/backlog/summary").body == `{"languages":[],"cost":0}`

    _ = put_plan(manager, 0, ["fr", "de"])
    expect submit(ann, "old/page", r, ["sv", "nl", "de"]).status() == 402
    expect backlog(ann) == ["old/page de 6", "old/page nl 6", "old/page sv 6"]
    in_german = `{"article":"old/page","languages":["DE"]}`
    expect dismiss(ann, in_german).status() == 403
    expect dismiss(manager, in_german).body == `{"waiting":2}`
    expect dismiss(manager, `{"article":"old/page"}`).body == `{"waiting":0}`
    expect dismiss(manager, `{"article":"news"}`).status() == 404
    expect submit(ann, "old/page", r, ["nl"]).status() == 402 and backlog(ann) == ["old/page nl 6"]
  })
}

test "max_words caps the whole catch-up, and what it skips holds up later languages" {
  with_plan(0, (manager, ann) => {
    for (article, text) in [("a", r), ("b", p), ("c", u)] {
      _ = submit(ann, article, text, ["fr", "de"])
    }

    _ = put_plan(manager, 100, ["fr", "de"])
    for body in [`{"max_words":null}`, `{"max_words":1000000001}`] {
      expect post_catch_up(manager, body).status() == 400
    }

    expect outcome(post_catch_up(manager, `{"max_words":0}`)) == ([], 0, 6)
    expect outcome(post_catch_up(manager, `{"max_words":15}`)) == (["a fr 6", "c fr 4"], 10, 4)
    expect outcome(post_catch_up(manager, `{"max_words":16}`)) == (["b fr 10", "a de 6"], 16, 2)
  })
}

test "a catch-up needs a body" {
  with_plan(100, (manager, _) => expect post_catch_up(manager, "").status() == 400)
}

test "an article that's larger than the allowance holds up later languages until it's dismissed" {
  with_plan(0, (manager, ann) => {
    expect submit(ann, "big", "{refunds} {contact}", ["fr"]).status() == 402
    expect submit(ann, "small", "Tap Go.", ["de"]).status() == 402
    _ = put_plan(manager, 8, ["fr", "de"])
    expect outcome(post_catch_up(manager)) == ([], 0, 2)

    _ = dismiss(manager, `{"article":"big"}`)
    expect outcome(post_catch_up(manager)) == (["small de 2"], 2, 0)
  })
}

test "a catch-up's order neither keeps a language wanted nor makes its text current" {
  with_plan(10, (manager, ann) => {
    _ = submit(ann, "a", u, ["fr"])
    _ = submit(ann, "a", r, ["fr", "de"])
    _ = put_plan(manager, 100, ["fr", "de"])
    expect outcome(post_catch_up(manager)) == (["a de 6"], 6, 0)
    expect cancel(ann, 2).status() == 200 and backlog(ann).is_empty()
  })
}

// Runs a scene with words to spare, in which "a", "b" and "c" wait in French for 6, 10 and 4.
fn with_three_waiting(scene: fn(TestClient, TestClient)) {
  with_plan(0, (manager, ann) => {
    for (article, text) in [("a", r), ("b", p), ("c", u)] { _ = submit(ann, article, text, ["fr"]) }
    _ = put_plan(manager, 100, ["fr", "de"])
    scene(manager, ann)
  })
}

fn catch_up_with_key(manager: TestClient, max_words: Int) -> Reply {
  body = json.object().put("max_words", max_words).finish()
  post_catch_up(manager.with_header("idempotency-key", "key-1"), body)
}

test "a catch-up that's repeated after it ended orders nothing more" {
  with_three_waiting((manager, ann) => {
    first = catch_up_with_key(manager, 12)
    expect outcome(first) == (["a fr 6", "c fr 4"], 10, 1)

    // This makes a free entry, which a new catch-up would order.
    _ = cancel(ann, 1)
    _ = submit(ann, "a", u, ["de"])
    kill()
    start([])
    expect catch_up_with_key(manager, 12).body == first.body
    expect catch_up_with_key(manager, 50).text_at("error") == "key_reused"
    expect backlog(ann) == ["b fr 10", "a fr 0"]
  })
}

// This runs many times, with a crash, a power loss or a disk fault at each write in turn.
test "whatever fails, a catch-up's tries leave whole orders, within max_words together" {
  set_time_limit(5m)
  with_three_waiting((manager, ann) => {
    _ = simulate(() => catch_up_with_key(manager, 12))
    retry = catch_up_with_key(manager, 12)
    expect outcome(retry) == (["a fr 6", "c fr 4"], 10, 1) and order_ids(retry) == [1, 2]
    expect [1, 2].map(id => ann.get("/orders/{id}").text_at("sentences.0.text")) == [r, u]
    expect words_used(ann) == 10 and backlog(ann) == ["b fr 10"]
  })
}

test "whatever fails, an article that got 402 is waiting" {
  set_time_limit(5m)
  with_plan(0, (_, ann) => {
    reply = simulate(() => submit(ann, "a", r, ["fr", "de"]))
    if reply.end is :status(402) or not backlog(ann).is_empty() {
      expect backlog(ann) == ["a fr 6", "a de 6"]
    }
  })
}

test "tries that overlap share one max_words, and give one reply" {
  with_three_waiting((manager, ann) => {
    replies = simulate(only: [], () => tasks.map_index(2, _ => catch_up_with_key(manager, 12)))
    expect replies.all(reply => outcome(reply) == (["a fr 6", "c fr 4"], 10, 1))
    expect words_used(ann) == 10
  })
}

test "catch-ups that overlap order each entry once" {
  with_three_waiting((manager, ann) => {
    replies = simulate(only: [], () => tasks.map_index(2, _ => post_catch_up(manager)))
    expect replies.flat_map(reply => order_ids(reply)).sorted() == [1, 2, 3]
    expect words_used(ann) == 20 and backlog(ann).is_empty()
  })
}

test "a catch-up that races a submission never orders the text that was replaced" {
  with_three_waiting((manager, ann) => {
    replies = race_catch_up(manager, () => submit(ann, "b", q, ["de"]))
    [later, earlier] = order_ids(ann.get("/orders?article=b")) else panic("b is ordered twice")
    if earlier == replies[1].int_at("id") {
      expect ann.get("/orders/{later}").text_at("sentences.0.text") == q
      expect backlog(ann).is_empty()
    } else {
      expect ann.get("/orders/{earlier}").text_at("sentences.0.text") == p
      expect backlog(ann) == ["b fr 8"]
    }
  })
}

test "a catch-up that races a cancel gets no discount from canceled work" {
  with_three_waiting((manager, ann) => {
    _ = submit(ann, "other", near_p, ["fr"])
    replies = race_catch_up(manager, () => cancel(ann, 1))
    ending = (replies[0].int_at("cost"), replies[1].status())
    expect ending == (15, 409) or ending == (20, 200)
  })
}

test "a catch-up that races a cancel or a dismissal orders an entry only before it leaves" {
  is_dismissed = each(false, true)
  with_plan(10, (manager, ann) => {
    _ = submit(ann, "a", u, ["fr"])
    _ = submit(ann, "a", r, ["fr", "de"])
    _ = put_plan(manager, 100, ["fr", "de"])
    replies = race_catch_up(manager, () => {
      if is_dismissed { dismiss(manager, `{"article":"a"}`) } else { cancel(ann, 2) }
    })

    // An order that came too late would break a rule in state/rules.stet, and get 500.
    expect replies.all(reply => reply.status() == 200) and backlog(ann).is_empty()
    expect outcome(replies[0]).0.all(order => order == "a de 6")
  })
}

// A slow, plain account of the rules, which against_model.tests compares with the server. It calls
// none of the server's code.
import server/scenarios { Reply, TestClient }

pub table Short | text: Str {
  billing       | "Open the billing page."
  account       | "Open the account page."
  new_billing   | "Open the new billing page."
  new_account   | "Open the new account page."
  shouted       | "OPEN the billing page!"
  short         | "Open the page."
  other         | "Tap Go."
}

// These are long enough to be near each other after as many as four edits.
pub table Long | text: Str {
  invoice      | "Open the billing page and download your invoice."
  receipt      | "Open the billing page and download your receipt before the month ends."
}

pub type Word = the | new | page
pub type Edit = remove(at: u8) | replace(at: u8, word: Word) | add(at: u8, word: Word)
pub type Edits = List<Edit> where it.size <= 5
pub type Phrase = edited(Long, Edits) | short(Short)

pub fn Phrase.text(self) -> Text {
  match self {
    :short(phrase) => phrase.text
    :edited(phrase, changes) => edited(phrase.text, changes)
  }
}

fn edited(text: Str, changes: [Edit]) -> Text {
  var changed = words(text)
  for change in changes {
    match change {
      :remove(at) => changed.remove(Int(at) % changed.size)
      :replace(at, word) => changed[Int(at) % changed.size] = word.name
      :add(at, word) => changed.insert(Int(at) % (changed.size + 1), word.name)
    }
  }

  "{changed.join(" ")}."
}

pub type Tongue = fr | de | ja

data Payment { order: Int, sentence: Int, text: Text, language: Tongue }

// `sources` are the orders and languages that earned its discounts, and `bill` has what each
// sentence costs in each funded language. Here and below, `texts` are an article's sentences as
// they were written, with any repeats.
data PlainOrder {
  month: Int,
  costs: Map<Tongue, Int>,
  sources: List<(Int, Tongue)>,
  bill: List<Map<Tongue, Int>> = [],
  status: Text = "open",
  article: Text = "",
  texts: List<Text> = [],
}

// A submission, or a dismissal if it has no texts.
data Event { article: Text, languages: List<Tongue>, texts: List<Text> = [], order: Int? = none }

pub data Model {
  monthly_words: Int,
  priority: List<Tongue> = [],
  reserves: Map<Tongue, Int> = Map(),
  month: Int = 0,
  orders: List<PlainOrder> = [],
  payments: List<Payment> = [],
  events: List<Event> = [],
}

fn Model.used_by(self, language: Tongue) -> Int {
  counted = @orders.filter(it => it.month == @month and it.status != "canceled")
  counted.sum(it => it.costs.get(language) else 0)
}

pub fn Model.used(self) -> Int { Tongue.all.sum(language => @used_by(language)) }

fn Model.held(self, language: Tongue) -> Int {
  max((@reserves.get(language) else 0) - @used_by(language), 0)
}

pub fn Model.all_held(self) -> List<Int> {
  @priority.filter(language => @reserves.has(language)).map(language => @held(language))
}

// Charges the languages one at a time, on a copy, and returns the costs of those that are funded.
fn Model.funded_costs(self, texts: [Text], ranked: [Tongue]) -> Map<Tongue, Int> {
  var trial = copy self, costs = Map<Tongue, Int>(), is_short = false
  for language in ranked {
    cost = once_each(texts).sum(text => @cost(text, language))
    left = max(@monthly_words - trial.used(), 0)
    ahead = @priority[..@priority.find(language) else @priority.size]
    if cost > 0 and (is_short or cost > left - ahead.sum(other => trial.held(other))) {
      // This is here so that `stet test` reports it if no run is stopped by a reserve alone.
      if not is_short and cost <= left { expect ahead.any(other => @reserves.has(other)) }
      is_short = true
      continue
    }

    costs[language] = cost
    trial.orders = @orders + [PlainOrder { month: @month, costs, sources: [] }]
  }

  costs
}

fn once_each(texts: [Text]) -> List<Text> { Set.of(texts).keys() }

fn words(text: Str) -> List<Text> {
  text.lower_ascii().replace(".", "").replace("!", "").words().map(word => "{word}")
}

// `known` has the answers so far, by the numbers of words that are left.
fn edits(a: [Text], b: [Text], edit known: Map<(Int, Int), Int>) -> Int {
  if a.is_empty() or b.is_empty() { return a.size + b.size }
  if a[0] == b[0] { return edits(a[1..], b[1..], edit known) }
  if known.get((a.size, b.size)) is some(answer) { return answer }
  replaced = edits(a[1..], b[1..], edit known)
  removed = edits(a[1..], b, edit known)
  added = edits(a, b[1..], edit known)
  answer = 1 + min(replaced, min(removed, added))
  known[(a.size, b.size)] = answer
  answer
}

fn distance(text: Str, earlier: Str) -> Int {
  var known = Map<(Int, Int), Int>()
  edits(words(text), words(earlier), edit known)
}

// What a sentence would cost if this were the only earlier one.
fn cost_after(text: Str, earlier: Str) -> Int {
  (ours, theirs) = (words(text), words(earlier))
  if text == earlier { return 0 }
  if 4 * distance(text, earlier) <= max(ours.size, theirs.size) { return (ours.size + 1) / 2 }
  ours.size
}

fn Model.cost(self, text: Str, language: Tongue) -> Int {
  payments = @payments.filter(payment => payment.language == language)
  payments.map(payment => cost_after(text, payment.text)).min() else words(text).size
}

// Takes the order that the server gave this reply to, and checks the reply.
pub fn Model.order(edit self, article: Str, phrases: [Phrase], languages: [Tongue], reply: Reply) {
  texts = phrases.map(phrase => phrase.text())
  asked = Set.of(languages).keys()
  ranked = @priority.filter(it => asked.has(it)) + asked.filter(it => not @priority.has(it))

  costs = @funded_costs(texts, ranked)
  expect reply.status() == if costs.is_empty() { 402 } else { 201 }
  @events.push(Event { article, languages: asked, texts })
  if costs.is_empty() { return }
  @place(article, texts, ranked, reply)
  @events[@events.size - 1].order = @orders.size
}

// Checks a new order's bill, and charges for it.
fn Model.place(edit self, article: Str, written: [Text], ranked: [Tongue], reply: Reply) {
  texts = once_each(written)
  costs = @funded_costs(texts, ranked)
  (funded, total) = (costs.keys(), costs.values().sum())
  expect reply.int_at("id") == @orders.size + 1 and reply.text_at("article") == article
  expect reply.int_at("cost") == total and reply.int_at("sentences.size") == texts.size
  for at, language in ranked {
    expect reply.text_at("languages.{at}.language") == language.name
    expect reply.json_at("languages.{at}.funded") == "{funded.has(language)}"
    expect reply.int_at("languages.{at}.cost") == texts.sum(text => @cost(text, language))
  }

  var sources = List<(Int, Tongue)>()
  for at in 0..texts.size {
    sources += @checked_sources(reply, "sentences.{at}", texts, funded)
  }

  bill = texts.map(text => Map.of(funded, language => (language, @cost(text, language))))
  @orders.push(PlainOrder { month: @month, costs, sources, bill, article, texts: written })
  for at, text in texts {
    charged = funded.filter(language => @cost(text, language) > 0)
    @payments += charged.map(language => Payment {
      order: @orders.size,
      sentence: at + 1,
      text,
      language,
    })
  }
}

// Checks one sentence of a bill, and returns the order and the language of each discount.
fn Model.checked_sources(
  self,
  reply: Reply,
  sentence: Str,
  texts: [Text],
  funded: [Tongue],
) -> List<(Int, Tongue)> {
  text = texts[reply.int_at("{sentence}.sentence") - 1]
  expect reply.text_at("{sentence}.text") == text
    and reply.int_at("{sentence}.words") == words(text).size
  expect reply.int_at("{sentence}.cost") == funded.sum(language => @cost(text, language))

  var sources = List<(Int, Tongue)>(), billed = List<Tongue>()
  for at in 0..reply.int_at("{sentence}.charges.size") {
    charge = "{sentence}.charges.{at}"
    for language in Tongue.all.filter(it => reply.json_at("{charge}.languages").contains(it.name)) {
      billed.push(language)
      expect reply.int_at("{charge}.cost") == @cost(text, language)
      if @cost(text, language) == words(text).size {
        expect reply.text_at("{charge}.match") == "new"
      } else {
        sources.push((@checked_source(reply, charge, text, language), language))
      }
    }
  }

  expect billed.size == funded.size and Set.of(billed) == Set.of(funded)
  sources
}

// Several earlier sentences may be as close, so this accepts any of them, and returns the order
// that the server chose.
fn Model.checked_source(self, reply: Reply, charge: Str, text: Str, language: Tongue) -> Int {
  earlier = Payment {
    order: reply.int_at("{charge}.earlier.order"),
    sentence: reply.int_at("{charge}.earlier.sentence"),
    text: reply.text_at("{charge}.earlier.text"),
    language,
  }

  cost = @cost(text, language)
  expect @payments.has(earlier) and cost_after(text, earlier.text) == cost
  expect reply.text_at("{charge}.match") == if cost == 0 { "exact" } else { "near" }

  as_cheap = @payments.filter(it => it.language == language and cost_after(text, it.text) == cost)
  closest = as_cheap.map(it => distance(text, it.text)).min()
  expect closest == distance(text, earlier.text)

  // These are apart so that `stet test` reports it if no run meets a distant match.
  reported = reply.int_at("{charge}.earlier.distance")
  match closest else 0 {
    0 => expect reported == 0
    1 => expect reported == 1
    2 => expect reported == 2
    else => expect reported == closest
  }

  earlier.order
}

// Cancels or delivers an order, and returns the HTTP status that's due.
pub fn Model.end(edit self, number: Int, status: Str) -> Int {
  if number > @orders.size { return 404 }
  if @orders[number - 1].status != "open" { return 409 }
  if status == "canceled" {
    if @orders.any(it => it.status != "canceled" and it.sources.any(source => source.0 == number)) {
      return 409
    }

    @payments.retain(payment => payment.order != number)
  }

  @orders[number - 1].status = status
  200
}

fn Model.refusal_to_cancel(self, number: Int, language: Tongue) -> Text? {
  order = @orders.get(number - 1) else return "not_found"
  if order.status != "open" { return order.status }
  if not order.costs.has(language) { return "not_funded" }
  if order.costs.size == 1 { return "last_language" }
  if @orders.any(it => it.status != "canceled" and it.sources.has((number, language))) {
    return "relied_on"
  }

  none
}

// Takes the cancel of one language that the server gave this reply to, and checks the reply.
pub fn Model.cancel_language(edit self, number: Int, language: Tongue, reply: Reply) {
  if @refusal_to_cancel(number, language) is some(code) {
    // This is apart so that `stet test` reports it if no run is stopped by a discount.
    if code == "relied_on" { expect reply.int_at("orders.size") > 0 }
    expect reply.text_at("error") == code
    return
  }

  @payments.retain(it => it.order != number or it.language != language)
  for edit event in @events {
    if event.order == number { event.languages.retain(it => it != language) }
  }

  edit order = @orders[number - 1]
  order.costs.retain((funded, _) => funded != language)
  order.sources.retain(source => source.1 != language)
  for edit costs in order.bill { costs.retain((funded, _) => funded != language) }
  expect reply.status() == 200 and reply.int_at("cost") == order.costs.values().sum()
}

// Checks the cost of each sentence on every bill, and in this month's costly edits.
pub fn Model.check_bills(self, client: TestClient) {
  var costly = List<Int>()
  for at, order in @orders {
    costs = order.bill.map(line => line.values().sum())
    expect costs_in(client.get("/orders/{at + 1}"), "sentences") == costs.sorted().reversed()
    if order.month == @month and order.status != "canceled" { costly += costs.filter(it => it > 0) }
  }

  expect costs_in(client.get("/costly-edits?limit=200"), "edits") == costly.sorted().reversed()
}

fn costs_in(reply: Reply, list: Str) -> List<Int> {
  List.filled_by(reply.int_at("{list}.size"), at => reply.int_at("{list}.{at}.cost"))
}

data PlainEntry { article: Text, language: Tongue, texts: List<Text> }

// Replays what hasn't been withdrawn, and returns the articles that wait in one language.
fn Model.waiting_in(self, language: Tongue) -> List<PlainEntry> {
  var wanted = Set<Text>(), current = List<PlainEntry>()
  for event in @events {
    if event.order is some(number) and @orders[number - 1].status == "canceled" { continue }
    if event.texts.is_empty() {
      if event.languages.has(language) { wanted.retain(article => article != event.article) }
      continue
    }

    if event.languages.has(language) { wanted.add(event.article) }
    current.retain(entry => entry.article != event.article)
    current.push(PlainEntry { article: event.article, language, texts: event.texts })
  }

  funded = @orders.filter(it => it.status != "canceled" and it.costs.has(language))
  current.filter(entry => {
    latest = funded.last_where(it => it.article == entry.article)
    wanted.has(entry.article) and latest?.texts != entry.texts
  })
}

fn Model.ranked(self) -> List<Tongue> {
  @priority + Tongue.all.filter(it => not @priority.has(it)).sorted_by(it => it.name)
}

fn Model.backlog(self) -> List<PlainEntry> { @ranked().flat_map(it => @waiting_in(it)) }

fn Model.cost_of(self, entry: PlainEntry) -> Int {
  once_each(entry.texts).sum(text => @cost(text, entry.language))
}

fn expect_item(reply: Reply, item: Str, entry: PlainEntry, cost: Int) {
  expect reply.text_at("{item}.article") == entry.article
  expect reply.text_at("{item}.language") == entry.language.name
  expect reply.int_at("{item}.cost") == cost
}

pub fn Model.check_backlog(self, page: Reply, summary: Reply) {
  expect page.int_at("entries.size") == @backlog().size
  for at, entry in @backlog() { expect_item(page, "entries.{at}", entry, @cost_of(entry)) }

  languages = @ranked().filter(it => not @waiting_in(it).is_empty())
  expect summary.int_at("languages.size") == languages.size
  var trial = copy self, total = 0
  for at, language in languages {
    var cost = 0
    for entry in @waiting_in(language) {
      cost += trial.cost_of(entry)
      trial.payments += entry.texts.map(text => Payment { order: 0, sentence: 0, text, language })
    }

    expect summary.text_at("languages.{at}.language") == language.name
    expect summary.int_at("languages.{at}.articles") == @waiting_in(language).size
    expect summary.int_at("languages.{at}.cost") == cost
    total += cost
  }

  expect summary.int_at("cost") == total
}

pub fn Model.dismiss(edit self, article: Str, languages: [Tongue], reply: Reply) {
  is_known = @events.any(event => event.article == article)
  expect reply.status() == if is_known { 200 } else { 404 }
  if not is_known { return }
  @events.push(Event { article, languages })
  expect reply.int_at("waiting") == @backlog().size
}

// Takes the catch-up that the server gave this reply to, and checks the reply and each new bill.
pub fn Model.catch_up(edit self, max_words: Int?, reply: Reply, client: TestClient) {
  var placed = 0, spent = 0, first_short: Tongue? = none
  for entry in @backlog() {
    cost = @cost_of(entry)
    fits = @funded_costs(entry.texts, [entry.language]).has(entry.language)
      and (max_words is none or spent + cost <= (max_words else 0))
      and (first_short is none or first_short == entry.language)
    if cost > 0 and not fits {
      first_short = first_short else entry.language
      continue
    }

    expect_item(reply, "orders.{placed}", entry, cost)
    bill = client.get("/orders/{reply.int_at("orders.{placed}.id")}")
    @place(entry.article, entry.texts, [entry.language], bill)
    placed += 1
    spent += cost
  }

  expect reply.int_at("orders.size") == placed and reply.int_at("cost") == spent
  expect reply.int_at("waiting") == @backlog().size
}

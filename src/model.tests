// A slow, plain account of the rules, which main.tests compares with the server. It calls none of
// the server's code.
import server/scenarios { Reply }

pub table Phrase | text: Str {
  billing        | "Open the billing page."
  account        | "Open the account page."
  new_billing    | "Open the new billing page."
  new_account    | "Open the new account page."
  shouted        | "OPEN the billing page!"
  short          | "Open the page."
  other          | "Tap Go."
}

pub type Tongue = fr | de | ja

data Payment { order: Int, text: Text, language: Tongue }
data PlainOrder { month: Int, cost: Int, sources: List<Int>, status: Text = "open" }

pub data Model {
  monthly_words: Int,
  priority: List<Tongue> = [],
  month: Int = 0,
  orders: List<PlainOrder> = [],
  payments: List<Payment> = [],
}

pub fn Model.used(self) -> Int {
  @orders.filter(it => it.month == @month and it.status != "canceled").sum(it => it.cost)
}

fn words(text: Str) -> List<Text> {
  text.lower_ascii().replace(".", "").replace("!", "").words().map(word => "{word}")
}

fn edits(a: [Text], b: [Text]) -> Int {
  if a.is_empty() or b.is_empty() { return a.size + b.size }
  if a[0] == b[0] { return edits(a[1..], b[1..]) }
  1 + min(edits(a[1..], b[1..]), min(edits(a[1..], b), edits(a, b[1..])))
}

// What a sentence would cost if this were the only earlier one.
fn cost_after(text: Str, earlier: Str) -> Int {
  (ours, theirs) = (words(text), words(earlier))
  if text == earlier { return 0 }
  if 4 * edits(ours, theirs) <= max(ours.size, theirs.size) { return (ours.size + 1) / 2 }
  ours.size
}

fn Model.cost(self, text: Str, language: Tongue) -> Int {
  payments = @payments.filter(payment => payment.language == language)
  payments.map(payment => cost_after(text, payment.text)).min() else words(text).size
}

// Takes the order that the server gave this reply to, and checks the reply.
pub fn Model.order(edit self, phrases: [Phrase], languages: [Tongue], reply: Reply) {
  texts = Set.of(phrases.map(phrase => "{phrase.text}")).keys()
  asked = Set.of(languages).keys()
  ranked = @priority.filter(it => asked.has(it)) + asked.filter(it => not @priority.has(it))

  var left = max(@monthly_words - @used(), 0), funded = List<Tongue>(), total = 0
  for language in ranked {
    cost = texts.sum(text => @cost(text, language))
    if cost > left {
      left = 0
      continue
    }

    funded.push(language)
    left -= cost
    total += cost
  }

  expect reply.status() == if funded.is_empty() { 402 } else { 201 }
  if funded.is_empty() { return }
  expect reply.int_at("cost") == total and reply.int_at("sentences.size") == texts.size
  for at, language in ranked {
    expect reply.text_at("languages.{at}.language") == language.name
    expect reply.json_at("languages.{at}.funded") == "{funded.has(language)}"
  }

  var sources = List<Int>()
  for at in 0..texts.size { sources += @checked_sources(reply, "sentences.{at}") }
  @orders.push(PlainOrder { month: @month, cost: total, sources })
  @payments += texts.flat_map(text => {
    charged = funded.filter(language => @cost(text, language) > 0)
    charged.map(language => Payment { order: @orders.size, text, language })
  })
}

// Several earlier sentences may earn the same discount, so this accepts any that does, and returns
// the orders that the server chose.
fn Model.checked_sources(self, reply: Reply, sentence: Str) -> List<Int> {
  text = reply.text_at("{sentence}.text")
  var sources = List<Int>()
  for at in 0..reply.int_at("{sentence}.charges.size") {
    charge = "{sentence}.charges.{at}"
    cost = reply.int_at("{charge}.cost")
    for language in Tongue.all.filter(it => reply.json_at("{charge}.languages").contains(it.name)) {
      expect cost == @cost(text, language)
      if cost == words(text).size { continue }
      order = reply.int_at("{charge}.earlier.order")
      earlier = Payment { order, text: reply.text_at("{charge}.earlier.text"), language }
      expect @payments.has(earlier) and cost == cost_after(text, earlier.text)
      sources.push(order)
    }
  }

  sources
}

// Cancels or delivers an order, and returns the HTTP status that's due.
pub fn Model.end(edit self, number: Int, status: Str) -> Int {
  if number > @orders.size { return 404 }
  if @orders[number - 1].status != "open" { return 409 }
  if status == "canceled" {
    if @orders.any(it => it.status != "canceled" and it.sources.has(number)) { return 409 }
    @payments.retain(payment => payment.order != number)
  }

  @orders[number - 1].status = status
  200
}

// These tests break each rule in `State.rules` on purpose. The routes never do, so nothing else
// would notice if a rule were weakened or removed.

import ../paid_sentence { PaidSentence }
import ../pricing { Match }
import ../quote { Charge }
import ../words
import ../ledger

// Returns the name of the rule that refuses this edit, or none if it's allowed.
fn broken_rule(before: State, user_id: Str, make_edit: fn(edit State)) -> Text? {
  role = if user_id == "manager" { manager_role } else { 0 }
  var after = copy before, tx = saved_state.fake_tx(user_id, Moment.epoch(), role)
  make_edit(edit after)
  saved_state.run_rules(before, after, edit tx)
  tx.broken_rule.map(failure => "{failure.text()}")
}

test "only the manager changes the plan" {
  expect broken_rule(State {}, "manager", state => state.plan.monthly_words = 9) is none
  expect broken_rule(State {}, "ann", state => state.plan.monthly_words = 9)
    == "only the manager changes the plan"
}

const this_month = month_of(Moment.epoch())

fn order_costing(cost: Size) -> Order {
  placed_at = Moment.epoch()
  Order {
    article: "a",
    writer_id: "ann",
    writer_name: "ann",
    placed_at,
    month: this_month,
    shares: [Share { language: "fr", cost, is_funded: true }],
    cost,
    relies_on: [],
  }
}

// Adds an order for one sentence, and remembers it if it costs anything.
fn add_line(edit state: State, text: Str, language: Language, found: Match, cost: Size) {
  id = (state.next_order_number(), 1)
  relies_on: List<Int> = if found.earlier() is some((earlier, _)) { [earlier] } else { [] }
  shares: List<Share> = [Share { language, cost, is_funded: true }]
  state.orders.insert(id.0, Order { ..order_costing(cost), shares, relies_on })
  state.words_used.put(this_month, state.used_in(this_month) + cost)

  charges: List<Charge> = [Charge { language, found, cost }]
  state.lines.insert(id, Line { text, words: words.of(text).size, occurrences: 1, charges })
  if cost > 0 {
    paid = PaidSentence {
      text,
      words: words.of(text),
      languages: [language],
      month: this_month,
      cost,
    }

    state.paid.insert(id, Frozen.of(paid))
  }
}

// Adds an order for `cost` new words, and says that the month has used `used`.
fn add_order(edit state: State, cost: Size, used: Int) {
  add_line(edit state, "go ".repeat(cost), "fr", :new, cost)
  state.words_used.put(this_month, used)
}

test "words are used only by orders, and within the allowance" {
  before = State { plan: Plan { monthly_words: 5 } }
  expect broken_rule(before, "ann", state => add_order(edit state, 5, used: 5)) is none
  expect broken_rule(before, "ann", state => add_order(edit state, 6, used: 6))
    == "no order takes a month over its allowance"
  expect broken_rule(before, "ann", state => add_order(edit state, 5, used: 4))
    == "a month's words used are what its orders cost"
}

// Returns the rule that refuses an order for two French words, with three left in the allowance.
fn refusal_of_shares(priority: List<Language>, shares: [(Language, Size, Bool)]) -> Text? {
  broken_rule(State { plan: Plan { monthly_words: 3, priority } }, "ann", state => {
    add_line(edit state, "Tap Go.", "fr", :new, 2)
    _ = state.orders.update(1, order => {
      order.shares =
        shares.map(((language, cost, is_funded)) => Share { language, cost, is_funded })
    })
  })
}

test "this month's words go to languages in the manager's order" {
  rule = "this month's words go to languages in the manager's order"
  expect refusal_of_shares(["fr", "de"], [("fr", 2, true), ("de", 2, false)]) is none
  expect refusal_of_shares(["de", "fr"], [("fr", 2, true), ("de", 2, false)]) == rule
  expect refusal_of_shares(["de"], [("fr", 2, true), ("de", 2, false)]) == rule
  expect refusal_of_shares(["de", "fr"], [("de", 4, false), ("fr", 2, true)]) == rule
  expect refusal_of_shares([], [("fr", 2, true), ("de", 1, false)]) == rule
  expect refusal_of_shares([], [("fr", 1, true)]) == rule

  in_another_month = broken_rule(State { plan: Plan { monthly_words: 3 } }, "ann", state => {
    month = YearMonth { year: 1970, month: 2 }
    add_line(edit state, "Tap Go.", "fr", :new, 2)
    _ = state.orders.update(1, order => order.month = month)
    state.words_used.remove(this_month)
    state.words_used.put(month, 2)
  })

  expect in_another_month == rule

  already_canceled = broken_rule(State { plan: Plan { monthly_words: 3 } }, "ann", state => {
    add_line(edit state, "Tap Go.", "fr", :new, 2)
    _ = state.orders.update(1, order => order.shares[0].is_canceled = true)
  })

  expect already_canceled == rule
}

// Returns the rule that refuses an order for `cost` French words, with five in the allowance.
fn refusal_with_reserve(priority: List<Language>, reserve: Reserve, cost: Size) -> Text? {
  before = State { plan: Plan { monthly_words: 5, priority, reserves: [reserve] } }
  broken_rule(before, "ann", state => add_order(edit state, cost, used: cost))
}

test "an order can't spend words that are held for a language ahead" {
  rule = "this month's words go to languages in the manager's order"
  german = Reserve { language: "de", words: 3 }
  expect refusal_with_reserve(["de", "fr"], german, 2) is none
  expect refusal_with_reserve(["de", "fr"], german, 3) == rule
  expect refusal_with_reserve(["de"], german, 3) == rule
  expect refusal_with_reserve(["fr", "de"], german, 5) is none
  expect refusal_with_reserve(["fr"], Reserve { language: "fr", words: 3 }, 5) is none
}

fn with_paid_order() -> State {
  var state = State { plan: Plan { monthly_words: 100 } }
  add_line(edit state, "Tap Go.", "fr", :new, 2)
  state
}

// Returns the rule that refuses a second order, after Ann's for "Tap Go." in French.
fn refusal_of(text: Str, language: Language, found: Match, cost: Size) -> Text? {
  broken_rule(with_paid_order(), "ann", state => add_line(edit state, text, language, found, cost))
}

test "a discount names an earlier sentence that was paid for" {
  rule = "a discount names an earlier sentence that was paid for"
  expect refusal_of("Tap Go.", "fr", :exact((1, 1)), 0) is none
  expect refusal_of("Tap Go.", "fr", :exact((1, 2)), 0) == rule
  expect refusal_of("Tap Go.", "de", :exact((1, 1)), 0) == rule
  expect refusal_of("Tap Stop.", "fr", :exact((1, 1)), 0) == rule
  expect refusal_of("Tap Go!", "fr", :near((2, 1), 0), 1) == rule
}

test "a charge is the price of its match" {
  rule = "a charge is the price of its match"
  expect refusal_of("Tap Go!", "fr", :near((1, 1), 0), 1) is none
  expect refusal_of("Tap Go!", "fr", :near((1, 1), 0), each(0, 2)) == rule
  expect refusal_of("Tap Stop.", "fr", :near((1, 1), 1), 1) == rule
  expect refusal_of("Tap Stop.", "fr", :new, each(1, 3)) == rule
  expect refusal_of("Tap Go.", "fr", :exact((1, 1)), 1) == rule
}

test "an order costs what its bill adds up to, and they're saved together" {
  before = with_paid_order()
  without_bill = broken_rule(before, "ann", state => {
    add_line(edit state, "Tap Stop.", "fr", :new, 2)
    state.lines.remove((2, 1))
  })

  expect without_bill == "an order costs what its bill adds up to"

  free = Line { text: "Tap Stop.", words: 2, occurrences: 1, charges: [] }
  added_later = broken_rule(before, "ann", state => state.lines.insert((1, 2), free))
  out_of_turn = broken_rule(before, "ann", state => state.orders.insert(3, order_costing(0)))
  expect added_later == "an order and its whole bill are saved together"
    and out_of_turn == added_later
}

test "nobody pays twice for a sentence in one language" {
  expect refusal_of("Tap Go.", "de", :new, 2) is none
  expect refusal_of("Tap Go.", "fr", :new, 2) == "nobody pays twice for a sentence in one language"
}

test "two old payments that lost their step numbers don't block another language" {
  var before = with_paid_order()
  add_line(edit before, "Tap Go.", "fr", :new, 2)
  expect broken_rule(before, "ann", state => add_line(edit state, "Tap Go.", "de", :new, 2)) is none
}

test "a bill keeps its lines, and what it paid for is remembered" {
  before = with_paid_order()
  expect broken_rule(before, "ann", state => state.lines.remove((1, 1)))
    == "a bill only changes by losing a canceled language"

  refusal = broken_rule(before, "ann", state => {
    add_line(edit state, "Tap Stop.", "fr", :new, 2)
    state.paid.remove((2, 1))
  })

  expect refusal == "what's paid for is remembered"

  unbilled = broken_rule(before, "ann", state => {
    paid = state.paid.get((1, 1)) else panic("it was paid for")
    state.paid.insert((1, 2), Frozen.of(PaidSentence { ..paid, text: "Tap Stop." }))
  })

  expect unbilled == "only what's on a new bill is remembered"
}

test "a sentence is remembered just as it was billed" {
  billed = PaidSentence {
    text: "Tap Stop.",
    words: ["tap", "stop"],
    languages: ["fr"],
    month: this_month,
    cost: 2,
  }

  remembered = each(
    PaidSentence { ..billed, text: "Tap Start." },
    PaidSentence { ..billed, words: ["tap"] },
    PaidSentence { ..billed, languages: ["fr", "de"] },
    PaidSentence { ..billed, cost: 1 },
  )

  refusal = broken_rule(with_paid_order(), "ann", state => {
    add_line(edit state, billed.text, "fr", :new, 2)
    state.paid.put((2, 1), Frozen.of(remembered))
  })

  expect refusal == "only what's on a new bill is remembered"
}

test "an order lists the orders that its discounts came from" {
  refusal = broken_rule(with_paid_order(), "ann", state => {
    add_line(edit state, "Tap Go.", "fr", :exact((1, 1)), 0)
    _ = state.orders.update(2, order => order.relies_on.clear())
  })

  expect refusal == "a discount names an earlier sentence that was paid for"
}

fn set_status(edit state: State, status: Status) {
  _ = state.orders.update(1, order => order.status = status)
}

fn cancel_first(edit state: State) {
  set_status(edit state, :canceled)
  state.words_used.put(this_month, 0)
  state.paid.remove((1, 1))
}

test "a writer can only place and cancel their own orders" {
  (before, rule) = (with_paid_order(), "a writer can only place and cancel their own orders")
  expect broken_rule(before, each("ann", "manager"), state => cancel_first(edit state)) is none
  expect broken_rule(before, "bo", state => cancel_first(edit state)) == rule
  expect broken_rule(before, "ann", state => set_status(edit state, :delivered)) == rule
}

test "a delivered order isn't canceled" {
  var before = with_paid_order()
  set_status(edit before, :delivered)
  expect broken_rule(before, "manager", state => cancel_first(edit state))
    == "an order only changes by losing a language, or by ending once"
}

test "canceled work earns no discount, and only canceled work is forgotten" {
  var before = with_paid_order()
  expect broken_rule(before, "ann", state => state.paid.remove((1, 1)))
    == "a paid sentence is remembered until its work is canceled"

  still_remembered = broken_rule(before, "ann", state => {
    set_status(edit state, :canceled)
    state.words_used.put(this_month, 0)
  })

  add_line(edit before, "Tap Go.", "fr", :exact((1, 1)), 0)
  still_relied_on = broken_rule(before, "ann", state => cancel_first(edit state))
  expect still_remembered == "canceled work earns no discount"
    and still_relied_on == still_remembered
}

fn place_for_ann(edit state: State, languages: [Language]) {
  tx = saved_state.fake_tx("ann", Moment.epoch(), 0)
  search = ledger.search(state, ledger.Submission("a", "Tap Go.", languages))
  _ = ledger.place(edit state, tx, search, Writer { id: "ann", name: "ann" })
}

// Order 2 has French for free from order 1, and pays for German and Swedish.
fn with_three_languages() -> State {
  var state = with_paid_order()
  place_for_ann(edit state, ["fr", "de", "sv"])
  state
}

// Returns the rule that refuses Ann's cancel of a language in order 2, if it makes this slip too.
fn refusal_of_cancel(language: Language, slip: fn(edit State), user_id: Str = "ann") -> Text? {
  var after = with_three_languages()
  ledger.cancel_language(edit after, saved_state.fake_tx("ann", Moment.epoch(), 0), 2, language)
  slip(edit after)
  broken_rule(with_three_languages(), user_id, state => state = copy after)
}

fn refusal_of_order(language: Language, slip: fn(edit Order)) -> Text? {
  refusal_of_cancel(language, state => _ = state.orders.update(2, slip))
}

test "only an order's writer or the manager cancels its language" {
  expect refusal_of_cancel("de", _ => {}, each("ann", "manager")) is none
  expect refusal_of_cancel("de", _ => {}, "bo")
    == "a writer can only place and cancel their own orders"
}

test "a language's cancel refunds just its cost, and changes nothing else in the order" {
  rule = "an order only changes by losing a language, or by ending once"
  expect refusal_of_order("de", order => order.shares[1].cost = 0) == rule
  expect refusal_of_order("de", order => order.shares[1].is_funded = true) == rule
  expect refusal_of_order("de", order => order.shares[2].is_funded = false) == rule
  expect refusal_of_order("de", order => order.article = "b") == rule

  cost = each(1, 3)
  wrong_refund = refusal_of_cancel("de", state => {
    _ = state.orders.update(2, order => order.cost = cost)
    state.words_used.put(this_month, 2 + cost)
  })

  expect wrong_refund == rule

  last = broken_rule(with_paid_order(), "ann", state => {
    shares: List<Share> = [Share { language: "fr", cost: 2, is_canceled: true }]
    state.orders.put(1, Order { ..order_costing(0), shares })
    state.words_used.put(this_month, 0)
  })

  expect last == rule
}

test "canceling a language changes no other order" {
  expect refusal_of_cancel("de", state => set_status(edit state, :delivered), "manager")
    == "canceling a language changes no other order"
}

test "a bill loses all of a canceled language, and no other charge or source" {
  expect refusal_of_cancel(
    "de",
    state => _ = state.lines.update((2, 1), line => line = line.without("fr")),
  ) == "a bill only changes by losing a canceled language"

  rule = "a canceled language leaves the bill, whose discounts stay listed"
  line = with_three_languages().lines.get((2, 1)) else panic("it was billed")
  expect refusal_of_cancel("fr", state => state.lines.put((2, 1), line)) == rule
  expect refusal_of_order("de", order => order.relies_on.clear()) == rule
}

test "a canceled language is forgotten, and no other is" {
  paid = with_three_languages().paid.get((2, 1)) else panic("it was paid for")
  expect refusal_of_cancel("de", state => state.paid.put((2, 1), paid))
    == "canceled work earns no discount"

  rule = "a paid sentence is remembered until its work is canceled"
  number = each(1, 2)
  expect refusal_of_cancel("de", state => state.paid.remove((number, 1))) == rule
  at_old_cost = Frozen.of(PaidSentence { ..paid, languages: ["sv"] })
  expect refusal_of_cancel("de", state => state.paid.put((2, 1), at_old_cost)) == rule
}

test "a sentence that was billed with its step number stays remembered without it" {
  var before = with_three_languages()
  _ = before.lines.update((2, 1), line => line.text = "Step 1: Tap Go.")
  var after = copy before
  ledger.cancel_language(edit after, saved_state.fake_tx("ann", Moment.epoch(), 0), 2, "de")
  expect after.text_of((2, 1)) == "Tap Go."
  expect broken_rule(before, "ann", state => state = copy after) is none
}

test "a refusal is kept until a writer's later one replaces it" {
  rule = "a refusal is kept until a writer's later one replaces it"
  var before = with_paid_order()
  submission = ledger.Submission("a", "Tap Stop.", ["fr"])
  ann = Writer { id: "ann", name: "ann" }
  by_ann = saved_state.fake_tx("ann", Moment.epoch(), 0)
  ledger.keep_refused(edit before, by_ann, submission, ann)
  for (user_id, broken) in [("ann", none), ("bo", some(rule))] {
    expect broken_rule(before, user_id, state => {
      ledger.keep_refused(edit state, by_ann, submission, ann)
    }) == broken
  }

  expect broken_rule(before, "ann", state => state.refusals.remove("a")) == rule
  position = each((0, 2), (1, 0))
  moved_back = broken_rule(before, "ann", state => {
    _ = state.refusals.update("a", refusal => refusal.position = position)
  })

  expect moved_back == rule
}

test "only the manager dismisses, and only what came before" {
  rule = "only the manager dismisses, and only what came before"
  var before = with_paid_order()
  before.marks.put(("a", "de"), :refused)
  expect broken_rule(before, "manager", state => state.marks.put(("a", "de"), :dismissed(1)))
    is none
  expect broken_rule(before, "manager", state => state.marks.put(("a", "de"), :dismissed(2)))
    == rule
  expect broken_rule(before, "ann", state => state.marks.put(("a", "de"), :dismissed(1))) == rule
  expect broken_rule(before, "ann", state => state.marks.remove(("a", "de"))) == rule
}

// Ann's "Tap Go." is waiting in French, and a catch-up that may spend three words has begun.
fn with_catch_up() -> State {
  var state = State { plan: Plan { monthly_words: 100 } }
  tx = saved_state.fake_tx("ann", Moment.epoch(), 0)
  ann = Writer { id: "ann", name: "ann" }
  ledger.keep_refused(edit state, tx, ledger.Submission("a", "Tap Go.", ["fr"]), ann)
  state.catch_ups.insert(1, CatchUp { max_words: 3 })
  state
}

fn add_caught_up(edit state: State, text: Str, language: Language) {
  cost = words.of(text).size
  add_line(edit state, text, language, :new, cost)
  _ = state.catch_ups.update(1, row => row.spent += cost)
  _ = state.orders.update(state.orders.size(), order => {
    order.catch_up = 1
    order.fingerprint = sentences.fingerprint([text])
    order.wording = sentences.wording(text)
  })
}

test "only the manager catches up" {
  (before, rule) = (with_catch_up(), "only the manager catches up")
  expect broken_rule(before, "manager", state => add_caught_up(edit state, "Tap Go.", "fr")) is none
  another = CatchUp { max_words: 0 }
  expect broken_rule(before, "ann", state => state.catch_ups.insert(2, another)) == rule

  marked = broken_rule(before, "ann", state => {
    add_line(edit state, "Tap Go.", "fr", :new, 2)
    _ = state.orders.update(1, order => order.catch_up = 1)
  })

  expect marked == rule
}

test "a catch-up stays within max_words, and has spent what its orders cost" {
  rule = "a catch-up stays within max_words, and ends once"
  var before = with_catch_up()
  raised = CatchUp { max_words: 4 }
  expect broken_rule(before, "manager", state => state.catch_ups.put(1, raised)) == rule
  expect broken_rule(before, "manager", state => state.catch_ups.remove(1)) == rule

  uncounted = broken_rule(before, "manager", state => {
    add_caught_up(edit state, "Tap Go.", "fr")
    _ = state.catch_ups.update(1, row => row.spent = 1)
  })

  expect uncounted == "a catch-up has spent what its orders cost"

  row = each(CatchUp { max_words: 3, spent: 2 }, CatchUp { max_words: 3, waiting: 1 })
  before.catch_ups.put(1, row)
  expect broken_rule(before, "manager", state => add_caught_up(edit state, "Tap Go.", "fr")) == rule
}

test "a catch-up orders only current text that's waiting" {
  (before, rule) = (with_catch_up(), "a catch-up orders only current text that's waiting")
  expect broken_rule(before, "manager", state => add_caught_up(edit state, "Tap On.", "fr")) == rule
  expect broken_rule(before, "manager", state => add_caught_up(edit state, "*Tap Go.*", "fr"))
    == rule
  expect broken_rule(before, "manager", state => add_caught_up(edit state, "Tap Go.", "de")) == rule

  for_another = broken_rule(before, "manager", state => {
    add_caught_up(edit state, "Tap Go.", "fr")
    _ = state.orders.update(1, order => order.writer_id = "bo")
  })

  expect for_another == rule
}

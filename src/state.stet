// The stored data, and the rules that every change to it has to pass.
import time { YearMonth }
import server/saved_state { Tx }
import server/store
import ./audit
import ./funding { Budget, Hold, Share }
import ./language { Language }
import ./memory { Memory }
import ./pricing { SentenceId }
import ./promises
import ./quote { Line }
import ./sentences { Fingerprint, Sentence, Wording }
import ./waiting

// The localization manager's role. Writers have role 0.
pub const manager_role = 1

pub type Allowance = Int where 0 <= it <= 1_000_000_000

// Words of each month's allowance that the languages ranked after this one can't spend.
pub data Reserve { language: Language, words: Allowance }

// `priority` lists the languages that go first when words run short. `reserves` has its order.
pub data Plan {
  monthly_words: Allowance = 0,
  priority: List<Language> = [],
  reserves: List<Reserve> = [],
}

pub type Status = open | delivered | canceled

pub data Writer { id: Text, name: Text }

// `cost` is what was taken from the allowance of `month`, and `relies_on` lists the orders that
// earned this one's discounts. It's a submission unless a `catch_up` placed it. `fingerprint` and
// `wording` identify its text, and `texts.Stamp` says when they're missing.
pub data Order {
  article: Text,
  writer_id: Text,
  writer_name: Text,
  placed_at: Moment,
  month: YearMonth,
  shares: List<Share>,
  cost: Size,
  relies_on: List<Int>,
  status: Status = :open,
  fingerprint: Fingerprint? = none,
  catch_up: Int? = none,
  wording: Wording? = none,
}

pub fn Order.funds(self, language: Language) -> Bool {
  @shares.any(share => share.is_funded and share.language == language)
}

// Whether it funds any language but this one.
pub fn Order.funds_other_than(self, language: Language) -> Bool {
  @shares.any(share => share.is_funded and share.language != language)
}

pub fn Order.charged_in(self, language: Language) -> Size {
  @shares.sum(share => if share.language == language { share.charged() } else { 0 })
}

pub fn Order.words_used(self) -> Size {
  if @status is :canceled { 0 } else { @cost }
}

// `charged` totals what each language cost in each month. An index is built from the orders at each
// start, so it also counts those that an earlier release saved.
pub data OrderIndexes {
  article: store.Index<Text>,
  catch_up: store.Index<Int>,
  relied_on: store.Index<Int>,
  charged: store.Index<(YearMonth, Language)>,
}

pub OrderIndexes is store.Indexes<Int, Order> {
  fn add_keys(edit self, _number: Int, order: Order) {
    claim every name: Text {
      @article.has(name) == ((old @article).has(name) or name == order.article)
    }

    claim if order.status is :canceled {
      identical(@relied_on, old @relied_on) and identical(@charged, old @charged)
    }

    claim if order.status is not :canceled {
      every earlier: Int {
        @relied_on.has(earlier) == ((old @relied_on).has(earlier) or order.relies_on.has(earlier))
      }
    }

    @article.add(order.article)
    if order.catch_up is some(number) { @catch_up.add(number) }
    if order.status is :canceled { return }
    for earlier in order.relies_on { @relied_on.add(earlier) }
    for share in order.shares {
      if share.charged() > 0 {
        @charged.add_amount((order.month, share.language), share.charged())
      }
    }
  }
}

// Puts submissions in order, even if the clock goes back. It's the number of the latest order, and
// then 0 for that order itself, or a refusal's number.
pub type Position = (Int, Int)

// An article's latest submission that got 402. That can't be withdrawn, so no text from before it
// can ever be current again.
pub data Refusal {
  position: Position,
  writer: Writer,
  submitted_at: Moment,
  fingerprint: Fingerprint,
  wording: Wording? = none,
}

// What an article's orders don't say about whether it's wanted in a language: that a refused
// submission asked for it, or that only the orders after `last_order` count.
pub type Mark = refused | dismissed(last_order: Int)

pub type Marks = store.Table<(Text, Language), Mark>

pub fn set_marks(edit marks: Marks, article: Text, languages: [Language], mark: Mark) {
  claim every key: (Text, Language) {
    marks.row(key)
      == if key.0 == article and languages.has(key.1) { some(mark) } else { (old marks).row(key) }
  }

  for language in languages { marks.put((article, language), mark) }
}

// `spent` is what its orders cost, even if they've been canceled. `waiting` is set as it ends, to
// the number of entries that were left.
pub data CatchUp { max_words: Allowance?, spent: Size = 0, waiting: Int? = none }

pub type Bills = store.Table<SentenceId, Line, store.OnDisk>

pub type State {
  pub plan: Plan = Plan {},
  pub words_used: store.Table<YearMonth, Int> = store.Table(),
  pub orders: store.Table<Int, Order, store.InMemory, OrderIndexes> = store.Table(),
  pub paid: Memory = store.Table(),

  // Every order's bill. It's on disk because even a free resubmission adds to it.
  pub lines: Bills = store.Table(),

  // These are all by the article's name.
  pub refusals: store.Table<Text, Refusal> = store.Table(),
  pub refused_texts: store.Table<Text, List<Sentence>, store.OnDisk> = store.Table(),
  pub marks: Marks = store.Table(),

  pub refusal_count: Int = 0,
  pub catch_ups: store.Table<Int, CatchUp> = store.Table(),
}

pub State is store.Tables

pub const database = saved_state.Database<State>.new()

pub fn month_of(moment: Moment) -> YearMonth {
  date = time.date(moment)
  YearMonth { year: date.year, month: date.month }
}

pub fn State.used_in(self, month: YearMonth) -> Int { @words_used.get(month) else 0 }

// The manager may lower the allowance below what's already used, and then nothing is left.
pub fn State.words_left(self, month: YearMonth) -> Size {
  max(@plan.monthly_words - @used_in(month), 0)
}

// What the language cost in the month's uncanceled orders.
fn State.spent_on(self, language: Language, month: YearMonth) -> Size {
  @orders.sum_by(it => it.charged, (month, language))
}

// The part of a reserve that its language hasn't spent in the month.
pub fn State.held(self, reserve: Reserve, month: YearMonth) -> Allowance {
  max(reserve.words - @spent_on(reserve.language, month), 0)
}

pub fn State.budget(self, month: YearMonth) -> Budget {
  holds = @plan.reserves.map(it => Hold { language: it.language, words: @held(it, month) })
  Budget { words_left: @words_left(month), priority: @plan.priority, holds }
}

// Orders are never removed, so they're numbered from 1 with no gaps.
pub fn State.next_order_number(self) -> Int { @orders.size() + 1 }

// Only a canceled order's sentences have to be read from the disk.
pub fn State.text_of(self, id: SentenceId) -> Text? {
  paid = @paid.get(id) else return @lines.get(id)?.text
  paid.shown else paid.text
}

// The uncanceled orders that have a discount from this one.
pub fn State.orders_relying_on(self, number: Int) -> List<Int> {
  claim every other: Int {
    result.has(other)
      == (@orders.row(other) is some(order)
        and order.status is not :canceled
        and order.relies_on.has(number))
  }

  @orders.all_with_key(it => it.relied_on, number).keys()
}

// Those whose discount is in this language. Only their bills say that, so it reads the disk.
pub fn State.orders_relying_in(self, number: Int, language: Language) -> List<Int> {
  claim every other: Int { result.has(other) == @relies_in(other, number, language) }

  var found = List<Int>()
  others = @orders_relying_on(number)
  for done, other in others {
    invariant every each: Int {
      found.has(each) == (others[..done].has(each) and @relies_in(each, number, language))
    }

    order = @orders.get(other) else panic("the index names saved orders")
    if order.funds(language) and has_discount(@lines, other, number, language) { found.push(other) }
  }

  found
}

// Whether an order still has a discount from an earlier one, in this language.
pub spec fn State.relies_in(self, number: Int, earlier: Int, language: Language) -> Bool {
  @orders.row(number) is some(order)
    and order.status is not :canceled
    and order.relies_on.has(earlier)
    and order.funds(language)
    and bills_discount(@lines, number, earlier, language)
}

spec fn bills_discount(bills: Bills, number: Int, earlier: Int, language: Language) -> Bool {
  any id: SentenceId {
    id.0 == number and bills.row(id) is some(line) and line.relies_on(earlier, language)
  }
}

fn has_discount(bills: Bills, number: Int, earlier: Int, language: Language) -> Bool {
  claim result == bills_discount(bills, number, earlier, language)

  for row in bills.all().under(number) {
    if row.value().relies_on(earlier, language) { return true }
  }

  false
}

// Every rule but the one with a `guard_rule` is proved for every route. That one, and those with a
// `keeps_rule`, are checked on every change.
pub State is saved_state.Stored {
  keeps_members = true

  fn rules(before: State, after: State, edit tx: Tx) {
    // A new table won't compile until it's listed here.
    State {
      plan,
      words_used: _,
      orders: _,
      paid: _,
      lines: _,
      refusals: _,
      refused_texts: _,
      marks: _,
      refusal_count: _,
      catch_ups: _,
    } = after

    is_manager = tx.role >= manager_role
    kept_plan =
      tx.keeps_rule("only the manager changes the plan", is_manager or plan == before.plan)
    proved require kept_plan
    check_allowance(before, after, edit tx)
    check_orders(before, after, edit tx)
    check_funding(before, after, edit tx)
    check_bills(before, after, edit tx)
    check_charges(before, after, edit tx)
    check_memory(before, after, edit tx)
    check_refusals(before, after, edit tx)
    check_dismissals(before, after, edit tx)
    check_catch_ups(before, after, edit tx)

    // Only the tests that break a rule on purpose may skip proofs, as package.stet says.
    if not tx.skips_proof {
      proved require promises.has_true_distances(before, after)
      proved require promises.is_billed_as_funded(before, after)
      proved require if promises.is_valid(before) { promises.is_valid(after) }
    }
  }
}

fn check_allowance(before: State, after: State, edit tx: Tx) {
  within_allowance = after.words_used.all_changes(before.words_used, (_, old_used, new_used) => {
    (new_used else 0) <= max(old_used else 0, after.plan.monthly_words)
  })

  kept_within_allowance =
    tx.keeps_rule("no order takes a month over its allowance", within_allowance)
  proved require kept_within_allowance

  adds_up = after.orders.totals_match(
    before.orders,
    key: order => order.month,
    amount: order => order.words_used(),
    totals: after.words_used,
    totals_before: before.words_used,
    total: used => used,
  )

  kept_adds_up = tx.keeps_rule("a month's words used are what its orders cost", adds_up)
  proved require kept_adds_up
}

// The language that a change canceled in this order, if any.
fn canceled_language(before: State, after: State, number: Int) -> Language? {
  (earlier, order) = (try before.orders.get(number), try after.orders.get(number))
  order.shares.first_where(share => {
    share.is_canceled and earlier.funds(share.language) and not order.funds(share.language)
  })?.language
}

// Whether the order is as it was, less one language and what that cost, and still funds another.
fn lost_only(language: Language, earlier: Order, order: Order) -> Bool {
  Order { shares, cost, relies_on, .. } = order
  order == Order { ..earlier, shares, cost, relies_on }
    and order.status is :open
    and order.funds_other_than(language)
    and cost == earlier.cost - earlier.charged_in(language)
    and shares.size == earlier.shares.size
    and every at, was in earlier.shares {
      shares[at]
        == if was.language == language {
          Share { ..was, is_funded: false, is_canceled: true }
        } else {
          was
        }
    }
}

fn check_orders(before: State, after: State, edit tx: Tx) {
  only_ends = after.orders.all_changes(before.orders, (number, old_order, new_order) => {
    order = new_order else return false
    earlier = old_order else return order.status is :open
    if canceled_language(before, after, number) is some(language) {
      return lost_only(language, earlier, order)
    }

    earlier == Order { ..order, status: :open }
  })

  kept_only_ends =
    tx.keeps_rule("an order only changes by losing a language, or by ending once", only_ends)
  proved require kept_only_ends

  is_alone = after.orders.all_changes(before.orders, (number, _, _) => {
    canceled_language(before, after, number) is none
      or after.orders.all_changes(before.orders, (other, _, _) => other == number)
  })

  kept_is_alone = tx.keeps_rule("canceling a language changes no other order", is_alone)
  proved require kept_is_alone

  is_allowed = after.orders.all_changes(before.orders, (_, _, new_order) => {
    order = new_order else return true
    tx.role >= manager_role or (order.writer_id == tx.user_id and order.status is not :delivered)
  })

  kept_is_allowed = tx.keeps_rule("a writer can only place and cancel their own orders", is_allowed)
  proved require kept_is_allowed

  earn_nothing = after.orders.all_changes(before.orders, (number, _, order) => {
    if canceled_language(before, after, number) is some(language) {
      return audit.is_forgotten(after.paid, number, language)
    }

    order?.status != :canceled
      or (after.paid.count_under(number) == 0
        and after.orders.count_by(it => it.relied_on, number) == 0)
  })

  kept_earn_nothing = tx.keeps_rule("canceled work earns no discount", earn_nothing)
  proved require kept_earn_nothing
}

fn check_funding(before: State, after: State, edit tx: Tx) {
  month = month_of(tx.now)
  follows_plan = after.orders.all_changes(before.orders, (_, old_order, new_order) => {
    if old_order is not none { return true }
    order = new_order else return true
    order.month == month
      and audit.is_in_priority_order(order.shares, before.plan.priority)
      and audit.is_funded_in_turn(order.shares, before.budget(month))
      and order.cost == order.shares.sum(share => share.charged())
      and order.shares.all(share => not share.is_canceled)
  })

  kept_follows_plan =
    tx.keeps_rule("this month's words go to languages in the manager's order", follows_plan)
  proved require kept_follows_plan
}

fn check_bills(before: State, after: State, edit tx: Tx) {
  are_kept = after.lines.all_changes(before.lines, ((number, _), old_line, new_line) => {
    earlier = old_line else return true
    language = canceled_language(before, after, number) else return false
    new_line == Line { ..earlier, charges: earlier.charges.filter(it => it.language != language) }
  })

  kept_bills = tx.keeps_rule("a bill only changes by losing a canceled language", are_kept)
  proved require kept_bills

  are_trimmed = after.orders.all_changes(before.orders, (number, _, new_order) => {
    order = new_order else return true
    language = canceled_language(before, after, number) else return true
    audit.is_trimmed(after.lines, number, language, order.relies_on)
  })

  kept_are_trimmed =
    tx.keeps_rule("a canceled language leaves the bill, whose discounts stay listed", are_trimmed)
  proved require kept_are_trimmed

  // A change places at most one order, so all of its new lines are that order's bill.
  next = before.next_order_number()
  are_together = after.lines.all_changes(before.lines, ((number, _), old_line, _) => {
    old_line is not none or number == next
  })
    and after.orders.all_changes(before.orders, (number, old_order, _) => {
      old_order is not none or number == next
    })

  kept_are_together = tx.keeps_rule("an order and its whole bill are saved together", are_together)
  proved require kept_are_together

  adds_up = after.lines.total_change(before.lines, audit.amount_of)
    == after.orders.total_change(before.orders, order => order.cost)
  kept_adds_up = tx.keeps_rule("an order costs what its bill adds up to", adds_up)
  proved require kept_adds_up
}

fn check_charges(before: State, after: State, edit tx: Tx) {
  are_earned = after.lines.all_changes(before.lines, ((number, _), old_line, added) => {
    if old_line is not none { return true }
    line = added else return true
    order = after.orders.get(number) else return false
    line.charges.all(charge => audit.is_earned(before.paid, order.relies_on, line, charge))
  })

  kept_are_earned =
    tx.keeps_rule("a discount names an earlier sentence that was paid for", are_earned)
  proved require kept_are_earned

  are_priced = after.lines.all_changes(before.lines, (_, old_line, added) => {
    if old_line is not none { return true }
    line = added else return true
    line.charges.all(charge => audit.is_priced(before.paid, line, charge))
  })

  kept_are_priced = tx.keeps_rule("a charge is the price of its match", are_priced)
  proved require kept_are_priced

  are_remembered = after.lines.all_changes(before.lines, (id, old_line, added) => {
    if old_line is not none { return true }
    line = added else return true
    line.cost() == 0 or (after.paid.has(id) and not before.paid.has(id))
  })

  kept_are_remembered = tx.keeps_rule("what's paid for is remembered", are_remembered)
  proved require kept_are_remembered
}

fn check_memory(before: State, after: State, edit tx: Tx) {
  are_paid_once = after.paid.all_changes(before.paid, (id, old_row, added) => {
    if old_row is not none { return true }
    sentence = added else return true
    audit.is_paid_once(after.paid, id, sentence)
  })

  kept_are_paid_once =
    tx.keeps_rule("nobody pays twice for a sentence in one language", are_paid_once)
  proved require kept_are_paid_once

  are_billed = after.paid.all_changes(before.paid, (id, old_row, added) => {
    if old_row is not none { return true }
    paid = added else return true
    line = after.lines.get(id) else return false
    not before.lines.has(id)
      and paid.text == line.text
      and paid.languages == line.paid_languages()
      and paid.words.size == line.words
      and paid.cost == line.cost()
  })

  kept_are_billed = tx.keeps_rule("only what's on a new bill is remembered", are_billed)
  proved require kept_are_billed

  follows_orders = after.paid.all_changes(before.paid, (id, old_row, new_row) => {
    status = after.orders.get(id.0)?.status
    earlier = old_row else return status == :open
    if status == :canceled { return new_row is none }
    language = canceled_language(before, after, id.0) else return false
    languages = earlier.languages.filter(other => other != language)
    paid = new_row else return languages.is_empty()
    paid.text == earlier.text
      and paid.words == earlier.words
      and paid.month == earlier.month
      and paid.languages == languages
      and after.lines.get(id) is some(line)
      and paid.cost == line.cost()
  })

  kept_follows_orders =
    tx.keeps_rule("a paid sentence is remembered until its work is canceled", follows_orders)
  proved require kept_follows_orders
}

fn check_refusals(before: State, after: State, edit tx: Tx) {
  are_latest = after.refusals.all_changes(before.refusals, (article, _, added) => {
    refusal = added else return false
    refusal.writer.id == tx.user_id
      and refusal.position.0 == before.orders.size()
      and refusal.position.1 > before.refusal_count
      and after.refused_texts.has(article)
  })

  kept_are_latest =
    tx.keeps_rule("a refusal is kept until a writer's later one replaces it", are_latest)
  proved require kept_are_latest
}

fn check_dismissals(before: State, after: State, edit tx: Tx) {
  by_manager = after.marks.all_changes(before.marks, (_, _, mark) => match mark {
    none => false
    some(:refused) => true
    some(:dismissed(last_order)) => tx.role >= manager_role and last_order == before.orders.size()
  })

  kept_by_manager =
    tx.keeps_rule("only the manager dismisses, and only what came before", by_manager)
  proved require kept_by_manager
}

fn check_catch_ups(before: State, after: State, edit tx: Tx) {
  by_manager = tx.role >= manager_role
    or (after.catch_ups.all_changes(before.catch_ups, (_, _, _) => false)
      and after.orders.all_changes(before.orders, (_, old_order, new_order) => {
        old_order is not none or new_order?.catch_up is none
      }))

  kept_by_manager = tx.keeps_rule("only the manager catches up", by_manager)
  proved require kept_by_manager

  within_limit = after.catch_ups.all_changes(before.catch_ups, (_, old_row, new_row) => {
    row = new_row else return false
    if row.max_words is some(most) and row.spent > max(most, old_row?.spent else 0) { return false }
    earlier = old_row else return true
    earlier.waiting is none and earlier.max_words == row.max_words
  })

  kept_within_limit =
    tx.keeps_rule("a catch-up stays within max_words, and ends once", within_limit)
  proved require kept_within_limit

  adds_up = after.orders.totals_match(
    before.orders,
    key: order => order.catch_up else 0,
    amount: order => if order.catch_up is none { 0 } else { order.cost },
    totals: after.catch_ups,
    totals_before: before.catch_ups,
    total: row => row.spent,
  )

  kept_adds_up = tx.keeps_rule("a catch-up has spent what its orders cost", adds_up)
  proved require kept_adds_up

  are_due = after.orders.all_changes(before.orders, (number, old_order, new_order) => {
    order = new_order else return true
    old_order is not none or order.catch_up is none or waiting.is_due(before, number, order)
  })

  tx.guard_rule("a catch-up orders only current text that's waiting", are_due)
}

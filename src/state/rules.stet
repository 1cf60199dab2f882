// The rules that every change to the stored data has to pass. rules.tests breaks each on purpose.
part of state

// Every rule but the one with a `guard_rule` is proved for every route. That one, and those with a
// `keeps_rule`, are checked on every change.
pub State is saved_state.Stored {
  keeps_members = true

  fn rules(before: State, after: State, edit tx: Tx) {
    // A new table won't compile until it's listed here.
    State {
      plan,
      words_used: _,
      orders: _,
      paid: _,
      lines: _,
      refusals: _,
      refused_texts: _,
      marks: _,
      refusal_count: _,
      catch_ups: _,
    } = after

    is_manager = tx.role >= manager_role
    kept_plan =
      tx.keeps_rule("only the manager changes the plan", is_manager or plan == before.plan)
    proved require kept_plan
    check_allowance(before, after, edit tx)
    check_orders(before, after, edit tx)
    check_funding(before, after, edit tx)
    check_bills(before, after, edit tx)
    check_charges(before, after, edit tx)
    check_memory(before, after, edit tx)
    check_refusals(before, after, edit tx)
    check_dismissals(before, after, edit tx)
    check_catch_ups(before, after, edit tx)

    // Only the tests that break a rule on purpose may skip proofs, as package.stet says.
    if not tx.skips_proof {
      proved require promises.has_true_distances(before, after)
      proved require promises.is_billed_as_funded(before, after)
      proved require if promises.is_valid(before) { promises.is_valid(after) }
    }
  }
}

fn check_allowance(before: State, after: State, edit tx: Tx) {
  within_allowance = after.words_used.all_changes(before.words_used, (_, old_used, new_used) => {
    (new_used else 0) <= max(old_used else 0, after.plan.monthly_words)
  })

  kept_within_allowance =
    tx.keeps_rule("no order takes a month over its allowance", within_allowance)
  proved require kept_within_allowance

  adds_up = after.orders.totals_match(
    before.orders,
    key: order => order.month,
    amount: order => order.words_used(),
    totals: after.words_used,
    totals_before: before.words_used,
    total: used => used,
  )

  kept_adds_up = tx.keeps_rule("a month's words used are what its orders cost", adds_up)
  proved require kept_adds_up
}

// The language that a change canceled in this order, if any.
fn canceled_language(before: State, after: State, number: Int) -> Language? {
  (earlier, order) = (try before.orders.get(number), try after.orders.get(number))
  order.shares.first_where(share => {
    share.is_canceled and earlier.funds(share.language) and not order.funds(share.language)
  })?.language
}

// Whether the order is as it was, less one language and what that cost, and still funds another.
fn lost_only(language: Language, earlier: Order, order: Order) -> Bool {
  Order { shares, cost, relies_on, .. } = order
  order == Order { ..earlier, shares, cost, relies_on }
    and order.status is :open
    and order.funds_other_than(language)
    and cost == earlier.cost - earlier.charged_in(language)
    and shares.size == earlier.shares.size
    and every at, was in earlier.shares {
      shares[at]
        == if was.language == language {
          Share { ..was, is_funded: false, is_canceled: true }
        } else {
          was
        }
    }
}

fn check_orders(before: State, after: State, edit tx: Tx) {
  only_ends = after.orders.all_changes(before.orders, (number, old_order, new_order) => {
    order = new_order else return false
    earlier = old_order else return order.status is :open
    if canceled_language(before, after, number) is some(language) {
      return lost_only(language, earlier, order)
    }

    earlier == Order { ..order, status: :open }
  })

  kept_only_ends =
    tx.keeps_rule("an order only changes by losing a language, or by ending once", only_ends)
  proved require kept_only_ends

  is_alone = after.orders.all_changes(before.orders, (number, _, _) => {
    canceled_language(before, after, number) is none
      or after.orders.all_changes(before.orders, (other, _, _) => other == number)
  })

  kept_is_alone = tx.keeps_rule("canceling a language changes no other order", is_alone)
  proved require kept_is_alone

  is_allowed = after.orders.all_changes(before.orders, (_, _, new_order) => {
    order = new_order else return true
    tx.role >= manager_role or (order.writer_id == tx.user_id and order.status is not :delivered)
  })

  kept_is_allowed = tx.keeps_rule("a writer can only place and cancel their own orders", is_allowed)
  proved require kept_is_allowed

  earn_nothing = after.orders.all_changes(before.orders, (number, _, order) => {
    if canceled_language(before, after, number) is some(language) {
      return audit.is_forgotten(after.paid, number, language)
    }

    order?.status != :canceled
      or (after.paid.count_under(number) == 0
        and after.orders.count_by(it => it.relied_on, number) == 0)
  })

  kept_earn_nothing = tx.keeps_rule("canceled work earns no discount", earn_nothing)
  proved require kept_earn_nothing
}

fn check_funding(before: State, after: State, edit tx: Tx) {
  month = month_of(tx.now)
  follows_plan = after.orders.all_changes(before.orders, (_, old_order, new_order) => {
    if old_order is not none { return true }
    order = new_order else return true
    order.month == month
      and audit.is_in_priority_order(order.shares, before.plan.priority)
      and audit.is_funded_in_turn(order.shares, before.budget(month))
      and order.cost == order.shares.sum(share => share.charged())
      and order.shares.all(share => not share.is_canceled)
  })

  kept_follows_plan =
    tx.keeps_rule("this month's words go to languages in the manager's order", follows_plan)
  proved require kept_follows_plan
}

fn check_bills(before: State, after: State, edit tx: Tx) {
  are_kept = after.lines.all_changes(before.lines, ((number, _), old_line, new_line) => {
    earlier = old_line else return true
    language = canceled_language(before, after, number) else return false
    new_line == Line { ..earlier, charges: earlier.charges.filter(it => it.language != language) }
  })

  kept_bills = tx.keeps_rule("a bill only changes by losing a canceled language", are_kept)
  proved require kept_bills

  are_trimmed = after.orders.all_changes(before.orders, (number, _, new_order) => {
    order = new_order else return true
    language = canceled_language(before, after, number) else return true
    audit.is_trimmed(after.lines, number, language, order.relies_on)
  })

  kept_are_trimmed =
    tx.keeps_rule("a canceled language leaves the bill, whose discounts stay listed", are_trimmed)
  proved require kept_are_trimmed

  // A change places at most one order, so all of its new lines are that order's bill.
  next = before.next_order_number()
  are_together = after.lines.all_changes(before.lines, ((number, _), old_line, _) => {
    old_line is not none or number == next
  })
    and after.orders.all_changes(before.orders, (number, old_order, _) => {
      old_order is not none or number == next
    })

  kept_are_together = tx.keeps_rule("an order and its whole bill are saved together", are_together)
  proved require kept_are_together

  adds_up = after.lines.total_change(before.lines, audit.amount_of)
    == after.orders.total_change(before.orders, order => order.cost)
  kept_adds_up = tx.keeps_rule("an order costs what its bill adds up to", adds_up)
  proved require kept_adds_up
}

fn check_charges(before: State, after: State, edit tx: Tx) {
  are_earned = after.lines.all_changes(before.lines, ((number, _), old_line, added) => {
    if old_line is not none { return true }
    line = added else return true
    order = after.orders.get(number) else return false
    line.charges.all(charge => audit.is_earned(before.paid, order.relies_on, line, charge))
  })

  kept_are_earned =
    tx.keeps_rule("a discount names an earlier sentence that was paid for", are_earned)
  proved require kept_are_earned

  are_priced = after.lines.all_changes(before.lines, (_, old_line, added) => {
    if old_line is not none { return true }
    line = added else return true
    line.charges.all(charge => audit.is_priced(before.paid, line, charge))
  })

  kept_are_priced = tx.keeps_rule("a charge is the price of its match", are_priced)
  proved require kept_are_priced

  are_remembered = after.lines.all_changes(before.lines, (id, old_line, added) => {
    if old_line is not none { return true }
    line = added else return true
    line.cost() == 0 or (after.paid.has(id) and not before.paid.has(id))
  })

  kept_are_remembered = tx.keeps_rule("what's paid for is remembered", are_remembered)
  proved require kept_are_remembered
}

fn check_memory(before: State, after: State, edit tx: Tx) {
  are_paid_once = after.paid.all_changes(before.paid, (id, old_row, added) => {
    if old_row is not none { return true }
    sentence = added else return true
    audit.is_paid_once(after.paid, id, sentence)
  })

  kept_are_paid_once =
    tx.keeps_rule("nobody pays twice for a sentence in one language", are_paid_once)
  proved require kept_are_paid_once

  are_billed = after.paid.all_changes(before.paid, (id, old_row, added) => {
    if old_row is not none { return true }
    paid = added else return true
    line = after.lines.get(id) else return false
    not before.lines.has(id)
      and paid.text == line.text
      and paid.languages == line.paid_languages()
      and paid.words.size == line.words
      and paid.cost == line.cost()
  })

  kept_are_billed = tx.keeps_rule("only what's on a new bill is remembered", are_billed)
  proved require kept_are_billed

  follows_orders = after.paid.all_changes(before.paid, (id, old_row, new_row) => {
    status = after.orders.get(id.0)?.status
    earlier = old_row else return status == :open
    if status == :canceled { return new_row is none }
    language = canceled_language(before, after, id.0) else return false
    languages = earlier.languages.filter(other => other != language)
    paid = new_row else return languages.is_empty()
    paid.text == earlier.text
      and paid.words == earlier.words
      and paid.month == earlier.month
      and paid.languages == languages
      and after.lines.get(id) is some(line)
      and paid.cost == line.cost()
  })

  kept_follows_orders =
    tx.keeps_rule("a paid sentence is remembered until its work is canceled", follows_orders)
  proved require kept_follows_orders
}

fn check_refusals(before: State, after: State, edit tx: Tx) {
  are_latest = after.refusals.all_changes(before.refusals, (article, _, added) => {
    refusal = added else return false
    refusal.writer.id == tx.user_id
      and refusal.position.0 == before.orders.size()
      and refusal.position.1 > before.refusal_count
      and after.refused_texts.has(article)
  })

  kept_are_latest =
    tx.keeps_rule("a refusal is kept until a writer's later one replaces it", are_latest)
  proved require kept_are_latest
}

fn check_dismissals(before: State, after: State, edit tx: Tx) {
  by_manager = after.marks.all_changes(before.marks, (_, _, mark) => match mark {
    none => false
    some(:refused) => true
    some(:dismissed(last_order)) => tx.role >= manager_role and last_order == before.orders.size()
  })

  kept_by_manager =
    tx.keeps_rule("only the manager dismisses, and only what came before", by_manager)
  proved require kept_by_manager
}

fn check_catch_ups(before: State, after: State, edit tx: Tx) {
  by_manager = tx.role >= manager_role
    or (after.catch_ups.all_changes(before.catch_ups, (_, _, _) => false)
      and after.orders.all_changes(before.orders, (_, old_order, new_order) => {
        old_order is not none or new_order?.catch_up is none
      }))

  kept_by_manager = tx.keeps_rule("only the manager catches up", by_manager)
  proved require kept_by_manager

  within_limit = after.catch_ups.all_changes(before.catch_ups, (_, old_row, new_row) => {
    row = new_row else return false
    if row.max_words is some(most) and row.spent > max(most, old_row?.spent else 0) { return false }
    earlier = old_row else return true
    earlier.waiting is none and earlier.max_words == row.max_words
  })

  kept_within_limit =
    tx.keeps_rule("a catch-up stays within max_words, and ends once", within_limit)
  proved require kept_within_limit

  adds_up = after.orders.totals_match(
    before.orders,
    key: order => order.catch_up else 0,
    amount: order => if order.catch_up is none { 0 } else { order.cost },
    totals: after.catch_ups,
    totals_before: before.catch_ups,
    total: row => row.spent,
  )

  kept_adds_up = tx.keeps_rule("a catch-up has spent what its orders cost", adds_up)
  proved require kept_adds_up

  are_due = after.orders.all_changes(before.orders, (number, old_order, new_order) => {
    order = new_order else return true
    old_order is not none or order.catch_up is none or waiting.is_due(before, number, order)
  })

  tx.guard_rule("a catch-up orders only current text that's waiting", are_due)
}

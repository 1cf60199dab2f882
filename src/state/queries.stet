// What's worked out from the stored data: the month's words, and which orders rest on which.
part of state

pub fn State.used_in(self, month: YearMonth) -> Int { @words_used.get(month) else 0 }

// The manager may lower the allowance below what's already used, and then nothing is left.
pub fn State.words_left(self, month: YearMonth) -> Size {
  max(@plan.monthly_words - @used_in(month), 0)
}

// What the language cost in the month's uncanceled orders.
fn State.spent_on(self, language: Language, month: YearMonth) -> Size {
  @orders.sum_by(it => it.charged, (month, language))
}

// The part of a reserve that its language hasn't spent in the month.
pub fn State.held(self, reserve: Reserve, month: YearMonth) -> Allowance {
  max(reserve.words - @spent_on(reserve.language, month), 0)
}

pub fn State.budget(self, month: YearMonth) -> Budget {
  holds = @plan.reserves.map(it => Hold { language: it.language, words: @held(it, month) })
  Budget { words_left: @words_left(month), priority: @plan.priority, holds }
}

// Orders are never removed, so they're numbered from 1 with no gaps.
pub fn State.next_order_number(self) -> Int { @orders.size() + 1 }

// Only a canceled order's sentences have to be read from the disk.
pub fn State.text_of(self, id: SentenceId) -> Text? {
  paid = @paid.get(id) else return @lines.get(id)?.text
  paid.shown else paid.text
}

// The uncanceled orders that have a discount from this one.
pub fn State.orders_relying_on(self, number: Int) -> List<Int> {
  claim every other: Int {
    result.has(other)
      == (@orders.row(other) is some(order)
        and order.status is not :canceled
        and order.relies_on.has(number))
  }

  @orders.all_with_key(it => it.relied_on, number).keys()
}

// Those whose discount is in this language. Only their bills say that, so it reads the disk.
pub fn State.orders_relying_in(self, number: Int, language: Language) -> List<Int> {
  claim every other: Int { result.has(other) == @relies_in(other, number, language) }

  var found = List<Int>()
  others = @orders_relying_on(number)
  for done, other in others {
    invariant every each: Int {
      found.has(each) == (others[..done].has(each) and @relies_in(each, number, language))
    }

    order = @orders.get(other) else panic("the index names saved orders")
    if order.funds(language) and has_discount(@lines, other, number, language) { found.push(other) }
  }

  found
}

// Whether an order still has a discount from an earlier one, in this language.
pub spec fn State.relies_in(self, number: Int, earlier: Int, language: Language) -> Bool {
  @orders.row(number) is some(order)
    and order.status is not :canceled
    and order.relies_on.has(earlier)
    and order.funds(language)
    and bills_discount(@lines, number, earlier, language)
}

spec fn bills_discount(bills: Bills, number: Int, earlier: Int, language: Language) -> Bool {
  any id: SentenceId {
    id.0 == number and bills.row(id) is some(line) and line.relies_on(earlier, language)
  }
}

fn has_discount(bills: Bills, number: Int, earlier: Int, language: Language) -> Bool {
  claim result == bills_discount(bills, number, earlier, language)

  for row in bills.all().under(number) {
    if row.value().relies_on(earlier, language) { return true }
  }

  false
}

// These tests break each rule in `State.rules` on purpose. The routes never do, so nothing else
// would notice if a rule were weakened or removed.

// Returns the name of the rule that refuses this edit, or none if it's allowed.
fn broken_rule(before: State, user_id: Str, make_edit: fn(edit State)) -> Text? {
  role = if user_id == "manager" { manager_role } else { 0 }
  var after = copy before, tx = saved_state.fake_tx(user_id, Moment.epoch(), role)
  make_edit(edit after)
  saved_state.run_rules(before, after, edit tx)
  tx.broken_rule.map(failure => "{failure.text()}")
}

test "only the manager changes the plan" {
  expect broken_rule(State {}, "manager", state => state.plan.monthly_words = 9) is none
  expect broken_rule(State {}, "ann", state => state.plan.monthly_words = 9)
    == "only the manager changes the plan"
}

const march = YearMonth { year: 2027, month: 3 }

fn order_costing(cost: Size) -> Order {
  placed_at = Moment.epoch()
  Order {
    article: "a",
    writer_id: "ann",
    writer_name: "ann",
    placed_at,
    month: march,
    shares: [],
    cost,
  }
}

fn add_order(edit state: State, cost: Size, used: Int) {
  state.orders.insert(state.next_order_number(), order_costing(cost))
  state.words_used.put(march, used)
}

test "words are used only by orders, and within the allowance" {
  before = State { plan: Plan { monthly_words: 5 } }
  expect broken_rule(before, "ann", state => add_order(edit state, 5, used: 5)) is none
  expect broken_rule(before, "ann", state => add_order(edit state, 6, used: 6))
    == "no order takes a month over its allowance"
  expect broken_rule(before, "ann", state => add_order(edit state, 5, used: 4))
    == "a month's words used are what its orders cost"
}

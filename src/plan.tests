// Scenes of the plan, the allowance and reserves, on the real server.
import tasks
import server/scenarios { TestClient, anonymous, day, kill, move_clock, start, wait }
import ./helpers {
  add_writer, cancel, funded_in, log_in, order, order_body, put_plan, put_reserves, sentence_of,
  with_plan, with_server, words_held, words_used,
}

with scenarios

test "the manager's plan survives a crash" {
  with_server(() => {
    manager = log_in("maria")
    expect manager.get("/plan").body == `{"monthly_words":0,"priority":[],"reserves":[]}`
    expect put_plan(manager, 500, ["FR", "de"]).status() == 200

    kill()
    start([])
    expect manager.get("/plan").body == `{"monthly_words":500,"priority":["fr","de"],"reserves":[]}`
  })
}

test "a plan needs a signed-in manager, a real allowance and real languages" {
  with_server(() => {
    expect put_plan(anonymous(), 500, []).status() == 401
    manager = log_in("maria")
    expect put_plan(add_writer(manager, "ann"), 500, []).status() == 403
    expect put_plan(manager, -1, []).status() == 400
    expect put_plan(manager, 500, ["not a tag"]).text_at("field") == "priority"
  })
}

test "a plan lists its reserves in priority order, and has none if they're left out" {
  with_server(() => {
    manager = log_in("maria")
    saved = put_reserves(manager, [("sv", 0), ("FR", 1_000_000_000)])
    expect saved.json_at("reserves")
      == `[{"language":"fr","words":1000000000},{"language":"sv","words":0}]`

    kill()
    start([])
    expect manager.get("/plan").body == saved.body
    expect put_plan(manager, 100, ["fr", "de", "sv"]).json_at("reserves") == "[]"
    expect manager.get("/plan").json_at("reserves") == "[]"
  })
}

test "a reserve needs the manager, a real size and a ranked language of its own" {
  with_server(() => {
    manager = log_in("maria")
    reserves: List<(Text, Int)> = [("de", 20), ("FR", 50)]
    saved = put_reserves(manager, reserves)
    for tag in ["nl", "fr", "FR", "fr-CA", "not a tag"] {
      refused = put_reserves(manager, reserves + [(tag, 5)], monthly_words: 7)
      expect refused.status() == 400 and refused.text_at("field") == "reserves"
    }

    for words in [-1, 1_000_000_001] {
      expect put_reserves(manager, reserves + [("sv", words)]).status() == 400
    }

    expect put_reserves(add_writer(manager, "ann"), reserves, monthly_words: 7).status() == 403
    expect manager.get("/plan").body == saved.body
  })
}

test "when words run short, the manager's first language gets them" {
  with_plan(5, (manager, ann) => {
    placed = order(ann, "Open the app.", ["de", "fr"])
    expect placed.json_at("languages.0") == `{"language":"fr","cost":3,"funded":true}`
    expect placed.json_at("languages.1") == `{"language":"de","cost":3,"funded":false}`
    expect placed.json_at("sentences.0.charges.0.languages") == `["fr"]`
    expect order(ann, "Close it now.").status() == 402

    _ = put_plan(manager, 6, ["de", "fr"])
    expect order(ann, "Close it now.", ["fr", "de"]).text_at("languages.0.language") == "de"
    expect words_used(ann) == 6
  })
}

test "each month has its own allowance, which may be lowered below what's used" {
  with_plan(5, (manager, ann) => {
    _ = order(ann, "Open the app.")
    _ = put_plan(manager, 2, [])
    expect ann.get("/allowance").body
      == `{"month":"2027-03","monthly_words":2,"used":3,"left":0,"reserves":[]}`

    wait(30 * day + 14h)  // to 23:00 on March 31
    expect order(log_in("ann"), "Tap Go.").status() == 402
    wait(1h)
    expect order(log_in("ann"), "Tap Go.").status() == 201
  })
}

test "a reserve is held less what its language cost in this month's uncanceled orders" {
  with_plan(30, (manager, ann) => {
    _ = order(ann, sentence_of(10, "a"), ["fr", "de"])
    _ = order(ann, sentence_of(6, "b"), ["fr", "de"])  // German doesn't fit.
    _ = put_reserves(manager, [("fr", 15), ("de", 15), ("sv", 15)])
    expect words_held(ann) == [0, 5, 15]

    _ = manager.post("/orders/2/deliver", "")
    _ = cancel(ann, 1)
    expect words_held(ann) == [9, 15, 15]
  })
}

test "each month starts with the whole reserve held, whatever is canceled from the last" {
  with_plan(100, (manager, ann) => {
    _ = put_reserves(manager, [("fr", 50)])
    _ = order(ann, sentence_of(40, "a"))
    move_clock(31 * day)
    later = log_in("ann")
    expect words_held(later) == [50]

    _ = order(later, sentence_of(5, "b"))
    expect cancel(later, 1).status() == 200 and words_held(later) == [45]
  })
}

fn left_and_held(client: TestClient) -> (Int, List<Int>) {
  (client.get("/allowance").int_at("left"), words_held(client))
}

test "reserves hold words back for the first languages, from one order to the next" {
  with_plan(100, (manager, ann) => {
    reserves: List<(Text, Int)> = [("de", 20), ("FR", 50)]
    _ = put_reserves(manager, reserves)
    expect left_and_held(ann) == (100, [50, 20])
    expect ann.get("/allowance").json_at("reserves")
      == `[{"language":"fr","words":50,"held":50},{"language":"de","words":20,"held":20}]`

    (a, b) = (sentence_of(30, "a"), sentence_of(15, "b"))
    for tag in ["sv", "nl"] {
      expect order(ann, sentence_of(31, "c"), [tag]).status() == 402
    }

    first = order(ann, a, ["sv"])
    expect first.status() == 201 and first.int_at("cost") == 30
    expect left_and_held(ann) == (70, [50, 20])

    for path in ["/quotes", "/orders"] {
      priced = ann.post(path, order_body(b, ["sv", "de", "fr"]))
      expect funded_in(priced) == ["fr", "de"] and priced.int_at("cost") == 30
    }

    expect left_and_held(ann) == (40, [35, 5])

    again = order(ann, a, ["sv"])
    expect again.status() == 201 and again.int_at("cost") == 0
    expect order(ann, sentence_of(6, "d"), ["de"]).status() == 402

    long = order(ann, sentence_of(38, "e"), ["fr", "de"])
    expect long.status() == 201 and funded_in(long) == ["fr"] and left_and_held(ann) == (2, [0, 5])
    expect cancel(ann, long.int_at("id")).status() == 200 and left_and_held(ann) == (40, [35, 5])
    kill()
    start([])
    expect left_and_held(ann) == (40, [35, 5])

    bill = ann.get("/orders/2").body
    _ = put_plan(manager, 100, ["fr", "de", "sv"])
    unreserved = order(ann, b, ["sv"])
    expect unreserved.status() == 201 and unreserved.int_at("cost") == 15
    _ = put_reserves(manager, reserves)
    expect left_and_held(ann) == (25, [35, 5]) and ann.get("/orders/2").body == bill
  })
}

test "writers who order at once can't spend a reserve between them" {
  with_plan(100, (manager, ann) => {
    _ = put_reserves(manager, [("fr", 50)])
    orders = [("a", "de"), ("b", "sv"), ("c", "fr")]
    replies = simulate(only: [], () => tasks.map(orders, ((letter, tag)) => {
      order(ann, sentence_of(30, letter), [tag])
    }))

    expect [replies[0].status(), replies[1].status()].sorted() == [201, 402]
    expect replies[2].status() == 201 and left_and_held(ann) == (40, [20])
  })
}

test "an order that races a new reserve is either funded before it or refused" {
  with_plan(100, (manager, ann) => {
    replies = simulate(only: [], () => tasks.map_index(2, at => {
      if at == 0 {
        order(ann, "Tap Go.", ["fr", "de"])
      } else {
        put_reserves(manager, [("fr", 99)])
      }
    }))

    outcome = (funded_in(replies[0]).size, left_and_held(ann))
    expect outcome == (2, (96, [97])) or outcome == (1, (98, [97]))
  })
}

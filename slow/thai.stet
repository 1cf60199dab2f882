// Orders a long Thai article after 150 others in eight languages, which one server pays for
// outright and another by a catch-up. That takes about ten minutes, so the gate doesn't run it.
// After `stet build`, run this from the project's top:
//
//     PROGRAM=tmp/main PORT=8099 URL=http://127.0.0.1:8099 DATA=$(mktemp -d) stet run slow/thai.stet
import exec
import json
import random
import ../test/support/harness {
  CatchUp, eight_languages, leave_waiting, log_in, Order, place, Plan, Priced, put_plan, start,
}

const line_letters = 430
const ample_plan = Plan { monthly_words: 100_000_000, priority: eight_languages }

// Has the nth of 1,000 made-up words 1,000 / n times.
fn weighted_words(edit rng: random.Rng) -> List<Text> {
  letters = "กขฃคฅฆงจฉชซฌญฎฏฐฑฒณดตถทธนบปผฝพฟภมยรลวศษสหฬอฮ".char_list()
  var weighted = List<Text>()
  for n in 1..=1_000 {
    word = List.filled_by(2 + rng.below(4), _ => "{letters[rng.below(letters.size)]}").join("")
    weighted.grow_by(1_000 / n, word)
  }

  weighted
}

fn article(edit rng: random.Rng, words: [Text], lines: Size) -> Text {
  texts = List.filled_by(lines, _ => {
    line = List.filled_by(line_letters / 2, _ => words[rng.below(words.size)]).join("")
    copy line.first_bytes(3 * line_letters)
  })

  texts.join("\n")
}

// Returns how long it took to quote the long article and to order it.
fn time_long_article(by_catch_up: Bool) -> Duration {
  server = start(if by_catch_up { "caught-up" } else { "outright" })
  api = log_in(timeout: 1h)
  var rng = random.new(1)
  words = weighted_words(edit rng)
  put_plan(api, if by_catch_up { Plan { ..ample_plan, monthly_words: 0 } } else { ample_plan })
  for at in 0..150 {
    text = article(edit rng, words, 20)
    order = Order { article: "article {at}", text, languages: copy eight_languages }
    if by_catch_up { leave_waiting(api, order) } else { _ = place(api, order) }
  }

  put_plan(api, ample_plan)
  left = api.post_json<CatchUp>("/backlog/catch-up", "\{}").waiting
  if left != 0 { panic("{left} entries are left") }

  long = Order { article: "long", text: article(edit rng, words, 75), languages: eight_languages }
  began = Clock.monotonic()
  costs = [api.post_json<Priced>("/quotes", json.encode(long)).cost, place(api, long)]
  took = Clock.monotonic() - began
  if costs.any(cost => cost != 32_250 * eight_languages.size) { panic("it cost {costs}") }
  _ = exec.stop(server, :term, 10s)
  took
}

fn main() {
  outright = time_long_article(by_catch_up: false)
  caught_up = time_long_article(by_catch_up: true)
  Console.print("{outright} after orders, and {caught_up} after a catch-up")
  if caught_up > outright * 2 { panic("it's much slower after a catch-up") }
}

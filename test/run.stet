// Runs the largest orders through the built server, with real sockets and files.
import exec
import json { Json }
import random
import unix
import web
import ./support/harness { log_in, Order, place, Plan, Priced, put_plan, Reserve, start }

data Held is Json { held: Int }
data Allowance is Json { reserves: List<Held> }

const most_sentences = 2_000
const most_languages = 50
const languages: List<Text> = List.filled_by(most_languages, at => "xx-{at}")

// Places the largest order that's allowed. Its sentences have eight words and fill 50 bytes each,
// and are all near each other, which is hard on the search.
fn expect_cost(api: web.Client, verb: Str, expected: Int) {
  sentences = List.filled_by(most_sentences, at => {
    "Warning {at.zero_pad(4)} means that the last transfer {verb}.\n"
  })

  cost = place(api, Order { article: "warnings", text: sentences.join(""), languages })
  if cost != expected { panic("the order cost {cost}, and not {expected}") }
}

// Places an order that's full of the longest sentences. They share most of their pairs of words,
// so each is compared with every earlier one, though none is near.
fn order_longest_sentences(api: web.Client, edit rng: random.Rng) {
  sentences = List.filled_by(25, _ => List.filled_by(2_000, _ => "{rng.below(10)}").join(" "))
  cost = place(api, Order { article: "digits", text: sentences.join("\n"), languages: ["fr"] })
  if cost != 50_000 { panic("the longest sentences cost {cost}") }
}

fn main() {
  var server = start(), api = log_in(timeout: 10s)
  reserves = languages.map(language => Reserve { language, words: 20_000 })
  put_plan(api, Plan { monthly_words: 10_000_000, priority: languages, reserves })

  full_price = most_sentences * 8 * most_languages
  expect_cost(api, "failed", full_price)
  expect_cost(api, "paused", full_price / 2)
  _ = api.post("/orders/2/cancel", :empty)

  // The orders and the cancel are really on the disk.
  _ = exec.stop(server, :kill, 0s)
  server = start()
  if api.get_json<Priced>("/orders/1").cost != full_price { panic("the order is lost") }
  held = api.get_json<Allowance>("/allowance").reserves.map(reserve => reserve.held)
  expected = List.filled(most_languages, 20_000 - most_sentences * 8)
  if held != expected { panic("the words held are {held}") }
  expect_cost(api, "failed", 0)
  expect_cost(api, "paused", full_price / 2)

  // Once a language is canceled in all three orders, it alone costs words again. That takes seconds
  // to find, since each sentence is near thousands that are paid for only in other languages.
  for id in [4, 3, 1] {
    _ = api.post_json<Priced>("/orders/{id}/cancel-language", `{"language":"xx-49"}`)
  }

  _ = exec.stop(server, :kill, 0s)
  server = start()
  api.timeout = 2m
  expect_cost(api, "failed", full_price / most_languages)
  api.timeout = 10s

  var rng = random.new(1)
  for _ in 0..4 { order_longest_sentences(api, edit rng) }

  // On Windows, :term is a kill.
  stopped = exec.stop(server, :term, 10s)
  if stopped is not :exited(0) and Process.system() is not :windows {
    panic("the server didn't stop cleanly")
  }
}

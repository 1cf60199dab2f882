// A check of the built server, with real sockets and files. It runs in an empty folder, with the
// program's path in PROGRAM and a free address in URL.
import exec
import json { Json }
import random
import settings
import unix
import web

data Login is Json { name: Text, password: Text }
data Session is Json { token: Text }
data Reserve is Json { language: Text, words: Int }
data Plan is Json { monthly_words: Int, priority: List<Text>, reserves: List<Reserve> }
data Held is Json { held: Int }
data Allowance is Json { reserves: List<Held> }
data Order is Json { article: Text, text: Text, languages: List<Text> }
data Bill is Json { cost: Int }

const most_sentences = 2_000
const most_languages = 50
const languages: List<Text> = List.filled_by(most_languages, at => "xx-{at}")
const manager_name: Literal = "maria"
const manager_password: Literal = "a long password"

// Starts the server, and waits until it says that it's ready.
fn start() -> exec.Child {
  program = settings.program("PROGRAM") else panic("PROGRAM isn't set")
  options = exec.Start {
    output: :pipe,
    error: :inherit,
    overrides: exec.any_environment(),
    settings: [
      exec.EnvVar { name: "MANAGER_NAME", value: "{manager_name}" },
      exec.EnvVar { name: "MANAGER_PASSWORD", value: "{manager_password}" },
    ],
  }

  :started(server) = exec.start(program, options) else panic("the server didn't start")
  if Exec.stream(server, :output)?.next() is none { panic("the server didn't start") }
  server
}

// Places the largest order that's allowed. Its sentences have eight words and fill 50 bytes each,
// and are all near each other, which is hard on the search.
fn expect_cost(api: web.Client, verb: Str, expected: Int) {
  sentences = List.filled_by(most_sentences, at => {
    "Warning {at.zero_pad(4)} means that the last transfer {verb}.\n"
  })

  order = Order { article: "warnings", text: sentences.join(""), languages }
  cost = api.post_json<Bill>("/orders", json.encode(order)).cost
  if cost != expected { panic("the order cost {cost}, and not {expected}") }
}

// Places an order that's full of the longest sentences. They share most of their pairs of words,
// so each is compared with every earlier one, though none is near.
fn order_longest_sentences(api: web.Client, edit rng: random.Rng) {
  sentences = List.filled_by(25, _ => List.filled_by(2_000, _ => "{rng.below(10)}").join(" "))
  order = Order { article: "digits", text: sentences.join("\n"), languages: ["fr"] }
  cost = api.post_json<Bill>("/orders", json.encode(order)).cost
  if cost != 50_000 { panic("the longest sentences cost {cost}") }
}

fn main() {
  url = settings.url("URL") else panic("URL isn't set")
  var api = web.Client { site: web.site(url), timeout: 10s }, server = start()
  login = Login { name: manager_name, password: manager_password }
  token = api.post_json<Session>("/login", json.encode(login)).token
  api.auth = web.bearer_from_secret(copy token, url)
  reserves = languages.map(language => Reserve { language, words: 20_000 })
  plan = Plan { monthly_words: 10_000_000, priority: languages, reserves }
  _ = api.request("/plan", web.Request { method: "PUT", body: :json(json.encode(plan)) })

  full_price = most_sentences * 8 * most_languages
  expect_cost(api, "failed", full_price)
  expect_cost(api, "paused", full_price / 2)
  _ = api.post("/orders/2/cancel", :empty)

  // The orders and the cancel are really on the disk.
  _ = exec.stop(server, :kill, 0s)
  server = start()
  if api.get_json<Bill>("/orders/1").cost != full_price { panic("the order is lost") }
  held = api.get_json<Allowance>("/allowance").reserves.map(reserve => reserve.held)
  expected = List.filled(most_languages, 20_000 - most_sentences * 8)
  if held != expected { panic("the words held are {held}") }
  expect_cost(api, "failed", 0)
  expect_cost(api, "paused", full_price / 2)

  // Once a language is canceled in all three orders, it alone costs words again. That takes seconds
  // to find, since each sentence is near thousands that are paid for only in other languages.
  for id in [4, 3, 1] {
    _ = api.post_json<Bill>("/orders/{id}/cancel-language", `{"language":"xx-49"}`)
  }

  _ = exec.stop(server, :kill, 0s)
  server = start()
  api.timeout = 2m
  expect_cost(api, "failed", full_price / most_languages)
  api.timeout = 10s

  var rng = random.new(1)
  for _ in 0..4 { order_longest_sentences(api, edit rng) }

  // On Windows, :term is a kill.
  stopped = exec.stop(server, :term, 10s)
  if stopped is not :exited(0) and Process.system() is not :windows {
    panic("the server didn't stop cleanly")
  }
}

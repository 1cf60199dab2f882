// Orders a long Thai article after 150 others in eight languages, which one server pays for
// outright and another by a catch-up. That takes about ten minutes, so the gate doesn't run it.
// After `stet build`, run this from the project's top:
//
//     PROGRAM=tmp/main PORT=8099 URL=http://127.0.0.1:8099 DATA=$(mktemp -d) stet run slow/thai.stet
import exec
import json { Json }
import random
import settings
import web

data Login is Json { name: Text, password: Text }
data Session is Json { token: Text }
data Plan is Json { monthly_words: Int, priority: List<Text> }
data Order is Json { article: Text, text: Text, languages: List<Text> }
data Bill is Json { cost: Int }
data CatchUp is Json { waiting: Int }

const languages: List<Text> = ["fr", "de", "es", "it", "ja", "ko", "nl", "sv"]
const line_letters = 430
const manager_name: Literal = "maria"
const manager_password: Literal = "a long password"

// Starts a server on a new folder in DATA, and waits until it says that it's ready.
fn start(folder: Literal) -> exec.Child {
  program = settings.program("PROGRAM") else panic("PROGRAM isn't set")
  parent = Env.get("DATA") else panic("DATA isn't set")
  options = exec.Start {
    output: :pipe,
    overrides: exec.any_environment(),
    settings: [
      exec.EnvVar { name: "DATA", value: "{parent}/{folder}" },
      exec.EnvVar { name: "MANAGER_NAME", value: "{manager_name}" },
      exec.EnvVar { name: "MANAGER_PASSWORD", value: "{manager_password}" },
    ],
  }

  :started(server) = exec.start(program, options) else panic("the server didn't start")
  if Exec.stream(server, :output)?.next() is none { panic("the server didn't start") }
  server
}

// Has the nth of 1,000 made-up words 1,000 / n times.
fn weighted_words(edit rng: random.Rng) -> List<Text> {
  letters = "กขฃคฅฆงจฉชซฌญฎฏฐฑฒณดตถทธนบปผฝพฟภมยรลวศษสหฬอฮ".char_list()
  var weighted = List<Text>()
  for n in 1..=1_000 {
    word = List.filled_by(2 + rng.below(4), _ => "{letters[rng.below(letters.size)]}").join("")
    weighted.grow_by(1_000 / n, word)
  }

  weighted
}

fn article(edit rng: random.Rng, words: [Text], lines: Size) -> Text {
  texts = List.filled_by(lines, _ => {
    line = List.filled_by(line_letters / 2, _ => words[rng.below(words.size)]).join("")
    copy line.first_bytes(3 * line_letters)
  })

  texts.join("\n")
}

fn put_allowance(api: web.Client, monthly_words: Int) {
  plan = Plan { monthly_words, priority: languages }
  _ = api.request("/plan", web.Request { method: "PUT", body: :json(json.encode(plan)) })
}

// Returns how long it took to quote the long article and to order it.
fn time_long_article(url: Url, by_catch_up: Bool) -> Duration {
  server = start(if by_catch_up { "caught-up" } else { "outright" })
  var api = web.Client { site: web.site(url), timeout: 1h }, rng = random.new(1)
  login = Login { name: manager_name, password: manager_password }
  token = api.post_json<Session>("/login", json.encode(login)).token
  api.auth = web.bearer_from_secret(copy token, url)

  words = weighted_words(edit rng)
  put_allowance(api, if by_catch_up { 0 } else { 100_000_000 })
  for at in 0..150 {
    order = Order {
      article: "article {at}",
      text: article(edit rng, words, 20),
      languages: copy languages,
    }

    _ = api.send("/orders", web.Request { method: "POST", body: :json(json.encode(order)) })
  }

  put_allowance(api, 100_000_000)
  left = api.post_json<CatchUp>("/backlog/catch-up", "\{}").waiting
  if left != 0 { panic("{left} entries are left") }

  long = json.encode(Order { article: "long", text: article(edit rng, words, 75), languages })
  began = Clock.monotonic()
  costs = [api.post_json<Bill>("/quotes", long).cost, api.post_json<Bill>("/orders", long).cost]
  took = Clock.monotonic() - began
  if costs.any(cost => cost != 32_250 * languages.size) { panic("it cost {costs}") }
  _ = exec.stop(server, :term, 10s)
  took
}

fn main() {
  url = settings.url("URL") else panic("URL isn't set")
  outright = time_long_article(url, by_catch_up: false)
  caught_up = time_long_article(url, by_catch_up: true)
  Console.print("{outright} after orders, and {caught_up} after a catch-up")
  if caught_up > outright * 2 { panic("it's much slower after a catch-up") }
}

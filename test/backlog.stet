// Runs the ticket's largest backlog through the built server: 300 articles of 100 sentences,
// waiting in eight languages. It runs as run.stet does.
import exec
import json { Json }
import random
import settings
import web

data Login is Json { name: Text, password: Text }
data Session is Json { token: Text }
data Plan is Json { monthly_words: Int, priority: List<Text> }
data Order is Json { article: Text, text: Text, languages: List<Text> }
data Item is Json { cost: Int }
data Page is Json { entries: List<Item> }
data Limit is Json { max_words: Int }
data CatchUp is Json { orders: List<Item>, cost: Int, waiting: Int }

const articles = 300
const languages: List<Text> = ["fr", "de", "es", "it", "ja", "ko", "nl", "sv"]
const manager_name: Literal = "maria"
const manager_password: Literal = "a long password"

// Starts the server, and waits until it says that it's ready.
fn start() -> exec.Child {
  program = settings.program("PROGRAM") else panic("PROGRAM isn't set")
  options = exec.Start {
    output: :pipe,
    overrides: exec.any_environment(),
    settings: [
      exec.EnvVar { name: "MANAGER_NAME", value: "{manager_name}" },
      exec.EnvVar { name: "MANAGER_PASSWORD", value: "{manager_password}" },
    ],
  }

  :started(server) = exec.start(program, options) else panic("the server didn't start")
  if Exec.stream(server, :output)?.next() is none { panic("the server didn't start") }
  server
}

// Some words are far commoner than others, so there are both exact and near matches.
fn article(edit rng: random.Rng) -> Text {
  sentences = List.filled_by(100, _ => {
    List.filled_by(2 + rng.below(6), _ => "w{rng.below(1 << rng.below(12))}").join(" ")
  })

  sentences.join("\n")
}

fn expect_quick_page(api: web.Client) {
  began = Clock.monotonic()
  page = api.get_json<Page>("/backlog?limit=200")
  took = Clock.monotonic() - began
  if page.entries.size != 200 { panic("a page has {page.entries.size} entries") }
  if took >= 1s { panic("a page took {took}") }
}

fn main() {
  url = settings.url("URL") else panic("URL isn't set")
  var api = web.Client { site: web.site(url), timeout: 10m }, server = start()
  login = Login { name: manager_name, password: manager_password }
  token = api.post_json<Session>("/login", json.encode(login)).token
  api.auth = web.bearer_from_secret(copy token, url)

  var rng = random.new(1)
  for at in 0..articles {
    order = Order { article: "article {at}", text: article(edit rng), languages: copy languages }
    sent = api.send("/orders", web.Request { method: "POST", body: :json(json.encode(order)) })
    if not (sent is :response(reply) and reply.status == 402) { panic("an order didn't get 402") }
  }

  // The refusals are really on the disk.
  _ = exec.stop(server, :kill, 0s)
  server = start()
  expect_quick_page(api)
  promised = api.get_json<Item>("/backlog/summary").cost
  plan = Plan { monthly_words: promised, priority: languages }
  _ = api.request("/plan", web.Request { method: "PUT", body: :json(json.encode(plan)) })

  // Every language costs the same, so this pays for just French.
  limit = Limit { max_words: promised / languages.size }
  first = api.post_json<CatchUp>("/backlog/catch-up", json.encode(limit))
  if first.orders.size != articles { panic("French took {first.orders.size} orders") }
  expect_quick_page(api)

  rest = api.post_json<CatchUp>("/backlog/catch-up", "\{}")
  if rest.waiting != 0 { panic("{rest.waiting} entries are left") }
  if first.cost + rest.cost != promised {
    panic("it cost {first.cost + rest.cost}, and not {promised}")
  }

  _ = exec.stop(server, :term, 10s)
}

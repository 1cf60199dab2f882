// Runs a large backlog through the built server: 300 articles of 100 sentences, waiting in eight
// languages. A page has to come within a second, and catching up has to cost what the summary said.
import exec
import json { Json }
import random
import web
import ./support/harness {
  CatchUp, eight_languages, leave_waiting, log_in, Order, Plan, Priced, put_plan, start,
}

data Page is Json { entries: List<Priced> }
data Limit is Json { max_words: Int }

const articles = 300

// Some words are far commoner than others, so there are both exact and near matches.
fn article(edit rng: random.Rng) -> Text {
  sentences = List.filled_by(100, _ => {
    List.filled_by(2 + rng.below(6), _ => "w{rng.below(1 << rng.below(12))}").join(" ")
  })

  sentences.join("\n")
}

fn expect_quick_page(api: web.Client) {
  began = Clock.monotonic()
  page = api.get_json<Page>("/backlog?limit=200")
  took = Clock.monotonic() - began
  if page.entries.size != 200 { panic("a page has {page.entries.size} entries") }
  if took >= 1s { panic("a page took {took}") }
}

fn main() {
  var server = start(), rng = random.new(1)
  api = log_in(timeout: 10m)
  for at in 0..articles {
    text = article(edit rng)
    leave_waiting(api, Order { article: "article {at}", text, languages: copy eight_languages })
  }

  // The refusals are really on the disk.
  _ = exec.stop(server, :kill, 0s)
  server = start()
  expect_quick_page(api)
  promised = api.get_json<Priced>("/backlog/summary").cost
  put_plan(api, Plan { monthly_words: promised, priority: eight_languages })

  // Every language costs the same, so this pays for just French.
  limit = Limit { max_words: promised / eight_languages.size }
  first = api.post_json<CatchUp>("/backlog/catch-up", json.encode(limit))
  if first.orders.size != articles { panic("French took {first.orders.size} orders") }
  expect_quick_page(api)

  rest = api.post_json<CatchUp>("/backlog/catch-up", "\{}")
  if rest.waiting != 0 { panic("{rest.waiting} entries are left") }
  if first.cost + rest.cost != promised {
    panic("it cost {first.cost + rest.cost}, and not {promised}")
  }

  _ = exec.stop(server, :term, 10s)
}

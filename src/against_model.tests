// Takes generated turns on both the real server and the plain model in model.tests, and compares
// them after each.
import json
import server/scenarios { TestClient, day, kill, move_clock, start }
import ./helpers {
  cancel, cancel_language, log_in, put_plan, put_reserves, submit, with_server, words_held,
  words_used,
}
import ./model { Model, Phrase, Tongue }

with scenarios

type Phrases = List<Phrase> where 1 <= it.size <= 4
type Tongues = List<Tongue> where 1 <= it.size <= 3
type Article = faq | tips | login
type OrderNumber = Int where 1 <= it <= 5
type FewWords = Int where 0 <= it <= 60

// Languages in priority order, and the reserves of those that have one.
type Ranking = List<(Tongue, FewWords?)> where it.size <= 3

type Action =
  | nothing
  | cancel(OrderNumber)
  | deliver(OrderNumber)
  | plan(FewWords, Tongues)
  | rank(Ranking)
  | catch_up(FewWords?)
  | dismiss(Article, Tongues?)
  | next_month
  | crash

// Every turn begins with an order, since the other actions do little without some. It may end by
// canceling an order's language.
data Turn {
  article: Article,
  phrases: Phrases,
  languages: Tongues,
  then: Action,
  canceled: (OrderNumber, Tongue)?,
}

type Turns = List<Turn> where it.size <= 12

fn tags_of(languages: [Tongue]) -> List<Text> { languages.map(language => "{language.name}") }

fn put_ranking(manager: TestClient, edit plain: Model, ranking: Ranking) {
  plain.priority = Set.of(ranking.map(((language, _)) => language)).keys()
  plain.reserves = Map.of_pairs(ranking.filter_map(((language, words)) => (language, try words)))
  reserves = plain.reserves.map((language, words) => ("{language.name}", words))
  saved = put_reserves(manager, reserves, plain.monthly_words, tags_of(plain.priority))
  expect saved.status() == 200
}

test "the server agrees with a plain model" (turns: Turns, is_tight: Bool, first: Ranking) {
  set_time_limit(5m)
  with_server(() => {
    var manager = log_in("maria"), plain = Model { monthly_words: if is_tight { 40 } else { 400 } }
    put_ranking(manager, edit plain, first)
    for turn in turns {
      text = turn.phrases.map(phrase => phrase.text()).join(" ")
      reply = submit(manager, turn.article.name, text, tags_of(turn.languages))
      plain.order(turn.article.name, turn.phrases, turn.languages, reply)
      match turn.then {
        :nothing => {}
        :cancel(id) => expect cancel(manager, id).status() == plain.end(id, "canceled")
        :deliver(id) => {
          expect manager.post("/orders/{id}/deliver", "").status() == plain.end(id, "delivered")
        }
        :plan(monthly_words, priority) => {
          _ = put_plan(manager, monthly_words, tags_of(priority))
          plain.monthly_words = monthly_words
          plain.priority = Set.of(priority).keys()
          plain.reserves = Map()
        }
        :rank(ranking) => put_ranking(manager, edit plain, ranking)
        :catch_up(max_words) => {
          body = if max_words is some(most) {
            json.object().put("max_words", most)
          } else {
            json.object()
          }

          plain.catch_up(max_words, manager.post("/backlog/catch-up", body.finish()), manager)
        }
        :dismiss(article, languages) => {
          var body = json.object().put("article", article.name)
          if languages is some(named) { body = body.put("languages", tags_of(named)) }
          dismissed = manager.post("/backlog/dismiss", body.finish())
          plain.dismiss(article.name, languages else Tongue.all, dismissed)
        }
        :next_month => {
          move_clock(31 * day)
          plain.month += 1
          manager = log_in("maria")
        }
        :crash => {
          kill()
          start([])
        }
      }

      if turn.canceled is some((id, language)) {
        plain.cancel_language(id, language, cancel_language(manager, id, language.name))
      }

      expect words_used(manager) == plain.used() and words_held(manager) == plain.all_held()
      plain.check_backlog(manager.get("/backlog"), manager.get("/backlog/summary"))
    }

    plain.check_bills(manager)

    // With enough words, a catch-up empties the backlog for just what the summary said.
    plain.monthly_words = 1_000_000
    put_ranking(manager, edit plain, first)
    promised = manager.get("/backlog/summary").int_at("cost")
    last = manager.post("/backlog/catch-up", "\{}")
    plain.catch_up(none, last, manager)
    expect last.int_at("cost") == promised and last.int_at("waiting") == 0
  })
}

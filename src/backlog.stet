// The routes for the backlog of articles that are waiting to be translated.
import json { Json }
import system
import server/http { Request, Response, SignedIn, Staff }
import server/verbs { Verbs }
import ./language { Language, LanguageTags }
import ./orders { ArticleName }
import ./reports { PageSize }
import ./shelf { Shelf }
import ./state { database }
import ./waiting { Entry, Place }

// Nothing limits the backlog's size, and pricing it holds one language's texts in memory.
pub const backlog_limits = http.Options { cpu: 10s, time_limit: 1h, memory: system.no_limit }

pub fn add_routes(edit router: http.Router<Text>) {
  router.with(backlog_limits, group => {
    group.read("GET /backlog", list_entries)
    group.read("GET /backlog/summary", show_summary)
    group.write("POST /backlog/dismiss", dismiss_article)
  })
}

data EntryQuery is http.Query { language: Text? = none, from: Text = "", limit: PageSize = 50 }

data EntryView is Json {
  article: Text,
  language: Text,
  writer: Text,
  submitted_at: Moment,
  cost: Int,
}

data EntryPage is Json { entries: List<EntryView>, next: Text? }

// A cursor has its entry's place and not its index, so it skips nothing if earlier entries leave.
fn cursor_after(entry: Entry) -> Text {
  (order, refusal) = entry.current.position
  "{entry.language}.{order}.{refusal}"
}

fn read_cursor(cursor: Str, priority: [Language]) -> Place? {
  [tag, order, refusal] = cursor.split('.').list() else return none
  waiting.place_of(try Language.of(tag), (try order.to_int(), try refusal.to_int()), priority)
}

fn list_entries(_: SignedIn<Text>, request: Request, query: EntryQuery) -> EntryPage {
  only = if query.language is some(tag) { language.read_all("language", [tag]) } else { [] }
  database.read(request, state => {
    priority = state.plan.priority
    after = read_cursor(query.from, priority)
    rest = waiting.entries(state).filter(entry => {
      (only.is_empty() or only.has(entry.language))
        and not (after is some(place) and entry.place(priority) <= place)
    })

    page = rest.first_items(query.limit)
    entries = waiting.by_language(page).flat_map(((language, group)) => {
      texts = group.map(entry => entry.sentences(state))
      shelf = Shelf(state.paid, language, texts)
      List.filled_by(group.size, at => view_of(group[at], shelf.cost(texts[at])))
    })

    next = if rest.size > page.size { page.last().map(cursor_after) } else { none }
    EntryPage { entries, next }
  })
}

fn view_of(entry: Entry, cost: Int) -> EntryView {
  Entry { article, language, current } = entry
  (writer, submitted_at) = (current.writer.name, current.submitted_at)
  EntryView { article, language: "{language}", writer, submitted_at, cost }
}

data LanguageTotal is Json { language: Text, articles: Int, cost: Int }
data Summary is Json { languages: List<LanguageTotal>, cost: Int }

// Says what a catch-up with unlimited words would charge.
fn show_summary(_: SignedIn<Text>, request: Request) -> Summary {
  database.read(request, state => {
    languages = waiting.by_language(waiting.entries(state)).map(((language, group)) => {
      texts = group.map(entry => entry.sentences(state))
      cost = Shelf(state.paid, language, texts).cost_in_turn(texts)
      LanguageTotal { language: "{language}", articles: group.size, cost }
    })

    Summary { languages, cost: languages.sum(total => total.cost) }
  })
}

data Dismissal { article: ArticleName, languages: LanguageTags? = none }
Dismissal is Json { null_is_none = false }

data DismissalView is Json { waiting: Int }

fn dismiss_article(manager: Staff<Text>, request: Request, body: Dismissal) -> Response {
  languages = body.languages.map(tags => language.read_all("languages", tags))
  database.write(request, manager, (state, _) => {
    waiting.dismiss(edit state, body.article, languages)
    http.json_of(200, DismissalView { waiting: waiting.entries(state).size })
  })
}

// The routes for the translation plan, and what's left of it this month.
import error
import json { Json }
import server/http { Request, Response, SignedIn, Staff }
import server/verbs { Verbs }
import ./language { Language, LanguageTags }
import ./state { Allowance, database, month_of, Plan, Reserve }

pub fn add_routes(edit router: http.Router<Text>) {
  router.read("GET /plan", show_plan)
  router.write("PUT /plan", set_plan)
  router.read("GET /allowance", show_allowance)
}

data ReserveBody is Json { language: Text, words: Allowance }

data PlanBody is Json {
  monthly_words: Allowance,
  priority: LanguageTags,
  reserves: List<ReserveBody> = [],
}

fn body_of(plan: Plan) -> PlanBody {
  PlanBody {
    monthly_words: plan.monthly_words,
    priority: plan.priority.map(each => "{each}"),
    reserves: plan.reserves.map(it => ReserveBody { language: "{it.language}", words: it.words }),
  }
}

// Returns the reserves in priority order.
fn read_reserves(given: [ReserveBody], priority: [Language]) -> List<Reserve> {
  reserves = priority.filter_map(language => {
    reserve = try given.first_where(it => it.language.lower_ascii() == "{language}")
    Reserve { language, words: reserve.words }
  })

  // One is left over if its language isn't ranked, or was named before.
  all_read = if reserves.size == given.size { some(reserves) } else { none }
  error.check_field("reserves", all_read, "takes languages that are in priority, once each")
}

fn show_plan(_: SignedIn<Text>) -> PlanBody { body_of(database.state().plan) }

fn set_plan(manager: Staff<Text>, request: Request, body: PlanBody) -> Response {
  priority = language.read_all("priority", body.priority)
  reserves = read_reserves(body.reserves, priority)
  database.write(request, manager, (state, _) => {
    state.plan = Plan { monthly_words: body.monthly_words, priority, reserves }
    http.json_of(200, body_of(state.plan))
  })
}

data ReserveView is Json { language: Text, words: Int, held: Int }

data AllowanceView is Json {
  month: Text,
  monthly_words: Int,
  used: Int,
  left: Int,
  reserves: List<ReserveView>,
}

fn show_allowance(_: SignedIn<Text>) -> AllowanceView {
  (state, month) = (database.state(), month_of(Clock.now()))
  AllowanceView {
    month: "{month}",
    monthly_words: state.plan.monthly_words,
    used: state.used_in(month),
    left: state.words_left(month),
    reserves: state.plan.reserves.map(it => {
      ReserveView { language: "{it.language}", words: it.words, held: state.held(it, month) }
    }),
  }
}

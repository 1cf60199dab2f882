// The routes for the translation plan, and what's left of it this month.
import json { Json }
import server/http { Request, Response, SignedIn, Staff }
import server/verbs { Verbs }
import ./language { LanguageTags }
import ./state { Allowance, database, month_of, Plan }

pub fn add_routes(edit router: http.Router<Text>) {
  router.read("GET /plan", show_plan)
  router.write("PUT /plan", set_plan)
  router.read("GET /allowance", show_allowance)
}

data PlanBody is Json { monthly_words: Allowance, priority: LanguageTags }

fn body_of(plan: Plan) -> PlanBody {
  PlanBody { monthly_words: plan.monthly_words, priority: plan.priority.map(each => "{each}") }
}

fn show_plan(_: SignedIn<Text>) -> PlanBody { body_of(database.state().plan) }

fn set_plan(manager: Staff<Text>, request: Request, body: PlanBody) -> Response {
  priority = language.read_all("priority", body.priority)
  database.write(request, manager, (state, _) => {
    state.plan = Plan { monthly_words: body.monthly_words, priority }
    http.json_of(200, body_of(state.plan))
  })
}

data AllowanceView is Json { month: Text, monthly_words: Int, used: Int, left: Int }

fn show_allowance(_: SignedIn<Text>) -> AllowanceView {
  (state, month) = (database.state(), month_of(Clock.now()))
  AllowanceView {
    month: "{month}",
    monthly_words: state.plan.monthly_words,
    used: state.used_in(month),
    left: state.words_left(month),
  }
}

// What the scripts share: starting the built server, and calling it as the manager. They find the
// program's path in PROGRAM, and a free address in URL.
import exec
import json { Json }
import settings
import web

pub data Reserve is Json { language: Text, words: Int }
pub data Plan is Json { monthly_words: Int, priority: List<Text>, reserves: List<Reserve> = [] }
pub data Order is Json { article: Text, text: Text, languages: List<Text> }
pub data CatchUp is Json { orders: List<Priced>, cost: Int, waiting: Int }

// Any reply that has a cost, such as a bill, a quote or an entry of the backlog.
pub data Priced is Json { cost: Int }

data Login is Json { name: Text, password: Text }
data Session is Json { token: Text }

const manager_name: Literal = "maria"
const manager_password: Literal = "a long password"

pub const eight_languages: List<Text> = ["fr", "de", "es", "it", "ja", "ko", "nl", "sv"]

// Starts the server, and waits until it says that it's ready. If it's given a folder, it keeps its
// data in that folder of DATA.
pub fn start(folder: Literal? = none) -> exec.Child {
  program = settings.program("PROGRAM") else panic("PROGRAM isn't set")
  var options = exec.Start {
    output: :pipe,
    error: :inherit,
    overrides: exec.any_environment(),
    settings: [
      exec.EnvVar { name: "MANAGER_NAME", value: "{manager_name}" },
      exec.EnvVar { name: "MANAGER_PASSWORD", value: "{manager_password}" },
    ],
  }

  if folder is some(name) {
    parent = Env.get("DATA") else panic("DATA isn't set")
    options.settings.push(exec.EnvVar { name: "DATA", value: "{parent}/{name}" })
  }

  :started(server) = exec.start(program, options) else panic("the server didn't start")
  if Exec.stream(server, :output)?.next() is none { panic("the server didn't start") }
  server
}

// Returns a client that's signed in as the manager, and waits this long for each reply.
pub fn log_in(timeout: Duration) -> web.Client {
  url = settings.url("URL") else panic("URL isn't set")
  var api = web.Client { site: web.site(url), timeout }
  login = Login { name: manager_name, password: manager_password }
  token = api.post_json<Session>("/login", json.encode(login)).token
  api.auth = web.bearer_from_secret(copy token, url)
  api
}

pub fn put_plan(api: web.Client, plan: Plan) {
  _ = api.request("/plan", web.Request { method: "PUT", body: :json(json.encode(plan)) })
}

// Places an order that has to be funded, and returns its cost.
pub fn place(api: web.Client, order: Order) -> Int {
  api.post_json<Priced>("/orders", json.encode(order)).cost
}

// Submits an order that has to get 402, and so wait in the backlog.
pub fn leave_waiting(api: web.Client, order: Order) {
  sent = api.send("/orders", web.Request { method: "POST", body: :json(json.encode(order)) })
  if not (sent is :response(reply) and reply.status == 402) { panic("an order didn't get 402") }
}

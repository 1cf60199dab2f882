// A check of the built server, with real sockets and files. It runs in an empty folder, with the
// program's path in PROGRAM and a free address in URL.
import exec
import json { Json }
import settings
import unix
import web

data Login is Json { name: Text, password: Text }
data Session is Json { token: Text }
data Plan is Json { monthly_words: Int, priority: List<Text> }

const manager_name: Literal = "maria"
const manager_password: Literal = "a long password"

// Starts the server, and waits until it says that it's ready.
fn start() -> exec.Child {
  program = settings.program("PROGRAM") else panic("PROGRAM isn't set")
  options = exec.Start {
    output: :pipe,
    error: :inherit,
    overrides: exec.any_environment(),
    settings: [
      exec.EnvVar { name: "MANAGER_NAME", value: "{manager_name}" },
      exec.EnvVar { name: "MANAGER_PASSWORD", value: "{manager_password}" },
    ],
  }

  :started(server) = exec.start(program, options) else panic("the server didn't start")
  if Exec.stream(server, :output)?.next() is none { panic("the server didn't start") }
  server
}

fn main() {
  url = settings.url("URL") else panic("URL isn't set")
  var api = web.Client { site: web.site(url) }, server = start()
  login = Login { name: manager_name, password: manager_password }
  token = api.post_json<Session>("/login", json.encode(login)).token
  api.auth = web.bearer_from_secret(copy token, url)
  plan = Plan { monthly_words: 500, priority: ["fr"] }
  _ = api.request("/plan", web.Request { method: "PUT", body: :json(json.encode(plan)) })

  // The plan is really on the disk.
  _ = exec.stop(server, :kill, 0s)
  server = start()
  if api.get_json<Plan>("/plan") != plan { panic("the plan is lost") }

  // On Windows, :term is a kill.
  stopped = exec.stop(server, :term, 10s)
  if stopped is not :exited(0) and Process.system() is not :windows {
    panic("the server didn't stop cleanly")
  }
}

// A check of the built server, for what a simulation can't show: real sockets, files and sizes.
import exec
import json { Json }
import settings
import web

data Login is Json { name: Text, password: Text }
data Session is Json { token: Text }
data Entry is Json { subject: Text, name: Text, spelling: Text }
data Entries is Json { entries: List<Entry> }
data Approved is Json { added: Int }

const editor = Login { name: "editor", password: "a long password" }

// Starts the server, and waits until it says that it's ready.
fn start() -> exec.Child {
  program = settings.program("PROGRAM") else panic("PROGRAM isn't set")
  options = exec.Start {
    output: :pipe,
    error: :inherit,
    env: [
      exec.Variable { name: "EDITOR_NAME", value: editor.name },
      exec.Variable { name: "EDITOR_PASSWORD", value: editor.password },
    ],
    overrides: exec.any_environment(),
  }

  :started(server) = exec.start(program, options) else panic("the server didn't start")
  if Exec.stream(server, :output)?.next() is none { panic("the server didn't start") }
  server
}

fn main() {
  url = settings.url("URL") else panic("URL isn't set")
  var api = web.Client { site: web.site(url) }, server = start()
  token = api.post_json<Session>("/login", json.encode(editor)).token
  api.auth = web.bearer_from_secret(copy token, url)
  entry = Entry { subject: "Zarman, village", name: "زرمان", spelling: "Zarman" }
  approved = api.post_json<Approved>("/approved", json.encode(Entries { entries: [entry] }))
  if approved.added != 1 { panic("it wasn't approved") }
  if exec.stop(server, :term, 10s) is not :exited(0) { panic("the server didn't stop cleanly") }
}

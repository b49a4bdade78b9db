// Starts the built server and calls it as its editor, for the scripts in test/ and slow/.
import exec
import json { Json }
import settings
import web

data Login is Json { name: Text, password: Text }
data Session is Json { token: Text }
pub data Part is Json { name: Text, spelling: Text }

pub data Entry is Json {
  subject: Text,
  name: Text,
  spelling: Text,
  note: Text,
  parts: List<Part> = [],
}

pub data Entries is Json { entries: List<Entry> }
data Counts is Json { added: Int }
pub data NewLookup is Json { name: Text, subject: Text }
pub data Answer is Json { question: Int, choice: Int }
pub data Choice is Json { number: Int }
pub data Question is Json { number: Int, choices: List<Choice> }
pub data Report is Json { id: Text, spelling: Text? = none, question: Question? = none }

const editor = Login { name: "editor", password: "a long password" }
pub const sample_style: Str = embed "../../samples/style.json"

// Starts the server, and waits until it says that it's ready.
pub fn start() -> exec.Child {
  program = settings.program("PROGRAM") else panic("PROGRAM isn't set")
  options = exec.Start {
    output: :pipe,
    error: :inherit,
    env: [
      exec.Variable { name: "EDITOR_NAME", value: editor.name },
      exec.Variable { name: "EDITOR_PASSWORD", value: editor.password },
    ],
    overrides: exec.any_environment(),
  }

  :started(server) = exec.start(program, options) else panic("the server didn't start")
  if Exec.stream(server, :output)?.next() is none { panic("the server didn't start") }
  server
}

pub fn log_in() -> web.Client {
  url = settings.url("URL") else panic("URL isn't set")
  var api = web.Client { site: web.site(url) }
  token = api.post_json<Session>("/login", json.encode(editor)).token
  api.auth = web.bearer_from_secret(copy token, url)
  api
}

pub fn set_style(api: web.Client, style: Str) {
  body = web.Request { method: "PUT", body: :bytes("application/json", copy style.bytes) }
  _ = api.request("/style", body)
}

pub fn approve(api: web.Client, batch: Entries, replaced: Int = 0) {
  counts = api.post_json<Counts>("/approved", json.encode(batch))
  if counts.added != batch.entries.size - replaced { panic("a batch wasn't approved") }
}

// Takes the first choice, or the last, until there are no more questions.
pub fn spell(api: web.Client, name: Str, takes_last: Bool = false) -> Report {
  var report =
    post_within_a_second(api, "/lookups", json.encode(NewLookup { name, subject: "new" }))
  while report.question is some(question) {
    choice = if takes_last { question.choices.size } else { 1 }
    answer = Answer { question: question.number, choice }
    report = post_within_a_second(api, "/lookups/{report.id}/answers", json.encode(answer))
    if report.question is none { answer_again(api, report, answer) }
  }

  report
}

fn post_within_a_second(api: web.Client, path: Url, body: Str) -> Report {
  began = Clock.monotonic()
  report = api.post_json<Report>(path, body)
  if Clock.monotonic() - began > 1s { panic("a reply took over a second") }
  report
}

// Takes back the answer that ended in this spelling, and gives it again.
fn answer_again(api: web.Client, done: Report, answer: Answer) {
  began = Clock.monotonic()
  _ = api.request("/lookups/{done.id}/answers/{answer.question}", web.Request { method: "DELETE" })
  if Clock.monotonic() - began > 1s { panic("taking an answer back took over a second") }
  if post_within_a_second(api, "/lookups/{done.id}/answers", json.encode(answer)) != done {
    panic("an answer that was given again has led somewhere else")
  }
}

// A check of the built server, for what a simulation can't show: real sockets, files and sizes.
import exec
import json { Json }
import settings
import web

data Login is Json { name: Text, password: Text }
data Session is Json { token: Text }
data Part is Json { name: Text, spelling: Text }
data Entry is Json { subject: Text, name: Text, spelling: Text, note: Text, parts: List<Part> = [] }
data Entries is Json { entries: List<Entry> }
data Counts is Json { added: Int }
data NewLookup is Json { name: Text, subject: Text }
data Answer is Json { question: Int, choice: Int }
data Choice is Json { number: Int }
data Question is Json { number: Int, choices: List<Choice> }
data Report is Json { id: Text, spelling: Text? = none, question: Question? = none }

const editor = Login { name: "editor", password: "a long password" }
const sample_style: Str = embed "../samples/style.json"

// Starts the server, and waits until it says that it's ready.
fn start() -> exec.Child {
  program = settings.program("PROGRAM") else panic("PROGRAM isn't set")
  options = exec.Start {
    output: :pipe,
    error: :inherit,
    env: [
      exec.Variable { name: "EDITOR_NAME", value: editor.name },
      exec.Variable { name: "EDITOR_PASSWORD", value: editor.password },
    ],
    overrides: exec.any_environment(),
  }

  :started(server) = exec.start(program, options) else panic("the server didn't start")
  if Exec.stream(server, :output)?.next() is none { panic("the server didn't start") }
  server
}

// The sample style, filled up to 2,000 rules with the longest compounds.
fn largest_style() -> Text {
  rule = json.object().put("arabic", "د".repeat(100)).put("english", "D".repeat(40)).finish()
  sample_style.replace(`"compounds": [`, `"compounds": [` + "{rule},".repeat(1_992))
}

// 200 of the longest entries, which are all near duplicates of each other.
fn largest_batch(number: Int) -> Entries {
  Entries {
    entries: List.filled_by(200, i => Entry {
      subject: "{number} {i} ".pad_end(200, 's'),
      name: "ز".repeat(100),
      spelling: "{i}".pad_start(200, 'z'),
      note: "n".repeat(1_000),
    }),
  }
}

// 200 of the 10,000 entries that share one part, which is over half of each spelling.
fn family_batch(number: Int) -> Entries {
  (arabic, english) = ("بتدرزسفقلم".char_list(), "btdrzsfqlm".char_list())
  Entries {
    entries: List.filled_by(200, i => {
      digits = [1, 10, 100, 1_000].map(unit => (number * 200 + i) / unit % 10)
      given = Text.from_chars(digits.map(digit => english[digit]))
      Entry {
        subject: "relative {given}",
        name: "{Text.from_chars(digits.map(digit => arabic[digit]))} دلموك",
        spelling: "{given} Dalmook",
        note: "",
        parts: [Part { name: "دلموك", spelling: "Dalmook" }],
      }
    }),
  }
}

// 200 entries with 10 long parts each, which all fit the same name in many places.
fn batch_with_most_parts() -> Entries {
  parts = List.filled_by(10, i => Part { name: "قَّرٌّ ".repeat(50 - i), spelling: "Q".repeat(40) })
  Entries {
    entries: largest_batch(5).entries.map(entry => Entry {
      ..entry,
      name: parts[0].name,
      spelling: "{parts[0].spelling} {entry.spelling[41..]}",
      parts: copy parts,
    }),
  }
}

fn approve(api: web.Client, batch: Entries) {
  counts = api.post_json<Counts>("/approved", json.encode(batch))
  if counts.added != 200 { panic("a batch wasn't approved") }
}

fn post_within_a_second(api: web.Client, path: Url, body: Str) -> Report {
  began = Clock.monotonic()
  report = api.post_json<Report>(path, body)
  if Clock.monotonic() - began > 1s { panic("a reply took over a second") }
  report
}

// Takes the first choice, or the last, until there are no more questions.
fn spell(api: web.Client, name: Str, takes_last: Bool = false) -> Report {
  var report =
    post_within_a_second(api, "/lookups", json.encode(NewLookup { name, subject: "new" }))
  while report.question is some(question) {
    choice = if takes_last { question.choices.size } else { 1 }
    answer = Answer { question: question.number, choice }
    report = post_within_a_second(api, "/lookups/{report.id}/answers", json.encode(answer))
    if report.question is none { answer_again(api, report, answer) }
  }

  report
}

// Takes back the answer that ended in this spelling, and gives it again.
fn answer_again(api: web.Client, done: Report, answer: Answer) {
  began = Clock.monotonic()
  _ = api.request("/lookups/{done.id}/answers/{answer.question}", web.Request { method: "DELETE" })
  if Clock.monotonic() - began > 1s { panic("taking an answer back took over a second") }
  if post_within_a_second(api, "/lookups/{done.id}/answers", json.encode(answer)) != done {
    panic("an answer that was given again has led somewhere else")
  }
}

fn main() {
  url = settings.url("URL") else panic("URL isn't set")
  var api = web.Client { site: web.site(url) }, server = start()
  token = api.post_json<Session>("/login", json.encode(editor)).token
  api.auth = web.bearer_from_secret(copy token, url)
  body = web.Request {
    method: "PUT",
    body: :bytes("application/json", largest_style().into_bytes()),
  }

  _ = api.request("/style", body)
  for number in 0..5 { approve(api, largest_batch(number)) }
  for number in 0..50 { approve(api, family_batch(number)) }
  approve(api, batch_with_most_parts())
  for (name, spelling) in [
    ("قَرْزَم دلموك", "Qarzam Dalmook"),
    ("قَرْزَم دَلْمُوك", "Qarzam Dalmouk"),
    ("دلموك ".repeat(20), "Dalmook ".repeat(20)),
    ("قر ".repeat(50), "Q".repeat(40)),
  ] {
    if spell(api, name).spelling != spelling.trim() { panic("a name with parts is misspelled") }
  }

  report = spell(api, "زـ".repeat(100))
  if report.spelling != "Z{"az".repeat(99)}" { panic("the longest name is misspelled") }

  if spell(api, "عز ".repeat(50), takes_last: true).spelling != "Uzz ".repeat(50).trim() {
    panic("the name with the most words of two letters is misspelled")
  }

  if spell(api, "بْنُ ".repeat(50)).spelling != "Bin ".repeat(50).trim() { panic("بْنُ is misspelled") }

  // ع isn't spelled, so this name has the most readings that look alike.
  for takes_last in [false, true] {
    if spell(api, "ع".repeat(100), takes_last).spelling is none { panic("a name has no spelling") }
  }

  // Its 293 questions are too slow to work out again, just to take back the last answer.
  if spell(api, "ز".repeat(100), takes_last: true).spelling is none { panic("ز has no spelling") }

  // The answers are really on the disk.
  _ = exec.stop(server, :kill, 0s)
  server = start()
  if api.get_json<Report>("/lookups/{report.id}") != report { panic("the lookup is lost") }
  if exec.stop(server, :term, 10s) is not :exited(0) { panic("the server didn't stop cleanly") }
}

// A check of the built server, for what a simulation can't show: real sockets, files and sizes.
import exec
import json { Json }
import random
import settings
import tasks
import web

data Login is Json { name: Text, password: Text }
data Session is Json { token: Text }
pub data Part is Json { name: Text, spelling: Text }

pub data Entry is Json {
  subject: Text,
  name: Text,
  spelling: Text,
  note: Text,
  parts: List<Part> = [],
}

pub data Entries is Json { entries: List<Entry> }
data Counts is Json { added: Int }
data NewLookup is Json { name: Text, subject: Text }
data Answer is Json { question: Int, choice: Int }
pub data Choice is Json { number: Int }
pub data Question is Json { number: Int, choices: List<Choice> }
pub data Report is Json { id: Text, spelling: Text? = none, question: Question? = none }

const editor = Login { name: "editor", password: "a long password" }
const sample_style: Str = embed "../samples/style.json"

// Starts the server, and waits until it says that it's ready.
pub fn start() -> exec.Child {
  program = settings.program("PROGRAM") else panic("PROGRAM isn't set")
  options = exec.Start {
    output: :pipe,
    error: :inherit,
    env: [
      exec.Variable { name: "EDITOR_NAME", value: editor.name },
      exec.Variable { name: "EDITOR_PASSWORD", value: editor.password },
    ],
    overrides: exec.any_environment(),
  }

  :started(server) = exec.start(program, options) else panic("the server didn't start")
  if Exec.stream(server, :output)?.next() is none { panic("the server didn't start") }
  server
}

// The sample style, filled up to 2,000 rules with the longest compounds.
fn largest_style() -> Text {
  rule = json.object().put("arabic", "د".repeat(100)).put("english", "D".repeat(40)).finish()
  sample_style.replace(`"compounds": [`, `"compounds": [` + "{rule},".repeat(1_992))
}

// 200 of the longest entries, which are all near duplicates of each other.
fn largest_batch(number: Int) -> Entries {
  Entries {
    entries: List.filled_by(200, i => Entry {
      subject: "{number} {i} ".pad_end(200, 's'),
      name: "ز".repeat(100),
      spelling: "{i}".pad_start(200, 'z'),
      note: "n".repeat(1_000),
    }),
  }
}

// 200 of the 10,000 entries that share one part, which is over half of each spelling.
fn family_batch(number: Int) -> Entries {
  (arabic, english) = ("بتدرزسفقلم".char_list(), "btdrzsfqlm".char_list())
  Entries {
    entries: List.filled_by(200, i => {
      digits = [1, 10, 100, 1_000].map(unit => (number * 200 + i) / unit % 10)
      given = Text.from_chars(digits.map(digit => english[digit]))
      Entry {
        subject: "relative {given}",
        name: "{Text.from_chars(digits.map(digit => arabic[digit]))} دلموك",
        spelling: "{given} Dalmook",
        note: "",
        parts: [Part { name: "دلموك", spelling: "Dalmook" }],
      }
    }),
  }
}

// 200 entries with 10 long parts each, which all fit the same name in many places.
fn batch_with_most_parts() -> Entries {
  parts = List.filled_by(10, i => Part { name: "قَّرٌّ ".repeat(50 - i), spelling: "Q".repeat(40) })
  Entries {
    entries: largest_batch(5).entries.map(entry => Entry {
      ..entry,
      name: parts[0].name,
      spelling: "{parts[0].spelling} {entry.spelling[41..]}",
      parts: copy parts,
    }),
  }
}

pub fn approve(api: web.Client, batch: Entries, replaced: Int = 0) {
  counts = api.post_json<Counts>("/approved", json.encode(batch))
  if counts.added != batch.entries.size - replaced { panic("a batch wasn't approved") }
}

fn post_within_a_second(api: web.Client, path: Url, body: Str) -> Report {
  began = Clock.monotonic()
  report = api.post_json<Report>(path, body)
  if Clock.monotonic() - began > 1s { panic("a reply took over a second") }
  report
}

// Takes the first choice, or the last, until there are no more questions.
pub fn spell(api: web.Client, name: Str, takes_last: Bool = false) -> Report {
  var report =
    post_within_a_second(api, "/lookups", json.encode(NewLookup { name, subject: "new" }))
  while report.question is some(question) {
    choice = if takes_last { question.choices.size } else { 1 }
    answer = Answer { question: question.number, choice }
    report = post_within_a_second(api, "/lookups/{report.id}/answers", json.encode(answer))
    if report.question is none { answer_again(api, report, answer) }
  }

  report
}

// Takes back the answer that ended in this spelling, and gives it again.
fn answer_again(api: web.Client, done: Report, answer: Answer) {
  began = Clock.monotonic()
  _ = api.request("/lookups/{done.id}/answers/{answer.question}", web.Request { method: "DELETE" })
  if Clock.monotonic() - began > 1s { panic("taking an answer back took over a second") }
  if post_within_a_second(api, "/lookups/{done.id}/answers", json.encode(answer)) != done {
    panic("an answer that was given again has led somewhere else")
  }
}

pub fn log_in() -> web.Client {
  url = settings.url("URL") else panic("URL isn't set")
  var api = web.Client { site: web.site(url) }
  token = api.post_json<Session>("/login", json.encode(editor)).token
  api.auth = web.bearer_from_secret(copy token, url)
  api
}

fn set_style(api: web.Client, style: Str) {
  body = web.Request { method: "PUT", body: :bytes("application/json", copy style.bytes) }
  _ = api.request("/style", body)
}

const qarzam = Part { name: "قرزم", spelling: "Qarzam" }

// An entry with these parts, and then a family's name.
pub fn entry_with(subject: Str, parts: [Part], family: Part = qarzam) -> Entry {
  words = parts + [family]
  name = words.map(word => copy word.name).join(" ")
  spelling = words.map(word => copy word.spelling).join(" ")
  Entry { subject, name, spelling, note: "", parts }
}

const common_words: List<(Text, Text)> = [
  ("محمد", "Mohammed Muhammad Mohamed Mohammad Mohamad"),
  ("أحمد", "Ahmed Ahmad"),
  ("حسين", "Hussein Husain Hussain Hossein"),
  ("يوسف", "Youssef Yusuf Yousef Yousif"),
]

pub const common_parts: List<Part> = [
  Part { name: "محمد", spelling: "Mohammed" },
  Part { name: "أحمد", spelling: "Ahmed" },
]

// They aren't near each other, so no flag is full before the generated names are searched.
fn batch_with_common_parts() -> Entries {
  Entries {
    entries: family_batch(0).entries.map(relative => {
      (name, spelling) = (relative.name.cut(' ').0, relative.spelling.cut(' ').0)
      family = Part { name, spelling: "{spelling}x{spelling}" }
      entry_with("cousin {spelling}", common_parts, family)
    }),
  }
}

// Approves the common words' spellings, and generates names that each follow two of them. So a
// search for the names that differ from such a part can't stop early.
pub fn add_common_names(api: web.Client, count: Size) {
  set_style(api, sample_style)
  entries = common_words.flat_map(((name, spellings)) => {
    spellings.words().map(spelling => entry_with(spelling, [Part { name, spelling }]))
  })

  approve(api, Entries { entries })
  _ = tasks.map_index(8, first => {
    for number in first..count by 8 { add_common_name(api, number) }
  })
}

fn add_common_name(api: web.Client, number: Size) {
  var rng = random.new(u64(number))
  (letters, marks) = ("بتدرزسفقلم".char_list(), "\u{64e}\u{64f}\u{650}".char_list())
  family = List.filled_by(5, _ => "{letters[rng.below(10)]}{marks[rng.below(3)]}").join("")
  name = "محمد {common_words[1 + rng.below(3)].0} {family}"
  var report =
    api.post_json<Report>("/lookups", json.encode(NewLookup { name, subject: "person {number}" }))
  while report.question is some(question) {
    answer = Answer { question: question.number, choice: 1 + rng.below(question.choices.size) }
    report = api.post_json<Report>("/lookups/{report.id}/answers", json.encode(answer))
  }
}

fn main() {
  var server = start()
  api = log_in()

  // README.md gives this figure.
  add_common_names(api, 1_000)
  approve(api, batch_with_common_parts())

  set_style(api, largest_style())
  for number in 0..5 { approve(api, largest_batch(number)) }
  for number in 0..50 { approve(api, family_batch(number)) }
  approve(api, batch_with_most_parts())
  for (name, spelling) in [
    ("قَرْزَم دلموك", "Qarzam Dalmook"),
    ("قَرْزَم دَلْمُوك", "Qarzam Dalmouk"),
    ("دلموك ".repeat(20), "Dalmook ".repeat(20)),
    ("قر ".repeat(50), "Q".repeat(40)),
  ] {
    if spell(api, name).spelling != spelling.trim() { panic("a name with parts is misspelled") }
  }

  report = spell(api, "زـ".repeat(100))
  if report.spelling != "Z{"az".repeat(99)}" { panic("the longest name is misspelled") }

  if spell(api, "عز ".repeat(50), takes_last: true).spelling != "Uzz ".repeat(50).trim() {
    panic("the name with the most words of two letters is misspelled")
  }

  if spell(api, "بْنُ ".repeat(50)).spelling != "Bin ".repeat(50).trim() { panic("بْنُ is misspelled") }

  // ع isn't spelled, so this name has the most readings that look alike.
  for takes_last in [false, true] {
    if spell(api, "ع".repeat(100), takes_last).spelling is none { panic("a name has no spelling") }
  }

  // Its 293 questions are too slow to work out again, just to take back the last answer.
  if spell(api, "ز".repeat(100), takes_last: true).spelling is none { panic("ز has no spelling") }

  // The answers are really on the disk.
  _ = exec.stop(server, :kill, 0s)
  server = start()
  if api.get_json<Report>("/lookups/{report.id}") != report { panic("the lookup is lost") }
  if exec.stop(server, :term, 10s) is not :exited(0) { panic("the server didn't stop cleanly") }
}

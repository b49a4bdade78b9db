// What the scenes share. A scene runs the real server on a simulated network, disk and clock.
import json
import server/scenarios { Reply, TestClient, anonymous, as_user }
import ../main
import ../plain_duplicates { Near, Use }
import ../samples { approved_json, style_json }

pub fn with_server(scene: fn()) {
  scenarios.run(
    main.main,
    settings: ["EDITOR_NAME=editor", "EDITOR_PASSWORD=editor password"],
    scene,
  )
}

pub fn with_style(scene: fn()) {
  with_server(() => {
    expect log_in("editor").put("/style", style_json).status() == 200
    scene()
  })
}

// A server with the sample style and approved list, its editor, and a reporter.
pub fn with_newsroom(scene: fn(TestClient, TestClient)) {
  with_server(() => {
    editor = log_in("editor")
    expect editor.put("/style", style_json).status() == 200

    // The village and the river are written alike.
    expect editor.post("/approved", approved_json).int_at("flagged") == 1
    flag = editor.get("/flags").text_at("items.0.id")
    expect editor.delete("/flags/{flag}").status() == 204
    scene(editor, new_reporter("ann"))
  })
}

pub fn log_in(name: Str) -> TestClient {
  as_user(name)
    .with_login(anonymous().post("/login", "name={name}&password={name}+password", :form))
}

// An editor makes the account, and its reporter logs in.
pub fn new_reporter(name: Str, added_by: Str = "editor") -> TestClient {
  account = json.object().put("name", name).put("password", "{name} password").finish()
  expect log_in(added_by).post("/members", account).status() == 201
  log_in(name)
}

pub data SentPart is json.Json { name: Text, spelling: Text }

pub data SentEntry is json.Json {
  subject: Text,
  name: Text,
  spelling: Text,
  parts: List<SentPart>,
  note: Text = "",
}

// Each pair is a part's name and spelling.
pub fn entry(label: Str, name: Str, spelling: Str, pairs: [(Str, Str)] = []) -> SentEntry {
  sent = pairs.map(pair => SentPart { name: pair.0, spelling: pair.1 })
  SentEntry { subject: label, name, spelling, parts: sent }
}

pub fn approve(editor: TestClient, batch: List<SentEntry>) -> Reply {
  editor.post("/approved", json.object().put("entries", batch).finish())
}

pub fn withdraw(editor: TestClient, label: Str) {
  expect editor.delete("/approved?subject={label.percent_encode()}").status() == 204
}

pub const poet_label = "Nizwar Dalmouk, poet"
pub const judge_label = "Zarm Dalmouk, judge"

pub fn relative(label: Str, family: Str) -> SentEntry {
  entry(label, "شلهون دلموك", "Shalhoun {family}", [("دلموك", family)])
}

pub fn judge_and_singer() -> List<SentEntry> {
  [
    entry(judge_label, "زرم دلموك", "Zarm Delmouk", [("دلموك", "Delmouk")]),
    relative("Shalhoun Dalmouk, singer", "Dalmook"),
  ]
}

pub fn look_up(reporter: TestClient, name: Str, label: Str? = none) -> Reply {
  reporter.post("/lookups", json.object().put("name", name).put("subject", label).finish())
}

pub fn afresh(reporter: TestClient, name: Str, label: Str?, words: List<Int>) -> Reply {
  body = json.object().put("name", name).put("subject", label).put("afresh", words).finish()
  reporter.post("/lookups", body)
}

pub fn again(reporter: TestClient, lookup: Reply) -> Reply {
  reporter.get("/lookups/{lookup.text_at("id")}")
}

pub fn answer(reporter: TestClient, lookup: Reply, question: Int, choice: Int) -> Reply {
  body = json.object().put("question", question).put("choice", choice).finish()
  reporter.post("/lookups/{lookup.text_at("id")}/answers", body)
}

pub fn take_back(reporter: TestClient, lookup: Reply, question: Int) -> Reply {
  reporter.delete("/lookups/{lookup.text_at("id")}/answers/{question}")
}

pub fn near_duplicates_at(reply: Reply, path: Str) -> List<Near> {
  List.filled_by(reply.int_at("{path}.size"), number => {
    at = "{path}.{number}"
    has_subject = reply.json_at(at).contains(`"subject":"`)
    known = Use {
      label: if has_subject { reply.text_at("{at}.subject") } else { "" },
      name: reply.text_at("{at}.name"),
      spelling: reply.text_at("{at}.spelling"),
      is_approved: reply.json_at("{at}.is_approved") == "true",
    }

    Near { known, likeness: reply.text_at("{at}.likeness") }
  })
}

// Each near duplicate's spelling and likeness.
pub fn near_at(reply: Reply, path: Str = "near_duplicates") -> List<Text> {
  near_duplicates_at(reply, path).map(near => "{near.known.spelling}: {near.likeness}")
}

// Each flag's spelling, and then those that it shows.
pub fn flagged(editor: TestClient) -> List<Text> {
  raised = editor.get("/flags")
  List.filled_by(raised.int_at("items.size"), at => {
    near = near_duplicates_at(raised, "items.{at}.near_duplicates")
    "{raised.text_at("items.{at}.spelling")}: {near.map(it => copy it.known.spelling).join(", ")}"
  })
}

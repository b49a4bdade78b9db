// These tests run the real server on a simulated network, disk and clock.
import json
import server/scenarios { TestClient, anonymous, as_user }
import ./samples { style_json }

fn with_server(scene: fn()) {
  scenarios.run(main, settings: ["EDITOR_NAME=editor", "EDITOR_PASSWORD=editor password"], scene)
}

fn log_in(name: Str) -> TestClient {
  as_user(name)
    .with_login(anonymous().post("/login", "name={name}&password={name}+password", :form))
}

test "an editor approves a spelling, and a stranger can't" with scenarios {
  with_server(() => {
    entry = `{"subject":"Zarman, village","name":"زرمـان","spelling":"Zarman"}`
    expect anonymous().post("/approved", entry).status() == 401
    expect log_in("editor").post("/approved", entry).text_at("name") == "زرمان"
  })
}

test "an editor supplies the style, and is told what's wrong with a bad one" with scenarios {
  with_server(() => {
    editor = log_in("editor")
    expect editor.get("/style").status() == 404
    expect editor.put("/style", style_json).int_at("version") == 1
    refused = editor.put("/style", style_json.replace(`"ei"`, `""`))
    expect refused.status() == 400 and refused.text_at("field") == "vowels.ay"
    expect editor.put("/style", style_json.replace(`"ei"`, `"ai"`)).int_at("version") == 2
    expect editor.get("/style").text_at("vowels.ay") == "ai"
  })
}

// An editor makes the account, and its reporter logs in.
fn new_reporter(name: Str) -> TestClient {
  account = json.object().put("name", name).put("password", "{name} password").finish()
  expect log_in("editor").post("/members", account).status() == 201
  log_in(name)
}

test "a reporter can't do an editor's work" with scenarios {
  with_server(() => {
    ann = new_reporter("ann")
    entry = `{"subject":"Zarman, village","name":"زرمان","spelling":"Zarman"}`
    expect ann.post("/approved", entry).status() == 403
    expect ann.put("/style", style_json).status() == 403
    expect ann.post("/members", `{"name":"bo","password":"bo password"}`).status() == 403
    expect ann.get("/members").status() == 403
  })
}

test "a reporter changes their password, and is shut out once they're removed" with scenarios {
  with_server(() => {
    (editor, ann) = (log_in("editor"), new_reporter("ann"))
    changed =
      ann.post("/password", `{"old_password":"ann password","new_password":"only ann knows"}`)
    ann_again = as_user("ann").with_login(changed)
    expect ann.get("/style").status() == 401 and ann_again.get("/style").status() == 404

    listed = editor.get("/members")
    expect listed.text_at("items.1.name") == "ann"
    expect editor.delete("/members/{listed.text_at("items.0.id")}").status() == 403
    expect editor.delete("/members/{listed.text_at("items.1.id")}").status() == 204
    expect ann_again.get("/style").status() == 401
  })
}

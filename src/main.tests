// These tests run the real server on a simulated network, disk and clock.
import server/scenarios { TestClient, anonymous, as_user }
import ./samples { style_json }

fn with_server(scene: fn()) {
  scenarios.run(main, settings: ["EDITOR_NAME=editor", "EDITOR_PASSWORD=editor password"], scene)
}

fn log_in(name: Str) -> TestClient {
  as_user(name)
    .with_login(anonymous().post("/login", "name={name}&password={name}+password", :form))
}

test "an editor approves a spelling, and a stranger can't" with scenarios {
  with_server(() => {
    entry = `{"subject":"Zarman, village","name":"زرمـان","spelling":"Zarman"}`
    expect anonymous().post("/approved", entry).status() == 401
    expect log_in("editor").post("/approved", entry).text_at("name") == "زرمان"
  })
}

test "an editor supplies the style, and is told what's wrong with a bad one" with scenarios {
  with_server(() => {
    editor = log_in("editor")
    expect editor.get("/style").status() == 404
    expect editor.put("/style", style_json).int_at("version") == 1
    refused = editor.put("/style", style_json.replace(`"ei"`, `""`))
    expect refused.status() == 400 and refused.text_at("field") == "vowels.ay"
    expect editor.put("/style", style_json.replace(`"ei"`, `"ai"`)).int_at("version") == 2
    expect editor.get("/style").text_at("vowels.ay") == "ai"
  })
}

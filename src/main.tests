// These tests run the real server on a simulated network, disk and clock.
import server/scenarios { TestClient, anonymous, as_user }

fn with_server(scene: fn()) {
  scenarios.run(main, settings: ["EDITOR_NAME=editor", "EDITOR_PASSWORD=editor password"], scene)
}

fn log_in(name: Str) -> TestClient {
  as_user(name)
    .with_login(anonymous().post("/login", "name={name}&password={name}+password", :form))
}

test "an editor approves a spelling, and a stranger can't" with scenarios {
  with_server(() => {
    entry = `{"subject":"Zarman, village","name":"زرمـان","spelling":"Zarman"}`
    expect anonymous().post("/approved", entry).status() == 401
    expect log_in("editor").post("/approved", entry).text_at("name") == "زرمان"
  })
}

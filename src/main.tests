// The scenes that find and try every route by themselves. Those about one feature are in scenes/.
import server/access_test { Customer }
import server/request_search
import server/scenarios { anonymous }
import server/two_worlds
import ./samples { approved_json }
import ./scenes/newsroom {
  afresh, answer, approve, judge_and_singer, log_in, look_up, new_reporter, take_back, with_style,
}

// To the library's searches, each reporter is a customer.
fn set_up_reporter(name: Str) -> Customer {
  (editor, reporter, spare) = (log_in("editor"), new_reporter(name), log_in(name))
  _ = editor.post("/approved", approved_json)
  _ = approve(editor, judge_and_singer())
  _ = answer(reporter, afresh(reporter, "زرم دلموك", "{name}'s lead", [1]), 1, 1)
  _ = editor.get("/approved?name={"زرمان".percent_encode()}")
  _ = editor.delete("/approved?subject=Zurman,+river")
  _ = answer(reporter, look_up(reporter, "زرمين", "{name}'s story"), 1, 1)
  _ = answer(reporter, look_up(reporter, "زرْمان", "{name}'s scoop"), 1, 1)
  _ = take_back(reporter, answer(reporter, look_up(reporter, "زرْمان", "{name}'s slip"), 1, 2), 1)
  Customer {
    people: [reporter],
    staff: [editor],
    staff_only: ["/members/*", "/flags/*", "PUT /style", "POST /approved", "DELETE /approved"],
    leavers: [(spare, spare.new_request("POST", "/logout", ""))],
  }
}

test "each route keeps reporters' lookups apart" with scenarios {
  set_time_limit(5m)
  access_test.run(with_style, set_up_reporter, [:shared("GET /style"), :shared("GET /approved")])
}

test "no sequence of requests breaks a rule or causes a panic" (seed: request_search.Seed)
    with scenarios {
  set_time_limit(120s)
  request_search.run(with_style, seed, set_up_reporter)
}

// PUT /style has more inputs than this test can try, and it refuses every reporter anyway.
test "no other reporter can tell that Ann has looked a name up" with scenarios {
  two_worlds.run(with_style, except: ["PUT /style"], worlds => {
    (ann, bo) = (new_reporter("ann"), new_reporter("bo"))
    secret = worlds.secretly(
      owner: ann,
      outsiders: [bo, anonymous()],
      () => look_up(ann, "زُرْمِين", "a secret"),
    )

    _ = answer(bo, secret, 1, 1)
    _ = answer(bo, look_up(bo, "زرْمِين"), 1, 1)
    _ = take_back(bo, secret, 1)
    _ = take_back(bo, answer(bo, look_up(bo, "زرْمِين", "a secret"), 1, 3), 1)
  })
}

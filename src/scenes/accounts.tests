// Adding and removing reporters and editors, and what each may do.
import server/scenarios { anonymous, as_user, start }
import ../samples { approved_json, style_json }
import ./newsroom { again, approve, entry, log_in, look_up, new_reporter, with_server, with_style }

fn can_log_in(name: Str) -> Bool {
  status = anonymous().post("/login", "name={name}&password={name}+password", :form).status()
  expect status is 200 | 401
  status == 200
}

test "a reporter can't do an editor's work" with scenarios {
  with_server(() => {
    ann = new_reporter("ann")
    expect ann.post("/approved", approved_json).status() == 403
    expect ann.delete("/approved?subject=Zurman,+river").status() == 403
    expect ann.put("/style", style_json).status() == 403
    expect ann.post("/members", `{"name":"bo","password":"bo password"}`).status() == 403
    expect ann.get("/flags").status() == 403 and ann.delete("/flags/1").status() == 403
    expect ann.get("/members").status() == 403
  })
}

test "a reporter changes their password, and is shut out once they're removed" with scenarios {
  with_server(() => {
    (editor, ann) = (log_in("editor"), new_reporter("ann"))
    changed =
      ann.post("/password", `{"old_password":"ann password","new_password":"only ann knows"}`)
    ann_again = as_user("ann").with_login(changed)
    expect ann.get("/style").status() == 401 and ann_again.get("/style").status() == 404

    listed = editor.get("/members")
    expect listed.text_at("items.1.name") == "ann"
    expect editor.delete("/members/{listed.text_at("items.0.id")}").status() == 403
    expect editor.delete("/members/{listed.text_at("items.1.id")}").status() == 204
    expect ann_again.get("/style").status() == 401
  })
}

test "whoever runs the server removes an editor, whose style and approvals stay" with scenarios {
  with_server(() => {
    start(["EDITOR_NAME=second", "EDITOR_PASSWORD=second password"])
    (first, second) = (log_in("editor"), log_in("second"))
    expect second.put("/style", style_json).status() == 200
    expect approve(second, [entry("Dalmoun, port", "دلمون", "Dalmoun")]).status() == 200
    expect look_up(second, "زرمان").status() == 201
    listed = first.get("/members")
    expect listed.text_at("items.1.name") == "second"
    expect first.delete("/members/{listed.text_at("items.1.id")}").status() == 403

    // EDITOR_NAME still names them at each of these starts.
    for setting in ["REMOVE_EDITOR=second", "REMOVE_EDITOR=second", "REMOVE_EDITOR="] {
      start([setting])
      expect second.put("/style", style_json).status() == 401 and not can_log_in("second")
      expect first.get("/members").int_at("items.size") == 1 and can_log_in("editor")
      expect look_up(first, "دلمون", "Dalmoun, port").text_at("spelling") == "Dalmoun"
      expect look_up(first, "زَرْمَان").text_at("spelling") == "Zarman"
      scenarios.power_loss()
    }
  })
}

test "REMOVE_EDITOR removes nobody if it doesn't name an editor, and the log says so"
    with scenarios {
  with_server(() => {
    (editor, ann) = (log_in("editor"), new_reporter("ann"))
    since = scenarios.checkpoint()
    start(["REMOVE_EDITOR={each("ann", "editr")}"])
    expect since.was_logged("nobody was removed")
    expect editor.get("/members").int_at("items.size") == 2 and ann.get("/lookups").status() == 200
  })
}

test "the only editor can be removed, and another added later" with scenarios {
  with_server(() => {
    for _ in 0..2 {
      start(["REMOVE_EDITOR=editor"])
      expect not can_log_in("editor")
    }

    start(["EDITOR_NAME=second", "EDITOR_PASSWORD=second password"])
    expect log_in("second").put("/style", style_json).status() == 200
  })
}

test "a reporter keeps their account and lookups when the editor who added them is removed"
    with scenarios {
  with_style(() => {
    start(["EDITOR_NAME=sam", "EDITOR_PASSWORD=sam password"])
    (sam, ann) = (log_in("sam"), new_reporter("ann", added_by: "sam"))
    lookup = look_up(ann, "زَرْمان")

    start(["REMOVE_EDITOR=sam"])
    expect sam.get("/style").status() == 401
    expect again(ann, lookup).text_at("spelling") == "Zarman" and can_log_in("ann")
    expect anonymous().get("/healthz").status() == 200
  })
}

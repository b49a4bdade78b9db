// Long lists come in pages.
import server/scenarios { TestClient }
import ./newsroom { approve, entry, log_in, look_up, new_reporter, with_style }

// One field of each item in a list, read with one on each page until `next` is null.
fn one_by_one(member: TestClient, route: Str, field: Str) -> List<Text> {
  var found = List<Text>(), from = ""
  loop {
    page = member.get("{route}?limit=1&from={from}")
    expect page.int_at("items.size") == 1
    found.push(page.text_at("items.0.{field}"))
    if page.json_at("next") == "null" { return found }
    from = page.text_at("next")
  }
}

test "a lookup shows its name's first 50 precedents, and the approved list has the rest"
    with scenarios {
  with_style(() => {
    editor = log_in("editor")
    labels = List.filled_by(51, at => "Village {(at + 1).zero_pad(2)}")
    _ = approve(editor, labels.map(label => entry(label, "زرمان", "Zarmane")))
    unsure = look_up(editor, "زرمان")
    expect unsure.text_at("status") == "needs_subject" and unsure.int_at("precedents.size") == 50
    expect List.filled_by(50, at => unsure.text_at("precedents.{at}.subject")) == labels[..50]

    last = look_up(editor, "زرمان", "Village 51")
    expect last.text_at("status") == "approved" and last.text_at("spelling") == "Zarmane"

    path = "/approved?name={"زرمان".percent_encode()}"
    first = editor.get(path)
    expect first.json_at("items") == unsure.json_at("precedents")
    rest = editor.get("{path}&from={first.text_at("next")}")
    expect rest.int_at("items.size") == 1 and rest.text_at("items.0.subject") == "Village 51"
  })
}

test "lookups are listed newest first and flags oldest first, 1 to 200 at a time" with scenarios {
  with_style(() => {
    (editor, ann) = (log_in("editor"), new_reporter("ann"))
    names: List<Text> = ["زَرْمان", "زِرْمان", "زُرْمان"]
    for name in names { _ = look_up(ann, name) }
    expect one_by_one(ann, "/lookups", "name") == names.reversed()
    expect one_by_one(editor, "/flags", "spelling") == ["Zirman", "Zurman"]

    for (limit, status) in [(0, 400), (200, 200), (201, 400)] {
      expect ann.get("/lookups?limit={limit}").status() == status
      expect editor.get("/flags?limit={limit}").status() == status
    }
  })
}

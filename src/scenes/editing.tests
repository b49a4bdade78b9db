// An editor keeps the style and the approved list.
import json
import server/scenarios { anonymous }
import ../samples { approved_json, house_style, style_json }
import ./newsroom { SentEntry, approve, entry, log_in, look_up, with_server, with_style }

// The sample style's JSON, with compounds added until it has this many rules.
fn style_with_rules(count: Size) -> Text {
  house = house_style()
  added =
    `{"arabic": "زر", "english": "Zar"},`.repeat(count - house.prefixes.size - house.compounds.size)
  style_json.replace(`"compounds": [`, `"compounds": [` + added)
}

test "an editor approves, replaces and withdraws a spelling, and a stranger can't" with scenarios {
  with_server(() => {
    editor = log_in("editor")
    expect anonymous().post("/approved", approved_json).status() == 401
    expect editor.post("/approved", approved_json).int_at("added") == 5
    expect approve(editor, [entry("zurman,  RIVER", "زرمان", "Zorman")]).int_at("replaced") == 1

    expect editor.get("/approved").text_at("items.4.spelling") == "Zorman"
    expect editor.delete("/approved?subject=Zurman,+river").status() == 204
    expect editor.delete("/approved?subject=Zurman,+river").status() == 404
    expect editor.get("/approved").int_at("items.size") == 4
  })
}

test "a list with a bad or repeated entry isn't saved at all" with scenarios {
  with_server(() => {
    editor = log_in("editor")
    for (good, bad) in [
      ("تل قرزيل", "Tell"),
      (`"Zarmane"`, `" "`),
      ("Tell Qarzeil, ruins", "zurman, river"),
    ] {
      expect editor.post("/approved", approved_json.replace(good, bad)).status() == 400
    }

    expect editor.get("/approved").int_at("items.size") == 0
  })
}

test "an approved spelling loses its direction marks, and can't be only invisible" with scenarios {
  with_server(() => {
    editor = log_in("editor")
    _ = approve(editor, [entry("Dalmoun, port", "دلمون", "\u{200f}Dalmoun\u{200e}")])
    expect look_up(editor, "دلمون", "Dalmoun, port").text_at("spelling") == "Dalmoun"

    refused = editor.post("/approved", approved_json.replace("Nezwar Dalmook", "\u{200b}"))
    expect refused.status() == 400 and refused.text_at("field") == "entries[4].spelling"
    expect editor.get("/approved").int_at("items.size") == 1
  })
}

test "a name's precedents are found however it's stretched or vowelled" with scenarios {
  with_server(() => {
    editor = log_in("editor")
    _ = editor.post("/approved", approved_json)
    for name in ["زرمان", "زرمـــان", "الزُّرْمَان"] {
      found = editor.get("/approved?limit=1&name={name.percent_encode()}")
      expect found.text_at("items.0.spelling") == "Zarmane"
      rest = editor.get("/approved?name={name.percent_encode()}&from={found.text_at("next")}")
      expect rest.int_at("items.size") == 1 and rest.text_at("items.0.spelling") == "al-Zurman"
    }
  })
}

test "an editor supplies the style, and is told what's wrong with a bad one" with scenarios {
  with_server(() => {
    editor = log_in("editor")
    expect editor.get("/style").status() == 404
    expect editor.put("/style", style_json).int_at("version") == 1
    refused = editor.put("/style", style_json.replace(`"ei"`, `""`))
    expect refused.status() == 400 and refused.text_at("field") == "vowels.ay"
    expect editor.put("/style", style_json.replace(`"ei"`, `"ai"`)).int_at("version") == 2
    expect editor.get("/style").text_at("vowels.ay") == "ai"
  })
}

test "a batch has 1 to 200 entries, and a note has at most 1,000 characters" with scenarios {
  with_style(() => {
    (editor, port) = (log_in("editor"), entry("Port", "دلمان", "Dulman"))
    too_many = List.filled_by(201, number => SentEntry { ..port, subject: "Port {number}" })
    for batch in [too_many, [], [SentEntry { ..port, note: "ز".repeat(1_001) }]] {
      expect approve(editor, batch).status() == 400
    }

    expect editor.get("/approved").int_at("items.size") == 0
    note = "ز".repeat(1_000)
    expect approve(editor, [SentEntry { ..port, note }]).status() == 200
    expect look_up(editor, "دلمان", "Port").text_at("approval.note") == note
  })
}

test "a style has at most 2,000 rules" with scenarios {
  with_style(() => {
    editor = log_in("editor")
    expect editor.put("/style", style_with_rules(2_001)).status() == 400
    expect editor.put("/style", style_with_rules(2_000)).int_at("version") == 2
  })
}

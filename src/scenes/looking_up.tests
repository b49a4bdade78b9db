// A reporter looks a name up, and answers its questions.
import tasks
import server/scenarios { kill, start }
import ../samples { approved_json, style_json }
import ./newsroom {
  again, answer, approve, entry, log_in, look_up, new_reporter, with_newsroom, with_server,
  with_style,
}

test "a vowelled name is spelled at once, with its derivation" with scenarios {
  with_newsroom((_, ann) => {
    lookup = look_up(ann, "كفر دُلْمان")
    expect lookup.status() == 201 and lookup.text_at("status") == "generated"
    expect lookup.text_at("spelling") == "Kafr-Dulman"
    expect lookup.json_at("derivation.0")
      == `{"arabic":"كفر","reading":"compound rule","english":"Kafr","basis":"rule"}`

    expect lookup.json_at("derivation.3")
      == `{"arabic":"دُ","reading":"short u","english":"u","basis":"written"}`

    expect again(ann, lookup).body == lookup.body
    expect again(new_reporter("bo"), lookup).status() == 404
  })
}

test "a new lookup has today's readings" with scenarios {
  with_newsroom((_, ann) => expect look_up(ann, "دَرْسِيٰ").text_at("spelling") == "Darsia")
}

test "a subject's approved spelling wins, however the name is written" with scenarios {
  with_newsroom((_, ann) => {
    for name in ["زرمان", "زُرْمِـــين", "گرمان"] {
      lookup = look_up(ann, name, "zarman, Village in the northern hills")
      expect lookup.text_at("status") == "approved" and lookup.text_at("spelling") == "Zarmane"
    }
  })
}

test "a name with بْنُ is spelled with Bin, or as its subject is approved" with scenarios {
  with_style(() => {
    (editor, poet) = (log_in("editor"), "Nizwar bin Dalmouk, poet")
    names = ["نِزْوَارُ بْنُ دَلْمُوك", "نِزْوَار بْن دَلْمُوك"]
    for name in names {
      lookup = look_up(editor, name)
      expect lookup.status() == 201 and lookup.text_at("spelling") == "Nizwar Bin Dalmouk"
    }

    _ = approve(editor, [entry(poet, "نزوار بن دلموك", "Nezwar bin Dalmook")])
    for name in names[..] + ["نزوار بن دلموك"] {
      expect look_up(editor, name, poet).text_at("spelling") == "Nezwar bin Dalmook"
      expect look_up(editor, name).text_at("precedents.0.subject") == poet
    }

    expect look_up(editor, "زْر").status() == 400
  })
}

test "a compound fits with other case endings, whichever has the dagger alif" with scenarios {
  (rule, name) = each(("عَبْدُ اللَّٰهِ", "عَبْدِ اللَّهِ"), ("عَبْد اللَّه", "عَبْدُ اللَّٰهِ"))
  with_server(() => {
    editor = log_in("editor")
    _ = editor.put("/style", style_json.replace("عبد الله", rule))
    expect look_up(editor, name, "Poet").text_at("spelling") == "Abdullah"
  })
}

test "a name with precedents needs a subject, and another subject's spelling isn't used"
    with scenarios {
  with_newsroom((_, ann) => {
    unsure = look_up(ann, "زَرْمـان")
    expect unsure.text_at("status") == "needs_subject" and not unsure.contains(`"derivation"`)
    expect unsure.text_at("precedents.1.subject") == "Zurman, river"

    other = look_up(ann, "زَرْمان", "Zarman, football club")
    expect other.text_at("spelling") == "Zarman" and other.int_at("precedents.size") == 2
  })
}

test "a precedent is found whatever the seat of its hamza, even if it starts like the article"
    with scenarios {
  (approved_name, typed) = each(("إلزام", "الزام"), ("الزام", "الالزام"), ("زريئة", "زريأة"))
  with_newsroom((editor, ann) => {
    _ = approve(editor, [entry("A poet", approved_name, "Approved")])
    lookup = look_up(ann, typed)
    expect lookup.text_at("status") == "needs_subject"
    expect lookup.text_at("precedents.0.spelling") == "Approved"
  })
}

test "a later approval replaces a spelling that was generated" with scenarios {
  with_newsroom((editor, ann) => {
    (named, unnamed) = (look_up(ann, "دُلْمان", "Dulman, port"), look_up(ann, "دُلْمان"))
    _ = approve(editor, [entry("Dulman, port", "دلمان", "Dolman")])
    expect again(ann, named).text_at("spelling") == "Dolman"
    expect again(ann, unnamed).text_at("status") == "needs_subject"
  })
}

test "a name that can't be generated is refused, unless it's approved" with scenarios {
  with_server(() => {
    editor = log_in("editor")
    expect look_up(editor, "زر").text_at("error") == "no_style"
    _ = editor.post("/approved", approved_json)
    expect look_up(editor, "زرمان", "Zurman, river").text_at("spelling") == "al-Zurman"
    _ = editor.put("/style", style_json)
    unmapped = look_up(editor, "گر")
    expect unmapped.text_at("error") == "unmapped_letter" and unmapped.contains("letter 1 ")
    expect look_up(editor, "Zarman").text_at("field") == "name"
  })
}

test "a reporter answers questions until one spelling is left, and a crash loses none"
    with scenarios {
  with_newsroom((_, ann) => {
    lookup = look_up(ann, "دلمـان")
    expect lookup.text_at("question.text") == "Which unwritten mark does د have?"
    expect lookup.json_at("question.choices.2")
      == `{"number":3,"reading":"short u (دُ)","leads_to":["Dul…"]}`

    expect answer(ann, lookup, 1, 3).text_at("question.letter") == "ل"
    kill()
    start([])
    done = answer(ann, lookup, 2, 4)
    expect done.text_at("spelling") == "Dulman" and done.text_at("derivation.1.basis") == "chosen"
    expect answer(ann, lookup, 3, 1).text_at("error") == "not_open"
  })
}

test "a choice between a letter's sounds says which is which" with scenarios {
  with_newsroom((_, ann) => {
    expect look_up(ann, "دَرْج").text_at("question.choices.1.reading") == "consonant (ج), as g"
    expect look_up(ann, "قَرْزَة دَرْم").text_at("question.choices.0.reading")
      == "feminine ending (ة), not spelled"
  })
}

test "an answer to another question, or that isn't a choice, changes nothing" with scenarios {
  with_newsroom((_, ann) => {
    lookup = look_up(ann, "دلمان")
    expect answer(ann, lookup, 2, 1).status() == 409
    for choice in [-1, 0, 5] { expect answer(ann, lookup, 1, choice).status() == 400 }
    expect answer(new_reporter("bo"), lookup, 1, 1).status() == 404
    expect again(ann, lookup).body == lookup.body
  })
}

test "of two answers to one question at once, only one counts" with scenarios {
  with_newsroom((_, ann) => {
    lookup = look_up(ann, "دلمان")
    replies = simulate(only: [], () => tasks.map_index(2, i => answer(ann, lookup, 1, i + 1)))
    expect replies.map(reply => reply.status()).sorted() == [200, 409]
    expect replies.any(reply => reply.body == again(ann, lookup).body)
  })
}

test "an approval wins even if it comes along with the last answer" with scenarios {
  with_newsroom((editor, ann) => {
    lookup = look_up(ann, "دلْمان", "Dulman, port")
    late = look_up(ann, "دلْمان", "Dulman, port")
    replies = simulate(only: [], () => tasks.map_index(2, i => {
      if i == 0 { return answer(ann, lookup, 1, 3) }
      approve(editor, [entry("Dulman, port", "دلمان", "Dolman")])
    }))

    expect replies.all(reply => reply.status() == 200)
    expect again(ann, lookup).text_at("spelling") == "Dolman"
    expect answer(ann, late, 1, 3).text_at("spelling") == "Dolman"
  })
}

test "a lookup keeps the style that it began with" with scenarios {
  with_newsroom((editor, ann) => {
    lookup = look_up(ann, "دلْمان")
    _ = editor.put("/style", style_json.replace(`"u": "u"`, `"u": "o"`))
    expect answer(ann, lookup, 1, 3).text_at("spelling") == "Dulman"
    expect answer(ann, look_up(ann, "دلْمان"), 1, 3).text_at("spelling") == "Dolman"
  })
}

test "a reporter lists and deletes their own lookups" with scenarios {
  with_newsroom((editor, ann) => {
    path = "/lookups/{look_up(ann, "دلمان").text_at("id")}"
    _ = look_up(ann, "زر")
    expect ann.get("/lookups").text_at("items.0.name") == "زر"
    expect editor.get("/lookups").int_at("items.size") == 0 and editor.delete(path).status() == 404
    expect ann.delete(path).status() == 204 and ann.get(path).status() == 404
  })
}

// An approved entry's parts carry into other names.
import json
import tasks
import server/scenarios { Reply, TestClient, kill, start }
import ../samples { style_json }
import ./newsroom {
  SentEntry, SentPart, afresh, again, answer, approve, entry, flagged, judge_and_singer,
  judge_label, log_in, look_up, near_at, new_reporter, poet_label, relative, with_style, withdraw,
}

fn poet_as(family: Str = "Dalmook") -> SentEntry {
  entry(poet_label, "نزوار دلموك", "Nezwar {family}", [("نِزْوار", "Nezwar"), ("دلموك", family)])
}

// A server with the sample style and just the poet, its editor, and a reporter.
fn with_poet(scene: fn(TestClient, TestClient)) {
  with_style(() => {
    editor = log_in("editor")
    expect approve(editor, [poet_as()]).int_at("added") == 1
    scene(editor, new_reporter("ann"))
  })
}

fn nasr_entries() -> List<SentEntry> {
  [
    entry("Cleric", "زرم نصر الله", "Zarm Nasrallah", [("نصر الله", "Nasrallah")]),
    entry("Banker", "نصر قرزم", "Nassr Qarzam", [("نصر", "Nassr")]),
    entry("Farmer", "أبو زرم", "Abou Zarm", [("أبو", "Abou")]),
  ]
}

fn marked_poet() -> SentEntry {
  pairs = [("نِزْوَارُ", "Nezwar"), ("بْنُ", "bin"), ("دَلْمُوكٍ", "Dalmook")]
  entry(poet_label, "نِزْوَارُ بْنُ دَلْمُوكٍ", "Nezwar bin Dalmook", pairs)
}

fn wording_of(lookup: Reply) -> List<Text> {
  count = lookup.int_at("question.choices.size")
  [lookup.text_at("question.text")]
    + List.filled_by(count, at => lookup.text_at("question.choices.{at}.reading"))
}

test "an entry always shows its parts, which are replaced with it" with scenarios {
  with_poet((editor, ann) => {
    shown = json.encode(poet_as().parts)
    expect ann.get("/approved").json_at("items.0.parts") == shown
    lookup = look_up(ann, "نزوار دلموك", poet_label)
    expect lookup.json_at("approval.parts") == shown
    expect lookup.json_at("precedents.0.parts") == shown

    // This entry has no `parts` field at all.
    bare = `{"subject":"Nizwar Dalmouk, poet","name":"نزوار دلموك","spelling":"Nezwar Dalmook"}`
    _ = editor.post("/approved", `{"entries":[` + "{bare}]}")
    expect ann.get("/approved").json_at("items.0.parts") == "[]"
  })
}

test "a batch with a bad part isn't saved at all" with scenarios {
  with_poet((editor, _) => {
    before = editor.get("/approved").body
    long = "D".repeat(41)
    for (name, spelling, count) in [
      ("دلم", "Dalmook", 1),
      ("دلموك", "Dalmoo", 1),
      ("دلموك", "Dalmook", 11),
      ("دلموك", "2nd", 1),
      ("دلموك", long[..], 1),
      ("دلموك", "\u{200f}", 1),
    ] {
      bad = SentEntry {
        ..poet_as(),
        spelling: "Nezwar Dalmook 2nd {long}",
        parts: List.filled(count, SentPart { name, spelling }),
      }

      expect approve(editor, [entry("Port", "زر", "Zar"), bad]).status() == 400
    }

    expect editor.get("/approved").body == before
  })
}

test "an entry may have 10 parts, whose spellings lose their direction marks" with scenarios {
  with_poet((editor, _) => {
    marked = List.filled(10, SentPart { name: "دلموك", spelling: "\u{200f}Dalmook" })
    expect approve(editor, [SentEntry { ..poet_as(), parts: marked }]).status() == 200
    expect editor.get("/approved").text_at("items.0.parts.9.spelling") == "Dalmook"
  })
}

test "a relative gets the approved spelling of the words that he shares" with scenarios {
  with_poet((editor, ann) => {
    for name in ["قَرْزَم دلموك", "قَرْزَم دلمـــوك", "قَرْزَمُ دلموكُ"] {
      lookup = look_up(ann, name)
      expect lookup.text_at("status") == "generated"
      expect lookup.text_at("spelling") == "Qarzam Dalmook"
      expect lookup.json_at("derivation.{lookup.int_at("derivation.size") - 1}")
        == `{"arabic":"دلموك","reading":"approved part","english":"Dalmook",`
          + `"basis":"approved","subject":"Nizwar Dalmouk, poet"}`
    }

    expect look_up(ann, "كفر دلموك").text_at("spelling") == "Kafr-Dalmook"
    expect look_up(ann, "دَلْمُوكِي").text_at("spelling") == "Dalmouki"
    expect editor.get("/flags").int_at("items.size") == 0
  })
}

test "a part isn't used against the marks that are written" with scenarios {
  with_poet((_, ann) => {
    expect look_up(ann, "نِزوار قَرْزَم").text_at("spelling") == "Nezwar Qarzam"
    expect look_up(ann, "نَزْوَار قَرْزَم").text_at("spelling") == "Nazwar Qarzam"
    expect look_up(ann, "قَرْزَم دَلْمُوك").text_at("spelling") == "Qarzam Dalmouk"
  })
}

test "a withdrawn entry's parts aren't used" with scenarios {
  with_poet((editor, ann) => {
    withdraw(editor, poet_label)
    lookup = look_up(ann, "قَرْزَم دلموك")
    expect lookup.text_at("question.text") == "Which unwritten mark does د have?"
    _ = approve(editor, [poet_as()])
    expect answer(ann, lookup, 1, 1).text_at("error") == "outdated"
  })
}

test "a lookup gets 409 while its parts are spelled differently, unless it's approved"
    with scenarios {
  with_poet((editor, ann) => {
    actor = "Qarzam Dalmouk, actor"
    (done, open) = (look_up(ann, "قَرْزَم دلموك", actor), look_up(ann, "زرم دلموك"))
    expect approve(editor, [SentEntry { ..poet_as(), note: "He signs so." }]).int_at("flagged") == 0
    expect again(ann, done).body == done.body and again(ann, open).body == open.body

    expect approve(editor, [poet_as("Dalmuk")]).int_at("flagged") == 1
    expect near_at(editor.get("/flags"), "items.0.near_duplicates") == ["Qarzam Dalmook: same_part"]
    for _ in 0..2 {
      for reply in [again(ann, done), again(ann, open), answer(ann, open, 1, 1)] {
        expect reply.status() == 409 and reply.text_at("error") == "outdated"
      }

      kill()
      start([])
    }

    expect look_up(ann, "قَرْزَم دلموك", actor).text_at("spelling") == "Qarzam Dalmuk"
    _ = approve(editor, [entry(actor, "قرزم دلموك", "Karzam Dalmuk")])
    expect again(ann, done).text_at("spelling") == "Karzam Dalmuk"
    _ = approve(editor, [entry("Judge", "زرم دلموك", "Zarm Delmouk")])
    expect again(ann, open).text_at("status") == "needs_subject"

    withdraw(editor, "Judge")
    _ = approve(editor, [poet_as()])
    expect again(ann, open).body == open.body
  })
}

test "a part spells a letter that the style doesn't map, and losing it gets 409" with scenarios {
  with_poet((editor, ann) => {
    _ = approve(editor, [entry("Port", "گرم زر", "Garm Zar", [("گرم", "Garm")])])
    lookup = look_up(ann, "گرم دلموك")
    expect lookup.text_at("spelling") == "Garm Dalmook"
    withdraw(editor, "Port")
    expect again(ann, lookup).status() == 409 and look_up(ann, "گرم دلموك").status() == 422
  })
}

test "a last answer that comes along with a new part never ends in that part's spelling"
    with scenarios {
  with_poet((editor, ann) => {
    lookup = look_up(ann, "زرْم دلموك")
    replies = simulate(only: [], () => tasks.map_index(2, i => {
      if i == 0 { answer(ann, lookup, 1, 1) } else { approve(editor, [poet_as("Dalmuk")]) }
    }))

    expect replies[0].status() == 409 or replies[0].text_at("spelling") == "Zarm Dalmook"
    expect again(ann, lookup).status() == 409
  })
}

test "a word that's spelled afresh is asked about, unless the subject is approved" with scenarios {
  with_poet((editor, ann) => {
    (name, boxer) = ("نزوار دلموك", "Nizwar Dalmouk, boxer")
    var lookup = afresh(ann, name, boxer, [2])
    for at, choice in [1, 4, 3] {
      expect lookup.int_at("question.position") == 6 + at
      lookup = answer(ann, lookup, at + 1, choice)
    }

    expect lookup.text_at("spelling") == "Nezwar Dalmouk"
    expect lookup.int_at("near_duplicates.size") == 1
    expect lookup.text_at("near_duplicates.0.likeness") == "same_name"

    own = afresh(ann, name, poet_label, [2])
    expect own.text_at("status") == "approved" and own.text_at("spelling") == "Nezwar Dalmook"
    expect afresh(ann, name, none, [2, 1, 2]).text_at("status") == "needs_subject"

    // That word's part didn't win, so it can change.
    _ = approve(editor, [poet_as("Dalmuk")])
    expect again(ann, lookup).text_at("spelling") == "Nezwar Dalmouk"
  })
}

test "a word number that the name lacks is refused" with scenarios {
  with_poet((_, ann) => {
    for label in ["Nizwar Dalmouk, boxer", poet_label] {
      for number in [-1, 0, 3] {
        refused = afresh(ann, "نزوار دلموك", label, [1, number])
        expect refused.status() == 400 and refused.text_at("field") == "afresh"
      }
    }
  })
}

test "the longest part wins, unless any of its words is to be spelled afresh" with scenarios {
  with_poet((editor, ann) => {
    _ = approve(editor, nasr_entries())
    for name in ["أبو نصر الله", "ابو نصرالله"] {
      lookup = look_up(ann, name)
      expect lookup.text_at("spelling") == "Abou Nasrallah"
      expect lookup.int_at("near_duplicates.size") == 0
    }

    lookup = afresh(ann, "أبو نصر-الله", none, [1, 3])
    expect lookup.text_at("question.choices.0.leads_to.0").starts_with("Abu Nassr al-")
  })
}

test "where families differ, one question asks which spelling is theirs" with scenarios {
  with_poet((editor, ann) => {
    _ = approve(editor, judge_and_singer())
    for at, (family, label) in [("Dalmook", poet_label), ("Delmouk", judge_label)] {
      lookup = look_up(ann, "قَرْزَم دلموك")
      expect lookup.text_at("question.text") == "Which spelling of دلموك (word 2) is theirs?"
      expect lookup.int_at("question.choices.size") == 2
      expect lookup.text_at("question.choices.{at}.reading")
        == "{family}, as approved for “{label}”"

      done = answer(ann, lookup, 1, at + 1)
      last = "derivation.{done.int_at("derivation.size") - 1}"
      expect done.text_at("spelling") == "Qarzam {family}"
      expect done.text_at("{last}.basis") == "approved" and done.text_at("{last}.subject") == label
      expect done.int_at("near_duplicates.size") == 0
    }
  })
}

test "a choice keeps its number, and names the first entry in today's list" with scenarios {
  with_poet((editor, ann) => {
    _ = approve(editor, judge_and_singer())
    lookup = look_up(ann, "دلموك زرْم")
    withdraw(editor, poet_label)
    _ = approve(editor, [entry("A baker", "دلموك زر", "Delmouk Zar", [("دِلْموك", "Delmouk")])])

    now = again(ann, lookup)
    expect now.text_at("question.choices.0.reading")
      == "Dalmook, as approved for “Shalhoun Dalmouk, singer”"

    expect now.text_at("question.choices.1.reading") == "Delmouk, as approved for “A baker”"
    _ = answer(ann, lookup, 1, 2)
    kill()
    start([])
    expect answer(ann, lookup, 2, 1).text_at("spelling") == "Delmouk Zarm"

    _ = approve(editor, [relative("A tailor", "Dalmuk")])
    expect again(ann, lookup).status() == 409
  })
}

test "a spelling is near an entry whose part fits its name and is spelled otherwise"
    with scenarios {
  with_poet((editor, ann) => {
    expect near_at(look_up(ann, "نَزْوَار قَرْزَم")) == []
    expect near_at(look_up(ann, "قَرْزَم دَلْمُوك")) == ["Nezwar Dalmook: same_part"]

    raised = editor.get("/flags")
    expect raised.int_at("items.size") == 1
    expect near_at(raised, "items.0.near_duplicates") == ["Nezwar Dalmook: same_part"]

    // This family's part isn't usable either, but it has the spelling that was generated.
    _ = approve(editor, [relative("A tailor", "Dalmouk")])
    expect near_at(look_up(ann, "قَرْزَم دَلْمُوك")) == []
  })
}

test "changing only an entry's parts flags the generated spellings that differ, once"
    with scenarios {
  with_poet((editor, ann) => {
    cleric = nasr_entries()[0]
    _ = approve(editor, [
      SentEntry { ..cleric, parts: [] },
      SentEntry { ..cleric, subject: "Twin", parts: [] },
    ])
    expect look_up(ann, "قَرْزَم نَصْرَالْلَه").text_at("spelling") == "Qarzam Nasrallah"
    expect approve(editor, [cleric]).int_at("flagged") == 0

    expect look_up(ann, "دَرْب نَصْرَالْلِه").text_at("spelling") == "Darb Nasrallih"
    both = cleric.parts + [SentPart { name: "زرم", spelling: "Zarm" }]
    expect approve(editor, [SentEntry { ..cleric, parts: both }]).int_at("flagged") == 1
    expect near_at(editor.get("/flags"), "items.2.near_duplicates")
      == ["Zarm Nasrallah: same_spelling", "Darb Nasrallih: same_part"]

    for sent in [both, both.reversed()] {
      expect approve(editor, [SentEntry { ..cleric, parts: sent }]).int_at("flagged") == 0
    }
  })
}

test "a part that has a case ending spells its word with any other" with scenarios {
  with_style(() => {
    editor = log_in("editor")
    _ = approve(editor, [marked_poet()])
    expect look_up(editor, "قَرْزَمُ بْنُ نِزْوَارٍ", "Son").text_at("spelling") == "Qarzam bin Nezwar"
    expect look_up(editor, "قَرْزَم بنُ دَلْمُوكْ", "Brother").text_at("spelling") == "Qarzam bin Dalmook"
    expect look_up(editor, "قَرْزَمُ نَزْوَارٍ", "Stranger").text_at("spelling") == "Qarzam Nazwar"
  })
}

test "a part that has a case ending is flagged for a spelling that was generated before it"
    with scenarios {
  with_style(() => {
    editor = log_in("editor")
    expect look_up(editor, "قَرْزَمُ نِزْوَارٍ", "Son").text_at("spelling") == "Qarzam Nizwar"
    expect approve(editor, [marked_poet()]).int_at("flagged") == 1
    expect near_at(editor.get("/flags"), "items.0.near_duplicates") == ["Qarzam Nizwar: same_part"]
  })
}

test "a part's dagger alif counts as a fatha, and one that lacks the name's is flagged"
    with scenarios {
  with_style(() => {
    editor = log_in("editor")
    _ = approve(editor, [
      entry("Poet", "نزوار عبد الرحمن", "Nezwar Abdelrahman", [("عَبْد الرَّحْمَٰن", "Abdelrahman")]),
      entry("Judge", "نزوار هرون", "Nezwar Haroon", [("هَرُون", "Haroon")]),
    ])

    expect look_up(editor, "قَرْزَم عَبْد الرَّحْمَن", "Son").text_at("spelling") == "Qarzam Abdelrahman"
    lookup = look_up(editor, "قَرْزَم هَٰرُون", "Actor")
    expect lookup.text_at("spelling") == "Qarzam Haroun"
    expect near_at(lookup) == ["Nezwar Haroon: same_part"]
    expect flagged(editor) == ["Qarzam Haroun: Nezwar Haroon"]
  })
}

test "a final ى with a shadda is still ى to a part" with scenarios {
  with_style(() => {
    editor = log_in("editor")
    _ = approve(editor, [entry("Poet", "نزوار قصى", "Nezwar Kosai", [("قُصَىّ", "Kosai")])])
    for name in ["قَرْزَم قصى", "قَرْزَم قُصَىّ"] {
      expect look_up(editor, name, "Son").text_at("spelling") == "Qarzam Kosai"
    }

    expect look_up(editor, "قَرْزَم قُصَيّ", "Actor").text_at("spelling") == "Qarzam Qusayy"
  })
}

test "a typeset hyphen ends a word of an approved spelling, which keeps it" with scenarios {
  hyphen = each("\u{2010}", "\u{2011}", "\u{2013}")
  with_style(() => {
    editor = log_in("editor")
    _ = approve(editor, [entry("River", "الزرمان", "al{hyphen}Zurman")])
    expect look_up(editor, "الزرمان", "River").text_at("spelling") == "al{hyphen}Zurman"
    hotel = look_up(editor, "ظُرْمَان", "Hotel")
    expect hotel.text_at("spelling") == "Zurman"
    expect near_at(hotel) == ["al{hyphen}Zurman: similar_spelling"]
    expect flagged(editor) == ["Zurman: al{hyphen}Zurman"]

    town = entry("Town", "كفر شلهون", "Kafr{hyphen}Shalhoon", [("شلهون", "Shalhoon")])
    expect approve(editor, [town]).status() == 200
    expect look_up(editor, "زَرْم شلهون", "Farm").text_at("spelling") == "Zarm Shalhoon"
  })
}

test "a name, a style and a part's own spelling refuse a typeset hyphen" with scenarios {
  with_style(() => {
    editor = log_in("editor")
    expect look_up(editor, "كفر\u{2011}شلهون").status() == 400
    expect editor.put("/style", style_json.replace("al-", "al\u{2011}")).status() == 400
    river = entry("River", "الزرمان", "al\u{2011}Zurman", [("الزرمان", "al\u{2011}Zurman")])
    expect approve(editor, [river]).status() == 400
  })
}

test "a question about parts offers a longer optional prefix too" with scenarios {
  with_poet((editor, ann) => {
    _ = editor.put("/style", style_json.replace(`"Abdul "`, `"Abdul ", "is_optional": true`))
    _ = approve(editor, ["Abed", "Abd"].map(it => entry("Mr {it}", "عبد", it, [("عبد", it)])))
    expect wording_of(look_up(ann, "عبد الزَرْم")) == [
      "Which spelling of عبد (word 1) is theirs?",
      "Abd, as approved for “Mr Abd”",
      "Abed, as approved for “Mr Abed”",
      "prefix rule (عبد ال), as Abdul",
    ]
  })
}

test "parts that could end in one spelling share a choice, which says so" with scenarios {
  with_poet((editor, ann) => {
    _ = approve(editor, [
      entry("A", "عبد زرم", "Abd El Zarm", [("عبد", "Abd"), ("زرم", "El Zarm")]),
      entry("B", "عبد زرم", "Abd El Zarm", [("عبد", "Abd El"), ("زرم", "Zarm")]),
    ])

    expect wording_of(look_up(ann, "عبد زرم", "C")) == [
      "How are ع and ز spelled or said?",
      "Abd, as approved for “A” at letter 1, and El Zarm, as approved for “A” at letter 4; "
        + "or Abd El, as approved for “B” at letter 1",
      "Abd, as approved for “A” at letter 1, and Zarm, as approved for “B” at letter 4",
    ]
  })
}

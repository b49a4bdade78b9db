// A reporter takes answers back.
import json
import tasks
import server/scenarios { Reply, TestClient, kill, start }
import ./newsroom {
  again, answer, approve, entry, flagged, judge_and_singer, judge_label, log_in, look_up, near_at,
  new_reporter, poet_label, take_back, with_style, withdraw,
}

// Answers the lookup's open question and those after it, and returns the last reply.
fn choose(reporter: TestClient, lookup: Reply, choices: [Int]) -> Reply {
  var now = again(reporter, lookup)
  for choice in choices {
    now = answer(reporter, now, now.int_at("question.number"), choice)
  }

  now
}

fn is_conflict(reply: Reply, code: Str) -> Bool {
  reply.status() == 409 and reply.text_at("error") == code
}

const club_label = "Zarman, football club"

// A server with the sample style and just the village, its editor, a reporter and their new lookup.
fn with_club(scene: fn(TestClient, TestClient, Reply)) {
  with_style(() => {
    (editor, ann) = (log_in("editor"), new_reporter("ann"))
    _ = approve(editor, [entry("Zarman, village", "زرمان", "Zarmane")])
    scene(editor, ann, look_up(ann, "زرمان", club_label))
  })
}

test "a reporter takes back a slip, and is asked the same question again" with scenarios {
  with_club((_, ann, club) => {
    _ = choose(ann, club, [2])
    back = take_back(ann, club, 1)
    expect back.status() == 200 and back.body == club.body
    expect back.text_at("question.letter") == "ز" and back.int_at("question.choices.size") == 4
    expect choose(ann, club, [1, 4]).text_at("spelling") == "Zarman"
  })
}

test "only the latest answer is taken back, as far as the first" with scenarios {
  with_club((_, ann, club) => {
    third = choose(ann, club, [1, 5])
    expect choose(ann, club, [1]).int_at("question.number") == 4
    for number in [2, 4, Int.max_value()] {
      expect is_conflict(take_back(ann, club, number), "not_latest")
    }

    expect take_back(ann, club, 3).body == third.body
    expect is_conflict(take_back(ann, club, 3), "not_latest")
    expect again(ann, club).body == third.body

    kill()
    start([])
    expect take_back(ann, club, 2).int_at("question.number") == 2
    expect take_back(ann, club, 1).body == club.body
    expect is_conflict(take_back(ann, club, 1), "not_latest")
    for number in [0, -1] { expect take_back(ann, club, number).status() == 404 }
  })
}

test "a spelling that's taken back leaves no flag, and isn't found later" with scenarios {
  with_club((editor, ann, club) => {
    expect choose(ann, club, [2, 4]).text_at("spelling") == "Zirman"
    expect flagged(editor) == ["Zirman: Zarmane"]
    back = take_back(ann, club, 2)
    expect back.text_at("status") == "question"
    expect json.parse(back.body).at("spelling").opt_text() is none and flagged(editor) == []

    _ = take_back(ann, club, 1)
    expect choose(ann, club, [1, 4]).text_at("spelling") == "Zarman"
    expect flagged(editor) == ["Zarman: Zarmane"]
  })
}

test "another spelling's flag still shows one that's taken back" with scenarios {
  with_club((editor, ann, club) => {
    _ = choose(ann, club, [2, 4])
    _ = choose(ann, look_up(ann, "زرمان", "Zarman, hotel"), [3, 4])
    expect flagged(editor) == ["Zirman: Zarmane", "Zurman: Zarmane, Zirman"]
    _ = take_back(ann, club, 2)
    expect flagged(editor) == ["Zurman: Zarmane, Zirman"]
    _ = approve(editor, [entry(club_label, "زرمان", "Zarman FC")])
    expect flagged(editor) == ["Zurman: Zarmane, Zirman", "Zarman FC: Zarmane, Zurman"]
  })
}

test "a spelling that's reached again gets a new flag, though its first was dismissed"
    with scenarios {
  with_club((editor, ann, club) => {
    done = choose(ann, club, [2, 4])
    expect editor.delete("/flags/{editor.get("/flags").text_at("items.0.id")}").status() == 204
    _ = take_back(ann, club, 2)
    expect choose(ann, club, [4]).body == done.body and flagged(editor) == ["Zirman: Zarmane"]
  })
}

test "nothing is taken back for someone else, or while the subject is approved" with scenarios {
  with_club((editor, ann, club) => {
    second = choose(ann, club, [1])
    expect take_back(editor, club, 1).status() == 404
    _ = approve(editor, [entry(club_label, "زرمان", "Zarman FC")])
    for number in [1, 9] {
      reply = take_back(ann, club, number)
      expect reply.status() == 200 and reply.text_at("status") == "approved"
      expect reply.text_at("spelling") == "Zarman FC"
    }

    withdraw(editor, club_label)
    expect again(ann, club).body == second.body
  })
}

test "nothing is taken back while a lookup needs a subject" with scenarios {
  with_club((editor, ann, _) => {
    done = choose(ann, look_up(ann, "دلمان"), [3, 4])
    _ = approve(editor, [entry("Dulman, port", "دلمان", "Dolman")])
    for number in [2, 9] {
      reply = take_back(ann, done, number)
      expect reply.status() == 200 and reply.text_at("status") == "needs_subject"
    }

    withdraw(editor, "Dulman, port")
    expect again(ann, done).body == done.body
  })
}

test "a choice of a part is taken back, unless the parts have changed" with scenarios {
  with_club((editor, ann, _) => {
    poet = entry(poet_label, "نزوار دلموك", "Nezwar Dalmook", [("دلموك", "Dalmook")])
    _ = approve(editor, [poet, judge_and_singer()[0]])
    lookup = look_up(ann, "قَرْزَم دلموك")
    expect choose(ann, lookup, [2]).text_at("spelling") == "Qarzam Delmouk"
    expect take_back(ann, lookup, 1).body == lookup.body
    expect choose(ann, lookup, [1]).text_at("spelling") == "Qarzam Dalmook"
    withdraw(editor, judge_label)
    for number in [1, 9] {
      expect is_conflict(take_back(ann, lookup, number), "outdated")
    }
  })
}

test "a spelling that took no answer can't be taken back" with scenarios {
  with_club((editor, ann, _) => {
    expect is_conflict(take_back(ann, look_up(ann, "زِرْمان", club_label), 1), "not_latest")
    expect flagged(editor) == ["Zirman: Zarmane"]
  })
}

test "a spelling keeps its flag until each lookup that was given it takes it back" with scenarios {
  first = each(0, 1)
  with_club((editor, ann, club) => {
    reporters = [ann, new_reporter("bo")]
    both = [club, look_up(reporters[1], "زرمـان", "zarman, Football Club")]
    for i in 0..2 { _ = choose(reporters[i], both[i], [2, 4]) }

    // However far back one goes, it only counts once.
    for number in [2, 1] {
      expect take_back(reporters[first], both[first], number).status() == 200
    }

    expect flagged(editor) == ["Zirman: Zarmane"]
    _ = take_back(reporters[1 - first], both[1 - first], 2)
    expect flagged(editor) == []
  })
}

test "a deleted lookup's spelling stays on record, whoever else takes it back" with scenarios {
  with_club((editor, ann, club) => {
    _ = choose(ann, club, [2, 4])
    printed = choose(ann, look_up(ann, "زرمان", club_label), [2, 4])
    expect ann.delete("/lookups/{printed.text_at("id")}").status() == 204
    expect take_back(ann, club, 2).status() == 200
    _ = look_up(ann, "زَرْمان", club_label)
    expect flagged(editor) == ["Zirman: Zarmane", "Zarman: Zirman, Zarmane"]
  })
}

test "once its first lookup takes a spelling back, it has the name that the next one wrote"
    with scenarios {
  is_deleted = each(false, true)
  with_style(() => {
    (editor, ann, bo) = (log_in("editor"), new_reporter("ann"), new_reporter("bo"))
    first = choose(ann, look_up(ann, "زرم السيسى", "General"), [1, 4, 3, 1, 2])
    second = choose(bo, look_up(bo, "زرم السيسي", "General"), [1, 4, 3, 1, 2])
    expect [first, second].all(done => done.text_at("spelling") == "Zarm al-Sisi")
    if is_deleted {
      expect bo.delete("/lookups/{second.text_at("id")}").status() == 204
    }

    expect take_back(ann, first, 5).status() == 200

    _ = approve(editor, [entry("Poet", "نزوار السيسي", "Nezwar Sissi", [("السيسي", "Sissi")])])
    raised = editor.get("/flags")
    expect raised.int_at("items.size") == 1
    expect near_at(raised, "items.0.near_duplicates") == ["Zarm al-Sisi: same_part"]
    expect raised.text_at("items.0.near_duplicates.0.name") == "زرم السيسي"
  })
}

test "a spelling that's taken back twice at once, as another reporter reaches it, has one flag"
    with scenarios {
  with_club((editor, ann, club) => {
    bo = new_reporter("bo")
    _ = choose(ann, club, [2, 4])
    replies = simulate(only: [], () => tasks.map_index(3, i => {
      if i == 0 { look_up(bo, "زِرْمان", club_label) } else { take_back(ann, club, 2) }
    }))

    expect replies.map(reply => reply.status()).sorted() == [200, 201, 409]
    expect again(ann, club).int_at("question.number") == 2
    expect flagged(editor) == ["Zirman: Zarmane"]
  })
}

test "whatever fails, an answer and its flag go together, and a retry takes no more"
    with scenarios {
  set_time_limit(120s)
  with_club((editor, ann, club) => {
    (second, done) = (choose(ann, club, [2]), choose(ann, club, [4]))
    reply = simulate(() => take_back(ann, club, 2))
    if again(ann, club).body == done.body {
      expect reply.end is not :status(200) and flagged(editor) == ["Zirman: Zarmane"]
      expect take_back(ann, club, 2).status() == 200
    }

    expect is_conflict(take_back(ann, club, 2), "not_latest")
    expect again(ann, club).body == second.body and flagged(editor) == []
  })
}

test "a late copy of a take-back gets its first reply by its key, and takes no more"
    with scenarios {
  with_style(() => {
    ann = new_reporter("ann")
    (keyed, lookup) = (ann.with_header("idempotency-key", "slip"), look_up(ann, "زرمان"))
    _ = choose(ann, lookup, [2])
    first = take_back(keyed, lookup, 1)
    _ = choose(ann, lookup, [1])

    late = take_back(keyed, lookup, 1)
    expect late.body == first.body and late.int_at("question.number") == 1
    expect again(ann, lookup).int_at("question.number") == 2
    expect choose(ann, lookup, [4]).text_at("spelling") == "Zarman"
  })
}

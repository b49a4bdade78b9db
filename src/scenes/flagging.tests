// The editor is told of near duplicates.
import tasks
import server/scenarios { Reply, TestClient, kill, start }
import ../plain_duplicates { Near, Record, Use, check_shown }
import ../samples { approved_json }
import ./newsroom {
  again, answer, approve, entry, flagged, log_in, look_up, near_at, near_duplicates_at,
  new_reporter, with_newsroom, with_style, withdraw,
}

type Label = no_subject | port | farm
type Written = dulman | dalman | al_dulman | durman | dilmin | zar
type Action = look(Label, Written) | approve(Label, Written) | withdraw(Label) | crash
type Actions = List<Action> where it.size <= 12

// The name with all of its vowels, and its spelling in the sample style.
fn Written.use(self, label: Label, is_approved: Bool) -> Use {
  (name, spelling) = match self {
    :dulman => ("دُلْمان", "Dulman")
    :dalman => ("دَلْمان", "Dalman")
    :al_dulman => ("الدُلْمان", "al-Dulman")
    :durman => ("دُرْمان", "Durman")
    :dilmin => ("دِلْمِين", "Dilmin")
    :zar => ("زَرْ", "Zar")
  }

  Use { label: if label is :no_subject { "" } else { label.name }, name, spelling, is_approved }
}

fn look_up_once(reporter: TestClient, i: Int) -> Reply {
  look_up(reporter.with_header("idempotency-key", "key-{i}"), ["زَرْمِين", "تل قَرْزَيْن"][i])
}

test "a spelling that's near an approved one is flagged once, and the reporter is told"
    with scenarios {
  with_newsroom((editor, ann) => {
    expect look_up(ann, "دُلْمان").int_at("near_duplicates.size") == 0
    for name in ["كفر شَلْحِين", "كفر شَلْحِـــين"] {
      lookup = look_up(ann, name)
      expect lookup.text_at("spelling") == "Kafr-Shalhin"
      expect lookup.text_at("near_duplicates.0.spelling") == "Kafr-Shalhoun"
    }

    raised = editor.get("/flags")
    expect raised.int_at("items.size") == 1 and raised.text_at("items.0.spelling") == "Kafr-Shalhin"
    expect raised.text_at("items.0.near_duplicates.0.likeness") == "similar_spelling"
    expect editor.delete("/flags/{raised.text_at("items.0.id")}").status() == 204
    lookup = answer(ann, answer(ann, look_up(ann, "كفر شَلْحين"), 1, 3), 2, 1)
    expect lookup.text_at("spelling") == "Kafr-Shalhin"
    expect editor.post("/approved", approved_json).int_at("flagged") == 0
    expect editor.get("/flags").int_at("items.size") == 0
  })
}

test "two reporters who spell a name differently at once are flagged, to the editor alone"
    with scenarios {
  with_newsroom((editor, ann) => {
    reporters = [ann, new_reporter("bo")]
    replies = simulate(only: [], () => {
      tasks.map_index(2, i => look_up(reporters[i], ["دُلْمان", "دَلْمان"][i]))
    })

    expect replies.all(reply => reply.int_at("near_duplicates.size") == 0)
    raised = editor.get("/flags")
    expect raised.int_at("items.size") == 1
      and raised.contains("Dulman")
      and raised.contains("Dalman")
    expect raised.text_at("items.0.near_duplicates.0.likeness") == "same_name"
  })
}

test "an approval is flagged if reporters were given something else, which then stops counting"
    with scenarios {
  with_newsroom((editor, ann) => {
    _ = look_up(ann, "دُلْمان", "Dulman, port")
    expect approve(editor, [entry("Dulman, port", "مرفأ", "Old Port")]).int_at("flagged") == 1
    expect editor.get("/flags").text_at("items.0.near_duplicates.0.likeness") == "same_subject"
    _ = look_up(ann, "دَلْمان", "Dalman, farm")
    expect editor.get("/flags").int_at("items.size") == 1
  })
}

test "an approval's flag shows what reporters were given, however many entries are near it"
    with scenarios {
  with_style(() => {
    (editor, club) = (log_in("editor"), "Zarman, football club")
    expect look_up(new_reporter("ann"), "زَرْمَان", club).text_at("spelling") == "Zarman"
    for n in 1..=20 {
      _ = approve(editor, [entry("Village {n}", "زرمان", "Zarmane")])
    }

    _ = approve(editor, [entry(club, "زرمان", "Zarmaan")])

    raised = editor.get("/flags")
    last = "items.{raised.int_at("items.size") - 1}"
    shown = near_duplicates_at(raised, "{last}.near_duplicates")
    expect shown.map(near => near.known.spelling) == ["Zarman"] + List<Text>.filled(19, "Zarmane")
    expect shown[0].likeness == "same_subject"
  })
}

test "a withdrawn approval doesn't uncover a spelling that was never compared" with scenarios {
  with_newsroom((editor, ann) => {
    lookup = look_up(ann, "الزُرْمان", "Zurman, river")
    _ = editor.delete("/approved?subject=Zurman,+river")
    expect again(ann, lookup).text_at("error") == "withdrawn"
    expect look_up(ann, "الزُرْمان", "Zurman, river").text_at("status") == "generated"
    expect editor.get("/flags").text_at("items.0.near_duplicates.0.spelling") == "Zarmane"
  })
}

test "a spelling that a withdrawal brings back into use is compared with those that came meanwhile"
    with scenarios {
  with_newsroom((editor, ann) => {
    port = look_up(ann, "دُلْمان", "Dulman, port")
    _ = approve(editor, [entry("Dulman, port", "مرفأ", "Old Port")])
    _ = look_up(ann, "دَلْمان", "Dalman, farm")
    expect editor.delete("/approved?subject=Dulman,+port").status() == 204
    expect again(ann, port).text_at("spelling") == "Dulman"

    raised = editor.get("/flags")
    expect raised.int_at("items.size") == 2 and raised.text_at("items.1.spelling") == "Dulman"
    expect raised.text_at("items.1.near_duplicates.0.spelling") == "Dalman"
  })
}

test "the editor is told what a scan of every spelling on record would show" (actions: Actions)
    with scenarios {
  set_time_limit(120s)
  with_style(() => {
    (editor, ann) = (log_in("editor"), new_reporter("ann"))
    var model = Record {}, wanted = List<(Text, List<Near>)>()
    for action in actions {
      match action {
        :look(label, written) => {
          new = written.use(label, is_approved: false)
          reply = look_up(ann, new.name, if new.label == "" { none } else { new.label })
          status = model.status_of(new)
          expect reply.text_at("status") == status
          if status != "generated" { continue }
          approved = model.near(new).filter(near => near.known.is_approved)
          check_shown(near_duplicates_at(reply, "near_duplicates"), approved)
          wanted.push((new.spelling, model.generate(new)))
        }
        :approve(label, written) => if label is not :no_subject {
          new = written.use(label, is_approved: true)
          expect approve(editor, [entry(new.label, new.name, new.spelling)]).status() == 200
          wanted.push((new.spelling, model.approve(new)))
        }
        :withdraw(label) => {
          status = editor.delete("/approved?subject={label.name}").status()
          expect status == if model.is_approved(label.name) { 204 } else { 404 }
          wanted.append(model.withdraw(label.name))
        }
        :crash => {
          kill()
          start([])
        }
      }
    }

    wanted.retain(((_, near)) => not near.is_empty())
    raised = editor.get("/flags")
    expect raised.int_at("items.size") == wanted.size
    for number, (spelling, near) in wanted {
      expect raised.text_at("items.{number}.spelling") == spelling
      check_shown(near_duplicates_at(raised, "items.{number}.near_duplicates"), near)
    }
  })
}

// This runs many times, with a crash, a power loss or a disk fault at each write in turn.
test "whatever fails, a spelling that was given has its flag, and a retry adds nothing"
    with scenarios {
  set_time_limit(120s)
  with_newsroom((editor, ann) => {
    replies = simulate(() => tasks.map_index(2, i => look_up_once(ann, i)))
    for reply in replies {
      if reply.end is :status(201) {
        expect again(ann, reply).body == reply.body
        expect editor.get("/flags").contains(reply.text_at("spelling"))
      }
    }

    expect tasks.map_index(2, i => look_up_once(ann, i)).all(reply => reply.status() == 201)
    expect ann.get("/lookups").int_at("items.size") == 2
    expect editor.get("/flags").int_at("items.size") == 2
  })
}

test "an entry is flagged for a spelling that's only replaced later in its batch" with scenarios {
  is_farm_first = each(false, true)
  with_style(() => {
    editor = log_in("editor")
    _ = approve(editor, [entry("Port", "دلمان", "Dulman")])
    (farm, port) = (entry("Farm", "دلمان", "Dalman"), entry("Port", "مرفأ", "Old Port"))
    counts = approve(editor, if is_farm_first { [farm, port] } else { [port, farm] })
    expect counts.int_at("added") == 1 and counts.int_at("replaced") == 1
    expect counts.int_at("flagged") == Int(is_farm_first)
    expect flagged(editor) == if is_farm_first { ["Dalman: Dulman"] } else { [] }
    if is_farm_first {
      expect near_at(editor.get("/flags"), "items.0.near_duplicates") == ["Dulman: same_name"]
    }
  })
}

test "a removed reporter's spelling keeps its flag, and is still compared" with scenarios {
  with_style(() => {
    (editor, ann) = (log_in("editor"), new_reporter("ann"))
    _ = approve(editor, [entry("Village", "زرمان", "Zarmane")])
    _ = look_up(ann, "زِرْمان", "Club")
    anns_id = editor.get("/members").text_at("items.1.id")
    expect editor.delete("/members/{anns_id}").status() == 204
    expect editor.get("/flags").text_at("items.0.member") == anns_id

    expect look_up(editor, "زُرْمان", "Hotel").text_at("spelling") == "Zurman"
    expect flagged(editor) == ["Zirman: Zarmane", "Zurman: Zarmane, Zirman"]
  })
}

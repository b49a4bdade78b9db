// A check of the built server, for what a simulation can't show: real sockets, files and sizes.
import exec
import json
import web
import ./support/client { Entries, Entry, Part, Report, approve, sample_style, set_style, spell }
import ./support/common_names { add_common_names, common_parts, entry_with }

// The sample style, filled up to 2,000 rules with the longest compounds.
fn largest_style() -> Text {
  rule = json.object().put("arabic", "د".repeat(100)).put("english", "D".repeat(40)).finish()
  sample_style.replace(`"compounds": [`, `"compounds": [` + "{rule},".repeat(1_992))
}

// 200 of the longest entries, which are all near duplicates of each other.
fn largest_batch(number: Int) -> Entries {
  Entries {
    entries: List.filled_by(200, i => Entry {
      subject: "{number} {i} ".pad_end(200, 's'),
      name: "ز".repeat(100),
      spelling: "{i}".pad_start(200, 'z'),
      note: "n".repeat(1_000),
    }),
  }
}

// 200 of the 10,000 entries that share one part, which is over half of each spelling.
fn family_batch(number: Int) -> Entries {
  (arabic, english) = ("بتدرزسفقلم".char_list(), "btdrzsfqlm".char_list())
  Entries {
    entries: List.filled_by(200, i => {
      digits = [1, 10, 100, 1_000].map(unit => (number * 200 + i) / unit % 10)
      given = Text.from_chars(digits.map(digit => english[digit]))
      Entry {
        subject: "relative {given}",
        name: "{Text.from_chars(digits.map(digit => arabic[digit]))} دلموك",
        spelling: "{given} Dalmook",
        note: "",
        parts: [Part { name: "دلموك", spelling: "Dalmook" }],
      }
    }),
  }
}

// 200 entries with 10 long parts each, which all fit the same name in many places.
fn batch_with_most_parts() -> Entries {
  parts = List.filled_by(10, i => Part { name: "قَّرٌّ ".repeat(50 - i), spelling: "Q".repeat(40) })
  Entries {
    entries: largest_batch(5).entries.map(entry => Entry {
      ..entry,
      name: parts[0].name,
      spelling: "{parts[0].spelling} {entry.spelling[41..]}",
      parts: copy parts,
    }),
  }
}

// They aren't near each other, so no flag is full before the generated names are searched.
fn batch_with_common_parts() -> Entries {
  Entries {
    entries: family_batch(0).entries.map(relative => {
      (name, spelling) = (relative.name.cut(' ').0, relative.spelling.cut(' ').0)
      family = Part { name, spelling: "{spelling}x{spelling}" }
      entry_with("cousin {spelling}", common_parts, family)
    }),
  }
}

// README.md gives this figure.
fn check_common_parts(api: web.Client) {
  add_common_names(api, 1_000)
  approve(api, batch_with_common_parts())
}

fn add_largest_style_and_list(api: web.Client) {
  set_style(api, largest_style())
  for number in 0..5 { approve(api, largest_batch(number)) }
  for number in 0..50 { approve(api, family_batch(number)) }
  approve(api, batch_with_most_parts())
}

fn check_names_with_parts(api: web.Client) {
  for (name, spelling) in [
    ("قَرْزَم دلموك", "Qarzam Dalmook"),
    ("قَرْزَم دَلْمُوك", "Qarzam Dalmouk"),
    ("دلموك ".repeat(20), "Dalmook ".repeat(20)),
    ("قر ".repeat(50), "Q".repeat(40)),
  ] {
    if spell(api, name).spelling != spelling.trim() { panic("a name with parts is misspelled") }
  }
}

fn check_costliest_names(api: web.Client) {
  if spell(api, "عز ".repeat(50), takes_last: true).spelling != "Uzz ".repeat(50).trim() {
    panic("the name with the most words of two letters is misspelled")
  }

  if spell(api, "بْنُ ".repeat(50)).spelling != "Bin ".repeat(50).trim() { panic("بْنُ is misspelled") }

  // ع isn't spelled, so this name has the most readings that look alike.
  for takes_last in [false, true] {
    if spell(api, "ع".repeat(100), takes_last).spelling is none { panic("a name has no spelling") }
  }

  // Its 293 questions are too slow to work out again, just to take back the last answer.
  if spell(api, "ز".repeat(100), takes_last: true).spelling is none { panic("ز has no spelling") }
}

fn main() {
  var server = client.start()
  api = client.log_in()
  check_common_parts(api)
  add_largest_style_and_list(api)
  check_names_with_parts(api)
  longest = spell(api, "زـ".repeat(100))
  if longest.spelling != "Z{"az".repeat(99)}" { panic("the longest name is misspelled") }
  check_costliest_names(api)

  // The answers are really on the disk.
  _ = exec.stop(server, :kill, 0s)
  server = client.start()
  if api.get_json<Report>("/lookups/{longest.id}") != longest { panic("the lookup is lost") }
  if exec.stop(server, :term, 10s) is not :exited(0) { panic("the server didn't stop cleanly") }
}

import json
import unicode

// The spelling that an entry is approved with. It's none if the entry is refused.
fn accepted(typed: Str) -> Text? {
  sent = json.object().put("subject", "Port").put("name", "زر").put("spelling", typed).finish()
  batch = try json.try_decode<NewEntries>(`{"entries":[` + "{sent}]}")
  "{batch.entries[0].spelling}"
}

fn format_characters() -> List<Char> {
  List
    .filled_by(0x11_0000, code => Char.of(u32(code)))
    .filter_map(c => if c is some(it) and unicode.category(it).label == "Cf" { it } else { none })
}

test "no format character changes a spelling, or whether it's refused" {
  (longest, invisible) = ("z".repeat(200), format_characters())
  expect invisible.size >= 170
  for c in invisible {
    for text in ["Z", "al-Zar Zār", "Za\u{304}r’", "Z\u{fe0f}r", longest] {
      expect accepted(text) == text and accepted("{c}{text}{c}{c}") == text
    }

    expect accepted("Za{c}r") == "Zar"
    for text in ["", " Zar", "Zar ", "Za\nr", "{longest}z"] {
      expect accepted("{c}{text}{c}") is none
    }
  }
}

// The invented samples, for other tests to use.
import json
import ./arabic { Name }
import ./readings { Graph }
import ./style { Style }

pub const style_json: Str = embed "../samples/style.json"
pub const approved_json: Str = embed "../samples/approved.json"

pub fn house_style() -> Style { json.decode<Style>(style_json) }

// The sample style, with one piece of its JSON replaced.
pub fn style_with(old_text: Str, new_text: Str) -> Style {
  expect style_json.contains(old_text)
  json.decode_strict<Style>(style_json.replace(old_text, new_text))
}

pub fn name(text: Str) -> Name { arabic.parse(text) else panic("that isn't a name") }

pub const typeset_hyphens: Str = "\u{2010}\u{2011}\u{2012}\u{2013}\u{2014}\u{2015}"

// A spelling with this hyphen wherever the keys put one.
pub fn hyphenated(keys: [u8], hyphen: Char) -> Text {
  pieces: List<Text> = ["{hyphen}", "al{hyphen}", "{hyphen}El", " ", "Zarm", "Zurm", "h"]
  keys.map(key => pieces[Int(key) % pieces.size]).join("")
}

// Every spelling in a graph, found by following each path.
pub fn every_spelling(graph: Graph, from: Size? = 0) -> Set<Text> {
  node = from else return Set.of([""])
  var found = Set<Text>()
  for edge in graph.nodes[node].edges {
    for rest in every_spelling(graph, edge.to) { found.add(edge.step.english + rest) }
  }

  found
}

pub fn spellings_of(text: Str, house: Style) -> List<Text> {
  every_spelling(readings.graph_of(name(text), house)).keys().sorted()
}

const letters: List<Text> = "ز س ه ش ج ع و ي ا ى ة أ إ آ ء".words().map(word => copy word)

const marks: List<Text> = [
  "",
  "",
  "",
  "",
  "",
  " ",
  "\u{64e}",
  "\u{64f}",
  "\u{650}",
  "\u{652}",
  "\u{651}",
  "\u{670}",
  "\u{651}\u{650}",
]

pub const style_count = 10

// In most of these styles, different readings often run into the same English.
pub fn awkward_style(number: u8) -> Style {
  match Int(number) % style_count {
    0 => house_style()
    1 => style_with(`"a": "a", "i": "i", "u": "u"`, `"a": "a", "i": "aa", "u": "ia"`)
    2 => style_with(`"و": ["w"], "ي": ["y"]`, `"و": ["u", "w"], "ي": ["i"]`)
    3 => style_with(`"ز": ["z"], "س": ["s"]`, `"ز": ["", "a"], "س": ["s", "sh"]`)
    4 => style_with(`"ع": [""]`, `"ع": ["a"]`)
    5 => style_with(`"a": "a", "i": "i", "u": "u"`, `"a": "a", "i": "a", "u": "a"`)
    6 => style_with(`"english": "Bou "`, `"english": "Bou"`)
    7 => style_with(`"english": "al-"`, `"english": "Al", "is_optional": true`)
    8 => Style { ..style_with("hyphen", "nothing"), doubling: :off }
    else => scholarly_style()
  }
}

// It spells each vowel differently, and has the options that the sample style doesn't use.
fn scholarly_style() -> Style {
  json.decode_strict<Style>(
    style_json
      .replace(`"long_a": "a", "long_i": "i"`, `"long_a": "ā", "long_i": "ī"`)
      .replace(`"ع": [""]`, `"ع": ["'"]`)
      .replace(`"ة": [""]`, `"ة": ["", "h"]`)
      .replace(`"ش": ["sh"]`, `"ش": ["sh", "ch"]`)
      .replace(`"english": "al-"`, `"english": "al-", "assimilates": true`)
      .replace("single_letters", "all")
  )
}

const rules: List<Text> = ["ال", "بو", "كفر "]

// A key is a letter and its mark. The first may be a whole prefix or compound instead.
pub fn typed(keys: [(u8, u8)]) -> Text {
  var text = ""
  for at, (letter, mark) in keys {
    pieces = if at == 0 { letters + rules } else { letters }
    text.add(pieces[Int(letter) % pieces.size] + marks[Int(mark) % marks.size])
  }

  text
}

// The number of endings grows exponentially, so a test that tries them all needs a short name.
pub type FewKeys = List<(u8, u8)> where it.size <= 4

pub fn long_name(words: [FewKeys]) -> Name? {
  texts = words.map(keys => typed(keys)).filter(word => arabic.parse(word) is not none)
  arabic.parse(texts.join(" "))
}

// The invented samples, for other tests to use.
import json
import ./arabic { Name }
import ./style { Style }

pub const style_json: Str = embed "../samples/style.json"

pub fn house_style() -> Style { json.decode<Style>(style_json) }

// The sample style, with one piece of its JSON replaced.
pub fn style_with(old_text: Str, new_text: Str) -> Style {
  expect style_json.contains(old_text)
  json.decode_strict<Style>(style_json.replace(old_text, new_text))
}

pub fn name(text: Str) -> Name { arabic.parse(text) else panic("that isn't a name") }

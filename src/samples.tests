// The invented samples, for other tests to use.
import json
import ./arabic { Name }
import ./readings { Graph }
import ./style { Style }

pub const style_json: Str = embed "../samples/style.json"
pub const approved_json: Str = embed "../samples/approved.json"

pub fn house_style() -> Style { json.decode<Style>(style_json) }

// The sample style, with one piece of its JSON replaced.
pub fn style_with(old_text: Str, new_text: Str) -> Style {
  expect style_json.contains(old_text)
  json.decode_strict<Style>(style_json.replace(old_text, new_text))
}

pub fn name(text: Str) -> Name { arabic.parse(text) else panic("that isn't a name") }

// Every spelling in a graph, found by following each path.
pub fn every_spelling(graph: Graph, from: Size? = 0) -> Set<Text> {
  node = from else return Set.of([""])
  var found = Set<Text>()
  for edge in graph.nodes[node].edges {
    for rest in every_spelling(graph, edge.to) { found.add(edge.step.english + rest) }
  }

  found
}

pub fn spellings_of(text: Str, house: Style) -> List<Text> {
  every_spelling(readings.graph_of(name(text), house)).keys().sorted()
}

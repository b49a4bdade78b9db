import ./samples { house_style, name }

fn walked(graph: Graph, letters: Str) -> Walk {
  var walk = start(graph)
  for letter in letters.chars { walk = walk.past(letter, graph) }
  walk
}

test "a walk knows each way that a spelling can go on" {
  graph = readings.graph_of(name("زَرم"), house_style())
  expect walked(graph, "").turns() == [some('Z')]
  expect walked(graph, "Zar").turns() == ['a', 'i', 'u', 'm', 'r'].map(c => some(c))
  expect walked(graph, "Zarm").turns() == [none]
  expect walked(graph, "Zo").turns().is_empty()
}

test "a finished thread gives its steps, and which of them were open" {
  written = name("الزَرم")
  graph = readings.graph_of(written, house_style())
  taken = walked(graph, "al-Zarim").derivation(graph)
  expect taken.map(each => (each.step.arabic(written), each.step.english, each.was_open)) == [
    ("ال", "al-", false),
    ("ز", "Z", false),
    ("زَ", "a", false),
    ("ر", "r", false),
    ("رِ", "i", true),
    ("م", "m", false),
  ]
}

test "readings that spell the same don't pile up" {
  // ع isn't spelled, so each a here could belong to many of the letters.
  graph = readings.graph_of(name("ز" + "ع".repeat(99)), house_style())
  expect walked(graph, "Z" + "a".repeat(60)).threads.size < 1_000
}

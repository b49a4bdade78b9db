// Narrows a name's readings to one spelling, a question at a time.
//
// A question is asked at the first English letter on which the remaining readings disagree, and
// each way to go on from there belongs to one choice. So two choices can't end in the same
// spelling, whatever the style, and readings that are spelled alike are never told apart.
import ./readings { Doubt, Graph }
import ./steps { Step }
import ./walk { Decision, Taken, Turn, Walk }

// The spellings that start with `shared`, and go on in one of these ways.
pub data Span { shared: List<Char>, turns: List<Turn> }

pub spec fn Span.has(self, spelling: [Char]) -> Bool {
  spelling.starts_with(@shared) and @turns.has(spelling.get(@shared.size))
}

// `beginnings` are how its spellings start, each as far as its next question. `steps` are the
// readings of the doubt that it stands for.
pub data Choice { span: Span, beginnings: List<Text>, steps: List<Step> }

pub data Question { doubt: Doubt, choices: List<Choice> }
pub data Generated { letters: List<Char>, derivation: List<Taken> }
pub type Progress = asking(Question) | spelled(Generated)

// `chosen` is the span of the latest answer, which has to be from a question on this graph.
pub fn progress(graph: Graph, chosen: Span?) -> Progress {
  var rest = walk.start(graph), letters = List<Char>()
  var turns = rest.turns()
  if chosen is some(span) {
    for letter in span.shared { rest = rest.past(letter, graph) }
    letters = span.shared
    turns = span.turns
    rest = rest.taking(turns)
  }

  while turns is [some(letter)] {
    rest = rest.past(letter, graph)
    letters.push(letter)
    turns = rest.turns()
  }

  if turns is not [none] { return :asking(question_at(letters, turns, rest, graph)) }
  :spelled(Generated { letters, derivation: rest.threads[0].derivation(graph) })
}

// Several ambiguities can surface at one English letter: if س has no vowel, the next letter is
// already the j or g of a ج. Only the earliest is asked about, so turns that agree on it are one
// choice.
fn question_at(shared: [Char], turns: [Turn], rest: Walk, graph: Graph) -> Question {
  depth = first_disagreement(turns, rest)
  deciding = rest.threads.filter_map(thread => thread.decisions.get(depth))
  doubt = graph.nodes[deciding[0].node].doubt

  choices = grouped(turns, turn => histories(rest, turn, depth)).map(group => Choice {
    span: Span { shared, turns: group },
    beginnings: group.map(turn => beginning(shared, turn, rest, graph)),
    steps: steps_at(depth, rest.taking(group), graph),
  })

  Question { doubt: narrowed(doubt, choices.flat_map(choice => copy choice.steps)), choices }
}

// Once an answer has settled a letter's vowel, all that can be left is the role of the next letter.
fn narrowed(doubt: Doubt, steps: [Step]) -> Doubt {
  given =
    steps.map(step => if step.reading is :vowel(voicing) { some(voicing.vowel) } else { none })
  is_settled = given.all(vowel => vowel is not none and vowel == given[0])
  if doubt.topic is :mark and is_settled and steps.any(step => step.size == 2) {
    Doubt { topic: :role, at: doubt.at + 1 }
  } else {
    doubt
  }
}

// Returns the position of the first decision that tells any two of the turns apart.
fn first_disagreement(turns: [Turn], rest: Walk) -> Size {
  first = rest.threads[0].decisions
  var depth = 0

  // Skipping what every thread shares only saves time.
  while depth < first.size
      and rest.threads.all(thread => thread.decisions.get(depth) == first[depth]) {
    depth += 1
  }

  // No two threads have made the same decisions, so this ends.
  while turns[1..].all(turn => histories(rest, turn, depth) == histories(rest, turns[0], depth)) {
    if rest.threads.all(thread => thread.decisions.size <= depth) { panic("the turns are alike") }
    depth += 1
  }

  depth
}

// The decisions that lead to this turn, up to and including the one at `depth`.
fn histories(rest: Walk, turn: Turn, depth: Size) -> Set<List<Decision>> {
  var found = Set<List<Decision>>()
  for thread in rest.threads {
    if thread.turn() == turn { found.add(thread.decisions.first_items(depth + 1)) }
  }

  found
}

// Puts turns that have the same key together.
fn grouped<K: Equal + Owned>(turns: [Turn], key: fn(Turn) -> K) -> List<List<Turn>> {
  var groups = List<List<Turn>>(), left = copy turns
  while left.first() is some(first) {
    wanted = key(first)
    group = left.filter(turn => key(turn) == wanted)
    left.retain(turn => not group.has(turn))
    groups.push(group)
  }

  groups
}

fn steps_at(depth: Size, rest: Walk, graph: Graph) -> List<Step> {
  var steps = List<Step>()
  for thread in rest.threads {
    decision = thread.decisions.get(depth) else continue
    steps.push_unique(graph.nodes[decision.node].edges[decision.edge].step)
  }

  steps
}

// The spelling as far as this turn settles it. It ends with … unless that's all of it.
fn beginning(shared: [Char], turn: Turn, from: Walk, graph: Graph) -> Text {
  var text = Text.from_chars(shared), turns: List<Turn> = [turn], rest = from.taking([turn])
  while turns is [some(letter)] {
    rest = rest.past(letter, graph)
    text.push_char(letter)
    turns = rest.turns()
  }

  if turns is [none] { text } else { "{text}…" }
}

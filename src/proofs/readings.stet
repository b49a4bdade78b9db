// Why every path through a graph keeps the written vowels: each move does, and so each edge does.
part of readings

// Only a letter inside a word has a sound before it.
spec fn Place.is_in(self, letters: [Letter]) -> Bool {
  @before is :nothing or is_inside_word(@at, letters)
}

// A step from the letter at `from` passes no said vowel that it doesn't give.
spec fn skips_none(step: Step, from: Int, to: Int, letters: [Letter]) -> Bool {
  every at in from..to {
    if is_said(at, letters) { gives_vowel(step, at) }
  }
}

spec fn Move.keeps_vowels(
  self,
  from: Int,
  letters: [Letter],
  house: Style,
  offers: [Offer],
) -> Bool {
  (may_spell(@step, @step.english, letters, house) or is_offered(@step, offers))
    and skips_none(@step, from, @to?.at else letters.size, letters)
    and if @to is some(next) { next.is_in(letters) }
}

// `queue` has each node's place.
spec fn Edge.keeps_vowels(
  self,
  from: Int,
  queue: [(Place, Bool)],
  letters: [Letter],
  house: Style,
  offers: [Offer],
) -> Bool {
  is_faithful(@step, letters, house, offers) and match @to {
    some(node) => node < queue.size and skips_none(@step, from, queue[node].0.at, letters)
    none => skips_none(@step, from, letters.size, letters)
  }
}

// If each edge keeps the written vowels, so does a path, as far as it has come.
proof fn paths_keep_vowels(
  steps: [Step],
  to: Size?,
  graph: Graph,
  queue: [(Place, Bool)],
  letters: [Letter],
  house: Style,
  offers: [Offer],
) {
  require graph.nodes.size == queue.size and queue.size > 0 and queue[0].0.at == 0
  require every from, node in graph.nodes {
    every edge in node.edges {
      edge.keeps_vowels(queue[from].0.at, queue, letters, house, offers)
    }
  }

  require graph.leads(steps, to)
  claim every step in steps { is_faithful(step, letters, house, offers) }
  claim if to is some(node) { node < queue.size }
  claim every at in 0..(if to is some(node) { queue[node].0.at } else { letters.size }) {
    if is_said(at, letters) {
      any step in steps { gives_vowel(step, at) }
    }
  }

  last = steps.last() else return
  start = steps[..steps.size - 1]
  found = range_list(0, queue.size).first_where(from => {
    graph.leads(start, from)
      and any edge in graph.nodes[from].edges { edge.step == last and edge.to == to }
  })

  if found is some(from) {
    paths_keep_vowels(start, from, graph, queue, letters, house, offers)
  }
}

// Picking parts adds no path.
pub proof fn paths_are_within(steps: [Step], to: Size?, graph: Graph, whole: Graph) {
  require graph.is_within(whole) and graph.leads(steps, to)
  claim whole.leads(steps, to)

  last = steps.last() else return
  start = steps[..steps.size - 1]
  found = range_list(0, graph.nodes.size).first_where(from => {
    graph.leads(start, from)
      and any edge in graph.nodes[from].edges { edge.step == last and edge.to == to }
  })

  if found is some(from) { paths_are_within(start, from, graph, whole) }
}

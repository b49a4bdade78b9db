// Follows all of a name's readings at once, one English letter at a time. Readings that have
// spelled the same and reached the same node are merged, so the work grows with the graph and not
// with the number of readings.
import ./readings { Edge, Graph }
import ./steps { Step, english_of }

// What comes next in a spelling, which is none at its end.
pub type Turn = Char?

// The edge that a reading took from a node that has several.
pub data Decision { node: Size, edge: Size }

// A reading that's under way. `rest` is the English of its current edge that's still to be spelled.
pub data Thread {
  rest: List<Char>,
  to: Size?,
  decisions: List<Decision>,
  trail: ProofOnly<List<Stride>>,  // every edge that it has taken
}

pub spec data Stride { from: Decision, step: Step, was_open: Bool }

// It's on a path of the graph, which its decisions give, and has spelled just these letters.
spec fn Thread.has_spelled(self, spelled: [Char], graph: Graph) -> Bool {
  is_trail(@trail, @to, graph)
    and @decisions == decisions_of(@trail)
    and english_of(steps_of(@trail)) == spelled + @rest
}

spec fn is_trail(trail: [Stride], to: Size?, graph: Graph) -> Bool {
  last = trail.last() else return to == 0
  node = graph.nodes.get(last.from.node) else return false
  edge = node.edges.get(last.from.edge) else return false
  edge.step == last.step
    and edge.to == to
    and last.was_open == (node.edges.size > 1)
    and is_trail(trail[..trail.size - 1], last.from.node, graph)
}

spec fn steps_of(trail: [Stride]) -> List<Step> { trail.map(stride => stride.step) }

spec fn decisions_of(trail: [Stride]) -> List<Decision> {
  last = trail.last() else return []
  decisions_of(trail[..trail.size - 1]) + if last.was_open { [last.from] } else { [] }
}

pub fn Thread.turn(self) -> Turn { @rest.first() }

// The edge that it took from this node, if it had a choice there.
pub fn Thread.edge_at(self, node: Size?) -> Size? {
  wanted = try node
  @decisions.last_where(decision => decision.node == wanted)?.edge
}

// Readings that left the node `fork` by different edges are never merged.
pub data Walk { threads: List<Thread>, spelled: ProofOnly<List<Char>>, fork: Size? }

// Every thread has spelled the same, and is either at its next letter or at the end of the name.
pub spec fn Walk.is_on(self, graph: Graph) -> Bool {
  every thread in @threads {
    thread.has_spelled(@spelled, graph) and (thread.rest.size > 0 or thread.to is none)
  }
}

pub fn start(graph: Graph, fork: Size? = none) -> Walk {
  claim result.is_on(graph) and result.spelled == []

  first = Thread { rest: [], to: 0, decisions: [], trail: proof_only([]) }
  expanded([first], proof_only([]), fork, graph)
}

// Every way that the spelling can go on from here, once each.
pub fn Walk.turns(self) -> List<Turn> { Set.of(@threads.map(thread => thread.turn())).keys() }

pub fn Walk.taking(self, turns: [Turn]) -> Walk {
  Walk {
    threads: @threads.filter(thread => turns.has(thread.turn())),
    spelled: @spelled,
    fork: @fork,
  }
}

// A walk for each way that these readings went at the fork.
pub fn Walk.branches(self) -> List<Walk> {
  claim every branch in result {
    branch.spelled == @spelled and every thread in branch.threads { @threads.has(thread) }
  }

  @threads
    .group_by(thread => thread.edge_at(@fork))
    .map((_, threads) => Walk { threads, spelled: @spelled, fork: @fork })
}

// The readings that spell `letter` next, once they have.
pub fn Walk.past(take self, letter: Char, graph: Graph) -> Walk {
  proved require @is_on(graph)
  claim result.is_on(graph) and result.spelled == old @spelled + [letter]

  spec spelled = @spelled + [letter]
  var threads = take @threads
  threads.retain(thread => thread.turn() == letter)
  for edit thread in threads { _ = thread.rest.remove(0) }
  expanded(threads, proof_only(spelled), @fork, graph)
}

// Moves each thread on until it has a letter to spell or is at the end of the name.
fn expanded(
  take threads: List<Thread>,
  spelled: ProofOnly<List<Char>>,
  fork: Size?,
  graph: Graph,
) -> Walk {
  proved require every thread in threads { thread.has_spelled(spelled, graph) }
  claim result.is_on(graph) and result.spelled == spelled

  var waiting = threads.reversed(), ready = List<Thread>(), reached = Set<(Size, Size?)>()
  while waiting.pop() is some(thread) {
    invariant every it in waiting { it.has_spelled(spelled, graph) }
    invariant every it in ready {
      it.has_spelled(spelled, graph) and (it.rest.size > 0 or it.to is none)
    }

    if thread.rest.is_empty() and thread.to is some(node) {
      if not reached.add((node, thread.edge_at(fork))) { continue }
      for edge in reverse 0..graph.nodes[node].edges.size {
        waiting.push(thread.along(Decision { node, edge }, spelled, graph))
      }
    } else {
      ready.push(thread)
    }
  }

  Walk { threads: ready, spelled, fork }
}

// The thread that goes on by this edge, from the node that this one has reached.
fn Thread.along(self, from: Decision, spelled: ProofOnly<List<Char>>, graph: Graph) -> Thread {
  proved require @has_spelled(spelled, graph) and @rest.size == 0 and @to == from.node
  claim result.has_spelled(spelled, graph)

  edges = graph.nodes[from.node].edges
  Edge { step, to } = edges[from.edge]
  var decisions = copy @decisions
  if edges.size > 1 { decisions.push(from) }
  spec trail = @trail + [Stride { from, step, was_open: edges.size > 1 }]
  Thread { rest: step.english.char_list(), to, decisions, trail: proof_only(trail) }
}

// `was_open` is true if the writing allowed another step here.
pub data Taken { step: Step, was_open: Bool }

// The steps of the first thread, which has to have reached the end of the name.
pub fn Walk.derivation(self, graph: Graph) -> List<Taken> {
  proved require @is_on(graph) and every thread in @threads { thread.rest.size == 0 }
  claim graph.leads(result.map(it => it.step), none)
  claim english_of(result.map(it => it.step)) == @spelled

  thread = @threads[0]
  var taken = List<Taken>(), place: Size? = 0, decided = 0
  while place is some(node) {
    invariant is_trail(thread.trail[..taken.size], place, graph)
    invariant decided == decisions_of(thread.trail[..taken.size]).size
    invariant taken.map(it => it.step) == steps_of(thread.trail[..taken.size])

    proof trail_start(thread.trail, min(taken.size + 1, thread.trail.size), graph, none)
    edges = graph.nodes[node].edges
    was_open = edges.size > 1
    edge = edges[if was_open { thread.decisions[decided].edge } else { 0 }]
    decided += Int(was_open)
    taken.push(Taken { step: edge.step, was_open })
    place = edge.to
  }

  proof trail_start(thread.trail, taken.size, graph, none)
  proof trail_leads(thread.trail, none, graph)
  taken
}

// The start of a trail is one too, and its decisions are the first of the whole trail's.
proof fn trail_start(trail: [Stride], size: Int, graph: Graph, to: Size?) {
  require is_trail(trail, to, graph) and 0 <= size <= trail.size
  claim if size < trail.size { is_trail(trail[..size], trail[size].from.node, graph) }
  claim decisions_of(trail[..size]).is_prefix_of(decisions_of(trail))

  if size < trail.size {
    trail_start(trail[..trail.size - 1], size, graph, trail[trail.size - 1].from.node)
  }
}

proof fn trail_leads(trail: [Stride], to: Size?, graph: Graph) {
  require is_trail(trail, to, graph)
  claim graph.leads(steps_of(trail), to)

  if trail.last() is some(last) { trail_leads(trail[..trail.size - 1], last.from.node, graph) }
}

// Follows all of a name's readings at once, one English letter at a time. Readings that have
// spelled the same and reached the same node are merged, so the work grows with the graph and not
// with the number of readings.
import ./readings { Graph }
import ./steps { Step }

// What comes next in a spelling, which is none at its end.
pub type Turn = Char?

// The edge that a reading took from a node that has several.
pub data Decision { node: Size, edge: Size }

// A reading that's under way. `rest` is the English of its current edge that's still to be spelled.
pub data Thread { rest: List<Char>, to: Size?, decisions: List<Decision> }

pub fn Thread.turn(self) -> Turn { @rest.first() }

pub data Walk { threads: List<Thread> }

pub fn start(graph: Graph) -> Walk { expanded([Thread { rest: [], to: 0, decisions: [] }], graph) }

// Every way that the spelling can go on from here, once each.
pub fn Walk.turns(self) -> List<Turn> { Set.of(@threads.map(thread => thread.turn())).keys() }

pub fn Walk.taking(self, turns: [Turn]) -> Walk {
  Walk { threads: @threads.filter(thread => turns.has(thread.turn())) }
}

// The readings that spell `letter` next, once they have.
pub fn Walk.past(take self, letter: Char, graph: Graph) -> Walk {
  var threads = take @threads
  threads.retain(thread => thread.turn() == letter)
  for edit thread in threads { _ = thread.rest.remove(0) }
  expanded(threads, graph)
}

// Moves each thread on until it has a letter to spell or is at the end of the name.
fn expanded(take threads: List<Thread>, graph: Graph) -> Walk {
  var waiting = threads.reversed(), ready = List<Thread>(), reached = Set<Size>()
  while waiting.pop() is some(thread) {
    if thread.rest.is_empty() and thread.to is some(node) {
      if not reached.add(node) { continue }
      edges = graph.nodes[node].edges
      for number, edge in reverse edges {
        var decisions = copy thread.decisions
        if edges.size > 1 { decisions.push(Decision { node, edge: number }) }
        waiting.push(Thread { rest: edge.step.english.char_list(), to: edge.to, decisions })
      }
    } else {
      ready.push(thread)
    }
  }

  Walk { threads: ready }
}

// `was_open` is true if the writing allowed another step here.
pub data Taken { step: Step, was_open: Bool }

// The steps of a thread that has reached the end of the name.
pub fn Thread.derivation(self, graph: Graph) -> List<Taken> {
  var taken = List<Taken>(), place: Size? = 0, decided = 0
  while place is some(node) {
    edges = graph.nodes[node].edges
    was_open = edges.size > 1
    edge = edges[if was_open { @decisions[decided].edge } else { 0 }]
    decided += Int(was_open)
    taken.push(Taken { step: edge.step, was_open })
    place = edge.to
  }

  taken
}

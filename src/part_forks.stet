// A fork at a word that has several approved spellings. It has one span for each, however many
// letters they share.
import ./forks { Fork }
import ./readings { Graph }
import ./spans { Span, run_on, walk_past }
import ./steps { Step }
import ./walk { Walk }

// A span for each way to leave this node, if it has several parts. Returns none if two of those
// might end in the same spelling, or if some reading goes round the node.
pub fn fork_at(node: Size, span: Span, graph: Graph) -> Fork? {
  claim if result is some(fork) { fork.divides(span) }

  if graph.nodes[node].edges.count(edge => edge.step.reading is :part) < 2 { return none }
  branches = try branches_at(node, span, graph)
  if branches.size < 2 { return none }

  var answers = List<Span>()
  for done, branch in branches {
    invariant answers.size == done
    invariant every at, answer in answers { branches[at].is_offered_as(answer, branches) }

    answers.push(try branch.span_among(branches, graph))
  }

  Fork { node, answers, by: :parts(branches.map(branch => branch.step)) }
}

// One way to leave the node: its step, and its readings as far as they agree.
data Branch { step: Step, span: Span, rest: Walk }

spec fn Branch.is_in(self, span: Span, graph: Graph) -> Bool {
  @span.is_within(span) and @rest.is_on(graph) and @rest.spelled == @span.shared
}

fn branches_at(node: Size, span: Span, graph: Graph) -> List<Branch>? {
  claim if result is some(found) {
    every i, branch in found {
      branch.is_in(span, graph) and every j in 0..i { found[j].span.shared != branch.span.shared }
    }
  }

  var branches = List<Branch>()
  for taken in walk_past(span.shared, graph, node).taking(span.turns).branches() {
    step = graph.nodes[node].edges[try taken.threads[0].edge_at(node)].step
    branch = branch_of(step, taken, span, graph)
    if branches.any(other => other.span.shared == branch.span.shared) { return none }
    branches.push(branch)
  }

  branches
}

fn branch_of(step: Step, taken: Walk, span: Span, graph: Graph) -> Branch {
  proved require taken.is_on(graph) and taken.spelled == span.shared
  claim result.is_in(span, graph)

  var rest = copy taken
  turns = taken.turns().filter(turn => span.turns.has(turn))
  own = run_on(Span { ..span, turns }, edit rest, graph)
  Branch { step, span: own, rest }
}

spec fn Branch.is_offered_as(self, span: Span, branches: [Branch]) -> Bool {
  span.shared == @span.shared
    and span.turns == @span.turns
    and (every start in @span.except { span.except.has(start) })
    and every other in branches {
      if @span.surrounds(other.span) { span.except.has(other.span.shared) }
    }
}

// Abu and then a word with an A starts as Abu Al does, so its choice leaves that one's spellings
// out. Returns none if it would lose one of its own that way.
fn Branch.span_among(self, branches: [Branch], graph: Graph) -> Span? {
  proved require @rest.is_on(graph)
  claim if result is some(offered) { @is_offered_as(offered, branches) }

  var span = Span { ..@span, picks: @span.picks + [@step.offer()] }
  for other in branches {
    if not @span.surrounds(other.span) { continue }
    var rest = copy @rest
    for letter in other.span.shared[@span.shared.size..] { rest = rest.past(letter, graph) }
    if not rest.threads.is_empty() { return none }
    span.except.push(other.span.shared)
  }

  span
}

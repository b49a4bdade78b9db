// Works out a lookup's earlier answers from its latest one, so that it can be taken back.
import ./forks
import ./readings { Graph }
import ./spans { Span, run_on, walk_past }
import ./walk { Walk }

// The span of the answer before `latest`, or none if that was the first. No other answers lead
// there, so a lookup needn't save them.
pub fn retrace(graph: Graph, latest: Span) -> Span? {
  var chosen: Span? = none, left = copy graph, rest = walk.start(graph)
  loop {
    invariant rest.is_on(left) and rest.spelled == (chosen?.shared else [])

    span = run_on(copy chosen else Span { shared: [], turns: rest.turns() }, edit rest, left)
    next = answer_toward(latest, span, rest, left)
    if next == latest { return chosen }

    // Picking a part drops its rivals from the graph, and spells on.
    if next.picks != span.picks or next.shared != span.shared {
      left = graph.keeping(next.picks)
      rest = walk_past(next.shared, left)
    }

    chosen = next
  }
}

// An answer that was given where this span's readings disagree, on the way to `latest`.
fn answer_toward(latest: Span, span: Span, rest: Walk, graph: Graph) -> Span {
  may_pick = latest.picks.get(span.picks.size) is some(pick) and rest.threads.any(thread => {
    thread.decisions.any(decision => graph.nodes[decision.node].doubt.at == pick.at)
  })

  // However many answers an earlier letter took, the last of them left just that letter. Working
  // out their questions would take seconds for a long name.
  if not may_pick and latest.shared.get(span.shared.size) is some(letter) {
    return Span { ..span, turns: [letter] }
  }

  offered = forks.fork_of(span, rest, graph).answers
  offered.first_where(it => it.narrows_to(latest)) else panic("no choice leads to this answer")
}

// The answers that can be given where a span's readings disagree. Asking a question and retracing
// an answer both start here.
//
// A fork is at the first English letter on which the remaining readings disagree, and each way to
// go on from there belongs to one answer. So two answers can't end in the same spelling, whatever
// the style, and readings that are spelled alike are never told apart.
//
// A word's approved spellings are the exception, and are all offered at once.
import ./part_forks
import ./readings { Graph }
import ./spans { Span, are_disjoint }
import ./steps { Step }
import ./walk { Decision, Turn, Walk }

// `node` has the earliest doubt that tells the answers apart.
pub data Fork { node: Size, answers: List<Span>, by: Division }

// `parts` has each answer's step.
pub type Division = letter | parts(List<Step>)

// Each answer narrows the span, and no two have a spelling in common.
pub spec fn Fork.divides(self, span: Span) -> Bool {
  every i, answer in @answers {
    answer.is_within(span) and every j in 0..i { answer.is_apart_from(@answers[j]) }
  }
}

// `rest` has the span's readings, which have to disagree on their next letter.
pub fn fork_of(span: Span, rest: Walk, graph: Graph) -> Fork {
  claim result.divides(span)

  (node, groups) = split(span.turns, rest)
  if part_forks.fork_at(node, span, graph) is some(fork) { return fork }
  Fork { node, answers: groups.map(group => Span { ..span, turns: group }), by: :letter }
}

// Several ambiguities can surface at one English letter: if س has no vowel, the next letter is
// already the j or g of a ج. This returns the node of the earliest, and the turns that agree on it
// as one choice. A reporter answers by number and takes answers back, perhaps after an upgrade, so
// regrouping the turns would change what their answers mean.
fn split(turns: [Turn], rest: Walk) -> (Size, List<List<Turn>>) {
  depth = first_disagreement(turns, rest)
  deciding = rest.threads.filter_map(thread => thread.decisions.get(depth))
  (deciding[0].node, grouped(turns, turn => histories(rest, turn, depth)))
}

// Returns the position of the first decision that tells any two of the turns apart.
fn first_disagreement(turns: [Turn], rest: Walk) -> Size {
  first = rest.threads[0].decisions
  var depth = 0

  // Skipping what every thread shares only saves time.
  while depth < first.size
      and rest.threads.all(thread => thread.decisions.get(depth) == first[depth]) {
    depth += 1
  }

  // No two threads have made the same decisions, so this ends.
  while turns[1..].all(turn => histories(rest, turn, depth) == histories(rest, turns[0], depth)) {
    if rest.threads.all(thread => thread.decisions.size <= depth) { panic("the turns are alike") }
    depth += 1
  }

  depth
}

// The decisions that lead to this turn, up to and including the one at `depth`.
fn histories(rest: Walk, turn: Turn, depth: Size) -> Set<List<Decision>> {
  var found = Set<List<Decision>>()
  for thread in rest.threads {
    if thread.turn() == turn { found.add(thread.decisions.first_items(depth + 1)) }
  }

  found
}

// Puts turns that have the same key together.
fn grouped<K: Equal + Owned>(turns: [Turn], key: fn(Turn) -> K) -> List<List<Turn>> {
  claim every i in 0..result.size {
    every j in 0..i { are_disjoint(result[i], result[j]) }
  }

  claim every group in result {
    every turn in group { turns.has(turn) }
  }

  var groups = List<List<Turn>>(), left = copy turns
  while left.first() is some(first) {
    invariant every group in groups { are_disjoint(left, group) }
    invariant every group in groups {
      every turn in group { turns.has(turn) }
    }

    invariant every turn in left { turns.has(turn) }

    wanted = key(first)
    group = left.filter(turn => key(turn) == wanted)
    left.retain(turn => not group.has(turn))
    groups.push(group)
  }

  groups
}

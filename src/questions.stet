// Narrows a name's readings to one spelling, a question at a time.
//
// A question is asked at the first English letter on which the remaining readings disagree, and
// each way to go on from there belongs to one choice. So two choices can't end in the same
// spelling, whatever the style, and readings that are spelled alike are never told apart.
//
// A word's approved spellings are the exception, and are all offered at once.
import ./clues { Way }
import ./readings { Doubt, Graph }
import ./spans { Span, are_disjoint, run_on, walk_past }
import ./steps { Step, english_of }
import ./walk { Decision, Taken, Turn, Walk }

pub spec fn are_apart(choices: [Choice]) -> Bool {
  every i in 0..choices.size {
    every j in 0..i { choices[i].span.is_apart_from(choices[j].span) }
  }
}

// No spelling at all belongs to two choices of one question.
pub proof fn choices_differ(question: Question, i: Size, j: Size, spelling: [Char]) {
  require i < question.choices.size and j < question.choices.size and i != j
  claim not (question.choices[i].span.has(spelling) and question.choices[j].span.has(spelling))
}

// `beginnings` are how its spellings start, each as far as its next question.
pub data Choice { span: Span, beginnings: List<Text> }

// What tells the choices apart. It's the question's own doubt if that's enough, and the next
// English letter only if there's no short way to say it in marks. `parts` has each choice's step.
pub type Form = one_doubt(List<Way>) | clues(List<Way>) | next_letter | parts(List<Step>)

// `doubt` is the first that it asks about.
pub type Question {
  pub readonly doubt: Doubt,
  pub readonly form: Form,
  pub readonly choices: List<Choice>,
}
  claim are_apart(@choices)

pub spec fn Question.asks_about(self, doubt: Doubt) -> Bool {
  doubt == @doubt
    or @form is :clues(ways) and any way in ways {
      any clue in way.clues { clue.doubt == doubt }
    }
}

pub data Generated { letters: List<Char>, derivation: List<Taken> }

pub spec fn Generated.steps(self) -> List<Step> { @derivation.map(taken => taken.step) }

// Its derivation is one whole reading in the graph, and spells just its letters.
pub spec fn Generated.is_from(self, graph: Graph) -> Bool {
  graph.leads(@steps(), none) and english_of(@steps()) == @letters
}

pub type Progress = asking(Question) | spelled(Generated)

// `chosen` is the span of the latest answer, which has to be from a question on this graph.
pub fn progress(graph: Graph, chosen: Span?) -> Progress {
  claim if result is :asking(question) {
    every doubt: Doubt {
      if question.asks_about(doubt) { graph.may_ask(doubt) }
    }
  }

  // The final spelling is one that the latest answer allows, and a further answer only narrows it.
  claim if chosen is some(span) and result is :spelled(generated) { span.has(generated.letters) }
  claim if chosen is some(span) and result is :asking(question) {
    every choice in question.choices { choice.span.is_within(span) }
  }

  claim if result is :spelled(generated) { generated.is_from(graph) }

  left = graph.keeping(chosen?.picks else [])
  var rest = walk_past(chosen?.shared else [], left)
  span = run_on(chosen else Span { shared: [], turns: rest.turns() }, edit rest, left)
  if span.turns is not [none] { return :asking(question_at(span, rest, left)) }
  if span.excepts(span.shared) { panic("a picked part has led to another choice's spelling") }
  generated = Generated { letters: span.shared, derivation: rest.derivation(left) }
  proof readings.paths_are_within(generated.steps(), none, left, graph)
  :spelled(generated)
}

// The span of the answer before `latest`, or none if that was the first. No other answers lead
// there, so a lookup needn't save them.
pub fn retrace(graph: Graph, latest: Span) -> Span? {
  var chosen: Span? = none, left = copy graph, rest = walk.start(graph)
  loop {
    invariant rest.is_on(left) and rest.spelled == (chosen?.shared else [])

    span = run_on(copy chosen else Span { shared: [], turns: rest.turns() }, edit rest, left)
    next = answer_toward(latest, span, rest, left)
    if next == latest { return chosen }

    // Picking a part drops its rivals from the graph, and spells on.
    if next.picks != span.picks or next.shared != span.shared {
      left = graph.keeping(next.picks)
      rest = walk_past(next.shared, left)
    }

    chosen = next
  }
}

// An answer that was given where this span's readings disagree, on the way to `latest`.
fn answer_toward(latest: Span, span: Span, rest: Walk, graph: Graph) -> Span {
  may_pick = latest.picks.get(span.picks.size) is some(pick) and rest.threads.any(thread => {
    thread.decisions.any(decision => graph.nodes[decision.node].doubt.at == pick.at)
  })

  // However many answers an earlier letter took, the last of them left just that letter. Working
  // out their questions would take seconds for a long name.
  if not may_pick and latest.shared.get(span.shared.size) is some(letter) {
    return Span { ..span, turns: [letter] }
  }

  (fork, groups) = split(span.turns, rest)
  offered = match part_question(span, fork, graph) {
    some(question) => question.choices.map(choice => copy choice.span)
    none => groups.map(group => Span { ..span, turns: group })
  }

  offered.first_where(it => it.narrows_to(latest)) else panic("no choice leads to this answer")
}

// Several ambiguities can surface at one English letter: if س has no vowel, the next letter is
// already the j or g of a ج. This returns the node of the earliest, and the turns that agree on it
// as one choice. A reporter answers by number and takes answers back, perhaps after an upgrade, so
// regrouping the turns would change what their answers mean.
fn split(turns: [Turn], rest: Walk) -> (Size, List<List<Turn>>) {
  depth = first_disagreement(turns, rest)
  deciding = rest.threads.filter_map(thread => thread.decisions.get(depth))
  (deciding[0].node, grouped(turns, turn => histories(rest, turn, depth)))
}

fn question_at(span: Span, rest: Walk, graph: Graph) -> Question {
  proved require rest.is_on(graph) and rest.spelled == span.shared
  claim every asked: Doubt {
    if result.asks_about(asked) { graph.may_ask(asked) }
  }

  claim every choice in result.choices { choice.span.is_within(span) }

  Span { shared, turns, .. } = span
  (fork, groups) = split(turns, rest)
  if part_question(span, fork, graph) is some(question) { return question }
  doubt = graph.nodes[fork].doubt

  choices = groups.map(group => Choice {
    span: Span { ..span, turns: group },
    beginnings: group.map(turn => beginning(shared, turn, rest, graph)),
  })

  left = clues.remaining(graph, shared, groups)
  if left.ways_by(doubt, graph) is some(ways) {
    steps = ways.flat_map(way => copy way.clues[0].steps)
    return Question { doubt: narrowed(doubt, steps), form: :one_doubt(ways), choices }
  }

  ways = left.nearest_ways(graph) else return Question { doubt, form: :next_letter, choices }
  Question { doubt: ways[0].clues[0].doubt, form: :clues(ways), choices }
}

// One way to leave a fork: its step, and its readings as far as they agree.
data Branch { step: Step, span: Span, rest: Walk }

spec fn Branch.is_in(self, span: Span, graph: Graph) -> Bool {
  @span.is_within(span) and @rest.is_on(graph) and @rest.spelled == @span.shared
}

// A choice for each way to leave this node, if it has several parts. Returns none if two of those
// might end in the same spelling, or if some reading goes round the node.
fn part_question(span: Span, fork: Size, graph: Graph) -> Question? {
  claim if result is some(question) {
    graph.may_ask(question.doubt)
      and question.form is :parts(_)
      and every choice in question.choices { choice.span.is_within(span) }
  }

  node = graph.nodes[fork]
  if node.edges.count(edge => edge.step.reading is :part) < 2 { return none }
  branches = try branches_at(fork, span, graph)
  if branches.size < 2 { return none }

  var choices = List<Choice>()
  for done, branch in branches {
    invariant choices.size == done
    invariant every at, choice in choices { branches[at].is_offered_as(choice.span, branches) }

    choices.push(try branch.choice_among(branches, graph))
  }

  Question { doubt: node.doubt, form: :parts(branches.map(branch => branch.step)), choices }
}

fn branches_at(fork: Size, span: Span, graph: Graph) -> List<Branch>? {
  claim if result is some(found) {
    every i, branch in found {
      branch.is_in(span, graph) and every j in 0..i { found[j].span.shared != branch.span.shared }
    }
  }

  var branches = List<Branch>()
  for taken in walk_past(span.shared, graph, fork).taking(span.turns).branches() {
    step = graph.nodes[fork].edges[try taken.threads[0].edge_at(fork)].step
    branch = branch_of(step, taken, span, graph)
    if branches.any(other => other.span.shared == branch.span.shared) { return none }
    branches.push(branch)
  }

  branches
}

fn branch_of(step: Step, taken: Walk, span: Span, graph: Graph) -> Branch {
  proved require taken.is_on(graph) and taken.spelled == span.shared
  claim result.is_in(span, graph)

  var rest = copy taken
  turns = taken.turns().filter(turn => span.turns.has(turn))
  own = run_on(Span { ..span, turns }, edit rest, graph)
  Branch { step, span: own, rest }
}

spec fn Branch.is_offered_as(self, span: Span, branches: [Branch]) -> Bool {
  span.shared == @span.shared
    and span.turns == @span.turns
    and (every start in @span.except { span.except.has(start) })
    and every other in branches {
      if @span.surrounds(other.span) { span.except.has(other.span.shared) }
    }
}

// Abu and then a word with an A starts as Abu Al does, so its choice leaves that one's spellings
// out. Returns none if it would lose one of its own that way.
fn Branch.choice_among(self, branches: [Branch], graph: Graph) -> Choice? {
  proved require @rest.is_on(graph)
  claim if result is some(choice) { @is_offered_as(choice.span, branches) }

  var span = Span { ..@span, picks: @span.picks + [@step.offer()] }
  for other in branches {
    if not @span.surrounds(other.span) { continue }
    var rest = copy @rest
    for letter in other.span.shared[@span.shared.size..] { rest = rest.past(letter, graph) }
    if not rest.threads.is_empty() { return none }
    span.except.push(other.span.shared)
  }

  Choice { span, beginnings: [@span.shown()] }
}

// Once an answer has settled a letter's vowel, all that can be left is the role of the next letter.
fn narrowed(doubt: Doubt, steps: [Step]) -> Doubt {
  given =
    steps.map(step => if step.reading is :vowel(voicing) { some(voicing.vowel) } else { none })
  is_settled = given.all(vowel => vowel is not none and vowel == given[0])
  if doubt.topic is :mark and is_settled and steps.any(step => step.size == 2) {
    Doubt { topic: :role, at: doubt.at + 1 }
  } else {
    doubt
  }
}

// Returns the position of the first decision that tells any two of the turns apart.
fn first_disagreement(turns: [Turn], rest: Walk) -> Size {
  first = rest.threads[0].decisions
  var depth = 0

  // Skipping what every thread shares only saves time.
  while depth < first.size
      and rest.threads.all(thread => thread.decisions.get(depth) == first[depth]) {
    depth += 1
  }

  // No two threads have made the same decisions, so this ends.
  while turns[1..].all(turn => histories(rest, turn, depth) == histories(rest, turns[0], depth)) {
    if rest.threads.all(thread => thread.decisions.size <= depth) { panic("the turns are alike") }
    depth += 1
  }

  depth
}

// The decisions that lead to this turn, up to and including the one at `depth`.
fn histories(rest: Walk, turn: Turn, depth: Size) -> Set<List<Decision>> {
  var found = Set<List<Decision>>()
  for thread in rest.threads {
    if thread.turn() == turn { found.add(thread.decisions.first_items(depth + 1)) }
  }

  found
}

// Puts turns that have the same key together.
fn grouped<K: Equal + Owned>(turns: [Turn], key: fn(Turn) -> K) -> List<List<Turn>> {
  claim every i in 0..result.size {
    every j in 0..i { are_disjoint(result[i], result[j]) }
  }

  claim every group in result {
    every turn in group { turns.has(turn) }
  }

  var groups = List<List<Turn>>(), left = copy turns
  while left.first() is some(first) {
    invariant every group in groups { are_disjoint(left, group) }
    invariant every group in groups {
      every turn in group { turns.has(turn) }
    }

    invariant every turn in left { turns.has(turn) }

    wanted = key(first)
    group = left.filter(turn => key(turn) == wanted)
    left.retain(turn => not group.has(turn))
    groups.push(group)
  }

  groups
}

// The spelling as far as this turn settles it.
fn beginning(shared: [Char], turn: Turn, from: Walk, graph: Graph) -> Text {
  proved require from.is_on(graph) and from.spelled == shared

  var rest = copy from
  run_on(Span { shared, turns: [turn] }, edit rest, graph).shown()
}

// Narrows a name's readings to one spelling, a question at a time.
import ./clues { Way }
import ./forks
import ./readings { Doubt, Graph }
import ./spans { Span, run_on, walk_past }
import ./steps { Step, english_of }
import ./walk { Taken, Turn, Walk }

pub spec fn are_apart(choices: [Choice]) -> Bool {
  every i in 0..choices.size {
    every j in 0..i { choices[i].span.is_apart_from(choices[j].span) }
  }
}

// No spelling at all belongs to two choices of one question.
pub proof fn choices_differ(question: Question, i: Size, j: Size, spelling: [Char]) {
  require i < question.choices.size and j < question.choices.size and i != j
  claim not (question.choices[i].span.has(spelling) and question.choices[j].span.has(spelling))
}

// `beginnings` are how its spellings start, each as far as its next question.
pub data Choice { span: Span, beginnings: List<Text> }

// What tells the choices apart. It's the question's own doubt if that's enough, and the next
// English letter only if there's no short way to say it in marks. `parts` has each choice's step.
pub type Form = one_doubt(List<Way>) | clues(List<Way>) | next_letter | parts(List<Step>)

// `doubt` is the first that it asks about.
pub type Question {
  pub readonly doubt: Doubt,
  pub readonly form: Form,
  pub readonly choices: List<Choice>,
}
  claim are_apart(@choices)

pub spec fn Question.asks_about(self, doubt: Doubt) -> Bool {
  doubt == @doubt
    or @form is :clues(ways) and any way in ways {
      any clue in way.clues { clue.doubt == doubt }
    }
}

pub data Generated { letters: List<Char>, derivation: List<Taken> }

pub spec fn Generated.steps(self) -> List<Step> { @derivation.map(taken => taken.step) }

// Its derivation is one whole reading in the graph, and spells just its letters.
pub spec fn Generated.is_from(self, graph: Graph) -> Bool {
  graph.leads(@steps(), none) and english_of(@steps()) == @letters
}

pub type Progress = asking(Question) | spelled(Generated)

// `chosen` is the span of the latest answer, which has to be from a question on this graph.
pub fn progress(graph: Graph, chosen: Span?) -> Progress {
  claim if result is :asking(question) {
    every doubt: Doubt {
      if question.asks_about(doubt) { graph.may_ask(doubt) }
    }
  }

  // The final spelling is one that the latest answer allows, and a further answer only narrows it.
  claim if chosen is some(span) and result is :spelled(generated) { span.has(generated.letters) }
  claim if chosen is some(span) and result is :asking(question) {
    every choice in question.choices { choice.span.is_within(span) }
  }

  claim if result is :spelled(generated) { generated.is_from(graph) }

  left = graph.keeping(chosen?.picks else [])
  var rest = walk_past(chosen?.shared else [], left)
  span = run_on(chosen else Span { shared: [], turns: rest.turns() }, edit rest, left)
  if span.turns is not [none] { return :asking(question_at(span, rest, left)) }
  if span.excepts(span.shared) { panic("a picked part has led to another choice's spelling") }
  generated = Generated { letters: span.shared, derivation: rest.derivation(left) }
  proof readings.paths_are_within(generated.steps(), none, left, graph)
  :spelled(generated)
}

fn question_at(span: Span, rest: Walk, graph: Graph) -> Question {
  proved require rest.is_on(graph) and rest.spelled == span.shared
  claim every asked: Doubt {
    if result.asks_about(asked) { graph.may_ask(asked) }
  }

  claim every choice in result.choices { choice.span.is_within(span) }

  fork = forks.fork_of(span, rest, graph)
  doubt = graph.nodes[fork.node].doubt
  match fork.by {
    :parts(steps) => {
      choices = fork.answers.map(answer => Choice { span: answer, beginnings: [answer.shown()] })
      Question { doubt, form: :parts(steps), choices }
    }
    :letter => {
      choices = fork.answers.map(answer => Choice {
        span: answer,
        beginnings: answer.turns.map(turn => beginning(span.shared, turn, rest, graph)),
      })

      letter_question(doubt, choices, span.shared, graph)
    }
  }
}

// Finds the plainest form for choices that differ in the English letter after `shared`.
fn letter_question(
  doubt: Doubt,
  take choices: List<Choice>,
  shared: [Char],
  graph: Graph,
) -> Question {
  proved require are_apart(choices) and graph.may_ask(doubt)
  claim result.choices == old choices
  claim every asked: Doubt {
    if result.asks_about(asked) { graph.may_ask(asked) }
  }

  left = clues.remaining(graph, shared, choices.map(choice => copy choice.span.turns))
  if left.ways_by(doubt, graph) is some(ways) {
    steps = ways.flat_map(way => copy way.clues[0].steps)
    return Question { doubt: narrowed(doubt, steps), form: :one_doubt(ways), choices }
  }

  ways = left.nearest_ways(graph) else return Question { doubt, form: :next_letter, choices }
  Question { doubt: ways[0].clues[0].doubt, form: :clues(ways), choices }
}

// Once an answer has settled a letter's vowel, all that can be left is the role of the next letter.
fn narrowed(doubt: Doubt, steps: [Step]) -> Doubt {
  given =
    steps.map(step => if step.reading is :vowel(voicing) { some(voicing.vowel) } else { none })
  is_settled = given.all(vowel => vowel is not none and vowel == given[0])
  if doubt.topic is :mark and is_settled and steps.any(step => step.size == 2) {
    Doubt { topic: :role, at: doubt.at + 1 }
  } else {
    doubt
  }
}

// The spelling as far as this turn settles it.
fn beginning(shared: [Char], turn: Turn, from: Walk, graph: Graph) -> Text {
  proved require from.is_on(graph) and from.spelled == shared

  var rest = copy from
  run_on(Span { shared, turns: [turn] }, edit rest, graph).shown()
}

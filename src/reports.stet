// What a reporter is told about a lookup.
import json { Json }
import ./approved { Entry }
import ./approved_parts
import ./arabic { Name }
import ./duplicates
import ./flags { NearDuplicate }
import ./outcomes { Outcome }
import ./parts { Sources }
import ./questions { Question }
import ./readings { Doubt, Topic }
import ./spans { Span }
import ./state { Lookup, State }
import ./steps { Step, english_of }
import ./subject { Subject }
import ./walk { Taken }
import ./wording
import ./written_vowels

// GET /approved has the rest.
const max_precedents = 50

pub type Status = approved | needs_subject | question | generated

pub data Report {
  id: Text,
  name: Name,
  subject: Subject?,
  status: Status,
  spelling: Text? = none,
  question: ShownQuestion? = none,
  derivation: List<ShownStep>? = none,
  near_duplicates: List<NearDuplicate>? = none,  // only approved ones, since lookups are private
  approval: Entry? = none,
  style_version: Int? = none,
  precedents: List<Entry>,
}

pub Report is Json

// `position` counts the name's letters from 1, without its spaces.
pub data ShownQuestion {
  number: Int,
  text: Text,
  topic: Topic,
  letter: Text,
  position: Int,
  choices: List<ShownChoice>,
}

pub data ShownChoice { number: Int, reading: Text, leads_to: List<Text> }

// Why a step was taken: an approval, a mark in the name, an answer, or because nothing else fits.
pub type Basis = approved | written | chosen | rule

// Only a part's step has a `subject`, which is its entry's.
pub data ShownStep {
  arabic: Text,
  reading: Text,
  english: Text,
  basis: Basis,
  subject: Subject? = none,
}

// If its spelling is generated, it's one of these.
pub spec fn Report.is_within(self, span: Span) -> Bool {
  if @status is :generated {
    @spelling is some(spelling) and span.has(spelling.chars.remaining())
  }
}

// Its derivation shows these steps, and its spelling is what they spell.
spec fn Report.shows(self, steps: [Step]) -> Bool {
  @spelling is some(spelling)
    and spelling.chars.remaining() == english_of(steps)
    and @derivation is some(shown)
    and shown.size == steps.size
    and every at, step in steps { shown[at].english == step.english }
}

pub fn report_on(id: Str, lookup: Lookup, outcome: Outcome, state: State) -> Report {
  proved require outcomes.respects_approval(outcome, lookup, state)
  proved require outcomes.respects_lookup(outcome, lookup, state)
  proved require if outcome is :generated(_) { lookup.receipt is not none }
  claim if outcomes.approval_for(lookup, state) is some(approval) {
    result.status is :approved and result.spelling == approval.spelling and result.question is none
  }

  claim (result.status is :generated) == (outcome is :generated(_))
  claim if lookup.chosen is some(span) { result.is_within(span) }
  claim if outcome is :generated(generated) {
    result.shows(generated.steps())
      and state.styles.row(lookup.style_version) is some(house)
      and written_vowels.are_kept(generated.steps(), lookup.name.letters, house, lookup.offers)
      and outcomes.has_approved_offers(lookup, state)
  }

  // A choice is shown under the number by which `answered` takes it.
  claim if outcome is :asking(question) {
    result.question is some(shown)
      and shown.number == lookup.answered + 1
      and is_numbered(shown, question)
  }

  proof if outcome is :generated(generated) { steps.chars_read_back(generated.letters) }
  name = lookup.name
  precedents = state.approved
    .all_with_key(it => it.name, name.key())
    .limit(max_precedents)
    .map(row => approved.entry_for(row.value()))

  sources = approved_parts.usable(lookup, state)
  base = Report { id, name, subject: lookup.subject, status: :needs_subject, precedents }
  match outcome {
    :needs_subject => base
    :approved(approval) => Report {
      ..base,
      status: :approved,
      spelling: approval.spelling,
      derivation: [approved_step(name, approval.spelling)],
      approval: approved.entry_for(approval),
    }
    :asking(question) => Report {
      ..base,
      status: :question,
      question: shown_question(question, lookup.answered + 1, name, sources),
      style_version: lookup.style_version,
    }
    :generated(generated) => Report {
      ..base,
      status: :generated,
      spelling: Text.from_chars(generated.letters),
      derivation: generated.derivation.map(taken => shown_step(taken, name, sources)),
      near_duplicates: duplicates.entries_near(outcomes.usage_of(lookup, generated), state)
        .map(flags.near_duplicate),
      style_version: lookup.style_version,
    }
  }
}

spec fn is_numbered(shown: ShownQuestion, question: Question) -> Bool {
  shown.choices.size == question.choices.size and every at, choice in shown.choices {
    choice.number == at + 1 and choice.leads_to == question.choices[at].beginnings
  }
}

fn shown_question(question: Question, number: Int, name: Name, sources: Sources) -> ShownQuestion {
  claim result.number == number and is_numbered(result, question)

  var choices = List<ShownChoice>()
  for index, choice in question.choices {
    reading = wording.of_choice(question, index, name, sources)
    choices.push(ShownChoice { number: index + 1, reading, leads_to: choice.beginnings })
  }

  Doubt { topic, at } = question.doubt
  text = wording.of_question(question, name)
  ShownQuestion {
    number,
    text,
    topic,
    letter: "{name.letters[at].base}",
    position: at + 1,
    choices,
  }
}

fn approved_step(name: Name, spelling: Str) -> ShownStep {
  ShownStep { arabic: name.text, reading: "approved spelling", english: spelling, basis: :approved }
}

fn shown_step(taken: Taken, name: Name, sources: Sources) -> ShownStep {
  step = taken.step
  is_written = match step.reading {
    :vowel(_) | :case_ending => name.letters[step.at].vowel is not none
    :doubled => name.letters[step.at].is_doubled
    else => false
  }

  shown = ShownStep {
    arabic: step.arabic(name),
    reading: step.reading.description(),
    english: step.english,
    basis: if taken.was_open { :chosen } else if is_written { :written } else { :rule },
  }

  if step.reading is not :part { return shown }
  ShownStep { ..shown, basis: :approved, subject: sources[step.offer()] }
}

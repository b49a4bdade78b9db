// Where a lookup stands. That's worked out each time it's shown, so that an approval takes effect
// on every lookup at once.
import error
import ./approved_parts
import ./likeness { Usage }
import ./questions { Generated, Question }
import ./reading_history
import ./readings { Doubt, Graph, Unmapped }
import ./retracing
import ./state { Approval, Lookup, State }
import ./steps { english_of }
import ./written_vowels

pub type Outcome =
  | approved(Approval)
  | needs_subject  // The name has precedents, and any of them might be the reporter's subject.
  | asking(Question)
  | generated(Generated)

pub spec fn approval_for(lookup: Lookup, state: State) -> Approval? {
  if lookup.subject is some(about) { state.approved.row(about.key()) } else { none }
}

// It's approved just if the lookup's own subject is, and then it has that subject's spelling.
pub spec fn respects_approval(outcome: Outcome, lookup: Lookup, state: State) -> Bool {
  match approval_for(lookup, state) {
    some(approval) => outcome is :approved(given) and given.spelling == approval.spelling
    none => outcome is not :approved(_)
  }
}

pub spec fn has_approved_offers(lookup: Lookup, state: State) -> Bool {
  every offer in lookup.offers { approved_parts.is_approved(offer, lookup.name, state) }
}

// A spelling is one that the answers leave, and is what its derivation spells. That keeps the
// vowels that were written, in the lookup's own style. A question only narrows what the answers
// leave.
pub spec fn respects_lookup(outcome: Outcome, lookup: Lookup, state: State) -> Bool {
  match outcome {
    :generated(generated) => (if lookup.chosen is some(span) { span.has(generated.letters) })
      and english_of(generated.steps()) == generated.letters
      and state.styles.row(lookup.style_version) is some(house)
      and written_vowels.are_kept(generated.steps(), lookup.name.letters, house, lookup.offers)
      and has_approved_offers(lookup, state)
    :asking(question) => if lookup.chosen is some(span) {
      every choice in question.choices { choice.span.is_within(span) }
    }
    else => true
  }
}

pub fn outcome_of(lookup: Lookup, state: State) -> Outcome {
  claim if approval_for(lookup, state) is not none { succeeds }
  claim if succeeds { respects_approval(result, lookup, state) }
  claim if succeeds { respects_lookup(result, lookup, state) }
  claim if succeeds and result is :asking(question) {
    every doubt: Doubt {
      if question.asks_about(doubt) { doubt.is_unwritten(lookup.name.letters) }
    }
  }

  if settled_by_list(lookup, state) is some(outcome) { return outcome }
  match questions.progress(graph_for(lookup, state), lookup.chosen) {
    :asking(question) => :asking(question)
    :spelled(generated) => :generated(generated)
  }
}

// Returns none unless the approved list closes its questions.
pub fn settled_by_list(lookup: Lookup, state: State) -> Outcome? {
  if lookup.subject is some(about) { return :approved(try state.approved.get(about.key())) }
  if state.approved.count_by(it => it.name, lookup.name.key()) > 0 { :needs_subject } else { none }
}

// The readings that its answers choose among.
fn graph_for(lookup: Lookup, state: State) -> Graph {
  house = state.styles.get(lookup.style_version) else fail error.conflict(
    "this lookup began before an editor had supplied a style",
    code: "no_style",
  )

  if approved_parts.offers(lookup, state) != lookup.offers {
    fail error.conflict("this name's parts have changed, so look it up again", code: "outdated")
  }

  graph = readings.graph_of(lookup.name, house, lookup.offers) catch Unmapped(unmapped) {
    fail error.new(
      422,
      "the style has no mapping for letter {unmapped.at + 1} of this name",
      code: "unmapped_letter",
    )
  }

  // Its answers may mean something else now, and another spelling wouldn't have been compared.
  if reading_history.have_changed(lookup.name, house, graph, since: lookup.readings_version) {
    fail error.conflict("this name's readings have changed, so look it up again", code: "outdated")
  }

  graph
}

// Returns none if the lookup is refused, so that a proof can compare any two calls.
fn outcome_if_any(lookup: Lookup, state: State) -> Outcome? {
  outcome_of(lookup, state) catch _ { return none }
}

// Whatever becomes of the approved list, a lookup's answers never give a second generated spelling.
pub proof fn answers_keep_their_spelling(lookup: Lookup, before: State, after: State) {
  require identical(before.styles.row(lookup.style_version), after.styles.row(lookup.style_version))
  claim if outcome_if_any(lookup, before) is some(:generated(first))
      and outcome_if_any(lookup, after) is some(:generated(second)) {
    first.letters == second.letters
  }
}

pub fn usage_of(lookup: Lookup, generated: Generated) -> Usage {
  spelling = Text.from_chars(generated.letters)
  Usage { subject: lookup.subject, name: lookup.name, spelling, is_approved: false }
}

// An answer names its question, so one that's late or repeated can't be taken for the next one's.
pub fn answered(take lookup: Lookup, outcome: Outcome, number: Ordinal, choice: Ordinal) -> Lookup {
  claim if succeeds {
    outcome is :asking(question) and result.chosen == question.choices.get(choice - 1)?.span
  }

  // The open question takes each of its choices, and nothing else about the lookup changes.
  claim succeeds
    == (outcome is :asking(question)
      and number == old lookup.answered + 1
      and choice <= question.choices.size)
  claim if succeeds {
    result == Lookup { ..old lookup, answered: number, chosen: result.chosen }
  }

  :asking(question) = outcome else fail not_open()
  if number - 1 != lookup.answered { fail not_open() }
  picked = error.check_field("choice", question.choices.get(choice - 1), "isn't one of the choices")
  Lookup { ..lookup, answered: number, chosen: picked.span }
}

// The lookup as it was before its latest answer, and its outcome. The request names the question,
// so one that's repeated can't take back two answers.
pub fn taken_back(lookup: Lookup, number: Ordinal, state: State) -> (Lookup, Outcome) {
  claim if succeeds {
    number == lookup.answered and is_before(result.0, result.1, lookup)
  }

  claim if succeeds { identical(result.1, outcome_of(result.0, state)) }

  graph = graph_for(lookup, state)
  latest = lookup.chosen else fail not_latest()
  if number != lookup.answered { fail not_latest() }

  chosen = retracing.retrace(graph, latest)
  earlier = Lookup { ..lookup, answered: number - 1, chosen, receipt: none }
  outcome = outcome_of(earlier, state)
  if outcome is not :asking(question) or question.choices.all(choice => choice.span != latest) {
    panic("the earlier question doesn't offer the answer that it was given")
  }

  (earlier, outcome)
}

// It's one answer short of the later lookup and has no spelling, and its question offers that
// answer.
pub spec fn is_before(earlier: Lookup, outcome: Outcome, later: Lookup) -> Bool {
  Lookup { answered: count, chosen, .. } = earlier
  count + 1 == later.answered
    and earlier == Lookup { ..later, answered: count, chosen, receipt: none }
    and outcome is :asking(question)
    and any choice in question.choices { choice.span == later.chosen }
}

// So giving that answer again restores the lookup, whose spelling `save` then issues afresh.
pub proof fn answer_is_restored(earlier: Lookup, outcome: Outcome, later: Lookup, choice: Ordinal) {
  require is_before(earlier, outcome, later) and later.answered >= 1
  require outcome is :asking(question) and question.choices.get(choice - 1)?.span == later.chosen
  claim answered(earlier, outcome, later.answered, choice) == Lookup { ..later, receipt: none }
}

// And its receipt has no say in its question or its spelling.
pub proof fn issuing_changes_no_outcome(lookup: Lookup, state: State) {
  claim identical(
    outcome_if_any(lookup, state),
    outcome_if_any(Lookup { ..lookup, receipt: none }, state),
  )
}

pub type Ordinal = Int where it >= 1

fn not_open() -> error.Error {
  error.conflict("that isn't the open question", code: "not_open")
}

fn not_latest() -> error.Error {
  error.conflict("that isn't the latest answer", code: "not_latest")
}

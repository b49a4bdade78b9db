// Where a lookup stands. That's worked out each time it's shown, so that an approval takes effect
// on every lookup at once.
import error
import ./questions { Generated, Question }
import ./readings { Unmapped }
import ./state { Approval, Lookup, State }

pub type Outcome =
  | approved(Approval)
  | needs_subject  // The name has precedents, and any of them might be the reporter's subject.
  | asking(Question)
  | generated(Generated)

pub fn outcome_of(lookup: Lookup, state: State) -> Outcome {
  if lookup.subject is some(about) {
    if state.approved.get(about.key()) is some(approval) { return :approved(approval) }
  } else if state.approved.count_by(it => it.name, lookup.name.key()) > 0 {
    return :needs_subject
  }

  house = state.styles.get(lookup.style_version) else fail error.conflict(
    "this lookup began before an editor had supplied a style",
    code: "no_style",
  )

  graph = readings.graph_of(lookup.name, house) catch Unmapped(_) {
    fail error.new(
      422,
      "the style has no mapping for one of this name's letters",
      code: "unmapped_letter",
    )
  }

  match questions.progress(graph, lookup.chosen) {
    :asking(question) => :asking(question)
    :spelled(generated) => :generated(generated)
  }
}

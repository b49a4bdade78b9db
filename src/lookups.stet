// The routes by which a reporter gets a name's spelling.
import error
import json { Json }
import server/http { Request, Response, SignedIn }
import server/private_rows { Private }
import server/saved_state { Tx }
import server/verbs { Verbs }
import ./access
import ./approved_parts
import ./arabic { Name }
import ./likeness { Usage }
import ./outcomes { Ordinal, Outcome, outcome_of }
import ./paging { Listing, Wanted }
import ./reading_history
import ./record { Receipt }
import ./reports { Report, report_on }
import ./state { Lookup, State, database }
import ./subject { Subject }

pub fn add_routes(edit router: http.Router<Text>) {
  router.write("POST /lookups", start)
  router.read("GET /lookups/:id", show)
  router.write("POST /lookups/:id/answers", answer)
  router.write("DELETE /lookups/:id/answers/:question", take_back)
  router.read("GET /lookups", list)
  router.write("DELETE /lookups/:id", delete)
}

// The next request finds this lookup with all of its answers, and knows if it was given a spelling.
spec fn is_saved(lookup: Lookup, given: Report, state: State, owner: Str, id: Str) -> Bool {
  any receipt: Receipt? {
    state.lookups.row((owner, id)) == Private(owner, Lookup { ..lookup, receipt })
      and if given.status is :generated {
        receipt is some(:row(_))
      } else {
        receipt == lookup.receipt
      }
  }
}

// Saves a lookup that's new or has been answered, and issues its spelling if that's now generated.
fn save(edit state: State, edit tx: Tx, id: Str, take lookup: Lookup) -> Report {
  claim if succeeds and old lookup.chosen is some(span) { result.is_within(span) }
  claim if succeeds { is_saved(old lookup, result, state, tx.user_id, id) }
  claim if succeeds and result.status is :generated {
    result.spelling is some(spelling)
      and record.was_compared(
        Usage { subject: old lookup.subject, name: old lookup.name, spelling, is_approved: false },
        old state,
        state,
      )
  }

  outcome = outcome_of(lookup, state)
  if outcome is :generated(generated) {
    lookup.receipt = :row(record.issue(edit state, edit tx, outcomes.usage_of(lookup, generated)))
  }

  state.lookups.put((tx.user_id, id), Private(tx.user_id, lookup))
  report_on(id, lookup, outcome, state)
}

data NewLookup is Json { name: Name, subject: Subject? = none, afresh: List<Int> = [] }

// Returns none if the name lacks one of them.
fn NewLookup.word_numbers(self) -> List<Int>? {
  count = @name.word_starts().size
  if @afresh.all(number => 1 <= number <= count) { Set.of(@afresh).keys() } else { none }
}

fn start(caller: SignedIn<Text>, request: Request, new: NewLookup) -> Response {
  afresh = error.check_field("afresh", new.word_numbers(), "must only number the name's words")
  database.write(request, caller, (state, tx) => {
    var lookup = Lookup {
      name: new.name,
      subject: new.subject,
      style_version: state.style_version(),
      started_at: tx.now,
      readings_version: reading_history.version,
      afresh,
    }

    lookup.offers = approved_parts.offers(lookup, state)
    id = tx.new_id()
    http.json_of(201, save(edit state, edit tx, id, lookup))
  })
}

fn show(caller: SignedIn<Text>, request: Request, id: Str) -> Report {
  database.read(request, state => {
    report_now(id, access.lookup(state, access.viewer_for(caller), id), state)
  })
}

fn report_now(id: Str, lookup: Lookup, state: State) -> Report {
  outcome = outcome_of(lookup, state)

  // An approval that has since been withdrawn kept this spelling from ever being compared.
  if outcome is :generated(_) and lookup.receipt is none {
    fail error.conflict("the approved list has changed, so look it up again", code: "withdrawn")
  }

  report_on(id, lookup, outcome, state)
}

type Reply = shown(Report) | refused(error.Error)

fn reply_on(id: Str, lookup: Lookup, state: State) -> Reply {
  :shown(report_now(id, lookup, state) catch failure { return :refused(failure) })
}

// What a reporter is told of a lookup, or why it's refused, depends on the style and the approved
// list alone. So it gives away nobody else's lookups, spellings or flags, even by a row that it
// shares with them.
pub proof fn others_are_hidden(
  id: Str,
  lookup: Lookup,
  receipt: Receipt?,
  ours: State,
  theirs: State,
) {
  require identical(ours.styles, theirs.styles) and identical(ours.approved, theirs.approved)
  require (receipt is none) == (lookup.receipt is none)
  claim if reply_on(id, lookup, ours) returns reply {
    if reply_on(id, Lookup { ..lookup, receipt }, theirs) returns other { identical(reply, other) }
  }
}

data Answer is Json { question: Ordinal, choice: Ordinal }

fn answer(caller: SignedIn<Text>, request: Request, id: Str, sent: Answer) -> Response {
  database.write(request, caller, (state, tx) => {
    lookup = access.lookup(state, access.writer_for(tx), id)
    outcome = outcome_of(lookup, state)

    // An approval may have come since the question was asked. The reporter is then told that.
    if outcome is :approved(_) | :needs_subject {
      return http.json_of(200, report_on(id, lookup, outcome, state))
    }

    http.json_of(200, save_answer(edit state, edit tx, id, lookup, outcome, sent))
  })
}

fn save_answer(
  edit state: State,
  edit tx: Tx,
  id: Str,
  lookup: Lookup,
  outcome: Outcome,
  sent: Answer,
) -> Report {
  // A spelling in the reply belongs to the choice that was made, and that choice is what's saved.
  claim if succeeds {
    outcome is :asking(question)
      and question.choices.get(sent.choice - 1) is some(choice)
      and result.is_within(choice.span)
      and is_saved(
        Lookup { ..lookup, answered: sent.question, chosen: choice.span },
        result,
        state,
        tx.user_id,
        id,
      )
  }

  save(edit state, edit tx, id, outcomes.answered(lookup, outcome, sent.question, sent.choice))
}

fn take_back(caller: SignedIn<Text>, request: Request, id: Str, question: Ordinal) -> Response {
  database.write(request, caller, (state, tx) => {
    lookup = access.lookup(state, access.writer_for(tx), id)
    http.json_of(200, save_taken_back(edit state, tx.user_id, id, lookup, question))
  })
}

fn save_taken_back(
  edit state: State,
  owner: Str,
  id: Str,
  lookup: Lookup,
  number: Ordinal,
) -> Report {
  claim if fails or result.status is not :question { identical(state, old state) }
  claim if succeeds and result.status is :question {
    (earlier, _) = outcomes.taken_back(lookup, number, old state)
    result.question?.number == number and state.lookups.row((owner, id)) == Private(owner, earlier)
  }

  if outcomes.settled_by_list(lookup, state) is some(outcome) {
    return report_on(id, lookup, outcome, state)
  }

  (earlier, outcome) = outcomes.taken_back(lookup, number, state)
  if lookup.row_id() is some(row) { record.take_back(edit state, row) }
  state.lookups.put((owner, id), Private(owner, earlier))
  report_on(id, earlier, outcome, state)
}

data Summary is Json { id: Text, name: Name, subject: Subject?, started_at: Moment }

// The newest comes first.
fn list(caller: SignedIn<Text>, request: Request, wanted: Wanted) -> Listing<Summary> {
  database.read(request, state => {
    viewer = access.viewer_for(caller)
    rows = state.lookups.all().under(caller.id).reversed()
    paging.listing(rows.page(wanted.from, wanted.limit, ((_, id), stored) => {
      lookup = try access.read_lookup(viewer, stored)
      Summary { id, name: lookup.name, subject: lookup.subject, started_at: lookup.started_at }
    }))
  })
}

fn delete(caller: SignedIn<Text>, request: Request, id: Str) -> Response {
  database.write(request, caller, (state, tx) => {
    lookup = access.lookup(state, access.writer_for(tx), id)
    if lookup.row_id() is some(row) { record.mark_deleted(edit state, row) }
    state.lookups.remove((tx.user_id, id))
    http.empty(204)
  })
}

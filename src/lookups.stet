// The routes by which a reporter gets a name's spelling.
import json { Json }
import server/http { Request, Response, SignedIn }
import server/private_rows { Private }
import server/verbs { Verbs }
import ./access
import ./arabic { Name }
import ./outcomes { Ordinal, outcome_of }
import ./paging { Listing, Wanted }
import ./reports { Report, report_on }
import ./state { Lookup, database }
import ./subject { Subject }

pub fn add_routes(edit router: http.Router<Text>) {
  router.write("POST /lookups", start)
  router.read("GET /lookups/:id", show)
  router.write("POST /lookups/:id/answers", answer)
  router.read("GET /lookups", list)
  router.write("DELETE /lookups/:id", delete)
}

data NewLookup is Json { name: Name, subject: Subject? = none }

fn start(caller: SignedIn<Text>, request: Request, new: NewLookup) -> Response {
  database.write(request, caller, (state, tx) => {
    lookup = Lookup {
      name: new.name,
      subject: new.subject,
      style_version: state.style_version(),
      started_at: tx.now,
    }

    id = tx.new_id()
    state.lookups.insert((tx.user_id, id), Private(tx.user_id, lookup))
    http.json_of(201, report_on(id, lookup, outcome_of(lookup, state), state))
  })
}

fn show(caller: SignedIn<Text>, request: Request, id: Str) -> Report {
  database.read(request, state => {
    lookup = access.lookup(state, access.viewer_for(caller), id)
    report_on(id, lookup, outcome_of(lookup, state), state)
  })
}

data Answer is Json { question: Ordinal, choice: Ordinal }

fn answer(caller: SignedIn<Text>, request: Request, id: Str, sent: Answer) -> Response {
  database.write(request, caller, (state, tx) => {
    var lookup = access.lookup(state, access.writer_for(tx), id)
    var outcome = outcome_of(lookup, state)

    // An approval may have come since the question was asked. The reporter is then told that.
    if outcome is :asking(_) | :generated(_) {
      lookup = outcomes.answered(lookup, outcome, sent.question, sent.choice)
      outcome = outcome_of(lookup, state)
      state.lookups.put((tx.user_id, id), Private(tx.user_id, lookup))
    }

    http.json_of(200, report_on(id, lookup, outcome, state))
  })
}

data Summary is Json { id: Text, name: Name, subject: Subject?, started_at: Moment }

// The newest comes first.
fn list(caller: SignedIn<Text>, request: Request, wanted: Wanted) -> Listing<Summary> {
  database.read(request, state => {
    viewer = access.viewer_for(caller)
    rows = state.lookups.all().under(caller.id).reversed()
    paging.listing(rows.page(wanted.from, wanted.limit, ((_, id), stored) => {
      lookup = try access.read_lookup(viewer, stored)
      Summary { id, name: lookup.name, subject: lookup.subject, started_at: lookup.started_at }
    }))
  })
}

fn delete(caller: SignedIn<Text>, request: Request, id: Str) -> Response {
  database.write(request, caller, (state, tx) => {
    _ = access.lookup(state, access.writer_for(tx), id)
    state.lookups.remove((tx.user_id, id))
    http.empty(204)
  })
}

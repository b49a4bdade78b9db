// The routes by which a reporter gets a name's spelling.
import json { Json }
import server/http { Request, Response, SignedIn }
import server/private_rows { Private }
import server/verbs { Verbs }
import ./access
import ./arabic { Name }
import ./outcomes { outcome_of }
import ./reports { Report, report_on }
import ./state { Lookup, database }
import ./subject { Subject }

pub fn add_routes(edit router: http.Router<Text>) {
  router.write("POST /lookups", start)
  router.read("GET /lookups/:id", show)
}

data NewLookup is Json { name: Name, subject: Subject? = none }

fn start(caller: SignedIn<Text>, request: Request, new: NewLookup) -> Response {
  database.write(request, caller, (state, tx) => {
    lookup = Lookup {
      name: new.name,
      subject: new.subject,
      style_version: state.style_version(),
      started_at: tx.now,
    }

    id = tx.new_id()
    state.lookups.insert((tx.user_id, id), Private(tx.user_id, lookup))
    http.json_of(201, report_on(id, lookup, outcome_of(lookup, state), state))
  })
}

fn show(caller: SignedIn<Text>, request: Request, id: Str) -> Report {
  database.read(request, state => {
    lookup = access.lookup(state, access.viewer_for(caller), id)
    report_on(id, lookup, outcome_of(lookup, state), state)
  })
}

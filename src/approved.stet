// The routes for the approved list.
import json { Json }
import server/http { Request, Response, Staff }
import server/verbs { Verbs }
import ./state { Approval, database }
import ./subject { Subject }

pub fn add_routes(edit router: http.Router<Text>) { router.write("POST /approved", approve) }

data NewEntry is Json { subject: Subject, spelling: Text }
data Entry is Json { subject: Text, spelling: Text, approved_at: Moment }

// An entry replaces any earlier one for its subject.
fn approve(caller: Staff<Text>, request: Request, new: NewEntry) -> Response {
  database.write(request, caller, (state, tx) => {
    approval = Approval { subject: new.subject, spelling: new.spelling, approved_at: tx.now }
    state.approved.put(subject.key_of(new.subject), approval)
    http.json_of(200, Entry { subject: new.subject, spelling: new.spelling, approved_at: tx.now })
  })
}

// The routes for the approved list.
import json { Json }
import server/http { Request, Response, Staff }
import server/verbs { Verbs }
import ./arabic { Name }
import ./state { Approval, database }
import ./subject { Subject }

pub fn add_routes(edit router: http.Router<Text>) { router.write("POST /approved", approve) }

data NewEntry is Json { subject: Subject, name: Name, spelling: Text }
data Entry is Json { subject: Subject, name: Name, spelling: Text, approved_at: Moment }

// An entry replaces any earlier one for its subject.
fn approve(caller: Staff<Text>, request: Request, new: NewEntry) -> Response {
  database.write(request, caller, (state, tx) => {
    NewEntry { subject: about, name, spelling } = new
    state.approved.put(about.key(), Approval {
      subject: about,
      name,
      spelling,
      approved_at: tx.now,
    })

    http.json_of(200, Entry { subject: about, name, spelling, approved_at: tx.now })
  })
}

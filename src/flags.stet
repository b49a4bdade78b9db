// The routes by which an editor goes through near duplicates.
import error
import json { Json }
import server/http { Request, Response, Staff }
import server/verbs { Verbs }
import ./arabic { Name }
import ./likeness { Likeness }
import ./paging { Listing, Wanted }
import ./state { Match, database }
import ./subject { Subject }

pub fn add_routes(edit router: http.Router<Text>) {
  router.read("GET /flags", list)
  router.write("DELETE /flags/:id", dismiss)
}

pub data NearDuplicate {
  subject: Subject?,
  name: Name,
  spelling: Text,
  is_approved: Bool,
  likeness: Likeness,
}

pub NearDuplicate is Json

pub fn near_duplicate(found: Match) -> NearDuplicate {
  usage = found.usage
  NearDuplicate {
    subject: usage.subject,
    name: usage.name,
    spelling: usage.spelling,
    is_approved: usage.is_approved,
    likeness: found.likeness,
  }
}

data ShownFlag is Json {
  id: Text,
  subject: Subject?,
  name: Name,
  spelling: Text,
  is_approved: Bool,
  member: Text,
  raised_at: Moment,
  near_duplicates: List<NearDuplicate>,
}

// The oldest comes first.
fn list(_: Staff<Text>, request: Request, wanted: Wanted) -> Listing<ShownFlag> {
  database.read(request, state => {
    paging.listing(state.flags.all().page(wanted.from, wanted.limit, (id, flag) => ShownFlag {
      id,
      subject: flag.usage.subject,
      name: flag.usage.name,
      spelling: flag.usage.spelling,
      is_approved: flag.usage.is_approved,
      member: flag.member,
      raised_at: flag.raised_at,
      near_duplicates: flag.matches.map(near_duplicate),
    }))
  })
}

fn dismiss(caller: Staff<Text>, request: Request, id: Str) -> Response {
  database.write(request, caller, (state, _) => {
    if not state.flags.has(id) { fail error.not_found() }
    state.flags.remove(id)
    http.empty(204)
  })
}

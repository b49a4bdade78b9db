// Flags for near duplicates, and the routes by which an editor goes through them.
import error
import json { Json }
import server/http { Request, Response, Staff }
import server/saved_state { Tx }
import server/verbs { Verbs }
import ./arabic { Name }
import ./likeness { Likeness, Usage }
import ./paging { Listing, Wanted }
import ./state { Flag, Match, State, database }
import ./subject { Subject }

pub fn add_routes(edit router: http.Router<Text>) {
  router.read("GET /flags", list)
  router.write("DELETE /flags/:id", dismiss)
}

pub data NearDuplicate {
  subject: Subject?,
  name: Name,
  spelling: Text,
  is_approved: Bool,
  likeness: Likeness,
}

pub NearDuplicate is Json

pub fn near_duplicate(found: Match) -> NearDuplicate {
  usage = found.usage
  NearDuplicate {
    subject: usage.subject,
    name: usage.name,
    spelling: usage.spelling,
    is_approved: usage.is_approved,
    likeness: found.likeness,
  }
}

data ShownFlag is Json {
  id: Text,
  subject: Subject?,
  name: Name,
  spelling: Text,
  is_approved: Bool,
  member: Text,
  raised_at: Moment,
  near_duplicates: List<NearDuplicate>,
}

// The oldest comes first.
fn list(_: Staff<Text>, request: Request, wanted: Wanted) -> Listing<ShownFlag> {
  database.read(request, state => {
    paging.listing(state.flags.all().page(wanted.from, wanted.limit, (id, flag) => ShownFlag {
      id,
      subject: flag.usage.subject,
      name: flag.usage.name,
      spelling: flag.usage.spelling,
      is_approved: flag.usage.is_approved,
      member: flag.member,
      raised_at: flag.raised_at,
      near_duplicates: flag.matches.map(near_duplicate),
    }))
  })
}

fn dismiss(caller: Staff<Text>, request: Request, id: Str) -> Response {
  database.write(request, caller, (state, _) => {
    if not state.flags.has(id) { fail error.not_found() }
    state.flags.remove(id)
    http.empty(204)
  })
}

// Returns whether there was anything to flag.
pub fn raise(edit state: State, edit tx: Tx, usage: Usage, take matches: List<Match>) -> Bool {
  if matches.is_empty() { return false }
  state.flags.insert(tx.new_id(), Flag { usage, matches, member: tx.user_id, raised_at: tx.now })
  true
}

// This generated spelling's own flags are gone, and each other flag is as it was.
pub spec fn has_lost_own(usage: Usage, before: State, after: State) -> Bool {
  every id: Text {
    flag = before.flags.row(id)
    is_own = flag?.usage is some(its) and not its.is_approved and its.identity() == usage.identity()
    after.flags.row(id) == if is_own { none } else { flag }
  }
}

pub fn remove_own(edit state: State, usage: Usage) {
  claim has_lost_own(usage, old state, state)

  ids = state.flags.all_with_key(it => it.generated, usage.identity()).keys()
  for done, id in ids {
    invariant every other: Text {
      state.flags.row(other)
        == if ids[..done].has(other) { none } else { (old state).flags.row(other) }
    }

    state.flags.remove(id)
  }
}

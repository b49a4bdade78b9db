// Accounts. The server's settings add and remove editors, and editors add and remove reporters.
import json { Json }
import server/account
import server/http { Anyone, NoLimit, Request, Response, SignedIn, Staff }
import server/members
import server/verbs { Verbs }
import ./paging { Listing, Wanted }
import ./state { State, database }

pub fn add_routes(edit router: http.Router<Text>) {
  router.write("POST /logout", log_out)
  router.read("GET /members", list)
  router.write("DELETE /members/:id", remove_reporter)

  // These hash a password, so they get a longer time limit.
  router.with(members.slow, group => {
    group.write("POST /login", log_in)
    group.write("POST /password", change_password)
    group.write("POST /members", add_reporter)
  })

  members.on_removed(edit router, database, State.remove_member)
}

// server/members limits the rate of logins itself.
fn log_in(_: Anyone<NoLimit>, request: Request) -> Response {
  members.log_in_by_name(request, database)
}

fn log_out(caller: SignedIn<Text>, request: Request) -> Response {
  members.log_out(request, caller, database)
}

data Passwords is Json { old_password: account.Password, new_password: account.Password }

// This ends the caller's sessions, and the reply has a new token.
fn change_password(caller: SignedIn<Text>, request: Request, sent: Passwords) -> Response {
  Passwords { old_password, new_password } = sent
  members.new_password(request, caller, old_password, new_password, database, (_, member) => {
    member.to_response()
  })
}

data NewReporter is Json { name: Text, password: Text }

fn add_reporter(caller: Staff<Text>, request: Request, new: NewReporter) -> Response {
  password = members.hash_password(new.password, database)
  database.write(request, caller, (_, tx) => {
    members.add_account(edit tx, new.name, password, database).to_member().to_response(201)
  })
}

fn list(_: Staff<Text>, wanted: Wanted) -> Listing<members.Member> {
  paging.listing(database.members().list(wanted.from, wanted.limit))
}

fn remove_reporter(caller: Staff<Text>, request: Request, id: Str) -> Response {
  database.write(request, caller, (_, tx) => {
    members.remove_account(edit tx, id, members.as_staff(caller), database)
    http.empty(204)
  })
}

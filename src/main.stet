// A newsroom's guide to spelling Arabic names in English. NOTES.md lists what must always hold, and
// README.md says what checks each of those rules.

import cores
import settings
import system
import server/auth
import server/config
import server/http
import server/members
import server/private_rows
import server/rules
import server/saved_state
import ./access
import ./accounts
import ./approved
import ./flags
import ./lookups
import ./state { database, editor_role }
import ./styles

// With the claims in access.stet, this means that a saved lookup is only read for its reporter.
claim never uses private_rows.read_as except [access.viewer_for, access.writer_for]

fn add_routes(edit router: http.Router<Text>) {
  accounts.add_routes(edit router)
  styles.add_routes(edit router)
  approved.add_routes(edit router)
  lookups.add_routes(edit router)
  flags.add_routes(edit router)
  router.health("/healthz", () => true)
}

fn sign_in(request: http.SignInRequest) -> auth.SignIn<Text> {
  members.identify_caller(request, database.members())
}

// Whoever runs the server may remove an editor. The setting can stay after that, so it never
// removes a reporter who has since been given the name.
fn remove_editor(name: Str) {
  was_removed = database.change(rules.no_caller(), (_, tx) => {
    if tx.members.by_name(name) is some(member) and member.role >= editor_role {
      tx.allow_when_full()
      members.remove_account(edit tx, member.id, members.allowed_by_app(), database)
      return true
    }

    false
  })

  if was_removed {
    Log.line("removed the editor that REMOVE_EDITOR names")
  } else {
    Log.line("warning: no editor has the name in REMOVE_EDITOR, so nobody was removed")
  }
}

fn main() {
  system.private_file_modes()  // so that this machine's other users can't read what it saves
  host = settings.host("HOST") else "127.0.0.1"
  port = settings.port("PORT") else 8080
  leaver = settings.text("REMOVE_EDITOR")
  http_config = http.Config { max_body: 65_536, staff_role: editor_role, logged_params: ["id"] }

  // Check the settings first, since opening the data may upgrade it, and that can't be undone.
  http_config.validate(host)
  with saved_state.Store = database.open() {
    members.add_admin_from_env("EDITOR_NAME", "EDITOR_PASSWORD", database, role: editor_role)
    if leaver is some(name) { remove_editor(name) }
    cores.each(config.core_count(port), _ => {
      http.serve(
        host,
        port,
        http_config,
        sign_in,
        http.coded_errors,
        add_routes,
        store: database.upkeep(),
      )
    })
  }
}

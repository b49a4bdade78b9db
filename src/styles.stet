// The routes for the house style.
import error
import json { Json }
import server/http { Request, Response, SignedIn, Staff }
import server/verbs { Verbs }
import ./state { database }
import ./style { Style }

pub fn add_routes(edit router: http.Router<Text>) {
  router.read("GET /style", show)
  router.with(http.Options { max_body: 1 << 20 }, group => {
    // allow(mass-assignment): every field of a style is the editor's to set
    group.write("PUT /style", set)
  })
}

fn show(_: SignedIn<Text>, request: Request) -> Style {
  database.read(request, state => error.found(state.styles.get(state.style_version())))
}

data Saved is Json { version: Int }

fn set(caller: Staff<Text>, request: Request, new: Style) -> Response {
  database.write(request, caller, (state, _) => {
    version = state.style_version() + 1
    state.styles.insert(version, new)
    http.json_of(200, Saved { version })
  })
}

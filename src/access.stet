// A lookup can give away what a reporter is working on, so only they can look inside it.
import error
import server/http
import server/private_rows { Private, Reader }
import server/saved_state { Tx }
import ./state { Lookup, State }

// Who is asking. The field is private, so that handlers can't read a row themselves.
pub check Viewer { reader: Reader }

pub fn viewer_for(caller: http.SignedIn<Text>) -> Viewer {
  claim result.reader.owner == caller.id

  Viewer { reader: private_rows.read_as(caller.id) }
}

// Who a change is for, which a handler can't set.
pub fn writer_for(tx: Tx) -> Viewer {
  claim result.reader.owner == tx.user_id

  Viewer { reader: private_rows.read_as(tx.user_id) }
}

// Returns none if it isn't the viewer's.
pub fn read_lookup(viewer: Viewer, stored: Private<Lookup>) -> Lookup? {
  claim if result is not none { stored.owner == viewer.reader.owner }

  stored.read(viewer.reader)
}

// Someone else's lookup gets 404, as if it didn't exist.
pub fn lookup(state: State, viewer: Viewer, id: Str) -> Lookup {
  stored = error.found(state.lookups.get((viewer.reader.owner, id)))
  error.found(read_lookup(viewer, stored))
}

// The routes for the approved list.
import error
import json { Json }
import unicode
import server/http { Request, Response, SignedIn, Staff }
import server/saved_state { Tx }
import server/verbs { Verbs }
import ./arabic { Name }
import ./duplicates
import ./flags
import ./paging { Listing, PageSize }
import ./parts { Part, is_in_name, is_in_spelling }
import ./state { Approval, ApprovedSpelling, Note, State, database }
import ./subject { Subject }
import ./word_rules { English }

pub fn add_routes(edit router: http.Router<Text>) {
  router.read("GET /approved", list)
  router.with(http.Options { max_body: 4 << 20 }, group => group.write("POST /approved", approve))
  router.write("DELETE /approved", withdraw)
}

pub data Entry {
  subject: Subject,
  name: Name,
  spelling: Text,
  parts: List<Part>,
  note: Text,
  approved_at: Moment,
}

pub Entry is Json

pub fn entry_for(approval: Approval) -> Entry {
  Entry {
    subject: approval.subject,
    name: approval.name,
    spelling: approval.spelling,
    parts: approval.parts,
    note: approval.note,
    approved_at: approval.approved_at,
  }
}

data Search is http.Query { name: Name? = none, from: Text = "", limit: PageSize = 50 }

// With a name, it lists only that name's precedents.
fn list(_: SignedIn<Text>, request: Request, search: Search) -> Listing<Entry> {
  database.read(
    request,
    state => paging.listing(
      if search.name is some(name) {
        state.approved
          .all_with_key(it => it.name, name.key())
          .page(search.from, search.limit, (_, approval) => entry_for(approval))
      } else {
        state.approved.all().page(search.from, search.limit, (_, approval) => entry_for(approval))
      }
    ),
  )
}

// A spelling without its format characters, such as the direction marks of pasted Arabic copy. An
// entry that was saved with some still has them, so ApprovedSpelling has to allow them.
type NewSpelling { visible: ApprovedSpelling }

NewSpelling is Shown {
  fn text(self) -> Text { @visible }
}

NewSpelling is FromText {
  misfit = "must have 1 to 200 characters on one line, with no space at either end"

  fn read(text: Str) -> NewSpelling? {
    kept = text.char_list().filter(c => unicode.category(c) is not :format)
    NewSpelling { visible: try ApprovedSpelling.of(Text.from_chars(kept)) }
  }
}

type PartSpelling { visible: English }

PartSpelling is Shown {
  fn text(self) -> Text { @visible }
}

PartSpelling is FromText {
  misfit = "must have 1 to 40 letters, spaces, hyphens or apostrophes, with no space at either end"

  fn read(text: Str) -> PartSpelling? {
    PartSpelling { visible: try English.of((try NewSpelling.read(text)).visible) }
  }
}

data NewPart { name: Name, spelling: PartSpelling }
type NewParts = List<NewPart> where it.size <= 10, "must have at most 10 parts"

fn NewPart.is_in(self, name: Name, spelling: NewSpelling) -> Bool {
  is_in_name(@name, name) and is_in_spelling(@spelling.visible, spelling.visible)
}

data NewEntry {
  subject: Subject,
  name: Name,
  spelling: NewSpelling,
  parts: NewParts = [],
  note: Note = "",
}
  where parts.all(part => part.is_in(name, spelling)),
    "must have each of its parts as consecutive whole words of its name and its spelling"

type Batch = List<NewEntry> where 1 <= it.size <= 200, "must have 1 to 200 entries"
data NewEntries is Json { entries: Batch }
data Counts is Json { added: Int = 0, replaced: Int = 0, flagged: Int = 0 }

// An entry replaces any earlier one for its subject.
fn approve(caller: Staff<Text>, request: Request, new: NewEntries) -> Response {
  subjects = Set.of(new.entries.map(entry => entry.subject.key()))
  error.check(subjects.size == new.entries.size, "two entries have the same subject")
  database.write(request, caller, (state, tx) => {
    var counts = Counts {}
    for NewEntry { subject: about, name, spelling, parts: sent, note } in new.entries {
      if state.approved.has(about.key()) { counts.replaced += 1 } else { counts.added += 1 }
      approval = Approval {
        subject: about,
        name,
        spelling: spelling.visible,
        parts: sent.map(part => Part { name: part.name, spelling: part.spelling.visible }),
        note,
        approved_at: tx.now,
      }

      if save(edit state, edit tx, approval) { counts.flagged += 1 }
    }

    http.json_of(200, counts)
  })
}

data About is http.Query { subject: Subject }

fn withdraw(caller: Staff<Text>, request: Request, about: About) -> Response {
  database.write(request, caller, (state, tx) => {
    if not state.approved.has(about.subject.key()) { fail error.not_found() }
    remove(edit state, edit tx, about.subject)
    http.empty(204)
  })
}

// Saves an approval, and returns whether it raised a flag. Sending the same one again doesn't.
pub fn save(edit state: State, edit tx: Tx, approval: Approval) -> Bool {
  key = approval.subject.key()
  earlier = state.approved.get(key)
  state.approved.put(key, approval)
  usage = approval.usage()
  matches = if earlier?.usage().identity() != usage.identity() {
    duplicates.near_entry(approval, state)
  } else if earlier?.part_keys() != approval.part_keys() {
    duplicates.near_changed_parts(approval, state)
  } else {
    []
  }

  flags.raise(edit state, edit tx, usage, matches)
}

// The subject's generated spellings count again, and nothing was compared with them in between.
pub fn remove(edit state: State, edit tx: Tx, about: Subject) {
  state.approved.remove(about.key())
  revived = state.issued.all_with_key(it => it.subject, about.key()).map(row => row.value().usage)
  for usage in revived {
    _ = flags.raise(edit state, edit tx, usage, duplicates.near_generated(usage, state))
  }
}

// Searches the approved list and the record for a spelling's near duplicates.
import server/store
import ./likeness { SearchKeys, Usage }
import ./same_part
import ./state { Approval, Match, State }

// A flag shows this many at most.
const max_matches = 20

// What a reporter is told of a generated spelling.
pub fn entries_near(generated: Usage, state: State) -> List<Match> {
  var found = Found { new: generated }
  found.add_approved(state)
  found.add_same_part(() => same_part.entries_missed_by(generated, state, max_matches))
  found.matches
}

// What the editor is told of a generated spelling. Its subject's other spellings come first, since
// a story may need correcting.
pub fn near_generated(generated: Usage, state: State) -> List<Match> {
  var found = Found { new: generated }
  found.add_own_subject(state)
  found.add_approved(state)
  found.add_same_part(() => same_part.entries_missed_by(generated, state, max_matches))
  found.add_generated(state)
  found.matches
}

// What the editor is told of an entry that has just been saved.
pub fn near_entry(entry: Approval, state: State) -> List<Match> {
  var found = like_entry(entry, state)
  found.add_same_part(() => same_part.spellings_missing(entry, state, max_matches))
  found.matches
}

// The same, if only its parts have changed. That's nothing unless a spelling misses one of them.
pub fn near_changed_parts(entry: Approval, state: State) -> List<Match> {
  missing = same_part.spellings_missing(entry, state, max_matches)
  if missing.is_empty() { return [] }
  var found = like_entry(entry, state)
  found.add_same_part(() => missing)
  found.matches
}

fn like_entry(entry: Approval, state: State) -> Found {
  var found = Found { new: entry.usage() }
  found.add_own_subject(state)
  found.add_approved(state)
  found.add_generated(state)
  found
}

// The near duplicates of `new` so far. Once it's full, nothing more is searched.
type Found { new: Usage, matches: List<Match> = [], seen_issued: Set<Text> = Set() }

fn Found.is_full(self) -> Bool { @matches.size == max_matches }

// These count even while the subject is approved.
fn Found.add_own_subject(edit self, state: State) {
  key = @new.subject?.key() else return
  for row in state.issued.all_with_key(it => it.subject, key) {
    if @is_full() { return }
    @seen_issued.add(row.key())
    @add_if_alike(row.value().usage)
  }
}

fn Found.add_approved(edit self, state: State) {
  if @is_full() { return }

  // An approval isn't a duplicate of itself, or of the one that it replaces.
  var seen = Set<Text>()
  if @new.is_approved and @new.subject is some(about) { seen.add(about.key()) }
  search(
    @new.search_keys(),
    state.approved,
    it => it.likeness,
    id => {
      if seen.add(id) and state.approved.get(id) is some(approval) {
        @add_if_alike(approval.usage())
      }

      not @is_full()
    },
  )
}

fn Found.add_generated(edit self, state: State) {
  if @is_full() { return }
  search(
    @new.search_keys(),
    state.issued,
    it => it.likeness,
    id => {
      if @seen_issued.add(id)
          and state.issued.get(id)?.usage is some(known)
          and not state.supersedes(known) {
        @add_if_alike(known)
      }

      not @is_full()
    },
  )
}

// Adds those that aren't near in another way.
fn Found.add_same_part(edit self, find: fn() -> List<Usage>) {
  if @is_full() { return }
  others = find().filter(known => @matches.all(found => found.usage != known))
  @matches.append(others.map(known => Match { usage: known, likeness: :same_part }))
  @matches.truncate(max_matches)
}

fn Found.add_if_alike(edit self, known: Usage) {
  if likeness.likeness(@new, known) is some(how) {
    @matches.push(Match { usage: known, likeness: how })
  }
}

// Visits the id of each row that has one of these keys, until `visit` returns false.
fn search<V: store.Row + Copy + Owned, By: store.Indexes<Text, V>>(
  keys: SearchKeys,
  rows: store.Table<Text, V, store.InMemory, By>,
  index: pure fn(By) -> store.Index<Text>,
  visit: fn(Text) -> Bool,
) {
  for key in keys.exact {
    for row in rows.all_with_key(index, key) {
      if not visit(row.key()) { return }
    }
  }

  for group in keys.edited {
    for id in group.flat_map(key => rows.all_with_key(index, key).keys()).sorted() {
      if not visit(id) { return }
    }
  }
}

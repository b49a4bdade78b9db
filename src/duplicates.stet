// Compares each spelling that comes into use with the others, and flags near duplicates.
import server/saved_state { Tx }
import server/store
import ./likeness { Usage }
import ./same_part
import ./state { Approval, Flag, Issued, Match, State }
import ./subject { Subject }

// A flag shows this many at most.
const max_matches = 20

// Visits the id of each row that may be like this usage, until `visit` returns false.
fn search<V: store.Row + Copy + Owned, By: store.Indexes<Text, V>>(
  new: Usage,
  rows: store.Table<Text, V, store.InMemory, By>,
  index: pure fn(By) -> store.Index<Text>,
  visit: fn(Text) -> Bool,
) {
  keys = new.search_keys()
  for key in keys.exact {
    for row in rows.all_with_key(index, key) {
      if not visit(row.key()) { return }
    }
  }

  for group in keys.edited {
    for id in group.flat_map(key => rows.all_with_key(index, key).keys()).sorted() {
      if not visit(id) { return }
    }
  }
}

pub fn approved_matches(new: Usage, state: State) -> List<Match> {
  var matches = List<Match>(), seen = Set<Text>()

  // An approval isn't a duplicate of itself, or of the one that it replaces.
  if new.is_approved and new.subject is some(about) { seen.add(about.key()) }
  search(
    new,
    state.approved,
    it => it.likeness,
    id => {
      if seen.add(id) and state.approved.get(id) is some(approval) {
        add_if_alike(edit matches, new, approval.usage())
      }

      matches.size < max_matches
    },
  )

  if new.is_approved or matches.size == max_matches { return matches }
  for known in same_part.entries_missed_by(new, state, max_matches) {
    add_for_part(edit matches, known)
    if matches.size == max_matches { return matches }
  }

  matches
}

// The subject's own generated spellings come first, since a story may need correcting. Approved
// spellings are next, and then the other generated ones.
fn all_matches(new: Usage, state: State) -> List<Match> {
  var matches = List<Match>(), seen = Set<Text>()
  if new.subject is some(about) {
    for row in state.issued.all_with_key(it => it.subject, about.key()) {
      seen.add(row.key())
      add_if_alike(edit matches, new, row.value().usage)
      if matches.size == max_matches { return matches }
    }
  }

  matches.extend(approved_matches(new, state).first_items(max_matches - matches.size))
  if matches.size == max_matches { return matches }
  search(
    new,
    state.issued,
    it => it.likeness,
    id => {
      if seen.add(id)
          and state.issued.get(id)?.usage is some(known)
          and not state.supersedes(known) {
        add_if_alike(edit matches, new, known)
      }

      matches.size < max_matches
    },
  )

  matches
}

fn add_if_alike(edit matches: List<Match>, new: Usage, known: Usage) {
  if likeness.likeness(new, known) is some(how) {
    matches.push(Match { usage: known, likeness: how })
  }
}

fn add_for_part(edit matches: List<Match>, known: Usage) {
  is_near_already = matches.any(found => found.usage == known)
  if not is_near_already { matches.push(Match { usage: known, likeness: :same_part }) }
}

// Returns whether there was anything to flag.
fn raise(edit state: State, edit tx: Tx, usage: Usage, take matches: List<Match>) -> Bool {
  if matches.is_empty() { return false }
  state.flags.insert(tx.new_id(), Flag { usage, matches, member: tx.user_id, raised_at: tx.now })
  true
}

// Unless it was on record before, it is now, and a flag has whatever the search found near it.
pub spec fn was_compared(usage: Usage, before: State, after: State) -> Bool {
  if before.is_on_record(usage) { return true }
  matches = all_matches(usage, before)
  (any id: Text { after.issued.row(id)?.usage == usage })
    and if matches.size > 0 {
      any id: Text {
        after.flags.row(id) is some(flag) and flag.usage == usage and flag.matches == matches
      }
    }
}

// Records that a reporter is being given a generated spelling, and returns the record's id. Only a
// spelling that isn't on record can raise a flag, so repeating one never brings back a dismissed
// flag.
pub fn issue(edit state: State, edit tx: Tx, usage: Usage) -> Text {
  claim was_compared(usage, old state, state)
  claim (old state).issued.row(result) is none
  claim state.issued.row(result) is some(own) and own.usage == usage and own.times_given == 1

  issued = match earliest_like(usage, state) {
    some((_, first)) => Issued { usage, member: first.member, is_repeat: true, is_final: false }
    none => Issued { usage, member: tx.user_id }
  }

  if not state.is_on_record(usage) {
    _ = raise(edit state, edit tx, usage, all_matches(usage, state))
  }

  record = tx.new_id()
  state.issued.insert(record, issued)
  record
}

// The id and the row that this spelling is compared by, if it's on record.
fn earliest_like(usage: Usage, state: State) -> (Text, Issued)? {
  state.issued.all_with_key(it => it.identity, usage.identity()).limit(1).to_list().first()
}

// Undoes one call of `issue`. The spelling and its flags stay if another lookup was given it too,
// and it's then compared as the earliest of those wrote it.
pub fn take_back(edit state: State, record: Str) {
  claim keeps_other_rows(record, old state, state)
  claim (old state).issued.row(record) is some(was) and match state.issued.row(record) {
    some(now) => now == Issued { ..was, times_given: now.times_given }
      and was.times_given != 1
      and now.times_given + 1 == was.times_given
    none => was.times_given == 1
  }

  claim (old state).issued.row(record)?.usage is some(usage)
    and if state.issued.row(record) is none and not state.is_on_record(usage) {
      has_lost_flags_of(usage, old state, state)
    } else {
      identical(state.flags, old state.flags)
    }

  issued = state.issued.get(record) else panic("a lookup's spelling isn't on record")
  if issued.times_given != 1 {
    return state.issued.put(record, Issued { ..issued, times_given: issued.times_given - 1 })
  }

  state.issued.remove(record)
  if earliest_like(issued.usage, state) is some((next, _)) {
    _ = state.issued.update(next, row => { row.is_repeat = false })
  }

  if not state.is_on_record(issued.usage) { remove_flags(edit state, issued.usage) }
}

// Each other row is as it was, except that it may have stopped being a repeat.
spec fn keeps_other_rows(record: Str, before: State, after: State) -> Bool {
  every id: Text {
    id == record or match (before.issued.row(id), after.issued.row(id)) {
      (some(was), some(now)) => now.usage == was.usage
        and now.member == was.member
        and now.times_given == was.times_given
        and (was.is_repeat or not now.is_repeat)
      (was, now) => was is none and now is none
    }
  }
}

// This generated spelling's own flags are gone, and each other flag is as it was.
spec fn has_lost_flags_of(usage: Usage, before: State, after: State) -> Bool {
  every id: Text {
    flag = before.flags.row(id)
    is_own = flag?.usage is some(its) and not its.is_approved and its.identity() == usage.identity()
    after.flags.row(id) == if is_own { none } else { flag }
  }
}

fn remove_flags(edit state: State, usage: Usage) {
  claim has_lost_flags_of(usage, old state, state)

  ids = state.flags.all_with_key(it => it.generated, usage.identity()).keys()
  for done, id in ids {
    invariant every other: Text {
      state.flags.row(other)
        == if ids[..done].has(other) { none } else { (old state).flags.row(other) }
    }

    state.flags.remove(id)
  }
}

// Records that a lookup was deleted while it had its spelling. The later of two such repeats could
// never be compared, and no quota limits them, so it's dropped.
pub fn make_final(edit state: State, record: Str) {
  issued = state.issued.get(record) else panic("a lookup's spelling isn't on record")
  if not issued.is_repeat { return }
  state.issued.put(record, Issued { ..issued, is_final: true })
  finals = state.issued.all_with_key(it => it.final, issued.usage.identity()).to_list()
  [_, (id, later)] = finals else return
  state.issued.remove(id)
  if not (later.is_repeat and state.has_final(later.usage)) { panic("that row was still needed") }
}

// Saves an approval, and returns whether it raised a flag. Sending the same one again doesn't, and
// nor does changing its parts, unless a generated spelling differs from them.
pub fn approve(edit state: State, edit tx: Tx, approval: Approval) -> Bool {
  key = approval.subject.key()
  earlier = state.approved.get(key)
  state.approved.put(key, approval)
  usage = approval.usage()

  // The search for these is too slow to make twice.
  var differing: List<Usage>? = none
  if earlier?.usage().identity() == usage.identity() {
    if earlier?.part_keys() == approval.part_keys() { return false }
    differing = same_part.spellings_missing(approval, state, max_matches)
    if differing is some([]) { return false }
  }

  var matches = all_matches(usage, state)
  if matches.size < max_matches {
    for known in differing else same_part.spellings_missing(approval, state, max_matches) {
      add_for_part(edit matches, known)
    }

    matches.truncate(max_matches)
  }

  raise(edit state, edit tx, usage, matches)
}

// The subject's generated spellings count again, and nothing was compared with them in between.
pub fn withdraw(edit state: State, edit tx: Tx, about: Subject) {
  state.approved.remove(about.key())
  revived = state.issued.all_with_key(it => it.subject, about.key()).map(row => row.value().usage)
  for usage in revived {
    _ = raise(edit state, edit tx, usage, all_matches(usage, state))
  }
}

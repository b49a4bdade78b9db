// The record of who was given which generated spelling. A spelling may be in print, so it outlasts
// its lookup and its reporter's account, and only leaves when each lookup has taken it back.
import server/saved_state { Tx }
import server/store
import ./access
import ./duplicates
import ./flags
import ./likeness { Identity, Usage }
import ./older_rows { IssuedV1 }
import ./state { State }

// A spelling as one lookup was given it. `member` is the first who was given that spelling at all.
pub data Issued { usage: Usage, member: Text, standing: Standing }

pub Issued is store.Row {
  version = 2
  fn upgrade(take old: IssuedV1) -> Issued { old.upgraded() }
}

// A row's place among those with the same identity.
pub type Standing =
  // It's the earliest, and the one that's compared with others. Its lookup may have been deleted.
  | first
  // It isn't compared unless every earlier row is taken back, which makes it the first.
  | repeat
  // It's a repeat whose lookup was deleted, so nobody can take it back. A spelling has one at most.
  | deleted_repeat
  // It's a first row that stands for several lookups. Only an earlier release made these.
  | counted(lookups: Several)

pub type Several = Int where it >= 2

pub fn Standing.is_repeat(self) -> Bool { self is :repeat | :deleted_repeat }

// How many lookups have to take the row back before it leaves the record.
fn Standing.lookups(self) -> Int {
  if self is :counted(count) { count } else { 1 }
}

// What a lookup keeps to show that its spelling was compared and put on record.
pub type Receipt =
  | row(id: Text)
  // It's from a release before answers could be taken back, so its spelling always stays.
  | permanent

// The last four leave out repeats, which aren't compared and use none of a quota.
pub data IssuedIndexes {
  identity: store.Index<Identity>,
  deleted_repeat: store.Index<Identity>,
  likeness: store.Index<Text>,
  member: store.Index<Text>,
  subject: store.Index<Text>,
  word: store.Index<Text>,
}

pub IssuedIndexes is store.Indexes<Text, Issued> {
  fn add_keys(edit self, _id: Text, issued: Issued) {
    @identity.add(issued.usage.identity())
    if issued.standing is :deleted_repeat { @deleted_repeat.add(issued.usage.identity()) }
    if issued.standing.is_repeat() { return }
    @member.add(issued.member)
    if issued.usage.subject is some(about) { @subject.add(about.key()) }
    for key in issued.usage.keys() { @likeness.add(key) }
    for outline in Set.of(issued.usage.name.word_outlines()) { @word.add(outline) }
  }
}

// Unless it was on record before, it is now, and a flag has whatever the search found near it.
pub spec fn was_compared(usage: Usage, before: State, after: State) -> Bool {
  if before.is_on_record(usage) { return true }
  matches = duplicates.near_generated(usage, before)
  (any id: Text { after.issued.row(id)?.usage == usage })
    and if matches.size > 0 {
      any id: Text {
        after.flags.row(id) is some(flag) and flag.usage == usage and flag.matches == matches
      }
    }
}

// Records that a reporter is being given a generated spelling, and returns its row's id. Only a
// spelling that isn't on record can raise a flag, so repeating one never brings back a dismissed
// flag.
pub fn issue(edit state: State, edit tx: Tx, usage: Usage) -> Text {
  claim was_compared(usage, old state, state)
  claim (old state).issued.row(result) is none
  claim state.issued.row(result) is some(own) and own.usage == usage and own.standing.lookups() == 1

  issued = match earliest_like(usage, state) {
    some((_, first)) => Issued { usage, member: first.member, standing: :repeat }
    none => Issued { usage, member: tx.user_id, standing: :first }
  }

  if not state.is_on_record(usage) {
    _ = flags.raise(edit state, edit tx, usage, duplicates.near_generated(usage, state))
  }

  id = tx.new_id()
  state.issued.insert(id, issued)
  id
}

// The id and the row that this spelling is compared by, if it's on record.
fn earliest_like(usage: Usage, state: State) -> (Text, Issued)? {
  state.issued.all_with_key(it => it.identity, usage.identity()).limit(1).to_list().first()
}

// Undoes one call of `issue`. The spelling and its flags stay if another lookup was given it too,
// and it's then compared as the earliest of those wrote it.
pub fn take_back(edit state: State, id: Str) {
  claim keeps_other_rows(id, old state, state)
  claim (old state).issued.row(id) is some(was) and match state.issued.row(id) {
    some(now) => now == Issued { ..was, standing: now.standing }
      and now.standing.is_repeat() == was.standing.is_repeat()
      and now.standing.lookups() + 1 == was.standing.lookups()
    none => was.standing.lookups() == 1
  }

  claim (old state).issued.row(id)?.usage is some(usage)
    and if state.issued.row(id) is none and not state.is_on_record(usage) {
      flags.has_lost_own(usage, old state, state)
    } else {
      identical(state.flags, old state.flags)
    }

  issued = state.issued.get(id) else panic("a lookup's spelling isn't on record")
  if issued.standing is :counted(count) {
    standing: Standing = if count == 2 { :first } else { :counted(count - 1) }
    return state.issued.put(id, Issued { ..issued, standing })
  }

  state.issued.remove(id)
  if earliest_like(issued.usage, state) is some((next, _)) {
    _ = state.issued.update(next, row => if row.standing.is_repeat() { row.standing = :first })
  }

  if not state.is_on_record(issued.usage) { flags.remove_own(edit state, issued.usage) }
}

// Each other row is as it was, except that it may have stopped being a repeat.
spec fn keeps_other_rows(id: Str, before: State, after: State) -> Bool {
  every other: Text {
    other == id or match (before.issued.row(other), after.issued.row(other)) {
      (some(was), some(now)) =>
        is_intact(was, now) and now.standing.lookups() == was.standing.lookups()
      (was, now) => was is none and now is none
    }
  }
}

// Records that a row's lookup was deleted. This changes no answer, and only limits the record's
// size: a member could otherwise look a name up and delete it without end, adding a repeat each
// time.
pub fn mark_deleted(edit state: State, id: Str) {
  issued = state.issued.get(id) else panic("a lookup's spelling isn't on record")
  if not issued.standing.is_repeat() { return }
  state.issued.put(id, Issued { ..issued, standing: :deleted_repeat })

  // The earlier of two is never taken back, so the later could never become the first.
  deleted = state.issued.all_with_key(it => it.deleted_repeat, issued.usage.identity()).to_list()
  [_, (later_id, later)] = deleted else return
  state.issued.remove(later_id)

  // This always holds, as the earlier one stays. The prover can't tell that from the index, and
  // needs it to show that the change passes `may_change`.
  if not is_spare(later, state) { panic("that row was still needed") }
}

// The store's rule for a row that a change edits or removes.
pub fn may_change(id: Str, was: Issued, now: Issued?, before: State, after: State, tx: Tx) -> Bool {
  if now is some(edited) and not is_intact(was, edited) { return false }
  lookups_lost = was.standing.lookups() - (now?.standing.lookups() else 0)
  lookups_lost <= 0
    or is_spare(was, after)
    or lookups_lost == 1 and is_taken_back(id, before, after, tx)
}

// It has the same spelling and member, and hasn't been hidden from comparisons as a repeat.
fn is_intact(was: Issued, now: Issued) -> Bool {
  now.usage == was.usage
    and now.member == was.member
    and (was.standing.is_repeat() or not now.standing.is_repeat())
}

// A repeat may go if a deleted one keeps its spelling on record for good.
fn is_spare(issued: Issued, state: State) -> Bool {
  issued.standing.is_repeat()
    and state.issued.count_by(it => it.deleted_repeat, issued.usage.identity()) > 0
}

// Whether this change takes back the answer that gave one of the member's lookups this row.
fn is_taken_back(id: Str, before: State, after: State, tx: Tx) -> Bool {
  viewer = access.writer_for(tx)
  not after.lookups.all_changes(before.lookups, (_, old_row, new_row) => {
    was = access.read_lookup(viewer, old_row else return true) else return true
    now = access.read_lookup(viewer, new_row else return true) else return true
    was.row_id() != id or now.row_id() == id or now.answered >= was.answered
  })
}

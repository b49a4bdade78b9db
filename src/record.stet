// The record of the generated spellings that reporters were given.
import server/saved_state { Tx }
import ./duplicates
import ./flags
import ./likeness { Usage }
import ./state { Issued, State }

// Unless it was on record before, it is now, and a flag has whatever the search found near it.
pub spec fn was_compared(usage: Usage, before: State, after: State) -> Bool {
  if before.is_on_record(usage) { return true }
  matches = duplicates.near_generated(usage, before)
  (any id: Text { after.issued.row(id)?.usage == usage })
    and if matches.size > 0 {
      any id: Text {
        after.flags.row(id) is some(flag) and flag.usage == usage and flag.matches == matches
      }
    }
}

// Records that a reporter is being given a generated spelling, and returns the record's id. Only a
// spelling that isn't on record can raise a flag, so repeating one never brings back a dismissed
// flag.
pub fn issue(edit state: State, edit tx: Tx, usage: Usage) -> Text {
  claim was_compared(usage, old state, state)
  claim (old state).issued.row(result) is none
  claim state.issued.row(result) is some(own) and own.usage == usage and own.times_given == 1

  issued = match earliest_like(usage, state) {
    some((_, first)) => Issued { usage, member: first.member, is_repeat: true, is_final: false }
    none => Issued { usage, member: tx.user_id }
  }

  if not state.is_on_record(usage) {
    _ = flags.raise(edit state, edit tx, usage, duplicates.near_generated(usage, state))
  }

  record = tx.new_id()
  state.issued.insert(record, issued)
  record
}

// The id and the row that this spelling is compared by, if it's on record.
fn earliest_like(usage: Usage, state: State) -> (Text, Issued)? {
  state.issued.all_with_key(it => it.identity, usage.identity()).limit(1).to_list().first()
}

// Undoes one call of `issue`. The spelling and its flags stay if another lookup was given it too,
// and it's then compared as the earliest of those wrote it.
pub fn take_back(edit state: State, record: Str) {
  claim keeps_other_rows(record, old state, state)
  claim (old state).issued.row(record) is some(was) and match state.issued.row(record) {
    some(now) => now == Issued { ..was, times_given: now.times_given }
      and was.times_given != 1
      and now.times_given + 1 == was.times_given
    none => was.times_given == 1
  }

  claim (old state).issued.row(record)?.usage is some(usage)
    and if state.issued.row(record) is none and not state.is_on_record(usage) {
      flags.has_lost_own(usage, old state, state)
    } else {
      identical(state.flags, old state.flags)
    }

  issued = state.issued.get(record) else panic("a lookup's spelling isn't on record")
  if issued.times_given != 1 {
    return state.issued.put(record, Issued { ..issued, times_given: issued.times_given - 1 })
  }

  state.issued.remove(record)
  if earliest_like(issued.usage, state) is some((next, _)) {
    _ = state.issued.update(next, row => { row.is_repeat = false })
  }

  if not state.is_on_record(issued.usage) { flags.remove_own(edit state, issued.usage) }
}

// Each other row is as it was, except that it may have stopped being a repeat.
spec fn keeps_other_rows(record: Str, before: State, after: State) -> Bool {
  every id: Text {
    id == record or match (before.issued.row(id), after.issued.row(id)) {
      (some(was), some(now)) => now.usage == was.usage
        and now.member == was.member
        and now.times_given == was.times_given
        and (was.is_repeat or not now.is_repeat)
      (was, now) => was is none and now is none
    }
  }
}

// Records that a lookup was deleted while it had its spelling. The later of two such repeats could
// never be compared, and no quota limits them, so it's dropped.
pub fn make_final(edit state: State, record: Str) {
  issued = state.issued.get(record) else panic("a lookup's spelling isn't on record")
  if not issued.is_repeat { return }
  state.issued.put(record, Issued { ..issued, is_final: true })
  finals = state.issued.all_with_key(it => it.final, issued.usage.identity()).to_list()
  [_, (id, later)] = finals else return
  state.issued.remove(id)
  if not (later.is_repeat and state.has_final(later.usage)) { panic("that row was still needed") }
}

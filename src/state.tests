// These tests break each rule in `State.rules` on purpose. The routes never do, so nothing else
// would notice if a rule were weakened or removed.
import ./record { Standing }
import ./rows
import ./samples { house_style }

// Returns whether the rules let this member make an edit, starting from rows in each table.
fn is_allowed(
  user_id: Str,
  role: Int,
  make_edit: fn(edit State),
  standing: Standing = :first,
) -> Bool {
  var before = State {}
  before.styles.put(1, house_style())
  before.approved.put("village", approval_for("Village"))
  set_answers(edit before, 1, receipt: :row("0"))
  before.issued.put("0", Issued { usage: usage(0), member: "ann", standing })
  flag = Flag { usage: usage(0), matches: [], member: "ann", raised_at: Moment.epoch() }
  before.flags.put("0", flag)
  before.flags.put("approved", Flag { ..flag, usage: Usage { ..usage(0), is_approved: true } })
  before.issued.put("bo's", Issued { usage: usage(-1), member: "bo", standing: :first })
  before.issued.put("repeat", Issued { usage: usage(-1), member: "bo", standing: :repeat })
  var after = copy before, tx = saved_state.fake_tx(user_id, Moment.epoch(), role)
  make_edit(edit after)
  saved_state.run_rules(before, after, edit tx)
  tx.broken_rule is none
}

fn approval_for(label: Str) -> Approval { rows.approval(label, "زرمان", "Zarman") }
fn usage(number: Int) -> Usage { rows.usage("", "زر", "Zar {number}") }

fn add_lookup(edit state: State, owner: Str, number: Int, reader: Str = "ann") {
  state.lookups.put((owner, "{number}"), Private(reader, rows.lookup("زر")))
}

fn set_answers(edit state: State, answered: Int, receipt: Receipt? = none) {
  state.lookups.put(("ann", "0"), Private("ann", Lookup { ..rows.lookup("زر"), answered, receipt }))
}

test "only an editor changes the approved list" {
  role = each(0, editor_role)
  expect is_allowed("ann", role, state => state.approved.remove("village")) == (role > 0)
  expect is_allowed("ann", role, state => state.approved.put("river", approval_for("River")))
    == (role > 0)
}

test "an approval is filed under its subject" {
  expect not is_allowed("ann", editor_role, state => state.approved.put("x", approval_for("River")))
}

test "only an editor adds a version of the style, and nobody changes an old one" {
  role = each(0, editor_role)
  expect is_allowed("ann", role, state => state.styles.put(2, house_style())) == (role > 0)
  expect not is_allowed("ann", role, state => state.styles.remove(1))
}

test "a member changes only their own lookups" {
  expect is_allowed("ann", 0, state => add_lookup(edit state, "ann", 1))
  expect not is_allowed("bo", editor_role, state => state.lookups.remove(("ann", "0")))
  expect not is_allowed("bo", 0, state => add_lookup(edit state, "ann", 1, reader: "bo"))
  expect not is_allowed("bo", 0, state => add_lookup(edit state, "bo", 1, reader: "ann"))
}

test "a member has at most 100,000 lookups" {
  count = each(100_000, 100_001)
  expect is_allowed("ann", 0, state => for i in 0..count { add_lookup(edit state, "ann", i) })
    == (count == 100_000)
}

test "a removed member's lookups are deleted, and nobody else's are" {
  var state = State {}, tx = rows.tx_of("ann")
  for owner in ["ann", "bo"] { add_lookup(edit state, owner, 0, reader: owner) }
  state.remove_member(edit tx, "ann")
  expect state.lookups.size() == 1 and state.lookups.has(("bo", "0"))
}

test "only an editor dismisses a flag, and nobody removes a spelling that a lookup has" {
  role = each(0, editor_role)
  expect is_allowed("ann", role, state => state.flags.remove("0")) == (role > 0)
  expect not is_allowed("ann", role, state => state.issued.remove("0"))
}

test "a spelling only leaves the record as the last lookup that has it takes it back" {
  (standing, answered, receipt) =
    (each<Standing>(:first, :counted(2)), each(0, 1), each<Receipt?>(none, :row("0")))
  (role, removed) = (each(0, editor_role), each("0", "bo's"))
  can_remove = is_allowed("ann", role, state => {
    set_answers(edit state, answered, receipt)
    state.issued.remove(removed)
  }, standing)

  expect can_remove == (standing is :first and answered == 0 and receipt is none and removed == "0")
  expect not is_allowed("ann", role, state => {
    state.lookups.remove(("ann", "0"))
    state.issued.remove("0")
  })
}

test "taking a spelling back lowers its count by one at most, and changes nothing else of it" {
  (left, number, member) = (each<Standing>(:first, :counted(2)), each(0, 1), each("ann", "bo"))
  can_change = is_allowed("ann", 0, state => {
    set_answers(edit state, 0)
    state.issued.put("0", Issued { usage: usage(number), member, standing: left })
  }, standing: :counted(3))

  expect can_change == (left == :counted(2) and number == 0 and member == "ann")
}

test "nobody hides a spelling from comparisons by calling it a repeat" {
  standing = each<Standing>(:repeat, :deleted_repeat)
  expect not is_allowed("ann", each(0, editor_role), state => {
    state.issued.put("0", Issued { usage: usage(0), member: "ann", standing })
  })
}

test "only a repeat can be dropped, and only if another keeps its spelling on record for good" {
  (removed, standing) = (each("repeat", "bo's"), each<Standing>(:repeat, :deleted_repeat))
  can_remove = is_allowed("ann", 0, state => {
    state.issued.put("other", Issued { usage: usage(-1), member: "bo", standing })
    state.issued.remove(removed)
  })

  expect can_remove == (removed == "repeat" and standing is :deleted_repeat)
}

test "a reporter who takes a spelling back may remove its own flag, and not an approval's" {
  flag = each("0", "approved")
  can_remove = is_allowed("ann", 0, state => {
    set_answers(edit state, 0)
    state.issued.remove("0")
    state.flags.remove(flag)
  })

  expect can_remove == (flag == "0")
}

test "a member is the first to be given at most 100,000 spellings" {
  set_time_limit(120s)
  count = each(100_000, 100_001)
  is_within = is_allowed(
    "ann",
    0,
    state => for i in 1..count {
      state.issued.put("{i}", Issued { usage: usage(i), member: "ann", standing: :first })
    },
  )

  expect is_within == (count == 100_000)
}

import random
import ./approved
import ./parts { Part }
import ./rows
import ./samples { name }
import ./state { Match }

// Its names are all written alike, but different parts fit them.
fn drawn_usage(edit rng: random.Rng) -> Usage {
  rows.usage(
    ["", "Port", "PORT", "Farm"][rng.below(4)],
    ["زر سيسى", "زر سيسي", "زرسيسي", "زر سَيسي"][rng.below(4)],
    ["Zar Sisi", "Zur Sisi"][rng.below(2)],
  )
}

// What the editor is told of a new part, a new spelling, an approval and its withdrawal.
fn later_flags(take state: State, take tx: Tx) -> List<(Usage, List<Match>)> {
  state.flags.clear()
  for label in ["Hill", "Port"] {
    part = Part { name: name("سِيسي"), spelling: "Sissi" }
    approval = rows.approval(label, "قم سيسي", "Qum Sissi", [part])
    _ = approved.save(edit state, edit tx, approval)
    approved.remove(edit state, edit tx, approval.subject)
  }

  _ = issue(edit state, edit tx, rows.usage("Town", "زر", "Zir Sisi"))
  state.flags.all().values().map(flag => (flag.usage, flag.matches))
}

// This needs no model, and covers the order of a flag's near duplicates too.
test "later flags are just as if the answers that were taken back had never been given" (
  seed: u64,
) {
  set_time_limit(120s)
  var rng = random.new(seed), state = State {}, tx = rows.tx_of("ann")
  var given = Map<Text, Usage>(), undeleted = List<Text>()
  for _ in 0..rng.below(50) {
    if undeleted.is_empty() or rng.below(5) < 3 {
      usage = drawn_usage(edit rng)
      record = issue(edit state, edit tx, usage)
      given.put(record, usage)
      undeleted.push(record)
      continue
    }

    record = undeleted.remove(rng.below(undeleted.size))
    if rng.below(2) == 0 {
      mark_deleted(edit state, record)
    } else {
      take_back(edit state, record)
      given.retain((other, _) => other != record)
    }
  }

  var without = State {}, other_tx = rows.tx_of("ann")
  for _, usage in given { _ = issue(edit without, edit other_tx, usage) }
  expect later_flags(state, tx) == later_flags(without, other_tx)
}

test "a spelling that's taken back loses each flag of its own, and no approval's" {
  var state = State {}, tx = rows.tx_of("ann")
  farm = rows.usage("Farm", "دل", "Dal")
  port = rows.usage("Port", "دل", "Dil")
  _ = issue(edit state, edit tx, farm)
  record = issue(edit state, edit tx, port)
  approval = rows.approval("Port", "دل", "Dil")
  expect approved.save(edit state, edit tx, approval)
  approved.remove(edit state, edit tx, approval.subject)
  expect state.flags.all().values().map(flag => flag.usage) == [port, approval.usage(), port]

  take_back(edit state, record)
  expect state.flags.all().values().map(flag => flag.usage) == [approval.usage()]
}

test "a shared spelling stays in its first reporter's quota, even from a row that counts lookups" {
  (standing, count) = each<(Standing, Int)>((:first, 1), (:counted(2), 2), (:counted(3), 3))
  var state = State {}, tx = rows.tx_of("bo")
  first = rows.usage("Port", "دل", "Dal")
  second = Usage { ..first, name: name("دَل") }
  older = tx.new_id()
  state.issued.put(older, Issued { usage: first, member: "ann", standing })
  record = issue(edit state, edit tx, second)
  for _ in 0..count {
    expect state.issued.all_with_key(it => it.member, "ann").keys() == [older]
    take_back(edit state, older)
  }

  expect state.issued.all().to_list()
    == [(record, Issued { usage: second, member: "ann", standing: :first })]
}

test "looking a name up and deleting it, over and over, doesn't fill the record" {
  is_newest_first = each(false, true)
  var state = State {}, tx = rows.tx_of("ann")
  usage = rows.usage("Port", "دل", "Dal")
  records = List.filled_by(10, _ => issue(edit state, edit tx, usage))
  for record in if is_newest_first { records.reversed() } else { records } {
    mark_deleted(edit state, record)
  }

  expect state.issued.all().keys() == records[..2]
}

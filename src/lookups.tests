import ./rows
import ./samples { house_style }
import ./state { Flag }

// Its rows are from a release in which answers couldn't be taken back.
test "an older lookup takes its answers back, and the spelling and flag that were saved stay" {
  var state = State {}, tx = rows.tx_of("ann")
  state.styles.put(1, house_style())
  first = rows.lookup("زرمان")
  second = outcomes.answered(first, outcome_of(first, state), 1, 2)
  done = Lookup {
    ..outcomes.answered(second, outcome_of(second, state), 2, 4),
    receipt: :permanent,
  }

  usage = rows.usage("", "زرمان", "Zirman")
  state.issued.put("old", record.Issued { usage, member: "ann", standing: :first })
  state.flags.put("old", Flag { usage, matches: [], member: "ann", raised_at: tx.now })
  viewer = access.writer_for(tx)

  _ = save_taken_back(edit state, "ann", "id", done, 2)
  expect access.lookup(state, viewer, "id") == second

  // They stay even if the spelling is reached again, and taken back again.
  sent = Answer { question: 2, choice: 4 }
  report = save_answer(edit state, edit tx, "id", second, outcome_of(second, state), sent)
  expect report.spelling == "Zirman"
  for number in [2, 1] {
    _ = save_taken_back(edit state, "ann", "id", access.lookup(state, viewer, "id"), number)
  }

  expect access.lookup(state, viewer, "id") == first
  expect state.issued.all().keys() == ["old"] and state.flags.all().keys() == ["old"]
}

import ./samples { house_style, name }

// A lookup that was saved before `readings_version` was.
fn old_outcome(text: Str) -> Outcome {
  var state = State {}
  state.styles.put(1, house_style())
  lookup = Lookup { name: name(text), subject: none, style_version: 1, started_at: Moment.epoch() }
  outcome_of(lookup, state)
}

test "a lookup has to be made again if its name has lost a reading since it began" {
  expect old_outcome(each("زَرْسِيٰ", "زَرْسِىٰ", "زرسيٰ زر")) fails error.Error { status: 409, .. }
}

test "any other lookup goes on as it did" {
  expect old_outcome(each("زرسىٰ", "زَرْسَيٰ", "زرسي", "زريٰس", "زِ يٰ")) succeeds
}

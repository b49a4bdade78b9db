import ./rows

test "each kind of row that an earlier release put on record has its standing" {
  row = IssuedV1 { usage: rows.usage("Port", "دل", "Dal"), member: "ann" }
  expect row.standing() == :first
  expect IssuedV1 { ..row, times_given: 2 }.standing() == :counted(2)
  expect IssuedV1 { ..row, is_repeat: true }.standing() == :repeat
  expect IssuedV1 { ..row, is_repeat: true, is_final: true }.standing() == :deleted_repeat
  expect IssuedV1 { ..row, is_final: true }.standing() == :first
}

test "an earlier release's lookup has a receipt just if it was given a spelling" {
  new = rows.lookup("دل")
  lookup = LookupV1 { name: new.name, subject: none, style_version: 1, started_at: new.started_at }
  expect lookup.upgraded() == new
  expect LookupV1 { ..lookup, is_issued: true }.upgraded().receipt == :permanent
  expect LookupV1 { ..lookup, is_issued: true, record: "7" }.upgraded().receipt == :row("7")
}

test "an earlier release's lookup keeps its answers, and all that it began with" {
  Usage { name, subject: about, .. } = rows.usage("Port", "دل زر", "Dal Zar")
  (offer, span) = (Offer { at: 0, size: 2, english: "Dal" }, Span { shared: ['D'], turns: [none] })
  started_at = Moment.from_ms(9)
  now = LookupV1 {
    name,
    subject: about,
    style_version: 3,
    started_at,
    answered: 4,
    chosen: span,
    readings_version: 5,
    afresh: [2],
    offers: [offer],
  }.upgraded()

  expect now.name == name and now.subject == about and now.started_at == started_at
  expect now.style_version == 3 and now.answered == 4 and now.readings_version == 5
  expect now.chosen == span and now.afresh == [2] and now.offers == [offer]
}

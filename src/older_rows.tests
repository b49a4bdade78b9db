import ./rows

test "each kind of row that an earlier release put on record has its standing" {
  row = IssuedV1 { usage: rows.usage("Port", "دل", "Dal"), member: "ann" }
  expect row.standing() == :first
  expect IssuedV1 { ..row, times_given: 2 }.standing() == :counted(2)
  expect IssuedV1 { ..row, is_repeat: true }.standing() == :repeat
  expect IssuedV1 { ..row, is_repeat: true, is_final: true }.standing() == :deleted_repeat
  expect IssuedV1 { ..row, is_final: true }.standing() == :first
}

test "an earlier release's lookup has a receipt just if it was given a spelling" {
  new = rows.lookup("دل")
  lookup = LookupV1 { name: new.name, subject: none, style_version: 1, started_at: new.started_at }
  expect lookup.upgraded() == new
  expect LookupV1 { ..lookup, is_issued: true }.upgraded().receipt == :permanent
  expect LookupV1 { ..lookup, is_issued: true, record: "7" }.upgraded().receipt == :row("7")
}

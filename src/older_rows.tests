import ./rows

test "each kind of row that an earlier release put on record has its standing" {
  row = IssuedV1 { usage: rows.usage("Port", "دل", "Dal"), member: "ann" }
  expect row.standing() == :first
  expect IssuedV1 { ..row, times_given: 2 }.standing() == :counted(2)
  expect IssuedV1 { ..row, is_repeat: true }.standing() == :repeat
  expect IssuedV1 { ..row, is_repeat: true, is_final: true }.standing() == :deleted_repeat
  expect IssuedV1 { ..row, is_final: true }.standing() == :first
}

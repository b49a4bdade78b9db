test "a saved subject reads back the same, and stretching it changes nothing" (a: Text, b: Text) {
  if parse(a) is some(parsed) { expect parse(parsed.label) == parsed }
  expect parse("{a}ـ{b}") == parse(a + b)
}

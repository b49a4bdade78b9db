import ./samples { house_style, style_with }

test "each seat of a hamza has the hamza's mapping" {
  expect style_with(`"ء": [""]`, `"ء": ["'"]`).sounds(each('ء', 'أ', 'ؤ', 'ئ')) == ["'"]
  expect house_style().sounds('گ') is none
}

test "a mapping's letter may be stretched" { expect style_with(`"ه"`, `"هـ"`) == house_style() }

test "a style that's incomplete, or that maps what it can't, is refused" {
  expect style_with(`"ب": ["b"],`, "") fails json.Error { .. }
  expect style_with(`"پ"`, each(`"ا"`, `"p"`, `"پپ"`, `"بـ"`)) fails json.Error { .. }
  expect style_with(`["b"]`, each(`[]`, `["B"]`, `["b b"]`, `["bbbbb"]`)) fails json.Error { .. }
  expect style_with(`"ei"`, each(`""`, `"'"`)) fails json.Error { .. }
}

test "the style says which consonants are spelled twice" {
  expect ["r", "sh", "'"].map(sound => house_style().second(sound)) == ["r", "", ""]
  expect style_with("single_letters", "all").second("sh") == "sh"
  expect style_with("single_letters", "off").second("r") == ""
}

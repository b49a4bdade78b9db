import ./samples { name }

test "a part's name is consecutive whole words, apart from marks" {
  whole = name("أبو نَصْر-الله موسیٰ")
  for words in ["أبو", "نُصّر", "نصـــر الله", "الله موسى", "موسي", "أَبُو نصر الله موسىٰ"] {
    expect is_in_name(name(words), whole)
  }

  for words in ["ابو", "بو", "نص", "نصرالله", "ال له", "أبو الله", "الله نصر", "موسى زرم"] {
    expect not is_in_name(name(words), whole)
  }
}

test "a part's spelling is consecutive whole words, letter for letter" {
  whole = "Zarmane Zarm al-Qarz\u{a0}Ra’s"
  for words in ["Zarmane", "Zarm", "al", "Qarz", "Zarm al", "al-Qarz", "Ra’s", whole] {
    expect is_in_spelling(words, whole)
  }

  for words in ["", "Zar", "arm", "zarm", "al Qarz", "al-", "-Qarz", "Zarm ", "Ra", "Zarmane al"] {
    expect not is_in_spelling(words, whole)
  }

  expect not is_in_spelling(each("-", "Zarm -", "- Qarz"), "Zarm - Qarz")
}

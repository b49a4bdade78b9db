import ./readings
import ./samples { every_spelling, house_style, name, style_with }

test "a part's name is consecutive whole words, apart from marks" {
  whole = name("أبو نَصْر-الله موسیٰ")
  for words in ["أبو", "نُصّر", "نصـــر الله", "الله موسى", "موسي", "أَبُو نصر الله موسىٰ"] {
    expect is_in_name(name(words), whole)
  }

  for words in ["ابو", "بو", "نص", "نصرالله", "ال له", "أبو الله", "الله نصر", "موسى زرم"] {
    expect not is_in_name(name(words), whole)
  }
}

test "a part's spelling is consecutive whole words, letter for letter" {
  whole = "Zarmane Zarm al-Qarz\u{a0}Ra’s"
  for words in ["Zarmane", "Zarm", "al", "Qarz", "Zarm al", "al-Qarz", "Ra’s", whole] {
    expect is_in_spelling(words, whole)
  }

  for words in ["", "Zar", "arm", "zarm", "al Qarz", "al-", "-Qarz", "Zarm ", "Ra", "Zarmane al"] {
    expect not is_in_spelling(words, whole)
  }

  expect not is_in_spelling(each("-", "Zarm -", "- Qarz"), "Zarm - Qarz")
}

// Every spelling of a name, if these parts are approved.
fn spellings(text: Str, pairs: [(Str, Str)], house: Style = house_style()) -> List<Text> {
  written = name(text)
  usable = pairs.flat_map(pair => {
    part = Part { name: name(pair.0), spelling: pair.1 }
    part.offers_for(written).filter(offer => part.has_marks_of(written.letters, offer.at))
  })

  every_spelling(readings.graph_of(written, house, winning(usable, written, house))).keys().sorted()
}

test "a part spells whole words, with the editor's capitals" {
  pairs = [("دلموك", "Dalmook"), ("بِن", "bin")]
  expect spellings("زَرْم بْنُ دلموك", pairs) == ["Zarm bin Dalmook"]
  expect spellings("كفر دلموك زَرْم", pairs) == ["Kafr-Dalmook Zarm"]
  expect spellings(each("دلموكي", "الدلموك", "دل موك"), pairs).all(it => not it.contains("ook"))
}

test "a part needs every mark that's written, apart from a word's ending" {
  pairs = [("زَرم", "Zerm"), ("زرمى", "Zerma"), ("زر قر", "Zerker"), ("و", "Zer")]
  for text in ["زرم", "زَرم", "زرمُ", "زرمٍ", "زرمْ", "زرمى", "زرُ قرْ", "زرقر", "و"] {
    expect spellings(text, pairs) is [only] and only.starts_with("Zer")
  }

  for text in ["زُرم", "زَرْم", "زرّم", "زّرم", "زرمّ", "زرمىٰ", "زرُقر", "وَ"] {
    expect spellings(text, pairs) == spellings(text, [])
  }
}

test "the longest part or rule wins, and a part beats a compound of its length" {
  pairs = [("نصر الله", "Nasrallah"), ("نصر", "Nassr"), ("الله", "Alla"), ("عبد", "Abed")]
  expect spellings(each("نصر الله", "نصرالله"), pairs) == ["Nasrallah"]
  expect spellings("عبد الله نصر", pairs) == ["Abdullah Nassr"]
  expect spellings("عبد الزَرْم عبد", pairs) == ["Abdul Zarm Abed"]
  expect spellings("كفر زَرْم", [("كفر", "Kfar")]) == ["Kfar Zarm"]
}

test "an optional prefix is offered beside a part only if it's longer" {
  house = style_with(`"Abdul "`, `"Abdul ", "is_optional": true`)
  pairs = [("عبد", "Abed"), ("الزَرْم", "Ezzarm"), ("بوزرم", "Buzerm")]
  expect spellings("عبد الزَرْم", pairs, house) == ["Abdul Zarm", "Abed Ezzarm"]
  expect spellings("بوزرم", pairs, house) == ["Buzerm"]
}

test "a part that a longer rule covers doesn't win" {
  covered = Offer { at: 3, size: 4, english: "Alla" }
  expect winning([covered], name("عبد الله"), house_style()) == []
  expect winning([covered], name("نصر الله"), house_style()) == [covered]
}

import ./samples { house_style, spellings_of, style_with }

fn spellings(text: Str) -> List<Text> { spellings_of(text, house_style()) }

test "a prefix has the house spelling, and isn't asked about" {
  expect spellings(each("الزَرْم", "اَلزَّرْم", "ٱلزَرْم")) == ["al-Zarm"]
  expect spellings("زَرْم الأَرْم") == ["Zarm al-Arm"]
}

test "a written vowel or hamza, or too short a word, rules a prefix out" {
  expect spellings("اِلْزَرْم") == ["Ilzarm"] and spellings("أَلْزَرْم") == ["Alzarm"]
  expect spellings("اَلْم") == ["Alm"]
}

test "a prefix may assimilate to a sun letter" {
  house = style_with(`"english": "al-"`, `"english": "al-", "assimilates": true`)
  expect spellings_of("الشَّرْز", house) == ["ash-Sharz"]
  expect spellings_of("القَرْز", house) == ["al-Qarz"]

  var two_sounds = copy house
  two_sounds.letters = style_with(`["th"]`, `["th", "s"]`).letters
  expect spellings_of("الثَرْز", two_sounds) == ["as-Sarz", "ath-Tharz"]
}

test "an optional prefix leaves both readings open" {
  expect spellings("بُوزَرْم") == ["Bou Zarm", "Bouzarm"]
}

test "a compound is whole words, and says what joins it to the next" {
  expect spellings("بيت زَرْم") == ["Beit Zarm"] and spellings("كفر زَرْم") == ["Kafr-Zarm"]
  expect spellings("زَرْم كفر") == ["Zarm Kafr"]
  expect spellings("كَفْرَز") == ["Kafraz"]
  expect spellings("ابو زَرْم") == ["Abu Zarm"]
  expect spellings_of("كفر زَرْم", style_with("hyphen", "nothing")) == ["Kafrzarm"]
}

test "the longest rule wins, with or without its spaces" {
  expect spellings(each("عبد الزَرْم", "عبدالزَرْم", "عبـــد الـزَرْم")) == ["Abdul Zarm"]
  expect spellings(each("عبد الله", "عبدالله")) == ["Abdullah"]
  expect spellings("كَ فَر") == ["Ka Far"]
}

test "a rule that can't be followed is refused" {
  bad = each(`"a-", "assimilates": true`, `""`, `" al"`, `"ال"`, `"al\n"`)
  expect style_with(`"al-"`, bad) fails json.Error { .. }
}

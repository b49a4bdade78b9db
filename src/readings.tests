import ./samples { house_style, name, spellings_of, style_with }

fn spellings(text: Str) -> List<Text> { spellings_of(text, house_style()) }

test "a fully vowelled name has one reading" {
  for (text, spelling) in [
    ("زَرْمَان", "Zarman"),
    ("زُرَيْق", "Zureiq"),
    ("نُورْبِيل", "Nourbil"),
    ("خَوْزَرَة", "Khawzara"),
    ("إِزْرِم", "Izrim"),
    ("آزَرْمَى", "Azarma"),
    ("عُزَّيْل", "Uzzeil"),
    ("مَشَّار زُلّ", "Mashar Zull"),
    ("زَرْمَانِيّ", "Zarmani"),
    ("زَرْمٰنُ", "Zarman"),
    ("زُرَاة", "Zura"),
    ("زْغُرْمَا", "Zghurma"),
  ] {
    expect spellings(text) == [spelling]
  }
}

test "a long a that's written on a final ي isn't lost to a long i" {
  expect spellings("زَرْسِيٰ") == ["Zarsiya"] and spellings("زَرْسِيّٰ") == ["Zarsiyya"]
  expect spellings("زَرْسِىٰ") == ["Zarsia"]
  expect spellings("زَرْسيٰ") == ["Zarsaya", "Zarsiya", "Zarsuya"]
}

test "unwritten vowels and shaddas are left open" {
  expect spellings("زر") == ["Zar", "Zir", "Zur"]
  expect spellings("زَرم") == ["Zaram", "Zarim", "Zarm", "Zarram", "Zarrim", "Zarrum", "Zarum"]
  expect spellings("زَرْمان") == ["Zarman"]
  expect spellings("زَمان") == ["Zaman", "Zamman"]
  expect spellings("زَيل") == ["Zayal", "Zayil", "Zayul", "Zayyal", "Zayyil", "Zayyul", "Zeil"]
}

test "a word may start with two consonants, but never has three together" {
  expect spellings("زرَم") == ["Zaram", "Ziram", "Zram", "Zuram"]
  expect spellings("زْرمَل") == ["Zramal", "Zrimal", "Zrumal"]
  expect spellings("عرَم") == ["Aram", "Iram", "Uram"]
  expect spellings("أرَم") == ["Aram", "Uram"]
}

test "a letter has each sound that the style gives it" {
  expect spellings("جَرْم") == ["Garm", "Jarm"]
  expect spellings("حَجَّر") == ["Haggar", "Hajjar"]
  expect spellings_of("عَزْعَم", style_with(`"ع": [""]`, `"ع": ["'"]`)) == ["'Az'am"]
  expect graph_of(name("گَرْم"), house_style()) fails Unmapped { at: 0 }
}

test "a ة may join its word to the next" {
  expect spellings("قَرْزَة زَرْم") == ["Qarza Zarm", "Qarzat Zarm"]
  expect spellings("زَرْم اَلْقَرْزَة زَرْم") == ["Zarm al-Qarza Zarm"]
}

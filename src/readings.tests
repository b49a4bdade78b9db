import ./plain_readings { Pronunciation }
import ./samples { FewKeys, awkward_style, house_style, name, spellings_of, style_with, typed }

fn spellings(text: Str) -> List<Text> { spellings_of(text, house_style()) }

test "a fully vowelled name has one reading" {
  for (text, spelling) in [
    ("زَرْمَان", "Zarman"),
    ("زُرَيْق", "Zureiq"),
    ("نُورْبِيل", "Nourbil"),
    ("خَوْزَرَة", "Khawzara"),
    ("إِزْرِم", "Izrim"),
    ("آزَرْمَى", "Azarma"),
    ("عُزَّيْل", "Uzzeil"),
    ("مَشَّار زُلّ", "Mashar Zull"),
    ("زَرْمَانِيّ", "Zarmani"),
    ("زَرْمٰنُ", "Zarman"),
    ("زُرَاة", "Zura"),
    ("زْغُرْمَا", "Zghurma"),
  ] {
    expect spellings(text) == [spelling]
  }
}

test "a long a that's written on a final ي isn't lost to a long i" {
  expect spellings("زَرْسِيٰ") == ["Zarsia"] and spellings("زَرْسِيّٰ") == ["Zarsiyya"]
  expect spellings("زَرْسِىٰ") == ["Zarsia"]
  expect spellings("زَرْسيٰ") == ["Zarsa"]
}

test "a Persian keyboard's final یٰ is a long a" {
  expect spellings(each("مُوسَىٰ", "مُوسَیٰ", "مُوسَيٰ")) == ["Mousa"]
}

test "a final ى with a shadda is a doubled y" {
  for (text, spelling) in [
    ("قُصَىّ", "Qusayy"),
    ("مَىّ", "Mayy"),
    ("حَىّ الزَّرْم", "Hayy al-Zarm"),
    ("عَلِىّ", "Ali"),
    ("مُثَنَّى", "Muthanna"),
    ("قُصَىّٰ", "Qusa"),
  ] {
    expect spellings(text) == [spelling]
  }

  expect spellings("قصىّ") == spellings("قصيّ") and spellings("قصىّ").size == 21
}

test "the i that joins the article to a name such as اتحاد is that name's first vowel" {
  expect spellings(each("الِاتِّحَاد", "اَلِاتِّحَاد", "ٱلِٱتِّحَاد", "الْاِتِّحَاد")) == ["al-Ittihad"]
  expect spellings("زَرْم الِاسْتِقْلَال") == ["Zarm al-Istiqlal"]
}

test "the i of الِا belongs to its alif even if the article is joined to what comes before it" {
  expect spellings(each("عبد الِاتِّحَاد", "عبدالِاتِّحَاد")) == ["Abdul Ittihad"]
  expect spellings("وَالِاتِّحَاد") == ["Walittihad"]
  expect spellings("الالِّاز") == ["al-Alliz", "al-Illiz", "al-Ulliz"]
}

test "unwritten vowels and shaddas are left open" {
  expect spellings("زر") == ["Zar", "Zarr", "Zir", "Zirr", "Zur", "Zurr"]
  expect spellings("زَرم") == ["Zaram", "Zarim", "Zarm", "Zarram", "Zarrim", "Zarrum", "Zarum"]
  expect spellings("زَرْمان") == ["Zarman"]
  expect spellings("زَمان") == ["Zaman", "Zamman"]
  expect spellings("زَيل") == ["Zayal", "Zayil", "Zayul", "Zayyal", "Zayyil", "Zayyul", "Zeil"]
}

test "a word may start with two consonants, but never has three together" {
  expect spellings("زرَم") == ["Zaram", "Ziram", "Zram", "Zuram"]
  expect spellings("زْرمَل") == ["Zramal", "Zrimal", "Zrumal"]
  expect spellings("عرَم") == ["Aram", "Iram", "Uram"]
  expect spellings("أرَم") == ["Aram", "Uram"]
}

test "a letter has each sound that the style gives it" {
  expect spellings("جَرْم") == ["Garm", "Jarm"]
  expect spellings("حَجَّر") == ["Haggar", "Hajjar"]
  expect spellings_of("عَزْعَم", style_with(`"ع": [""]`, `"ع": ["'"]`)) == ["'Az'am"]
  expect graph_of(name("گَرْم"), house_style()) fails Unmapped { at: 0 }
}

test "a ة may join its word to the next" {
  expect spellings("قَرْزَة زَرْم") == ["Qarza Zarm", "Qarzat Zarm"]
  expect spellings("زَرْم اَلْقَرْزَة زَرْم") == ["Zarm al-Qarza Zarm"]
}

test "a ة may join the next word if its own word's vowels show that its ال isn't the article" {
  expect spellings("اُلْفَة زَرْم") == ["Ulfa Zarm", "Ulfat Zarm"]
  expect spellings("اَلِيفَة زَرْم") == ["Alifa Zarm", "Alifat Zarm"]
}

fn paths(graph: Graph, from: Size? = 0) -> List<Pronunciation> {
  node = from else return [[]]
  graph.nodes[node].edges.flat_map(edge => paths(graph, edge.to).map(rest => [edge.step] + rest))
}

// The graph has no need of a doubling that's neither written nor spelled.
fn is_needless(step: Step, written: Name) -> Bool {
  step.reading is :doubled and step.english.is_empty() and not written.letters[step.at].is_doubled
}

fn check_against_model(text: Str, house: Style) {
  written = arabic.parse(text) else return
  found = Set.of(paths(graph_of(written, house)))
  allowed = Set.of(
    plain_readings.pronunciations(written, house)
      .map(said => said.filter(step => not is_needless(step, written)))
  )

  let_in = found.difference(allowed).keys()
  left_out = allowed.difference(found).keys()
  expect (text, let_in, left_out) == (text, [], [])
}

test "a name has just the readings that the plain model allows" (keys: FewKeys, style_number: u8) {
  check_against_model(typed(keys), awkward_style(style_number))
}

// Each letter that has rules of its own, and one that hasn't, with each mark.
fn marked_letters() -> List<Text> {
  marks = ["", "\u{64e}", "\u{650}", "\u{64f}", "\u{652}", "\u{651}", "\u{670}"]
  "ز و ي ا ى ة أ ع".words().list().flat_map(letter => marks.map(mark => "{letter}{mark}"))
}

// Drawn names seldom have any one of these pairs.
test "any two letters have the plain model's readings, wherever they are in a word" {
  set_time_limit(120s)
  (start, end) = each(("", ""), ("", "ل"), ("ز", ""), ("ز", "ل"))
  (letters, house) = (marked_letters(), house_style())
  for first in letters {
    for second in letters { check_against_model("{start}{first}{second}{end}", house) }
  }
}

// This is the harm of a missing reading, with no model: a reporter can't reach the right spelling.
test "leaving the shadda off a word of two letters loses none of its spellings" {
  (start, end) = each(("", ""), ("ال", ""), ("عبد ال", " زَرْم"), ("زَرْم ", ""))
  var house = awkward_style(u8(each(0..samples.style_count)))

  // If its prefix didn't apply, the word would have more than two letters.
  for edit prefix in house.prefixes { prefix.is_optional = false }
  for first in ["ز", "زَ", "عِ", "أُ", "إ", "و"] {
    for last in "زشجعه".chars {
      word = "{start}{first}{last}"
      marked =
        "\u{651}\u{652}".char_list().flat_map(mark => spellings_of("{word}{mark}{end}", house))
      expect (word, spellings_of("{word}{end}", house)) == (word, Set.of(marked).keys().sorted())
    }
  }
}

test "a word's final يٰ or یٰ is read just as ىٰ, whatever comes before it" {
  (end, ending) = (each("", " زَر"), each("يٰ", "یٰ", "ي\u{64e}\u{670}", "یـٰ"))
  house = house_style()
  for start in ["", "ز", "ال"] {
    for letter in marked_letters() {
      wanted = arabic.parse("{start}{letter}ىٰ{end}") else continue
      text = "{start}{letter}{ending}{end}"
      expect (text, graph_of(name(text), house)) == (text, graph_of(wanted, house))
    }
  }
}

test "leaving the dots off a final يّ changes none of its readings, whatever is around it" {
  set_time_limit(120s)
  (end, ending) = (each("", " زَر"), each("", "\u{64e}", "\u{650}", "\u{64c}", "\u{652}"))
  house = house_style()
  for start in ["", "ز", "زَ", "زُ", "ال"] {
    for letter in marked_letters() + [""] {
      wanted = arabic.parse("{start}{letter}يّ{ending}{end}") else continue
      text = "{start}{letter}ىّ{ending}{end}"
      expect (text, graph_of(name(text), house)) == (text, graph_of(wanted, house))
    }
  }
}

test "a name has the plain model's readings where a rule or a ة meets another word" {
  starts = ["الشَز", "الجة", "عبد الزَر", "عبدالله", "بوزَر", "كفر", "تل", "ابو", "عَزة", "اُلْفَة"]
  house = awkward_style(u8(each(0..samples.style_count)))
  for first in starts {
    for second in starts { check_against_model("{first} {second}", house) }
  }
}

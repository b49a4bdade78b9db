import ./readings
import ./samples { every_spelling, house_style, hyphenated, name, style_with, typeset_hyphens }
import ./word_rules { Compound, Prefix }

test "a part's name is consecutive whole words, apart from marks" {
  whole = name("أبو نَصْر-الله موسیٰ")
  for words in ["أبو", "نُصّر", "نصـــر الله", "الله موسى", "موسي", "أَبُو نصر الله موسىٰ"] {
    expect is_in_name(name(words), whole)
  }

  for words in ["ابو", "بو", "نص", "نصرالله", "ال له", "أبو الله", "الله نصر", "موسى زرم"] {
    expect not is_in_name(name(words), whole)
  }
}

test "a part's spelling is consecutive whole words, letter for letter" {
  whole = "Zarmane Zarm al-Qarz\u{a0}Ra’s"
  for words in ["Zarmane", "Zarm", "al", "Qarz", "Zarm al", "al-Qarz", "Ra’s", whole] {
    expect is_in_spelling(words, whole)
  }

  for words in ["", "Zar", "arm", "zarm", "al Qarz", "al-", "-Qarz", "Zarm ", "Ra", "Zarmane al"] {
    expect not is_in_spelling(words, whole)
  }

  expect not is_in_spelling(each("-", "Zarm -", "- Qarz"), "Zarm - Qarz")
}

test "a spelling has the same words whichever hyphen it has" (keys: List<u8>) {
  for hyphen in typeset_hyphens.chars {
    for words in ["al", "El", "Zarm", "Zarm Zurm"] {
      expect is_in_spelling(words, hyphenated(keys, hyphen))
        == is_in_spelling(words, hyphenated(keys, '-'))
    }
  }
}

// Every spelling of a name, if these parts are approved.
fn spellings(text: Str, pairs: [(Str, Str)], house: Style = house_style()) -> List<Text> {
  written = name(text)
  usable = pairs.flat_map(pair => {
    part = Part { name: name(pair.0), spelling: pair.1 }
    part.offers_for(written).filter(offer => part.has_marks_of(written.letters, offer.at))
  })

  every_spelling(readings.graph_of(written, house, winning(usable, written, house))).keys().sorted()
}

test "a part spells whole words, with the editor's capitals" {
  pairs = [("دلموك", "Dalmook"), ("بِن", "bin")]
  expect spellings("زَرْم بْنُ دلموك", pairs) == ["Zarm bin Dalmook"]
  expect spellings("كفر دلموك زَرْم", pairs) == ["Kafr-Dalmook Zarm"]
  expect spellings(each("دلموكي", "الدلموك", "دل موك"), pairs).all(it => not it.contains("ook"))
}

test "a part needs every mark that's written, apart from a word's ending" {
  pairs = [("زَرم", "Zerm"), ("زرمى", "Zerma"), ("زر قر", "Zerker"), ("و", "Zer")]
  for text in ["زرم", "زَرم", "زرمُ", "زرمٍ", "زرمْ", "زرمى", "زرُ قرْ", "زرقر", "و"] {
    expect spellings(text, pairs) is [only] and only.starts_with("Zer")
  }

  for text in ["زُرم", "زَرْم", "زرّم", "زّرم", "زرمّ", "زرمىٰ", "زرُقر", "وَ"] {
    expect spellings(text, pairs) == spellings(text, [])
  }
}

const bases: List<Char> = "زبنالويىةأآ".char_list()
const vowel_marks: List<Text> = ["", "\u{64e}", "\u{650}", "\u{64f}", "\u{652}", "\u{64d}"]

type Writers = nobody | editor | both

// A letter, and who writes each of its marks.
data Stroke { base: u8, vowel: u8, has_vowel: Writers, has_shadda: Writers, has_dagger: Writers }
type Strokes = List<Stroke> where 1 <= it.size <= 4

// `ending` takes the place of the last vowel, in the name of a reporter.
data Word { strokes: Strokes, ending: u8? }
type Words = List<Word> where it.size <= 3

fn Word.text(self, is_editors: Bool) -> Text {
  kept: List<Writers> = if is_editors { [:editor, :both] } else { [:both] }
  var text = ""
  for at, stroke in @strokes {
    ending = if is_editors or at == 0 or at + 1 < @strokes.size { none } else { @ending }
    vowel = ending else if kept.has(stroke.has_vowel) { stroke.vowel } else { 0 }
    text.add("{bases[Int(stroke.base) % bases.size]}{vowel_marks[Int(vowel) % vowel_marks.size]}")
    if kept.has(stroke.has_shadda) { text.add("\u{651}") }
    if kept.has(stroke.has_dagger) { text.add("\u{670}") }
  }

  text
}

// Whether it's read with an i on a letter that's written without one, as بْن and الِا are.
fn gains_vowel(word: Str) -> Bool {
  var has_i = List<Bool>()
  for c in word.chars {
    if arabic.is_letter(c) { has_i.push(false) }
    if c is '\u{650}' | '\u{64d}' { has_i[has_i.size - 1] = true }
  }

  any at, letter in name(word).letters { letter.vowel == :i and not has_i[at] }
}

// Both have to be words, and leaving a mark out mustn't make بْن or الِا of something else.
fn Word.is_same_for_both(self) -> Bool {
  (full, written) = (@text(is_editors: true), @text(is_editors: false))
  arabic.parse(full) is not none
    and arabic.parse(written) is not none
    and (gains_vowel(full) or not gains_vowel(written))
}

fn check_own_words(drawn: [Word]) {
  words = drawn.filter(word => word.is_same_for_both())
  if words.is_empty() { return }
  full = words.map(word => word.text(is_editors: true)).join(" ")
  written = name(words.map(word => word.text(is_editors: false)).join(" ") + " قرزم")
  part = Part { name: name(full), spelling: "X" }
  is_usable =
    part.offers_for(written).any(offer => offer.at == 0) and part.has_marks_of(written.letters, 0)

  is_compound = Compound { arabic: part.name, english: "X" }.starts(written.letters)
  is_prefix = Prefix { arabic: name("{full} قر"), english: "X" }.starts(written.letters)
  expect (full, written, is_usable, is_compound, is_prefix) == (full, written, true, true, true)
}

// This is the harm of a missed part, with no model of which marks agree.
test "a part or a rule applies to its own words, with any case endings and any marks left out" (
  words: Words,
) {
  check_own_words(words)
}

// Drawn words seldom have any one of these.
test "a part or a rule applies to its own word, with any marks on any last letter" {
  set_time_limit(120s)
  (base, vowel) = (u8(each(0..bases.size)), u8(each(1..vowel_marks.size)))
  first = Stroke { base: 1, vowel: 2, has_vowel: :both, has_shadda: :nobody, has_dagger: :nobody }
  for has_shadda in Writers.all {
    for has_dagger in Writers.all {
      for has_vowel in [Writers.nobody, :editor] {
        last = Stroke { base, vowel, has_vowel, has_shadda, has_dagger }
        for ending in 0..vowel_marks.size {
          check_own_words([Word { strokes: [first, last], ending: u8(ending) }])
        }
      }
    }
  }
}

test "the longest part or rule wins, and a part beats a compound of its length" {
  pairs = [("نصر الله", "Nasrallah"), ("نصر", "Nassr"), ("الله", "Alla"), ("عبد", "Abed")]
  expect spellings(each("نصر الله", "نصرالله"), pairs) == ["Nasrallah"]
  expect spellings("عبد الله نصر", pairs) == ["Abdullah Nassr"]
  expect spellings("عبد الزَرْم عبد", pairs) == ["Abdul Zarm Abed"]
  expect spellings("كفر زَرْم", [("كفر", "Kfar")]) == ["Kfar Zarm"]
}

test "an optional prefix is offered beside a part only if it's longer" {
  house = style_with(`"Abdul "`, `"Abdul ", "is_optional": true`)
  pairs = [("عبد", "Abed"), ("الزَرْم", "Ezzarm"), ("بوزرم", "Buzerm")]
  expect spellings("عبد الزَرْم", pairs, house) == ["Abdul Zarm", "Abed Ezzarm"]
  expect spellings("بوزرم", pairs, house) == ["Buzerm"]
}

test "a part that a longer rule covers doesn't win" {
  covered = Offer { at: 3, size: 4, english: "Alla" }
  expect winning([covered], name("عبد الله"), house_style()) == []
  expect winning([covered], name("نصر الله"), house_style()) == [covered]
}

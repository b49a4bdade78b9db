import ./rows { usage }
import ./samples { hyphenated, typeset_hyphens }

fn compared(ours: Str, theirs: Str) -> Likeness? {
  likeness(usage("a", "زر", ours), usage("b", "دل", theirs))
}

fn SearchKeys.listed(self) -> List<Text> { @exact + @edited.flat_map(group => copy group) }

test "another spelling of the same subject or name is a near duplicate" {
  known = usage("Port", "دلمان", "Dulman")
  expect likeness(usage("PORT", "زر", "Zar"), known) == :same_subject
  expect likeness(usage("", "الدَلمـان", "Xyz"), known) == :same_name
  expect likeness(usage("", "زر", "Zar"), usage("", "دل", "Dul")) is none
}

test "the same spelling only matters if it's approved for another subject" {
  new = usage("Port", "دلمان", "Dulman")
  expect likeness(new, usage("Harbor", "دلمان", "Dulman")) is none
  expect likeness(new, usage("Port", "دلمان", "Dulman", is_approved: true)) is none
  expect likeness(new, usage("Harbor", "دلمان", "Dulman", is_approved: true)) == :same_spelling
}

test "spellings are similar if only their style or one letter differs" {
  similar = each("al-Qarzeila", "Karzaylah", "Qar'zeila", "Qārrzīla", "Qarzeina", "Qarzeilat")
  expect compared("Qarzeila", similar) == :similar_spelling
  expect compared("Qarzeila", each("Qarmeina", "Zarqeila", "Qarzeila Zarm")) is none
}

test "spellings that differ only in vowels or doubling are similar, whatever their consonants" {
  (ours, theirs) = each(
    ("Fatah", "Futuh"),
    ("Salah", "Sulh"),
    ("Dulal", "Dall"),
    ("Bashshar", "Bashar"),
    ("ash-Sharz", "Sharz"),
  )

  expect compared(ours, theirs) == :similar_spelling
}

test "an article that's joined to its word or respelled is still only punctuation or a vowel" {
  (ours, theirs) = each(("al-Zarm", "Alzarm"), ("Abd al-Zarm", "Abdul Zarm"), ("Al", "Ali"))
  expect compared(ours, theirs) == :similar_spelling
}

test "an h that isn't last has to be in both" { expect compared("Nahawi", "Nawa") is none }

// What NOTES.md says may differ between two spellings of the same consonants.
data Dress { has_article: Bool, has_q: Bool, has_final_h: Bool, sounds: List<(Bool, u8)> }
type Consonants = List<u8> where 1 <= it.size <= 4

fn dressed(consonants: Consonants, dress: Dress) -> Text {
  sounds = ["d", "l", "h", "s", "sh", "th", if dress.has_q { "q" } else { "k" }]
  between = ["", "a", "e", "i", "ou", "ā", "aw", "iy", "'", "a-"]
  var text = if dress.has_article { "al-" } else { "" }
  for at, number in consonants {
    (is_doubled, after) = dress.sounds.get(at) else (false, 0)
    text.add(sounds[Int(number) % sounds.size].repeat(1 + Int(is_doubled)))
    text.add(between[Int(after) % between.size])
  }

  text + if dress.has_final_h { "h" } else { "" }
}

test "the same consonants are similar however they're dressed" (
  consonants: Consonants,
  ours: Dress,
  theirs: Dress,
) {
  (new, known) = (dressed(consonants, ours), dressed(consonants, theirs))
  if new == known { return }
  expect (new, known, compared(new, known)) == (new, known, :similar_spelling)
  stored = usage("b", "دل", known).keys()
  expect usage("a", "زر", new).search_keys().listed().any(key => stored.has(key))
}

test "a spelling is near the same others, and found by the same keys, whichever hyphen it has" (
  ours: List<u8>,
  theirs: List<u8>,
) {
  (typed, other) = (hyphenated(ours, '-'), hyphenated(theirs, '-'))
  for hyphen in typeset_hyphens.chars {
    typeset = hyphenated(ours, hyphen)
    expect usage("a", "زر", typeset).keys() == usage("a", "زر", typed).keys()
    expect usage("a", "زر", typeset).search_keys() == usage("a", "زر", typed).search_keys()
    if typed != other { expect compared(typeset, other) == compared(typed, other) }
  }
}

type Letter = a | b | d | h
type Word = List<Letter> where it.size <= 6

fn text_of(word: Word) -> Text { word.map(letter => letter.name).join("") }

// Every word that's at most one edit from this one.
fn neighbors(word: Word) -> List<Text> {
  text = text_of(word)
  var found = List<Text>()
  for at in 0..=text.size {
    for added in ["", "a", "b", "d", "h"] {
      found.push("{text[..at]}{added}{text[at..]}")
      if at < text.size { found.push("{text[..at]}{added}{text[at + 1..]}") }
    }
  }

  found
}

test "one edit is recognized, and no more than one" (a: Word, b: Word) {
  expect is_within_one_edit(letters_of(text_of(a)).bare, letters_of(text_of(b)).bare)
    == neighbors(a).has(text_of(b))
}

test "a search's keys find everything that's alike" (a: Word, b: Word) {
  new = usage("a", "زر", text_of(a))
  for english in neighbors(a) + [text_of(b)] {
    known = usage("b", "دل", english, is_approved: true)
    if likeness(new, known) is not none {
      expect new.search_keys().listed().any(key => known.keys().has(key))
    }
  }
}

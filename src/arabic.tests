import ./samples { name }

test "marks belong to the letter before them" {
  expect name("زَرّ بْكٰ").letters == [
    Letter { base: 'ز', vowel: :a },
    Letter { base: 'ر', is_doubled: true, ends_word: true },
    Letter { base: 'ب', vowel: :silent },
    Letter { base: 'ك', vowel: :long_a, ends_word: true },
  ]
}

test "what isn't an Arabic name is refused" {
  expect parse(each("", " ", "ـــ", "Zarman", "زرمان 2", "\u{64e}زر", "زَ\u{650}ر", "زَ\u{64e}ر"))
    is none
  expect parse(each("إَزر", "ة", "قلعةزر", "عْ", "عْء", "ءْةٰ")) is none
}

// None, a sukun, and each case ending with and without tanwin.
const endings: List<Text> = [
  "",
  "\u{652}",
  "\u{64e}",
  "\u{650}",
  "\u{64f}",
  "\u{64b}",
  "\u{64d}",
  "\u{64c}",
]

test "of the words that have no room for a vowel, just بْن is accepted, and it's read as بِنْ" {
  (start, end) = each(("", ""), ("زَرْمُ ", " زَر"), ("زَرْم-", ""))
  letters = "بنتزاويء".char_list()
  for first in letters {
    for last in letters {
      for ending in endings {
        text = "{start}{first}\u{652}{last}{ending}{end}"
        wanted = if (first, last) == ('ب', 'ن') { parse("{start}بِنْ{end}") } else { none }
        expect (text, parse(text)?.letters) == (text, wanted?.letters)
      }
    }
  }

  expect parse(each("بْنّ", "بّْن", "بْنْت")) is none
}

test "a name has at most 100 letters, however far it's stretched" {
  expect parse("زـــ".repeat(100)) is not none
  expect parse("ز".repeat(101)) is none
}

test "other encodings of the same writing are the same name" {
  expect name("\u{200f}\u{feaf}\u{fead}\u{fee3}\u{fe8e}\u{fee5} ") == name("زرمان")
  expect name("ز\u{fe77}ر") == name("زَر")  // That form is a stretching mark with a fatha.
  expect name("اـ\u{654}زر") == name("أزر")
  expect name("کفر  -  زیر") == name("كفر زير")
}

test "names that are written alike have the same key" {
  expect name(each("الزَّرْمانة", "زرمانه", "زر مانة")).key() == "زرمانه"
  expect name("أبو زرمى").key() == name("ابوزرمي").key()
  expect name("ألزرم").key() == name("الزرم").key()
  expect name("الز").key() != name("ز").key()
  expect name("زرمان").key() != name("زرمن").key()
}

// The ways to write one letter, by "Names" in NOTES.md. Alif and lam come twice, so that names
// often start like the article.
const variants: List<Text> = ["اأإآٱءؤئ", "ل", "اأإ", "ل", "يى", "و", "هة", "ز"]

type Skeleton = List<u8> where 2 <= it.size <= 6
data Stroke { variant: u8, mark: u8, has_space: Bool }
data Hand { has_article: Bool, strokes: List<Stroke> }

fn variants_of(letter: u8) -> List<Char> { variants[Int(letter) % variants.size].char_list() }

fn written(skeleton: Skeleton, hand: Hand) -> Text {
  marks = ["", "\u{64e}", "\u{650}", "\u{64f}", "\u{651}"]
  var text = if hand.has_article { "ال" } else { "" }
  for at, letter in skeleton {
    stroke = hand.strokes.get(at) else Stroke { variant: 0, mark: 0, has_space: false }
    forms = variants_of(letter)
    base = forms[Int(stroke.variant) % forms.size]
    text.push_char(base)
    if base is not 'إ' | 'آ' { text.add(marks[Int(stroke.mark) % marks.size]) }
    if stroke.has_space or base == 'ة' { text.add(" ") }
  }

  text
}

test "the same letters have the same key, however they're written" (
  skeleton: Skeleton,
  first: Hand,
  second: Hand,
) {
  (ours, theirs) = (written(skeleton, first), written(skeleton, second))
  if parse(ours) is some(a) and parse(theirs) is some(b) {
    expect (ours, theirs, a.key()) == (ours, theirs, b.key())
  }
}

test "a name with one letter replaced by another has another key" (
  skeleton: Skeleton,
  hand: Hand,
  place: u8,
  letter: u8,
) {
  at = Int(place) % skeleton.size
  if variants_of(letter)[0] == variants_of(skeleton[at])[0] { return }
  var changed: List<u8> = copy skeleton
  changed[at] = letter
  if parse(written(skeleton, hand)) is some(a) and parse(written(changed, hand)) is some(b) {
    expect a.key() != b.key()
  }
}

const keyboard: List<Char> =
  "زرلاويةىأإآءی \u{64e}\u{64f}\u{650}\u{651}\u{652}\u{654}\u{670}\u{200c}\u{fe77}".char_list()

fn typed(keys: [u8]) -> Text {
  Text.from_chars(keys.map(key => keyboard[Int(key) % keyboard.size]))
}

test "a stretching mark changes nothing, wherever it's put" (before: List<u8>, after: List<u8>) {
  expect parse("{typed(before)}ـ{typed(after)}") == parse(typed(before) + typed(after))
}

test "a saved name reads back the same" (keys: List<u8>) {
  if parse(typed(keys)) is some(parsed) { expect parse(parsed.text) == parsed }
}

// An editor's rules for prefixes and compounds, and how they're found in a name.
import json { Json }
import unicode
import ./arabic { Letter, Name, is_unsaid }
import ./vowels
import ./written_vowels

// The start of a word, such as ال. It may begin with whole words, as عبد ال does.
pub data Prefix {
  arabic: Name,
  english: English,
  assimilates: Bool = false,  // Its last l becomes the sound of a sun letter, as in as-Sarm.
  is_optional: Bool = false,  // Its letters may be the word's own, so the reporter is asked.
} where not assimilates or english.contains("l"), "needs an l to assimilate"

pub Prefix is Json

// Whole words with a fixed spelling, and what joins them to the next word.
pub data Compound { arabic: Name, english: English, joiner: Joiner = :space }
  where not english.ends_with(" "), "can't end with a space"

pub Compound is Json

pub table Joiner | english: Str {
  space          | " "
  hyphen         | "-"
  nothing        | ""
}

pub type English = Text
  where is_english(it),
    "must have 1 to 40 letters, spaces, hyphens or apostrophes, and not start with a space"

fn is_english(text: Str) -> Bool {
  1 <= text.char_count() <= 40
    and not text.starts_with(" ")
    and text.chars.all(c => is_latin(c) or is_apostrophe(c) or c is ' ' | '-')
}

fn is_latin(c: Char) -> Bool { unicode.is_letter(c) and unicode.script(c) is :latin }

pub fn is_apostrophe(c: Char) -> Bool { c is '\'' | '‘' | '’' | 'ʿ' | 'ʾ' }

// `letters` starts at a word.
pub fn Prefix.starts(self, letters: [Letter]) -> Bool {
  @has_letters_of(letters) and not splits_long_vowel(letters, @arabic.letters)
}

// Whether it would start these letters, but for a mark on its last و or ي.
pub fn Prefix.is_split_by(self, letters: [Letter]) -> Bool {
  @has_letters_of(letters) and not @starts(letters)
}

// A prefix has to leave at least two of its word's letters.
fn Prefix.has_letters_of(self, letters: [Letter]) -> Bool {
  size = @arabic.letters.size
  begins_with(letters, @arabic.letters)
    and letters.size >= size + 2
    and not letters[size - 1].ends_word
    and not letters[size].ends_word
}

// The و of بُو is half of a long vowel. With a vowel or a shadda, as in بُوَيْضَة, it's a consonant.
fn splits_long_vowel(letters: [Letter], rule: [Letter]) -> Bool {
  [.., before, last] = rule else return false
  written = letters[rule.size - 1]
  (before.vowel, last.base) is (some(:u), 'و') | (some(:i), 'ي')
    and not before.ends_word
    and vowels.is_bare(last)
    and (written.is_doubled or written.vowel is not none | some(:silent))
}

pub fn Compound.starts(self, letters: [Letter]) -> Bool { begins_with_words(letters, @arabic) }

pub fn begins_with_words(letters: [Letter], words: Name) -> Bool {
  begins_with(letters, words.letters) and letters[words.letters.size - 1].ends_word
}

fn begins_with(letters: [Letter], rule: [Letter]) -> Bool {
  claim if result {
    letters.size >= rule.size and written_vowels.agrees(rule, 0, letters)
  }

  if letters.size < rule.size { return false }
  for at, wanted in rule {
    if not fits(letters, at, wanted) { return false }
  }

  true
}

// A name may leave out a rule's spaces, marks and hamzas, but only a word's ending may contradict
// them.
fn fits(letters: [Letter], at: Size, wanted: Letter) -> Bool {
  written = letters[at]
  is_bare_alif = written.base is 'ا' | 'ٱ' and wanted.base is 'ا' | 'ٱ' | 'أ' | 'إ' | 'آ'

  // Leaving a mark off يٰ or يّٰ changes which of ي and ى it's read as.
  is_as_typed = wanted.was_dotted and written.base == 'ي'
    or written.was_dotted and wanted.base == 'ي' and wanted.is_doubled and wanted.vowel == :long_a

  (written.base == wanted.base or is_bare_alif or is_as_typed)
    and (wanted.has_vowel_of(written) or written.has_vowel_of(wanted) or is_unsaid(at, letters))
    and (wanted.ends_word or not written.ends_word)
}

pub fn Prefix.assimilates_to(self, next: Letter) -> Bool {
  @assimilates and "تثدذرزسشصضطظلن".chars.has(next.base)
}

pub fn Prefix.assimilated(self, sound: Str) -> Text {
  (start, some(rest)) = @english.cut_last('l') else panic("it doesn't assimilate")
  "{start}{sound}{rest}"
}

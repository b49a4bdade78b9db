// The house style, as an editor supplies it.
import json { Json }
import unicode
import ./arabic { Letter }
import ./word_rules { Compound, Prefix, is_apostrophe }

pub data Style {
  letters: Mappings,
  vowels: Vowels,
  joined_ending: Sound,  // how ة is spelled when it joins its word to the next
  doubling: Doubling,
  prefixes: List<Prefix> = [],
  compounds: List<Compound> = [],
} where prefixes.size + compounds.size <= 2_000, "may have at most 2,000 rules"

pub Style is Json

pub type Mappings = Map<Consonant, Sounds>
  where required_consonants.chars.all(base => it.has(Consonant { base })),
    "must map ء, ة and every consonant from ب to ي"

const required_consonants = "ءبتثجحخدذرزسشصضطظعغفقكلمنهوية"

// A letter with several sounds, as when ج is j or g, leaves a question for the reporter.
pub type Sounds = List<Sound> where 1 <= it.size <= 4, "must have 1 to 4 spellings"

pub type Sound = Text
  where it.char_count() <= 4 and it.chars.all(c => unicode.is_lower(c) or is_apostrophe(c)),
    "must have at most 4 lower-case letters or apostrophes"

pub type VowelSound = Sound where it.chars.any(unicode.is_lower), "must have a letter"

pub data Vowels {
  a: VowelSound,
  i: VowelSound,
  u: VowelSound,
  long_a: VowelSound,
  long_i: VowelSound,
  long_u: VowelSound,
  ay: VowelSound,
  aw: VowelSound,
}

// Which doubled consonants are spelled twice. With `single_letters`, rr is but shsh isn't.
pub type Doubling = all | single_letters | off

// A letter that a style may map. The forms of alif are read as vowels, and each hamza as ء.
pub type Consonant { base: Char }

pub Consonant is Shown {
  fn text(self) -> Text { "{@base}" }
}

pub Consonant is FromText {
  misfit = "must be one Arabic consonant"

  fn read(text: Str) -> Consonant? {
    [letter] = arabic.cleaned(text).char_list() else return none
    if not arabic.is_letter(letter) or "اأإآٱؤئى".chars.has(letter) {
      none
    } else {
      Consonant { base: letter }
    }
  }
}

// Returns none if the style has no mapping for this letter.
pub fn Style.sounds(self, letter: Char) -> Sounds? {
  base = match letter {
    'ا' | 'أ' | 'إ' | 'آ' | 'ٱ' | 'ؤ' | 'ئ' => 'ء'
    'ى' => 'ي'
    else => letter
  }

  @letters.get(Consonant { base })
}

// The size of the longest rule that starts these letters and isn't optional.
pub fn Style.longest_rule(self, letters: [Letter]) -> Size? {
  compounds = @compounds.filter(compound => compound.starts(letters))
  prefixes = @prefixes.filter(prefix => not prefix.is_optional and prefix.starts(letters))
  sizes = compounds.map(compound => compound.arabic.letters.size)
    + prefixes.map(prefix => prefix.arabic.letters.size)

  sizes.max()
}

// Returns what doubling adds after a consonant that's spelled as `sound`.
pub fn Style.second(self, sound: Str) -> Text {
  is_repeated = match @doubling {
    :all => true
    :single_letters => sound.char_count() == 1
    :off => false
  }

  if is_repeated and sound.chars.any(unicode.is_lower) { sound } else { "" }
}

// Which vowels a letter may have, given what's written on it and after it. These are facts of
// Arabic writing, so no house style changes them.
import ./arabic { Letter, Vowel }

// The sound before a letter. It's `nothing` at the start of a word, or just after a prefix.
pub type Before = nothing | short_vowel | long_vowel | consonant

// `vowel` is the mark that this gives a letter. A long vowel or a diphthong takes the next letter
// with it. Where that could be, but the next letter is read as a consonant, the vowel is `parted`.
pub table Voicing | vowel: Vowel | takes_next: Bool | after: Before | description: Str {
  no_vowel        | :silent      | false            | :consonant    | "no vowel"
  short_a         | :a           | false            | :short_vowel  | "short a"
  short_i         | :i           | false            | :short_vowel  | "short i"
  short_u         | :u           | false            | :short_vowel  | "short u"
  parted_a        | :a           | false            | :short_vowel  | "short a, then a consonant"
  parted_i        | :i           | false            | :short_vowel  | "short i, then a consonant"
  parted_u        | :u           | false            | :short_vowel  | "short u, then a consonant"
  marked_a        | :long_a      | false            | :long_vowel   | "long a"
  marked_a_letter | :long_a      | true             | :long_vowel   | "long a"
  long_a          | :a           | true             | :long_vowel   | "long a"
  long_i          | :i           | true             | :long_vowel   | "long i"
  long_u          | :u           | true             | :long_vowel   | "long u"
  ay              | :a           | true             | :long_vowel   | "the diphthong ay"
  aw              | :a           | true             | :long_vowel   | "the diphthong aw"
}

// A letter, and the next two if they're in its word.
pub data Window { letter: Letter, next: Letter?, after_next: Letter? }

pub fn window_at(letters: [Letter], at: Size) -> Window {
  letter = letters[at]
  next = if letter.ends_word { none } else { letters.get(at + 1) }
  Window {
    letter,
    next,
    after_next: if next?.ends_word == false { letters.get(at + 2) } else { none },
  }
}

// Returns every way to voice the letter. `may_be_silent` is false if what came before calls for a
// vowel, but a written sukun overrules that.
pub fn Window.voicings(self, may_be_silent: Bool) -> List<Voicing> {
  claim if @letter.vowel is some(written) {
    every voicing in result { voicing.vowel == written }
  }

  claim not result.is_empty()

  if @letter.vowel is some(written) { return @written_voicings(written) }
  next = @next else return [:short_a, :short_i, :short_u]
  if next.base == 'ة' { return [:short_a] }

  // Many writers leave the dots off a final ي, so a bare ى may be either.
  if next.base == 'ى' and next.ends_word and is_bare(next) { return [:long_a, :long_i] }
  if is_alif(next) { return [:long_a] }

  var voicings = @unwritten_voicings(:a)
  if @letter.base != 'أ' { voicings.append(@unwritten_voicings(:i)) }  // With i, it would be إ.
  voicings.append(@unwritten_voicings(:u))
  if may_be_silent and @can_be_silent(next) { voicings.push(:no_vowel) }
  voicings
}

fn Window.written_voicings(self, vowel: Vowel) -> List<Voicing> {
  joined = @joined(vowel) else return [plain(vowel)]

  // Full vowelling writes a long i or u with a bare ي or و, so that's no longer open, unless the
  // letter after it could be the one that's meant to be a vowel.
  is_open = vowel is :a or @after_next is some(letter) and is_weak(letter) and is_bare(letter)
  if is_open and @next_can_take_vowel() { [joined, parted(vowel)] } else { [joined] }
}

fn Window.unwritten_voicings(self, vowel: Vowel) -> List<Voicing> {
  if @joined(vowel) is some(joined) {
    return if @next_can_take_vowel() { [joined, parted(vowel)] } else { [joined] }
  }

  if @next is some(next) and is_vowel_letter(next) { [] } else { [plain(vowel)] }
}

// Returns what this vowel would make together with the next letter, if they can be one sound.
fn Window.joined(self, vowel: Vowel) -> Voicing? {
  next = try @next
  if is_alif(next) and vowel is :a { return :long_a }
  if is_alif(next) and vowel is :long_a { return :marked_a_letter }

  // A long vowel takes the next letter with it, which would lose a long a that's written there.
  if next.vowel == :long_a { return none }

  // The ending iyy is said as a long i.
  if vowel is :i and next.base is 'ي' | 'ى' and next.ends_word { return :long_i }

  needs_vowel = @after_next is some(letter) and (is_alif(letter) or letter.base == 'ة')
  may_join = is_vowel_letter(next) or is_weak(next) and is_bare(next) and not needs_vowel
  if may_join { joined_with_weak(vowel, next.base == 'و') } else { none }
}

table joined_with_weak(vowel: Vowel, is_waw: Bool) -> Voicing? {
  :a | true  => :aw
  :a | false => :ay
  :u | true  => :long_u
  :i | false => :long_i
  _  | _     => none
}

table plain(vowel: Vowel) -> Voicing {
  :a      => :short_a
  :i      => :short_i
  :u      => :short_u
  :long_a => :marked_a
  :silent => :no_vowel
}

table parted(vowel: Vowel) -> Voicing {
  :a   => :parted_a
  :i   => :parted_i
  :u   => :parted_u
  else => plain(vowel)
}

fn Window.next_can_take_vowel(self) -> Bool {
  @next is some(next) and is_weak(next) and not next.ends_word and next.vowel is none
}

// Three consonants never meet, and a و or ي with no vowel is read as part of the vowel before it.
fn Window.can_be_silent(self, next: Letter) -> Bool {
  next_is_silent = next.is_doubled or next.vowel == :silent and not next.ends_word
  not is_weak(@letter) and not next_is_silent
}

// An alif that lengthens an a. One with another vowel is the seat of an unwritten hamza, and a
// final ى with a shadda is a ي without its dots.
pub fn is_alif(letter: Letter) -> Bool {
  letter.base is 'ا' | 'ٱ' and letter.vowel is not some(:i | :u)
    or letter.base == 'ى'
      and (letter.ends_word and not letter.is_doubled or letter.vowel == :long_a)
}

fn is_weak(letter: Letter) -> Bool { letter.base is 'و' | 'ي' | 'ى' and not is_alif(letter) }

pub fn is_bare(letter: Letter) -> Bool { letter.vowel is none and not letter.is_doubled }

// A و or ي that has no vowel of its own. A word's last vowel is only a case ending.
fn is_vowel_letter(letter: Letter) -> Bool {
  is_weak(letter)
    and not letter.is_doubled
    and (letter.vowel == :silent or letter.ends_word and letter.vowel != :long_a)
}

// What it means for a derivation to keep the vowels that were written (rule 3 in NOTES.md). Only
// claims use this. It calls nothing that builds the readings, or a slip there would be in both.
import ./arabic { Letter, Vowel }
import ./parts { Offer }
import ./steps { Step, is_cased }
import ./style { Style, Vowels }

// No step replaces a written vowel, and none that's said is left out. A part's step is one of the
// offers, letter for letter.
pub spec fn are_kept(steps: [Step], letters: [Letter], house: Style, offers: [Offer]) -> Bool {
  (every step in steps { is_faithful(step, letters, house, offers) })
    and every at in 0..letters.size {
      if is_said(at, letters) {
        any step in steps { gives_vowel(step, at) }
      }
    }
}

// A sukun isn't said, and nor is a mark on a ة or a case ending.
pub spec fn is_said(at: Int, letters: [Letter]) -> Bool {
  letter = letters.get(at) else return false
  letter.vowel is some(:a | :i | :u | :long_a) and letter.base != 'ة' and not is_ending(at, letters)
}

// Any vowel on this letter is a case ending or a final sukun.
spec fn is_ending(at: Int, letters: [Letter]) -> Bool {
  letter = letters.get(at) else return false
  letter.ends_word and is_inside_word(at, letters) and letter.vowel != :long_a
}

pub spec fn is_inside_word(at: Int, letters: [Letter]) -> Bool {
  letters.get(at - 1) is some(before) and not before.ends_word
}

pub spec fn gives_vowel(step: Step, at: Int) -> Bool {
  step.at <= at < step.at + step.size and step.reading is :vowel(_) | :prefix | :compound | :part
}

// Apart from a capital, the step spells its letters' written vowels as the style does.
pub spec fn is_faithful(step: Step, letters: [Letter], house: Style, offers: [Offer]) -> Bool {
  is_offered(step, offers) or any english: Text {
    is_cased(step.english, english) and may_spell(step, english, letters, house)
  }
}

pub spec fn is_offered(step: Step, offers: [Offer]) -> Bool {
  step.reading is :part and offers.has(step.offer())
}

pub spec fn may_spell(step: Step, english: Str, letters: [Letter], house: Style) -> Bool {
  match step.reading {
    :vowel(voicing) => may_voice(step, voicing.vowel, english, letters, house.vowels)
    :prefix => any rule in house.prefixes {
      rule.arabic.letters.size == step.size
        and agrees(rule.arabic.letters, step.at, letters)
        and (english == rule.english or rule.assimilates)
    }
    :compound => any rule in house.compounds {
      rule.arabic.letters.size == step.size
        and agrees(rule.arabic.letters, step.at, letters)
        and english == rule.english
    }
    :part => false
    else => true
  }
}

// This is where the rule stops: a letter that the editor left without a vowel may have any.
pub spec fn agrees(rule: [Letter], at: Int, letters: [Letter]) -> Bool {
  every i, wanted in rule {
    letters.get(at + i) is some(letter)
      and (includes(wanted, letter) or includes(letter, wanted) or is_ending(at + i, letters))
  }
}

// The first has the second's vowel, if there is one. A dagger alif includes a fatha.
spec fn includes(full: Letter, other: Letter) -> Bool {
  other.vowel is none
    or full.vowel == other.vowel
    or (full.vowel, other.vowel) is (some(:long_a), some(:a)) and full.base != 'آ'
}

// A part is held to more than a rule: it has every vowel that's said on its letters.
pub spec fn has_said_vowels(part: [Letter], at: Int, letters: [Letter]) -> Bool {
  every i, ours in part {
    if is_said(at + i, letters) {
      letters.get(at + i) is some(letter) and includes(ours, letter)
    }
  }
}

// A step of two letters is a long vowel or a diphthong.
spec fn may_voice(
  step: Step,
  vowel: Vowel,
  english: Str,
  letters: [Letter],
  sounds: Vowels,
) -> Bool {
  letter = letters.get(step.at) else return false
  if step.size == 1 {
    written = letter.vowel else return true
    return vowel == written and english == alone(written, sounds)
      or is_long_alif(step.at, letters) and english == sounds.long_a
  }

  next = letters.get(step.at + 1) else return false
  is_alif = is_long_alif(step.at + 1, letters)
  step.size == 2
    and (letter.vowel is none or letter.vowel == vowel)
    and together(vowel, next.base, is_alif, sounds) == english
    and (not is_said(step.at + 1, letters) or is_alif and english == sounds.long_a)
}

spec fn is_long_alif(at: Int, letters: [Letter]) -> Bool {
  letter = letters.get(at) else return false
  is_inside_word(at, letters) and match letter.base {
    'ا' | 'ٱ' => letter.vowel is not some(:i | :u)
    'ى' => letter.ends_word and not letter.is_doubled or letter.vowel == :long_a
    else => false
  }
}

spec fn alone(vowel: Vowel, sounds: Vowels) -> Str {
  match vowel {
    :a => sounds.a
    :i => sounds.i
    :u => sounds.u
    :long_a => sounds.long_a
    :silent => ""
  }
}

// It's none if the vowel makes no one sound with that letter.
spec fn together(vowel: Vowel, next: Char, is_alif: Bool, sounds: Vowels) -> Str? {
  match (vowel, next) {
    (:a | :long_a, _) if is_alif => sounds.long_a
    (:a, 'و') => sounds.aw
    (:a, 'ي' | 'ى') => sounds.ay
    (:i, 'ي' | 'ى') => sounds.long_i
    (:u, 'و') => sounds.long_u
    else => none
  }
}

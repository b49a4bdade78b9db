// The steps of a derivation. Each reads a little of the Arabic, and adds to the English.
import unicode
import ./arabic { Name }
import ./parts { Offer }
import ./vowels { Voicing }

pub type Reading =
  | consonant
  | carrier
  | vowel(Voicing)
  | doubled
  | undoubled  // Only a last letter needs this, since any other has its vowel as the other choice.
  | case_ending
  | ending
  | joined_ending
  | prefix
  | no_prefix
  | compound
  | part
  | space

pub fn Reading.description(self) -> Str {
  match self {
    :consonant => "consonant"
    :carrier => "carries the first vowel"
    :vowel(voicing) => voicing.description
    :doubled => "doubled"
    :undoubled => "not doubled"
    :case_ending => "case ending, not spelled"
    :ending => "feminine ending"
    :joined_ending => "feminine ending, joined to the next word"
    :prefix => "prefix rule"
    :no_prefix => "not a prefix"
    :compound => "compound rule"
    :part => "approved part"
    :space => "between words"
  }
}

// It's about `size` letters, from the one at `at`.
pub data Step { at: Size, size: Size = 1, reading: Reading, english: Text }

pub fn Step.offer(self) -> Offer { Offer { at: @at, size: @size, english: @english } }

// What these steps spell, one after another.
pub spec fn english_of(steps: [Step]) -> List<Char> {
  last = steps.last() else return []
  english_of(steps[..steps.size - 1]) + last.english.chars.remaining()
}

// The step's letters, with the mark that it reads on the first.
pub fn Step.arabic(self, name: Name) -> Text {
  var text = ""
  for i, letter in name.letters[@at..@at + @size] {
    text.push_char(letter.base)
    if i == 0 { text.add(@mark()) }
    if letter.ends_word and i + 1 < @size { text.add(" ") }
  }

  text
}

fn Step.mark(self) -> Str {
  match @reading {
    :doubled => "\u{651}"
    :vowel(voicing) => match voicing.vowel {
      :a => "\u{64e}"
      :i => "\u{650}"
      :u => "\u{64f}"
      :silent => "\u{652}"
      :long_a => ""
    }
    else => ""
  }
}

// It's the same text, except that one letter may be a capital.
pub spec fn is_cased(cased: Str, plain: Str) -> Bool {
  chars = plain.chars.remaining()
  cased == plain or any at, c in chars {
    cased.chars.remaining() == chars.with_item_at(at, unicode.title_char(c))
  }
}

// Gives a word its capital, on the first letter that's spelled. Returns whether a later step still
// has to supply one.
pub fn Step.capitalize(edit self, needs_capital: Bool) -> Bool {
  claim self == Step { ..old self, english: @english } and is_cased(@english, old @english)

  // A rule's or a part's spelling has the capitals that the editor gave it.
  if @reading is :prefix | :compound | :part | :space {
    return @english.ends_with(" ") or @english.ends_with("-")
  }

  if not needs_capital { return false }
  var chars = @english.char_list()
  at = chars.find_where(unicode.is_lower) else return true
  chars[at] = unicode.title_char(chars[at])
  @english = Text.from_chars(chars)
  proof chars_read_back(chars)
  false
}

pub proof fn chars_read_back(chars: [Char]) { claim Text.from_chars(chars).char_list() == chars }

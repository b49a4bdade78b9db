// Words of an approved entry whose spelling carries over to other names, such as a family's name.
import json { Json }
import ./arabic { Letter, Name }
import ./word_rules { English }

pub data Part { name: Name, spelling: English }
pub Part is Json

// Whether it's consecutive whole words of this name, apart from marks.
pub fn is_in_name(words: Name, name: Name) -> Bool {
  name.word_starts().any(at => {
    at + words.letters.size <= name.letters.size
      and every i, letter in words.letters { is_same_letter(letter, name.letters[at + i]) }
  })
}

// Without its mark, a final يٰ is ي as it was typed and ى as it's read.
fn is_same_letter(a: Letter, b: Letter) -> Bool {
  a.ends_word == b.ends_word
    and (a.base == b.base or a.was_dotted and b.base == 'ي' or b.was_dotted and a.base == 'ي')
}

// Whether it's consecutive whole words of this spelling, letter for letter.
pub fn is_in_spelling(words: Str, spelling: Str) -> Bool {
  (wanted, whole) = (words.char_list(), " {spelling} ".char_list())
  if ends_word(wanted.first() else ' ') or ends_word(wanted.last() else ' ') { return false }
  any at in 1..whole.size {
    ends_word(whole[at - 1])
      and whole[at..].starts_with(wanted)
      and ends_word(whole[at + wanted.size])
  }
}

fn ends_word(c: Char) -> Bool { c.is_space() or c == '-' }

// Words of an approved entry whose spelling carries over to other names, such as a family's name.
import json { Json }
import ./arabic { Letter, Name }
import ./english
import ./style { Style }
import ./subject { Subject }
import ./word_rules { English, begins_with_words }
import ./written_vowels

pub data Part { name: Name, spelling: English }
pub Part is Json

// A part's outline, name and spelling. It's a tuple so that an index can be searched by the
// outline.
pub type PartKey = (Text, Text, Text)

pub fn Part.key(self) -> PartKey { (arabic.outline(@name.letters), @name.text, @spelling) }

// A name that it fits has a word with one of these outlines, since it may leave out any spaces.
pub fn Part.first_word_outlines(self) -> List<Text> {
  words = @name.word_outlines()
  List.filled_by(words.size, last => words[..=last].join(""))
}

// Whether it's consecutive whole words of this name, apart from marks.
pub fn is_in_name(words: Name, name: Name) -> Bool {
  name.word_starts().any(at => {
    at + words.letters.size <= name.letters.size
      and every i, letter in words.letters { is_same_letter(letter, name.letters[at + i]) }
  })
}

// Without its mark, a final يٰ is ي as it was typed and ى as it's read.
fn is_same_letter(a: Letter, b: Letter) -> Bool {
  a.ends_word == b.ends_word
    and (a.base == b.base or a.was_dotted and b.base == 'ي' or b.was_dotted and a.base == 'ي')
}

// Whether it's consecutive whole words of this spelling, letter for letter.
pub fn is_in_spelling(wanted: Str, spelling: Str) -> Bool {
  words = english.words_of(spelling)
  words.any(first => {
    spelling[first.start..].starts_with(wanted)
      and words.any(last => last.end == first.start + wanted.size)
  })
}

// A part's spelling for `size` letters of a name, from the one at `at`.
pub data Offer { at: Size, size: Size, english: Text }
pub Offer is Ordered

pub fn Offer.covers(self, letter: Size) -> Bool { @at <= letter < @at + @size }

// For each usable offer, the subject of the first entry that makes it.
pub type Sources = Map<Offer, Subject>

// Everywhere that it fits this name, whether it's usable there or not.
pub fn Part.offers_for(self, name: Name) -> List<Offer> {
  name.word_starts()
    .filter(at => begins_with_words(name.letters[at..], @name))
    .map(at => Offer { at, size: @name.letters.size, english: @spelling })
}

// Whether it has every mark that's written on the letters which it fits, from the one at `at`.
pub fn Part.has_marks_of(self, letters: [Letter], at: Size) -> Bool {
  claim if result { written_vowels.has_said_vowels(@name.letters, at, letters) }

  every i, ours in @name.letters {
    written = letters[at + i]
    (ours.is_doubled or not written.is_doubled)
      and (ours.has_vowel_of(written) or arabic.is_unsaid(at + i, letters))
  }
}

// The usable offers that some reading of the name takes. They're sorted, so that the order of the
// approved list can't change a choice's number.
pub fn winning(usable: [Offer], name: Name, house: Style) -> List<Offer> {
  claim every offer in result { usable.has(offer) }

  if usable.is_empty() { return [] }

  // A word's start is reached unless every reading covers it by a longer part or rule.
  var won = List<Offer>(), reached = Set<Size>()
  reached.add(0)
  starts = name.word_starts()
  for at in starts {
    if not reached.has(at) { continue }
    (rest, here) = (name.letters[at..], usable.filter(offer => offer.at == at))
    longest = max(house.longest_rule(rest) else 1, here.map(offer => offer.size).max() else 1)
    won.append(here.filter(offer => offer.size == longest))

    // An optional prefix may be longer still.
    sizes = house.prefixes.filter(prefix => prefix.starts(rest)).map(it => it.arabic.letters.size)
    for size in sizes.filter(it => it > longest) + [longest] {
      if starts.first_where(start => start >= at + size) is some(next) { reached.add(next) }
    }
  }

  won.sorted()
}

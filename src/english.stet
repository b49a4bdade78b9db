// The words of an English spelling.

// An approved spelling may have a typeset hyphen or dash.
pub fn separates_words(c: Char) -> Bool { c.is_space() or c is '-' | '\u{2010}'..='\u{2015}' }

// Where a word starts and ends, in bytes.
pub data Word { start: Size, end: Size }

pub fn words_of(spelling: Str) -> List<Word> {
  var words = List<Word>(), start = 0, end = 0
  for c in spelling.chars {
    if separates_words(c) {
      if start < end { words.push(Word { start, end }) }
      start = end + c.utf8_size()
    }

    end += c.utf8_size()
  }

  if start < end { words.push(Word { start, end }) }
  words
}

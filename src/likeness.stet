// What makes two spellings near duplicates, and the keys by which to find them without a scan.
import unicode
import ./arabic { Name }
import ./english
import ./subject { Subject }

// A spelling that's in use, because it's approved or because a reporter was given it.
pub data Usage { subject: Subject?, name: Name, spelling: Text, is_approved: Bool }

// Usages with the same identity differ only in how their name or subject was typed.
pub data Identity { subject_key: Text, name_key: Text, spelling: Text }
pub Identity is Ordered

pub fn Usage.identity(self) -> Identity {
  Identity { subject_key: @subject?.key() else "", name_key: @name.key(), spelling: @spelling }
}

pub type Likeness = same_subject | same_name | same_spelling | similar_spelling | same_part

// Returns none if the two alone give an editor no reason to look at them together. `same_part`
// takes the whole approved list to tell.
pub fn likeness(new: Usage, known: Usage) -> Likeness? {
  is_same_subject = new.subject is some(about) and known.subject?.key() == about.key()
  if new.spelling == known.spelling {
    // The same spelling is consistent, but an approved subject may have gained a second label.
    return if known.is_approved and not is_same_subject { :same_spelling } else { none }
  }

  if is_same_subject { return :same_subject }
  if new.name.key() == known.name.key() { return :same_name }
  (ours, theirs) = (letters_of(new.spelling), letters_of(known.spelling))
  their_outlines = theirs.outlines()
  is_similar =
    ours.outlines().any(it => their_outlines.has(it)) or is_within_one_edit(ours.bare, theirs.bare)

  if is_similar { :similar_spelling } else { none }
}

// The letters of a spelling in lower case, without accents or punctuation. `bare` has no article.
data Letters { all: List<Char>, bare: List<Char> }

fn letters_of(spelling: Str) -> Letters {
  plain = unicode.lower(unicode.nfd(spelling)).char_list()
  var letters = Letters { all: [], bare: [] }
  for word in plain.split_where(english.separates_words) {
    chars = word.filter(c => unicode.is_lower(c) or c.is_digit())
    letters.all.extend(chars)
    if word is not ['a' | 'e', 'l'] { letters.bare.extend(chars) }
  }

  letters
}

// Another spelling may leave out the article or join it to a word, and a final h may be a consonant
// or only how a style ends a word. So each of those gives further outlines.
fn Letters.outlines(self) -> List<Text> {
  claim result.size > 0

  var found = outlines_of(@bare)
  if @all.size > @bare.size { found.append(outlines_of(@all)) }
  found
}

fn outlines_of(letters: [Char]) -> List<Text> {
  var end = letters.size
  while end > 0 and letters[end - 1] == 'h' { end -= 1 }
  if end == letters.size { [outline(letters)] } else { [outline(letters), outline(letters[..end])] }
}

// What's left of a spelling without the parts that one style writes differently from another.
fn outline(letters: [Char]) -> Text {
  var kept = List<Char>()
  for letter in letters {
    consonant = if letter == 'q' { 'k' } else { letter }
    if "aeiouwy".chars.has(consonant) or kept.last() == consonant { continue }
    kept.push(consonant)

    // A sound such as sh is doubled as a whole.
    if kept is [.., first, 'h', second, 'h'] and first == second { kept.truncate(kept.size - 2) }
  }

  Text.from_chars(kept)
}

// One letter is added, dropped or replaced, at most.
fn is_within_one_edit(a: [Char], b: [Char]) -> Bool {
  claim if result {
    b.size - 1 <= a.size <= b.size + 1
      and any eighth in 0..8 { around(eighth, a, b.size) == around(eighth, b, b.size) }
  }

  (short, long) = if a.size <= b.size { (a, b) } else { (b, a) }
  if long.size - short.size > 1 { return false }
  var same = 0
  while same < short.size and short[same] == long[same] { same += 1 }
  same == short.size or short.ends_with(long[same + 1..])
}

// The keys that a usage is stored under.
pub fn Usage.keys(self) -> List<Text> {
  letters = letters_of(@spelling)
  @exact_keys(letters) + edit_keys(letters.bare, letters.bare.size)
}

// Any usage that's like another is stored under one of its keys. The closest come first, and those
// in one group of `edited` are as close as each other.
pub data SearchKeys { exact: List<Text>, edited: List<List<Text>> }

pub fn Usage.search_keys(self) -> SearchKeys {
  letters = letters_of(@spelling)
  (bare, count) = (letters.bare, letters.bare.size)
  SearchKeys {
    exact: @exact_keys(letters),
    edited: halves(bare, max(count - 1, 0)) + halves(bare, count) + halves(bare, count + 1),
  }
}

// So a search by keys misses nothing that a scan would find.
pub proof fn keys_find_all(new: Usage, known: Usage, searched: SearchKeys, stored: [Text]) {
  require searched == new.search_keys() and stored == known.keys()
  require likeness(new, known) is not none
  claim any key in stored {
    searched.exact.has(key) or any group in searched.edited { group.has(key) }
  }

  (ours, theirs) = (letters_of(new.spelling), letters_of(known.spelling))

  // Each way to be alike has its own kind of key.
  if new.subject is some(about) and known.subject?.key() == about.key() {
    prove searched.exact.has("subject {about.key()}") and stored.has("subject {about.key()}")
  } else if new.name.key() == known.name.key() {
    prove searched.exact.has("name {new.name.key()}") and stored.has("name {new.name.key()}")
  } else if ours.outlines().first_where(it => theirs.outlines().has(it)) is some(shared) {
    prove searched.exact.has("outline {shared}") and stored.has("outline {shared}")
  } else {
    size = theirs.bare.size
    prove every key in edit_keys(theirs.bare, size) { stored.has(key) }
    prove any eighth in 0..8 {
      edit_keys(ours.bare, size)[eighth] == edit_keys(theirs.bare, size)[eighth]
    }
  }
}

fn Usage.exact_keys(self, letters: Letters) -> List<Text> {
  claim if @subject is some(about) { result.has("subject {about.key()}") }
  claim result.has("name {@name.key()}")
  claim every it in letters.outlines() { result.has("outline {it}") }

  var keys = List<Text>()
  if @subject is some(about) { keys.push("subject {about.key()}") }
  keys + ["name {@name.key()}"] + letters.outlines().map(it => "outline {it}")
}

// The keys for an edit in the second half, and then those for one in the first.
fn halves(letters: [Char], size: Size) -> List<List<Text>> {
  claim every key in edit_keys(letters, size) {
    any group in result { group.has(key) }
  }

  keys = edit_keys(letters, size)
  [copy keys[4..], copy keys[..4]]
}

// One edit leaves all but an eighth of a spelling of this size as it was. A key for just a half
// would be shared by a whole family.
fn edit_keys(letters: [Char], size: Size) -> List<Text> {
  List.filled_by(
    8,
    eighth => "eighth {eighth} of {size} {Text.from_chars(around(eighth, letters, size))}",
  )
}

fn around(eighth: Int, letters: [Char], size: Size) -> List<Char> {
  letters.first_items(size * eighth / 8) + letters.last_items(size - size * (eighth + 1) / 8)
}

// Arabic names as they're written: letters, and whatever marks were typed on them.
import unicode

const max_letters = 100

const stretching_mark: Char = '\u{640}'
const doubling_mark: Char = '\u{651}'

// `silent` is a sukun, which says that no vowel follows the letter.
pub type Vowel = a | i | u | long_a | silent

// `vowel` is none if the writing leaves it out.
pub data Letter {
  base: Char,
  vowel: Vowel? = none,
  is_doubled: Bool = false,
  ends_word: Bool = false,
  was_dotted: Bool = false,  // It's a final ىٰ that was typed as يٰ.
}

// A dagger alif counts as a fatha too, but the long a of آ doesn't.
pub fn Letter.has_vowel_of(self, other: Letter) -> Bool {
  vowel = other.vowel else return true
  @vowel == vowel or vowel is :a and @vowel == :long_a and @base != 'آ'
}

// A short vowel or sukun that ends a word isn't said, unless it's on the word's only letter.
pub fn is_unsaid(at: Size, letters: [Letter]) -> Bool {
  letters[..=at] is [.., before, last]
    and last.ends_word
    and not before.ends_word
    and last.vowel != :long_a
}

// `text` is the name without stretching marks, invisible characters or extra spaces.
pub type Name { pub readonly text: Text, pub readonly letters: List<Letter> }

pub Name is Shown {
  fn text(self) -> Text { @text }
}

pub Name is FromText {
  misfit = "must be Arabic words of at most 100 letters in all, with at most one vowel on each"
  fn read(text: Str) -> Name? { parse(text) }
}

// Undoes the ways in which a typist, a keyboard or a PDF can vary the same writing. Everything that
// compares typed text starts here, before any limit on its size.
pub fn cleaned(typed: Str) -> Text {
  visible = unstretched(typed).filter(c => not unicode.is_default_ignorable(c))

  // Some presentation forms hold a stretching mark, which only shows once they're expanded.
  expanded = Text.from_chars(unstretched(unicode.nfkd(Text.from_chars(visible))))

  // A Persian keyboard has its own yeh and kaf.
  unicode.nfc(expanded.replace("ی", "ي").replace("ک", "ك"))
}

pub fn unstretched(text: Str) -> List<Char> { text.char_list().filter(c => c != stretching_mark) }

// Texts that differ only in their stretching marks are the same name, or are both refused.
pub proof fn stretching_is_ignored(a: Str, b: Str) {
  require a.char_list().filter(c => c != 'ـ') == b.char_list().filter(c => c != 'ـ')
  claim cleaned(a) == cleaned(b)
  claim parse(a) == parse(b)
}

pub fn parse(typed: Str) -> Name? {
  text = cleaned(typed).replace("-", " ")
  words = unicode.words(text)
  var letters = List<Letter>()
  for word in words { letters.append(try parse_word(word)) }
  if not (1 <= letters.size <= max_letters) { return none }
  Name { text: words.join(" "), letters }
}

fn parse_word(word: Str) -> List<Letter>? {
  var letters = List<Letter>(), marks = List<Char>()
  for c in word.chars {
    if is_letter(c) {
      letters.push(Letter { base: c, vowel: vowel_in_letter(c) })
      marks.clear()
      continue
    }

    if letters.is_empty() or marks.has(c) { return none }
    marks.push(c)
    edit letter = letters[letters.size - 1]
    if c == doubling_mark {
      letter.is_doubled = true
    } else {
      letter.vowel = try combined(letter.vowel, try vowel_of_mark(c))
    }
  }

  move_joining_vowels(edit letters)
  undot_final_long_a(edit letters)
  if is_bn(letters) { (letters[0].vowel, letters[1].vowel) = (:i, :silent) }
  if not is_word(letters) { return none }
  letters[letters.size - 1].ends_word = true
  letters
}

// In الِاتِّحَاد and وَالِاتِّحَاد, the i that's written on the article is the first vowel of اِتِّحَاد.
fn move_joining_vowels(edit word: [Letter]) {
  for at in 0..word.size {
    if starts_with_joining_vowel(word[at..]) {
      word[at + 1].vowel = :silent
      word[at + 2].vowel = :i
    }
  }
}

fn starts_with_joining_vowel(letters: [Letter]) -> Bool {
  letters is [first, lam, alif, _, ..]
    and first.base is 'ا' | 'ٱ'
    and first.vowel is none | some(:a)
    and lam.base == 'ل'
    and lam.vowel == :i
    and alif.base is 'ا' | 'ٱ'
    and alif.vowel is none | some(:i)
}

// A Persian keyboard has no ى, so it writes مُوسَىٰ as مُوسَیٰ. A shadda shows that it's a real ي.
fn undot_final_long_a(edit word: [Letter]) {
  if word is [.., _, last] and last == Letter { base: 'ي', vowel: :long_a } {
    word[word.size - 1] = Letter { base: 'ى', vowel: :long_a, was_dotted: true }
  }
}

// Reference books write بِنْ as بْن, often with a case ending, since it leans on the word before it.
fn is_bn(word: [Letter]) -> Bool {
  word is [first, last]
    and first == Letter { base: 'ب', vowel: :silent }
    and last.base == 'ن'
    and last.vowel != :long_a
    and not last.is_doubled
}

// A word needs room for a vowel, and ة can only be its ending.
fn is_word(letters: [Letter]) -> Bool {
  stem = letters.first_items(max(letters.size - 1, 1))
  ends_in_vowel = letters.last() is some(last) and last.vowel == :long_a and last.base != 'ة'
  has_vowel = ends_in_vowel or stem.any(letter => letter.vowel != :silent)
  has_vowel and stem.all(letter => letter.base != 'ة')
}

pub fn is_letter(c: Char) -> Bool {
  c is '\u{620}'..='\u{6d3}' and unicode.category(c) is :other_letter
}

table vowel_in_letter(c: Char) -> Vowel? {
  'آ'  => :long_a
  'إ'  => :i
  else => none
}

// The doubled marks of tanwin count as their vowels.
table vowel_of_mark(c: Char) -> Vowel? {
  '\u{64e}' or '\u{64b}' => :a
  '\u{650}' or '\u{64d}' => :i
  '\u{64f}' or '\u{64c}' => :u
  '\u{670}'              => :long_a
  '\u{652}'              => :silent
  else                   => none
}

// Returns none if the two contradict each other. A dagger alif often comes with a fatha.
fn combined(earlier: Vowel?, added: Vowel) -> Vowel? {
  match (earlier, added) {
    (none, _) => added
    (some(:a), :long_a) | (some(:long_a), :a) => :long_a
    else => if earlier == added { added } else { none }
  }
}

// The position of each word's first letter.
pub fn Name.word_starts(self) -> List<Size> {
  var starts = List<Size>()
  for at in 0..@letters.size {
    if at == 0 or @letters[at - 1].ends_word { starts.push(at) }
  }

  starts
}

pub fn word_up_to(at: Size, letters: [Letter]) -> [Letter] {
  start = letters[..at].find_last_where(letter => letter.ends_word).map(last => last + 1) else 0
  letters[start..=at]
}

pub fn starts_like_article(word: [Letter]) -> Bool {
  word is [alif, lam, _, _, ..] and alif.base is 'ا' | 'ٱ' and lam.base == 'ل'
}

// Written vowels can show that the letters are the word's own, as in اُلْفَة.
pub fn has_article(word: [Letter]) -> Bool {
  starts_like_article(word)
    and word[0].vowel is none | some(:a)
    and word[1].vowel is none | some(:silent)
}

// Names are written alike if they have the same key. It leaves out what writers vary freely: marks,
// spaces, the seat of a hamza, the dots of a last letter, and the article at the start.
pub fn Name.key(self) -> Text {
  letters = @letters.map(letter => folded(letter.base))

  // Without its hamza, إلهام starts like the article, and it may have a real one before that.
  var start = 0
  while letters[start..] is ['ا', 'ل', _, _, ..] { start += 2 }
  Text.from_chars(letters[start..])
}

// A rule or a part has the same outline as any letters that it fits.
pub fn outline(letters: [Letter]) -> Text {
  Text.from_chars(letters.map(letter => folded(letter.base)))
}

pub fn Name.word_outlines(self) -> List<Text> {
  bounds = @word_starts() + [@letters.size]
  List.filled_by(bounds.size - 1, word => outline(@letters[bounds[word]..bounds[word + 1]]))
}

// A bare alif may be a hamza's seat, so every hamza counts as one.
table folded(c: Char) -> Char {
  'أ' or 'إ' or 'آ' or 'ٱ' => 'ا'
  'ء' or 'ؤ' or 'ئ'        => 'ا'
  'ى'                      => 'ي'
  'ة'                      => 'ه'
  else                     => c
}

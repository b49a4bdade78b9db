// A slow, plain model of the ways to say a name, from "Readings", "Prefixes and compounds" and
// "Parts" in NOTES.md and README.md. It tries every role for every letter, and throws out whatever
// breaks a rule. It calls nothing that builds the graph, or a slip there would be in both.
import random
import unicode
import ./arabic { Letter, Name, Vowel }
import ./steps { Step }
import ./style { Style }
import ./vowels { Voicing }
import ./word_rules { Compound, Prefix }

// One way to say a name.
pub type Pronunciation = List<Step>

pub fn spelling_of(said: [Step]) -> Text { said.map(step => step.english).join("") }

// The approved list's parts, each as the compound that it's like, and a lookup's `afresh`.
pub data Carried { parts: List<Compound> = [], afresh: List<Int> = [] }

pub fn pronunciations(
  name: Name,
  house: Style,
  carried: Carried = Carried {},
) -> List<Pronunciation> {
  said_from(0, name.letters, house, carried).map(said => with_capitals(said))
}

// A long name has too many pronunciations to list.
pub fn any_pronunciation(name: Name, house: Style, edit rng: random.Rng) -> Pronunciation {
  var said = Pronunciation(), at = 0
  while at < name.letters.size {
    words = words_at(at, name.letters, house, Carried {})
    word = words[rng.below(words.size)]
    said.extend(word.steps)
    at = word.end
  }

  with_capitals(said)
}

fn said_from(at: Size, letters: [Letter], house: Style, carried: Carried) -> List<Pronunciation> {
  if at == letters.size { return [[]] }
  words_at(at, letters, house, carried)
    .flat_map(word => said_from(word.end, letters, house, carried).map(rest => word.steps + rest))
}

// A word's first letter is a capital, unless a rule or an approved part spells it.
fn with_capitals(said: [Step]) -> Pronunciation {
  var steps = copy said, word = ""
  for edit step in steps {
    var chars = step.english.char_list()
    if step.reading is not :prefix | :compound | :part and not word.chars.any(unicode.is_letter) {
      if chars.find_where(unicode.is_lower) is some(at) {
        chars[at] = unicode.upper_char(chars[at])
      }
    }

    step.english = Text.from_chars(chars)
    word = (word + step.english).replace("-", " ").split(' ').last() else ""
  }

  steps
}

// The steps from the start of a word to the next one, which is at `end`.
data Word { steps: List<Step>, end: Size }

fn word(steps: [Step], end: Size, letters: [Letter], gap: Str = " ") -> Word {
  if end == letters.size { return Word { steps, end } }
  Word { steps: steps + [Step { at: end, size: 0, reading: :space, english: gap }], end }
}

fn words_at(at: Size, letters: [Letter], house: Style, carried: Carried) -> List<Word> {
  usable = carried.parts.filter(rule => is_usable(rule.arabic, at, letters, carried.afresh))
  compounds = house.compounds.filter(rule => left_by(rule.arabic, letters[at..]) == 0)
  prefixes = house.prefixes
    .filter(rule => (left_by(rule.arabic, letters[at..]) else 0) >= 2)
    .filter(rule => keeps_long_vowel(rule.arabic.letters, letters[at..]))

  certain = (usable + compounds).map(rule => rule.arabic)
    + prefixes.filter(rule => not rule.is_optional).map(rule => rule.arabic)

  longest = certain.map(rule => rule.letters.size).max() else 0
  var words = List<Word>()
  winners = usable.filter(rule => rule.arabic.letters.size == longest)
  for rule in winners {
    step = Step { at, size: longest, reading: :part, english: rule.english }
    words.push_unique(word([step], at + longest, letters))
  }

  for rule in compounds.filter(rule => rule.arabic.letters.size == longest and winners.is_empty()) {
    step = Step { at, size: longest, reading: :compound, english: rule.english }
    words.push(word([step], at + longest, letters, rule.joiner.english))
  }

  for rule in prefixes.filter(rule => rule.arabic.letters.size >= longest) {
    for stem in stems_at(at + rule.arabic.letters.size, letters, house) {
      words.push(Word { ..stem, steps: [prefix_step(at, rule, stem, letters)] + stem.steps })
    }
  }

  if not certain.is_empty() { return words }
  declined =
    prefixes.first_items(1).map(_ => Step { at, size: 0, reading: :no_prefix, english: "" })
  words + stems_at(at, letters, house).map(stem => Word { ..stem, steps: declined + stem.steps })
}

fn is_usable(approved: Name, at: Size, letters: [Letter], afresh: [Int]) -> Bool {
  if left_by(approved, letters[at..]) != 0 { return false }
  numbers = List.filled_by(letters.size, i => 1 + letters[..i].count(letter => letter.ends_word))
  for i, ours in approved.letters {
    (written, number) = (letters[at + i], numbers[at + i])
    if afresh.has(number) or written.is_doubled and not ours.is_doubled { return false }
    vowel = written.vowel else continue
    is_ending = written.ends_word and vowel != :long_a and numbers.count(it => it == number) > 1
    if not vowels_on(ours).has(vowel) and not is_ending { return false }
  }

  true
}

fn vowels_on(letter: Letter) -> List<Vowel> {
  vowel = letter.vowel else return []
  if vowel is :long_a and letter.base != 'آ' { [:long_a, :a] } else { [vowel] }
}

// How many letters a rule leaves of the word in which it stops. It's none if the rule doesn't fit.
pub fn left_by(rule: Name, letters: [Letter]) -> Size? {
  for at, wanted in rule.letters {
    written = try letters.get(at)
    lacks_hamza = written.base is 'ا' | 'ٱ' and wanted.base is 'ا' | 'ٱ' | 'أ' | 'إ' | 'آ'
    typed: Char = if wanted.was_dotted { 'ي' } else { wanted.base }
    lacks_shadda = written.was_dotted
      and wanted == Letter { base: 'ي', vowel: :long_a, is_doubled: true, ends_word: true }

    if not ([wanted.base, typed].has(written.base) or lacks_hamza or lacks_shadda) { return none }
    is_last = written.ends_word and at > 0 and not letters[at - 1].ends_word
    ours = if is_last and written.vowel != :long_a { [] } else { vowels_on(written) }
    theirs = vowels_on(wanted)
    if ours.size > 0 and theirs.size > 0 and not ours.any(it => theirs.has(it)) { return none }
    if written.ends_word and not wanted.ends_word { return none }
  }

  letters[rule.letters.size - 1..].find_where(letter => letter.ends_word)
}

// If a prefix ends in a long u or i, the name has no mark but a sukun on that و or ي.
fn keeps_long_vowel(rule: [Letter], letters: [Letter]) -> Bool {
  [.., before, last] = rule else return true
  is_long = before.vowel == :u and last.base == 'و' or before.vowel == :i and last.base == 'ي'
  if not is_long or not is_bare(last) or before.ends_word { return true }
  written = letters[rule.size - 1]
  (written.vowel else :silent) == :silent and not written.is_doubled
}

const sun_letters = "ت ث د ذ ر ز س ش ص ض ط ظ ل ن"

fn prefix_step(at: Size, rule: Prefix, stem: Word, letters: [Letter]) -> Step {
  first = stem.steps[0]
  var english: Text = rule.english
  if rule.assimilates and sun_letters.chars.has(letters[first.at].base) {
    (start, rest) = rule.english.cut_last('l')
    english = "{start}{first.english}{rest else ""}"
  }

  Step { at, size: first.at - at, reading: :prefix, english }
}

// What a letter does in one way of saying its word.
type Role =
  | sounded(is_doubled: Bool, vowel: Vowel)
  | last(is_doubled: Bool)  // a consonant that ends the word
  | joined                  // It makes one sound with the vowel before it.
  | lone_alif               // a long a that follows some other vowel
  | ending                  // ة

fn Role.vowel(self) -> Vowel? {
  if self is :sounded(_, vowel) { vowel } else { none }
}

fn every_role() -> List<Role> {
  var roles: List<Role> = [:joined, :lone_alif, :ending]
  for is_doubled in [false, true] {
    roles.push(:last(is_doubled))
    for vowel in Vowel.all { roles.push(:sounded(is_doubled, vowel)) }
  }

  roles
}

// Every way to say the rest of a word, from the letter at `start`.
fn stems_at(start: Size, letters: [Letter], house: Style) -> List<Word> {
  end = start + 1 + (letters[start..].find_where(letter => letter.ends_word) else panic("no end"))
  stem = letters[start..end]
  var ways: List<List<Role>> = [[]]
  for at in 0..stem.size {
    ways = ways.flat_map(roles => {
      every_role()
        .filter(role => is_allowed(role, roles.last(), at, stem))
        .map(role => roles + [role])
    })
  }

  var words = List<Word>()
  for roles in ways {
    var said: List<List<Step>> = [[]]
    for at in start..end {
      could_be_doubled = roles[at - start] is :last(_) and may_end_doubled(roles[0].vowel(), stem)
      options = steps_for(roles[at - start..], at, at == start, could_be_doubled, letters, house)
      said = said.flat_map(steps => options.map(more => steps + more))
    }

    // A word only starts with two consonants if the first of them is spelled.
    if roles[0].vowel() == :silent and stem[0].vowel is none {
      said.retain(steps => not steps[0].english.is_empty())
    }

    words.append(said.map(steps => word(steps, end, letters)))
  }

  words
}

// `before` is the role of the letter before this one, and is none for the first.
fn is_allowed(role: Role, before: Role?, at: Size, stem: [Letter]) -> Bool {
  letter = stem[at]
  vowel_before = before.map(earlier => earlier.vowel()) else none
  if vowel_before is some(vowel) and not may_follow(role, vowel, at, stem) { return false }
  is_consonant = letter.base != 'ة' and (at == 0 or not is_alif(letter))
  takes_vowel = at == 0 or not letter.ends_word or letter.vowel == :long_a
  match role {
    :ending => letter.base == 'ة'
    :lone_alif => at > 0 and is_alif(letter)
    :joined => vowel_before is some(vowel) and may_join(vowel, at, stem)
    :last(is_doubled) => is_consonant
      and not takes_vowel
      and (is_doubled == letter.is_doubled or may_end_doubled(vowel_before, stem))
    :sounded(is_doubled, vowel) => {
      has_shadda = letter.is_doubled and at > 0
      may_double =
        letter.vowel is none and vowel_before is some(:a | :i | :u) and not is_hamza(letter)

      is_consonant
        and takes_vowel
        and (is_doubled == has_shadda or is_doubled and may_double)
        and may_have(vowel, is_doubled or vowel_before == :silent, at, stem)
    }
  }
}

// Whether a word's last letter may have a shadda that isn't written.
fn may_end_doubled(vowel_before: Vowel?, stem: [Letter]) -> Bool {
  stem is [_, last] and vowel_before is some(:a | :i | :u) and is_bare(last) and not is_hamza(last)
}

// `is_second` says that the letter comes straight after a consonant, which may be its own double.
fn may_have(vowel: Vowel, is_second: Bool, at: Size, stem: [Letter]) -> Bool {
  if stem[at].vowel is some(written) { return vowel == written }
  match vowel {
    :a | :u => true
    :long_a => false
    :silent => not is_second and may_have_no_vowel(at, stem)

    // With an i, أ would be written إ. That's overlooked in a word of one letter, and before ى.
    :i => stem[at].base != 'أ' or stem.size == 1 or is_bare_final_ya(stem[at + 1])
  }
}

// Three consonants never meet unless that's written, and nor does a و or ي go without a vowel.
fn may_have_no_vowel(at: Size, stem: [Letter]) -> Bool {
  next = stem.get(at + 1) else return false
  if at == 0 and (stem.size < 3 or stem[0].base == 'ع') { return false }
  not is_weak(stem[at]) and not next.is_doubled and (next.vowel != :silent or next.ends_word)
}

// Whether the letter at `at` may have this role, if the letter before it has this vowel.
fn may_follow(role: Role, vowel: Vowel, at: Size, stem: [Letter]) -> Bool {
  letter = stem[at]
  is_written = stem[at - 1].vowel is not none
  if role is :joined {
    return is_written or not is_alif(letter) or vowel is :a or is_bare_final_ya(letter)
  }

  if may_join(vowel, at, stem) {
    is_long = is_written and vowel is :i | :u
    next_is_weak = stem.get(at + 1) is some(next) and is_weak(next) and is_bare(next)
    return is_weak(letter)
      and is_bare(letter)
      and not letter.ends_word
      and (not is_long or next_is_weak)
  }

  // Only a written vowel can be at odds with the letter after it.
  if is_written { return true }
  if letter.base == 'ة' { return vowel is :a }
  has_no_vowel = letter.vowel == :silent or letter.ends_word and letter.vowel != :long_a
  not is_alif(letter)
    and (vowel is :silent or not (is_weak(letter) and has_no_vowel and not letter.is_doubled))
}

// Whether the letter at `at` can make one sound with this vowel before it.
fn may_join(vowel: Vowel, at: Size, stem: [Letter]) -> Bool {
  letter = stem[at]
  if is_alif(letter) and vowel is :a | :long_a { return true }
  if letter.vowel == :long_a { return false }
  if letter.ends_word and letter.base is 'ي' | 'ى' and vowel is :i { return true }
  partner: Vowel = if letter.base == 'و' { :u } else { :i }
  if not is_weak(letter) or letter.is_doubled or vowel != :a and vowel != partner { return false }
  if letter.ends_word or letter.vowel == :silent { return true }
  letter.vowel is none and not is_alif(stem[at + 1]) and stem[at + 1].base != 'ة'
}

fn is_alif(letter: Letter) -> Bool {
  match letter.base {
    'ا' | 'ٱ' => letter.vowel != :i and letter.vowel != :u
    'ى' => letter.ends_word and not letter.is_doubled or letter.vowel == :long_a
    else => false
  }
}

fn is_weak(letter: Letter) -> Bool { "ويى".chars.has(letter.base) and not is_alif(letter) }
fn is_hamza(letter: Letter) -> Bool { "ءاٱأإآؤئ".chars.has(letter.base) }
fn is_bare(letter: Letter) -> Bool { letter.vowel is none and not letter.is_doubled }

fn is_bare_final_ya(letter: Letter) -> Bool {
  letter.base == 'ى' and letter.ends_word and is_bare(letter)
}

// The steps for the letter at `at`, for each of its sounds. `roles` starts with that letter's.
// `could_be_doubled` is only true of a last letter.
fn steps_for(
  roles: [Role],
  at: Size,
  is_first: Bool,
  could_be_doubled: Bool,
  letters: [Letter],
  house: Style,
) -> List<List<Step>> {
  letter = letters[at]
  var after = List<Step>()
  is_doubled = match roles[0] {
    :joined => return [[]]
    :lone_alif => return [[Step { at, reading: :vowel(:marked_a), english: house.vowels.long_a }]]
    :ending => return endings(at, letters, house).map(step => [step])
    :last(doubled) => {
      if letter.vowel is some(:a | :i | :u) {
        after.push(Step { at, reading: :case_ending, english: "" })
      }

      doubled
    }
    :sounded(doubled, vowel) => {
      after.push(vowel_step(vowel, roles.get(1), at, letters, house))
      doubled
    }
  }

  if is_first and is_hamza(letter) {
    return [[Step { at, reading: :carrier, english: "" }] + after]
  }

  sounds(letter, house).map(english => {
    var steps: List<Step> = [Step { at, reading: :consonant, english }]
    if is_doubled {
      steps.push(Step { at, reading: :doubled, english: repeated(english, house) })
    } else if could_be_doubled and repeated(english, house) != "" {
      steps.push(Step { at, reading: :undoubled, english: "" })
    }

    steps + after
  })
}

fn sounds(letter: Letter, house: Style) -> List<Text> {
  base: Char = if is_hamza(letter) { 'ء' } else if letter.base == 'ى' { 'ي' } else { letter.base }
  for consonant, spellings in house.letters {
    if "{consonant}" == "{base}" { return spellings.map(english => copy english) }
  }

  panic("the style doesn't map it")
}

fn repeated(sound: Str, house: Style) -> Text {
  is_spelled = house.doubling is :all or house.doubling is :single_letters and sound.size == 1
  if is_spelled and sound != "'" { sound } else { "" }
}

fn endings(at: Size, letters: [Letter], house: Style) -> List<Step> {
  var steps = sounds(letters[at], house).map(english => Step { at, reading: :ending, english })
  var start = at
  while start > 0 and not letters[start - 1].ends_word { start -= 1 }
  has_article = at - start >= 3
    and letters[start].base is 'ا' | 'ٱ'
    and (letters[start].vowel else :a) == :a
    and letters[start + 1].base == 'ل'
    and (letters[start + 1].vowel else :silent) == :silent

  if at + 1 < letters.size and not has_article {
    steps.push(Step { at, reading: :joined_ending, english: house.joined_ending })
  }

  steps
}

// `next` is the role of the next letter in the word.
fn vowel_step(vowel: Vowel, next: Role?, at: Size, letters: [Letter], house: Style) -> Step {
  spellings = house.vowels
  if next is some(:joined) {
    (voicing, english): (Voicing, Text) = match vowel {
      :i => (:long_i, spellings.long_i)
      :u => (:long_u, spellings.long_u)
      :long_a => (:marked_a_letter, spellings.long_a)
      _ if is_alif(letters[at + 1]) => (:long_a, spellings.long_a)
      _ if letters[at + 1].base == 'و' => (:aw, spellings.aw)
      else => (:ay, spellings.ay)
    }

    return Step { at, size: 2, reading: :vowel(voicing), english }
  }

  is_parted = next is not none and may_join(vowel, at + 1, letters)
  (voicing, english): (Voicing, Text) = match vowel {
    :a => (if is_parted { :parted_a } else { :short_a }, spellings.a)
    :i => (if is_parted { :parted_i } else { :short_i }, spellings.i)
    :u => (if is_parted { :parted_u } else { :short_u }, spellings.u)
    :long_a => (:marked_a, spellings.long_a)
    :silent => (:no_vowel, "")
  }

  Step { at, reading: :vowel(voicing), english }
}

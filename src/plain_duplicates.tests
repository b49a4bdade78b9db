// A slow, plain model of "Near duplicates" in NOTES.md. It scans every spelling on record, and
// calls nothing in likeness.stet or duplicates.stet, or a slip there would be in both.
import ./plain_readings { left_by }
import ./samples

// `label` is empty if there's no subject.
pub data Use { label: Text, name: Text, spelling: Text, is_approved: Bool }
pub data Near { known: Use, likeness: Text }
pub data PlainPart { name: Text, spelling: Text }

pub data Record {
  approved: List<Use> = [],
  generated: List<Use> = [],
  given: List<Use> = [],  // one for each lookup that ended in a spelling, and hasn't taken it back
  parts: Map<Use, List<PlainPart>> = Map(),  // as each entry was last sent
}

// Each of these two returns what the editor should be told of.
pub fn Record.generate(edit self, new: Use) -> List<Near> {
  @given.push(new)
  if @generated.any(known => is_repeat(new, known)) { return [] }
  found = @near(new)
  @generated.push(new)
  found
}

pub fn Record.approve(edit self, new: Use, parts: [PlainPart] = []) -> List<Near> {
  is_resent = @approved.any(known => is_repeat(new, known))
  has_same_parts =
    @approved.any(known => is_repeat(new, known) and Set.of(@parts[known]) == Set.of(parts))

  @approved.retain(known => not is_same_subject(known.label, new.label))
  @approved.push(new)
  @parts.put(new, parts)
  any_differs = @counting_for(new).any(known => @differs(known, new))
  if is_resent and (has_same_parts or not any_differs) { [] } else { @near(new) }
}

// Returns each spelling that counts again and is near others, with those others.
pub fn Record.withdraw(edit self, label: Str) -> List<(Text, List<Near>)> {
  if not @is_approved(label) { return [] }
  @approved.retain(known => not is_same_subject(known.label, label))
  @generated
    .filter(known => is_same_subject(known.label, label) and not @near(known).is_empty())
    .map(known => (known.spelling, @near(known)))
}

// The lookup at this place in `given` counts as never having been given its spelling.
pub fn Record.take_back(edit self, at: Size) {
  _ = @given.remove(at)
  @generated.clear()
  for new in @given {
    if not @generated.any(known => is_repeat(new, known)) { @generated.push(new) }
  }
}

pub fn Record.is_approved(self, label: Str) -> Bool {
  @approved.any(known => is_same_subject(known.label, label))
}

// The status of a lookup that needs no questions.
pub fn Record.status_of(self, new: Use) -> Str {
  if @is_approved(new.label) { return "approved" }
  has_precedent = @approved.any(known => is_same_name(known.name, new.name))
  if new.label == "" and has_precedent { "needs_subject" } else { "generated" }
}

fn Record.counting_for(self, new: Use) -> List<Use> {
  @generated.filter(known => {
    is_same_subject(known.label, new.label) or not @is_approved(known.label)
  })
}

pub fn Record.near(self, new: Use) -> List<Near> {
  (@approved + @counting_for(new)).filter_map(known => {
    by_part: Text? = if @differs(new, known) or @differs(known, new) { "same_part" } else { none }
    Near { known, likeness: try (likeness(new, known) else by_part) }
  })
}

// Whether a generated spelling differs from one of an approved entry's parts.
fn Record.differs(self, given: Use, entry: Use) -> Bool {
  if given.is_approved or not entry.is_approved { return false }
  followed = @approved
    .flat_map(known => copy @parts[known])
    .filter(part => has_words(given.spelling, part.spelling))
    .flat_map(part => places(part, given.name))

  @parts[entry].flat_map(part => places(part, given.name)).any(place => {
    followed.all(other => other.all(letter => not place.has(letter)))
  })
}

fn has_words(spelling: Str, words: Str) -> Bool {
  [" ", "-"].any(
    before => [" ", "-"].any(after => " {spelling} ".contains("{before}{words}{after}"))
  )
}

// The letters that a part covers, for each place where it fits the name.
fn places(part: PlainPart, name: Str) -> List<List<Int>> {
  (rule, letters) = (samples.name(part.name), samples.name(name).letters)
  List
    .filled_by(letters.size, at => at)
    .filter(at => (at == 0 or letters[at - 1].ends_word) and left_by(rule, letters[at..]) == 0)
    .map(at => List.filled_by(rule.letters.size, i => Int(at) + i))
}

// A flag has them all, or else 20 of them. Its own subject's come first, and then approved ones.
pub fn check_shown(shown: [Near], all: [Near]) {
  expect shown.filter(near => not all.has(near)) == []
  expect Set.of(shown).size == shown.size
  expect shown.size == min(all.size, 20)
  expect shown.map(rank) == all.map(rank).sorted()[..shown.size]
}

fn rank(near: Near) -> Int {
  if near.likeness == "same_subject" { 0 } else if near.known.is_approved { 1 } else { 2 }
}

fn is_repeat(new: Use, known: Use) -> Bool {
  new.label.lower_ascii() == known.label.lower_ascii()
    and is_same_name(new.name, known.name)
    and new.spelling == known.spelling
}

fn is_same_subject(a: Str, b: Str) -> Bool { a != "" and a.lower_ascii() == b.lower_ascii() }
fn is_same_name(a: Str, b: Str) -> Bool { unmarked(a) == unmarked(b) }

fn unmarked(name: Str) -> Text {
  joined = name.trim_prefix("ال").replace(" ", "").replace("أ", "ا")
  Text.from_chars(joined.char_list().filter(c => c < '\u{64b}'))
}

fn likeness(new: Use, known: Use) -> Text? {
  is_ours = is_same_subject(new.label, known.label)
  if new.spelling == known.spelling {
    return if known.is_approved and not is_ours { "same_spelling" } else { none }
  }

  if is_ours { return "same_subject" }
  if is_same_name(new.name, known.name) { return "same_name" }
  is_restyled = stylings(new.spelling).any(a => {
    stylings(known.spelling).any(b => consonants_of(a) == consonants_of(b))
  })

  is_mistyped = is_near(without_article(new.spelling), without_article(known.spelling), edits: 1)
  if is_restyled or is_mistyped { "similar_spelling" } else { none }
}

// With and without its article, and with and without a final h.
fn stylings(spelling: Str) -> List<Text> {
  [letters_of(spelling), without_article(spelling)].flat_map(letters => [
    copy letters,
    copy letters.trim_end_chars("h"),
  ])
}

fn letters_of(spelling: Str) -> Text {
  spelling.lower_ascii().replace("-", "").replace("'", "").replace(" ", "")
}

fn without_article(spelling: Str) -> Text {
  letters_of(spelling.lower_ascii().split('-').list().filter(word => word != "al").join(""))
}

fn consonants_of(letters: Str) -> Text {
  var left = letters.replace("q", "k")
  for vowel in "a e i o u w y".words() { left = left.replace(vowel, "") }
  for _ in 0..letters.size {
    for sound in "d h k l m n r s z sh dh kh lh mh nh rh zh".words() {
      left = left.replace("{sound}{sound}", sound)
    }
  }

  left
}

// Whether adding, dropping or replacing this many letters can turn one into the other.
fn is_near(a: Str, b: Str, edits: Int) -> Bool {
  if edits < 0 { return false }
  if a.is_empty() or b.is_empty() { return a.size + b.size <= edits }
  is_near(a[1..], b[1..], edits - Int(a[0] != b[0]))
    or is_near(a[1..], b, edits - 1)
    or is_near(a, b[1..], edits - 1)
}

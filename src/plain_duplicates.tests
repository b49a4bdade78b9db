// A slow, plain model of "Near duplicates" in NOTES.md. It scans every spelling on record, and
// calls nothing in likeness.stet or duplicates.stet, or a slip there would be in both.

// `label` is empty if there's no subject.
pub data Use { label: Text, name: Text, spelling: Text, is_approved: Bool }
pub data Near { known: Use, likeness: Text }
pub data Record { approved: List<Use> = [], generated: List<Use> = [] }

// Each of these two returns what the editor should be told of.
pub fn Record.generate(edit self, new: Use) -> List<Near> {
  if @generated.any(known => is_repeat(new, known)) { return [] }
  found = @near(new)
  @generated.push(new)
  found
}

pub fn Record.approve(edit self, new: Use) -> List<Near> {
  is_resent = @approved.any(known => is_repeat(new, known))
  @approved.retain(known => not is_same_subject(known.label, new.label))
  found = if is_resent { [] } else { @near(new) }
  @approved.push(new)
  found
}

// Returns each spelling that counts again and is near others, with those others.
pub fn Record.withdraw(edit self, label: Str) -> List<(Text, List<Near>)> {
  if not @is_approved(label) { return [] }
  @approved.retain(known => not is_same_subject(known.label, label))
  @generated
    .filter(known => is_same_subject(known.label, label) and not @near(known).is_empty())
    .map(known => (known.spelling, @near(known)))
}

pub fn Record.is_approved(self, label: Str) -> Bool {
  @approved.any(known => is_same_subject(known.label, label))
}

// The status of a lookup that needs no questions.
pub fn Record.status_of(self, new: Use) -> Str {
  if @is_approved(new.label) { return "approved" }
  has_precedent = @approved.any(known => is_same_name(known.name, new.name))
  if new.label == "" and has_precedent { "needs_subject" } else { "generated" }
}

pub fn Record.near(self, new: Use) -> List<Near> {
  in_use = @generated.filter(known => {
    is_same_subject(known.label, new.label) or not @is_approved(known.label)
  })

  (@approved + in_use).filter_map(known => Near { known, likeness: try likeness(new, known) })
}

// A flag has them all, or else 20 of them. Its own subject's come first, and then approved ones.
pub fn check_shown(shown: [Near], all: [Near]) {
  expect shown.filter(near => not all.has(near)) == []
  expect Set.of(shown).size == shown.size
  expect shown.size == min(all.size, 20)
  expect shown.map(rank) == all.map(rank).sorted()[..shown.size]
}

fn rank(near: Near) -> Int {
  if near.likeness == "same_subject" { 0 } else if near.known.is_approved { 1 } else { 2 }
}

fn is_repeat(new: Use, known: Use) -> Bool {
  new.label.lower_ascii() == known.label.lower_ascii()
    and is_same_name(new.name, known.name)
    and new.spelling == known.spelling
}

fn is_same_subject(a: Str, b: Str) -> Bool { a != "" and a.lower_ascii() == b.lower_ascii() }
fn is_same_name(a: Str, b: Str) -> Bool { unmarked(a) == unmarked(b) }

fn unmarked(name: Str) -> Text {
  Text.from_chars(name.trim_prefix("ال").char_list().filter(c => c < '\u{64b}'))
}

fn likeness(new: Use, known: Use) -> Text? {
  is_ours = is_same_subject(new.label, known.label)
  if new.spelling == known.spelling {
    return if known.is_approved and not is_ours { "same_spelling" } else { none }
  }

  if is_ours { return "same_subject" }
  if is_same_name(new.name, known.name) { return "same_name" }
  is_restyled = stylings(new.spelling).any(a => {
    stylings(known.spelling).any(b => consonants_of(a) == consonants_of(b))
  })

  is_mistyped = is_near(without_article(new.spelling), without_article(known.spelling), edits: 1)
  if is_restyled or is_mistyped { "similar_spelling" } else { none }
}

// With and without its article, and with and without a final h.
fn stylings(spelling: Str) -> List<Text> {
  [letters_of(spelling), without_article(spelling)].flat_map(letters => [
    copy letters,
    copy letters.trim_end_chars("h"),
  ])
}

fn letters_of(spelling: Str) -> Text { spelling.lower_ascii().replace("-", "").replace("'", "") }

fn without_article(spelling: Str) -> Text {
  letters_of(spelling.lower_ascii().split('-').list().filter(word => word != "al").join(""))
}

fn consonants_of(letters: Str) -> Text {
  var left = letters.replace("q", "k")
  for vowel in "a e i o u w y".words() { left = left.replace(vowel, "") }
  for _ in 0..letters.size {
    for sound in "d h k l m n r s z sh dh kh lh mh nh rh zh".words() {
      left = left.replace("{sound}{sound}", sound)
    }
  }

  left
}

// Whether adding, dropping or replacing this many letters can turn one into the other.
fn is_near(a: Str, b: Str, edits: Int) -> Bool {
  if edits < 0 { return false }
  if a.is_empty() or b.is_empty() { return a.size + b.size <= edits }
  is_near(a[1..], b[1..], edits - Int(a[0] != b[0]))
    or is_near(a[1..], b, edits - 1)
    or is_near(a, b[1..], edits - 1)
}

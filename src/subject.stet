// A subject is the place or person that a name refers to. Two of them may share a written name.
import unicode
import ./arabic

pub type Subject { pub readonly label: Text }

pub Subject is Shown {
  fn text(self) -> Text { @label }
}

pub Subject is FromText {
  misfit = "must have 1 to 200 characters"
  fn read(text: Str) -> Subject? { parse(text) }
}

// A label may be in Arabic too, so it loses its stretching marks.
pub fn parse(typed: Str) -> Subject? {
  label = unicode.words(arabic.cleaned(typed)).join(" ")
  if 1 <= label.char_count() <= 200 and not label.has_controls() { Subject { label } } else { none }
}

pub proof fn stretching_is_ignored(a: Str, b: Str) {
  require a.char_list().filter(c => c != 'ـ') == b.char_list().filter(c => c != 'ـ')
  claim parse(a) == parse(b)

  arabic.stretching_is_ignored(a, b)
}

// Two labels are for the same subject if they have the same key.
pub fn Subject.key(self) -> Text { unicode.name_key(@label) }

expect parse("  Zarman,  the VILLAGE ")?.key() == "zarman, the village"
expect parse("قرية زرمـــان")?.label == "قرية زرمان"
expect parse(each(" ـ ", "a\u{7}b", "a".repeat(201))) is none

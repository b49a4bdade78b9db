// A subject is the place or person that a name refers to. Two of them may share a written name.
import unicode

pub type Subject = Text where is_subject(it), "must have 1 to 200 characters, on one line"

fn is_subject(text: Str) -> Bool {
  1 <= key_of(text).char_count() <= 200 and not text.has_controls()
}

// Two labels are for the same subject if they have the same key.
pub fn key_of(label: Str) -> Text { unicode.name_key(unicode.words(label).join(" ")) }

expect key_of("  Zarman,  the VILLAGE ") == key_of("zarman, the village")
expect key_of("Zarman, the village") != key_of("Zarman, the river")
expect not is_subject(" ") and not is_subject("a\nb") and not is_subject("a".repeat(201))

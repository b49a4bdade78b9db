// Many generated names that share a few approved words, which make an approval's search longest.
import json
import random
import tasks
import web
import ./client {
  Answer, Entries, Entry, NewLookup, Part, Report, approve, sample_style, set_style,
}

const qarzam = Part { name: "قرزم", spelling: "Qarzam" }

// An entry with these parts, and then a family's name.
pub fn entry_with(subject: Str, parts: [Part], family: Part = qarzam) -> Entry {
  words = parts + [family]
  name = words.map(word => copy word.name).join(" ")
  spelling = words.map(word => copy word.spelling).join(" ")
  Entry { subject, name, spelling, note: "", parts }
}

const common_words: List<(Text, Text)> = [
  ("محمد", "Mohammed Muhammad Mohamed Mohammad Mohamad"),
  ("أحمد", "Ahmed Ahmad"),
  ("حسين", "Hussein Husain Hussain Hossein"),
  ("يوسف", "Youssef Yusuf Yousef Yousif"),
]

pub const common_parts: List<Part> = [
  Part { name: "محمد", spelling: "Mohammed" },
  Part { name: "أحمد", spelling: "Ahmed" },
]

// Approves the common words' spellings, and generates names that each follow two of them. So a
// search for the names that differ from such a part can't stop early.
pub fn add_common_names(api: web.Client, count: Size) {
  set_style(api, sample_style)
  entries = common_words.flat_map(((name, spellings)) => {
    spellings.words().map(spelling => entry_with(spelling, [Part { name, spelling }]))
  })

  approve(api, Entries { entries })
  _ = tasks.map_index(8, first => {
    for number in first..count by 8 { add_common_name(api, number) }
  })
}

fn add_common_name(api: web.Client, number: Size) {
  var rng = random.new(u64(number))
  (letters, marks) = ("بتدرزسفقلم".char_list(), "\u{64e}\u{64f}\u{650}".char_list())
  family = List.filled_by(5, _ => "{letters[rng.below(10)]}{marks[rng.below(3)]}").join("")
  name = "محمد {common_words[1 + rng.below(3)].0} {family}"
  var report =
    api.post_json<Report>("/lookups", json.encode(NewLookup { name, subject: "person {number}" }))
  while report.question is some(question) {
    answer = Answer { question: question.number, choice: 1 + rng.below(question.choices.size) }
    report = api.post_json<Report>("/lookups/{report.id}/answers", json.encode(answer))
  }
}

// A reporter who knows how a name is said, and answers by each question's wording alone. The
// pronunciations come from the plain model, and not from the graph that asks the questions.
import random
import unicode
import ./arabic { Letter }
import ./plain_readings { Pronunciation, any_pronunciation, pronunciations, spelling_of }
import ./questions
import ./readings { Graph }
import ./samples { FewKeys, awkward_style, house_style, long_name, name, style_with, typed }
import ./spans { Span }
import ./steps { Step }
import ./style { Style }

fn has_marks(said: [Step], marked: [Letter]) -> Bool {
  var letters = marked.map(letter => Letter { ..letter, vowel: none, is_doubled: false })
  for step in said {
    if step.reading is :vowel(voicing) { letters[step.at].vowel = voicing.vowel }
    if step.reading is :doubled { letters[step.at].is_doubled = true }
  }

  letters == marked
}

// Whether a phrase such as "short a (زَ)" is true of this step.
fn tells_of(phrase: Str, step: Step, written: Name) -> Bool {
  description = step.reading.description()
  if step.reading is :no_prefix { return phrase == description }
  detail = phrase.strip_prefix("{description} ({step.arabic(written)})") else return false
  if detail == ", not spelled" { return step.english.is_empty() }
  english = detail.strip_prefix(", as ") else return detail.is_empty()
  unicode.lower(english) == unicode.lower(step.english.trim())
}

// A choice is judged by its own words and the question's, and never by what else is offered.
fn fits(reading: Str, question: Str, said: [Step], written: Name) -> Bool {
  if question.strip_prefix("What is character ") is some(rest) {
    number = rest.cut(' ').0.to_int() else panic("it has no number")
    wanted = match spelling_of(said).char_list().get(number - 1) {
      none => "none, as the spelling ends there"
      some(' ') => "a space"
      some(character) => "“{character}”"
    }

    return reading.split_text(" or ").has(wanted)
  }

  if question.ends_with(" said?") {
    return holds_of(every_letter(written), reading, said, written)
  }

  // A letter's role is told by the vowel before it.
  back = Int(question.ends_with(" or a consonant?"))
  letters_named(question, written).any(at => holds_of([at - back], reading, said, written))
}

fn every_letter(written: Name) -> List<Int> { List.filled_by(written.letters.size, at => at) }

// Each letter that a question about one letter could be taken to mean.
fn letters_named(question: Str, written: Name) -> List<Int> {
  every_letter(written).filter(at => {
    number = if question.contains("(letter ") { " (letter {at + 1})" } else { "" }
    question.contains("{written.letters[at].base}{number}")
  })
}

fn holds_of(meant: [Int], reading: Str, said: [Step], written: Name) -> Bool {
  reading.split_text("; or ").any(way => way.split_text(", and ").all(clue => {
    phrases = clue.trim_prefix("either ").split_text(" or ")
    phrases.any(phrase => is_true(phrase, meant, said, written))
  }))
}

// A phrase with no letter's number could be about any letter that's `meant`.
fn is_true(numbered: Str, meant: [Int], said: [Step], written: Name) -> Bool {
  (phrase, number) = numbered.cut_text(" at letter ")
  meant.any(at => {
    if number is some(digits) and digits != "{at + 1}" { return false }
    steps = said.filter(step => step.at == at)
    letter = written.letters.get(at) else return false
    if phrase == "not doubled ({letter.base})" {
      steps.all(step => step.reading is not :doubled)
    } else {
      steps.any(step => tells_of(phrase, step, written))
    }
  })
}

// The index of the one choice that fits. None may name more marks than README.md says, and a
// question about one mark mustn't seem to mean a letter whose vowel is written.
fn true_answer(question: ShownQuestion, said: [Step], written: Name) -> Size {
  expect question.choices.all(choice => choice.reading.count("(") <= 12)
  if question.text.starts_with("Which unwritten mark ") {
    expect letters_named(question.text, written).all(at => written.letters[at].vowel is none)
  }

  fitting = question.choices.filter(choice => fits(choice.reading, question.text, said, written))
  expect fitting.size == 1
  fitting[0].number - 1
}

data Interview { asked: List<ShownQuestion>, spelling: Text }

// `answer` gives the index of a choice.
fn interview_by(written: Name, graph: Graph, answer: fn(ShownQuestion) -> Size) -> Interview {
  var asked = List<ShownQuestion>(), chosen: Span? = none
  loop {
    match questions.progress(graph, chosen) {
      :spelled(generated) => return Interview {
        asked,
        spelling: Text.from_chars(generated.letters),
      }
      :asking(question) => {
        shown = shown_question(question, asked.size + 1, written, Sources())
        chosen = question.choices[answer(shown)].span
        asked.push(shown)
      }
    }
  }
}

fn interview(written: Name, graph: Graph, said: [Step]) -> Interview {
  interview_by(written, graph, question => true_answer(question, said, written))
}

// Takes the choices with these numbers, one for each question.
fn choosing(text: Str, numbers: [Size]) -> Interview {
  graph = readings.graph_of(name(text), house_style())
  done = interview_by(name(text), graph, question => numbers[question.number - 1] - 1)
  expect done.asked.size == numbers.size
  done
}

// `marked` is the name with all of its marks. A letter with several sounds has its first.
fn said_as(text: Str, marked: Str, house: Style = house_style()) -> Interview {
  graph = readings.graph_of(name(text), house)
  all = pronunciations(name(text), house)
  letters = name(marked).letters
  said = all.first_where(steps => has_marks(steps, letters)) else panic("it can't be said so")
  interview(name(text), graph, said)
}

test "true answers about a name with an unspelled letter end in its spelling" {
  (text, marked, spelling) = each(
    ("جعفر", "جَعْفَر", "Jafar"),
    ("سعيد", "سَعِيد", "Said"),
    ("مسعود", "مَسْعُود", "Masoud"),
    ("شعبان", "شَعْبَان", "Shaban"),
    ("زعفل", "زَعْفَل", "Zafal"),
    ("زعفل", "زَعَفَل", "Zaafal"),
    ("زعفل", "زْعَفَل", "Zafal"),
    ("زعل", "زَعْل", "Zal"),
    ("زعل", "زْعَل", "Zal"),
    ("زعل", "زَعِل", "Zail"),
    ("زَرعول", "زَرْعُول", "Zaroul"),
    ("زأمل", "زَأْمَل", "Zamal"),
  )

  expect said_as(text, marked).spelling == spelling
}

test "true answers end in the right spelling if a consonant is spelled like a vowel" {
  y_as_i = style_with(`"ي": ["y"]`, `"ي": ["i"]`)
  expect said_as("زيل", "زِيل", y_as_i).spelling == "Zil"
  expect said_as("زيل", "زْيَل", y_as_i).spelling == "Zial"

  ayn_as_a = style_with(`"ع": [""]`, `"ع": ["a"]`)
  expect said_as("زعل", "زَعْل", ayn_as_a).spelling == "Zaal"
  expect said_as("زعل", "زْعِل", ayn_as_a).spelling == "Zail"
}

test "true answers about a name with a doubled or repeated letter end in its spelling" {
  (text, marked, spelling) = each(
    ("محمد", "مُحَمَّد", "Muhammad"),
    ("مُحمد", "مُحَمَّد", "Muhammad"),
    ("الرقة", "الرَقَّة", "al-Raqqa"),
    ("الفلوجة", "الفَلُّوجَة", "al-Fallouja"),
    ("أيوب", "أَيُّوب", "Ayyoub"),
  )

  expect said_as(text, marked).spelling == spelling
}

fn wording_of(question: ShownQuestion) -> List<Text> {
  [question.text] + question.choices.map(choice => copy choice.reading)
}

test "a question is about one letter's mark if that tells its choices apart" {
  Interview { asked, spelling } = said_as("زرمان", "زَرْمَان")
  expect spelling == "Zarman"
  expect asked.map(wording_of) == [
    [
      "Which unwritten mark does ز have?",
      "short a (زَ)",
      "short i (زِ)",
      "short u (زُ)",
      "no vowel (زْ)",
    ],
    [
      "Which unwritten mark does ر have?",
      "not doubled (ر), and short a (رَ)",
      "not doubled (ر), and short i (رِ)",
      "not doubled (ر), and short u (رُ)",
      "no vowel (رْ)",
      "doubled (رّ)",
    ],
  ]
}

test "beside a choice of doubling, a vowel says that its letter isn't doubled" {
  (text, numbers, reading, spelling) = each<(Str, List<Size>, Str, Str)>(
    ("محمد", [3, 1, 1], "not doubled (م), and short a (مَ)", "Muhamad"),
    ("زرمان", [1, 4], "no vowel (رْ)", "Zarman"),
    ("زَمان", [1], "not doubled (م), and long a (مَا)", "Zaman"),
    ("زَمان", [2], "doubled (مّ)", "Zamman"),
  )

  done = choosing(text, numbers)
  last = numbers.size - 1
  expect done.asked[last].choices[numbers[last] - 1].reading == reading
  expect done.spelling == spelling
}

test "the last letter of two is doubled or not, and its choices say which" {
  expect choosing("عِز", [2]).asked.map(wording_of)
    == [["Which unwritten mark does ز have?", "not doubled (ز)", "doubled (زّ)"]]

  expect said_as("أم", "أُمّ").spelling == "Umm" and said_as("أم", "أُم").spelling == "Um"
}

test "a choice of several vowels says once that its letter isn't doubled" {
  expect choosing("حُسين", [3, 1]).asked[0].choices[2].reading
    == "not doubled (س), and either long i (سِي) or short i, then a consonant (سِ)"
}

test "where no choice offers doubling, none speaks of it" {
  expect wording_of(choosing("زرمان", [1, 5, 1, 1]).asked[2])
    == ["Which unwritten mark does ر have?", "short a (رَ)", "short i (رِ)", "short u (رُ)"]

  expect choosing("زَشل", [1]).asked.map(wording_of) == [
    [
      "Which unwritten mark does ش have?",
      "short a (شَ)",
      "short i (شِ)",
      "short u (شُ)",
      "no vowel (شْ)",
    ],
  ]

  expect choosing("زيل", [3, 1]).asked[0].choices[2].reading
    == "long i (زِي) or short i, then a consonant (زِ)"
}

// The text of each question, and then the spelling.
fn Interview.outline(self) -> List<Text> {
  @asked.map(question => copy question.text) + [@spelling]
}

test "a question about a mark numbers its letter only if the name repeats it" {
  expect choosing("زَمان", [1]).outline() == ["Which unwritten mark does م have?", "Zaman"]
  expect choosing("محمد", [3, 1, 5, 1]).outline() == [
    "Which unwritten mark does م (letter 1) have?",
    "Which unwritten mark does ح have?",
    "Which unwritten mark does م (letter 3) have?",
    "Which unwritten mark does م (letter 3) have?",
    "Muhammad",
  ]
}

test "a question about a sound numbers a repeated letter, and its choices don't" {
  done = choosing("جَرْجَل", [1, 2])
  expect done.outline()
    == ["How does ج (letter 1) sound?", "How does ج (letter 3) sound?", "Jargal"]
  expect done.asked[1].choices[1].reading == "consonant (ج), as g"
}

test "a question about a role numbers a repeated letter" {
  expect choosing("زيليد", [3, 1, 3, 1]).outline() == [
    "Which unwritten mark does ز have?",
    "Is ي (letter 2) part of a vowel, or a consonant?",
    "Which unwritten mark does ل have?",
    "Is ي (letter 4) part of a vowel, or a consonant?",
    "Zilid",
  ]
}

test "a question about a word's start numbers a repeated letter, and its choices don't" {
  done = choosing("بُوزَلْ بُورَمْ", [1, 2])
  expect done.outline() == [
    "How does the word that starts at ب (letter 1) begin?",
    "How does the word that starts at ب (letter 5) begin?",
    "Bou Zal Bouram",
  ]

  expect done.asked[1].choices[1].reading == "not a prefix"
}

test "a question says which letters tell its choices apart, if one doesn't" {
  expect said_as("زعفل", "زَعْفَل").asked[..3].map(wording_of) == [
    [
      "How are ز and ع said?",
      "short a (زَ); or no vowel (زْ), and short a (عَ)",
      "short i (زِ); or no vowel (زْ), and short i (عِ)",
      "short u (زُ); or no vowel (زْ), and short u (عُ)",
    ],
    [
      "How are ز and ع said?",
      "short a (زَ), and either short a (عَ) or short i (عِ) or short u (عُ)",
      "short a (زَ), and no vowel (عْ); or no vowel (زْ)",
    ],
    [
      "How is ف said?",
      "not doubled (ف), and either short a (فَ) or short i (فِ) or short u (فُ)",
      "either no vowel (فْ) or doubled (فّ)",
    ],
  ]
}

test "a question about several letters leaves out a written vowel, and numbers a repeated letter" {
  [question] = said_as("زَرعول", "زَرْعُول").asked else panic("it takes one question")
  expect wording_of(question).all(text => not text.contains("ز"))
  expect said_as("زعزل", "زَعْزَل").asked[0].text == "How are ز (letter 1) and ع said?"
}

test "after a long run of unspelled letters, a question asks for the next English letter" {
  written = name("ع".repeat(60))
  graph = readings.graph_of(written, house_style())
  chosen = Span { shared: "A{"a".repeat(38)}".char_list(), turns: [some('a')] }
  :asking(question) = questions.progress(graph, chosen) else panic("there's no question")
  expect wording_of(shown_question(question, 1, written, Sources())) == [
    "What is character 41 of the English spelling, after “…{"a".repeat(30)}”?",
    "“a” or “i” or “u”",
    "none, as the spelling ends there",
  ]
}

// Answers for all of these pronunciations at once. Each has to fit one choice of every question
// that it meets and end in its own spelling, and each choice has to fit one of them.
fn check_answers(left: [Pronunciation], chosen: Span?, written: Name, graph: Graph) {
  expect not left.is_empty()
  match questions.progress(graph, chosen) {
    :spelled(generated) => {
      for said in left {
        expect spelling_of(said) == Text.from_chars(generated.letters)
      }
    }
    :asking(question) => {
      shown = shown_question(question, 1, written, Sources())
      var by_choice = List.filled(question.choices.size, List<Pronunciation>())
      for said in left { by_choice[true_answer(shown, said, written)].push(said) }
      for index, choice in question.choices {
        check_answers(by_choice[index], choice.span, written, graph)
      }
    }
  }
}

fn check_every_pronunciation(written: Name, house: Style) {
  graph = readings.graph_of(written, house)
  check_answers(pronunciations(written, house), none, written, graph)
}

test "however a short name is said, one choice fits, and it leads to that spelling" (
  keys: FewKeys,
  style_number: u8,
) {
  set_time_limit(120s)
  written = arabic.parse(typed(keys)) else return
  check_every_pronunciation(written, awkward_style(style_number))
}

// Generated names seldom put these letters together.
test "one choice fits wherever unspelled, weak and repeated letters meet" {
  set_time_limit(120s)
  house = awkward_style(each(0, 1, 2, 3, 4, 5, 8, 9))
  middle = ["ع", "ي", "ز", "عَ"]
  check_every_pronunciation(name("ز{middle[each(0..4)]}{middle[each(0..4)]}ل"), house)
}

// Nor do they often leave the same role, or the same start of a word, open twice.
test "one choice fits when the same thing is asked of two copies of a letter" {
  check_every_pronunciation(
    name(each("زَيزَيل", "بُوزَل بُورَم")),
    awkward_style(u8(each(0..samples.style_count))),
  )
}

test "one choice fits wherever a word of two letters may end in a doubled one" {
  set_time_limit(120s)
  check_every_pronunciation(
    name(each("زز", "عج", "الشج", "بُوزَز", "بُوعج زَر", "زِو عَز", "كفر عز")),
    awkward_style(u8(each(0..samples.style_count))),
  )
}

test "true answers about a long name end in its spelling" (
  words: List<FewKeys>,
  style_number: u8,
  seed: u64,
) {
  set_time_limit(120s)
  written = long_name(words) else return
  house = awkward_style(style_number)
  var rng = random.new(seed)
  said = any_pronunciation(written, house, edit rng)
  expect interview(written, readings.graph_of(written, house), said).spelling == spelling_of(said)
}

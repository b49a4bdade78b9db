// A question and its choices in words, which have to be enough to answer it by.
import ./arabic { Name }
import ./clues { Clue, Way }
import ./parts { Sources }
import ./questions { Question }
import ./steps { Step }
import ./walk { Turn }

// How much of the spelling so far is quoted, in a question about what comes next.
const max_quoted = 30

pub fn of_question(question: Question, name: Name) -> Text {
  match question.form {
    :one_doubt(_) => {
      letter = of_letter(question.doubt.at, name)
      match question.doubt.topic {
        :rule => "How does the word that starts at {letter} begin?"
        :sound => "How does {letter} sound?"
        :mark => "Which unwritten mark does {letter} have?"
        :role => "Is {letter} part of a vowel, or a consonant?"
      }
    }
    :clues(ways) => {
      var asked = ways.flat_map(way => way.clues.map(clue => clue.doubt.at)).sorted()
      asked.dedup()
      letters = asked.map(at => of_letter(at, name))
      has_part = ways.any(way => way.clues.any(clue => clue.steps.any(it => it.reading is :part)))
      verb = if has_part { "spelled or said" } else { "said" }
      "How {if letters.size == 1 { "is" } else { "are" }} {letters.join(" and ")} {verb}?"
    }
    :parts(steps) => {
      number = name.word_starts().count(start => start <= steps[0].at)
      "Which spelling of {steps[0].arabic(name)} (word {number}) is theirs?"
    }
    :next_letter => {
      shared = question.choices[0].span.shared
      if shared.is_empty() { return "What is character 1 of the English spelling?" }
      cut = if shared.size > max_quoted { "…" } else { "" }
      quoted = cut + Text.from_chars(shared.last_items(max_quoted))
      "What is character {shared.size + 1} of the English spelling, after “{quoted}”?"
    }
  }
}

pub fn of_choice(question: Question, choice: Size, name: Name, sources: Sources) -> Text {
  match question.form {
    :one_doubt(ways) => ways
      .filter(way => way.choice == choice)
      .map(way => of_only_clue(way.clues[0], name, sources))
      .join(" or ")
    :clues(ways) =>
      ways.filter(way => way.choice == choice).map(way => of_way(way, name, sources)).join("; or ")
    :next_letter => question.choices[choice].span.turns.map(of_turn).join(" or ")
    :parts(steps) => described(steps[choice], name, sources)
  }
}

// The question has said which letter it's about, and "either" is only needed after an "and".
fn of_only_clue(clue: Clue, name: Name, sources: Sources) -> Text {
  if clue.is_undoubled { return of_clue(clue, name, sources) }
  clue.steps.map(step => described(step, name, sources)).join(" or ")
}

fn of_way(way: Way, name: Name, sources: Sources) -> Text {
  parts = way.clues.map(clue => {
    at = clue.steps[0].at
    needs_number = is_repeated(at, name) or clue.doubt.topic is :rule
    of_clue(clue, name, sources, place: if needs_number { " at letter {at + 1}" } else { "" })
  })

  parts.join(", and ")
}

fn of_clue(clue: Clue, name: Name, sources: Sources, place: Str = "") -> Text {
  options = clue.steps.map(step => described(step, name, sources) + place).join(" or ")
  said = if clue.steps.size > 1 { "either {options}" } else { options }
  if not clue.is_undoubled { return said }
  "not doubled ({name.letters[clue.steps[0].at].base}){place}, and {said}"
}

fn of_letter(at: Size, name: Name) -> Text {
  base = name.letters[at].base
  if is_repeated(at, name) { "{base} (letter {at + 1})" } else { "{base}" }
}

fn is_repeated(at: Size, name: Name) -> Bool {
  name.letters.count(letter => letter.base == name.letters[at].base) > 1
}

fn described(step: Step, name: Name, sources: Sources) -> Text {
  description = step.reading.description()
  match step.reading {
    :no_prefix | :space => description
    :vowel(_) | :doubled | :undoubled | :carrier | :case_ending =>
      "{description} ({step.arabic(name)})"
    :part => "{step.english}, as approved for “{sources[step.offer()]}”"
    :consonant | :ending | :joined_ending | :prefix | :compound => {
      english = if step.english.is_empty() { "not spelled" } else { "as {step.english.trim()}" }
      "{description} ({step.arabic(name)}), {english}"
    }
  }
}

fn of_turn(turn: Turn) -> Text {
  character = turn else return "none, as the spelling ends there"
  if character == ' ' { "a space" } else { "“{character}”" }
}

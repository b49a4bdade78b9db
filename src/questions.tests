import random
import ./arabic { Name }
import ./parts { Offer }
import ./plain_readings { pronunciations, spelling_of }
import ./readings
import ./retracing { retrace }
import ./samples { FewKeys, awkward_style, house_style, long_name, name, style_with, typed }
import ./style { Style }
import ./vowels

// Picks the choice at each position in turn.
fn answered(text: Str, answers: [Int], house: Style = house_style()) -> Progress {
  graph = readings.graph_of(name(text), house)
  var now = progress(graph, none)
  for answer in answers {
    :asking(question) = now else panic("there's no question left")
    now = progress(graph, question.choices[answer].span)
  }

  now
}

// A question as its topic, its letter's position and its choices. A spelling as itself.
fn shown(now: Progress) -> Text {
  match now {
    :spelled(generated) => Text.from_chars(generated.letters)
    :asking(Question { doubt, choices, .. }) => {
      beginnings = choices.map(choice => choice.beginnings.join("/"))
      "{doubt.topic.name} {doubt.at}: {beginnings.join(", ")}"
    }
  }
}

test "questions go through a name in order, and stop when one spelling is left" {
  expect shown(answered("زرمان", [])) == "mark 0: Zar…, Zir…, Zur…, Zr…"
  expect shown(answered("زرمان", [0])) == "mark 1: Zaram…, Zarim…, Zarum…, Zarman, Zarr…"
  expect shown(answered("زرمان", [0, 3])) == "Zarman"
}

test "a written vowel isn't asked about" {
  expect shown(answered("زُرمان", [])) == "mark 1: Zuram…, Zurim…, Zurum…, Zurman, Zurr…"
  expect shown(answered("زُرْمان", [])) == "Zurman"
  expect shown(answered("زَيل", [])) == "role 1: Zeil, Zay…"
}

test "a vowel that was answered isn't asked about again" {
  expect shown(answered("زيل", [])) == "mark 0: Zeil, Zay…, Zi…, Zuy…, Zy…"
  expect shown(answered("زيل", [2])) == "role 1: Zil, Ziy…"
}

test "two ambiguities that surface at one letter are asked one at a time" {
  expect shown(answered("مَسجَر", [])) == "mark 1: Masa…, Masi…, Masu…, Masjar/Masgar, Mass…"
  expect shown(answered("مَسجَر", [3])) == "sound 2: Masjar, Masgar"
}

test "a choice may be that the name's word ends, or that a rule applies" {
  expect shown(answered("قَرْزَة زَرْم", [])) == "sound 3: Qarza Zarm, Qarzat Zarm"
  expect shown(answered("قَرْزَة", [], style_with(`"ة": [""]`, `"ة": ["", "h"]`)))
    == "sound 3: Qarza, Qarzah"
  expect shown(answered("بُوزَرْم", [])) == "rule 0: Bou Zarm, Bouzarm"
}

test "a word of two letters may end in a doubled one" {
  expect shown(answered("عِز", [])) == "mark 1: Iz, Izz"
  expect shown(answered("الحَق", [])) == "mark 3: al-Haq, al-Haqq"
  expect every_ending(name("أم"), house_style()) == ["Am", "Amm", "Um", "Umm"]
}

test "doubling isn't asked about if a mark, a compound, a third letter or the style settles it" {
  for (text, spelling) in [("عِزْ", "Iz"), ("تل", "Tell"), ("زَرْم", "Zarm"), ("زَرَم", "Zaram")] {
    expect shown(answered(text, [])) == spelling
  }

  expect shown(answered("عِز", [], style_with("single_letters", "off"))) == "Iz"
}

test "readings that the style spells alike aren't asked about" {
  expect shown(answered("زر", [], style_with(`"i": "i"`, `"i": "a"`))) == "mark 0: Zar…, Zur…"
  expect shown(answered("جَرْم", [], style_with(`["j", "g"]`, `["j", "j"]`))) == "Jarm"

  // ع isn't spelled, so Mas'ad and Masa'd are both Masad.
  expect every_ending(name("مَسعد"), house_style()).count(spelling => spelling == "Masad") == 1
}

test "a name with an unspelled letter has each of its spellings once" {
  expect every_ending(name("زعل"), house_style()).sorted().join(" ")
    == "Zaal Zail Zal Zaul Zial Ziil Zil Ziul Zual Zuil Zul Zuul"
}

// A reporter may have been shown a question before an upgrade, and answers by number after it.
test "choices keep their numbers when several letters tell them apart" {
  expect shown(answered("جعفر", [0, 0])) == "mark 0: Jaaf…/Jaif…/Jauf…, Jaf…"
  expect shown(answered("جعفر", [0, 0, 1, 0, 0])) == "Jafar"
}

// Gives every sequence of answers, checks each question on the way, and returns what each ends in.
// Each answer has to be retraced to the one before it.
fn every_ending(written: Name, house: Style) -> List<Text> {
  endings_from(none, written, readings.graph_of(written, house))
}

fn endings_from(chosen: Span?, written: Name, graph: Graph) -> List<Text> {
  match progress(graph, chosen) {
    :spelled(generated) => {
      check_derivation(generated, written)
      [Text.from_chars(generated.letters)]
    }
    :asking(question) => {
      expect question.choices.size >= 2
      expect question.doubt.topic is not :mark or written.letters[question.doubt.at].vowel is none
      question.choices.flat_map(choice => {
        expect retrace(graph, choice.span) == chosen
        endings = endings_from(choice.span, written, graph)
        expect endings.all(ending => choice.beginnings.any(text => is_shown_by(text, ending)))
        expect choice.beginnings.all(text => endings.any(ending => is_shown_by(text, ending)))
        endings
      })
    }
  }
}

fn is_shown_by(text: Str, spelling: Str) -> Bool {
  if text.strip_suffix("…") is some(start) { spelling.starts_with(start) } else { spelling == text }
}

// The steps add up to the spelling, cover every letter, and keep every written vowel.
fn check_derivation(generated: Generated, written: Name) {
  steps = generated.derivation.map(taken => taken.step)
  expect not generated.letters.is_empty()
  expect steps.map(step => step.english).join("") == Text.from_chars(generated.letters)
  for at, letter in written.letters {
    expect steps.any(step => step.at <= at < step.at + step.size)
    for step in steps.filter(step => step.at == at) {
      if step.reading is :vowel(voicing) and letter.vowel is some(vowel) {
        expect voicing.vowel == vowel or vowels.is_alif(letter)
      }
    }
  }
}

test "each possible spelling is reached by exactly one sequence of answers" (
  keys: FewKeys,
  style_number: u8,
) {
  set_time_limit(120s)
  written = arabic.parse(typed(keys)) else return
  house = awkward_style(style_number)
  possible = Set.of(pronunciations(written, house).map(said => spelling_of(said))).keys()
  expect every_ending(written, house).sorted() == possible.sorted()
}

test "any answers about a long name end in a spelling that has a derivation" (
  words: List<FewKeys>,
  style_number: u8,
  seed: u64,
) {
  written = long_name(words) else return
  graph = readings.graph_of(written, awkward_style(style_number))
  var rng = random.new(seed), chosen: Span? = none
  loop {
    match progress(graph, chosen) {
      :spelled(generated) => return check_derivation(generated, written)
      :asking(question) => chosen = question.choices[rng.below(question.choices.size)].span
    }
  }
}

test "each answer about a long name is retraced from the next" (
  words: List<FewKeys>,
  style_number: u8,
  seed: u64,
) {
  set_time_limit(120s)
  graph = readings.graph_of(long_name(words) else return, awkward_style(style_number))
  var rng = random.new(seed), chosen: Span? = none
  while progress(graph, chosen) is :asking(question) {
    latest = question.choices[rng.below(question.choices.size)].span
    expect retrace(graph, latest) == chosen
    chosen = latest
  }
}

// Each question and spelling that some answers lead to, if these are the parts' spellings for the
// first two words. It checks that each spelling is reached in just one way.
fn part_tree(text: Str, firsts: [Str], seconds: [Str] = []) -> List<Text> {
  written = name(text)
  edges = written.word_starts() + [written.letters.size]
  offers = firsts.map(english => Offer { at: 0, size: edges[1], english })
    + seconds.map(english => Offer { at: edges[1], size: edges[2] - edges[1], english })

  graph = readings.graph_of(written, house_style(), offers)
  expect endings_from(none, written, graph).sorted()
    == samples.every_spelling(graph).keys().sorted()
  tree_from(none, graph)
}

fn tree_from(chosen: Span?, graph: Graph) -> List<Text> {
  now = progress(graph, chosen)
  :asking(question) = now else return [shown(now)]
  [shown(now)] + question.choices.flat_map(choice => tree_from(choice.span, graph))
}

test "a word's parts get one question, wherever their spellings differ" {
  expect part_tree("دل", ["Dal", "Dal Bey", "Dal-Bey", "Dall", "Del", "Tal"])[0]
    == "rule 0: Dal, Dal Bey, Dal-Bey, Dall, Del, Tal"

  expect part_tree("دل زر", ["Dal", "Dall"], ["Zar", "Zarr", "Zer"]).filter(it => it.contains(":"))
    == [
      "rule 0: Dal Z…, Dall Z…",
      "rule 2: Dal Zar, Dal Zarr, Dal Zer",
      "rule 2: Dall Zar, Dall Zarr, Dall Zer",
    ]
}

test "parts get one question even if the next word can start as a longer spelling goes on" {
  expect part_tree("أبو علي", ["Abu", "Abu Al"])[0] == "rule 0: Abu …, Abu Al …"
  expect part_tree("أبو زرم", ["Abu", "Abu Zarm"])[0] == "rule 0: Abu Z…, Abu Zarm Z…"
  expect part_tree("أبو زَرْم", ["Abu", "Abu Zarm"])[0] == "rule 0: Abu Zarm, Abu Zarm Zarm"
}

test "parts that could end in one spelling are told apart by letters" {
  expect part_tree("عبد زرم", ["Abd", "Abd El"], ["El Zarm", "Zarm"]) == [
    "rule 0: Abd El …, Abd Zarm",
    "rule 0: Abd El Zarm, Abd El El Zarm",
    "Abd El Zarm",
    "Abd El El Zarm",
    "Abd Zarm",
  ]
}

test "answers are retraced past parts that follow a word with unspelled letters" {
  tree = part_tree("{each("زعل", "ععع", "سج")} دل زَر", [], ["Dal", "Dal Z", "Dal Zar", "Del"])
  expect tree.any(it => it.starts_with("rule "))
}

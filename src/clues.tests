import ./samples { house_style, name, style_with }
import ./style { Style }

// Each way as its choice and its clues, where each choice is some of the letters that follow
// `shared`.
fn nearest(text: Str, shared: Str, choices: [Str], house: Style = house_style()) -> List<Text>? {
  graph = readings.graph_of(name(text), house)
  turns = choices.map(letters => letters.char_list().map(letter => some(letter)))
  ways = try remaining(graph, shared.char_list(), turns).nearest_ways(graph)
  ways.map(way => {
    clues = way.clues.map(clue => clue.steps.map(step => step.arabic(name(text))).join("/"))
    "{choices[way.choice]}: {clues.join(" ")}"
  })
}

test "readings that have spelled the same are all told of" {
  expect nearest("زعل", "Za", ["aiu", "l"]) == ["aiu: زَ عَ/عِ/عُ", "l: زَ عْ", "l: زْ"]
}

test "letters that no longer matter are left out" {
  expect nearest("زعفل", "Zaf", ["aiu", "lf"]) == ["aiu: فَ/فِ/فُ", "lf: فْ/فّ"]
}

test "readings that an earlier answer ruled out are left out" {
  expect nearest("زعل", "Za", ["a", "i"]) == ["a: عَ", "i: عِ"]
}

test "marks that are spelled alike share a clue" {
  house = style_with(`"i": "i"`, `"i": "a"`)
  expect nearest("زعل", "Za", ["au", "l"], house) == ["au: زَ/زِ عَ/عِ/عُ", "l: زَ/زِ عْ", "l: زْ"]
}

test "a long run of unspelled letters has no short ways" {
  expect nearest("زععععععل", "Zaaaa", ["a", "l"]) is none
}

test "two rules that are worded alike can't be told apart" {
  house = style_with(`"prefixes": [`, `"prefixes": [{"arabic": "بُو", "english": "Bou"},`)
  expect nearest("بُوزَرْم", "Bou", [" ", "z"], house) is none
}

import ./samples { FewKeys, house_style, name, spellings_of, style_with, typed }
import ./style { Style }

fn spellings(text: Str) -> List<Text> { spellings_of(text, house_style()) }

test "a prefix has the house spelling, and isn't asked about" {
  expect spellings(each("الزَرْم", "اَلزَّرْم", "ٱلزَرْم")) == ["al-Zarm"]
  expect spellings("زَرْم الأَرْم") == ["Zarm al-Arm"]
}

// A word whose alif only carries an i hands that to the article, and its alif may then be ٱ.
fn with_each_article(word: Str) -> List<Text> {
  var ends: List<Text> = ["ل{word}", "لْ{word}"]
  if word.strip_prefix("اِ") is some(rest) { ends.append(["لِا{rest}", "لِٱ{rest}", "لِ{word}"]) }
  ends.flat_map(end => ["ا", "اَ", "ٱ"].map(start => "{start}{end}"))
}

test "however the article is vowelled, the word after it is spelled as it is alone" (
  keys: FewKeys,
  starts_with_i: Bool,
) {
  set_time_limit(120s)
  word = "{if starts_with_i { "اِ" } else { "" }}{typed(keys.first_items(3))}"
  is_word = arabic.parse(word) is some(alone) and alone.letters.size >= 2 and not word.contains(" ")
  if not is_word { return }
  wanted = spellings_of(word, Style { ..house_style(), prefixes: [], compounds: [] })
  for text in with_each_article(word) {
    expect (text, spellings(text)) == (text, wanted.map(rest => "al-{rest}"))
  }
}

test "a written vowel or hamza, or too short a word, rules a prefix out" {
  expect spellings("اِلْزَرْم") == ["Ilzarm"] and spellings("أَلْزَرْم") == ["Alzarm"]
  expect spellings("اَلْم") == ["Alm"]
}

test "whatever marks its ال has, a word's ة may be t unless that's spelled as the article" {
  marks = ["", "\u{64e}", "\u{650}", "\u{64f}", "\u{652}", "\u{651}", "\u{670}"]
  (alif, stem) = (each("ا", "ٱ", "أ"), each("فة", "يفة", "افة"))
  for first in marks {
    for second in marks {
      text = "{alif}{first}ل{second}{stem} زَر"
      all = spellings(text)

      // The prefix fits a dagger alif, but that isn't one of the article's vowels.
      has_article = all[0].starts_with("al-") and first != "\u{670}"
      expect (text, all.any(it => it.ends_with("t Zar"))) == (text, not has_article)
    }
  }
}

test "a prefix may assimilate to a sun letter" {
  house = style_with(`"english": "al-"`, `"english": "al-", "assimilates": true`)
  expect spellings_of("الشَّرْز", house) == ["ash-Sharz"]
  expect spellings_of("القَرْز", house) == ["al-Qarz"]

  var two_sounds = copy house
  two_sounds.letters = style_with(`["th"]`, `["th", "s"]`).letters
  expect spellings_of("الثَرْز", two_sounds) == ["as-Sarz", "ath-Tharz"]
}

test "an optional prefix leaves both readings open" {
  expect spellings("بُوزَرْم") == ["Bou Zarm", "Bouzarm"]
}

test "a prefix that ends in a long vowel doesn't apply if the name vowels its و" {
  expect spellings("بُوَيْضَة") == ["Buweida"]
  expect spellings("بُوْزَرْم") == ["Bou Zarm", "Bouzarm"]
}

test "a compound is whole words, and says what joins it to the next" {
  expect spellings("بيت زَرْم") == ["Beit Zarm"] and spellings("كفر زَرْم") == ["Kafr-Zarm"]
  expect spellings("زَرْم كفر") == ["Zarm Kafr"]
  expect spellings("كَفْرَز") == ["Kafraz"]
  expect spellings("ابو زَرْم") == ["Abu Zarm"]
  expect spellings_of("كفر زَرْم", style_with("hyphen", "nothing")) == ["Kafrzarm"]
}

test "the longest rule wins, with or without its spaces" {
  expect spellings(each("عبد الزَرْم", "عبدالزَرْم", "عبـــد الـزَرْم")) == ["Abdul Zarm"]
  expect spellings(each("عبد الله", "عبدالله")) == ["Abdullah"]
  expect spellings("كَ فَر") == ["Ka Far", "Ka Farr"]
}

test "a rule fits a final ىٰ from either keyboard, whichever the editor used" {
  house = style_with("بيت", each("زرمىٰ", "زرميٰ", "زرمیٰ", "زرمى"))
  expect spellings_of(each("زرمىٰ", "زرميٰ", "زرمیٰ", "زرمى"), house) == ["Beit"]
}

test "a rule that's written with يٰ also fits a ي that has no mark or is inside a word" {
  expect spellings_of("زرمی", style_with("بيت", "زرمیٰ")) == ["Beit"]
  expect spellings_of("زرمیٰخان", style_with("بيت", "زرمیٰ خان")) == ["Beit"]
  expect spellings_of("زَيٰزَرْم", style_with("عبد ال", "زَيٰ")) == ["Abdul Zarm"]
  expect not spellings_of("زرمی", style_with("بيت", "زرمىٰ")).has("Beit")
}

test "a rule that's written with يّٰ fits a name that leaves out the shadda" {
  expect spellings_of("زرميٰ", style_with("بيت", "زرميّٰ")) == ["Beit"]
  expect not spellings_of("زرميٰ", style_with("بيت", each("زرميّ", "زرميَ"))).has("Beit")
}

test "a vowel that's said still rules a compound out, and آ has no dagger alif" {
  (rule, text) = each(("وَ", "وِ"), ("زَرُ قَر", "زَرِقَر"), ("زَرُ", "زَرٰ"), ("آل", "اَل"), ("زٰر", "زِر"))
  expect spellings_of(text, style_with("بيت", rule)) == spellings(text)
}

test "a rule that can't be followed is refused" {
  bad = each(`"a-", "assimilates": true`, `""`, `" al"`, `"ال"`, `"al\n"`)
  expect style_with(`"al-"`, bad) fails json.Error { .. }
}

test "a rule's spelling replaces a written vowel only where the rule has none of its own" {
  expect spellings("كُفْر") == ["Kafr"] and spellings("عُبَيْد") == ["Ubeid"]
  expect spellings("عُبُد اِلزَرْم") == ["Abdul Zarm"]
  house = style_with("كفر", "كَفْر")
  expect spellings_of(each("كفر", "كَفر", "كَفْرُ"), house) == ["Kafr"]
  expect spellings_of("كُفْر", house) == ["Kufr"] and spellings_of("كَفَر", house) == ["Kafar"]
}

type Mark = bare | a | i | u | sukun | long_a | shadda

// A letter of a rule, with the marks that the editor and the reporter each put on it.
data Marked { letter: u8, editors: Mark, reporters: Mark }
type Ruled = List<Marked> where 1 <= it.size <= 3
type Kind = prefix | optional_prefix | compound

const bases: List<Char> = "كفوياع".char_list()

fn Marked.base(self) -> Char { bases[Int(@letter) % bases.size] }

fn written(letters: Ruled, mark_of: fn(Marked) -> Mark) -> Text {
  marks = ["", "\u{64e}", "\u{650}", "\u{64f}", "\u{652}", "\u{670}", "\u{651}"]
  letters.map(it => "{it.base()}{marks[Int(mark_of(it))]}").join("")
}

fn Marked.agrees(self) -> Bool {
  @editors is :bare | :shadda
    or @reporters is :bare | :shadda
    or @editors == @reporters
    or (@editors, @reporters) is (:a, :long_a) | (:long_a, :a)
}

// The editor ended the rule in a long vowel, but the reporter made a consonant of its و or ي.
fn is_split(letters: Ruled) -> Bool {
  letters is [.., before, last]
    and (before.editors, last.base(), last.editors) is (:u, 'و', :bare) | (:i, 'ي', :bare)
    and last.reporters is not :bare | :sukun
}

// The reporter's word ends in يٰ, which is read as ىٰ, but the editor's ends in a plain ي.
fn ends_in_long_a(letters: Ruled) -> Bool {
  letters is [.., _, last]
    and last.base() == 'ي'
    and last.reporters is :long_a
    and last.editors is not :long_a
}

// Compares the name in a style that has just this rule with the same in a style that has none.
fn check_rule(letters: Ruled, kind: Kind, stem: Str) {
  rule = arabic.parse(written(letters, it => it.editors)) else return
  start = written(letters, it => it.reporters)
  text = if kind is :compound { "{start} {stem}" } else { start + stem }
  if arabic.parse(text) is none { return }
  no_rules = Style { ..house_style(), prefixes: [], compounds: [] }
  var house = copy no_rules
  if kind is :compound {
    house.compounds = [Compound { arabic: rule, english: "X", joiner: :hyphen }]
  } else {
    house.prefixes = [Prefix { arabic: rule, english: "X-", is_optional: kind is :optional_prefix }]
  }

  has_ending = kind is :compound and letters is [.., _, last] and last.reporters is not :long_a
  applies = letters[..letters.size - Int(has_ending)].all(it => it.agrees())
    and not if kind is :compound { ends_in_long_a(letters) } else { is_split(letters) }

  // A compound's stem is another word, which may be that compound again.
  rests = spellings_of(stem, if kind is :compound { house } else { no_rules })
  var wanted = if applies { rests.map(rest => "X-{rest}") } else { [] }
  if kind is :compound and not applies {
    wanted = spellings_of(start, no_rules).flat_map(first => rests.map(rest => "{first} {rest}"))
  } else if kind is :optional_prefix or not applies {
    wanted.append(spellings_of(text, no_rules))
  }

  expect (text, spellings_of(text, house)) == (text, wanted.sorted())
}

test "a rule applies unless a written vowel contradicts it, and changes no vowel after it" (
  letters: Ruled,
  kind: Kind,
  keys: FewKeys,
) {
  set_time_limit(120s)

  // Where the drawn letters aren't one word that a prefix could leave, these stand in for them.
  drawn = typed(keys.first_items(3))
  is_stem = arabic.parse(drawn) is some(word) and word.letters.size >= 2 and not drawn.contains(" ")
  check_rule(letters, kind, if is_stem { drawn } else { "زُرِم" })
}

test "a rule applies just if the marks agree, on its first, middle or last letter" {
  (kind, at) = (Kind.all[each(0..3)], each(0..3))
  for editors in Mark.all {
    for reporters in Mark.all {
      letters = List.filled_by(3, i => Marked {
        letter: u8(i),
        editors: if i == at { editors } else { :bare },
        reporters: if i == at { reporters } else { :i },
      })

      check_rule(letters, kind, "زُرِم")
    }
  }
}

test "a rule applies just if the marks agree, on its last و or ي and the letter before it" {
  set_time_limit(120s)
  (kind, weak) = (Kind.all[each(0..3)], u8(each(2, 3)))
  for vowel in Mark.all {
    for editors in Mark.all {
      for reporters in Mark.all {
        for repeated in [:bare, vowel] {
          before = Marked { letter: 0, editors: vowel, reporters: repeated }
          check_rule([before, Marked { letter: weak, editors, reporters }], kind, "زُرِم")
        }
      }
    }
  }
}

test "a compound that one word contradicts still applies to the next" {
  check_rule(List.filled(2, Marked { letter: 0, editors: :i, reporters: :a }), :compound, "كك")
}

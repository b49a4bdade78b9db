import error
import ./outcomes { Outcome, outcome_of }
import ./rows
import ./samples { house_style, style_with }
import ./state { Lookup, State }

fn old_outcome(text: Str, readings_version: Int = 1, house: Style = house_style()) -> Outcome {
  var state = State {}
  state.styles.put(1, house)
  outcome_of(Lookup { ..rows.lookup(text), readings_version }, state)
}

test "an older lookup gets 409 if its name has lost a reading since it began" {
  expect old_outcome(each("زَرْسِيٰ", "زَرْسِىٰ", "زرسيٰ زرم")) fails error.Error { status: 409, .. }
}

test "an older lookup gets 409 if its article's vowels are now read another way" {
  text = each("الِاتِّحَاد", "زَرْم ٱلِٱتحاد", "وَالِاتحاد", "الِّازْ")
  expect old_outcome(text, each(1, 2)) fails error.Error { status: 409, .. }
  expect old_outcome(text, 3) succeeds
  expect old_outcome("زَرْ اُلْفَة زَرْ", each(1, 2, 3)) fails error.Error { status: 409, .. }
  expect old_outcome("زَرْ اُلْفَة زَرْ", 4) succeeds
}

test "an older lookup gets 409 if its word of two letters may now end in a doubled one" {
  text = each("عِز", "الحَق", "بُوزَر", "نزوار بن دلموك")
  expect old_outcome(text, each(1..=4)) fails error.Error { status: 409, .. }
  expect old_outcome(text, 5) succeeds
}

test "an older lookup gets 409 if it was offered a prefix that its marks now rule out" {
  text = each("بُوَيْضَة", "زَرْم بوّزَرْم")
  expect old_outcome(text, each(1..=4)) fails error.Error { status: 409, .. }
  expect old_outcome(text, 5) succeeds
  expect old_outcome(each("بُوزَرْم", "بُوْزَرْم", "زَبُوَيْضَة", "بَوَيْضَة"), 4) succeeds
  expect old_outcome("زَرْم بُوَيْضَة", 4, style_with("بيت", "بويضة")) succeeds
}

test "an older lookup gets 409 if it has a final يٰ, or a ى that a rule's يٰ now fits" {
  house = style_with("بيت", "زرمیٰ")
  text = each("مُوسَیٰ", "زَرْسَيٰ زَرْم", "زرمى")
  expect old_outcome(text, each(1..=4), house) fails error.Error { status: 409, .. }
  expect old_outcome(text, 5, house) succeeds
  expect old_outcome(each("مُوسَىٰ", "موسی", "زرمي"), 4, house) succeeds
}

test "an older lookup gets 409 if a rule now fits it, despite a case ending or a dagger alif" {
  (replaced, rule, text) = each(
    ("عبد الله", "عَبْدُ الله", "عَبْدِ الله"),
    ("عبد الله", "عبد اللَّٰه", "زَرْم عبد اللَّه"),
    ("عبد الله", "عبد اللَّه", "عبد اللَّٰه"),
    ("عبد ال", "عَبْدُ ال", "عَبْدْ الزَرْم"),
    ("بُو", "زَرُ بو", "زَرِ بوزَرْم"),
    ("بيت", "زرميّٰ", "زرميٰ"),
  )

  house = style_with("\"{replaced}\"", "\"{rule}\"")
  expect old_outcome(text, each(1..=5), house) fails error.Error { status: 409, .. }
  expect old_outcome(text, 6, house) succeeds
  expect old_outcome(text, 5) succeeds
}

test "an older lookup goes on if a rule that now fits it loses to a longer one" {
  expect old_outcome("عَبْدِ الله", 5, style_with("بيت", "عَبْدُ")) succeeds
}

test "an older lookup gets 409 if its final ىّ is no longer a long a" {
  text = each("قُصَىّ", "قصىّ", "حَىُّ الزَرْم", "زَرْىّ", "زاىّ")
  expect old_outcome(text, each(1..=5)) fails error.Error { status: 409, .. }
  expect old_outcome(text, 6) succeeds
}

test "an older lookup goes on if its name has the same readings" {
  for text in ["عَلِىّ", "مُثَنَّى", "قُصَيّ", "قُصَىّٰ", "زَىّم"] { expect old_outcome(text, 5) succeeds }
  expect old_outcome("قُصَىّ", 5, style_with("بيت", "قصى")) succeeds
  expect old_outcome(each("عِزْ", "عِزّ", "تل", "عِش", "زَء", "زَرم"), 4) succeeds
  expect old_outcome(each("اُلْفَة", "الفة زرم", "أُلْفَة زرم"), 3) succeeds
  expect old_outcome(each("الاتحاد", "الْإِتحاد", "اَلْزَرْم", "زَرْسِىٰ"), 2) succeeds
  expect old_outcome(each("زرسىٰ", "زَرْسَيّٰ", "زرسي", "زريٰس", "زِ يٰ")) succeeds
}

// Drawn lists of parts and names that share them, against the plain model of readings.
import error
import random { Rng }
import ./outcomes { outcome_of }
import ./plain_readings { Carried, Pronunciation, pronunciations, spelling_of }
import ./reading_history
import ./reports
import ./rows
import ./samples { house_style, name, style_with }
import ./style { Style }
import ./word_rules { Compound }

// They overlap each other and the style's rules, and many spellings run into each other.
const part_names: List<Text> = [
  "زر", "زَر", "زِر", "زَرّ", "زر زر", "زَر زَر", "عَبْد", "الزَر", "عَبْد الزَر", "أَب", "كفر", "زَرىٰ",
]

const words: List<Text> = [
  "زرْ", "زَرُ", "زِرْ", "زَرّ", "زَرزَرْ", "عَبْد الزَرْ", "اَبْ", "كفر", "زَري", "زَرى", "بُوزَرْ",
]

const spellings: List<Text> = [
  "Zar", "Zar Zar", "Zar-Zar", "Zarr", "Zer", "zar", "Abdul", "Zar Bou",
]

fn pick(from: [Text], edit rng: Rng) -> Text { from[rng.below(from.size)] }

fn drawn_style(edit rng: Rng) -> Style {
  match rng.below(4) {
    0 => house_style()
    1 => style_with(`"Abdul "`, `"Abdul ", "is_optional": true`)
    2 => style_with(`"hyphen"}`, `"nothing"}, {"arabic": "كفر", "english": "Kafr"}`)
    else => style_with(`"hyphen"}`, `"space"}, {"arabic": "كفر", "english": "Kafr Zar"}`)
  }
}

// Approves or replaces one of a few subjects. Only its parts matter here.
fn change_list(edit state: State, edit rng: Rng) {
  label = pick(["a", "B", "c", "D", "e"], edit rng)
  drawn = List.filled_by(rng.below(6), _ => {
    Part { name: name(pick(part_names, edit rng)), spelling: pick(spellings, edit rng) }
  })

  approval = rows.approval(label, "قرزم", "Qarzam", drawn)
  state.approved.put(approval.subject.key(), approval)
}

fn drawn_lookup(edit rng: Rng) -> (Lookup, State) {
  var state = State {}
  state.styles.put(1, drawn_style(edit rng))
  for _ in 0..rng.below(8) { change_list(edit state, edit rng) }
  count = 1 + rng.below(3)
  var lookup = Lookup {
    ..rows.lookup(List.filled_by(count, _ => pick(words, edit rng)).join(" ")),
    receipt: :permanent,
    readings_version: reading_history.version,
    afresh: if rng.below(4) == 0 { [1 + rng.below(count)] } else { [] },
  }

  lookup.offers = offers(lookup, state)
  (lookup, state)
}

fn modelled(lookup: Lookup, state: State) -> List<Pronunciation> {
  listed = state.approved.all().values().flat_map(approval => copy approval.parts)
  as_compounds = listed.map(part => Compound { arabic: part.name, english: part.spelling })
  house = state.styles.get(1) else panic("there's no style")
  pronunciations(lookup.name, house, Carried { parts: as_compounds, afresh: lookup.afresh })
}

// The lookup after each whole sequence of answers, and the spelling that it then has. Taking any
// answer back has to leave the lookup as it was.
fn endings(lookup: Lookup, state: State) -> List<(Lookup, Text)> {
  outcome = outcome_of(lookup, state)
  report = reports.report_on("id", lookup, outcome, state)
  if report.spelling is some(spelling) { return [(lookup, spelling)] }
  question = report.question else panic("there's no question")
  expect question.choices.size >= 2
  expect Set.of(question.choices.map(choice => copy choice.reading)).size == question.choices.size
  question.choices.flat_map(choice => {
    next = outcomes.answered(copy lookup, outcome, question.number, choice.number)
    (earlier, _) = outcomes.taken_back(next, question.number, state)
    expect earlier == Lookup { ..lookup, receipt: none }
    found = endings(next, state)
    expect found.all(it => choice.leads_to.any(start => it.1.starts_with(start.trim_suffix("…"))))
    found
  })
}

test "each spelling that the parts allow is reached in just one way" (seed: u64) {
  set_time_limit(120s)
  var rng = random.new(seed)
  (lookup, state) = drawn_lookup(edit rng)
  wanted = Set.of(modelled(lookup, state).map(said => spelling_of(said))).keys().sorted()
  expect endings(lookup, state).map(ending => copy ending.1).sorted() == wanted
}

fn modelled_offers(lookup: Lookup, state: State) -> Set<Offer> {
  taken = modelled(lookup, state).flat_map(said => said.filter(step => step.reading is :part))
  Set.of(taken.map(step => step.offer()))
}

test "after a change to the list, answers end as they did, or get 409 if the offers differ" (
  seed: u64,
) {
  set_time_limit(120s)
  var rng = random.new(seed)
  (lookup, before) = drawn_lookup(edit rng)
  all = endings(lookup, before)
  (done, spelling) = all[rng.below(all.size)]
  var after = copy before
  change_list(edit after, edit rng)
  if modelled_offers(lookup, after) == modelled_offers(lookup, before) {
    expect endings(lookup, after) == all and endings(done, after) == [(done, spelling)]
  } else {
    expect outcome_of(lookup, after) fails error.Error { status: 409, .. }
    expect outcome_of(done, after) fails error.Error { status: 409, .. }
  }
}

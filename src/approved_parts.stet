// Finds the approved parts that fit a name, without a scan of the entries that share them.
import ./arabic { Name }
import ./parts { Offer, Part, PartKey, Sources }
import ./state { Lookup, State }
import ./subject { Subject }
import ./written_vowels { has_said_vowels }

// A part, and the subject of the first entry that has it.
pub data Listed { part: Part, subject: Subject }
data Fit { listed: Listed, offer: Offer }

spec fn is_listed(part: Part, state: State) -> Bool {
  any id: Text {
    state.approved.row(id) is some(approval) and approval.parts.has(part)
  }
}

spec fn is_from(offer: Offer, part: Part) -> Bool {
  offer.english == part.spelling and offer.size == part.name.letters.size
}

// It's the spelling of a part that's on the list, and that has the vowels which the name has there.
pub spec fn is_approved(offer: Offer, name: Name, state: State) -> Bool {
  any part: Part {
    is_listed(part, state)
      and is_from(offer, part)
      and has_said_vowels(part.name.letters, offer.at, name.letters)
  }
}

// They're in the order of the approved list, and needn't be usable.
fn fitting(name: Name, state: State) -> List<Fit> {
  claim every fit in result {
    is_listed(fit.listed.part, state) and is_from(fit.offer, fit.listed.part)
  }

  candidates(name, state)
    .flat_map(listed => listed.part.offers_for(name).map(offer => Fit { listed, offer }))
}

// Each different part whose outline is in this name, which includes all that fit it.
pub fn candidates(name: Name, state: State) -> List<Listed> {
  claim every listed in result { is_listed(listed.part, state) }

  outlines_in(name, state)
    .flat_map(outline => parts_with(outline, state))
    .sorted_by(listed => listed.subject.key())
}

// The outline of each run of the name's words that some part begins with.
fn outlines_in(name: Name, state: State) -> List<Text> {
  var found = Set<Text>()
  for start in name.word_starts() {
    for end in start..name.letters.size {
      if not name.letters[end].ends_word { continue }
      outline = arabic.outline(name.letters[start..=end])
      if state.approved.all_by(it => it.part).with_prefix(outline).limit(1).count() == 0 { break }
      found.add(outline)
    }
  }

  found.keys()
}

// It reads one entry for each different part, and skips the others that have it.
fn parts_with(outline: Str, state: State) -> List<Listed> {
  claim every listed in result { is_listed(listed.part, state) }

  var found = List<Listed>(), last: PartKey = (outline, "", "")
  loop {
    rows = state.approved.all_by(it => it.part).under(outline).after(last).limit(1).values()
    [approval] = rows else return found
    later = approval.parts.filter(part => part.key() > last)
    next = later.min_by(part => part.key()) else panic("the index has a part that its entry lacks")
    last = next.key()
    found.push(Listed { part: next, subject: approval.subject })
  }
}

pub fn usable(lookup: Lookup, state: State) -> Sources {
  claim every offer, _ in result { is_approved(offer, lookup.name, state) }

  starts = lookup.name.word_starts()
  var sources = Sources()
  for Fit { listed, offer } in fitting(lookup.name, state) {
    if lookup.afresh.any(number => offer.covers(starts[number - 1])) { continue }
    if listed.part.has_marks_of(lookup.name.letters, offer.at) and not sources.has(offer) {
      sources.put(offer, listed.subject)
    }
  }

  sources
}

// What today's winning parts offer for this lookup.
pub fn offers(lookup: Lookup, state: State) -> List<Offer> {
  claim every offer in result { is_approved(offer, lookup.name, state) }

  found = usable(lookup, state).keys()
  state.styles.read(lookup.style_version, house => parts.winning(found, lookup.name, house)) else []
}

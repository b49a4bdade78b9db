// Finds the approved parts that fit a name, without a scan of the entries that share them.
import ./arabic { Name }
import ./english
import ./likeness { Usage }
import ./parts { Offer, Part, PartKey, Sources }
import ./state { Lookup, State }
import ./subject { Subject }
import ./word_rules { begins_with_words }
import ./written_vowels { has_said_vowels }

// A part, and the subject of the first entry that has it.
pub data Listed { part: Part, subject: Subject }
pub data Fit { listed: Listed, offer: Offer }

spec fn is_listed(part: Part, state: State) -> Bool {
  any id: Text {
    state.approved.row(id) is some(approval) and approval.parts.has(part)
  }
}

spec fn is_from(offer: Offer, part: Part) -> Bool {
  offer.english == part.spelling and offer.size == part.name.letters.size
}

// It's the spelling of a part that's on the list, and that has the vowels which the name has there.
pub spec fn is_approved(offer: Offer, name: Name, state: State) -> Bool {
  any part: Part {
    is_listed(part, state)
      and is_from(offer, part)
      and has_said_vowels(part.name.letters, offer.at, name.letters)
  }
}

// They're in the order of the approved list, and needn't be usable.
pub fn fitting(name: Name, state: State) -> List<Fit> {
  claim every fit in result {
    is_listed(fit.listed.part, state) and is_from(fit.offer, fit.listed.part)
  }

  outlines_in(name, state)
    .flat_map(outline => parts_with(outline, state))
    .sorted_by(listed => listed.subject.key())
    .flat_map(listed => listed.part.offers_for(name).map(offer => Fit { listed, offer }))
}

// The outline of each run of the name's words that some part begins with.
fn outlines_in(name: Name, state: State) -> List<Text> {
  var found = Set<Text>()
  for start in name.word_starts() {
    for end in start..name.letters.size {
      if not name.letters[end].ends_word { continue }
      outline = arabic.outline(name.letters[start..=end])
      if state.approved.all_by(it => it.part).with_prefix(outline).limit(1).count() == 0 { break }
      found.add(outline)
    }
  }

  found.keys()
}

// It reads one entry for each different part, and skips the others that have it.
fn parts_with(outline: Str, state: State) -> List<Listed> {
  claim every listed in result { is_listed(listed.part, state) }

  var found = List<Listed>(), last: PartKey = (outline, "", "")
  loop {
    rows = state.approved.all_by(it => it.part).under(outline).after(last).limit(1).values()
    [approval] = rows else return found
    later = approval.parts.filter(part => part.key() > last)
    next = later.min_by(part => part.key()) else panic("the index has a part that its entry lacks")
    last = next.key()
    found.push(Listed { part: next, subject: approval.subject })
  }
}

pub fn usable(lookup: Lookup, state: State) -> Sources {
  claim every offer, _ in result { is_approved(offer, lookup.name, state) }

  starts = lookup.name.word_starts()
  var sources = Sources()
  for Fit { listed, offer } in fitting(lookup.name, state) {
    if lookup.afresh.any(number => offer.covers(starts[number - 1])) { continue }
    if listed.part.has_marks_of(lookup.name.letters, offer.at) and not sources.has(offer) {
      sources.put(offer, listed.subject)
    }
  }

  sources
}

// What today's winning parts offer for this lookup.
pub fn offers(lookup: Lookup, state: State) -> List<Offer> {
  claim every offer in result { is_approved(offer, lookup.name, state) }

  found = usable(lookup, state).keys()
  state.styles.read(lookup.style_version, house => parts.winning(found, lookup.name, house)) else []
}

// The parts that a generated spelling differs from. Each fits somewhere in its name, and it has
// neither that part's spelling nor that of one which overlaps it there.
pub fn missed(usage: Usage, state: State) -> Set<PartKey> {
  fits = fitting(usage.name, state)
  var is_followed = List.filled(usage.name.letters.size, false)
  for Fit { offer, .. } in fits {
    if parts.is_in_spelling(offer.english, usage.spelling) {
      for at in offer.at..offer.at + offer.size { is_followed[at] = true }
    }
  }

  var keys = Set<PartKey>()
  for Fit { listed, offer } in fits {
    if not is_followed[offer.at..offer.at + offer.size].has(true) { keys.add(listed.part.key()) }
  }

  keys
}

// The parts that a search has met so far, by their spellings. `missed` reads the approved list for
// each name, which is too slow for all that share a common word. Most follow a part that was met.
pub type Met {
  // A spelling's first words are keys too, so that a longer run of words needn't be tried in vain.
  names: Map<Text, List<Name>> = Map(),
}

pub fn Met.new() -> Met { Met {} }

// The part has to be on the approved list.
pub fn Met.add(edit self, part: Part) {
  for word in english.words_of(part.spelling) {
    _ = @names.get_or_insert(part.spelling[..word.end], [])
  }

  @names[part.spelling].push_unique(part.name)
}

// The position of the first of these parts that this spelling may differ from, going by those met.
pub fn Met.first_in_doubt(self, wanted: [Part], usage: Usage) -> Size? {
  (letters, starts) = (usage.name.letters[..], usage.name.word_starts())
  words = english.words_of(usage.spelling)
  var is_followed = List.filled(letters.size, false)
  for number, first in words {
    for last in words[number..] {
      for name in @names.get(usage.spelling[first.start..last.end]) else break {
        for at in starts {
          if begins_with_words(letters[at..], name) {
            is_followed[at..at + name.letters.size].fill(true)
          }
        }
      }
    }
  }

  wanted.find_where(part => starts.any(at => {
    not is_followed[at..].first_items(part.name.letters.size).has(true)
      and begins_with_words(letters[at..], part.name)
  }))
}

// The search for `same_part` near duplicates, from a generated spelling or from an entry.
//
// A spelling follows a part that fits its name if it has that part's spelling as whole words. It
// misses a part that fits its name in a place where it follows none, not even one that overlaps.
import ./approved_parts
import ./arabic { Name }
import ./english
import ./likeness { Usage }
import ./parts { Part }
import ./state { Approval, State }
import ./word_rules { begins_with_words }

// The first `limit` entries that have a part which this generated spelling misses.
pub fn entries_missed_by(generated: Usage, state: State, limit: Size) -> List<Usage> {
  candidates = approved_parts.candidates(generated.name, state).map(listed => listed.part)
  var found = List<Usage>()
  for at in KnownParts.of(candidates).missed(candidates, generated) {
    for row in state.approved.all_with_key(it => it.part, candidates[at].key()) {
      found.push_unique(row.value().usage())
      if found.size == limit { return found }
    }
  }

  found
}

// The first `limit` generated spellings that miss one of this approved entry's parts.
pub fn spellings_missing(entry: Approval, state: State, limit: Size) -> List<Usage> {
  var found = List<Usage>(), known = KnownParts.of(entry.parts)

  // By row, the positions of the parts that it may miss. It's only read again for one of those.
  var suspected = Map<Text, List<Size>>()
  for at, part in entry.parts {
    for word in part.first_word_outlines() {
      for row in state.issued.all_with_key(it => it.word, word) {
        if suspected.get(row.key()) is some(earlier) and not earlier.has(at) { continue }
        generated = row.value().usage
        missed = known.settle(at, entry, generated, state)
        if missed.has(at) { found.push_unique(generated) }
        if found.size == limit { return found }
        suspected.put(row.key(), missed)
      }
    }
  }

  found
}

// Some of the approved list's parts. Reading that list for each name that shares a common word
// would be too slow, and most of them follow a part that the search has already met.
type KnownParts {
  // By spelling. Its first words are keys too, so that a longer run needn't be tried in vain.
  names: Map<Text, Set<Name>> = Map(),
}

fn KnownParts.of(approved: [Part]) -> KnownParts {
  var known = KnownParts {}
  for part in approved { known.add(part) }
  known
}

fn KnownParts.add(edit self, part: Part) {
  for word in english.words_of(part.spelling) {
    _ = @names.get_or_insert(part.spelling[..word.end], Set())
  }

  @names[part.spelling].add(part.name)
}

// The positions of the entry's parts that this spelling may miss. It reads as much of the approved
// list as it takes to be sure of the one at `at`.
fn KnownParts.settle(
  edit self,
  at: Size,
  entry: Approval,
  generated: Usage,
  state: State,
) -> List<Size> {
  missed = @missed(entry.parts, generated)
  if not missed.has(at) { return missed }
  if state.supersedes(generated) and generated.subject?.key() != entry.subject.key() { return [] }
  for listed in approved_parts.candidates(generated.name, state) { @add(listed.part) }
  @missed(entry.parts, generated)
}

// The positions in `wanted` of the parts that this spelling misses. Unless every part that fits its
// name is known, that may be too many.
fn KnownParts.missed(self, wanted: [Part], generated: Usage) -> List<Size> {
  (letters, starts) = (generated.name.letters[..], generated.name.word_starts())
  is_followed = @followed_letters(generated, starts)
  var missed = List<Size>()
  for position, part in wanted {
    is_missed = starts.any(at => {
      not is_followed[at..].first_items(part.name.letters.size).has(true)
        and begins_with_words(letters[at..], part.name)
    })

    if is_missed { missed.push(position) }
  }

  missed
}

// For each letter of the name, whether the spelling follows a known part there.
fn KnownParts.followed_letters(self, generated: Usage, word_starts: [Size]) -> List<Bool> {
  letters = generated.name.letters
  var is_followed = List.filled(letters.size, false)
  for (_, names) in @spelled_in(generated.spelling) {
    for name in names {
      for at in word_starts {
        if begins_with_words(letters[at..], name) {
          is_followed[at..at + name.letters.size].fill(true)
        }
      }
    }
  }

  is_followed
}

// Each different run of this spelling's words that's a key, with the names of its parts.
fn KnownParts.spelled_in(self, spelling: Str) -> List<(Str, read Set<Name>)> {
  words = english.words_of(spelling)
  var found = List<(Str, read Set<Name>)>()
  for number, first in words {
    for last in words[number..] {
      run = spelling[first.start..last.end]
      names = @names.get(run) else break
      if found.all(earlier => earlier.0 != run) { found.push((run, names)) }
    }
  }

  found
}

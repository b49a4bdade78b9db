// Every reading of a name in a house style. There are exponentially many, so they're kept as a
// graph, in which each path from the first node to the end is one reading.
import ./arabic { Letter, Name }
import ./parts { Offer }
import ./steps { Reading, Step, is_cased }
import ./style { Sounds, Style, Vowels }
import ./vowels { Before, Voicing, Window }
import ./word_rules { Compound, Joiner, Prefix }
import ./written_vowels { gives_vowel, is_faithful, is_inside_word, is_offered, is_said, may_spell }

part proofs/readings

// What a node leaves open, if it has several edges. A `mark` is an unwritten vowel, sukun or
// shadda. A `role` is whether a و or ي is a consonant.
pub type Topic = rule | sound | mark | role
pub data Doubt { topic: Topic, at: Size }

pub spec fn Doubt.is_unwritten(self, letters: [Letter]) -> Bool {
  if @topic is :mark { letters.get(@at) is some(letter) and letter.vowel is none }
}

pub data Graph { nodes: List<Node> }

pub fn Graph.has_step(self, is_wanted: fn(Step) -> Bool) -> Bool {
  @nodes.any(node => node.edges.any(edge => is_wanted(edge.step)))
}

// A question about a mark has to come from one of the nodes.
pub spec fn Graph.may_ask(self, doubt: Doubt) -> Bool {
  if doubt.topic is :mark {
    any node in @nodes { node.doubt == doubt }
  }
}

// Whether these steps are a path from the first node to `to`. With none, that's a whole reading.
pub spec fn Graph.leads(self, steps: [Step], to: Size?) -> Bool {
  last = steps.last() else return to == 0
  any from, node in @nodes {
    @leads(steps[..steps.size - 1], from)
      and any edge in node.edges { edge.step == last and edge.to == to }
  }
}

// It has the same nodes, with some of their edges.
pub spec fn Graph.is_within(self, whole: Graph) -> Bool {
  @nodes.size == whole.nodes.size and every at, node in @nodes {
    node.doubt == whole.nodes[at].doubt
      and every edge in node.edges { whole.nodes[at].edges.has(edge) }
  }
}

// The readings that start each of these words as was picked.
pub fn Graph.keeping(self, picks: [Offer]) -> Graph {
  claim result.is_within(self)

  Graph { nodes: @nodes.map(node => node.keeping(picks)) }
}

pub data Node { doubt: Doubt, edges: List<Edge> }
pub data Edge { step: Step, to: Size? }  // `to` is none at the end of the name.

fn Node.keeping(self, picks: [Offer]) -> Node {
  pick = picks.first_where(it => @doubt == Doubt { topic: :rule, at: it.at }) else return self
  Node { doubt: @doubt, edges: @edges.filter(edge => edge.step.offer() == pick) }
}

// The style has no mapping for the letter at this position.
pub data Unmapped { at: Size }

// How far a reading has got. Readings that reach the same place go on in the same ways.
data Place { at: Size, stage: Stage, before: Before = :nothing }

type Stage =
  | gap(Joiner)
  | rule  // A word starts here, and at least one rule or part fits it.
  | letter
  | last_of_two  // It ends a word of two letters, and may have a shadda that isn't written.
  | sun_letter(sound: Text)  // A prefix has already taken this sound.
  | mark(sound: Text)  // A shadda would repeat this sound.
  | after_doubling

data Move { step: Step, to: Place? }

// `offers` are those of the name's winning parts.
pub fn graph_of(name: Name, house: Style, offers: [Offer] = []) -> Graph {
  claim if succeeds {
    every node in result.nodes { node.doubt.is_unwritten(name.letters) }
  }

  claim if succeeds {
    every steps: List<Step> {
      if result.leads(steps, none) { written_vowels.are_kept(steps, name.letters, house, offers) }
    }
  }

  // A place is queued along with whether its word still needs a capital.
  var queue = List<(Place, Bool)>(), numbers = Map<(Place, Bool), Size>(), nodes = List<Node>()
  queue.push((word_at(0, name.letters, house, offers), true))
  while nodes.size < queue.size {
    invariant every queued in queue { queued.0.is_in(name.letters) }
    invariant every key, number in numbers { number < queue.size and queue[number] == key }

    // This is all that `paths_keep_vowels` needs of the finished graph.
    invariant every from, node in nodes {
      every edge in node.edges {
        edge.keeps_vowels(queue[from].0.at, queue, name.letters, house, offers)
      }
    }

    (place, needs_capital) = copy queue[nodes.size]
    var edges = List<Edge>()
    for move in moves_from(place, name.letters, house, offers) {
      invariant every key, number in numbers { number < queue.size and queue[number] == key }
      invariant every edge in edges {
        edge.keeps_vowels(place.at, queue, name.letters, house, offers)
      }

      var step = copy move.step, to: Size? = none
      still_needs_capital = step.capitalize(needs_capital)
      if move.to is some(next) {
        to = numbers.get_or_insert((next, still_needs_capital), queue.size)
        if to == queue.size { queue.push((next, still_needs_capital)) }
      }

      edges.push(Edge { step, to })
    }

    nodes.push(Node { doubt: doubt_at(place, name.letters), edges })
  }

  graph = Graph { nodes }
  prove every steps: List<Step> {
    if graph.leads(steps, none) { written_vowels.are_kept(steps, name.letters, house, offers) }
  } by {
    paths_keep_vowels(steps, none, graph, queue, name.letters, house, offers)
  }

  graph
}

fn doubt_at(place: Place, letters: [Letter]) -> Doubt {
  claim result.is_unwritten(letters)

  match place.stage {
    :rule => Doubt { topic: :rule, at: place.at }
    :gap(_) | :letter | :last_of_two | :sun_letter(_) => Doubt { topic: :sound, at: place.at }
    :mark(_) | :after_doubling => if letters[place.at].vowel is none {
      Doubt { topic: :mark, at: place.at }
    } else {
      Doubt { topic: :role, at: place.at + 1 }
    }
  }
}

fn moves_from(place: Place, letters: [Letter], house: Style, offers: [Offer]) -> List<Move> {
  proved require place.is_in(letters)
  claim if succeeds {
    every move in result { move.keeps_vowels(place.at, letters, house, offers) }
  }

  match place.stage {
    :gap(joiner) => {
      step = Step { at: place.at, size: 0, reading: :space, english: joiner.english }
      [Move { step, to: word_at(place.at, letters, house, offers) }]
    }
    :rule => rule_moves(place.at, letters, house, offers)
    :sun_letter(sound) => [consonant_move(place, sound, letters)]
    :letter => letter_moves(place, letters, house)
    :last_of_two => last_of_two_moves(place, letters, house)
    :mark(sound) => mark_moves(place, house.second(sound), letters, house)
    :after_doubling => vowel_moves(place, letters, house)
  }
}

// The place that follows the letter at `at`.
fn after(at: Size, before: Before, letters: [Letter], joiner: Joiner = :space) -> Place? {
  if at + 1 == letters.size { return none }
  if letters[at].ends_word { return Place { at: at + 1, stage: :gap(joiner) } }
  Place { at: at + 1, stage: :letter, before }
}

fn word_at(at: Size, letters: [Letter], house: Style, offers: [Offer]) -> Place {
  has_rule = offers.any(offer => offer.at == at)
    or house.prefixes.any(prefix => prefix.starts(letters[at..]))
    or house.compounds.any(compound => compound.starts(letters[at..]))

  Place { at, stage: if has_rule { :rule } else { :letter } }
}

// The longest rule that fits wins, but an optional prefix doesn't rule anything out. A part that's
// offered has already won.
fn rule_moves(at: Size, letters: [Letter], house: Style, offers: [Offer]) -> List<Move> {
  claim if succeeds {
    every move in result { move.keeps_vowels(at, letters, house, offers) }
  }

  prefixes = house.prefixes.filter(prefix => prefix.starts(letters[at..]))
  compounds = house.compounds.filter(compound => compound.starts(letters[at..]))
  offered = offers.filter(offer => offer.at == at)
  var moves = if offered.is_empty() {
    compounds.map(compound => compound_move(at, compound, letters))
  } else {
    offered.map(offer => part_move(offer, letters))
  }

  for prefix in prefixes {
    invariant every move in moves { move.keeps_vowels(at, letters, house, offers) }

    moves.append(prefix_moves(at, prefix, letters, house))
  }

  certain_size = offered.first()?.size else house.longest_rule(letters[at..])
  if certain_size is some(longest) { return moves.filter(move => move.step.size >= longest) }

  step = Step { at, size: 0, reading: :no_prefix, english: "" }
  moves + [Move { step, to: Place { at, stage: :letter } }]
}

fn compound_move(at: Size, compound: Compound, letters: [Letter]) -> Move {
  size = compound.arabic.letters.size
  step = Step { at, size, reading: :compound, english: compound.english }
  Move { step, to: after(at + size - 1, :nothing, letters, compound.joiner) }
}

fn part_move(offer: Offer, letters: [Letter]) -> Move {
  Offer { at, size, english } = offer
  step = Step { at, size, reading: :part, english }
  Move { step, to: after(at + size - 1, :nothing, letters) }
}

fn prefix_moves(at: Size, prefix: Prefix, letters: [Letter], house: Style) -> List<Move> {
  proved require house.prefixes.has(prefix)
    and written_vowels.agrees(prefix.arabic.letters, at, letters)
  claim if succeeds {
    every move in result { move.keeps_vowels(at, letters, house, []) }
  }

  size = prefix.arabic.letters.size
  step = Step { at, size, reading: :prefix, english: prefix.english }
  if not prefix.assimilates_to(letters[at + size]) {
    return [Move { step, to: Place { at: at + size, stage: :letter } }]
  }

  sounds_at(at + size, letters, house).map(sound => Move {
    step: Step { ..step, english: prefix.assimilated(sound) },
    to: Place { at: at + size, stage: :sun_letter(sound) },
  })
}

fn sounds_at(at: Size, letters: [Letter], house: Style) -> Sounds {
  house.sounds(letters[at].base) else fail Unmapped { at }
}

fn is_hamza(letter: Letter) -> Bool { letter.base is 'ء' | 'ا' | 'ٱ' | 'أ' | 'إ' | 'آ' | 'ؤ' | 'ئ' }

fn letter_moves(place: Place, letters: [Letter], house: Style) -> List<Move> {
  proved require place.is_in(letters)
  claim if succeeds {
    every move in result { move.keeps_vowels(place.at, letters, house, []) }
  }

  Place { at, before, .. } = place
  letter = letters[at]
  if letter.base == 'ة' { return ending_moves(at, letters, house) }
  if before is :nothing and is_hamza(letter) {
    step = Step { at, reading: :carrier, english: "" }
    return [Move { step, to: Place { at, stage: :mark("") } }]
  }

  // An alif that the letter before it didn't take, since that has some other vowel.
  if before is not :nothing and vowels.is_alif(letter) {
    step = Step { at, reading: :vowel(:marked_a), english: house.vowels.long_a }
    return [Move { step, to: after(at, :long_vowel, letters) }]
  }

  sounds_at(at, letters, house).map(sound => consonant_move(place, sound, letters))
}

fn consonant_move(place: Place, sound: Str, letters: [Letter]) -> Move {
  Place { at, before, .. } = place
  letter = letters[at]
  is_done = takes_no_vowel(letter, before) and not letter.is_doubled and not has_case_ending(letter)
  to = if is_done {
    after(at, :consonant, letters)
  } else {
    Place { at, stage: :mark(sound), before }
  }

  Move { step: Step { at, reading: :consonant, english: sound }, to }
}

// The shadda is only left open if the style would spell it.
fn last_of_two_moves(place: Place, letters: [Letter], house: Style) -> List<Move> {
  proved require place.is_in(letters)
  claim if succeeds {
    every move in result { move.keeps_vowels(place.at, letters, house, []) }
  }

  sounds_at(place.at, letters, house).map(sound => {
    move = consonant_move(place, sound, letters)
    if house.second(sound) == "" { return move }
    Move { ..move, to: Place { ..place, stage: :mark(sound) } }
  })
}

// A name is spelled as it's said at a pause, with no vowel on a word's last letter.
fn takes_no_vowel(letter: Letter, before: Before) -> Bool {
  letter.ends_word and before is not :nothing and letter.vowel != :long_a
}

fn has_case_ending(letter: Letter) -> Bool { letter.vowel is some(:a | :i | :u) }

// A ة is said as t if its word is joined to the next, which a word with the article never is.
fn ending_moves(at: Size, letters: [Letter], house: Style) -> List<Move> {
  to = after(at, :consonant, letters)
  var moves = sounds_at(at, letters, house)
    .map(sound => Move { step: Step { at, reading: :ending, english: sound }, to })

  if to is not none and not arabic.has_article(arabic.word_up_to(at, letters)) {
    moves.push(Move {
      step: Step { at, reading: :joined_ending, english: house.joined_ending },
      to,
    })
  }

  moves
}

// `second` is what doubling this letter would add.
fn mark_moves(place: Place, second: Str, letters: [Letter], house: Style) -> List<Move> {
  proved require place.is_in(letters)
  claim every move in result { move.keeps_vowels(place.at, letters, house, []) }

  Place { at, before, .. } = place
  letter = letters[at]
  is_done = takes_no_vowel(letter, before) and not has_case_ending(letter)
  doubling = Move {
    step: Step { at, reading: :doubled, english: second },
    to: if is_done {
      after(at, :consonant, letters)
    } else {
      Place { at, stage: :after_doubling, before }
    },
  }

  // A shadda on a first letter only shows that the article is said as that letter.
  if letter.is_doubled and before is not :nothing { return [doubling] }
  if is_done {
    return [Move { ..doubling, step: Step { at, reading: :undoubled, english: "" } }, doubling]
  }

  // Someone who writes a letter's vowel would have written its shadda too.
  may_be_doubled = letter.vowel is none and before is :short_vowel and not is_hamza(letter)
  var moves = vowel_moves(place, letters, house)
  if may_be_doubled and second != "" { moves.push(doubling) }
  moves
}

fn vowel_moves(place: Place, letters: [Letter], house: Style) -> List<Move> {
  proved require place.is_in(letters)
  claim every move in result { move.keeps_vowels(place.at, letters, house, []) }

  Place { at, before, .. } = place
  if takes_no_vowel(letters[at], before) {
    step = Step { at, reading: :case_ending, english: "" }
    return [Move { step, to: after(at, :consonant, letters) }]
  }

  window = vowels.window_at(letters, at)
  window.voicings(may_be_silent(place, window)).map(voicing => {
    size = if voicing.takes_next { 2 } else { 1 }
    step = Step { at, size, reading: :vowel(voicing), english: spelled(voicing, house.vowels) }
    if before is :nothing and voicing.after is :short_vowel and may_end_doubled(window.next) {
      return Move { step, to: Place { at: at + 1, stage: :last_of_two, before: :short_vowel } }
    }

    Move { step, to: after(at + size - 1, voicing.after, letters) }
  })
}

// A root has three letters, so a word of two often doubles its second, as عِزّ does.
fn may_end_doubled(second: Letter?) -> Bool {
  letter = second else return false
  is_consonant = letter.base != 'ة' and not vowels.is_alif(letter)
  letter.ends_word and vowels.is_bare(letter) and is_consonant and not is_hamza(letter)
}

// A word may start with two consonants, as many do in dialect, if a vowel can follow them.
fn may_be_silent(place: Place, window: Window) -> Bool {
  :mark(sound) = place.stage else return false
  match place.before {
    :nothing => sound != "" and window.letter.base != 'ع' and window.after_next is not none
    :short_vowel | :long_vowel => true
    :consonant => false
  }
}

fn spelled(voicing: Voicing, spellings: Vowels) -> Text {
  match voicing {
    :no_vowel => ""
    :short_a | :parted_a => spellings.a
    :short_i | :parted_i => spellings.i
    :short_u | :parted_u => spellings.u
    :long_a | :marked_a | :marked_a_letter => spellings.long_a
    :long_i => spellings.long_i
    :long_u => spellings.long_u
    :ay => spellings.ay
    :aw => spellings.aw
  }
}

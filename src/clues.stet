// What a reporter has to know about how a name is said, to tell a question's choices apart.
//
// One English beginning can come from several readings: with ع unspelled, Za is both زَعْ and زْعَ. A
// walk keeps just one of those that meet again, so here they're all followed afresh.
import unicode
import ./readings { Doubt, Edge, Graph, Node }
import ./steps { Step }
import ./walk { Turn }

// These keep a choice short enough to read. README.md gives them too.
const max_doubts = 4
const max_phrases = 12

// The name is said with one of these steps. A letter can have both a shadda and a vowel, so
// `is_undoubled` says that the shadda would have made a difference.
pub data Clue { doubt: Doubt, steps: List<Step>, is_undoubled: Bool }

// A pronunciation that fits all of these clues belongs to this choice.
pub data Way { choice: Size, clues: List<Clue> }

pub spec fn Way.is_from(self, graph: Graph) -> Bool {
  every clue in @clues { graph.may_ask(clue.doubt) }
}

// A reading has come to this node, having spelled this many of the shared letters.
data Point { node: Size, spelled: Size }

// Where an edge takes a reading. Its choice is known once it has spelled past the shared letters.
type Target = point(Point) | choice(Size)
data Hop { edge: Size, target: Target }

// `choice` is none if a point's readings end in several.
data Onward { hops: List<Hop>, choice: Size? }

// Every reading that a question's earlier answers leave. Any other has no hops.
pub type Remaining { points: Map<Point, Onward> }

const start = Point { node: 0, spelled: 0 }

// A choice is the turns that it allows after the `shared` letters.
pub fn remaining(graph: Graph, shared: [Char], choices: [List<Turn>]) -> Remaining {
  var found = Remaining { points: Map() }
  _ = found.follow(start, graph, shared, choices)
  found
}

// Returns whether any reading from this point belongs to a choice.
fn Remaining.follow(
  edit self,
  from: Point,
  graph: Graph,
  shared: [Char],
  choices: [List<Turn>],
) -> Bool {
  if @points.get(from) is some(known) { return not known.hops.is_empty() }
  var hops = List<Hop>()
  for number, edge in graph.nodes[from.node].edges {
    target = target_of(edge, from.spelled, shared, choices) else continue

    // allow(may-not-terminate): the graph has no cycles, and a path has a few nodes for each letter
    if target is :point(next) and not @follow(next, graph, shared, choices) { continue }
    hops.push(Hop { edge: number, target })
  }

  is_left = not hops.is_empty()
  choice = @only_choice(hops.map(hop => hop.target))
  @points.put(from, Onward { hops, choice })
  is_left
}

// Returns none if an earlier answer rules this edge out.
fn target_of(edge: Edge, before: Size, shared: [Char], choices: [List<Turn>]) -> Target? {
  var spelled = before
  for letter in edge.step.english.chars {
    if spelled == shared.size {
      return :choice(try choices.find_where(turns => turns.has(letter)))
    }

    if letter != shared[spelled] { return none }
    spelled += 1
  }

  if edge.to is some(node) { return :point(Point { node, spelled }) }
  if spelled < shared.size { return none }
  :choice(try choices.find_where(turns => turns.has(none)))
}

fn Remaining.choice_of(self, target: Target) -> Size? {
  match target {
    :point(point) => @points[point].choice
    :choice(choice) => choice
  }
}

fn Remaining.only_choice(self, targets: [Target]) -> Size? {
  first = @choice_of(try targets.first())
  if targets.all(target => @choice_of(target) == first) { first } else { none }
}

// The ways to each choice, if this doubt alone tells them apart. Each choice then has one clue.
pub fn Remaining.ways_by(self, doubt: Doubt, graph: Graph) -> List<Way>? {
  node = try graph.nodes.find_where(node => node.doubt == doubt and node.edges.size > 1)
  ways = try @ways_from(@arrivals(letter_at(node, graph), graph), max_doubts, graph)
  if ways.all(way => way.clues is [clue] and clue.doubt == doubt) { ways } else { none }
}

// The ways to each choice that go back the fewest letters. It's none if they're too long to read.
pub fn Remaining.nearest_ways(self, graph: Graph) -> List<Way>? {
  claim if result is some(ways) {
    every way in ways { way.is_from(graph) }
  }

  // Some readings have their choice by this letter, so starting any later can't tell them apart.
  deciding = @points.filter_map((point, onward) => {
    if onward.hops.any(hop => hop.target is :choice(_)) {
      letter_at(point.node, graph)
    } else {
      none
    }
  })

  for at in reverse 0..=(try deciding.min()) {
    ways = @ways_from(@arrivals(at, graph), max_doubts, graph) else continue
    return if are_short(ways) { ways } else { none }
  }

  none
}

fn are_short(ways: [Way]) -> Bool {
  var sizes = Map<Size, Int>()
  for way in ways {
    phrases = way.clues.sum(clue => clue.steps.size + Int(clue.is_undoubled))
    sizes.get_or_insert(way.choice, 0) += phrases
  }

  sizes.all((_, size) => size <= max_phrases)
}

fn letter_at(node: Size, graph: Graph) -> Size { graph.nodes[node].edges[0].step.at }

// Where each reading is, once it's done with the letters before the one at `at`.
fn Remaining.arrivals(self, at: Size, graph: Graph) -> List<Target> {
  if at == 0 { return [:point(start)] }
  var found = Set<Target>()
  for point, onward in @points {
    if letter_at(point.node, graph) >= at { continue }
    for hop in onward.hops {
      if hop.target is :point(next) and letter_at(next.node, graph) < at { continue }
      found.add(hop.target)
    }
  }

  found.keys()
}

// Sorts the readings at these targets by their next step, and so on until each lot has one choice.
// Returns none if that takes more than `doubts` clues, or needs a step that came before.
fn Remaining.ways_from(self, targets: [Target], doubts: Size, graph: Graph) -> List<Way>? {
  claim if result is some(ways) {
    every way in ways { way.is_from(graph) }
  }

  if @only_choice(targets) is some(choice) { return [Way { choice, clues: [] }] }

  var nodes = Set<Size>(), options = Map<Step, Set<Target>>()
  for target in targets {
    :point(point) = target else return none
    nodes.add(point.node)
    for hop in @points[point].hops {
      step = graph.nodes[point.node].edges[hop.edge].step
      options.get_or_insert(as_heard(step), Set()).add(hop.target)
    }
  }

  // allow(may-not-terminate): each call is one edge further into the graph
  if options.size == 1 { return @ways_from(options.value_at(0).keys(), doubts, graph) }
  if doubts == 0 { return none }

  // Steps only exclude each other, and are only open to question, if one node offers them all.
  offering = try nodes.keys().first_where(at => offers_all(graph.nodes[at], options.keys()))
  node = graph.nodes[offering]

  // Steps that go on in the same way make one clue.
  var leading = Map<Way, List<Step>>(), open = List<Step>()
  for edge in node.edges {
    invariant every known: Way {
      if leading.has(known) { known.is_from(graph) }
    }

    next = options.swap_remove(as_heard(edge.step)) else continue
    open.push(edge.step)
    for way in try @ways_from(next.keys(), doubts - 1, graph) {
      invariant every known: Way {
        if leading.has(known) { known.is_from(graph) }
      }

      leading.get_or_insert(way, []).push(edge.step)
    }
  }

  leading.map((way, steps) => {
    if steps == open { return way }
    clue = Clue { doubt: node.doubt, steps, is_undoubled: rules_out_doubling(steps, open) }
    Way { ..way, clues: [clue] + way.clues }
  })
}

fn offers_all(node: Node, heard: [Step]) -> Bool {
  Set.of(node.edges.map(edge => as_heard(edge.step))).has_all(Set.of(heard))
}

// A step without what a reporter can't tell from its wording, such as a capital or a rule's space.
fn as_heard(step: Step) -> Step {
  english: Text = match step.reading {
    :consonant | :ending | :joined_ending => unicode.lower(step.english)
    :prefix | :compound | :part => step.english.trim()
    :carrier | :vowel(_) | :doubled | :undoubled | :case_ending | :no_prefix | :space => ""
  }

  Step { ..step, english }
}

// A doubled letter always has a vowel, so "no vowel" rules doubling out by itself.
fn rules_out_doubling(steps: [Step], open: [Step]) -> Bool {
  open.any(step => step.reading is :doubled)
    and steps.all(step => step.reading is not :doubled)
    and steps.any(step => step.reading is not :vowel(:no_vowel) | :undoubled)
}

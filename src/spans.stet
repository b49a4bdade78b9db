// A span is the spellings that a reporter's answers leave. A lookup saves its latest one.
import ./parts { Offer }
import ./readings { Graph }
import ./walk { Turn, Walk }

// The spellings that start with `shared`, and go on in one of these ways.
// The parts that were picked keep them from starting as any in `except` does.
pub data Span {
  shared: List<Char>,
  turns: List<Turn>,
  picks: List<Offer> = [],
  except: List<List<Char>> = [],
}

pub spec fn Span.has(self, spelling: [Char]) -> Bool {
  @begins(spelling) and not @excepts(spelling)
}

fn Span.begins(self, spelling: [Char]) -> Bool {
  spelling.starts_with(@shared) and @turns.has(spelling.get(@shared.size))
}

pub fn Span.excepts(self, spelling: [Char]) -> Bool {
  @except.any(start => spelling.starts_with(start))
}

// The other starts as this one does, and goes further.
pub fn Span.surrounds(self, other: Span) -> Bool {
  other.shared.size > @shared.size and @begins(other.shared)
}

// Whether a later answer's span is this one, or lies inside it.
pub fn Span.narrows_to(self, later: Span) -> Bool {
  if later.shared == @shared { return later.turns.all(turn => @turns.has(turn)) }
  @surrounds(later) and not @excepts(later.shared)
}

pub spec fn Span.is_within(self, other: Span) -> Bool {
  (every start in other.except { @except.has(start) })
    and (other.surrounds(self)
      or @shared == other.shared and every turn in @turns { other.turns.has(turn) })
}

pub spec fn Span.is_apart_from(self, other: Span) -> Bool {
  (if @shared == other.shared { are_disjoint(@turns, other.turns) })
    and (if @surrounds(other) { @except.has(other.shared) })
    and (if other.surrounds(self) { other.except.has(@shared) })
}

pub spec fn are_disjoint(a: [Turn], b: [Turn]) -> Bool {
  every turn in a { not b.has(turn) }
}

// So whatever is answered later, the final spelling belongs to every choice that was made.
pub proof fn answers_are_kept(later: Span, earlier: Span, spelling: [Char]) {
  require later.is_within(earlier) and later.has(spelling)
  claim earlier.has(spelling)
}

// It ends with … unless it's a whole spelling.
pub fn Span.shown(self) -> Text {
  Text.from_chars(@shared) + if @turns is [none] { "" } else { "…" }
}

pub fn walk_past(shared: [Char], graph: Graph, fork: Size? = none) -> Walk {
  claim result.is_on(graph) and result.spelled == shared

  var rest = walk.start(graph, fork)
  for letter in shared { rest = rest.past(letter, graph) }
  rest
}

// Spells on for as long as a span's readings agree.
pub fn run_on(from: Span, edit rest: Walk, graph: Graph) -> Span {
  proved require rest.is_on(graph) and rest.spelled == from.shared
  claim result.is_within(from)
  claim rest.is_on(graph) and rest.spelled == result.shared
  claim every thread in rest.threads { result.turns.has(thread.turn()) }

  var span = copy from
  rest = rest.taking(span.turns)
  while span.turns is [some(letter)] {
    rest = rest.past(letter, graph)
    span.shared.push(letter)
    span.turns = rest.turns()
  }

  span
}

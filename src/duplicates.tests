import random
import server/saved_state { Tx }
import ./approved
import ./parts { Part }
import ./plain_duplicates { Near, PlainPart, Record, Use, check_shown }
import ./record { Issued, issue, take_back }
import ./rows
import ./samples { name }
import ./subject

// The real tables, and the plain model that they have to agree with.
type Both { state: State, tx: Tx, model: Record = Record {}, records: List<Text> = [] }

fn both() -> Both { Both { state: State {}, tx: rows.tx_of("ann") } }

fn usage_of(new: Use) -> Usage {
  rows.usage(new.label, new.name, new.spelling, new.is_approved)
}

fn near_of(found: Match) -> Near {
  Usage { subject: about, name: written, spelling, is_approved } = found.usage
  known = Use { label: about?.label else "", name: written.text, spelling, is_approved }
  Near { known, likeness: found.likeness.name }
}

// Brings a spelling into use, and checks and dismisses its flag. Returns how many it's near.
fn Both.add(edit self, new: Use, sent: [PlainPart] = []) -> Int {
  usage = usage_of(new)
  var wanted = List<Near>()
  if new.is_approved {
    if new.label == "" { return 0 }
    carried = sent.map(part => Part { name: name(part.name), spelling: part.spelling })
    approval = rows.approval(new.label, new.name, new.spelling, carried)
    wanted = @model.approve(new, sent)
    expect approved.save(edit @state, edit @tx, approval) == not wanted.is_empty()
  } else {
    // Nothing is generated for a subject that's approved.
    if @model.is_approved(new.label) { return 0 }
    told = entries_near(usage, @state).map(near_of)
    check_shown(told, @model.near(new).filter(near => near.known.is_approved))
    wanted = @model.generate(new)
    @records.push(issue(edit @state, edit @tx, usage))
  }

  raised = @state.flags.all().values()
  expect raised.map(flag => flag.usage) == if wanted.is_empty() { [] } else { [usage] }
  for flag in raised { check_shown(flag.matches.map(near_of), wanted) }
  @state.flags.clear()
  wanted.size
}

// Withdraws a subject's approval if it has one, and checks and dismisses the flags that this
// raises.
fn Both.remove(edit self, label: Str) {
  about = subject.parse(label) else return
  if @state.approved.has(about.key()) { approved.remove(edit @state, edit @tx, about) }
  wanted = @model.withdraw(label)
  raised = @state.flags.all().values()
  expect raised.map(flag => flag.usage.spelling) == wanted.map(((spelling, _)) => spelling)
  for at, flag in raised { check_shown(flag.matches.map(near_of), wanted[at].1) }
  @state.flags.clear()
}

// One of the lookups that were given a spelling takes it back.
fn Both.take_back(edit self, number: Size) {
  if @records.is_empty() { return }
  at = number % @records.size
  take_back(edit @state, @records.remove(at))
  @model.take_back(at)
  issued = @state.issued.all().values()
  expect issued.map(it => it.usage) == @model.given.map(usage_of)
  expect issued.filter(it => not it.standing.is_repeat()).map(it => it.usage)
    == @model.generated.map(usage_of)
}

// There are few of each, so that they often meet.
const labels: List<Text> = ["", "Port", "PORT", "Farm", "Hill", "Town"]
const names: List<Text> = ["دلمان", "الدَلمان", "زرمان", "زر", "قرز", "شلح"]
const pieces: List<Text> = ["a", "d", "l", "h", "sh", "k", "q", "ou", "m", "'", "y"]

type Pieces = List<u8> where 1 <= it.size <= 5
data Drawn { label: u8, name: u8, has_article: Bool, spelling: Pieces, is_approved: Bool }
type Action = add(Drawn) | respell(Drawn, added: u8) | withdraw(label: u8) | take_back(u8)

fn pick(from: [Text], number: u8) -> Text { from[Int(number) % from.size] }

fn use_of(drawn: Drawn) -> Use {
  word = drawn.spelling.map(number => pick(pieces, number)).join("")
  Use {
    label: pick(labels, drawn.label),
    name: pick(names, drawn.name),
    spelling: if drawn.has_article { "al-{word}" } else { word },
    is_approved: drawn.is_approved,
  }
}

test "the flags are those that a scan of every spelling on record gives" (actions: List<Action>) {
  set_time_limit(120s)
  var newsroom = both(), last = "Dulman"
  for action in actions {
    match action {
      :add(drawn) => {
        last = use_of(drawn).spelling
        _ = newsroom.add(use_of(drawn))
      }

      // The last spelling, with a letter put in or replaced at any place.
      :respell(drawn, added) => {
        at = Int(drawn.spelling[0]) % (last.size + 1)
        rest = last[min(at + Int(drawn.has_article), last.size)..]
        spelling = "{last[..at]}{pick(["", "z", "r", "n"], added)}{rest}"
        if not spelling.is_empty() { _ = newsroom.add(Use { ..use_of(drawn), spelling }) }
      }
      :withdraw(number) => newsroom.remove(pick(labels, number))
      :take_back(number) => newsroom.take_back(number)
    }
  }
}

// Words that overlap, and that fit each other with and without their marks, hamzas and spaces.
const shared_words: List<Text> = ["زر", "زَر", "زِر", "قم", "زر قم", "زرقم", "قم زر", "أب", "اب"]
const word_spellings: List<Text> = ["Zar", "Zarr", "Zar Qum", "Zar-Qum", "Qum", "Shalh", "Dan"]

fn drawn_words(edit rng: random.Rng) -> List<PlainPart> {
  List.filled_by(1 + rng.below(3), _ => PlainPart {
    name: shared_words[rng.below(shared_words.size)],
    spelling: word_spellings[rng.below(word_spellings.size)],
  })
}

fn use_with(words: [PlainPart], label: Str, is_approved: Bool) -> Use {
  Use {
    label,
    name: words.map(word => copy word.name).join(" "),
    spelling: words.map(word => copy word.spelling).join(" "),
    is_approved,
  }
}

test "the flags for entries with parts are those that a scan gives" (seed: u64) {
  set_time_limit(120s)
  var newsroom = both(), rng = random.new(seed), sent = List<(Use, List<PlainPart>)>()
  for _ in 0..20 {
    words = drawn_words(edit rng)
    new = use_with(words, labels[rng.below(labels.size)], is_approved: rng.below(2) == 0)
    sent.push((new, words))

    // An earlier entry may be sent again, with other words as its parts.
    (next, its_words) = sent[if rng.below(3) == 0 { rng.below(sent.size) } else { sent.size - 1 }]
    _ = newsroom.add(next, its_words.filter(_ => rng.below(3) > 0))
    if rng.below(6) == 0 { newsroom.remove(new.label) }
    if rng.below(8) == 0 { newsroom.take_back(rng.below(20)) }
  }
}

// A search takes short cuts once it has met the parts that most names follow.
test "an entry whose parts are in many names gets the flag that a scan gives" (seed: u64) {
  set_time_limit(120s)
  var newsroom = both(), rng = random.new(seed)
  for number in 0..20 {
    words = drawn_words(edit rng)
    new = use_with(words, "{number}", is_approved: number >= 12)
    if new.is_approved {
      _ = newsroom.add(new, words)
    } else {
      newsroom.model.generated.push(new)
      newsroom.state.issued.put(newsroom.tx.new_id(), Issued {
        usage: usage_of(new),
        member: "ann",
        standing: :first,
      })
    }
  }
}

test "a flag for a part shows 20 at most, whichever came first" {
  is_crowd_approved = each(false, true)
  var newsroom = both()
  for number in 0..=25 {
    is_last = number == 25
    is_approved = is_crowd_approved != is_last
    new = Use {
      label: "{number}",
      name: if is_last { "شلح زر" } else { "قم زر" },
      spelling: if is_approved { "Shalh Zarr" } else { "Qum Zar" },
      is_approved,
    }

    near = newsroom.add(new, [PlainPart { name: "زر", spelling: "Zarr" }])
    if is_last { expect near == 25 }
  }
}

test "a flag shows 20 near duplicates at most, and the approved ones first" {
  approved = each(0, 1, 19, 20, 21, 30)
  var newsroom = both()
  for number in 0..30 {
    spelling = "D{"a".repeat(number)}l"
    _ = newsroom.add(Use {
      label: "{number}",
      name: "زر",
      spelling,
      is_approved: number >= 30 - approved,
    })
  }

  expect newsroom.add(Use {
    label: "Port",
    name: "قرز",
    spelling: "Dul",
    is_approved: each(false, true),
  }) == 30
}

test "however many others are near, each of a subject's flags starts with its other spellings" {
  set_time_limit(120s)
  (own, crowd, is_crowd_approved) = (each(1, 2, 21), each(0, 19, 20, 25), each(false, true))
  var newsroom = both()
  for number in 0..crowd {
    _ = newsroom.add(Use {
      label: "{number}",
      name: "زر",
      spelling: "Zar",
      is_approved: is_crowd_approved,
    })
  }

  // The subject's spellings are generated, then one is approved, and then that's withdrawn.
  for number in 0..=own {
    spelling = "Z{"u".repeat(number)}r"
    near = newsroom.add(Use { label: "Port", name: "زر", spelling, is_approved: number == own })
    expect near == crowd + number
  }

  newsroom.remove("Port")
}

fn in_use(generated: [Usage], state: State) -> List<Usage> {
  state.approved.all().values().map(approval => approval.usage()) + generated.filter(
    usage => usage.subject is not some(about) or not state.approved.has(about.key())
  )
}

// A full flag may have left some out.
fn is_flagged(ours: Usage, theirs: Usage, state: State) -> Bool {
  state.flags.all().values().any(flag => {
    shows_theirs = flag.matches.any(found => found.usage.identity() == theirs.identity())
    flag.usage.identity() == ours.identity() and (shows_theirs or flag.matches.size == 20)
  })
}

type Change = generate | approve | withdraw | take_back
type Changes = List<(Change, u8, u8)> where it.size <= 20

// This is the harm that rule 6 is against, with no model of when spellings are compared.
test "a name is never in use with two spellings that no flag has shown together" (
  changes: Changes,
) {
  var state = State {}, tx = rows.tx_of("ann"), given = List<(Usage, Text)>()
  for (change, number, vowel) in changes {
    (label, spelling) = (pick(labels[..4], number), pick(["Dal", "Dil", "Dul"], vowel))
    usage = rows.usage(label, "دل", spelling)
    is_approved = usage.subject is some(about) and state.approved.has(about.key())
    match change {
      :generate => if not is_approved { given.push((usage, issue(edit state, edit tx, usage))) }
      :take_back => if given.size > 0 {
        take_back(edit state, given.remove(Int(number) % given.size).1)
      }
      :approve => if label != "" {
        _ = approved.save(edit state, edit tx, rows.approval(label, "دل", spelling))
      }
      :withdraw => if is_approved and usage.subject is some(about) {
        approved.remove(edit state, edit tx, about)
      }
    }

    used = in_use(given.map(it => it.0), state)
    for a in used {
      for b in used.filter(other => other.spelling != a.spelling) {
        expect is_flagged(a, b, state) or is_flagged(b, a, state)
      }
    }
  }
}

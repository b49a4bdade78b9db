// Values of the stored types, for the tests that don't go through the routes.
import server/saved_state { Tx }
import ./likeness { Usage }
import ./parts { Part }
import ./samples { name }
import ./state { Approval, Lookup }
import ./subject

// `label` is empty if there's no subject.
pub fn usage(label: Str, written: Str, spelling: Str, is_approved: Bool = false) -> Usage {
  Usage { subject: subject.parse(label), name: name(written), spelling, is_approved }
}

pub fn approval(label: Str, written: Str, spelling: Str, carried: [Part] = []) -> Approval {
  Approval {
    subject: subject.parse(label) else panic("that isn't a subject"),
    name: name(written),
    spelling,
    note: "",
    approved_at: Moment.epoch(),
    parts: carried,
  }
}

// It has no subject or answers, and began with the first style and the first release's readings.
pub fn lookup(written: Str) -> Lookup {
  Lookup {
    name: name(written),
    subject: none,
    style_version: 1,
    readings_version: 1,
    started_at: Moment.epoch(),
  }
}

// A change that this reporter makes.
pub fn tx_of(member: Str) -> Tx { saved_state.fake_tx(member, Moment.epoch()) }

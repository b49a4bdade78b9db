// Rows as earlier releases saved them. They're converted as they're read, so no other code meets
// one.
import server/store
import ./arabic { Name }
import ./likeness { Usage }
import ./parts { Offer }
import ./record { Issued, Receipt, Standing }
import ./spans { Span }
import ./state { Lookup }
import ./subject { Subject }

// Until repeats had their own rows, `times_given` counted the lookups that shared one. A row from
// before that count has 1, which no lookup can take back.
pub data IssuedV1 {
  usage: Usage,
  member: Text,
  times_given: Int = 1,
  is_repeat: Bool = false,
  is_final: Bool = false,  // Its lookup was deleted while it was a repeat.
}

pub IssuedV1 is store.Row

pub fn IssuedV1.upgraded(take self) -> Issued {
  standing = @standing()
  Issued { usage: take @usage, member: take @member, standing }
}

// A repeat's count was always 1.
fn IssuedV1.standing(self) -> Standing {
  if @is_repeat {
    return if @is_final { :deleted_repeat } else { :repeat }
  }

  if @times_given >= 2 { :counted(@times_given) } else { :first }
}

pub data LookupV1 {
  name: Name,
  subject: Subject?,
  style_version: Int,
  started_at: Moment,
  answered: Int = 0,
  chosen: Span? = none,
  is_issued: Bool = false,
  readings_version: Int = 1,
  afresh: List<Int> = [],
  offers: List<Offer> = [],
  record: Text? = none,  // It was set along with `is_issued`, once answers could be taken back.
}

pub LookupV1 is store.Row

pub fn LookupV1.upgraded(take self) -> Lookup {
  receipt = @receipt()
  Lookup {
    name: take @name,
    subject: take @subject,
    style_version: @style_version,
    readings_version: @readings_version,
    started_at: @started_at,
    afresh: take @afresh,
    offers: take @offers,
    answered: @answered,
    chosen: take @chosen,
    receipt,
  }
}

fn LookupV1.receipt(self) -> Receipt? {
  if @record is some(id) { :row(id) } else if @is_issued { :permanent } else { none }
}

// Rows as earlier releases saved them. They're converted as they're read, so no other code meets
// one.
import server/store
import ./likeness { Usage }
import ./record { Standing }

// Until repeats had their own rows, `times_given` counted the lookups that shared one. A row from
// before that count has 1, which no lookup can take back.
pub data IssuedV1 {
  usage: Usage,
  member: Text,
  times_given: Int = 1,
  is_repeat: Bool = false,
  is_final: Bool = false,  // Its lookup was deleted while it was a repeat.
}

pub IssuedV1 is store.Row

// A repeat's count was always 1.
pub fn IssuedV1.standing(self) -> Standing {
  if @is_repeat {
    return if @is_final { :deleted_repeat } else { :repeat }
  }

  if @times_given >= 2 { :counted(@times_given) } else { :first }
}

// The stored data, and the rules that every change to it has to pass.
import unicode
import server/private_rows { Private }
import server/saved_state { Tx }
import server/store
import ./arabic { Name }
import ./questions { Span }
import ./style { Style }
import ./subject { Subject }

// Reporters have role 0.
pub const editor_role = 1

pub type ApprovedSpelling = Text
  where 1 <= it.char_count() <= 200 and it == unicode.trim(it) and not it.has_controls(),
    "must have 1 to 200 characters on one line, with no space at either end"

pub type Note = Text where it.char_count() <= 1_000, "must have at most 1,000 characters"

pub data Approval {
  subject: Subject,
  name: Name,
  spelling: ApprovedSpelling,
  note: Note,
  approved_at: Moment,
}

pub data ApprovalIndexes { name: store.Index<Text> }

pub ApprovalIndexes is store.Indexes<Text, Approval> {
  fn add_keys(edit self, _subject: Text, approval: Approval) { @name.add(approval.name.key()) }
}

// A reporter's request for a spelling. It keeps the version of the style that it began with, so its
// answers never change their meaning.
pub data Lookup {
  name: Name,
  subject: Subject?,
  style_version: Int,
  started_at: Moment,
  answered: Int = 0,
  chosen: Span? = none,  // the spellings that the answers so far leave
}

const max_lookups = 100_000

pub type State {
  // By version, from 1.
  pub styles: store.Table<Int, Style> = store.Table(),
  // By the subject's key.
  pub approved: store.Table<Text, Approval, store.InMemory, ApprovalIndexes> = store.Table(),
  // By reporter and id.
  pub lookups: store.Table<(Text, Text), Private<Lookup>> = store.Table(),
}

pub State is store.Tables

// This is 0 until an editor supplies a style.
pub fn State.style_version(self) -> Int { @styles.size() }

pub const database = saved_state.Database<State>.new()

// The library calls this as the member who was removed.
pub fn State.remove_member(edit self, edit tx: Tx, _member_id: Str) {
  // A new table won't compile until it's listed here.
  State { styles: _, approved: _, lookups: _ } = self
  _ = @lookups.remove_range(:under(tx.user_id))
}

pub State is saved_state.Stored {
  keeps_members = true

  fn rules(before: State, after: State, edit tx: Tx) {
    // A new table won't compile until it's listed here.
    State { styles, approved, lookups } = after
    is_editor = tx.role >= editor_role

    style_is_editors = styles.all_changes(before.styles, (_, _, _) => is_editor)
    tx.guard_rule("only an editor changes the style", style_is_editors)

    versions_are_kept = styles.all_old_rows(before.styles, _ => false)
    tx.guard_rule("a version of the style never changes", versions_are_kept)

    list_is_editors = approved.all_changes(before.approved, (_, _, _) => is_editor)
    tx.guard_rule("only an editor changes the approved list", list_is_editors)

    filed_by_subject = approved.all_changes(before.approved, (key, _, row) => {
      if row is some(approval) { key == approval.subject.key() } else { true }
    })

    tx.guard_rule("an approval is filed under its subject", filed_by_subject)

    only_own = lookups.all_changes(before.lookups, ((owner, _), _, _) => owner == tx.user_id)
    tx.guard_rule("a member changes only their own lookups", only_own)

    true_owner = lookups.all_new_values(before.lookups, row => row.owner, id => id == tx.user_id)
    tx.guard_rule("a lookup belongs to the member who began it", true_owner)

    within_quota = lookups.count_under(tx.user_id) <= max_lookups
    tx.guard_rule(
      "a member's lookups are limited",
      within_quota,
      message: "You have too many lookups.",
    )
  }
}

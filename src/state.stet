// The stored data, and the rules that every change to it has to pass.
import unicode
import server/private_rows { Private }
import server/saved_state { Tx }
import server/store
import ./arabic { Name }
import ./likeness { Identity, Likeness, Usage }
import ./older_rows { LookupV1 }
import ./parts { Offer, Part, PartKey }
import ./record { Issued, IssuedIndexes, Receipt }
import ./spans { Span }
import ./style { Style }
import ./subject { Subject }

// Reporters have role 0.
pub const editor_role = 1

pub type ApprovedSpelling = Text
  where 1 <= it.char_count() <= 200 and it == unicode.trim(it) and not it.has_controls(),
    "must have 1 to 200 characters on one line, with no space at either end"

pub type Note = Text where it.char_count() <= 1_000, "must have at most 1,000 characters"

pub data Approval {
  subject: Subject,
  name: Name,
  spelling: ApprovedSpelling,
  note: Note,
  approved_at: Moment,
  parts: List<Part> = [],
}

pub fn Approval.usage(self) -> Usage {
  Usage { subject: @subject, name: @name, spelling: @spelling, is_approved: true }
}

pub fn Approval.part_keys(self) -> Set<PartKey> { Set.of(@parts.map(part => part.key())) }

pub data ApprovalIndexes {
  name: store.Index<Text>,
  likeness: store.Index<Text>,
  part: store.Index<PartKey>,
}

pub ApprovalIndexes is store.Indexes<Text, Approval> {
  fn add_keys(edit self, _subject: Text, approval: Approval) {
    @name.add(approval.name.key())
    for key in approval.usage().keys() { @likeness.add(key) }
    for key in approval.part_keys() { @part.add(key) }
  }
}

// A spelling's near duplicates, as they were when this member's request brought it into use.
pub data Flag { usage: Usage, matches: List<Match>, member: Text, raised_at: Moment }
pub data Match { usage: Usage, likeness: Likeness }
pub data FlagIndexes { generated: store.Index<Identity> }

pub FlagIndexes is store.Indexes<Text, Flag> {
  fn add_keys(edit self, _id: Text, flag: Flag) {
    if not flag.usage.is_approved { @generated.add(flag.usage.identity()) }
  }
}

// A reporter's request for a spelling. It keeps the version of the style and the offers that it
// began with, so its answers never change their meaning.
pub data Lookup {
  name: Name,
  subject: Subject?,
  style_version: Int,
  readings_version: Int,
  started_at: Moment,
  afresh: List<Int> = [],    // the numbers of the words that no part may spell, from 1
  offers: List<Offer> = [],  // those of its winning parts
  answered: Int = 0,
  chosen: Span? = none,      // the spellings that the answers so far leave
  receipt: Receipt? = none,  // It has one once it has ended in a generated spelling.
}

pub Lookup is store.Row {
  version = 2
  fn upgrade(take old: LookupV1) -> Lookup { old.upgraded() }
}

// The id of its row on record, if it has one that it can take back.
pub fn Lookup.row_id(self) -> Str? {
  if @receipt is some(:row(id)) { id } else { none }
}

// How many lookups a member may keep, and how many spellings they may be the first to be given.
const quota = 100_000

pub type State {
  // By version, from 1.
  pub styles: store.Table<Int, Style> = store.Table(),
  // By the subject's key.
  pub approved: store.Table<Text, Approval, store.InMemory, ApprovalIndexes> = store.Table(),
  // By reporter and id.
  pub lookups: store.Table<(Text, Text), Private<Lookup>> = store.Table(),
  pub issued: store.Table<Text, Issued, store.InMemory, IssuedIndexes> = store.Table(),
  pub flags: store.Table<Text, Flag, store.InMemory, FlagIndexes> = store.Table(),
}

pub State is store.Tables

// This is 0 until an editor supplies a style.
pub fn State.style_version(self) -> Int { @styles.size() }

// A generated spelling is out of use while its subject is approved.
pub fn State.supersedes(self, generated: Usage) -> Bool {
  generated.subject is some(about) and @approved.has(about.key())
}

pub fn State.is_on_record(self, usage: Usage) -> Bool {
  @issued.count_by(it => it.identity, usage.identity()) > 0
}

pub const database = saved_state.Database<State>.new()

// The library calls this as the member who was removed. Their rows stay on record without
// `record.mark_deleted`, since their quota of lookups has already limited how many repeats they
// leave.
pub fn State.remove_member(edit self, edit tx: Tx, _member_id: Str) {
  // A new table won't compile until it's listed here.
  State { styles: _, approved: _, lookups: _, issued: _, flags: _ } = self
  _ = @lookups.remove_range(:under(tx.user_id))
}

pub State is saved_state.Stored {
  keeps_members = true

  fn rules(before: State, after: State, edit tx: Tx) {
    // A new table won't compile until it's listed here.
    State { styles, approved, lookups, issued, flags } = after
    is_editor = tx.role >= editor_role

    style_is_editors = styles.all_changes(before.styles, (_, _, _) => is_editor)
    kept_style_is_editors = tx.keeps_rule("only an editor changes the style", style_is_editors)
    proved require kept_style_is_editors

    versions_are_kept = styles.all_old_rows(before.styles, _ => false)
    kept_versions_are_kept =
      tx.keeps_rule("a version of the style never changes", versions_are_kept)
    proved require kept_versions_are_kept

    list_is_editors = approved.all_changes(before.approved, (_, _, _) => is_editor)
    kept_list_is_editors =
      tx.keeps_rule("only an editor changes the approved list", list_is_editors)
    proved require kept_list_is_editors

    filed_by_subject = approved.all_changes(before.approved, (key, _, row) => {
      if row is some(approval) { key == approval.subject.key() } else { true }
    })

    kept_filed_by_subject =
      tx.keeps_rule("an approval is filed under its subject", filed_by_subject)
    proved require kept_filed_by_subject

    only_own = lookups.all_changes(before.lookups, ((owner, _), _, _) => owner == tx.user_id)
    kept_only_own = tx.keeps_rule("a member changes only their own lookups", only_own)
    proved require kept_only_own

    true_owner = lookups.all_new_values(before.lookups, row => row.owner, id => id == tx.user_id)
    kept_true_owner = tx.keeps_rule("a lookup belongs to the member who began it", true_owner)
    proved require kept_true_owner

    issued_are_kept = issued.all_changes(before.issued, (id, old_row, new_row) => {
      record.may_change(id, old_row else return true, new_row, before, after, tx)
    })

    kept_issued_are_kept =
      tx.keeps_rule("a spelling stays on record until each lookup takes it back", issued_are_kept)
    proved require kept_issued_are_kept

    // A generated spelling's own flags leave the record with it.
    flags_are_editors = flags.all_changes(before.flags, (_, old_row, new_row) => {
      usage = old_row?.usage else return true
      is_editor or new_row is none and not usage.is_approved and not after.is_on_record(usage)
    })

    kept_flags_are_editors = tx.keeps_rule("only an editor dismisses a flag", flags_are_editors)
    proved require kept_flags_are_editors

    within_quota = lookups.count_under(tx.user_id) <= quota
      and issued.count_by(it => it.member, tx.user_id) <= quota
    tx.guard_rule(
      "a member's lookups are limited",
      within_quota,
      message: "You have too many lookups.",
    )
  }
}

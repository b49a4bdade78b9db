// The stored data, and the rules that every change to it has to pass.
import server/saved_state { Tx }
import server/store
import ./arabic { Name }
import ./subject { Subject }

// Reporters have role 0.
pub const editor_role = 1

pub data Approval { subject: Subject, name: Name, spelling: Text, approved_at: Moment }

pub type State {
  pub approved: store.Table<Text, Approval> = store.Table(),  // by the subject's key
}

pub State is store.Tables

pub const database = saved_state.Database<State>.new()

pub State is saved_state.Stored {
  keeps_members = true

  fn rules(before: State, after: State, edit tx: Tx) {
    // A new table won't compile until it's listed here.
    State { approved } = after
    is_editor = tx.role >= editor_role

    list_is_editors = approved.all_changes(before.approved, (_, _, _) => is_editor)
    tx.guard_rule("only an editor changes the approved list", list_is_editors)

    filed_by_subject = approved.all_changes(before.approved, (key, _, row) => {
      if row is some(approval) { key == approval.subject.key() } else { true }
    })

    tx.guard_rule("an approval is filed under its subject", filed_by_subject)
  }
}

// What the server saves, and the rules that it follows. Rows are held in memory, and each change is
// synced to a log on disk before the reply is sent.
import time { YearMonth }
import server/members
import server/private_rows { Private }
import server/saved_state
import server/store
import ../share/household { Details }
import ./roles { Role }

// A form shows the message that follows each `where`.
pub type UserName = Text
  where not it.is_blank() and it.char_count() <= 100, "Enter a name of up to 100 characters."

// Every period ends with `last_month`, which is the last that had ended when they applied.
pub data Household { details: Details, applied_at: Moment, last_month: YearMonth }

// A household's id is its applicant's user id, and that's the owner of each of its private rows.
pub type State {
  pub names: store.Table<Text, UserName> = store.Table(),  // by user id
  pub households: store.Table<Text, Private<Household>> = store.Table(),
}

pub State is store.Tables

pub const database = saved_state.Database<State>.new()

// Users sign in with an email address that they've shown is theirs. Their session is in a cookie.
pub const store_options: saved_state.Options = saved_state.Options {
  members: members.Options {
    token_transport: :cookie,
    names: :confirmed_emails,
    // So that an admin who leaves can be removed by another. Any admin can then demote or disable
    // the rest, so say that in your README.
    top_role: Role.admin.rank(),
  },
}

pub State is saved_state.Stored {
  keeps_members = true
  keeps_jobs = true
  staff_role = Role.caseworker.rank()  // The lowest rank for an export that takes `Staff`.

  // This runs after every change, whichever mutation, job or sign-up made it. If a rule is broken,
  // nothing is saved. To add a rule, copy one of these, and test it in state.tests.
  fn rules(before: State, after: State, edit tx: saved_state.Tx) {
    // A new table won't compile until it's listed here. Give it a rule, or write `name: _`.
    State { names, households } = after

    only_own_name = names.all_changes(before.names, (member_id, _, _) => member_id == tx.user_id)
    tx.guard_rule(
      "only staff can set someone else's name",
      only_own_name or tx.role >= Role.caseworker.rank(),
    )

    is_filed = households.all_changes(before.households, (id, _, row) => row?.owner == id)
    tx.guard_rule("a household belongs to its applicant, and isn't removed", is_filed)
  }
}

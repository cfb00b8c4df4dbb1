// The rules that every change has to follow, whichever mutation, job or sign-up makes it. If one is
// broken, nothing is saved. state.tests breaks each on purpose.
part of state

pub State is saved_state.Stored {
  keeps_members = true
  keeps_jobs = true
  staff_role = Role.caseworker.rank()  // The lowest rank for an export that takes `Staff`.

  fn rules(before: State, after: State, edit tx: saved_state.Tx) {
    // A new table won't compile until it's listed here.
    State { names, bands: _, households } = after

    only_own_name = names.all_changes(before.names, (member_id, _, _) => member_id == tx.user_id)
    tx.guard_rule(
      "only staff can set someone else's name",
      only_own_name or tx.role >= Role.caseworker.rank(),
    )

    is_filed = households.all_changes(before.households, (id, _, row) => row?.owner == id)
    tx.guard_rule("a household belongs to its applicant, and isn't removed", is_filed)

    guard_bands(before, after, edit tx)
  }
}

fn guard_bands(before: State, after: State, edit tx: saved_state.Tx) {
  is_same = after.bands == before.bands
  kept_admin =
    tx.keeps_rule("only an admin sets the bands", is_same or tx.role >= Role.admin.rank())
  proved require kept_admin

  tx.guard_rule("a lower band gives more help", is_same or help_falls(after.bands))
}

// These tests break each rule in `State.rules` on purpose. The mutations never do, so nothing else
// would notice if a rule were weakened or removed. The same works for a rule that you add.
import ../share/bands { example_bands }

// Returns whether the rules let `user_id` make this edit.
fn is_allowed(user_id: Str, role: Int = 0, make_edit: fn(edit State)) -> Bool {
  before = State {}
  var after = copy before, tx = saved_state.fake_tx(user_id, Moment.epoch(), role)
  make_edit(edit after)
  saved_state.run_rules(before, after, edit tx)
  tx.broken_rule is none  // It's an Error, whose text() is the rule's message, or else its name.
}

test "only staff can set someone else's name" {
  expect is_allowed("ann", current => current.names.put("ann", "Ann"))
  expect not is_allowed("bo", current => current.names.put("ann", "Ann"))
  expect is_allowed("bo", Role.caseworker.rank(), current => current.names.put("ann", "Ann"))
}

test "a household belongs to its applicant" {
  household = Household {
    details: Details { address: "4 Elm Street", size: 2 },
    applied_at: Moment.epoch(),
    last_month: YearMonth { year: 1969, month: 12 },
  }

  expect is_allowed("ann", current => current.households.put("ann", Private("ann", household)))
  expect not is_allowed("ann", current => current.households.put("ann", Private("bo", household)))
}

test "only an admin sets the bands, and a lower one gives more help" {
  admin = Role.admin.rank()
  expect is_allowed("ada", admin, current => current.bands = example_bands)
  expect not is_allowed("cara", Role.caseworker.rank(), current => current.bands = example_bands)
  expect not is_allowed("ada", admin, current => current.bands = example_bands.reversed())
}

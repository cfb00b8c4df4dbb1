// These tests break each rule in rules.stet on purpose. The mutations never do, so nothing else
// would notice if a rule were weakened or removed.
import time
import ../share/bands { example_bands }
import ../share/money { Amount }

const last = YearMonth { year: 1969, month: 12 }
const earlier = YearMonth { year: 1969, month: 11 }

table role_of(user_id: Str) -> Role {
  "ada"  => :admin
  "cara" => :caseworker
  else   => :applicant
}

fn put_event(edit db: State, id: Str, number: Int, date: YearMonth = last) {
  event = Event { at: Moment.epoch(), user_id: id, what: :accepted(date) }
  db.events.put((id, number), Private(id, event))
}

fn put_household(edit db: State, id: Str, size: Int = 2, last_month: YearMonth = last) {
  details = Details { address: "4 Elm Street", size }
  db.households.put(id, Private(id, Household { details, applied_at: Moment.epoch(), last_month }))
  put_event(edit db, id, db.events.count_under(id) + 1)
}

fn put_entry(edit db: State, id: Str, date: YearMonth, status: Status, amount: Amount = 100) {
  entry = Entry { report: Report { amount }, status, handed_in_at: Moment.epoch(), revision: 1 }
  db.entries.put((id, date), Private(id, entry))
  put_event(edit db, id, db.events.count_under(id) + 1)
}

// Returns whether the rules let `user_id` make this edit, on January 1, 1970. Ann and Cara each
// have a household, whose last month is accepted and whose earlier one is waiting.
fn is_allowed(user_id: Str, make_edit: fn(edit State)) -> Bool {
  var before = State {}
  for id in ["ann", "cara"] {
    put_household(edit before, id)
    put_entry(edit before, id, last, :accepted)
    put_entry(edit before, id, earlier, :waiting)
  }

  var after = copy before
  var tx = saved_state.fake_tx(user_id, Moment.epoch(), role_of(user_id).rank())
  make_edit(edit after)
  saved_state.run_rules(before, after, edit tx)
  tx.broken_rule is none
}

test "only staff can set someone else's name" {
  expect is_allowed(each("ann", "cara"), db => db.names.put("ann", "Ann"))
  expect not is_allowed("bo", db => db.names.put("ann", "Ann"))
}

test "only an admin sets the bands, and a lower one has lower limits and gives more help" {
  expect is_allowed("ada", db => db.bands = example_bands)
  expect not is_allowed(each("ann", "cara"), db => db.bands = example_bands)
  expect not is_allowed("ada", db => db.bands = example_bands.reversed())
  expect not is_allowed("ada", db => {
    db.bands = example_bands
    db.bands[1].limits = example_bands[0].limits
  })
}

test "a household's rows belong to its applicant, and aren't removed" {
  expect is_allowed("bo", db => put_household(edit db, "bo"))
  expect not is_allowed("bo", db => db.households.put("bo", db.households.get("ann") else never))
  expect not is_allowed(
    "ann",
    db => db.entries.put(("ann", earlier), db.entries.get(("cara", earlier)) else never),
  )
  expect not is_allowed(each("ann", "ada"), db => db.households.remove("ann"))
  expect not is_allowed(each("ann", "ada"), db => db.entries.remove(("ann", earlier)))
}

test "only a caseworker decides on a month, and never their own" {
  decided = each(Status.accepted, Status.returned("Why"))
  expect is_allowed("cara", db => put_entry(edit db, "ann", earlier, decided))
  expect not is_allowed(each("ann", "bo"), db => put_entry(edit db, "ann", earlier, decided))
  expect not is_allowed("cara", db => put_entry(edit db, "cara", earlier, decided))
}

test "only its applicant sets a month's amount" {
  expect is_allowed("ann", db => put_entry(edit db, "ann", earlier, :waiting, amount: 5))
  expect not is_allowed("bo", db => put_entry(edit db, "ann", earlier, :waiting, amount: 5))
  expect not is_allowed("cara", db => put_entry(edit db, "ann", earlier, :accepted, amount: 5))
}

test "an accepted month stays as it is until it's returned" {
  expect is_allowed("cara", db => put_entry(edit db, "ann", last, :returned("Why")))
  expect not is_allowed(each("ann", "cara"), db => put_entry(edit db, "ann", last, :waiting))
}

test "only an application's twelve months change" {
  outside = each(YearMonth { year: 1970, month: 1 }, YearMonth { year: 1968, month: 12 })
  expect not is_allowed("ann", db => put_entry(edit db, "ann", outside, :waiting))
  expect not is_allowed("bo", db => put_entry(edit db, "bo", last, :waiting))
}

test "only its applicant applies for a household, though staff may correct it" {
  expect is_allowed("cara", db => put_household(edit db, "ann", size: 5))
  expect not is_allowed("bo", db => put_household(edit db, "ann", size: 5))
  expect not is_allowed("cara", db => put_household(edit db, "bo"))
  expect not is_allowed("cara", db => put_household(edit db, "ann", last_month: earlier))
}

test "nobody resizes their own household once it has a result" {
  owner = each("ann", "cara")
  expect not is_allowed(owner, db => put_household(edit db, owner, size: 5))
}

test "an application's months have ended" {
  this_month = YearMonth { year: 1970, month: 1 }
  expect not is_allowed("ann", db => put_household(edit db, "ann", last_month: this_month))
}

test "only its applicant changes a month's documents, until it's accepted" {
  folder = Private("ann", Folder {})
  expect is_allowed("ann", db => db.folders.put(("ann", earlier), folder))
  expect not is_allowed(each("bo", "cara"), db => db.folders.put(("ann", earlier), folder))
  expect not is_allowed("ann", db => db.folders.put(("ann", last), folder))
}

test "the history has each change, and is never rewritten" {
  expect not is_allowed("ada", db => put_event(edit db, "ann", 1, date: earlier))
  is_month = each(true, false)
  expect not is_allowed("cara", db => {
    if is_month {
      put_entry(edit db, "ann", earlier, :accepted)
    } else {
      put_household(edit db, "ann", size: 5)
    }

    db.events.remove(("ann", db.events.count_under("ann")))
  })
}

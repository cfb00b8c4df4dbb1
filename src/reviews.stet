// A caseworker accepts or returns the months that were handed in.
import calls { Seen }
import time { YearMonth }
import server/backend { Tx, User }
import server/private_rows { Private }
import ../share/happening { Happening }
import ../share/month { Month, Reason }
import ./access
import ./history
import ./months
import ./review_mail
import ./state { Entry, State, Status, inside }

// What a caseworker had in front of them as they decided. The size is here because it moves the
// band just as the income does.
pub data Review { household_id: Text, size: Int, months: List<Month> }

export mutation accept(user: User, edit db: State, edit tx: Tx, seen: Seen<Review>) {
  decide(user, edit db, edit tx, seen, :accepted)
}

// This also reopens a month that was accepted by mistake.
export mutation send_back(
  user: User,
  edit db: State,
  edit tx: Tx,
  seen: Seen<Review>,
  reason: Reason,
) {
  decide(user, edit db, edit tx, seen, :returned(reason))
}

fn decide(user: User, edit db: State, edit tx: Tx, seen: Seen<Review>, status: Status) {
  id = seen.value.household_id
  access.check_may_review(tx, id)
  seen.check_unchanged(as_it_stands(db, user, seen.value))

  dates = seen.value.months.map(month => month.date)
  if dates.is_empty() or Set.of(dates).size < dates.size {
    fail calls.invalid("Choose at least one month, and each only once.")
  }

  set_status(user, edit db, id, dates, status)
  for date in dates {
    what: Happening = if status is :returned(reason) {
      :returned(date, reason)
    } else {
      :accepted(date)
    }

    history.record(edit db, tx, id, what)
  }

  review_mail.notify(edit tx, id)
}

fn set_status(user: User, edit db: State, id: Str, dates: [YearMonth], status: Status) {
  before = copy db
  for date in dates {
    invariant every key: (Text, YearMonth) {
      identical(db.entries.row(key), before.entries.row(key))
        or (key.0 == id and is_decided(before, db, key, status))
    }

    entry = access.entry_to_review(before, user, id, date)
    if entry.status == status { fail calls.invalid("That month has been accepted already.") }
    decided = Entry { ..entry, status, revision: entry.revision + 1 }
    db.entries.put((id, date), Private(id, decided))
  }
}

// Whether one of an application's months has been given a new status, and kept its report.
spec fn is_decided(before: State, after: State, key: (Text, YearMonth), status: Status) -> Bool {
  inside(before.households.row(key.0)) is some(household)
    and household.covers(key.1)
    and after.entries.row(key)?.owner == key.0
    and inside(before.entries.row(key)) is some(was)
    and inside(after.entries.row(key)) is some(now)
    and now.report == was.report
    and now.status == status
    and now.revision > was.revision
    and was.status != status
    and was.status is not :returned(_)
}

fn as_it_stands(db: State, user: User, review: Review) -> Review {
  id = review.household_id
  Review {
    household_id: id,
    size: access.household(db, user, id).details.size,
    months: review.months.map(month => months.shown(db, user, id, month.date)),
  }
}

// A caseworker accepts or returns the months that were handed in.
part review_proofs

import calls { Seen }
import time { YearMonth }
import server/backend { Tx, User }
import server/private_rows { Private }
import ../share/happening { Happening }
import ../share/month { Month, Reason }
import ./access
import ./history
import ./months
import ./review_mail
import ./roles { Role }
import ./state { Entry, Evidence, State, Status, inside }

// What a caseworker had in front of them as they decided. The size is here because it moves the
// band just as the income does.
pub data Review { household_id: Text, size: Int, months: List<Month> }

export mutation accept(user: User, edit db: State, edit tx: Tx, seen: Seen<Review>) {
  decide(user, edit db, edit tx, seen, :accepted)
}

// All the months that were waiting. If this were a Review too, the page would take it for one more
// row of the list, and stop a caseworker because of their own decisions on the other rows.
pub data AllWaiting { review: Review }

export mutation accept_all(user: User, edit db: State, edit tx: Tx, seen: Seen<AllWaiting>) {
  decide(user, edit db, edit tx, Seen.of(seen.value.review), :accepted)
}

// This also reopens a month that was accepted by mistake.
export mutation send_back(
  user: User,
  edit db: State,
  edit tx: Tx,
  seen: Seen<Review>,
  reason: Reason,
) {
  decide(user, edit db, edit tx, seen, :returned(reason))
}

fn decide(user: User, edit db: State, edit tx: Tx, seen: Seen<Review>, status: Status) {
  proved require status is not :waiting
  spec review = seen.value
  spec chosen = review.months.map(month => month.date)
  claim if succeeds { is_current(review, old db) }
  claim if succeeds and user.role == tx.role {
    every month in review.months {
      months.lists_documents(month, old db, user, review.household_id)
    }
  }

  claim if succeeds { are_decided(old db, db, review.household_id, chosen, status) }

  // The proofs of the rules know only what's claimed here.
  claim if succeeds {
    tx.role >= Role.caseworker.rank()
      and tx.user_id != review.household_id
      and history.has_added(
        old db,
        db,
        tx,
        review.household_id,
        lines_for(old db, review.household_id, chosen, status),
      )
      and is_told(old db, db, review.household_id, chosen, status)
  }

  claim identical(db, State { ..old db, entries: db.entries, events: db.events })

  id = seen.value.household_id
  access.check_may_decide(tx, id, :month)
  seen.check_unchanged(as_it_stands(db, user, seen.value))

  dates = seen.value.months.map(month => month.date)
  if dates.is_empty() or Set.of(dates).size < dates.size {
    fail calls.invalid("Choose at least one month, and each only once.")
  }

  spec before = db
  lines = dates.map(date => (line_for(date, status), evidence_of(db, user, id, date)))
  set_status(user, edit db, id, dates, status)
  history.record_each(edit db, tx, id, lines)
  proof the_history_tells_it(before, db, tx, id, dates, status, lines)
  review_mail.notify(edit tx, id)
}

// Whether the size and the months are still as the caseworker saw them.
spec fn is_current(review: Review, db: State) -> Bool {
  id = review.household_id
  inside(db.households.row(id))?.details.size == review.size and every month in review.months {
    months.tells(month, inside(db.entries.row((id, month.date))))
  }
}

fn line_for(date: YearMonth, status: Status) -> Happening {
  if status is :returned(reason) { :returned(date, reason) } else { :accepted(date) }
}

fn evidence_of(db: State, user: User, id: Str, date: YearMonth) -> Evidence {
  claim if succeeds { result == state.month_as_saved(db, id, date) }

  Evidence {
    report: access.entry(db, user, id, date)?.report,
    documents: access.whole_folder(db, user, id, date).documents,
  }
}

fn set_status(user: User, edit db: State, id: Str, dates: [YearMonth], status: Status) {
  claim if succeeds { are_decided(old db, db, id, dates, status) }
  claim identical(db, State { ..old db, entries: db.entries })

  before = copy db
  for done, date in dates {
    invariant are_decided(before, db, id, dates[..done], status)

    entry = entry_to_review(before, user, id, date)
    if entry.status == status { fail calls.invalid("That month has been accepted already.") }
    decided = Entry { ..entry, status, revision: entry.revision + 1 }
    db.entries.put((id, date), Private(id, decided))
  }
}

// Returns a month that's waiting or accepted.
fn entry_to_review(db: State, user: User, id: Str, date: YearMonth) -> Entry {
  months.check_covers(access.household(db, user, id), date)
  saved =
    access.entry(db, user, id, date) else fail calls.invalid("That month hasn't been handed in.")
  if saved.status is :returned(_) {
    fail calls.invalid("That month has been returned, and has to be handed in again.")
  }

  saved
}

fn as_it_stands(db: State, user: User, review: Review) -> Review {
  id = review.household_id
  Review {
    household_id: id,
    size: access.household(db, user, id).details.size,
    months: review.months.map(month => months.shown(db, user, id, month.date)),
  }
}

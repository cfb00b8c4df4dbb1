// Handing in a month's income.
import calls { Edit }
import time { YearMonth }
import server/backend { Tx, User }
import server/private_rows { Private }
import ../share/month { Attachment, Month, Report }
import ./access
import ./history
import ./roles { Role }
import ./state { Entry, Household, State, inside }

// Whether these are the twelve months that end with the household's last, latest first, each as
// it's saved under that household's id.
pub spec fn are_months_of(months: [Month], db: State, id: Str, household: Household) -> Bool {
  months.size == 12 and every back, month in months {
    month.date.months_until(household.last_month) == back
      and tells(month, inside(db.entries.row((id, month.date))))
  }
}

// Whether a month says just what its entry does. With no entry it's blank, and not zero.
pub spec fn tells(month: Month, saved: Entry?) -> Bool {
  entry = saved else return month == Month { date: month.date, attachments: month.attachments }
  amount = entry.report.amount
  month.note == entry.report.note
    and month.handed_in_at == entry.handed_in_at
    and month.revision == entry.revision
    and match entry.status {
      :waiting => month.standing == :waiting(amount) and month.reason == ""
      :accepted => month.standing == :accepted(amount) and month.reason == ""
      :returned(reason) => month.standing == :returned(amount) and month.reason == reason
    }
}

// Whether its applicant, or staff, are shown just the documents that are saved for this month.
pub spec fn lists_documents(month: Month, db: State, user: User, id: Str) -> Bool {
  stored = db.folders.row((id, month.date))
  folder = inside(stored) else return month.attachments.is_empty()
  if stored?.owner == user.id or user.role >= Role.caseworker.rank() {
    month.attachments.size == folder.documents.size and every i, document in folder.documents {
      month.attachments[i] == Attachment { id: document.id, name: document.file.name }
    }
  }
}

// The application's twelve months, with the latest first.
pub fn all_shown(db: State, user: User, id: Str, household: Household) -> List<Month> {
  claim if succeeds { are_months_of(result, db, id, household) }
  claim if succeeds {
    every month in result { lists_documents(month, db, user, id) }
  }

  List.filled_by(12, back => shown(db, user, id, household.month_before(back)))
}

pub fn shown(db: State, user: User, id: Str, date: YearMonth) -> Month {
  claim if succeeds {
    result.date == date and tells(result, inside(db.entries.row((id, date))))
  }

  claim if succeeds { lists_documents(result, db, user, id) }

  documents = access.folder(db, user, id, date).documents
  Month {
    ..describe(date, access.entry(db, user, id, date)),
    attachments: documents.map(document => document.attachment()),
  }
}

fn describe(date: YearMonth, saved: Entry?) -> Month {
  claim result.date == date and tells(result, saved)
  claim result.amount() == saved?.report.amount

  entry = saved else return Month { date }
  Month {
    date,
    standing: match entry.status {
      :waiting => :waiting(entry.report.amount)
      :accepted => :accepted(entry.report.amount)
      :returned(_) => :returned(entry.report.amount)
    },
    note: entry.report.note,
    reason: if entry.status is :returned(reason) { reason } else { "" },
    handed_in_at: entry.handed_in_at,
    revision: entry.revision,
  }
}

// Hands in a month of the caller's own household, or corrects one. A blank month's report is none.
export mutation hand_in(
  user: User,
  edit db: State,
  edit tx: Tx,
  date: YearMonth,
  change: Edit<Report?>,
) -> Report? {
  spec key = (Text((old tx).user_id), date)
  spec was = inside((old db).entries.row(key))
  claim if succeeds {
    result is some(report)
      and change.over(was?.report) == report
      and inside(db.entries.row(key)) is some(entry)
      and entry.report == report
      and entry.status is :waiting
  }

  claim db.entries.differs_only_at(old db.entries, key)
  claim if succeeds and was is some(earlier) {
    identical(db.entries, old db.entries)
      or (inside(db.entries.row(key)) is some(entry) and entry.revision > earlier.revision)
  }

  // An applicant can always hand in one of their twelve months that isn't accepted, unless the
  // day's changes are used up.
  claim if user.id == tx.user_id
      and access.owns_rows(old db, user.id)
      and inside(old db.households.row(user.id)) is some(household)
      and household.covers(date)
      and was?.status != :accepted
      and not state.is_one_too_many(
        old db,
        user.id,
        (old db).events.count_under(user.id) + 1,
        tx.now,
      )
      and change.over(was?.report) returns some(_) {
    succeeds
  }

  saved = entry_to_hand_in(db, user, tx, date)
  report = change.over(saved?.report)
    else fail calls.invalid("Enter this month's income. If there was none, enter 0.")

  // Saving the form as it was mustn't cost the month its place in the queue.
  if saved is some(entry) and entry.status is :waiting and entry.report == report { return report }

  history.check_daily_limit(db, user, tx, tx.user_id)
  revision = (saved?.revision else 0) + 1
  handed_in = Entry { report, status: :waiting, handed_in_at: tx.now, revision }
  db.entries.put((tx.user_id, date), Private(tx.user_id, handed_in))
  history.record(edit db, tx, tx.user_id, :handed_in(date, report.amount))
  report
}

// Returns one of the caller's own months, if they may still change it.
pub fn entry_to_hand_in(db: State, user: User, tx: Tx, date: YearMonth) -> Entry? {
  check_covers(access.household(db, user, tx.user_id), date)
  saved = try access.entry(db, user, tx.user_id, date)
  if saved.status is :accepted {
    fail calls.invalid("That month has been accepted. To change it, ask the office to return it.")
  }

  saved
}

pub fn check_covers(applied: Household, date: YearMonth) {
  if not applied.covers(date) {
    fail calls.invalid("That month isn't one of this application's twelve.")
  }
}

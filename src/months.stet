// Handing in a month's income.
import calls { Edit }
import time { YearMonth }
import server/backend { Tx, User }
import server/private_rows { Private }
import ../share/month { Attachment, Month, Report }
import ./access
import ./history
import ./state { Entry, Household, State }

// The application's twelve months, with the latest first.
pub fn all_shown(db: State, user: User, id: Str, household: Household) -> List<Month> {
  List.filled_by(12, back => shown(db, user, id, household.month_before(back)))
}

pub fn shown(db: State, user: User, id: Str, date: YearMonth) -> Month {
  documents = access.folder(db, user, id, date).documents
  Month {
    ..describe(date, access.entry(db, user, id, date)),
    attachments: documents.map(document => Attachment {
      id: document.id,
      name: document.file.name,
    }),
  }
}

fn describe(date: YearMonth, saved: Entry?) -> Month {
  claim (result.standing is :blank) == (saved is none)
  claim (result.standing is :accepted(_)) == (saved?.status == :accepted)
  claim result.amount() == saved?.report.amount

  entry = saved else return Month { date }
  Month {
    date,
    standing: match entry.status {
      :waiting => :waiting(entry.report.amount)
      :accepted => :accepted(entry.report.amount)
      :returned(_) => :returned(entry.report.amount)
    },
    note: entry.report.note,
    reason: if entry.status is :returned(reason) { reason } else { "" },
    handed_in_at: entry.handed_in_at,
    revision: entry.revision,
  }
}

// Hands in a month of the caller's own household, or corrects one. A blank month's report is none.
export mutation hand_in(
  user: User,
  edit db: State,
  edit tx: Tx,
  date: YearMonth,
  change: Edit<Report?>,
) -> Report? {
  saved = access.entry_to_hand_in(db, user, tx, date)
  report = change.over(saved?.report)
    else fail calls.invalid("Enter this month's income. If there was none, enter 0.")

  // Saving the form as it was mustn't cost the month its place in the queue.
  if saved is some(entry) and entry.status is :waiting and entry.report == report { return report }

  revision = (saved?.revision else 0) + 1
  handed_in = Entry { report, status: :waiting, handed_in_at: tx.now, revision }
  db.entries.put((tx.user_id, date), Private(tx.user_id, handed_in))
  history.record(edit db, tx, tx.user_id, :handed_in(date, report.amount))
  report
}

// The record of what has happened to a household, which its applicant can read too.
import calls
import server/backend { Tx, User }
import server/private_rows { Private }
import ../share/happening { Happening }
import ../share/month { Attachment, Report }
import ./access
import ./account
import ./state { Event, Evidence, State, inside, max_lines_a_day }

// A decision's `report` and `attachments` are the month's, as they were then. A removal's one
// attachment is the document that was removed.
pub data Line {
  key number: Int,
  at: Moment,
  who: Text,
  what: Happening,
  report: Report?,
  attachments: List<Attachment>,
}

// Gives the newest first.
export query latest(user: User, db: State, id: Text, count: Size) -> List<Line> {
  claim if succeeds {
    every line in result {
      inside(db.events.row((id, line.number))) is some(event)
        and line.what == event.what
        and line.at == event.at
        and line.who == account.name_of(db, event.user_id)
        and line.report == event.evidence.report
        and line.attachments
          == event.evidence.documents.map(it => Attachment { id: it.id, name: it.file.name })
    }
  }

  access.events(db, user, id, count).map(((number, event)) => Line {
    number,
    at: event.at,
    who: account.name_of(db, event.user_id),
    what: event.what,
    report: event.evidence.report,
    attachments: event.evidence.documents.map(document => document.attachment()),
  })
}

// Each change is kept forever in the history, so an applicant may only make so many in a day.
pub fn check_daily_limit(db: State, user: User, tx: Tx, id: Str) {
  if not access.has_daily_limit(tx, id) { return }
  number = db.events.count_under(id) + 1 - max_lines_a_day
  if number < 1 { return }
  earlier = access.event(db, user, id, number) else return
  if tx.now - earlier.at < 24h {
    fail calls.invalid("Your household has had too many changes in one day. Try again tomorrow.")
  }
}

pub fn record(edit db: State, tx: Tx, id: Str, what: Happening, evidence: Evidence = Evidence {}) {
  claim has_added(old db, db, tx, id, [(what, evidence)])
    and state.is_among_new_lines(old db, db, id, what)
  claim identical(db, State { ..old db, events: db.events })
  claim every other: Text {
    other == id or db.events.count_in(:under(other)) == (old db).events.count_in(:under(other))
  }

  number = db.events.count_under(id) + 1
  db.events.insert((id, number), Private(id, Event {
    at: tx.now,
    user_id: tx.user_id,
    what,
    evidence,
  }))

  prove inside(db.events.row((id, number)))?.what == what
}

pub fn record_each(edit db: State, tx: Tx, id: Str, lines: [(Happening, Evidence)]) {
  claim has_added(old db, db, tx, id, lines)

  spec before = db
  for done, (what, evidence) in lines {
    invariant has_added(before, db, tx, id, lines[..done])

    record(edit db, tx, id, what, evidence: evidence)
  }
}

// Whether the history has gained just these lines, at the end of this household's.
pub spec fn has_added(
  before: State,
  after: State,
  tx: Tx,
  id: Str,
  lines: [(Happening, Evidence)],
) -> Bool {
  count = before.events.count_in(:under(id))
  after.events.count_in(:under(id)) == count + lines.size
    and (lines.is_empty() or count + lines.size <= Int.max_value())
    and every key: (Text, Int) {
      if key.0 == id and count < key.1 <= count + lines.size {
        before.events.row(key) is none
          and after.events.row(key)?.owner == id
          and inside(after.events.row(key)) is some(event)
          and event.at == tx.now
          and event.user_id == tx.user_id
          and (event.what, event.evidence) == lines[key.1 - count - 1]
      } else {
        identical(after.events.row(key), before.events.row(key))
      }
    }
}

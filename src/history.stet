// The record of what has happened to a household, which its applicant can read too.
import server/backend { Tx, User }
import server/private_rows { Private }
import ../share/happening { Happening }
import ./access
import ./account
import ./state { Event, State }

pub data Line { key number: Int, at: Moment, who: Text, what: Happening }

// Gives the newest first.
export query latest(user: User, db: State, id: Text, count: Size) -> List<Line> {
  access.events(db, user, id, count).map(((number, event)) => Line {
    number,
    at: event.at,
    who: account.name_of(db, event.user_id),
    what: event.what,
  })
}

pub fn record(edit db: State, tx: Tx, id: Str, what: Happening) {
  number = db.events.count_under(id) + 1
  db.events.insert((id, number), Private(id, Event { at: tx.now, user_id: tx.user_id, what }))
}

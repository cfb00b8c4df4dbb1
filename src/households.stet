// Applying for help, and what's shown of one household.
import calls
import time { YearMonth }
import server/backend { Now, ServerZone, Tx, User }
import server/private_rows { Private }
import ../share/household { Details }
import ../share/month { Month }
import ./access
import ./account
import ./months
import ./state { Household, State }

pub data Application {
  id: Text,
  name: Text,
  details: Details,
  applied_at: Moment,
  months: List<Month>,
}

// Gives none until the user has applied.
export query mine(user: User, db: State) -> Application? {
  household = try access.find_household(db, user, user.id)
  Application {
    id: user.id,
    name: account.name_of(db, user.id),
    details: household.details,
    applied_at: household.applied_at,
    months: months.all_shown(db, user, user.id, household),
  }
}

export mutation apply(edit db: State, edit tx: Tx, zone: ServerZone, details: Details) {
  if db.households.has(tx.user_id) { fail calls.invalid("You've already applied.") }
  household = Household { details, applied_at: tx.now, last_month: last_full_month(tx.now, zone) }
  db.households.insert(tx.user_id, Private(tx.user_id, household))
}

// The latest month that has ended where the office is.
fn last_full_month(now: Moment, zone: ServerZone) -> YearMonth {
  zone.to_local(now).date.year_month().plus_months(-1) else panic("the clock is in the year 0")
}

// Applying for help.
import calls
import time { YearMonth }
import server/backend { Now, ServerZone, Tx, User }
import server/private_rows { Private }
import ../share/household { Details }
import ./state { Household, State }

export mutation apply(edit db: State, edit tx: Tx, zone: ServerZone, details: Details) {
  if db.households.has(tx.user_id) { fail calls.invalid("You've already applied.") }
  household = Household { details, applied_at: tx.now, last_month: last_full_month(tx.now, zone) }
  db.households.insert(tx.user_id, Private(tx.user_id, household))
}

// The latest month that has ended where the office is.
fn last_full_month(now: Moment, zone: ServerZone) -> YearMonth {
  zone.to_local(now).date.year_month().plus_months(-1) else panic("the clock is in the year 0")
}

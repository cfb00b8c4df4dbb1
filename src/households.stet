// Applying for help, applying again, and changing a household's details.
import calls { Edit }
import time { YearMonth }
import server/backend { Now, ServerZone, Tx, User }
import server/private_rows { Private }
import ../share/household { Details }
import ./access
import ./history
import ./office_clock { last_full_month }
import ./state { Household, State, inside }

export mutation apply(edit db: State, edit tx: Tx, zone: ServerZone, details: Details) {
  claim succeeds == (old db.households.row(tx.user_id) is none)
  claim if succeeds { inside(db.households.row(tx.user_id))?.details == details }

  if db.households.has(tx.user_id) { fail calls.invalid("You've already applied.") }
  household = Household { details, applied_at: tx.now, last_month: last_full_month(tx.now, zone) }
  db.households.insert(tx.user_id, Private(tx.user_id, household))
  history.record(edit db, tx, tx.user_id, :applied(details, household.last_month))
}

export mutation update(
  user: User,
  edit db: State,
  edit tx: Tx,
  id: Text,
  change: Edit<Details>,
) -> Details {
  claim if succeeds {
    inside(old db.households.row(id)) is some(was)
      and result == change.over(was.details)
      and inside(db.households.row(id)) == Household { ..was, details: result }
  }

  saved = access.household_to_change(db, user, tx, id)
  details = change.over(saved.details)
  if details == saved.details { return details }
  if details.size != saved.details.size { access.check_may_resize(db, user, tx, id, saved) }
  history.check_daily_limit(db, user, tx, id)
  db.households.put(id, Private(id, Household { ..saved, details }))
  history.record(edit db, tx, id, :changed_details(details))
  details
}

// Gives the month that the user's periods would end with if they applied again, if that's a new
// one.
export query newer_month(user: User, db: State, now: Now, zone: ServerZone) -> YearMonth? {
  household = try access.find_household(db, user, user.id)
  newest = last_full_month(now, zone)
  if newest > household.last_month { newest } else { none }
}

// Moves the periods on, to end with the month that the applicant was offered. Months that are still
// among the twelve stay as they are.
export mutation apply_again(
  user: User,
  edit db: State,
  edit tx: Tx,
  zone: ServerZone,
  last_month: YearMonth,
) {
  id = tx.user_id
  saved = access.household(db, user, id)
  if last_month <= saved.last_month {
    fail calls.invalid("You've already applied since that month ended.")
  }

  if last_month != last_full_month(tx.now, zone) {
    fail calls.invalid("That isn't the last month that has ended. Reload the page, and try again.")
  }

  db.households.put(id, Private(id, Household { ..saved, applied_at: tx.now, last_month }))
  history.record(edit db, tx, id, :applied(saved.details, last_month))
}

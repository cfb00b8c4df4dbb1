// The seasons that an admin has set, their funds, and the record of each change to them.
import calls { Edit }
import time { YearMonth }
import server/backend { ServerZone, Tx, User }
import ../share/money { in_dollars }
import ../share/season { Budget, Season, Terms }
import ./access
import ./account
import ./office_clock { month_at }
import ./roles { Role }
import ./state { SavedSeason, SeasonChange, State, inside }

// Gives the earliest first.
export query calendar(_user: User, db: State) -> List<Season> {
  access.calendar(db).sorted_by(it => it.first)
}

export query budgets(user: User, db: State) -> List<Budget> {
  access.check_is_staff(user)
  calendar(user, db).map(listed => access.season(db, user, listed.id).budget(listed.id))
}

// allow(mass-assignment): all of a season's terms are the admin's to set.
export mutation add(edit db: State, edit tx: Tx, terms: Terms) {
  access.check_may_set_seasons(tx)
  id = db.seasons.size() + 1
  check_months(db, id, terms)
  db.seasons.insert(id, SavedSeason { terms })
  record(edit db, tx, id, none, terms)
}

// allow(mass-assignment): all of a season's terms are the admin's to set.
export mutation update(
  user: User,
  edit db: State,
  edit tx: Tx,
  zone: ServerZone,
  id: Int,
  change: Edit<Terms>,
) -> Terms {
  spec this_month = month_at((old tx).now, zone)
  spec was = (old db).seasons.row(id)

  // An admin can always bring a season's end forward, as far as the present month.
  claim if user.role == tx.role
      and tx.role >= Role.admin.rank()
      and was is some(season)
      and season.awarded <= season.terms.fund
      and not state.overlaps_another(old db, id, season.terms)
      and nobody_applied_after(old db, this_month)
      and change.over(season.terms) returns wanted
      and wanted == Terms { ..season.terms, last: wanted.last }
      and max(wanted.first, this_month) <= wanted.last < season.terms.last {
    succeeds and db.seasons.row(id)?.terms == wanted
  }

  claim identical(db.awards, old db.awards)

  // Once it has an award, it loses no application, and none that was in time expires.
  claim if succeeds and db.awards.count_in(:under(id)) > 0 {
    every household_id: Text {
      if state.belongs_to(old db, household_id, id) { state.belongs_to(db, household_id, id) }
    }
  }

  claim if succeeds and db.awards.count_in(:under(id)) > 0 {
    was is some(earlier)
      and db.seasons.row(id) is some(later)
      and (later.terms.last >= earlier.terms.last or later.terms.last >= this_month)
  }

  access.check_may_set_seasons(tx)
  saved = access.season(db, user, id)
  terms = change.over(saved.terms)
  if terms == saved.terms { return terms }
  if db.awards.count_under(id) > 0 {
    check_keeps_applications(db, user, saved.terms, terms, month_at(tx.now, zone))
  }

  check_months(db, id, terms)
  if terms.fund < saved.awarded {
    fail calls.invalid(
      "The fund can't go below the {in_dollars(saved.awarded)} that's awarded.",
      field: "fund",
    )
  }

  db.seasons.put(id, SavedSeason { ..saved, terms })
  record(edit db, tx, id, saved.terms, terms)
  terms
}

spec fn nobody_applied_after(db: State, month: YearMonth) -> Bool {
  every id: Text {
    if inside(db.households.row(id)) is some(household) {
      household.applied_in() is some(applied) and applied <= month
    }
  }
}

fn check_keeps_applications(db: State, user: User, was: Terms, now: Terms, this_month: YearMonth) {
  claim if succeeds {
    now.first == was.first and now.last >= min(was.last, this_month)
  }

  claim if succeeds { not state.loses_application(db, was, now) }
  claim if access.is_staff(user)
      and now.first == was.first
      and now.last >= this_month
      and nobody_applied_after(db, this_month) {
    succeeds
  }

  rule = "This season has an award, so its first month is fixed, and it can only be shortened to end in the present month or later."
  if now.first != was.first or now.last < min(was.last, this_month) { fail calls.invalid(rule) }
  if now.last >= was.last { return }

  // An application is later than the present month if the clock or its zone has been set back.
  for id in access.household_ids(db, user) {
    if access.household(db, user, id).falls_out(was, now) {
      fail calls.invalid("{rule} It also has to keep each month that has an application.")
    }
  }
}

fn check_months(db: State, id: Int, terms: Terms) {
  if terms.last < terms.first {
    fail calls.invalid("The last month can't be before the first.", field: "last")
  }

  if state.overlaps_another(db, id, terms) {
    fail calls.invalid("Those months overlap another season's.")
  }
}

fn record(edit db: State, tx: Tx, season_id: Int, before: Terms?, after: Terms) {
  change = SeasonChange { at: tx.now, user_id: tx.user_id, season_id, before, after }
  db.season_changes.insert(db.season_changes.size() + 1, change)
}

pub data SeasonRecord { key number: Int, at: Moment, who: Text, before: Terms?, after: Terms }

// Gives the newest first.
export query records(user: User, db: State, count: Size) -> List<SeasonRecord> {
  claim if succeeds { user.role >= Role.caseworker.rank() }
  claim if succeeds {
    every shown in result {
      db.season_changes.row(shown.number) is some(saved)
        and shown.at == saved.at
        and shown.who == account.name_of(db, saved.user_id)
        and shown.before == saved.before
        and shown.after == saved.after
    }
  }

  access.season_changes(db, user, count).map(((number, saved)) => SeasonRecord {
    number,
    at: saved.at,
    who: account.name_of(db, saved.user_id),
    before: saved.before,
    after: saved.after,
  })
}

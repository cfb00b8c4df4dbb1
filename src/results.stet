// All that's shown of one household. Its result is worked out each time, and never saved, so it
// can't fall behind its months or the bands.
import time { YearMonth }
import server/backend { Now, ServerZone, User }
import ../share/assessment { Assessment, Months, assess, standings }
import ../share/award { Award, Remark, award_for }
import ../share/bands { Band }
import ../share/basis { Basis, basis_of }
import ../share/household { Details }
import ../share/money { Amount }
import ../share/month { Month }
import ../share/season { Season }
import ../share/timing { Timing, season_in, timing_of }
import ./access
import ./account
import ./history_search
import ./months
import ./office_clock { month_at }
import ./state { SavedAward, State, inside }

pub data Application {
  id: Text,
  name: Text,
  details: Details,
  applied_at: Moment,
  months: Months,
  assessment: Assessment,
  timing: Timing,
  open_season: Season?,
  awards: List<Award>,
}

// Whether it's worked out from the size and months that are saved under `id`, and the saved bands.
pub spec fn is_application_of(shown: Application, db: State, id: Str) -> Bool {
  household = inside(db.households.row(id)) else return false
  shown.id == id
    and shown.details == household.details
    and months.are_months_of(shown.months, db, id, household)
    and shown.assessment == assess(shown.months, household.details.size, db.bands)
}

// Whether it has the season that it was made in, and just the awards that are saved under `id`.
pub spec fn has_seasons_of(shown: Application, db: State, id: Str, this_month: YearMonth) -> Bool {
  household = inside(db.households.row(id)) else return false
  applied_in = household.applied_in() else return false
  seasons = access.calendar(db)
  shown.timing == timing_of(seasons, applied_in, this_month)
    and shown.open_season == season_in(seasons, this_month)
    and shown.awards == awards_as_saved(db, id, seasons)
}

// Gives none until the user has applied.
export query mine(user: User, db: State, now: Now, zone: ServerZone) -> Application? {
  claim if succeeds and result is some(shown) { is_application_of(shown, db, user.id) }
  claim if succeeds and result is some(shown) {
    has_seasons_of(shown, db, user.id, month_at(now, zone))
  }

  claim if succeeds and result is some(shown) {
    every month in shown.months { months.lists_documents(month, db, user, user.id) }
  }

  claim if access.owns_rows(db, user.id) {
    succeeds and (result is none) == (db.households.row(user.id) is none)
  }

  _ = try access.find_household(db, user, user.id)
  application(db, user, user.id, month_at(now, zone))
}

// All that a grant would rest on. A caseworker's page sends it back, so that nothing is granted
// that they weren't shown. `awarded` and `revision` are the present award's, or 0.
pub data Offer {
  household_id: Text,
  season_id: Int?,
  basis: Basis,
  months: List<Month>,
  awarded: Amount,
  revision: Int,
}

// Returns none if the result gives no help.
pub fn offer_for(application: Application, bands: [Band]) -> Offer? {
  claim if application.assessment == assess(application.months, application.details.size, bands) {
    result?.basis.estimate == application.assessment.outcome.estimate()
  }

  (shown, season) = (application.months, application.timing.season())
  basis = try basis_of(standings(shown), shown[0].date, application.details.size, bands)
  present = award_for(application.awards, season?.id)
  Offer {
    household_id: application.id,
    season_id: season?.id,
    months: shown[..basis.period.months],
    basis,
    awarded: present?.amount else 0,
    revision: present?.revision else 0,
  }
}

pub proof fn the_months_are_the_saved_ones(db: State, id: Str, shown: Months) {
  spec saved = inside(db.households.row(id))

  require saved is some(household) and months.are_months_of(shown, db, id, household)

  claim saved is some(household)
    and shown[0].date == household.last_month
    and identical(standings(shown), state.standings_as_saved(db, id, household.last_month))

  household = saved else return
  prove every back in 0..12 { shown[back].date == household.last_month.plus_months(-back) }
}

pub proof fn the_result_is_the_saved_one(db: State, id: Str, shown: Application) {
  require is_application_of(shown, db, id)
  claim shown.assessment.outcome.estimate()?.help == state.basis_as_saved(db, id)?.estimate.help

  the_months_are_the_saved_ones(db, id, shown.months)
}

pub data Case { application: Application, may_review: Bool, offer: Offer? }

export query for_review(user: User, db: State, now: Now, zone: ServerZone, id: Text) -> Case {
  claim if succeeds { is_application_of(result.application, db, id) }
  claim if succeeds {
    has_seasons_of(result.application, db, id, month_at(now, zone))
  }

  access.check_is_staff(user)
  shown = application(db, user, id, month_at(now, zone))
  Case {
    offer: offer_for(shown, db.bands),
    application: shown,
    may_review: access.may_decide(user, id),
  }
}

pub fn application(db: State, user: User, id: Str, this_month: YearMonth) -> Application {
  claim if succeeds { is_application_of(result, db, id) }
  claim if succeeds { has_seasons_of(result, db, id, this_month) }
  claim if succeeds {
    result.name == account.name_of(db, id)
      and result.applied_at == inside(db.households.row(id))?.applied_at
  }

  household = access.household(db, user, id)
  shown = months.all_shown(db, user, id, household)
  applied_in = household.applied_in() else panic("nobody applied in the year 10000")
  seasons = access.calendar(db)
  Application {
    id,
    name: account.name_of(db, id),
    details: household.details,
    applied_at: household.applied_at,
    months: shown,
    assessment: assess(shown, household.details.size, db.bands),
    timing: timing_of(seasons, applied_in, this_month),
    open_season: season_in(seasons, this_month),
    awards: awards_of(db, user, id, seasons),
  }
}

fn awards_of(db: State, user: User, id: Str, seasons: [Season]) -> List<Award> {
  claim if access.owns_rows(db, id) and id == user.id { succeeds }
  claim if succeeds { result == awards_as_saved(db, id, seasons) }

  seasons.filter_map(season => {
    saved = try access.award(db, user, season.id, id)
    as_shown(season, saved, history_search.lowered_for(db, user, season.id, id, saved.amount))
  })
}

pub spec fn awards_as_saved(db: State, id: Str, seasons: [Season]) -> [Award] {
  seasons.filter_map(season => {
    as_shown(season, inside(db.awards.row((season.id, id))), state.lowering_of(db, season.id, id))
  })
}

pub proof fn the_award_is_the_saved_one(db: State, id: Str, seasons: [Season], season_id: Int) {
  spec shown = award_for(awards_as_saved(db, id, seasons), season_id)

  claim if seasons.any(it => it.id == season_id) {
    shown?.amount == inside(db.awards.row((season_id, id)))?.amount
      and shown?.lowered_for == state.lowering_of(db, season_id, id)
  }
}

fn as_shown(season: Season, row: SavedAward?, lowered_for: Remark?) -> Award? {
  claim (result is none) == (row is none)
  claim if result is some(shown) {
    shown.season == season
      and shown.amount == row?.amount
      and shown.payments == row?.payments
      and shown.lowered_for == lowered_for
  }

  saved = try row
  Award {
    season,
    amount: saved.amount,
    revision: saved.revision,
    payments: saved.payments,
    lowered_for,
  }
}

// The office's list of every household, on the screen and as a spreadsheet, and its queue to grant.
import csv
import error
import time { YearMonth }
import server/backend { Now, Request, ServerZone, Staff, User }
import server/http
import server/sheets
import ../share/award { award_for, is_estimate }
import ../share/bands { band_name }
import ../share/queue { Plan, Turn, is_fair, plan_for }
import ../share/season { Budget }
import ../share/summary { Summary, in_list_order, is_in_list_order }
import ../share/timing { timing_of, usual_season }
import ../share/work { Work, is_needed }
import ./access
import ./account
import ./households { month_at }
import ./results { Application }
import ./seasons
import ./state { State, database, inside }

// `budget` is the list's season, and is none until the office has one.
pub data Caseload { budget: Budget?, households: List<Summary> }

export query list(user: User, db: State, now: Now, zone: ServerZone, season: Int?) -> Caseload {
  claim if succeeds {
    every summary in result.households {
      summary == summarize(
        results.application(db, user, summary.id, month_at(now, zone)),
        result.budget?.id,
      )
    }
  }

  claim if succeeds { is_in_list_order(result.households) }

  (ids, this_month) = (access.household_ids(db, user), month_at(now, zone))
  chosen = if season is none { usual_season(access.calendar(db), this_month)?.id } else { season }
  budget = if chosen is some(id) { some(seasons.budget(db, user, id)) } else { none }
  summaries = ids.map(id => summary_of(db, user, id, this_month, budget?.id))
  Caseload { budget, households: in_list_order(summaries) }
}

fn summary_of(db: State, user: User, id: Str, this_month: YearMonth, season_id: Int?) -> Summary {
  claim if succeeds {
    result == summarize(results.application(db, user, result.id, this_month), season_id)
  }

  summarize(results.application(db, user, id, this_month), season_id)
}

fn summarize(application: Application, season_id: Int?) -> Summary {
  claim result.id == application.id and result.size == application.details.size
  claim result.applied_at == application.applied_at and result.name == application.name
  claim result.yearly == application.assessment.best?.yearly
  claim result.help
    == if application.assessment.outcome is :in_band(estimate) { some(estimate.help) } else { none }

  claim result.awarded == award_for(application.awards, season_id)?.amount
  claim result.paid == award_for(application.awards, season_id)?.paid()
  claim result.work.has(:to_grant)
    == (application.timing is :in_time(season)
      and season.id == season_id
      and (result.help else 0) > (result.awarded else 0)
      and award_for(application.awards, season_id)?.lowered_for is none)

  waiting = application.months.filter(month => month.is_waiting())
  (best, outcome) = (application.assessment.best, application.assessment.outcome)
  award = award_for(application.awards, season_id)
  is_in_time = application.timing is :in_time(season) and season.id == season_id
  Summary {
    id: application.id,
    name: application.name,
    address: application.details.address,
    size: application.details.size,
    applied_at: application.applied_at,
    waiting: waiting.size,
    waiting_since: waiting.filter_map(month => month.handed_in_at).min(),
    last_month: application.months[0].date,
    period: best?.period.title else "",
    yearly: best?.yearly,
    outcome: match outcome {
      :in_band(estimate) => band_name(estimate.band)
      :over_limit(_) => "Over the limit"
      :no_period | :no_bands => "No result yet"
    },
    help: outcome.estimate()?.help,
    is_estimate: is_estimate(outcome.estimate()?.help, application.timing, application.awards),
    awarded: award?.amount,
    paid: award?.paid(),
    work: Work.all.filter(work => is_needed(work, outcome, is_in_time, award)),
  }
}

// Says what Grant all would do now.
export query grant_plan(user: User, db: State, now: Now, zone: ServerZone, season_id: Int) -> Plan {
  claim if succeeds { is_plan_of(result, db, user, season_id, month_at(now, zone)) }

  plan_in(db, user, month_at(now, zone), season_id)
}

pub fn plan_in(db: State, user: User, this_month: YearMonth, season_id: Int) -> Plan {
  claim if succeeds { is_plan_of(result, db, user, season_id, this_month) }

  season = access.season(db, user, season_id)
  ids = access.household_ids(db, user)
  turns = ids.filter_map(id => turn_of(db, user, id, this_month, season_id))
  prove every turn in turns { is_turn_of(turn, db, user, season_id, this_month) }
  prove every id: Text {
    if db.households.row(id) is not none { ids.has(id) }
  }

  prove every id in ids {
    if rise_due(db, season_id, id, this_month) is not none {
      any turn in turns { turn.id == id }
    }
  }

  plan = plan_for(turns, season.terms.fund - season.awarded)
  prove every turn in plan.covered + plan.uncovered { turns.has(turn) }
  prove every turn in turns { (plan.covered + plan.uncovered).has(turn) }
  plan
}

// Returns none if the household isn't under To grant.
fn turn_of(db: State, user: User, id: Str, this_month: YearMonth, season_id: Int) -> Turn? {
  claim if succeeds {
    result?.rise.units == rise_due(db, season_id, id, this_month)
  }

  claim if succeeds and access.is_staff(user) and result is some(turn) {
    turn.id == id and is_turn_of(turn, db, user, season_id, this_month)
  }

  application = results.application(db, user, id, this_month)
  proof results.the_result_is_the_saved_one(db, id, application)
  proof results.the_award_is_the_saved_one(db, id, access.calendar(db), season_id)
  summary = summarize(application, season_id)
  if not summary.work.has(:to_grant) { return none }
  Turn {
    id,
    name: application.name,
    applied_at: application.applied_at,
    rise: (try summary.help) - (summary.awarded else 0),
    is_own: not access.may_review(user, id),
  }
}

// The cents that a household is due, if by the saved rows it belongs under To grant.
pub spec fn rise_due(db: State, season_id: Int, id: Str, this_month: YearMonth) -> Int? {
  opaque

  claim if result is not none {
    db.households.row(id) is not none
      and state.belongs_to(db, id, season_id)
      and state.lowering_of(db, season_id, id) is none
  }

  household = try inside(db.households.row(id))
  :in_time(season) = timing_of(
    access.calendar(db),
    try household.last_month.plus_months(1),
    this_month,
  ) else return none
  if season.id != season_id or state.lowering_of(db, season_id, id) is not none { return none }
  help = (try state.basis_as_saved(db, id)).estimate.help.units
  awarded = inside(db.awards.row((season_id, id)))?.amount.units else 0
  if help > awarded { help - awarded } else { none }
}

spec fn is_turn_of(
  turn: Turn,
  db: State,
  user: User,
  season_id: Int,
  this_month: YearMonth,
) -> Bool {
  turn.rise.units == rise_due(db, season_id, turn.id, this_month)
    and turn.applied_at == inside(db.households.row(turn.id))?.applied_at
    and turn.name == account.name_of(db, turn.id)
    and turn.is_own == (turn.id == user.id)
}

// Whether it has just the households that are due a grant, and covers the earliest as far as the
// season's fund goes.
pub spec fn is_plan_of(
  plan: Plan,
  db: State,
  user: User,
  season_id: Int,
  this_month: YearMonth,
) -> Bool {
  season = db.seasons.row(season_id) else return false
  is_fair(plan, season.terms.fund - season.awarded)
    and (every turn in plan.covered + plan.uncovered {
      is_turn_of(turn, db, user, season_id, this_month)
    })
    and every id: Text {
      if rise_due(db, season_id, id, this_month) is not none {
        any turn in plan.covered + plan.uncovered { turn.id == id }
      }
    }
}

pub data Wanted is http.Query { season: Int? }

pub fn download(
  staff: Staff,
  request: Request,
  now: Now,
  zone: ServerZone,
  wanted: Wanted,
) -> http.Response {
  database.read(request, db => {
    if wanted.season is some(id) and not db.seasons.has(id) { fail error.not_found() }
    caseload = list(User.of_staff(staff), db, now, zone, wanted.season) catch refusal {
      fail error.other("{refusal}")
    }

    var sheet = csv.Writer.for_people(',', [:words, :words])
    var titles: List<Text> = [
      "Applicant", "Address", "People", "Months waiting", "Income up to", "Period", "Yearly figure",
      "Result", "Help",
    ]
    if caseload.budget is not none { titles.extend(["Awarded", "Paid"]) }
    sheet.write_row(titles)
    for summary in caseload.households { sheet.write_row(cells(summary)[..titles.size]) }
    season = caseload.budget.map(it => "-{it.terms.first}") else ""
    sheets.download("households{season}.csv", sheet)
  })
}

// A figure that isn't known is left empty, so that a spreadsheet doesn't take it for zero.
fn cells(summary: Summary) -> List<Text> {
  [
    summary.name,
    summary.address,
    "{summary.size}",
    "{summary.waiting}",
    "{summary.last_month}",
    summary.period,
    summary.yearly?.text() else "",
    summary.outcome,
    summary.help?.text() else "",
    summary.awarded?.text() else "",
    summary.paid?.text() else "",
  ]
}

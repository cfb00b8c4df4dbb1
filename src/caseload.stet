// The office's list of every household, on the screen and as a spreadsheet, and its queue to grant.
import csv
import error
import time { YearMonth }
import server/backend { Now, Request, ServerZone, Staff, User }
import server/http
import server/sheets
import ../share/award { award_for, is_estimate }
import ../share/bands { band_name }
import ../share/queue { Plan, Turn, plan_for }
import ../share/season { Budget }
import ../share/summary { Summary }
import ../share/timing { usual_season }
import ../share/work { Work, is_needed }
import ./access
import ./households { month_at }
import ./results { Application }
import ./seasons
import ./state { State, database }

// `budget` is the list's season, and is none until the office has one.
pub data Caseload { budget: Budget?, households: List<Summary> }

// Those who have waited longest for a caseworker come first.
export query list(user: User, db: State, now: Now, zone: ServerZone, season: Int?) -> Caseload {
  claim if succeeds {
    every summary in result.households {
      summary == summarize(
        results.application(db, user, summary.id, month_at(now, zone)),
        result.budget?.id,
      )
    }
  }

  (ids, this_month) = (access.household_ids(db, user), month_at(now, zone))
  chosen = if season is none { usual_season(access.calendar(db), this_month)?.id } else { season }
  budget = if chosen is some(id) { some(seasons.budget(db, user, id)) } else { none }
  summaries = ids.map(id => summary_of(db, user, id, this_month, budget?.id))
  Caseload {
    budget,
    households: summaries.sorted_by(it => (it.waiting == 0, it.waiting_since else Moment.epoch())),
  }
}

fn summary_of(db: State, user: User, id: Str, this_month: YearMonth, season_id: Int?) -> Summary {
  claim if succeeds {
    result == summarize(results.application(db, user, result.id, this_month), season_id)
  }

  summarize(results.application(db, user, id, this_month), season_id)
}

fn summarize(application: Application, season_id: Int?) -> Summary {
  claim result.id == application.id and result.size == application.details.size
  claim result.yearly == application.assessment.best?.yearly
  claim result.help
    == if application.assessment.outcome is :in_band(estimate) { some(estimate.help) } else { none }

  claim result.awarded == award_for(application.awards, season_id)?.amount
  claim result.paid == award_for(application.awards, season_id)?.paid()

  waiting = application.months.filter(month => month.is_waiting())
  (best, outcome) = (application.assessment.best, application.assessment.outcome)
  award = award_for(application.awards, season_id)
  is_in_time = application.timing is :in_time(season) and season.id == season_id
  Summary {
    id: application.id,
    name: application.name,
    address: application.details.address,
    size: application.details.size,
    waiting: waiting.size,
    waiting_since: waiting.filter_map(month => month.handed_in_at).min(),
    last_month: application.months[0].date,
    period: best?.period.title else "",
    yearly: best?.yearly,
    outcome: match outcome {
      :in_band(estimate) => band_name(estimate.band)
      :over_limit(_) => "Over the limit"
      :no_period | :no_bands => "No result yet"
    },
    help: outcome.estimate()?.help,
    is_estimate: is_estimate(outcome.estimate()?.help, application.timing, application.awards),
    awarded: award?.amount,
    paid: award?.paid(),
    work: Work.all.filter(work => is_needed(work, outcome, is_in_time, award)),
  }
}

// Says what Grant all would do now.
export query grant_plan(user: User, db: State, now: Now, zone: ServerZone, season_id: Int) -> Plan {
  plan_in(db, user, month_at(now, zone), season_id)
}

pub fn plan_in(db: State, user: User, this_month: YearMonth, season_id: Int) -> Plan {
  season = access.season(db, user, season_id)
  ids = access.household_ids(db, user)
  turns = ids.filter_map(id => turn_of(db, user, id, this_month, season_id))
  plan_for(turns, season.terms.fund - season.awarded)
}

// Returns none if the household isn't under To grant.
fn turn_of(db: State, user: User, id: Str, this_month: YearMonth, season_id: Int) -> Turn? {
  application = results.application(db, user, id, this_month)
  summary = summarize(application, season_id)
  if not summary.work.has(:to_grant) { return none }
  Turn {
    id,
    name: application.name,
    applied_at: application.applied_at,
    rise: (try summary.help) - (summary.awarded else 0),
    is_own: not access.may_review(user, id),
  }
}

pub data Wanted is http.Query { season: Int? }

pub fn download(
  staff: Staff,
  request: Request,
  now: Now,
  zone: ServerZone,
  wanted: Wanted,
) -> http.Response {
  database.read(request, db => {
    if wanted.season is some(id) and not db.seasons.has(id) { fail error.not_found() }
    caseload = list(User.of_staff(staff), db, now, zone, wanted.season) catch refusal {
      fail error.other("{refusal}")
    }

    var sheet = csv.Writer.for_people(',', [:words, :words])
    var titles: List<Text> = [
      "Applicant", "Address", "People", "Months waiting", "Income up to", "Period", "Yearly figure",
      "Result", "Help",
    ]
    if caseload.budget is not none { titles.extend(["Awarded", "Paid"]) }
    sheet.write_row(titles)
    for summary in caseload.households { sheet.write_row(cells(summary)[..titles.size]) }
    season = caseload.budget.map(it => "-{it.terms.first}") else ""
    sheets.download("households{season}.csv", sheet)
  })
}

// A figure that isn't known is left empty, so that a spreadsheet doesn't take it for zero.
fn cells(summary: Summary) -> List<Text> {
  [
    summary.name,
    summary.address,
    "{summary.size}",
    "{summary.waiting}",
    "{summary.last_month}",
    summary.period,
    summary.yearly?.text() else "",
    summary.outcome,
    summary.help?.text() else "",
    summary.awarded?.text() else "",
    summary.paid?.text() else "",
  ]
}

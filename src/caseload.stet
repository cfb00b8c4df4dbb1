// The office's list of every household.
part grant_queue

import time { YearMonth }
import server/backend { Now, ServerZone, User }
import ../share/award { award_for, is_estimate }
import ../share/bands { band_name }
import ../share/queue { Plan, Turn, is_fair, plan_for }
import ../share/season { Budget }
import ../share/summary { Summary, in_list_order, is_in_list_order }
import ../share/timing { timing_of, usual_season }
import ../share/work { Work, is_needed }
import ./access
import ./account
import ./office_clock { month_at }
import ./results { Application }
import ./state { State, inside }

// `budget` is the list's season, and is none until the office has one.
pub data Caseload { budget: Budget?, households: List<Summary> }

export query list(user: User, db: State, now: Now, zone: ServerZone, season: Int?) -> Caseload {
  claim if succeeds {
    every summary in result.households {
      summary == summarize(
        results.application(db, user, summary.id, month_at(now, zone)),
        result.budget?.id,
      )
    }
  }

  claim if succeeds { is_in_list_order(result.households) }

  (ids, this_month) = (access.household_ids(db, user), month_at(now, zone))
  chosen = if season is none { usual_season(access.calendar(db), this_month)?.id } else { season }
  budget = if chosen is some(id) { some(access.season(db, user, id).budget(id)) } else { none }
  summaries = ids.map(id => summary_of(db, user, id, this_month, budget?.id))
  Caseload { budget, households: in_list_order(summaries) }
}

// This is here for its claim, which goes by the summary's own id. That's all that the proof of
// `list` has to go on once the summaries are sorted.
fn summary_of(db: State, user: User, id: Str, this_month: YearMonth, season_id: Int?) -> Summary {
  claim if succeeds {
    result == summarize(results.application(db, user, result.id, this_month), season_id)
  }

  summarize(results.application(db, user, id, this_month), season_id)
}

fn summarize(application: Application, season_id: Int?) -> Summary {
  claim result.id == application.id and result.size == application.details.size
  claim result.applied_at == application.applied_at and result.name == application.name
  claim result.yearly == application.assessment.best?.yearly
  claim result.help
    == if application.assessment.outcome is :in_band(estimate) { some(estimate.help) } else { none }

  claim result.awarded == award_for(application.awards, season_id)?.amount
  claim result.paid == award_for(application.awards, season_id)?.paid()
  claim result.work.has(:to_grant)
    == (application.timing is :in_time(season)
      and season.id == season_id
      and (result.help else 0) > (result.awarded else 0)
      and award_for(application.awards, season_id)?.lowered_for is none)

  waiting = application.months.filter(month => month.is_waiting())
  (best, outcome) = (application.assessment.best, application.assessment.outcome)
  award = award_for(application.awards, season_id)
  is_in_time = application.timing is :in_time(season) and season.id == season_id
  Summary {
    id: application.id,
    name: application.name,
    address: application.details.address,
    size: application.details.size,
    applied_at: application.applied_at,
    waiting: waiting.size,
    waiting_since: waiting.filter_map(month => month.handed_in_at).min(),
    last_month: application.months[0].date,
    period: best?.period.title else "",
    yearly: best?.yearly,
    outcome: match outcome {
      :in_band(estimate) => band_name(estimate.band)
      :over_limit(_) => "Over the limit"
      :no_period | :no_bands => "No result yet"
    },
    help: outcome.estimate()?.help,
    is_estimate: is_estimate(outcome.estimate()?.help, application.timing, application.awards),
    awarded: award?.amount,
    paid: award?.paid(),
    work: Work.all.filter(work => is_needed(work, outcome, is_in_time, award)),
  }
}

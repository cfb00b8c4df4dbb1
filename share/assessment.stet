// A household's result: its periods, its band, and what its missing months could change.
import time { YearMonth }
import ./bands { Band, find_band }
import ./household { HouseholdSize }
import ./money { Amount, Usd }
import ./month { Month }
import ./periods { Figure, Period, TwelveMonths, accepted_total, most_favorable, yearly_figure }

// An application's months, with the latest first.
pub type Months = List<Month> where it.size == 12

// `band` is the band's position, and `limit` is its limit for this household.
pub data Award { band: Size, help: Amount, limit: Usd }

pub type Outcome = no_period | no_bands | over_limit(Usd) | awarded(Award)

pub fn Outcome.award(self) -> Award? {
  if self is :awarded(award) { award } else { none }
}

// The household would get at least `help` if the period's missing months came to `room` or less.
pub data Chance { room: Usd, help: Amount }

// The applicant has to hand in the `missing` months, which are blank or returned. The `waiting`
// ones are up to the office.
pub data PeriodResult {
  key period: Period,
  accepted_total: Usd,
  yearly: Usd?,
  missing: List<YearMonth>,
  waiting: List<YearMonth>,
  chance: Chance? = none,
}

pub data Assessment { periods: List<PeriodResult>, best: Figure?, outcome: Outcome }

pub fn assess(months: Months, size: HouseholdSize, bands: [Band]) -> Assessment {
  claim result.periods.size == 3
  claim every shown in result.periods { shown.missing == measure(months, shown.period).missing }
  claim result.best == most_favorable(standings(months))
  claim if result.best is some(best) and find_band(bands, size, best.yearly) is some(band) {
    result.outcome is :awarded(award) and award.band == band and award.help == bands[band].help
  } else {
    result.outcome is not :awarded(_)
  }

  best = most_favorable(standings(months))
  outcome = outcome_of(best, size, bands)
  better = next_better(outcome, bands)
  results = Period.all.map(period => PeriodResult {
    ..measure(months, period),
    chance: if better is some(band) { chance(months, period, band, size) } else { none },
  })

  Assessment { periods: results, best, outcome }
}

fn standings(months: Months) -> TwelveMonths {
  claim every i in 0..12 { result[i] == months[i].standing }

  months.map(month => month.standing)
}

fn outcome_of(best: Figure?, size: HouseholdSize, bands: [Band]) -> Outcome {
  figure = best else return :no_period
  highest = bands.last() else return :no_bands
  band = find_band(bands, size, figure.yearly) else return :over_limit(highest.limit(size))
  :awarded(Award { band, help: bands[band].help, limit: bands[band].limit(size) })
}

fn measure(months: Months, period: Period) -> PeriodResult {
  claim every date: YearMonth {
    result.missing.has(date) == (any month in months[..period.months] {
      month.date == date and month.standing is :blank | :returned(_)
    })
  }

  within = months[..period.months]
  PeriodResult {
    period,
    accepted_total: accepted_total(standings(months), period),
    yearly: yearly_figure(standings(months), period),
    missing: within.filter(month => month.is_missing()).map(month => month.date),
    waiting: within.filter(month => month.is_waiting()).map(month => month.date),
  }
}

fn next_better(outcome: Outcome, bands: [Band]) -> Band? {
  match outcome {
    :awarded(award) if award.band > 0 => bands[award.band - 1]
    :over_limit(_) => bands.last()
    else => none
  }
}

// This supposes that the waiting months are accepted as they are, so that it gives no false hope.
fn chance(months: Months, period: Period, better: Band, size: HouseholdSize) -> Chance? {
  handed_in = months[..period.months].filter(month => not month.is_missing())
  total = handed_in.filter_map(month => month.amount()).sum(amount => amount)
  room = better.limit(size).div(period.times_a_year, :down) - total
  if room >= 0 { Chance { room, help: better.help } } else { none }
}

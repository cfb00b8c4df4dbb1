// A household's result: its periods, its band, and what its missing months could change.
part promises

import time { YearMonth }
import ./bands { Band, are_usable, find_band, usable_bands_are_in_order }
import ./household { HouseholdSize }
import ./money { Amount, Usd }
import ./month { Month }
import ./periods {
  Figure, Period, Standing, TwelveMonths, accepted_total, most_favorable, yearly_figure,
}

// An application's months, with the latest first.
pub type Months = List<Month> where it.size == 12

// `band` is the band's position, and `limit` is its limit for this household.
pub data Estimate { band: Size, help: Amount, limit: Usd }

pub type Outcome = no_period | no_bands | over_limit(Usd) | in_band(Estimate)

pub fn Outcome.estimate(self) -> Estimate? {
  if self is :in_band(estimate) { estimate } else { none }
}

// The household would get at least `help` if the period's missing months came to `room` or less.
pub data Chance { room: Usd, help: Amount }

// The applicant has to hand in the `missing` months, which are blank or returned. The `waiting`
// ones are up to the office.
pub data PeriodResult {
  key period: Period,
  accepted_total: Usd,
  yearly: Usd?,
  missing: List<YearMonth>,
  waiting: List<YearMonth>,
  chance: Chance? = none,
}

pub data Assessment { periods: List<PeriodResult>, best: Figure?, outcome: Outcome }

pub fn assess(months: Months, size: HouseholdSize, bands: [Band]) -> Assessment {
  claim result.periods is [one, three, twelve]
    and one.period == :one_month
    and three.period == :three_months
    and twelve.period == :twelve_months
  claim every shown in result.periods { is_true_of(shown, months) }

  // Nobody is left with a period that doesn't count, and no month to blame for it.
  claim every shown in result.periods {
    (shown.yearly is none) == (shown.missing.size + shown.waiting.size > 0)
  }

  claim result.best == most_favorable(standings(months))
  claim match result.outcome {
    :no_period => result.best is none
    :no_bands => result.best is not none and bands.is_empty()
    :over_limit(limit) => result.best is some(best)
      and find_band(bands, size, best.yearly) is none
      and bands.last()?.limit(size) == limit
    :in_band(estimate) => result.best is some(best)
      and find_band(bands, size, best.yearly) == estimate.band
      and estimate.help == bands[estimate.band].help
      and estimate.limit == bands[estimate.band].limit(size)
  }

  best = most_favorable(standings(months))
  outcome = outcome_of(best, size, bands)
  better = next_better(outcome, bands)
  results = Period.all.map(period => PeriodResult {
    ..measure(months, period),
    chance: if better is some(band) { chance(months, period, band, size) } else { none },
  })

  Assessment { periods: results, best, outcome }
}

// What a period's card has to say: its figure, and its months that aren't accepted, latest first.
pub spec fn is_true_of(shown: PeriodResult, months: Months) -> Bool {
  within = months[..shown.period.months]
  shown.yearly == yearly_figure(standings(months), shown.period)
    and (if shown.yearly is some(yearly) {
      yearly == shown.accepted_total * shown.period.times_a_year
    })
    and shown.missing
      == within.filter(it => it.standing is :blank | :returned(_)).map(it => it.date)
    and shown.waiting == within.filter(it => it.standing is :waiting(_)).map(it => it.date)
}

pub fn standings(months: Months) -> TwelveMonths {
  claim every i in 0..12 { result[i] == months[i].standing }

  months.map(month => month.standing)
}

pub fn outcome_of(best: Figure?, size: HouseholdSize, bands: [Band]) -> Outcome {
  figure = best else return :no_period
  highest = bands.last() else return :no_bands
  band = find_band(bands, size, figure.yearly) else return :over_limit(highest.limit(size))
  :in_band(Estimate { band, help: bands[band].help, limit: bands[band].limit(size) })
}

fn measure(months: Months, period: Period) -> PeriodResult {
  claim result.period == period and is_true_of(result, months)
  claim every date: YearMonth {
    result.missing.has(date) == (any month in months[..period.months] {
      month.date == date and month.standing is :blank | :returned(_)
    })
  }

  within = months[..period.months]
  PeriodResult {
    period,
    accepted_total: accepted_total(standings(months), period),
    yearly: yearly_figure(standings(months), period),
    missing: within.filter(month => month.is_missing()).map(month => month.date),
    waiting: within.filter(month => month.is_waiting()).map(month => month.date),
  }
}

fn next_better(outcome: Outcome, bands: [Band]) -> Band? {
  match outcome {
    :in_band(estimate) if estimate.band > 0 => bands[estimate.band - 1]
    :over_limit(_) => bands.last()
    else => none
  }
}

// This supposes that the waiting months are accepted as they are, so that it gives no false hope.
fn chance(months: Months, period: Period, better: Band, size: HouseholdSize) -> Chance? {
  spec so_far = months[..period.months].sum(it => handed_in_cents(it.standing))
  spec limit = better.limit(size).units
  claim (result is none) == (so_far * period.times_a_year > limit)
  claim if result is some(offer) {
    offer.help == better.help
      and (so_far + offer.room.units) * period.times_a_year <= limit
      and (so_far + offer.room.units + 1) * period.times_a_year > limit
  }

  total = months[..period.months].sum(month => handed_in(month.standing))
  most = better.limit(size).div(period.times_a_year, :down)
  prove total.units == so_far
  prove most.units * period.times_a_year <= limit < (most.units + 1) * period.times_a_year by {
    cases period
  }

  room = most - total
  if room >= 0 { Chance { room, help: better.help } } else { none }
}

fn handed_in(standing: Standing) -> Usd {
  if standing is :waiting(amount) | :accepted(amount) { amount } else { 0 }
}

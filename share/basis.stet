// What a grant rests on, which its line in the history keeps.
import time { YearMonth }
import ./assessment { Estimate, outcome_of }
import ./bands { Band, find_band }
import ./household { HouseholdSize }
import ./money { Amount, Usd }
import ./periods { Figure, Period, TwelveMonths, most_favorable }

// `amounts` has each of the period's months, counting back from `last_month`.
pub data Basis {
  size: HouseholdSize,
  period: Period,
  last_month: YearMonth,
  amounts: List<Amount>,
  yearly: Usd,
  estimate: Estimate,
}

// Returns none if these months give no help.
pub fn basis_of(
  months: TwelveMonths,
  last_month: YearMonth,
  size: HouseholdSize,
  bands: [Band],
) -> Basis? {
  claim (result is not none)
    == (most_favorable(months) is some(best) and find_band(bands, size, best.yearly) is not none)
  claim if result is some(basis) {
    basis.size == size
      and basis.last_month == last_month
      and most_favorable(months) == Figure { period: basis.period, yearly: basis.yearly }
      and find_band(bands, size, basis.yearly) == basis.estimate.band
      and basis.estimate.help == bands[basis.estimate.band].help
      and basis.estimate.limit == bands[basis.estimate.band].limit(size)
      and basis.amounts.size == basis.period.months
      and every back, amount in basis.amounts { months[back] == :accepted(amount) }
  }

  best = try most_favorable(months)
  estimate = try outcome_of(best, size, bands).estimate()
  amounts = months[..best.period.months].map(month => {
    :accepted(amount) = month else panic("a period counts only when its months are accepted")
    amount
  })

  Basis { size, period: best.period, last_month, amounts, yearly: best.yearly, estimate }
}

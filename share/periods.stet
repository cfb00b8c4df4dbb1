// Which periods count, what each comes to over a year, and which is the most favorable.
import ./money { Amount, Usd }

pub table Period | months: Int | times_a_year: Int | title: Str {
  one_month      | 1           | 12                | "Last month"
  three_months   | 3           | 4                 | "Last 3 months"
  twelve_months  | 12          | 1                 | "Last 12 months"
}

// A blank month has no amount, so there's no zero in it to be read by mistake.
pub type Standing = blank | waiting(Amount) | returned(Amount) | accepted(Amount)

// An application's months, with the latest first. Each period is a run from the start of these.
pub type TwelveMonths = List<Standing> where it.size == 12

pub data Figure { period: Period, yearly: Usd }

// Adds up just the accepted months, whether or not the period counts.
pub fn accepted_total(months: TwelveMonths, period: Period) -> Usd {
  months[..period.months].sum(month => if month is :accepted(amount) {
    amount
  } else {
    Usd.units(0)
  })
}

// Returns none if the period doesn't count.
pub fn yearly_figure(months: TwelveMonths, period: Period) -> Usd? {
  claim (result is not none) == (every i in 0..period.months { months[i] is :accepted(_) })
  claim if period is :one_month and months[0] is :accepted(a) { result == a * 12 }
  claim if period is :three_months and months is [:accepted(a), :accepted(b), :accepted(c), ..] {
    result == (a + b + c) * 4
  }

  claim if period is :twelve_months and result is some(yearly) {
    yearly == months.sum(month => if month is :accepted(amount) { amount } else { Usd.units(0) })
  }

  if not months[..period.months].all(month => month is :accepted(_)) { return none }
  accepted_total(months, period) * period.times_a_year
}

pub fn most_favorable(months: TwelveMonths) -> Figure? {
  claim (result is none) == (every period: Period { yearly_figure(months, period) is none })
  claim if result is some(best) { yearly_figure(months, best.period) == best.yearly }
  claim every other: Period {
    if result is some(best) and yearly_figure(months, other) is some(yearly) {
      best.yearly < yearly or (best.yearly == yearly and best.period.months <= other.months)
    }
  }

  // The shortest comes first, and `min_by` keeps the first of a tie.
  Period.all
    .filter_map(period => Figure { period, yearly: try yearly_figure(months, period) })
    .min_by(figure => figure.yearly)
}

// Nobody is worse off for handing in another month, however much they earned in it.
pub proof fn another_month_never_hurts(before: TwelveMonths, after: TwelveMonths) {
  require every i in 0..12 {
    if before[i] is :accepted(_) { after[i] == before[i] }
  }

  claim if most_favorable(before) is some(was) {
    most_favorable(after) is some(now) and now.yearly <= was.yearly
  }
}

// Nobody gets a result by leaving a month out.
pub proof fn a_blank_month_is_never_counted(months: TwelveMonths) {
  claim if most_favorable(months) is some(best) {
    every i in 0..best.period.months { months[i] is not :blank }
  }
}

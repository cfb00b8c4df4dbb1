// How figures and months are written.
import locale
import time { YearMonth }
import ../../share/bands { band_name }
import ../../share/basis { Basis }
import ../../share/money { Usd }
import ../../share/month { Month }
import ../../share/periods { Standing }
import ../../share/season { Season }

// Cents are shown only if there are some.
pub fn dollars(amount: Usd) -> Text {
  locale.money(amount, "USD", decimals: if amount.units % 100 == 0 { 0 } else { 2 })
}

pub fn people_count(size: Int) -> Text { size.with_noun("person", "people") }
pub fn month_count(count: Int) -> Text { count.with_noun("month", "months") }

pub fn month_name(date: YearMonth) -> Text { "{locale.month_name(date.month)} {date.year}" }

pub fn short_month_name(date: YearMonth) -> Text {
  "{locale.month_name(date.month, short: true)} {date.year}"
}

pub fn months_from(first: YearMonth, last: YearMonth) -> Text {
  if first == last { month_name(first) } else { "{month_name(first)} to {month_name(last)}" }
}

pub fn season_name(season: Season) -> Text { months_from(season.first, season.last) }

// A month's standing as a class, which gives it its color, and as a label.
pub table standing_class(standing: Standing) -> Literal {
  :blank       => "blank"
  :waiting(_)  => "waiting"
  :returned(_) => "returned"
  :accepted(_) => "accepted"
}

pub table standing_label(standing: Standing) -> Str {
  :blank       => "Not handed in"
  :waiting(_)  => "Waiting for review"
  :returned(_) => "Returned"
  :accepted(_) => "Accepted"
}

pub fn income_text(month: Month) -> Text {
  amount = month.amount() else return "—"
  if amount == 0 { "No income" } else { dollars(amount) }
}

pub fn basis_lines(basis: Basis) -> List<Text> {
  months = List.filled_by(basis.amounts.size, back => {
    date = basis.last_month.plus_months(-back) else panic("nobody applied in the year 0")
    "{month_name(date)}: {dollars(basis.amounts[back])}"
  })

  [
    "{people_count(basis.size)} · {basis.period.title}",
    months.join(" · "),
    "{dollars(basis.yearly)} a year · {band_name(basis.estimate.band)}, with a limit of {dollars(basis.estimate.limit)}",
  ]
}

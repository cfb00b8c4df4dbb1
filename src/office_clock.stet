// Months by the office's clock, whose time zone is the server's TZ.
import time { YearMonth }
import server/backend { ServerZone }

// The month that it is where the office is.
pub fn month_at(now: Moment, zone: ServerZone) -> YearMonth { zone.to_local(now).date.year_month() }

pub fn last_full_month(now: Moment, zone: ServerZone) -> YearMonth {
  month_at(now, zone).plus_months(-1) else panic("the clock is in the year 0")
}

// Which season an application belongs to, and whether it can still be granted.
import time { YearMonth }
import ./season { Season }

pub type Timing = no_seasons | outside | in_time(Season) | expired(Season)

pub fn Timing.season(self) -> Season? {
  if self is :in_time(season) | :expired(season) { season } else { none }
}

pub fn season_in(seasons: [Season], month: YearMonth) -> Season? {
  claim if result is some(found) { seasons.has(found) and found.first <= month <= found.last }
  claim if result is none {
    every season in seasons { month < season.first or month > season.last }
  }

  seasons.first_where(it => it.first <= month <= it.last)
}

// Both months are by the office's clock.
pub fn timing_of(seasons: [Season], applied_in: YearMonth, this_month: YearMonth) -> Timing {
  claim (result is :no_seasons) == seasons.is_empty()
  claim result.season() == season_in(seasons, applied_in)
  claim if result.season() is some(season) {
    (result is :expired(_))
      == (this_month.year * 12 + this_month.month > season.last.year * 12 + season.last.month + 1)
  }

  if seasons.is_empty() { return :no_seasons }
  season = season_in(seasons, applied_in) else return :outside
  if season.last.months_until(this_month) > 1 { :expired(season) } else { :in_time(season) }
}

// The season that the office's list starts on: the latest that has begun, or else the next.
pub fn usual_season(seasons: [Season], this_month: YearMonth) -> Season? {
  claim (result is none) == seasons.is_empty()
  claim if result is some(usual) {
    seasons.has(usual) and every other in seasons {
      if usual.first <= this_month {
        other.first <= usual.first or other.first > this_month
      } else {
        other.first >= usual.first
      }
    }
  }

  begun = seasons.filter(it => it.first <= this_month)
  if begun.is_empty() { seasons.min_by(it => it.first) } else { begun.max_by(it => it.first) }
}

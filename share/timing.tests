fn month(text: Str) -> YearMonth { YearMonth.parse(text) else panic("that isn't a month") }

const autumn = Season { id: 2, first: month("2026-10"), last: month("2026-12") }
const spring = Season { id: 1, first: month("2027-01"), last: month("2027-04") }
const forever = Season { id: 3, first: month("2028-01"), last: month("9999-12") }

fn timing_at(applied_in: Str, this_month: Str) -> Timing {
  timing_of([autumn, spring, forever], month(applied_in), month(this_month))
}

test timing_at {
  "2026-09", "2026-10" => :outside
  "2026-10", "2026-10" => :in_time(autumn)
  "2026-12", "2027-01" => :in_time(autumn)
  "2026-12", "2027-02" => :expired(autumn)
  "2027-01", "2027-05" => :in_time(spring)
  "2027-04", "2027-06" => :expired(spring)
  "2027-04", "2028-04" => :expired(spring)
  "2027-05", "2027-05" => :outside
  "2028-01", "9999-12" => :in_time(forever)
}

expect timing_of([], month("2020-01"), month("2030-01")) == :no_seasons

fn usual_at(this_month: Str) -> Int? {
  usual_season([spring, forever, autumn], month(this_month))?.id
}

test usual_at {
  "2026-09" => autumn.id
  "2026-12" => autumn.id
  "2027-01" => spring.id
  "2027-12" => spring.id
}

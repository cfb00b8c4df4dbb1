import ./bands { example_bands }
import ./periods { accepted, starting_with }

// These are the months of 2026, so the latest is month 12.
pub fn dated(latest_first: TwelveMonths) -> Months {
  List.filled_by(12, i => Month {
    date: YearMonth { year: 2026, month: 12 - i },
    standing: latest_first[i],
  })
}

fn for_two(latest_first: TwelveMonths) -> Assessment {
  assess(dated(latest_first), 2, example_bands)
}

test "the lowest figure decides the band, by the household's size" {
  months = accepted([3000, 1000, 1000])  // $36,000 by one month, and $20,000 by three
  expect for_two(months).outcome == :in_band(Estimate { band: 1, help: 600, limit: 24_000 })
  expect assess(dated(months), 3, example_bands).outcome.estimate()?.help == 900
}

test "it says why there's no help" {
  expect for_two(starting_with([:waiting(0)])).outcome == :no_period
  expect for_two(accepted([3000])).outcome == :over_limit(32_000)
  expect assess(dated(accepted([0])), 2, []).outcome == :no_bands
}

test "blank and returned months are missing, and waiting ones aren't" {
  periods = for_two(starting_with([:waiting(1), :returned(1), :blank, :accepted(0)])).periods
  expect periods.map(it => it.missing.map(date => "{date.month}").join(" "))
    == ["", "11 10", "11 10 8 7 6 5 4 3 2 1"]
  expect periods.all(it => it.waiting == [YearMonth { year: 2026, month: 12 }])
}

test "the room in a period leaves out what's waiting, but not what was returned" {
  // $30,000 is in the third band, and the second ends at $24,000, or $6,000 in three months.
  periods = for_two(starting_with([:accepted(2500), :waiting(1000), :returned(9000)])).periods
  expect periods.map(it => it.chance?.room) == [none, 2500, 20_500]
  expect for_two(starting_with([:accepted(2500), :waiting(3500.01)])).periods[1].chance is none
  expect for_two(starting_with([:accepted(2500), :waiting(3500)])).periods[1].chance?.room == 0
  expect for_two(accepted([100])).periods.all(it => it.chance is none)
}

fn help_of(amounts: [Amount], size: HouseholdSize) -> Usd {
  assess(dated(accepted(amounts)), size, example_bands).outcome.estimate()?.help else 0
}

test "using all the room gets the help that was held out, and a cent more doesn't" (
  size: HouseholdSize,
  dimes: u16,
) {
  latest = Usd.units(Int(dimes) * 10)
  shown = assess(dated(accepted([latest])), size, example_bands).periods[each(1, 2)]
  var amounts = List<Amount>.filled(shown.period.months, 0)
  amounts[0] = latest
  if shown.chance is some(offered) {
    amounts[1] = offered.room
    expect help_of(amounts, size) == offered.help
    amounts[2] = 0.01
    expect help_of(amounts, size) < offered.help
  } else {
    expect help_of(amounts, size) == help_of([latest], size)
  }
}

test "a limit that doesn't divide by four leaves its odd cents out of the room" {
  var bands = copy example_bands
  bands[1].limits[1] = 24_000.03
  expect assess(dated(accepted([2500])), 2, bands).periods.map(it => it.chance?.room)
    == [none, 3500, 21_500.03]
}

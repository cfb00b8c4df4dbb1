import ./bands { example_bands }
import ./periods { Standing, accepted, starting_with }

// These are the months of 2026, so the latest is month 12.
fn dated(latest_first: TwelveMonths) -> Months {
  List.filled_by(12, i => Month {
    date: YearMonth { year: 2026, month: 12 - i },
    standing: latest_first[i],
  })
}

fn for_two(latest_first: TwelveMonths) -> Assessment {
  assess(dated(latest_first), 2, example_bands)
}

test "the lowest figure decides the band, by the household's size" {
  months = accepted([3000, 1000, 1000])  // $36,000 by one month, and $20,000 by three
  expect for_two(months).outcome == :awarded(Award { band: 1, help: 600, limit: 24_000 })
  expect assess(dated(months), 3, example_bands).outcome.award()?.help == 900
}

test "it says why there's no help" {
  expect for_two(starting_with([:waiting(0)])).outcome == :no_period
  expect for_two(accepted([3000])).outcome == :over_limit(32_000)
  expect assess(dated(accepted([0])), 2, []).outcome == :no_bands
}

test "blank and returned months are missing, and waiting ones aren't" {
  periods = for_two(starting_with([:waiting(1), :returned(1), :blank, :accepted(0)])).periods
  expect periods.map(it => it.missing.map(date => "{date.month}").join(" "))
    == ["", "11 10", "11 10 8 7 6 5 4 3 2 1"]
  expect periods.all(it => it.waiting == [YearMonth { year: 2026, month: 12 }])
}

test "the room in a period leaves out what's waiting, but not what was returned" {
  // $30,000 is in the third band, and the second ends at $24,000, or $6,000 in three months.
  periods = for_two(starting_with([:accepted(2500), :waiting(1000), :returned(9000)])).periods
  expect periods.map(it => it.chance?.room) == [none, 2500, 20_500]
  expect for_two(starting_with([:accepted(2500), :waiting(3500.01)])).periods[1].chance is none
  expect for_two(starting_with([:accepted(2500), :waiting(3500)])).periods[1].chance?.room == 0
  expect for_two(accepted([100])).periods.all(it => it.chance is none)
}

test "using all the room gets the help that was held out, and a cent more doesn't" (
  size: HouseholdSize,
  dimes: u16,
) {
  latest = Usd.units(Int(dimes) * 10)
  offered = assess(dated(accepted([latest])), size, example_bands).periods[1].chance else return
  at_limit = assess(dated(accepted([latest, offered.room, 0])), size, example_bands)
  over = assess(dated(accepted([latest, offered.room, 0.01])), size, example_bands)
  expect at_limit.outcome.award()?.help == offered.help
  expect (over.outcome.award()?.help else 0) < offered.help
}

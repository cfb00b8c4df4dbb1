// Returns twelve months that begin with these, latest first. The rest are blank.
pub fn starting_with(latest: [Standing]) -> TwelveMonths {
  List.filled_by(12, i => copy (latest.get(i) else Standing.blank))
}

pub fn accepted(amounts: [Amount]) -> TwelveMonths {
  starting_with(amounts.map(amount => Standing.accepted(amount)))
}

test "each period is converted to a year, to the cent" {
  months = accepted([1000.01, 200, 30, 4, 4, 4, 4, 4, 4, 4, 4, 5])
  expect Period.all.map(period => yearly_figure(months, period)) == [12_000.12, 4920.04, 1267.01]
}

test "one month that isn't accepted keeps its periods from counting" {
  gap = each(Standing.blank, Standing.waiting(0), Standing.returned(0))
  expect most_favorable(starting_with([:accepted(900), :accepted(0), gap]))
    == Figure { period: :one_month, yearly: 10_800 }

  var months = accepted([0; 12])
  months[each(0..12)] = gap
  expect yearly_figure(months, :twelve_months) is none
}

test "a month with no income counts, and a blank one doesn't" {
  expect most_favorable(accepted([0])) == Figure { period: :one_month, yearly: 0 }
  expect most_favorable(accepted([])) is none
}

test "a tie goes to the shorter period, and a cent breaks it" {
  expect most_favorable(accepted([500; 12]))?.period == :one_month
  expect most_favorable(accepted([500, 500, 499.99]))?.period == :three_months
  expect most_favorable(accepted([3, 0, 0, 1, 1, 1, 1, 1, 1, 1, 1, 1]))?.period == :three_months
  expect most_favorable(accepted([3, 0, 0, 1, 1, 1, 1, 1, 1, 1, 1, 0.99]))?.period == :twelve_months
}

import ./assessment { dated }
import ./bands { example_bands }
import ./periods { accepted, starting_with }

// Two people get $900 up to $16,000, $600 up to $24,000 and $350 up to $32,000.
fn for_two(latest_first: TwelveMonths, bands: [Band] = example_bands) -> Advice {
  advise(assess(dated(latest_first), 2, bands), dated(latest_first), :no_seasons)
}

fn period_to_open(latest_first: TwelveMonths) -> Period? {
  if for_two(latest_first) is :hand_in(period, _) { period } else { none }
}

test "a household is sent to the shortest period that could help, until none could" {
  expect period_to_open(accepted([])) == :one_month
  expect period_to_open(starting_with([:waiting(0)])) == :three_months
  expect period_to_open(accepted([8000])) == :three_months
  expect period_to_open(accepted([8000.01])) == :twelve_months
  expect period_to_open(accepted([32_000])) == :twelve_months
  expect for_two(accepted([32_000.01])) == :nothing_would_help
}

test "with nothing worth handing in, it says what the household is waiting for" {
  expect for_two(starting_with([:accepted(0), :waiting(5)])) == :has_most_help
  expect for_two(starting_with([:accepted(2000), :waiting(40_000)])) == :wait_for_review(1)
  expect for_two(accepted([2000; 12]), bands: []) == :wait_for_bands
}

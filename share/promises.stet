// Proves that what a household is told about its missing months comes true. Each lemma compares its
// months with any that they could turn into, which it calls `later`.
part of assessment

// The help that a yearly figure gets, which is nothing if there's no figure or it fits no band.
pub spec fn help_for(yearly: Usd?, size: HouseholdSize, bands: [Band]) -> Usd {
  if yearly is some(figure) and find_band(bands, size, figure) is some(band) {
    bands[band].help
  } else {
    Usd.units(0)
  }
}

pub spec fn help_with(months: TwelveMonths, size: HouseholdSize, bands: [Band]) -> Usd {
  help_for(most_favorable(months)?.yearly, size, bands)
}

// Whether the period has come to count, with every month that was waiting or accepted as it was.
pub spec fn completes(months: Months, later: TwelveMonths, period: Period) -> Bool {
  every i in 0..period.months {
    match months[i].standing {
      :waiting(amount) | :accepted(amount) => later[i] == :accepted(amount)
      :blank | :returned(_) => later[i] is :accepted(_)
    }
  }
}

// What the period's missing months turned out to come to.
pub spec fn missing_cents(months: Months, later: TwelveMonths, period: Period) -> Int {
  range_list(0, period.months).sum(i => if months[i].standing is :blank | :returned(_) {
    handed_in_cents(later[i])
  } else {
    0
  })
}

spec fn handed_in_cents(standing: Standing) -> Int {
  match standing {
    :waiting(amount) | :accepted(amount) => amount.units
    :blank | :returned(_) => 0
  }
}

// Once a household has a result, completing a period raises its help just when the missing months
// fit in the room that it was shown. So if it was shown none, that period can't raise the help.
pub proof fn the_room_is_exact(
  months: Months,
  size: HouseholdSize,
  bands: [Band],
  shown: PeriodResult,
  later: TwelveMonths,
) {
  require are_usable(bands) and assess(months, size, bands).periods.has(shown)
  require assess(months, size, bands).best is not none and completes(months, later, shown.period)

  spec help_now = help_with(standings(months), size, bands)
  spec by_period = help_for(yearly_figure(later, shown.period), size, bands)
  claim if shown.chance is some(offer)
      and missing_cents(months, later, shown.period) <= offer.room.units {
    help_now < offer.help <= by_period <= help_with(later, size, bands)
  } else {
    by_period <= help_now
  }

  usable_bands_are_in_order(bands, size)
  the_figure_adds_up(months, later, shown.period)
  spec better = next_better(assess(months, size, bands).outcome, bands)
  prove shown.chance
    == if better is some(band) { chance(months, shown.period, band, size) } else { none }
  prove yearly_figure(later, shown.period) is some(figure)
      and ((better is some(band) and figure <= band.limit(size))
        == (shown.chance is some(offer)
          and missing_cents(months, later, shown.period) <= offer.room.units)) by {
    cases shown.period
  }

  prove by_period <= help_with(later, size, bands)
}

proof fn the_figure_adds_up(months: Months, later: TwelveMonths, period: Period) {
  require completes(months, later, period)

  spec so_far = months[..period.months].sum(it => handed_in_cents(it.standing))
  claim missing_cents(months, later, period) >= 0
  claim yearly_figure(later, period) is some(yearly)
      and yearly.units == (so_far + missing_cents(months, later, period)) * period.times_a_year by {
    cases period
  }
}

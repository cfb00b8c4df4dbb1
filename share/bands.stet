// The office's income bands, and which one a yearly figure falls in.
import json { Json }
import ./household { HouseholdSize }
import ./money { Amount, Usd }

pub const listed_sizes = 6
pub const max_bands = 8

// The most yearly income that's in a band, for a household of one, of two, and so on.
pub type Limits = List<Amount> where it.size == listed_sizes

// A larger household's limit goes up by `per_extra_person`. The id only tells a form's rows apart,
// and people know a band by its place in the list.
pub data Band { key id: Int, help: Amount, limits: Limits, per_extra_person: Amount }

pub Band is Json

pub fn Band.limit(self, size: HouseholdSize) -> Usd {
  claim if size <= 6 {
    result == @limits[size - 1]
  } else {
    result == @limits[5] + @per_extra_person * (size - 6)
  }

  listed = min(size, listed_sizes)
  @limits[listed - 1] + @per_extra_person * (size - listed)
}

// Whether people would see no difference, as when a band is removed and typed in again.
pub fn have_same_figures(some_bands: [Band], others: [Band]) -> Bool {
  claim result
    == (some_bands.size == others.size and every i, band in some_bands {
      band.help == others[i].help
        and band.limits == others[i].limits
        and band.per_extra_person == others[i].per_extra_person
    })

  some_bands.map(band => Band { ..band, id: 0 }) == others.map(band => Band { ..band, id: 0 })
}

pub fn band_name(position: Int) -> Text { "Band {position + 1}" }

// Returns the position of the first band that the figure fits, or none if it's over them all.
pub fn find_band(bands: [Band], size: HouseholdSize, yearly: Usd) -> Size? {
  claim if result is some(found) { found < bands.size and yearly <= bands[found].limit(size) }
  claim every i in 0..(result else bands.size) { yearly > bands[i].limit(size) }

  bands.find_where(band => yearly <= band.limit(size))
}

// Without this, the lowest figure might not be the most favorable.
pub spec fn help_falls(bands: [Band]) -> Bool {
  every j in 0..bands.size {
    every i in 0..j { bands[i].help > bands[j].help }
  }
}

// Without this, a figure that's over one band's limit might be within a better one's.
pub spec fn limits_rise(bands: [Band], size: HouseholdSize) -> Bool {
  every j in 0..bands.size {
    every i in 0..j { bands[i].limit(size) < bands[j].limit(size) }
  }
}

// Nobody gets less help for earning less.
pub proof fn a_lower_figure_never_gets_less(
  bands: [Band],
  size: HouseholdSize,
  low: Usd,
  high: Usd,
) {
  require help_falls(bands) and low <= high
  claim if find_band(bands, size, high) is some(richer) {
    find_band(bands, size, low) is some(poorer) and bands[poorer].help >= bands[richer].help
  }
}

// Nobody gets less help for having more people to keep on the same income.
pub proof fn a_larger_household_never_gets_less(
  bands: [Band],
  small: HouseholdSize,
  large: HouseholdSize,
  yearly: Usd,
) {
  require are_usable(bands) and small <= large
  claim if find_band(bands, small, yearly) is some(was) {
    find_band(bands, large, yearly) is some(now) and bands[now].help >= bands[was].help
  }

  usable_bands_are_in_order(bands, small)
}

// What an admin may save, in terms of the figures that they type.
pub spec fn are_usable(bands: [Band]) -> Bool {
  1 <= bands.size <= 8
    and Set.of(bands.map(band => band.id)).size == bands.size
    and (every band in bands { band.help > 0 and grows_with_size(band) })
    and (every i in 1..bands.size { is_step_up(bands[i - 1], bands[i]) })
}

spec fn grows_with_size(band: Band) -> Bool {
  every i in 1..6 { band.limits[i - 1] <= band.limits[i] }
}

spec fn is_step_up(lower: Band, band: Band) -> Bool {
  lower.help > band.help
    and lower.per_extra_person <= band.per_extra_person
    and every i in 0..6 { lower.limits[i] < band.limits[i] }
}

// Comparing each band with the one before is enough, even for a size that isn't listed.
pub proof fn usable_bands_are_in_order(bands: [Band], size: HouseholdSize) {
  require are_usable(bands)
  claim help_falls(bands) and limits_rise(bands, size)

  prove every i in 1..bands.size { bands[i - 1].limit(size) < bands[i].limit(size) }
}

// Says what's wrong with a list of bands, or returns none if it can be used.
pub fn problem(bands: [Band]) -> Text? {
  claim (result is none) == are_usable(bands)

  if not (1 <= bands.size <= max_bands) { return "Set from 1 to {max_bands} bands." }
  if Set.of(bands.map(band => band.id)).size < bands.size { return "A band is listed twice." }

  for position, band in bands {
    name = band_name(position)
    if band.help == 0 { return "{name} has to give some help." }
    for i in 1..listed_sizes {
      if band.limits[i] < band.limits[i - 1] {
        return "{name}'s limit for {i + 1} people can't be lower than its limit for {i}."
      }
    }

    if position > 0 and problem_above(bands[position - 1], band) is some(fault) {
      return "{name} {fault} than {band_name(position - 1)}."
    }
  }

  none
}

fn problem_above(lower: Band, band: Band) -> Text? {
  claim (result is none) == is_step_up(lower, band)

  if band.help >= lower.help { return "has to give less help" }
  for i in 0..listed_sizes {
    if band.limits[i] <= lower.limits[i] {
      return "needs a higher limit for {(i + 1).with_noun("person", "people")}"
    }
  }

  if band.per_extra_person < lower.per_extra_person {
    return "can't add less for each extra person"
  }

  none
}

// Made-up figures, for a new office to start from.
pub const example_bands: List<Band> = [
  Band {
    id: 1,
    help: 900,
    limits: [12_000, 16_000, 20_000, 24_000, 28_000, 32_000],
    per_extra_person: 4000,
  },
  Band {
    id: 2,
    help: 600,
    limits: [18_000, 24_000, 30_000, 36_000, 42_000, 48_000],
    per_extra_person: 5000,
  },
  Band {
    id: 3,
    help: 350,
    limits: [24_000, 32_000, 40_000, 48_000, 56_000, 64_000],
    per_extra_person: 6000,
  },
]

test "a figure on a limit is in that band, and a cent more is in the next" {
  figures: List<Usd> = [0, 16_000, 16_000.01, 24_000, 24_000.01, 32_000, 32_000.01]
  expect figures.map(yearly => find_band(example_bands, 2, yearly)) == [0, 0, 1, 1, 2, 2, none]
  expect find_band([], 2, 0) is none
}

test "a limit goes by the household's size, and keeps rising past the listed ones" {
  sizes: List<HouseholdSize> = [1, 6, 7, 30]
  expect sizes.map(size => example_bands[1].limit(size)) == [18_000, 48_000, 53_000, 168_000]
}

fn problem_with_second(change: fn(edit Band)) -> Text? {
  var bands = copy example_bands
  change(edit bands[1])
  problem(bands)
}

test "bands that are out of order are refused, with the reason" {
  expect problem(example_bands) is none
  expect problem([]) == "Set from 1 to 8 bands."
  expect problem_with_second(band => band.id = 1) == "A band is listed twice."
  expect problem_with_second(band => band.help = 0) == "Band 2 has to give some help."
  expect problem_with_second(band => band.help = 900) == "Band 2 has to give less help than Band 1."
  expect problem_with_second(band => band.limits[0] = 12_000)
    == "Band 2 needs a higher limit for 1 person than Band 1."
  expect problem_with_second(band => band.limits[5] = 41_000)
    == "Band 2's limit for 6 people can't be lower than its limit for 5."
  expect problem_with_second(band => band.per_extra_person = 3999)
    == "Band 2 can't add less for each extra person than Band 1."
}

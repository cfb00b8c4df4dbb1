// What an applicant should do next. The page only puts it into words.
import time { YearMonth }
import ./assessment {
  Assessment, Months, PeriodResult, assess, completes, help_with, standings, the_room_is_exact,
}
import ./bands { Band, are_usable, usable_bands_are_in_order }
import ./household { HouseholdSize }
import ./periods { Period, TwelveMonths, most_favorable }
import ./timing { Timing }

pub type Advice =
  | has_expired
  | is_outside_seasons
  | has_most_help
  | hand_in(period: Period, missing: List<YearMonth>)
  | wait_for_review(months: Int)
  | wait_for_bands
  | nothing_would_help

pub fn advise(assessment: Assessment, months: Months, timing: Timing) -> Advice {
  claim (result is :has_expired) == (timing is :expired(_))
  claim (result is :is_outside_seasons) == (timing is :outside)

  // Once there's a result, nobody is sent to gather months that couldn't raise it.
  claim if result is :hand_in(period, missing) {
    not missing.is_empty() and any shown in assessment.periods {
      shown.period == period
        and shown.missing == missing
        and (shown.chance is not none or assessment.outcome is :no_period | :no_bands)
    }
  }

  claim (result is :has_most_help)
    == (timing is :no_seasons | :in_time(_)
      and assessment.outcome is :in_band(estimate)
      and estimate.band == 0)
  claim if result is :wait_for_bands { assessment.outcome is :no_bands }
  claim if result is :wait_for_review(count) {
    count > 0 and count == months.count(month => month.standing is :waiting(_))
  }

  if timing is :expired(_) { return :has_expired }
  if timing is :outside { return :is_outside_seasons }
  if assessment.outcome.estimate()?.band == 0 { return :has_most_help }
  if worth_opening(assessment) is some(next) { return :hand_in(next.period, next.missing) }
  waiting = months.count(month => month.is_waiting())
  if waiting > 0 { return :wait_for_review(waiting) }
  if assessment.outcome is :no_bands { :wait_for_bands } else { :nothing_would_help }
}

// Picks the shortest period that's worth the trouble. Until there's a result, any of them may be.
fn worth_opening(assessment: Assessment) -> PeriodResult? {
  is_undecided = assessment.outcome is :no_period | :no_bands
  assessment.periods.first_where(
    it => not it.missing.is_empty() and (is_undecided or it.chance is not none)
  )
}

// Nobody is told that nothing more is needed while any months that they could still hand in, with
// any amounts, would get them more help.
pub proof fn nobody_stops_too_soon(
  months: Months,
  size: HouseholdSize,
  bands: [Band],
  timing: Timing,
  later: TwelveMonths,
) {
  require bands.is_empty() or are_usable(bands)
  require every i in 0..12 {
    if months[i].standing is :accepted(_) { later[i] == months[i].standing }
  }

  claim if advise(assess(months, size, bands), months, timing) is :has_most_help
      | :nothing_would_help {
    help_with(later, size, bands) <= help_with(standings(months), size, bands)
  }

  if bands.is_empty() { return }
  usable_bands_are_in_order(bands, size)
  spec assessment = assess(months, size, bands)
  if advise(assessment, months, timing) is :nothing_would_help
      and most_favorable(later) is some(best) {
    prove every i in 0..12 { months[i].standing is not :waiting(_) }
    prove assessment.best is not none
    spec shown = assessment.periods[Int(best.period)]
    prove shown.period == best.period
    prove completes(months, later, best.period)
    if shown.missing.is_empty() {
      // That period counts already, so its figure stays as it is.
      prove shown.waiting.is_empty()
      prove shown.yearly is not none
      prove every i in 0..best.period.months { later[i] == standings(months)[i] }
      prove shown.yearly == best.yearly by { cases best.period }
    } else {
      prove shown.chance is none
      the_room_is_exact(months, size, bands, shown, later)
    }
  }
}

// The three periods side by side: what each comes to, or which months it still needs.
import time { YearMonth }
import ../../share/assessment { Assessment, Outcome, PeriodResult }
import ./words { dollars, month_count }

// `missing_month` draws each month that's still to be handed in.
pub view PeriodCards(assessment: Assessment, missing_month: view(YearMonth)) {
  <div class="periods">
    for measured in assessment.periods {
      period = measured.period
      is_best = assessment.best?.period == period
      <article
        class="period {period.name}"
        class.best={is_best}
        class.roomy={measured.missing.size > 3}
      >
        <div class="row">
          <h3>{period.title}</h3>
          if is_best { <span class="badge success end">"Most favorable"</span> }
        </div>
        if measured.yearly is some(yearly) {
          <p class="figure">"{dollars(yearly)} "<small>"a year"</small></p>
          <p class="muted">
            "{dollars(measured.accepted_total)} in {month_count(period.months)} × {period.times_a_year}"
          </p>
        } else {
          <Unfinished measured={measured} missing_month={missing_month}/>
          if prospect(measured, assessment.outcome) is some(text) {
            <p class="prospect" class.muted={measured.chance is none}>{text}</p>
          }
        }
      </article>
    }
  </div>
}

view Unfinished(measured: PeriodResult, missing_month: view(YearMonth)) {
  live accepted = measured.period.months - measured.missing.size - measured.waiting.size

  <p class="figure pending">"Doesn't count yet"</p>
  <p class="muted">
    "{@accepted} of {measured.period.months} accepted"
    if not measured.waiting.is_empty() { ", {measured.waiting.size} waiting for review" }
  </p>
  if not measured.missing.is_empty() {
    <div class="missing">
      <small>"Missing:"</small>
      for date in measured.missing key date { missing_month(date) }
    </div>
  }
}

// Says whether finishing a period could change the result, once there is one.
fn prospect(measured: PeriodResult, outcome: Outcome) -> Text? {
  if outcome is :no_period | :no_bands { return none }
  chance = measured.chance else return "On the amounts so far, this period wouldn't raise the help."
  rise = "the help rises to at least {dollars(chance.help)}"
  match measured.missing.size {
    0 => "If what's waiting is accepted, {rise}."
    1 => "If the missing month comes to {dollars(chance.room)} or less, {rise}."
    else => "If the missing months add up to {dollars(chance.room)} or less, {rise}."
  }
}

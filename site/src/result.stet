// The help that a household gets and why, and what its applicant should do next.
import time { YearMonth }
import ../../share/advice { Advice, advise }
import ../../share/award { award_for, is_estimate }
import ../../share/bands { band_name }
import ../../share/month { Month }
import ../../share/periods { Period }
import ../../src/results { Application, Offer }
import ./grant_button { GrantButton }
import ./typed_text { isolated }
import ./words { dollars, month_count, month_name, people_count, season_name }

pub view ResultPanel(application: Application, children: view()) {
  live assessment = application.assessment

  <div class="result">
    <div class="verdict" role="status">
      <p class="eyebrow">
        if shows_estimate(application) { "Estimate of heating help" } else { "Heating help" }
      </p>
      match @assessment.outcome {
        :in_band(estimate) => <h2 class="help">
          "{dollars(estimate.help)} "<small>{band_name(estimate.band)}</small>
        </h2>
        :over_limit(_) => <h2>"Over the income limit"</h2>
        :no_period | :no_bands => <h2>"No result yet"</h2>
      }
      <p class="why">{explanation(application)}</p>
      if grant_status(application) is some(text) { <p class="granted">{text}</p> }
      if application.timing.season() is some(season) {
        <p class="season muted">"Season: {season_name(season)}"</p>
      }
    </div>
    children()
  </div>
}

fn shows_estimate(application: Application) -> Bool {
  help = application.assessment.outcome.estimate()?.help
  is_estimate(help, application.timing, application.awards)
}

// Says how the result stands to the award for the application's season.
fn grant_status(application: Application) -> Text? {
  awarded = award_for(application.awards, application.timing.season()?.id)?.amount
  if shows_estimate(application) {
    amount = awarded else return "This is an estimate, and hasn't been granted."
    return "This is an estimate. The award is {dollars(amount)}."
  }

  amount = try awarded
  if amount == application.assessment.outcome.estimate()?.help { return "This has been granted." }
  "The award is still {dollars(amount)}."
}

fn explanation(application: Application) -> Text {
  household = people_count(application.details.size)
  conclusion: Text = match application.assessment.outcome {
    :in_band(estimate) =>
      "{band_name(estimate.band)} goes up to {dollars(estimate.limit)} for {household}."
    :over_limit(limit) => "The highest band ends at {dollars(limit)} for {household}."
    :no_bands => "The office hasn't set its bands yet."
    :no_period => "Every period includes {month_name(application.months[0].date)}, so that month has to be accepted first."
  }

  best = application.assessment.best else return conclusion
  "The lowest yearly figure is {dollars(best.yearly)}, from the {best.period.title.lower_ascii()}. {conclusion}"
}

pub view NextStep(application: Application, on.open: YearMonth, on.apply_again) {
  live advice = advise(application.assessment, application.months, application.timing)
  live next = next_month(@advice, application.months)

  <div class="next">
    <p class="eyebrow">"What's next"</p>
    if @advice is :hand_in(period, missing)
        and @next is some(month)
        and month.standing is :returned(_) {
      <p class="advice">"{month_name(month.date)} was returned: “{isolated(month.reason)}”"</p>
      <p class="muted">{why_to_fix(period, missing.size)}</p>
      <button class="primary" on.click={on.open(month.date)}>"Fix {month_name(month.date)}"</button>
    } else {
      <p class="advice">{advice_text(@advice, shows_estimate(application))}</p>
      if @advice is :has_expired | :is_outside_seasons {
        if application.open_season is some(season) {
          <p>"Apply again for the season that's open, {season_name(season)}."</p>
          <button class="primary" on.click={await on.apply_again()}>"Apply again"</button>
        } else {
          <p class="muted">"No season is open now."</p>
        }
      }
      if @next is some(month) {
        <button class="primary" on.click={on.open(month.date)}>
          "Hand in {month_name(month.date)}"
        </button>
      }
    }
  </div>
}

// What a caseworker has in place of the applicant's next step.
pub view GrantStep(application: Application, offer: Offer?) {
  if application.timing is :no_seasons { return }

  <div class="next">
    <p class="eyebrow">"What's next"</p>
    if application.timing is :expired(_) {
      <p class="advice">"This application has expired, so it can't be granted."</p>
    } else if application.timing is :outside {
      <p class="advice">"This application was made outside a season, so it can't be granted."</p>
    } else if offer is some(shown) and shown.basis.estimate.help > shown.awarded {
      rise = shown.basis.estimate.help - shown.awarded
      <p class="advice">"Granting this result takes {dollars(rise)} from the fund."</p>
      <GrantButton offer={shown}/>
    } else {
      <p class="advice">"There's nothing to grant."</p>
    }
  </div>
}

fn next_month(advice: Advice, months: [Month]) -> Month? {
  :hand_in(_, missing) = advice else return none
  months.first_where(month => month.date == missing.first())
}

fn why_to_fix(period: Period, missing: Size) -> Text {
  if missing == 1 { return "Fix it to open up the {period.months}-month period." }
  "It's one of {month_count(missing)} that the {period.months}-month period still needs."
}

fn advice_text(advice: Advice, is_estimated: Bool) -> Text {
  match advice {
    :has_expired => "Your application has expired, so it can't be granted any more."
    :is_outside_seasons => "You applied outside a season, so this application can't be granted."
    :has_most_help if is_estimated =>
      "Nothing more is needed. Your estimate is already the most help that the office gives."
    :has_most_help => "Nothing more is needed. You already get the most help that the office gives."
    :hand_in(period, missing) =>
      "Hand in {month_count(missing.size)} to open up the {period.months}-month period."
    :wait_for_review(count) => "Nothing for now. A caseworker has {month_count(count)} to review."
    :wait_for_bands => "Nothing for now. The rest is up to the office."
    :nothing_would_help => "Nothing more is needed. No other period could get you more help."
  }
}

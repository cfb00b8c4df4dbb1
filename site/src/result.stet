// The help that a household gets and why, and what its applicant should do next.
import time { YearMonth }
import ../../share/assessment { Assessment }
import ../../share/bands { band_name }
import ../../src/results { Application }
import ./words { dollars, month_count, month_name, people_count }

pub view ResultPanel(application: Application, children: view()) {
  live assessment = application.assessment

  <div class="result">
    <div class="verdict" role="status">
      <p class="eyebrow">"Heating help"</p>
      match @assessment.outcome {
        :awarded(award) => <h2 class="help">
          "{dollars(award.help)} "<small>{band_name(award.band)}</small>
        </h2>
        :over_limit(_) => <h2>"Over the income limit"</h2>
        :no_period | :no_bands => <h2>"No result yet"</h2>
      }
      <p class="why">{explanation(application)}</p>
    </div>
    children()
  </div>
}

fn explanation(application: Application) -> Text {
  household = people_count(application.details.size)
  conclusion: Text = match application.assessment.outcome {
    :awarded(award) => "{band_name(award.band)} goes up to {dollars(award.limit)} for {household}."
    :over_limit(limit) => "The highest band ends at {dollars(limit)} for {household}."
    :no_bands => "The office hasn't set its bands yet."
    :no_period => "Every period includes {month_name(application.months[0].date)}, so that month has to be accepted first."
  }

  best = application.assessment.best else return conclusion
  "The lowest yearly figure is {dollars(best.yearly)}, from the {best.period.title.lower_ascii()}. {conclusion}"
}

// `month` is the one to open, if there's one to hand in.
data Advice { text: Text, month: YearMonth? = none }

pub view NextStep(application: Application, on.open: YearMonth) {
  live advice = advise(application)

  <div class="next">
    <p class="eyebrow">"What's next"</p>
    <p class="advice">{@advice.text}</p>
    if @advice.month is some(date) {
      <button class="primary" on.click={on.open(date)}>"Hand in {month_name(date)}"</button>
    }
  </div>
}

fn advise(application: Application) -> Advice {
  assessment = application.assessment
  if assessment.outcome.award()?.band == 0 {
    return Advice {
      text: "Nothing more is needed. You already get the most help that the office gives.",
    }
  }

  if advise_opening(assessment) is some(advice) { return advice }
  waiting = application.months.count(month => month.is_waiting())
  if waiting > 0 {
    return Advice { text: "Nothing for now. A caseworker has {month_count(waiting)} to review." }
  }

  if assessment.outcome is :no_bands {
    return Advice { text: "Nothing for now. The rest is up to the office." }
  }

  Advice { text: "Nothing more is needed. No other period could get you more help." }
}

// Picks the shortest period that's worth the trouble. Until there's a result, any of them may be.
fn advise_opening(assessment: Assessment) -> Advice? {
  is_undecided = assessment.outcome is :no_period | :no_bands
  next = try assessment.periods.first_where(
    it => not it.missing.is_empty() and (is_undecided or it.chance is not none)
  )
  Advice {
    text: "Hand in {month_count(next.missing.size)} to open up the {next.period.months}-month period.",
    month: next.missing[0],
  }
}

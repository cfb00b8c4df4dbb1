// One household as a caseworker sees it.
import icons { Icon }
import ../../src/results
import ./household_header { HouseholdHeader }
import ./income_chart { IncomeChart }
import ./layout { Shell }
import ./month_list { MonthList }
import ./period_cards { PeriodCards }
import ./result { ResultPanel }
import ./review_buttons { AcceptAll, ReviewButtons }
import ./words { short_month_name }

view ReviewScreen(id: Text) at "/caseload/{id}" in Shell {
  live case = await Server.results.for_review(id)
  live application = @case.application

  <title>{@application.name}</title>
  <a class="back" href="/caseload"><Icon name={icons.arrow_left}/>"All households"</a>
  <HouseholdHeader title={@application.name} application={@application}/>
  if not @case.may_review {
    <p class="alert warning">"Another caseworker has to review your own household."</p>
  }
  <ResultPanel application={@application}>
    if @case.may_review { <AcceptAll application={@application}/> }
  </ResultPanel>
  <PeriodCards assessment={@application.assessment}>
    view missing_month(date) { <span class="badge">{short_month_name(date)}</span> }
  </PeriodCards>
  <h2>"Months"</h2>
  <IncomeChart months={@application.months} best={@application.assessment.best?.period}/>
  <MonthList household_id={id} months={@application.months}>
    view buttons(month) {
      if @case.may_review {
        <ReviewButtons application={@application} month={month}/>
      }
    }
  </MonthList>
}

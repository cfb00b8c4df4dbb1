// One household as a caseworker sees it.
import icons { Icon }
import ../../src/results
import ./household_header { HouseholdHeader }
import ./layout { Shell }
import ./period_cards { PeriodCards }
import ./records { Records }
import ./result { ResultPanel }
import ./review_buttons { AcceptAll, ReviewButtons }
import ./words { short_month_name }

view ReviewScreen(id: Text) at "/caseload/{id}" in Shell {
  live case = await Server.results.for_review(id)
  live application = @case.application

  <title>{@application.name}</title>
  <a class="back" href="/caseload"><Icon name={icons.arrow_left}/>"All households"</a>
  <HouseholdHeader title={@application.name} application={@application}/>
  if not @case.may_review {
    <p class="alert warning">"Another caseworker has to review your own household."</p>
  }
  <ResultPanel application={@application}>
    if @case.may_review { <AcceptAll application={@application}/> }
  </ResultPanel>
  <PeriodCards assessment={@application.assessment}>
    view missing_month(date) { <span class="badge">{short_month_name(date)}</span> }
  </PeriodCards>
  <Records application={@application}>
    view buttons(month) {
      if @case.may_review {
        <ReviewButtons application={@application} month={month}/>
      }
    }
  </Records>
}

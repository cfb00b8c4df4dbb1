// One household as a caseworker sees it.
import icons { Icon }
import ../../src/results { Application }
import ./award_cards { AwardCards }
import ./household_header { HouseholdHeader }
import ./layout { Shell }
import ./month_list { MonthList }
import ./period_cards { PeriodCards }
import ./records { Records }
import ./result { GrantStep, ResultPanel }
import ./review_buttons { AcceptAll, ReviewButtons }
import ./words { people_count, short_month_name }

view ReviewScreen(id: Text) at "/caseload/{id}" in Shell {
  live case = await Server.results.for_review(id)
  live application = @case.application

  <title>{@application.name}</title>
  <a class="back" href="/caseload"><Icon name={icons.arrow_left}/>"All households"</a>
  <HouseholdHeader title={@application.name} application={@application}/>
  if not @case.may_review {
    <p class="alert warning">"Another caseworker has to review your own household."</p>
  }
  if @case.may_review { <WaitingMonths application={@application}/> }
  <ResultPanel application={@application}>
    if @case.may_review {
      <GrantStep application={@application} offer={@case.offer}/>
    }
  </ResultPanel>
  <AwardCards household_id={id} all={@application.awards} may_change={@case.may_review}/>
  <PeriodCards assessment={@application.assessment}>
    view missing_month(date) { <span class="badge">{short_month_name(date)}</span> }
  </PeriodCards>
  <Records application={@application}>
    view buttons(month) {
      if @case.may_review and month.is_accepted() {
        <ReviewButtons application={@application} month={month}/>
      }
    }
  </Records>
}

view WaitingMonths(application: Application) {
  live waiting = application.months.filter(month => month.is_waiting())
  live size = application.details.size
  var size_when_opened = application.details.size

  if not @waiting.is_empty() {
    <div class="stack to-review" tabindex="-1">
      <div class="row">
        <h2>"To review"</h2><AcceptAll application={application} waiting={@waiting}/>
      </div>
      // A month that has just come in has new buttons, which an earlier change doesn't stop.
      if @size != @size_when_opened {
        <p class="alert warning">
          "Since you opened this household, it has changed from {people_count(@size_when_opened)} to {@size}."
        </p>
      }
      <MonthList household_id={application.id} months={@waiting}>
        view buttons(month) { <ReviewButtons application={application} month={month}/> }
      </MonthList>
    </div>
  }
}

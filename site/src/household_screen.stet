// An applicant's own household, or the form that starts their application.
import locale
import time { YearMonth }
import ../../src/results { Application }
import ./details_forms { ApplyForm }
import ./hand_in { HandInButtons, HandInDialog }
import ./income_chart { IncomeChart }
import ./layout { Shell }
import ./month_list { MonthList }
import ./period_cards { PeriodCards }
import ./result { NextStep, ResultPanel }
import ./words { people_count, short_month_name }

view HouseholdScreen() at "/household" in Shell {
  live mine = await Server.results.mine()

  <title>"My household"</title>
  if @mine is some(application) { <OwnHousehold application={application}/> } else { <ApplyForm/> }
}

view OwnHousehold(application: Application) {
  var open_date: YearMonth? = none

  <HouseholdHeader title="My household" application={application}/>
  <ResultPanel application={application}>
    <NextStep application={application} on.open={@open_date = value}/>
  </ResultPanel>
  <PeriodCards assessment={application.assessment}>
    view missing_month(date) {
      <button class="small" on.click={@open_date = date}>{short_month_name(date)}</button>
    }
  </PeriodCards>
  <h2>"Your months"</h2>
  <IncomeChart months={application.months} best={application.assessment.best?.period}/>
  <MonthList months={application.months}>
    view buttons(month) {
      <HandInButtons month={month} on.open={@open_date = month.date}/>
    }
  </MonthList>
  for month in application.months if month.date == @open_date {
    <HandInDialog month={month} on.close={@open_date = none}/>
  }
}

pub view HouseholdHeader(title: Str, application: Application) {
  live details = application.details
  live applied_on = locale.moment_date(application.applied_at)

  <header>
    <hgroup>
      <h1>{title}</h1>
      <p>"{@details.address} · {people_count(@details.size)} · Applied {@applied_on}"</p>
    </hgroup>
  </header>
}

// An applicant's own household, or the form that starts their application.
import time { YearMonth }
import widgets/dialog
import ../../src/households
import ../../src/results { Application }
import ./details_forms { ApplyForm }
import ./hand_in { HandInButtons, HandInDialog }
import ./household_header { HouseholdHeader }
import ./layout { Shell }
import ./period_cards { PeriodCards }
import ./records { Records }
import ./result { NextStep, ResultPanel }
import ./words { month_name, short_month_name }

view HouseholdScreen() at "/household" in Shell {
  live mine = await Server.results.mine()
  live newer_month = await Server.households.newer_month()

  <title>"My household"</title>
  if @mine is some(application) {
    <OwnHousehold application={application} newer_month={@newer_month}/>
  } else {
    <ApplyForm/>
  }
}

view OwnHousehold(application: Application, newer_month: YearMonth?) {
  var open_date: YearMonth? = none

  <HouseholdHeader title="My household" application={application}/>
  <ResultPanel application={application}>
    <NextStep application={application} on.open={@open_date = value}/>
  </ResultPanel>
  <PeriodCards assessment={application.assessment}>
    view missing_month(date) {
      <button class="small" on.click={@open_date = date}>{short_month_name(date)}</button>
    }
  </PeriodCards>
  if newer_month is some(newest) {
    <ApplyAgain last_month={application.months[0].date} newest={newest}/>
  }
  <Records application={application}>
    view buttons(month) {
      <HandInButtons month={month} on.open={@open_date = month.date}/>
    }
  </Records>
  for month in application.months if month.date == @open_date {
    <HandInDialog household_id={application.id} month={month} on.close={@open_date = none}/>
  }
}

view ApplyAgain(last_month: YearMonth, newest: YearMonth) {
  fn ask_and_apply(offered: YearMonth) {
    detail = "Your periods will end with {month_name(offered)}. You'll have no result until that month is accepted, and the new one may be lower. This can't be undone."
    if await dialog.confirm("Replace your application?", detail: detail, accept: "Replace it") {
      await Server.households.apply_again(offered)
    }
  }

  <div class="alert renewal">
    <p>
      "Your periods end with {month_name(last_month)}. If your income has dropped since, apply again to count newer months."
    </p>
    <button on.click={await ask_and_apply(newest)}>"Apply again"</button>
  </div>
}

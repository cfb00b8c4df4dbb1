// An applicant's own household, or the form that starts their application.
import time { YearMonth }
import widgets/dialog
import ../../src/households
import ../../src/results { Application }
import ./award_cards { AwardCards }
import ./details_forms { ApplyForm }
import ./hand_in { HandInButtons, HandInDialog }
import ./household_header { HouseholdHeader }
import ./layout { Shell }
import ./period_cards { PeriodCards }
import ./records { Records }
import ./result { NextStep, ResultPanel }
import ./words { month_name, season_name, short_month_name }

view HouseholdScreen() at "/household" in Shell {
  live mine = await Server.results.mine()
  live newer_month = await Server.households.newer_month()

  <title>"My household"</title>
  if @mine is some(application) {
    <OwnHousehold application={application} newer_month={@newer_month}/>
  } else {
    <ApplyForm/>
  }
}

view OwnHousehold(application: Application, newer_month: YearMonth?) {
  var open_date: YearMonth? = none
  live is_told_to_apply =
    application.timing is :expired(_) | :outside and application.open_season is not none

  <HouseholdHeader title="My household" application={application}/>
  <ResultPanel application={application}>
    <NextStep
      application={application}
      on.open={@open_date = value}
      on.apply_again={await ask_and_apply(application, newer_month)}
    />
  </ResultPanel>
  <AwardCards household_id={application.id} all={application.awards}/>
  <PeriodCards assessment={application.assessment}>
    view missing_month(date) {
      <button class="small" on.click={@open_date = date}>{short_month_name(date)}</button>
    }
  </PeriodCards>
  if newer_month is not none and not @is_told_to_apply {
    <ApplyAgain
      last_month={application.months[0].date}
      on.apply={await ask_and_apply(application, newer_month)}
    />
  }
  <Records application={application}>
    view buttons(month) {
      <HandInButtons month={month} on.open={@open_date = month.date}/>
    }
  </Records>
  for month in application.months if month.date == @open_date {
    <HandInDialog household_id={application.id} month={month} on.close={@open_date = none}/>
  }
}

view ApplyAgain(last_month: YearMonth, on.apply) {
  <div class="alert renewal">
    <p>
      "Your periods end with {month_name(last_month)}. If your income has dropped since, apply again to count newer months."
    </p>
    <button on.click={await on.apply()}>"Apply again"</button>
  </div>
}

fn ask_and_apply(application: Application, newer_month: YearMonth?) {
  offered = newer_month else return
  detail = "{season_warning(application)}Your periods will end with {month_name(offered)}. You'll have no result until that month is accepted, and the new one may be lower. This can't be undone."
  if await dialog.confirm("Replace your application?", detail: detail, accept: "Replace it") {
    await Server.households.apply_again(offered)
  }
}

fn season_warning(application: Application) -> Text {
  present = application.timing.season()
  var warning = ""
  if present is some(season) and application.open_season != season {
    warning.add(
      "You would leave the season {season_name(season)}, and nothing more could be granted for it. Any award for it stays. "
    )
  }

  if application.timing is not :no_seasons and application.open_season is none {
    warning.add("No season is open, so the new application couldn't be granted. ")
  }

  warning
}

// The office's list of every household, on the screen and as a spreadsheet.
import csv
import error
import server/backend { Now, Request, ServerZone, Staff, User }
import server/http
import server/sheets
import ../share/bands { band_name }
import ../share/summary { Summary }
import ./access
import ./households { month_at }
import ./results { Application }
import ./state { State, database }

// Those who have waited longest for a caseworker come first.
export query list(user: User, db: State, now: Now, zone: ServerZone) -> List<Summary> {
  claim if succeeds {
    every summary in result {
      summary == summarize(results.application(db, user, summary.id, month_at(now, zone)))
    }
  }

  this_month = month_at(now, zone)
  summaries = access.household_ids(db, user)
    .map(id => summarize(results.application(db, user, id, this_month)))
  summaries.sorted_by(it => (it.waiting == 0, it.waiting_since else Moment.epoch()))
}

fn summarize(application: Application) -> Summary {
  claim result.id == application.id and result.size == application.details.size
  claim result.yearly == application.assessment.best?.yearly
  claim result.help
    == if application.assessment.outcome is :in_band(estimate) { some(estimate.help) } else { none }

  waiting = application.months.filter(month => month.is_waiting())
  (best, outcome) = (application.assessment.best, application.assessment.outcome)
  Summary {
    id: application.id,
    name: application.name,
    address: application.details.address,
    size: application.details.size,
    waiting: waiting.size,
    waiting_since: waiting.filter_map(month => month.handed_in_at).min(),
    last_month: application.months[0].date,
    period: best?.period.title else "",
    yearly: best?.yearly,
    outcome: match outcome {
      :in_band(estimate) => band_name(estimate.band)
      :over_limit(_) => "Over the limit"
      :no_period | :no_bands => "No result yet"
    },
    help: outcome.estimate()?.help,
  }
}

pub fn download(staff: Staff, request: Request, now: Now, zone: ServerZone) -> http.Response {
  database.read(request, db => {
    summaries = list(User.of_staff(staff), db, now, zone) catch refusal {
      fail error.other("{refusal}")
    }

    var sheet = csv.Writer.for_people(',', [:words, :words])
    sheet.write_row([
      "Applicant", "Address", "People", "Months waiting", "Income up to", "Period", "Yearly figure",
      "Result", "Help",
    ])
    for summary in summaries { sheet.write_row(cells(summary)) }
    sheets.download("households.csv", sheet)
  })
}

// A figure that isn't known is left empty, so that a spreadsheet doesn't take it for zero.
fn cells(summary: Summary) -> List<Text> {
  [
    summary.name,
    summary.address,
    "{summary.size}",
    "{summary.waiting}",
    "{summary.last_month}",
    summary.period,
    summary.yearly?.text() else "",
    summary.outcome,
    summary.help?.text() else "",
  ]
}

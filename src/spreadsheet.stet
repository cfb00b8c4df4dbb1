// The office's list as a spreadsheet to download.
import csv
import error
import server/backend { Now, Request, ServerZone, Staff, User }
import server/http
import server/sheets
import ../share/summary { Summary }
import ./caseload
import ./state { database }

pub data Wanted is http.Query { season: Int? }

pub fn download(
  staff: Staff,
  request: Request,
  now: Now,
  zone: ServerZone,
  wanted: Wanted,
) -> http.Response {
  database.read(request, db => {
    if wanted.season is some(id) and not db.seasons.has(id) { fail error.not_found() }
    listed = caseload.list(User.of_staff(staff), db, now, zone, wanted.season) catch refusal {
      fail error.other("{refusal}")
    }

    var sheet = csv.Writer.for_people(',', [:words, :words])
    var titles: List<Text> = [
      "Applicant", "Address", "People", "Months waiting", "Income up to", "Period", "Yearly figure",
      "Result", "Help",
    ]
    if listed.budget is not none { titles.extend(["Awarded", "Paid"]) }
    sheet.write_row(titles)
    for summary in listed.households { sheet.write_row(cells(summary)[..titles.size]) }
    season = listed.budget.map(it => "-{it.terms.first}") else ""
    sheets.download("households{season}.csv", sheet)
  })
}

// A figure that isn't known is left empty, so that a spreadsheet doesn't take it for zero.
fn cells(summary: Summary) -> List<Text> {
  [
    summary.name,
    summary.address,
    "{summary.size}",
    "{summary.waiting}",
    "{summary.last_month}",
    summary.period,
    summary.yearly?.text() else "",
    summary.outcome,
    summary.help?.text() else "",
    summary.awarded?.text() else "",
    summary.paid?.text() else "",
  ]
}

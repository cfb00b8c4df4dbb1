// The lower half of a household's screen, which has its months and its history.
import locale
import widgets/tabs
import ../../share/award { Award, AwardChange, award_for }
import ../../share/month { Month }
import ../../src/history { Line }
import ../../src/results { Application }
import ./attachments { AttachmentLink }
import ./income_chart { IncomeChart }
import ./month_list { MonthList }
import ./typed_text { isolated }
import ./words { basis_lines, dollars, month_name, people_count }

table Tab | title: Str {
  months  | "Months"
  history | "History"
}

pub view Records(application: Application, buttons: view(Month)) {
  var selected = Tab.months

  <tabs.Tabs
    id="records"
    aria-label="Records"
    items={Tab.all}
    selected={@selected}
    on.select={@selected = value}
  >
    view label(item) { {item.title} }
  </tabs.Tabs>
  <tabs.Panel id="records">
    if @selected is :months {
      <IncomeChart months={application.months} best={application.assessment.best?.period}/>
      <MonthList household_id={application.id} months={application.months} buttons={buttons}/>
    } else {
      <History id={application.id} awards={application.awards}/>
    }
  </tabs.Panel>
}

const lines_at_a_time = 100

view History(id: Text, awards: List<Award>) {
  var count = lines_at_a_time
  live lines = Server.history.latest(id, @count)

  if @lines is some(lines) {
    <ul class="list history">
      for line in lines {
        <li>
          <div>
            <span>
              <bdi>{line.who}</bdi>" "<Phrase household_id={id} line={line} awards={awards}/>
            </span>
            <Evidence household_id={id} line={line}/>
            if line.what is :changed_award(_, change) { <AwardEvidence change={change}/> }
            <small>{locale.date_time(line.at)}</small>
          </div>
        </li>
      }
    </ul>
    if lines.last() is some(oldest) and oldest.number > 1 {
      <button on.click={@count += lines_at_a_time}>"Show older"</button>
    }
  }
}

// The month as it was when a caseworker decided on it.
view Evidence(household_id: Str, line: Line) {
  date = line.what.month() else return
  report = line.report else return

  <div class="evidence">
    <p><strong>{dollars(report.amount)}</strong></p>
    if not report.note.is_blank() { <p>{report.note}</p> }
    if line.attachments.is_empty() { <p class="muted">"No documents"</p> }
    for attachment in line.attachments {
      <AttachmentLink household_id={household_id} date={date} attachment={attachment}/>
    }
  </div>
}

view AwardEvidence(change: AwardChange) {
  match change {
    :granted(basis) => <div class="evidence basis">
      for line in basis_lines(basis) key line { <p>{line}</p> }
    </div>
    :paid(payment) | :voided(_, payment, _) => <div class="evidence">
      <p>"Paid to {payment.payee}"</p>
      <p>"Reference {payment.reference}"</p>
    </div>
    :lowered(_, _, _) => {}
  }
}

// A season goes by its first month here, since that can't change once it has an award.
fn for_season(awards: [Award], season_id: Int) -> Text {
  listed = award_for(awards, season_id) else return "for its season"
  "for the {month_name(listed.season.first)} season"
}

view Phrase(household_id: Str, line: Line, awards: List<Award>) {
  match line.what {
    :applied(
      details, last_month,
    ) => "applied for {people_count(details.size)}, with income up to {month_name(last_month)}."
    :changed_details(
      details
    ) => "changed the household to {people_count(details.size)} at {isolated(details.address)}."
    :handed_in(date, amount) => "handed in {dollars(amount)} for {month_name(date)}."
    :accepted(date) => "accepted {month_name(date)}."
    :returned(date, reason) => "returned {month_name(date)}: “{isolated(reason)}”"
    :removed_document(date, _) => {
      "removed "
      for attachment in line.attachments {
        <bdi><AttachmentLink household_id={household_id} date={date} attachment={attachment}/></bdi>
      }
      " from {month_name(date)}."
    }
    :changed_award(season_id, change) => {
      season = for_season(awards, season_id)
      match change {
        :granted(basis) => "granted {dollars(basis.estimate.help)} {season}."
        :lowered(
          was, now, reason,
        ) => "lowered the award {season} from {dollars(was)} to {dollars(now)}: “{isolated(reason)}”"
        :paid(payment) => "recorded a payment of {dollars(payment.amount)} {season}."
        :voided(
          _, payment, reason,
        ) => "voided a payment of {dollars(payment.amount)} {season}: “{isolated(reason)}”"
      }
    }
  }
}
